import codec
import random
import ./channel { Channel, Conditions }
import ./tests/helpers/books { ShortBook, Tiny, small }
import ./tests/helpers/model { Model }
import ./tests/helpers/packets { made_up_packet }
import ./tests/helpers/plain

fn made_up_book(size: Size, seed: Int = 1) -> List<u8> {
  var rng = random.new(seed)
  rng.bytes(size)
}

test "a packet is the sum of the symbols that its number picks" (number: u64) {
  size = each(4, 9, 33, 200, 1024)
  book = made_up_book(25 * size)
  encoder = Encoder.new(book, Options { symbol_size: SymbolSize(size), max_block_symbols: 10 })
  expect encoder.block_count() == 3 and encoder.block_symbols() == 9

  turn = layout.turn(number, encoder.block_count())
  source = book[turn.block * 9 * size..].first_items(9 * size)
  block = plain.with_parity(Code.new(9), source, size)
  expected = plain.sum_of(block, plain.packet_columns(Code.new(9), turn.round))

  bytes = encoder.packet(number)
  expect bytes.size == size + packet_overhead
  expect packet.parse(bytes) is some(sent) and sent.number == number and sent.payload == expected
}

// Gives the decoder the stream from its start, and returns the first outcome that ends a book.
fn listen(edit decoder: Decoder, encoder: Encoder) -> Outcome {
  for number in 0..(encoder.block_symbols() + 60) * encoder.block_count() {
    outcome = decoder.receive(encoder.packet(u64(number)))
    if outcome is :finished | :restarted { return outcome }
    expect decoder.book() is none
  }

  panic("sixty spare packets for each block weren't enough")
}

test "books at the edges of a symbol and a block are rebuilt" {
  book = made_up_book(each(0, 1, 3, 4, 5, 39, 40, 41, 80, 81, 203))
  options = each(small, Options {}, Options { symbol_size: 1, max_block_symbols: 1 })
  var decoder = Decoder.new()
  expect decoder.book() is none and decoder.progress() is none
  expect listen(edit decoder, Encoder.new(book, options)) == :finished
  expect decoder.book() == book
}

// Sends these numbers and then random ones, and compares each outcome with plain elimination's.
fn expect_exact_decoding(encoder: Encoder, book: [u8], numbers: [u64], seed: Int) {
  var decoder = Decoder.new(), plain_school = Model.new(encoder)
  var rng = random.new(seed), sent = List<u64>()
  while decoder.book() is none {
    number = numbers.get(sent.size)
      else if rng.chance(0.3) and rng.choice(sent) is some(repeat) { repeat } else { rng.next() }
    expect decoder.receive(encoder.packet(number)) == plain_school.receive(number)
    expect decoder.progress() == plain_school.progress()
    sent.push(number)
  }

  expect decoder.book() == book
}

test "in any order and with any repeats, each block decodes when plain elimination would" (
  book: ShortBook,
  symbol_size: Tiny,
  max_block_symbols: Tiny,
  numbers: List<u64>,
  seed: u32,
) {
  encoder = Encoder.new(book, Options { symbol_size, max_block_symbols })
  expect_exact_decoding(encoder, book, numbers, seed)
}

test "a finished book stays as it is" {
  book = made_up_book(100)
  encoder = Encoder.new(book, small)
  var decoder = Decoder.new()
  expect listen(edit decoder, encoder) == :finished
  for number in 0..200 {
    expect decoder.receive(encoder.packet(u64(number))) == :not_needed
  }

  expect decoder.book() == book
  expect decoder.progress() == Progress { decoded_blocks: 3, block_count: 3, needed_packets: 0 }
}

test "damaged packets are dropped, and their good copies still count" {
  book = made_up_book(100)
  encoder = Encoder.new(book, small)
  var decoder = Decoder.new()
  expect decoder.receive([]) == :damaged
  for number in 0..100 {
    var bytes = encoder.packet(u64(number))
    bytes[number % bytes.size] ^= 0x10
    expect decoder.receive(bytes) == :damaged
  }

  expect decoder.progress() is none
  expect listen(edit decoder, encoder) == :finished and decoder.book() == book
}

test "packets of another broadcast are never mixed in" {
  book = made_up_book(100)
  encoder = Encoder.new(book, small)
  other = each(
    Encoder.new(made_up_book(100, seed: 2), small),
    Encoder.new(book, Options { ..small, symbol_size: 5 }),
    Encoder.new(book, Options { ..small, max_block_symbols: 25 }),
  )

  var decoder = Decoder.new()
  for number in 0..100 {
    _ = decoder.receive(encoder.packet(u64(number)))
    expect decoder.receive(other.packet(u64(number))) == :other_book
  }

  expect decoder.book() == book
}

test "a wrong packet with a good checksum costs a restart, and never a wrong book" {
  book = made_up_book(100)
  encoder = Encoder.new(book, small)
  var decoder = Decoder.new()
  expect decoder.receive(made_up_packet(encoder.broadcast, 0, "oops")) == :kept
  expect listen(edit decoder, encoder) == :restarted
  expect decoder.book() is none
  expect decoder.progress() == Progress { decoded_blocks: 0, block_count: 3, needed_packets: 27 }
  expect listen(edit decoder, encoder) == :finished and decoder.book() == book
}

test "made-up packets can't crash a decoder, whatever their header announces" (
  book_size: BookSize,
  block_symbols: SymbolCount,
  sent: List<(u64, u8)>,
) {
  cut = Layout { book_size, symbol_size: 1, block_symbols }
  var decoder = Decoder.new()
  for (number, byte) in sent {
    bytes = made_up_packet(Broadcast { layout: cut, fingerprint: 7 }, number, [byte])
    expect decoder.receive(bytes) is :kept | :not_needed | :restarted
  }

  expect decoder.book() is none
}

// Sends random payloads under a made-up header, until the decoder has twice solved every block and
// started again. Then sends zeros, which are the book that the header announces.
fn expect_to_survive(cut: Layout, numbers: [u64], seed: Int) {
  zeros = List.filled(cut.book_size, u8(0))
  broadcast = Broadcast { layout: cut, fingerprint: packet.fingerprint(zeros) }
  var decoder = Decoder.new(), rng = random.new(seed)
  for ending in [Outcome.restarted, :restarted, :finished] {
    var outcome = Outcome.kept, sent = 0
    while outcome is :kept | :not_needed {
      expect decoder.book() is none
      payload = if ending == :finished {
        List.filled(cut.symbol_size, u8(0))
      } else {
        rng.bytes(cut.symbol_size)
      }

      outcome =
        decoder.receive(made_up_packet(broadcast, numbers.get(sent) else rng.next(), payload))
      sent += 1
    }

    expect outcome == ending
  }

  expect decoder.book() == zeros
}

test "enough made-up packets to solve can't crash a decoder, with symbols of any size" (
  symbol_size: SymbolSize,
  block_count: FewBlocks,
  numbers: List<u64>,
  seed: u32,
) {
  set_time_limit(120s)

  // An encoder would never leave most of its last block empty, but a header can. With eight bytes
  // or more, random payloads won't give the book by luck.
  var rng = random.new(seed)
  block_symbols = SymbolCount(8.ceil_div(symbol_size) + rng.below(min(140_000 / symbol_size, 200)))
  block_size = block_symbols * symbol_size
  book_size = BookSize((block_count - 1) * block_size + rng.between(8, block_size))
  expect_to_survive(Layout { book_size, symbol_size, block_symbols }, numbers, seed)
}

test "made-up packets can't crash a decoder at the edges of a stripe or of a small block" {
  set_time_limit(120s)
  symbol_size = SymbolSize(each(2, 31, 32, 33, 96, 255, 256, 257, 513, 1025, 32_768, 65_535))
  block_symbols = SymbolCount((64 * 1024).ceil_div(symbol_size) - each(0, 1))
  book_size = BookSize(each(8, block_symbols * symbol_size + 1))
  expect_to_survive(Layout { book_size, symbol_size, block_symbols }, [u64.max_value(), 0], 1)
}

test "made-up packets that announce a huge book can't crash a decoder" (
  cut: Layout,
  numbers: List<u64>,
) {
  huge = Layout { ..cut, book_size: BookSize(max(cut.book_size, 1 << 40)) }
  payload = made_up_book(cut.symbol_size)
  var decoder = Decoder.new()
  for number in numbers {
    bytes = made_up_packet(Broadcast { layout: huge, fingerprint: 7 }, number, payload)
    expect decoder.receive(bytes) is :kept | :not_needed
  }

  expect decoder.book() is none
}

test "a book gets through a channel that does everything wrong" (seed: u32) {
  book = made_up_book(3000)
  encoder = Encoder.new(book, Options { symbol_size: 16, max_block_symbols: 100 })
  conditions = Conditions {
    loss: 0.4,
    outage: 0.01,
    outage_length: 20,
    duplication: 0.2,
    damage: 0.1,
    max_delay: 30,
  }

  var radio = Channel.new(conditions, seed), decoder = Decoder.new()
  for number in 0..2000 {
    for bytes in radio.carry(encoder.packet(u64(number))) { _ = decoder.receive(bytes) }
    if decoder.book() is not none { break }
  }

  expect decoder.book() == book
}

// These were recorded from the first version. A school's decoder may be older than the encoder that
// it hears, so if they change, the format needs a new tag.
test "the stream stays the same from one version to the next" {
  expect codec.hex(Encoder.new("A short textbook", small).packet(5))
    == "46310400040010000000000088cebbb62f0d96e2050000000000000035450b1c00b0973a"

  encoder = Encoder.new(made_up_book(6000), Options { symbol_size: 2, max_block_symbols: 1000 })
  stream = List.filled_by(500, number => encoder.packet(u64(number))).flatten()
  expect packet.fingerprint(stream) == 16408026527845044159
}

test "a book whose blocks are large enough to be solved together is rebuilt" {
  (size, symbol_size, max_block_symbols) =
    each((300_001, 1024, 100), (200_000, 200, 400), (70_000, 2100, 50), (140_000, 65_535, 1))
  book = made_up_book(size)
  encoder = Encoder.new(book, Options {
    symbol_size: SymbolSize(symbol_size),
    max_block_symbols: SymbolCount(max_block_symbols),
  })

  var decoder = Decoder.new()
  wrong = List.filled(symbol_size, u8(1))
  expect decoder.receive(made_up_packet(encoder.broadcast, 0, wrong)) == :kept
  expect listen(edit decoder, encoder) == :restarted
  expect listen(edit decoder, encoder) == :finished and decoder.book() == book
}

test "blocks that are peeled early still decode when plain elimination would" {
  book = made_up_book(4 * 130)
  encoder = Encoder.new(book, Options { symbol_size: 1, max_block_symbols: 130 })
  var rng = random.new(each(0..4))
  numbers = List.filled_by(700, number => u64(number)).filter(_ => rng.chance(0.98))
  expect_exact_decoding(encoder, book, numbers, 1)
}

// With under four blocks, several stripes of each are solved in one pass.
type FewBlocks = Int where 1 <= it <= 5
type Hundreds = Int where 2 <= it <= 600

test "blocks that are solved together decode when plain elimination would" (
  block_count: FewBlocks,
  block_symbols: Hundreds,
  numbers: List<u64>,
  seed: u32,
) {
  set_time_limit(120s)
  var rng = random.new(seed)
  symbol_size = SymbolSize((64 * 1024).ceil_div(block_symbols) + rng.below(300))
  book = rng.bytes(block_count * block_symbols * symbol_size - rng.below(symbol_size))
  encoder = Encoder.new(book, Options { symbol_size, max_block_symbols: block_symbols })
  expect encoder.block_count() == block_count and encoder.block_symbols() == block_symbols
  expect_exact_decoding(encoder, book, numbers, seed)
}

test "many blocks decode when plain elimination would, whether solved together or not" {
  set_time_limit(120s)
  symbol_size = SymbolSize(each(1023, 1024))
  book = made_up_book(35 * 64 * symbol_size - 5000)
  expect_exact_decoding(
    Encoder.new(book, Options { symbol_size, max_block_symbols: 64 }),
    book,
    [],
    1,
  )
}

test "the spec's book decodes when plain elimination would, with losses, repeats and delays" {
  set_time_limit(120s)
  book = made_up_book(10_000_000)
  var radio = Channel.new(Conditions { loss: 0.2, duplication: 0.1, max_delay: 200 }, 1)
  var numbers = List<u64>()
  for number in u64(0)..14_000 {
    for heard in radio.carry(number.le_bytes()) { numbers.push(heard.load_le64(0)) }
  }

  expect_exact_decoding(Encoder.new(book), book, numbers, 1)
}

// This was recorded from the first version too, whose solver was far plainer.
test "large blocks give the first version's outcome for every packet" {
  book = made_up_book(3 * 4100 * 16)
  encoder = Encoder.new(book, Options { symbol_size: 16, max_block_symbols: 4100 })
  conditions = Conditions { loss: 0.5, duplication: 0.1, damage: 0.02, max_delay: 200 }
  var radio = Channel.new(conditions, 1), decoder = Decoder.new()
  var number = u64(0), answers = List<u8>()
  while decoder.book() is none {
    for bytes in radio.carry(encoder.packet(number)) {
      answers.push(u8(Int(decoder.receive(bytes))))
      answers.push(u8(decoder.progress()?.decoded_blocks else 0))
    }

    number += 1
  }

  expect decoder.book() == book
  expect packet.fingerprint(answers) == 7958378815820206349
}
