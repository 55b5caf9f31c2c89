import random
import ../wire/layout { BookSize, SymbolCount, SymbolSize }
import ../tests/helpers/plain { Gauss }

// Which packets get through. The unfair choices make peeling stall, or leave the rank short.
type Luck = fair | only_heavy | only_pairs | never_first_symbols

fn Luck.allows(self, code: Code, columns: [u32]) -> Bool {
  match self {
    :fair => true
    :only_heavy => columns.size - 2 >= min(6, code.first_dense())
    :only_pairs => columns.size - 2 == 2
    :never_first_symbols => columns.all(column => column >= code.source_count * 2 / 3)
  }
}

// In a book of one block, a packet's number is its round.
fn of_one_block(source: [u8], symbol_size: SymbolSize) -> Assembly {
  cut = Layout.new(BookSize(source.size), symbol_size, 65_535)
  Assembly.new(Broadcast { layout: cut, fingerprint: packet.fingerprint(source) })
}

// Feeds a block until it's solvable, and compares it with plain elimination after every packet.
// The luck turns fair in the end, since an unfair choice of packets may never be enough.
fn expect_exact_decoding(source_count: SymbolCount, luck: Luck, seed: Int, size: SymbolSize = 2) {
  code = Code.new(source_count)
  var rng = random.new(seed)
  source = rng.bytes(source_count * size)
  sent = plain.with_parity(code, source, size)

  var block = of_one_block(source, size), gauss = Gauss.of_precode(code), rounds = List<u64>()
  while not gauss.is_solved() {
    round = if rng.chance(0.1) and rng.choice(rounds) is some(repeat) { repeat } else { rng.next() }
    columns = plain.packet_columns(code, round)
    if rounds.size < 2 * source_count + 10 and not luck.allows(code, columns) { continue }
    rounds.push(round)

    payload = plain.sum_of(sent, columns)
    is_new = gauss.add(columns)
    is_kept = block.receive(round, payload)
    expect is_kept or not is_new
    expect block.has_every_block() == gauss.is_solved()
  }

  expect block.finish() and block.book == source
}

type SmallCount = Int where 1 <= it <= 40

test "a small block decodes exactly when plain elimination would" (
  count: SmallCount,
  luck: Luck,
  seed: u32,
) {
  expect_exact_decoding(count, luck, seed)
}

test "a block whose remainder takes several words decodes when plain elimination would" {
  expect_exact_decoding(300, each(Luck.all), each(1, 2))
}

test "a block whose remainder takes several stripes decodes when plain elimination would" {
  expect_exact_decoding(500, :only_heavy, 1)
}

test "a block of thousands of symbols decodes when plain elimination would, however unlucky" {
  set_time_limit(120s)
  expect_exact_decoding(2000, each(Luck.all), 1, size: 33)
}

test "the largest block of the default options decodes when plain elimination would" {
  set_time_limit(120s)
  expect_exact_decoding(8192, :fair, 1, size: 8)
}

test "symbols are solved whole, however they fall into stripes" {
  expect_exact_decoding(12, :fair, 1, each(1, 32, 33, 65, 128, 129, 192, 200, 256, 257, 600, 1024))
}

test "a block that stays stuck stores no more than it can use" {
  code = Code.new(90)
  var block = of_one_block([0; 90], 1)
  for round in 0..20_000 {
    if plain.packet_columns(code, u64(round)).all(column => column >= 80) {
      _ = block.receive(u64(round), [0])
    }
  }

  expect not block.has_every_block()
  expect 90 <= block.payloads.size <= 2 * 90
}

test "the room for payloads follows those that arrive, and not what a header announces" (
  cut: Layout,
) {
  var assembly = Assembly.new(Broadcast { layout: cut, fingerprint: 7 })
  payload = List.filled(cut.symbol_size, u8(1))
  for number in u64(0)..40 {
    _ = assembly.receive(number, payload)
    needed = assembly.payloads.size + payload_padding
    expect needed <= assembly.room < 32 * needed
  }
}

test "an assembly remembers just the packets it kept, even of solved blocks, until it restarts" (
  seed: u32,
) {
  cut = Layout { book_size: 40, symbol_size: 2, block_symbols: 4 }
  var assembly = Assembly.new(Broadcast { layout: cut, fingerprint: 7 }), rng = random.new(seed)
  var numbers = List<u64>(), payloads = List<u8>()
  while not assembly.has_every_block() {
    number = u64(rng.below(300))
    payload = rng.bytes(2)
    if assembly.receive(number, payload) {
      numbers.push(number)
      payloads.extend(payload)
    }

    expect assembly.numbers.list() == numbers and assembly.payloads == payloads
  }

  expect not assembly.finish()
  expect assembly.numbers.list() == [] and assembly.payloads == []
}
