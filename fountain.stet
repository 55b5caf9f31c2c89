// A fountain code. An Encoder turns a book into an endless stream of packets, and a Decoder
// rebuilds the book from whichever of them it's given, once it has slightly more than the book's
// own size.

pub module

part proofs/fountain

import parallel
import ./code/blocks { block_at, has_parity, has_source }
import ./code/equations { Code, max_packet_columns }
import ./code/sums { lane_of, total }
import ./code/symbols
import ./solver/assembly { Assembly }
import ./wire/label
import ./wire/layout { BookSize, Layout }
import ./wire/packet { Broadcast }
import ./wire/recording
import ./wire/save

pub type SymbolCount = layout.SymbolCount
pub type SymbolSize = layout.SymbolSize

// A packet is this many bytes longer than a symbol.
pub const packet_overhead = packet.overhead

// Both numbers are from 1 to 65,535. Packets carry them, so a decoder needn't be told.
pub data Options {
  // How many bytes of payload a packet has.
  symbol_size: SymbolSize = 1024,

  // Larger blocks waste fewer packets, and take a little longer for each byte.
  max_block_symbols: SymbolCount = 8192,
}

pub type Encoder {
  broadcast: Broadcast,
  code: Code,
  block_count: Size,

  // Each block's source and parity symbols. One large list gets huge pages, which speed up reads.
  blocks: List<u8>,
}
  claim @block_count == @broadcast.layout.block_count()
  claim @code == Code.new(@broadcast.layout.block_symbols)
  claim @blocks.size == @block_count * (@code.column_count() * @broadcast.layout.symbol_size)

// The encoder keeps its own copy of the book.
pub fn Encoder.new(book: [u8], options: Options = Options {}) -> Encoder {
  claim result.holds(book)
  claim result.broadcast.layout.symbol_size == options.symbol_size
  claim result.block_symbols() <= options.max_block_symbols

  cut = Layout.new(BookSize(book.size), options.symbol_size, options.max_block_symbols)
  code = Code.new(cut.block_symbols)
  var all = blocks.cut_up(book, cut, code)

  // A short book is done before another core could start on it.
  size = cut.symbol_size
  fingerprint = if all.size < 256 * 1024 {
    blocks.complete_each(code, size, cut.block_count(), edit all)
    packet.fingerprint(book)
  } else {
    parallel.both_complete(
      () => packet.fingerprint(book),
      () => blocks.complete_in_parallel(code, size, cut.block_count(), edit all),
    ).0
  }

  spec stride = code.column_count() * size
  prove every block in 0..cut.block_count() {
    has_source(code, size, block_at(all, stride, block), book, block)
      and has_parity(code, size, block_at(all, stride, block))
  }

  Encoder {
    broadcast: Broadcast { layout: cut, fingerprint },
    code,
    block_count: cut.block_count(),
    blocks: all,
  }
}

// Returns the broadcast's name for a timetable, in up to 64 ASCII letters, digits and hyphens.
pub fn Encoder.label(self) -> Text {
  claim label.parse(result) == @broadcast

  label.write(@broadcast)
}

pub fn Encoder.block_count(self) -> Size { @block_count }

// How many symbols each block has. No school can decode a block from fewer packets than this.
pub fn Encoder.block_symbols(self) -> Size { @code.source_count }

// Returns the packet with this number, which is the same every time. Send 0, 1, 2 and so on.
pub fn Encoder.packet(self, number: u64) -> List<u8> {
  spec its = layout.turn(number, @block_count)

  // It parses, and its payload is the sum of the symbols that its number picks.
  claim packet.parse(result) is some(sent)
    and sent.broadcast == @broadcast
    and sent.number == number
    and every k in 0..sent.payload.size {
      sent.payload[k] == total(@lane(its.block, k), @code.columns_of(its.round))
    }

  claim result.size == @broadcast.layout.symbol_size + packet_overhead
  claim never panics

  size = @broadcast.layout.symbol_size
  turn = layout.turn(number, @block_count)
  block = @blocks.chunk(turn.block, @code.column_count() * size)
  var room = [u32(0); max_packet_columns]
  count = @code.packet_columns(turn.round, edit room)
  columns = room[..count]

  // The symbols are seldom in the cache, so start fetching them all before any is added.
  for column in columns { symbols.prefetch<256>(block, Int(column) * size) }
  var bytes = List.filled(size + packet.overhead, u8(0))
  symbols.sum_of(edit bytes[packet.header_size..][..size], block, columns)
  packet.seal(@broadcast, number, edit bytes)
  bytes
}

// Returns the label of a packet's broadcast, or none for bytes that a decoder would call damaged.
pub fn label_of(bytes: [u8]) -> Text? {
  claim (result is none) == (packet.parse(bytes) is none)
  claim if packet.parse(bytes) is some(sent) { result == label.write(sent.broadcast) }
  claim never panics

  heard = try packet.parse(bytes)
  label.write(heard.broadcast)
}

// What a decoder did with a packet, a recording or a save.
pub type Outcome =
  | kept        // It was stored, and the book needs more.
  | finished    // It completed the book.
  | not_needed  // It's a duplicate, follows from other packets, or is for a block that's decoded.
  | damaged     // It failed its checksum or isn't a packet, and was dropped.
  | other_book  // It's for another book, or this one cut in another way, and was dropped.
  | restarted   // The book came out with the wrong fingerprint, so all packets were dropped.

// Rebuilds one book, and turns away the packets of any other.
pub type Decoder { assembly: Assembly? = none }

// Makes a decoder that follows the broadcast of the first packet or save that it can read.
pub fn Decoder.new() -> Decoder {
  claim result.followed() is none and result.book() is none

  Decoder {}
}

// Makes a decoder that waits for the broadcast with this label, in capitals or small letters.
pub fn Decoder.for_label(text: Str) -> Decoder fails InvalidLabel {
  claim fails == (label.parse(text) is none)
  claim if succeeds {
    result.followed() == label.parse(text) and result.book() is none
  }

  claim if succeeds and label.parse(text) is some(named) {
    result.progress() == Progress {
      decoded_blocks: 0,
      block_count: named.layout.block_count(),
      needed_packets: named.layout.block_count() * named.layout.block_symbols,
    }
  }

  claim never panics
  claim terminates
  claim never allocates

  broadcast = label.parse(text) else fail InvalidLabel {}
  Decoder { assembly: Assembly.new(broadcast) }
}

pub data InvalidLabel {}

InvalidLabel is Shown {
  fn text(self) -> LogLine { "that isn't a broadcast's label, so check how it was typed" }
}

// Takes whatever was heard as one packet. Any bytes are safe to pass, in any order.
pub fn Decoder.receive(edit self, bytes: [u8]) -> Outcome {
  // It drops as damaged what fails its checksum, and never a packet that parses.
  claim if not packet.passes_checksum(bytes) { result == :damaged }
  claim (result == :damaged) == (packet.parse(bytes) is none)
  claim if result is :damaged | :other_book { identical(self, old self) }

  // It keeps to its broadcast, or else takes the first that it hears, and turns away just the
  // packets of any other.
  claim if packet.parse(bytes) is some(sent) {
    @followed() == ((old self).followed() else sent.broadcast)
      and (result == :other_book) == (@followed() != sent.broadcast)
  }

  // A book appears just when this says so, and nothing that's heard later can change it.
  claim (result == :finished) == ((old self).book() is none and @book() is not none)
  claim if (old self).book() is not none { identical(self, old self) }

  heard = packet.parse(bytes) else return :damaged
  edit assembly = @follow(heard.broadcast) else return :other_book
  offer(edit assembly, heard.number, heard.payload)
}

// Returns the book, once it's finished.
pub fn Decoder.book(self) -> [u8]? {
  claim if result is some(book) { @followed()?.fingerprint == packet.fingerprint(book) }

  assembly = try @assembly
  if assembly.book is some(book) { book[..] } else { none }
}

// Returns the label of the broadcast that it follows, or none while it follows nothing.
pub fn Decoder.label(self) -> Text? {
  claim (result is none) == (@followed() is none)
  claim if @followed() is some(broadcast) { result == label.write(broadcast) }

  assembly = try @assembly
  label.write(assembly.broadcast)
}

// Returns none while it follows nothing.
pub fn Decoder.progress(self) -> Progress? {
  assembly = try @assembly
  Progress {
    decoded_blocks: assembly.decoded_count(),
    block_count: assembly.broadcast.layout.block_count(),
    needed_packets: assembly.needed_count,
  }
}

pub data Progress {
  decoded_blocks: Size,
  block_count: Size,

  // How many more it takes, at the least. It's 0 exactly when the book is finished, and only a
  // restart raises it.
  needed_packets: Size,
}

// Takes packets that were recorded end to end, each as if it had been heard alone. Damaged ones are
// dropped, and any bytes are safe to pass. The answer is the first of these that any packet gave:
// :finished, :restarted, :kept, :not_needed, :other_book. If there's none, it's :damaged.
pub fn Decoder.receive_recording(edit self, bytes: [u8]) -> Outcome {
  spec packets = recording.split(bytes)

  // It ends up just as if it had heard them one by one, and gives the foremost of those answers.
  claim identical(self, after_hearing(old self, packets))
  claim every i in 0..packets.size {
    precedence(result) >= precedence(answer_to(old self, packets, i))
  }

  claim result == :damaged or any i in 0..packets.size { result == answer_to(old self, packets, i) }
  claim if result is :damaged | :other_book { identical(self, old self) }

  // It keeps to its broadcast. A book appears just when this says so, and no recording changes it.
  claim if (old self).followed() is not none { @followed() == (old self).followed() }
  claim (result == :finished) == ((old self).book() is none and @book() is not none)
  claim if (old self).book() is not none { identical(self, old self) }

  var outcome = Outcome.damaged
  for index, heard in recording.split(bytes) {
    invariant identical(self, after_hearing(old self, packets[..index]))
    invariant every i in 0..index {
      precedence(outcome) >= precedence(answer_to(old self, packets, i))
    }

    invariant outcome == :damaged
      or any i in 0..index { outcome == answer_to(old self, packets, i) }
    invariant if outcome is :damaged | :other_book { identical(self, old self) }
    invariant if (old self).followed() is not none { @followed() == (old self).followed() }
    invariant (outcome == :finished) == ((old self).book() is none and @book() is not none)
    invariant if (old self).book() is not none { identical(self, old self) }

    answer = @receive(heard)
    if precedence(answer) > precedence(outcome) { outcome = answer }
  }

  outcome
}

// Returns all that it knows, as bytes to store or carry. Any decoder can take them.
pub fn Decoder.save(self) -> List<u8> {
  // It's whole, and has the broadcast and the book. Nothing proves that a rebuilt book has the size
  // that was announced.
  claim if @book() is none or @book()?.size == @followed()?.layout.book_size {
    save.read(result, none) is some(found)
      and found.is_whole
      and found.broadcast == @followed()
      and found.book == @book()
  }

  assembly = @assembly else return save.of_nothing()
  if assembly.book is some(book) { return save.of_book(assembly.broadcast, book) }
  save.of_packets(assembly.broadcast, assembly.numbers.list(), assembly.payloads)
}

// What a decoder did with a save.
pub data Receipt {
  // It's :kept if any packet was, and :damaged only if nothing could be read.
  outcome: Outcome,

  // This is false if the save was cut short, or had bytes changed or added.
  is_whole: Bool,
}

// Adds what's sound in a save to what it already knows. Any bytes are safe to pass.
pub fn Decoder.receive_save(edit self, bytes: [u8]) -> Receipt {
  spec found = save.read(bytes, (old self).followed())

  claim (result.outcome == :damaged) == (found is none)
  claim result.is_whole == (found?.is_whole else false)
  claim if result.outcome is :damaged | :other_book { identical(self, old self) }
  claim if found?.broadcast is none { identical(self, old self) }

  // It keeps to its broadcast, or else takes the save's, and turns away just the saves of any
  // other.
  claim if found?.broadcast is some(saved) {
    @followed() == ((old self).followed() else saved)
      and (result.outcome == :other_book) == (@followed() != saved)
  }

  // A book appears just when this says so, and no save can change it.
  claim (result.outcome == :finished) == ((old self).book() is none and @book() is not none)
  claim if (old self).book() is not none { identical(self, old self) }

  // A saved book finishes it, whatever packets it had.
  claim if found?.book is some(book)
      and result.outcome != :other_book
      and (old self).book() is none {
    @book() == book
  }

  contents = save.read(bytes, @assembly?.broadcast)
    else return Receipt { outcome: :damaged, is_whole: false }
  Receipt { outcome: @pool(contents), is_whole: contents.is_whole }
}

// Starts to follow this broadcast if it follows nothing, and returns its assembly. Returns none if
// it follows another.
fn Decoder.follow(edit self, broadcast: Broadcast) -> edit Assembly? {
  if @assembly is none { @assembly = Assembly.new(broadcast) }
  if @assembly?.broadcast != broadcast { return none }
  try @assembly
}

inline fn offer(edit assembly: Assembly, number: u64, payload: [u8]) -> Outcome {
  if not assembly.receive(number, payload) { return :not_needed }
  if not assembly.has_every_block() { return :kept }
  if assembly.finish() { :finished } else { :restarted }
}

table precedence(outcome: Outcome) -> Int {
  :finished   => 5
  :restarted  => 4
  :kept       => 3
  :not_needed => 2
  :other_book => 1
  :damaged    => 0
}

fn Decoder.pool(edit self, contents: save.Contents) -> Outcome {
  proved require contents.is_consistent()

  claim (result == :finished) == ((old self).book() is none and @book() is not none)

  broadcast = contents.broadcast else return :not_needed
  edit assembly = @follow(broadcast) else return :other_book
  if assembly.book is not none { return :not_needed }
  if contents.book is some(book) {
    assembly = Assembly.with_book(broadcast, book)
    return :finished
  }

  // A packet that's turned away changes nothing. So a new decoder that's given the kept ones, in
  // the order they came, ends up just like the one that saved them.
  var outcome = Outcome.not_needed
  for saved in contents.packets {
    invariant assembly.book is none and assembly.broadcast == broadcast

    answer = offer(edit assembly, saved.number, saved.payload)
    if answer is :finished | :restarted { return answer }
    if answer == :kept { outcome = :kept }
  }

  outcome
}
