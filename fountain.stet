// A fountain code. An Encoder turns a book into an endless stream of packets, and a Decoder
// rebuilds the book from whichever of them it's given, once it has slightly more than the book's
// own size.

pub module

import ./code/equations { Code }
import ./code/precode
import ./code/symbols { Symbols }
import ./solver/assembly { Assembly }
import ./wire/layout { BookSize, Layout }
import ./wire/packet { Broadcast }

pub type SymbolCount = layout.SymbolCount
pub type SymbolSize = layout.SymbolSize

// A packet is this many bytes longer than a symbol.
pub const packet_overhead = packet.overhead

// Both numbers are from 1 to 65,535. Packets carry them, so a decoder needn't be told.
pub data Options {
  // How many bytes of payload a packet has.
  symbol_size: SymbolSize = 1024,

  // Larger blocks waste fewer packets, and take a little longer for each byte.
  max_block_symbols: SymbolCount = 8192,
}

pub type Encoder { broadcast: Broadcast, code: Code, blocks: List<Symbols> }

// The encoder keeps its own copy of the book.
pub fn Encoder.new(book: [u8], options: Options = Options {}) -> Encoder {
  cut = Layout.new(BookSize(book.size), options.symbol_size, options.max_block_symbols)
  code = Code.new(cut.block_symbols)
  blocks = List.filled_by(cut.block_count(), block => {
    (start, end) = cut.span(block)
    precode.with_parity(code, book[start..end], cut.symbol_size)
  })

  Encoder {
    broadcast: Broadcast { layout: cut, fingerprint: packet.fingerprint(book) },
    code,
    blocks,
  }
}

pub fn Encoder.block_count(self) -> Size { @blocks.size }

// How many symbols each block has. No school can decode a block from fewer packets than this.
pub fn Encoder.block_symbols(self) -> Size { @code.source_count }

// Returns the packet with this number, which is the same every time. Send 0, 1, 2 and so on.
pub fn Encoder.packet(self, number: u64) -> List<u8> {
  turn = @broadcast.layout.turn(number)
  var payload = List.filled(@broadcast.layout.symbol_size, u8(0))
  @blocks[turn.block].add_to(edit payload, @code.packet_columns(turn.round))
  packet.write(@broadcast, number, payload)
}

// What a decoder did with a packet.
pub type Outcome =
  | kept        // It was stored, and the book needs more.
  | finished    // It completed the book.
  | not_needed  // It's a duplicate, follows from other packets, or is for a block that's decoded.
  | damaged     // It failed its checksum or isn't a packet, and was dropped.
  | other_book  // It's for another book, or this one with other Options, and was dropped.
  | restarted   // The book came out with the wrong fingerprint, so all packets were dropped.

// Rebuilds one book, which is that of the first sound packet that it receives.
pub type Decoder { assembly: Assembly? = none }

pub fn Decoder.new() -> Decoder { Decoder {} }

// Takes whatever was heard as one packet. Any bytes are safe to pass, in any order.
pub fn Decoder.receive(edit self, bytes: [u8]) -> Outcome {
  // It drops as damaged what fails its checksum, and never a packet that parses.
  claim if not packet.passes_checksum(bytes) { result == :damaged }
  claim (result == :damaged) == (packet.parse(bytes) is none)
  claim if result is :damaged | :other_book { identical(self, old self) }

  // A book appears just when this says so, and nothing that's heard later can change it.
  claim (result == :finished) == ((old self).book() is none and @book() is not none)
  claim if (old self).book() is not none { identical(self, old self) }

  heard = packet.parse(bytes) else return :damaged
  if @assembly is none { @assembly = Assembly.new(heard.broadcast) }
  edit assembly = @assembly else panic("it was just made")
  if heard.broadcast != assembly.broadcast { return :other_book }
  if not assembly.receive(heard.number, heard.payload) { return :not_needed }
  if not assembly.has_every_block() { return :kept }
  if assembly.finish() { :finished } else { :restarted }
}

// Returns the book, once it's finished.
pub fn Decoder.book(self) -> [u8]? {
  assembly = try @assembly
  if assembly.book is some(book) { book[..] } else { none }
}

// Returns none until a sound packet has arrived.
pub fn Decoder.progress(self) -> Progress? {
  assembly = try @assembly
  Progress {
    decoded_blocks: assembly.decoded_count(),
    block_count: assembly.broadcast.layout.block_count(),
  }
}

pub data Progress { decoded_blocks: Size, block_count: Size }
