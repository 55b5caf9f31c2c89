// A fountain code. An Encoder turns a book into an endless stream of packets.

pub module

import ./code/equations { Code }
import ./code/precode
import ./code/symbols { Symbols }
import ./wire/layout { BookSize, Layout }
import ./wire/packet { Broadcast }

pub type SymbolCount = layout.SymbolCount

pub type SymbolSize = layout.SymbolSize

// A packet is this many bytes longer than a symbol.
pub const packet_overhead = packet.overhead

// Both numbers are from 1 to 65,535. Packets carry them, so a decoder needn't be told.
pub data Options {
  // How many bytes of payload a packet has.
  symbol_size: SymbolSize = 1024,

  // Larger blocks waste fewer packets, and take a little longer for each byte.
  max_block_symbols: SymbolCount = 8192,
}

pub type Encoder { broadcast: Broadcast, code: Code, blocks: List<Symbols> }

// The encoder keeps its own copy of the book.
pub fn Encoder.new(book: [u8], options: Options = Options {}) -> Encoder {
  cut = Layout.new(BookSize(book.size), options.symbol_size, options.max_block_symbols)
  code = Code.new(cut.block_symbols)
  blocks = List.filled_by(cut.block_count(), block => {
    (start, end) = cut.span(block)
    precode.with_parity(code, book[start..end], cut.symbol_size)
  })

  Encoder {
    broadcast: Broadcast { layout: cut, fingerprint: packet.fingerprint(book) },
    code,
    blocks,
  }
}

pub fn Encoder.block_count(self) -> Size { @blocks.size }

// How many symbols each block has. No school can decode a block from fewer packets than this.
pub fn Encoder.block_symbols(self) -> Size { @code.source_count }

// Returns the packet with this number, which is the same every time. Send 0, 1, 2 and so on.
pub fn Encoder.packet(self, number: u64) -> List<u8> {
  turn = @broadcast.layout.turn(number)
  var payload = List.filled(@broadcast.layout.symbol_size, u8(0))
  @blocks[turn.block].add_to(edit payload, @code.packet_columns(turn.round))
  packet.write(@broadcast, number, payload)
}
