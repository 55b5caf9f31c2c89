// How a book is cut into blocks of symbols, and which block each packet of the stream is for.

must not panic

import splitmix

// These ranges are the widths of the fields in a packet's header.
pub type BookSize = Int where 0 <= it < 1 << 48
pub type SymbolSize = Int where 1 <= it < 1 << 16
pub type SymbolCount = Int where 1 <= it < 1 << 16

// All blocks have the same number of symbols, so they share one code. Zeros fill up the last.
pub data Layout { book_size: BookSize, symbol_size: SymbolSize, block_symbols: SymbolCount }

// The stream is sent in rounds, each of which has one packet for every block.
pub data Turn { block: Size, round: u64 }

// Cuts a book into as few blocks as it can, and then makes them as small as it can.
pub fn Layout.new(
  book_size: BookSize,
  symbol_size: SymbolSize,
  max_block_symbols: SymbolCount,
) -> Layout {
  claim result.book_size == book_size and result.symbol_size == symbol_size
  claim result.block_symbols <= max_block_symbols

  symbols = max(book_size.ceil_div(symbol_size), 1)
  blocks = symbols.ceil_div(max_block_symbols)
  Layout { book_size, symbol_size, block_symbols: symbols.ceil_div(blocks) }
}

pub fn Layout.block_size(self) -> Size { @block_symbols * @symbol_size }

// Even an empty book has a block, so that there are packets to announce it.
pub fn Layout.block_count(self) -> Size {
  claim result >= 1

  max(@book_size.ceil_div(@block_size()), 1)
}

// How many symbols all the blocks have together.
pub fn Layout.symbol_count(self) -> Size { @block_count() * @block_symbols }

// Returns where a block's share of the book starts and ends.
pub fn Layout.span(self, block: Size) -> (Size, Size) {
  require block < @block_count()

  claim result.0 <= result.1 <= @book_size
  claim result.1 - result.0 <= @block_symbols * @symbol_size

  start = block * @block_size()
  (start, min(start + @block_size(), @book_size))
}

// No byte of a book is left out, or is in two blocks.
pub proof fn blocks_tile_the_book(layout: Layout, block: Size) {
  require block < layout.block_count()

  claim layout.span(0).0 == 0
  claim if block + 1 < layout.block_count() {
    layout.span(block).1 == layout.span(block + 1).0
  } else {
    layout.span(block).1 == layout.book_size
  }
}

// Each round starts at a block that's picked by a hash. In a fixed order, a school that caught only
// every second packet would never hear of some blocks.
pub inline fn turn(number: u64, block_count: Size) -> Turn {
  require block_count >= 1

  claim result.block < block_count and result.round == number / u64(block_count)

  blocks = u64(block_count)
  round = number / blocks
  place = splitmix.mix(round) % blocks + number % blocks
  Turn { block: Int(place - blocks * u64(place >= blocks)), round }
}

// No two packets of a round are for the same block. A round has as many packets as there are
// blocks, so none is left out.
pub proof fn turns_never_repeat(first: u64, second: u64, block_count: Size) {
  require block_count >= 1, first != second

  claim turn(first, block_count) != turn(second, block_count)
}
