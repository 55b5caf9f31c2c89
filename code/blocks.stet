// A book's blocks as an encoder holds them: end to end, each with a symbol for every column.

import ./equations { Code }
import ./precode { add_parity, is_codeword }
import ./sums { byte_of, lane_of, value_at }
import ../wire/layout { Layout, SymbolSize }

// The symbols of one block.
pub spec fn block_at(blocks: [u8], stride: Int, block: Int) -> [u8] {
  start = block * stride
  if 0 <= start <= start + stride <= blocks.size { blocks[start..start + stride] } else { [] }
}

// Whether a block's source symbols are its share of the book, filled up with zeros.
pub spec fn has_source(code: Code, size: Int, symbols: [u8], book: [u8], block: Int) -> Bool {
  opaque

  every k in 0..size {
    every i in 0..code.source_count {
      byte_of(symbols, size, i, k) == byte_of(book, size, block * code.source_count + i, k)
    }
  }
}

pub spec fn has_parity(code: Code, size: SymbolSize, symbols: [u8]) -> Bool {
  opaque

  every k in 0..size { is_codeword(code, lane_of(symbols, size, k)) }
}

// Cuts a book into blocks, and leaves room in each for its parity.
pub fn cut_up(book: [u8], cut: Layout, code: Code) -> List<u8> {
  spec stride = code.column_count() * cut.symbol_size

  proved require cut.book_size == book.size, code.source_count == cut.block_symbols

  claim result.size == cut.block_count() * stride
  claim every block in 0..cut.block_count() {
    has_source(code, cut.symbol_size, block_at(result, stride, block), book, block)
  }

  step = code.column_count() * cut.symbol_size
  var blocks = List<u8>()
  blocks.reserve_exact(cut.block_count() * step)
  for block in 0..cut.block_count() {
    invariant blocks.size == block * stride
    invariant every done in 0..block {
      has_source(code, cut.symbol_size, block_at(blocks, stride, done), book, done)
    }

    spec before = blocks
    (start, end) = cut.span(block)
    blocks.extend(book[start..end])
    blocks.grow_to((block + 1) * step, 0)
    proof {
      source_is_copied(cut, code, blocks[before.size..], book, block)
    }
  }

  blocks
}

proof fn source_is_copied(cut: Layout, code: Code, symbols: [u8], book: [u8], block: Size) {
  require code.source_count == cut.block_symbols, symbols.size >= cut.block_size()
  require every at in 0..cut.block_size() {
    symbols[at] == value_at(book, block * cut.block_size() + at)
  }

  claim has_source(code, cut.symbol_size, symbols, book, block)
}

// Whether a block has its parity, and still has the source that it had before.
pub spec fn is_completed(code: Code, size: SymbolSize, before: [u8], after: [u8]) -> Bool {
  opaque

  has_parity(code, size, after) and every k in 0..size {
    every i in 0..code.source_count { byte_of(after, size, i, k) == byte_of(before, size, i, k) }
  }
}

pub proof fn source_stays(
  code: Code,
  size: SymbolSize,
  before: [u8],
  after: [u8],
  book: [u8],
  block: Int,
) {
  require has_source(code, size, before, book, block), is_completed(code, size, before, after)

  claim has_source(code, size, after, book, block) and has_parity(code, size, after)
}

inline fn complete(code: Code, size: SymbolSize, edit symbols: [u8]) {
  claim is_completed(code, size, old symbols, symbols)

  add_parity(code, edit symbols, size)
}

pub fn complete_each(code: Code, size: SymbolSize, count: Size, edit blocks: [u8]) {
  spec stride = code.column_count() * size

  proved require blocks.size == count * stride

  claim every block in 0..count {
    is_completed(code, size, block_at(old blocks, stride, block), block_at(blocks, stride, block))
  }

  for block in 0..count {
    invariant every done in 0..block {
      is_completed(code, size, block_at(old blocks, stride, done), block_at(blocks, stride, done))
    }

    invariant every at in block * stride..blocks.size { blocks[at] == (old blocks)[at] }

    spec before = blocks
    complete(code, size, edit blocks.chunk(block, code.column_count() * size))
    prove every done in 0..block {
      block_at(blocks, stride, done) == block_at(before, stride, done)
    }
  }
}

pub fn complete_in_parallel(code: Code, size: SymbolSize, count: Size, edit blocks: [u8]) {
  spec stride = code.column_count() * size

  proved require blocks.size == count * stride

  claim every block in 0..count {
    is_completed(code, size, block_at(old blocks, stride, block), block_at(blocks, stride, block))
  }

  blocks.parallel_chunks(code.column_count() * size, (start, edit symbols) => {
    invariant every done in 0..count {
      if (done + 1) * stride <= start {
        is_completed(code, size, block_at(old blocks, stride, done), block_at(blocks, stride, done))
      }
    }

    invariant every at in start..blocks.size { blocks[at] == (old blocks)[at] }

    complete(code, size, edit symbols)
  })
}
