// Works out a block's parity symbols, and the equations that they give a decoder.

import ./equations { Code, dense_count, dense_taps, sparse_sums_per_source }
import ./rows { Rows }
import ./symbols { Symbols, add, plus }
import ../wire/layout { SymbolSize }

// Takes a symbol for every column: the source, and then zeros. Replaces the zeros with its parity.
pub simd fn add_parity(code: Code, edit block: [u8], size: SymbolSize) {
  require block.size == code.column_count() * size

  // The source is read once, in order, while the parity stays in the cache.
  var running = List.filled(size, u8(0))
  for column in 0..code.first_dense() {
    block.edit_split((column + 1) * size, (before, after) => {
      symbol = before.chunk(column, size)
      if column < code.source_count {
        for parity in code.sparse_parities(column) {
          add(edit after.chunk(code.source_count + parity - column - 1, size), symbol)
        }
      }

      add(edit running, symbol)
      for tap in dense_taps(column) {
        add(edit after.chunk(code.first_dense() + tap - column - 1, size), running)
      }
    })
  }
}

// The precode's equations, as a decoder needs them. All of a book's blocks share them.
pub data Precode {
  code: Code,
  sparse: Rows,         // each is a sparse parity symbol and its source, which add up to zero
  taps: List<[u8; 2]>,  // for each column before the dense ones
}

pub fn Precode.new(code: Code) -> Precode {
  var users = Rows.sized_by(code.first_dense(), column => {
    if column < code.source_count { sparse_sums_per_source } else { 1 }
  })

  for column in 0..code.source_count {
    for i, parity in code.sparse_parities(column) { users.at(column)[i] = u32(parity) }
  }

  for parity in 0..code.sparse_count { users.at(code.source_count + parity)[0] = u32(parity) }
  taps = List.filled_by(code.first_dense(), column => {
    [first, second] = dense_taps(column)
    [u8(first), u8(second)]
  })

  Precode { code, sparse: users.transposed(code.sparse_count), taps }
}

// Returns how far each dense equation is from holding, given a block's symbols of this width.
pub inline fn Precode.dense_errors<width>(self, block: Symbols) -> [[u8; width]; dense_count] {
  var errors = [[u8(0); width]; dense_count], running = [u8(0); width]
  for column, [first, second] in @taps {
    running = plus<width>(running, block.load<width>(column))
    errors[first] = plus<width>(errors[first], running)
    errors[second] = plus<width>(errors[second], running)
  }

  for i in 0..dense_count {
    errors[i] = plus<width>(errors[i], block.load<width>(@taps.size + i))
  }

  errors
}
