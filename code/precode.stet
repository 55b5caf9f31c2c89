// Works out a block's parity symbols.

import ./equations { Code, dense_count, dense_taps }
import ./symbols { Symbols, add }
import ../wire/layout { SymbolSize }

// Takes a symbol for every column: the source, and then zeros. Replaces the zeros with its parity.
pub simd fn add_parity(code: Code, edit block: [u8], size: SymbolSize) {
  require block.size == code.column_count() * size

  // The source is read once, in order, while the parity stays in the cache.
  var running = List.filled(size, u8(0))
  for column in 0..code.first_dense() {
    block.edit_split((column + 1) * size, (before, after) => {
      symbol = before.chunk(column, size)
      if column < code.source_count {
        for parity in code.sparse_parities(column) {
          add(edit after.chunk(code.source_count + parity - column - 1, size), symbol)
        }
      }

      add(edit running, symbol)
      for tap in dense_taps(column) {
        add(edit after.chunk(code.first_dense() + tap - column - 1, size), running)
      }
    })
  }
}

// Returns what the dense parity symbols should be, given the symbols before them.
pub fn dense_sums(code: Code, block: Symbols) -> Symbols {
  var sums = Symbols.zeros(dense_count, block.symbol_size)
  var running = List.filled(block.symbol_size, u8(0))
  for column in 0..code.first_dense() {
    add(edit running, block.at(column))
    for tap in dense_taps(column) { add(edit sums.at(tap), running) }
  }

  sums
}
