// Works out a block's parity symbols.

import ./equations { Code, dense_count, dense_taps }
import ./symbols { Symbols, add }
import ../wire/layout { SymbolSize }

// Returns a symbol for every column: the source, padded with zeros, and then its parity.
pub fn with_parity(code: Code, source: [u8], symbol_size: SymbolSize) -> Symbols {
  require source.size <= code.source_count * symbol_size

  var block = Symbols.padded(source, code.column_count(), symbol_size)
  for i, columns in code.sparse_sums() {
    var sum = List.filled(symbol_size, u8(0))
    block.add_to(edit sum, columns)
    block.at(code.source_count + i).copy_from(sum)
  }

  dense = dense_sums(code, block)
  for i in 0..dense_count { block.at(code.first_dense() + i).copy_from(dense.at(i)) }
  block
}

// Returns what the dense parity symbols should be, given the symbols before them.
pub fn dense_sums(code: Code, block: Symbols) -> Symbols {
  var sums = Symbols.zeros(dense_count, block.symbol_size)
  var running = List.filled(block.symbol_size, u8(0))
  for column in 0..code.first_dense() {
    add(edit running, block.at(column))
    for tap in dense_taps(column) { add(edit sums.at(tap), running) }
  }

  sums
}
