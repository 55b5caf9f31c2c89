// Slow and obvious versions, for the real code to be compared with. They share only the shape of a
// code with it.

import crc
import splitmix
import ../../code/equations { Code, dense_count }

// Returns the bytes and then their CRC-32C, which starts from `seed`.
pub fn with_checksum(bytes: [u8], seed: u32 = 0) -> List<u8> {
  concat([bytes, crc.crc32c(seed, bytes).le_bytes()])
}

// Returns the columns that a block's packet in this round is the sum of.
pub fn packet_columns(code: Code, round: u64) -> List<u32> {
  var draws = Draws.new(2, round)
  scale = 1 << 32
  degree = if draws.below(128) == 0 { 1 } else { min(scale / (draws.below(scale - 1) + 1) + 1, 32) }
  sparse = draws.pick(min(degree, code.first_dense()), 0, code.first_dense())
  sparse + draws.pick(2, code.first_dense(), dense_count)
}

// Returns the source columns that each sparse parity symbol is the sum of.
pub fn sparse_sums(code: Code) -> List<List<u32>> {
  var sums = List.filled(code.sparse_count, List<u32>())
  for column in 0..code.source_count {
    var draws = Draws.new(0, u64(column))
    for parity in draws.pick(3, 0, code.sparse_count) { sums[parity].push(u32(column)) }
  }

  sums
}

// Returns the dense parity symbols that the running sum is added to after this column.
pub fn dense_taps(column: Size) -> [Size; 2] {
  var draws = Draws.new(1, u64(column))
  first = draws.below(dense_count)
  [first, (first + 1 + draws.below(dense_count - 1)) % dense_count]
}

type Draws { state: u64 }

fn Draws.new(purpose: u64, index: u64) -> Draws {
  Draws { state: splitmix.mix(splitmix.mix(index) +% purpose) }
}

fn Draws.below(edit self, limit: Size) -> Size {
  Int(splitmix.next(edit @state).mul_high(u64(limit)))
}

fn Draws.pick(edit self, count: Size, first: Size, choices: Size) -> List<u32> {
  var picked = List<u32>()
  for last in choices - count..choices {
    drawn = u32(first + @below(last + 1))
    picked.push(if picked.has(drawn) { u32(first + last) } else { drawn })
  }

  picked
}

// Returns a symbol for every column: the source, padded with zeros, and then its parity.
pub fn with_parity(code: Code, source: [u8], symbol_size: Size) -> List<List<u8>> {
  var symbols = List.filled(code.column_count(), List.filled(symbol_size, u8(0)))
  for at, byte in source { symbols[at / symbol_size][at % symbol_size] = byte }

  // Each equation has one parity symbol that's still zero, and they come in order.
  for i, columns in precode_equations(code) {
    symbols[code.source_count + i] = sum_of(symbols, columns)
  }

  symbols
}

pub fn sum_of(symbols: [List<u8>], columns: [u32]) -> List<u8> {
  var sum = List.filled(symbols[0].size, u8(0))
  for column in columns {
    for i, byte in symbols[column] { sum[i] ^= byte }
  }

  sum
}

// Returns the precode as plain equations. The symbols at each one's columns add up to zero.
pub fn precode_equations(code: Code) -> List<List<u32>> {
  var rows = List<List<u32>>()
  for i, columns in sparse_sums(code) { rows.push(columns + [u32(code.source_count + i)]) }

  for parity in 0..dense_count {
    // A column is in the running sum at its own taps, and at all later ones.
    var row: List<u32> = [u32(code.first_dense() + parity)], is_included = false
    for column in reverse 0..code.first_dense() {
      if dense_taps(column).has(parity) { is_included = not is_included }
      if is_included { row.push(u32(column)) }
    }

    rows.push(row)
  }

  rows
}

// Gaussian elimination. A row has 64 coefficients in each word, so that thousands of unknowns take
// only seconds.
pub type Gauss { pub readonly rank: Size = 0, rows: List<List<u64>?> }

pub fn Gauss.new(unknowns: Size) -> Gauss { Gauss { rows: List.filled_by(unknowns, _ => none) } }

// Adds an equation, and returns whether that raised the rank.
pub fn Gauss.add(edit self, columns: [u32]) -> Bool {
  var row = List.filled(@rows.size.ceil_div(64), u64(0))
  for column in columns { row[column / 64] ^= u64(1) << Int(column % 64) }
  for leader in 0..@rows.size {
    if (row[leader / 64] >> (leader % 64)) & 1 == 0 { continue }
    earlier = @rows[leader] else {
      @rows[leader] = row
      @rank += 1
      return true
    }

    for i in leader / 64..row.size { row[i] ^= earlier[i] }
  }

  false
}

pub fn Gauss.is_solved(self) -> Bool { @rank == @rows.size }

// Returns the system that a block has before any packet arrives.
pub fn Gauss.of_precode(code: Code) -> Gauss {
  var gauss = Gauss.new(code.column_count())
  for columns in precode_equations(code) { _ = gauss.add(columns) }
  gauss
}
