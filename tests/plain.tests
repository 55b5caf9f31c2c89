// Slow and obvious versions, for the real code to be compared with. They share only the choice of
// equations with it.

import ../code/equations { Code, dense_count, dense_taps }

// Returns the precode as plain equations. The symbols at each one's columns add up to zero.
pub fn precode_equations(code: Code) -> List<List<u32>> {
  var rows = List<List<u32>>()
  for i, columns in code.sparse_sums() { rows.push(columns + [u32(code.source_count + i)]) }

  for parity in 0..dense_count {
    // A column is in the running sum at its own taps, and at all later ones.
    var row: List<u32> = [u32(code.first_dense() + parity)], is_included = false
    for column in reverse 0..code.first_dense() {
      if dense_taps(column).has(parity) { is_included = not is_included }
      if is_included { row.push(u32(column)) }
    }

    rows.push(row)
  }

  rows
}

// Gaussian elimination, with a Bool for each coefficient.
pub type Gauss { pub readonly rank: Size = 0, rows: List<List<Bool>?> }

pub fn Gauss.new(unknowns: Size) -> Gauss { Gauss { rows: List.filled_by(unknowns, _ => none) } }

// Adds an equation, and returns whether that raised the rank.
pub fn Gauss.add(edit self, columns: [u32]) -> Bool {
  var row = List.filled(@rows.size, false)
  for column in columns { row[column] = not row[column] }
  for leader in 0..row.size {
    if not row[leader] { continue }
    earlier = @rows[leader] else {
      @rows[leader] = row
      @rank += 1
      return true
    }

    for i in leader..row.size { row[i] = row[i] != earlier[i] }
  }

  false
}

pub fn Gauss.is_solved(self) -> Bool { @rank == @rows.size }

// Returns the system that a block has before any packet arrives.
pub fn Gauss.of_precode(code: Code) -> Gauss {
  var gauss = Gauss.new(code.column_count())
  for columns in precode_equations(code) { _ = gauss.add(columns) }
  gauss
}
