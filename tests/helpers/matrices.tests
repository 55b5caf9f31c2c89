// Makes the sparse matrices that tests give the solver's parts.

import ../../code/rows { Rows }

pub fn rows_of(lists: [List<u32>]) -> Rows {
  var matrix = Rows.sized(lists.map(columns => u32(columns.size)))
  for row, columns in lists { matrix.at(row).copy_from(columns) }
  matrix
}
