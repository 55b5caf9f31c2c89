import ../tests/helpers/matrices { rows_of }

type Column = u32 where it < 6

test "transposing lists the rows that include each column" (drawn: List<List<Column>>) {
  lists = drawn.map(row => Set.of(row).keys().map(column => u32(column)))
  rows = rows_of(lists)
  expect rows.count() == lists.size and rows.columns == lists.flatten()
  for row, columns in lists { expect rows.at(row) == columns }

  users = rows.transposed(6)
  every_row = List.filled_by(lists.size, row => u32(row))
  expect users.count() == 6
  for column in 0..6 {
    expect users.at(column) == every_row.filter(row => lists[row].has(u32(column)))
  }
}
