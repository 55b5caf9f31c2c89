import ../code/equations { Code, dense_count }
import ../tests/helpers/matrices { rows_of }
import ../tests/helpers/plain

type Column = u32 where it < 12

test "a chain peels with nothing inactivated" {
  planned = plan(rows_of([[1, 2], [0], [0, 1]]), 3)
  expect planned.steps.map(step => (step.row, step.column)) == [(1, 0), (2, 1), (0, 2)]
  expect planned.inactive == [] and planned.spare_rows == []
}

test "when peeling stalls, it inactivates a column of the largest cluster" {
  // Starting from the pair 0 and 1 would take a second inactivation.
  planned = plan(rows_of([[0, 1], [2, 3], [3, 4], [4, 2], [2, 3, 0]]), 5)
  expect planned.inactive is [column] and column >= 2
  expect planned.steps.size == 4 and planned.spare_rows.size == 1
}

test "a plan uses each row and column once, and each step needs only what's known" (
  drawn: List<List<Column>>,
) {
  rows = drawn.map(row => Set.of(row).keys().map(column => u32(column)))
  planned = plan(rows_of(rows), 12)

  var known = copy planned.inactive, used = copy planned.spare_rows
  for step in planned.steps {
    expect rows[step.row].filter(column => not known.has(column)) == [step.column]
    known.push(step.column)
    used.push(step.row)
  }

  expect known.sorted() == List.filled_by(12, column => u32(column))
  expect used.sorted() == List.filled_by(rows.size, row => u32(row))
}

test "a block of thousands of symbols leaves a small remainder" {
  code = Code.new(5000)
  var rows = List.filled_by(5000, round => plain.packet_columns(code, u64(round)))
  for edit row in rows { row.retain(column => column < code.first_dense()) }
  for i, sum in plain.sparse_sums(code) { rows.push(sum + [u32(5000 + i)]) }
  expect plan(rows_of(rows), code.first_dense()).inactive.size + dense_count <= 200
}
