// A sparse matrix of bits, as the columns that each row includes.

// Row r is `columns[starts[r]..starts[r + 1]]`.
pub type Rows { pub readonly starts: List<u32>, columns: List<u32> }

// Returns rows of these sizes, for the caller to fill in.
pub inline fn Rows.sized_by(count: Size, size_of: fn(Int) -> Size) -> Rows {
  var starts = List.filled(count + 1, u32(0)), total = 0
  for row in 0..count {
    total += size_of(row)
    starts[row + 1] = u32(total)
  }

  Rows { starts, columns: List.filled(total, u32(0)) }
}

pub fn Rows.of(lists: [List<u32>]) -> Rows {
  var rows = Rows.sized_by(lists.size, row => lists[row].size)
  for row, columns in lists { rows.at(row).copy_from(columns) }
  rows
}

pub inline fn Rows.count(self) -> Size { @starts.size - 1 }

pub fn Rows.into_columns(take self) -> List<u32> { @columns }

pub inline fn Rows.at(self, row: Int) -> edit [u32] { @columns[@starts[row]..@starts[row + 1]] }

// Returns the rows that include each column, in order.
pub fn Rows.transposed(self, column_count: Size) -> Rows {
  // The loops go over all the entries at once, since a loop for each row would end at random, and
  // be mispredicted. So first count the rows that end before each entry.
  var row_ends = List.filled(@columns.size + 1, u32(0))
  for end in @starts[1..] { row_ends[end] += 1 }

  // A column's place in `starts` is one further on, until all of its entries have been stored.
  var starts = List.filled(column_count + 2, u32(0))
  for column in @columns { starts[Int(column) + 2] += 1 }
  var total = u32(0)
  for edit start in starts {
    total += start
    start = total
  }

  var entries = List.filled(@columns.size, u32(0)), row = u32(0)
  for i, column in @columns {
    row += row_ends[i]
    edit next = starts[Int(column) + 1]
    entries[next] = row
    next += 1
  }

  _ = starts.pop()
  Rows { starts, columns: entries }
}
