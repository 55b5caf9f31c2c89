// A sparse matrix of bits, as the columns that each row includes.

part proofs/rows

// Row r is `columns[starts[r]..starts[r + 1]]`.
pub type Rows { pub readonly starts: List<u32>, pub readonly columns: List<u32> }
  claim 1 <= @starts.size < 1 << 32
    and @starts[0] == 0
    and @starts[@starts.size - 1] == @columns.size
  claim is_rising(@starts)

spec fn is_rising(starts: [u32]) -> Bool {
  opaque

  every j in 0..starts.size {
    every i in 0..j { starts[i] <= starts[j] }
  }
}

pub spec fn Rows.row(self, row: Int) -> [u32] {
  opaque

  if 0 <= row < @count() { @columns[@starts[row]..@starts[row + 1]] } else { [] }
}

// Whether every column is in range, and no row repeats one.
pub spec fn Rows.is_matrix(self, column_count: Int) -> Bool {
  every row in 0..@count() { is_row(@row(row), column_count) }
}

pub spec fn is_row(columns: [u32], column_count: Int) -> Bool {
  columns.all_distinct(it => it) and every column in columns { column < column_count }
}

// The rows before `end` that include a column, in order.
pub spec fn Rows.users(self, column: u32, end: Int) -> [u32] {
  require 0 <= end <= @count()
  claim is_row(result, end)
  claim every row: u32 { result.has(row) == (row < end and @row(row).has(column)) }

  if end == 0 { return [] }
  earlier = @users(column, end - 1)
  if @row(end - 1).has(column) { earlier + [u32(end - 1)] } else { earlier }
}

// Returns rows of these sizes, for the caller to fill in.
pub fn Rows.sized(sizes: [u32]) -> Rows {
  require sizes.size < 1 << 31, sizes.sum() < 1 << 32

  claim never panics
  claim result.count() == sizes.size and result.columns.size == sizes.sum()
  claim every row in 0..sizes.size { result.starts[row + 1] == result.starts[row] + sizes[row] }

  var starts = List.filled(sizes.size + 1, u32(0)), total = u32(0)
  for row, size in sizes {
    invariant starts.size == sizes.size + 1 and starts[0] == 0 and starts[row] == total
    invariant total == sizes[..row].sum()
    invariant every done in 0..row { starts[done + 1] == starts[done] + sizes[done] }

    total += size
    starts[row + 1] = total
  }

  proof steps_rise(starts)
  Rows { starts, columns: List.filled(total, u32(0)) }
}

pub inline fn Rows.count(self) -> Size { @starts.size - 1 }

pub fn Rows.into_columns(take self) -> List<u32> { @columns }

pub inline fn Rows.at(self, row: Int) -> edit [u32] { @columns[@starts[row]..@starts[row + 1]] }

pub inline fn Rows.set(edit self, row: Size, columns: [u32]) {
  proved require row < @count(), @starts[row] + columns.size == @starts[row + 1]

  claim never panics
  claim @differs_only_in(old self, row) and @row(row) == columns

  @at(row).copy_from(columns)
}

pub spec fn Rows.differs_only_in(self, before: Rows, row: Int) -> Bool {
  @starts == before.starts
    and every other in 0..@count() { other == row or @row(other) == before.row(other) }
}

// Returns the rows that include each column, in order.
pub fn Rows.transposed(self, column_count: Size) -> Rows {
  proved require @is_matrix(column_count), column_count < 1 << 31

  claim never panics
  claim result.count() == column_count and result.columns.size == @columns.size
  claim every column in 0..column_count { result.row(column) == @users(u32(column), @count()) }

  // The loops go over all the entries at once, since a loop for each row would end at random, and
  // be mispredicted. So first count the rows that end before each entry.
  proof @entries_are_in_range(column_count)
  var row_ends = List.filled(@columns.size + 1, u32(0))
  tally(@starts[1..], edit row_ends)

  // A column's place in `starts` is one further on, until all of its entries have been stored.
  var starts = first_places(@columns, column_count)
  var entries = List.filled(@columns.size, u32(0)), row = u32(0)
  for i, column in @columns {
    invariant starts.size == column_count + 2 and entries.size == @columns.size and starts[0] == 0
    invariant row == @owner(i - 1)
    invariant every at in 1..starts.size { starts[at] == place(@columns, at - 1, i) }
    invariant @is_sorted_into(entries, i)

    proof counts_add(@starts[1..], i, @count())
    proof place_is_new(@columns, i)
    row += row_ends[i]
    edit next = starts[Int(column) + 1]
    entries[next] = row
    next += 1
  }

  _ = starts.pop()
  prove every at in 0..starts.size { starts[at] == count_below(@columns, at, @columns.size) }

  proof places_rise(@columns, starts)
  users = Rows { starts, columns: entries }
  prove every column in 0..column_count { users.row(column) == @users(u32(column), @count()) } by {
    users.locate(column)
    @owners_are_stored(users.columns, u32(column), @columns.size)
    @owners_are_users(column_count, u32(column), @count())
  }

  users
}

// Counts how often each value occurs.
inline fn tally(values: [u32], edit counts: [u32]) {
  proved require values.size < 1 << 32, every value in values { value < counts.size }
  proved require every count in counts { count == 0 }

  claim never panics
  claim every value in 0..counts.size { counts[value] == count_equal(values, value, values.size) }

  for i, value in values {
    invariant every other in 0..counts.size { counts[other] == count_equal(values, other, i) }

    counts[value] += 1
  }
}

// Returns a zero, and then where each column's entries would start if they were sorted.
inline fn first_places(columns: [u32], column_count: Size) -> List<u32> {
  proved require columns.size < 1 << 32, column_count < 1 << 31
  proved require every column in columns { column < column_count }

  claim never panics
  claim result.size == column_count + 2
  claim every at in 0..result.size { result[at] == count_below(columns, at - 1, columns.size) }

  var starts = List.filled(column_count + 2, u32(0)), total = u32(0)
  tally(columns, edit starts[2..])
  for at in 2..starts.size {
    invariant starts.size == column_count + 2
      and total == count_below(columns, at - 2, columns.size)
    invariant every done in 0..at { starts[done] == count_below(columns, done - 1, columns.size) }

    total += starts[at]
    starts[at] = total
  }

  starts
}
