// Where rows are stored, and why a counting sort of their entries transposes them.

part of rows

pub proof fn Rows.locate(self, row: Int) {
  require 0 <= row < @count()

  claim @starts[row] <= @starts[row + 1] <= @columns.size
  claim @row(row) == @columns[@starts[row]..@starts[row + 1]]
}

pub proof fn Rows.one_is_written(self, before: Rows, row: Int) {
  require 0 <= row < @count(), @starts == before.starts
  require every at in 0..@columns.size {
    @starts[row] <= at < @starts[row + 1] or @columns[at] == before.columns[at]
  }

  claim @differs_only_in(before, row)
}

proof fn steps_rise(starts: [u32]) {
  require every i in 0..starts.size - 1 { starts[i] <= starts[i + 1] }

  claim is_rising(starts)
}

spec fn count_equal(values: [u32], value: Int, end: Int) -> Int {
  require 0 <= end <= values.size
  claim 0 <= result <= end

  if end == 0 {
    0
  } else {
    count_equal(values, value, end - 1) + Int(values[end - 1] == value)
  }
}

spec fn count_below(values: [u32], value: Int, end: Int) -> Int {
  require 0 <= end <= values.size
  claim 0 <= result <= end
  claim if value <= 0 { result == 0 }

  if end == 0 {
    0
  } else {
    count_below(values, value, end - 1) + Int(values[end - 1] < value)
  }
}

proof fn counts_add(values: [u32], value: Int, end: Int) {
  require 0 <= end <= values.size

  claim count_below(values, value + 1, end)
    == count_below(values, value, end) + count_equal(values, value, end)
}

proof fn first_are_below(values: [u32], value: Int, count: Int, end: Int) {
  require 0 <= end <= values.size, count >= 0
  require every i in 0..end { (values[i] < value) == (i < count) }

  claim count_below(values, value, end) == min(count, end)
}

// Where a column's next entry goes, once the entries before `end` have been stored.
spec fn place(columns: [u32], column: Int, end: Int) -> Int {
  require 0 <= end <= columns.size

  count_below(columns, column, columns.size) + count_equal(columns, column, end)
}

proof fn place_is_in_column(columns: [u32], i: Int) {
  require 0 <= i < columns.size

  claim place(columns, columns[i], i) < count_below(columns, columns[i] + 1, columns.size)
}

proof fn place_is_new(columns: [u32], i: Int) {
  require 0 <= i < columns.size

  claim place(columns, columns[i], i) < columns.size by { place_is_in_column(columns, i) }
  claim every j in 0..i {
    place(columns, columns[j], j) != place(columns, columns[i], i)
  }
}

proof fn places_rise(columns: [u32], starts: [u32]) {
  require starts.size > 0, every column in columns { column < starts.size - 1 }
  require every at in 0..starts.size { starts[at] == count_below(columns, at, columns.size) }

  claim is_rising(starts) and starts[starts.size - 1] == columns.size
}

// The row that an entry is in.
spec fn Rows.owner(self, entry: Int) -> Int { count_below(@starts[1..], entry + 1, @count()) }

proof fn Rows.owns(self, row: Int, entry: Int) {
  require 0 <= row < @count(), @starts[row] <= entry < @starts[row + 1]

  claim @owner(entry) == row

  first_are_below(@starts[1..], entry + 1, row, @count())
}

proof fn Rows.entries_are_in_range(self, column_count: Int) {
  require @is_matrix(column_count)

  claim every start in @starts { start <= @columns.size }
  claim every column in @columns { column < column_count } by {
    @first_are_in_range(column_count, @count())
  }
}

proof fn Rows.first_are_in_range(self, column_count: Int, end: Int) {
  require @is_matrix(column_count), 0 <= end <= @count()
  decreases end

  claim every at in 0..min(@starts[end], @columns.size) { @columns[at] < column_count }

  if end > 0 { @first_are_in_range(column_count, end - 1) }
}

// Whether the row of each entry before `end` has been stored in that entry's place.
spec fn Rows.is_sorted_into(self, entries: [u32], end: Int) -> Bool {
  require 0 <= end <= @columns.size

  every i in 0..end {
    place(@columns, @columns[i], i) < entries.size
      and entries[place(@columns, @columns[i], i)] == @owner(i)
  }
}

// The rows of the entries before `end` that are in this column.
spec fn Rows.owners(self, column: u32, end: Int) -> [u32] {
  require 0 <= end <= @columns.size

  if end == 0 { return [] }
  earlier = @owners(column, end - 1)
  if @columns[end - 1] == column { earlier + [u32(@owner(end - 1))] } else { earlier }
}

proof fn Rows.owners_are_stored(self, entries: [u32], column: u32, end: Int) {
  require 0 <= end <= @columns.size, entries.size == @columns.size
  require @is_sorted_into(entries, @columns.size)
  decreases end

  claim place(@columns, column, end) <= entries.size
    and entries[place(@columns, column, 0)..place(@columns, column, end)] == @owners(column, end)

  if end > 0 { @owners_are_stored(entries, column, end - 1) }
}

proof fn Rows.owners_are_users(self, column_count: Int, column: u32, end: Int) {
  require @is_matrix(column_count), 0 <= end <= @count(), @starts[end] <= @columns.size
  decreases end

  claim @owners(column, @starts[end]) == @users(column, end)

  if end > 0 {
    @owners_are_users(column_count, column, end - 1)
    @row_owns_once(column, end - 1, @row(end - 1).size)
  }
}

proof fn Rows.row_owns_once(self, column: u32, row: Int, size: Int) {
  require 0 <= row < @count(), 0 <= size <= @row(row).size, @row(row).all_distinct(it => it)
  require @starts[row] + size <= @columns.size
  decreases size

  claim @owners(column, @starts[row] + size)
    == @owners(column, @starts[row]) + if @row(row)[..size].has(column) { [u32(row)] } else { [] }

  if size > 0 {
    @row_owns_once(column, row, size - 1)
    @owns(row, @starts[row] + size - 1)
  }
}
