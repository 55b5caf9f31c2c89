// Plans the order in which to solve a sparse system, from its columns alone.
//
// An equation with one open column solves that column, which may leave other equations with one.
// When there's none, a column is inactivated: it's treated as known, and left for elimination.

// The equation in `row` gives `column`, in terms of inactive columns and those of earlier steps.
pub data Step { row: u32, column: u32 }

// Every column is either in a step or inactive, and every row is either in a step or spare.
pub data Plan { steps: List<Step>, inactive: List<u32>, spare_rows: List<u32> }

// The columns from `peelable` up are inactive from the start. No row may repeat a column.
pub fn plan(rows: [List<u32>], peelable: Size, column_count: Size) -> Plan {
  require peelable <= column_count

  var peeler = Peeler.new(rows, peelable)
  var steps = List<Step>(), is_spare = List.filled(rows.size, true)
  var inactive = List.filled_by(column_count - peelable, i => u32(peelable + i))
  for _ in 0..peelable {
    if peeler.next_step() is some(step) {
      steps.push(step)
      is_spare[step.row] = false
      peeler.close(step.column)
    } else {
      column = peeler.column_to_inactivate()
      inactive.push(column)
      peeler.close(column)
    }
  }

  var spare_rows = List<u32>()
  for row in 0..rows.size {
    if is_spare[row] { spare_rows.push(u32(row)) }
  }

  Plan { steps, inactive, spare_rows }
}

// A column is open until it's solved or inactivated.
type Peeler {
  rows: [List<u32>],
  uses: ColumnIndex,
  is_open: List<Bool>,
  open_counts: List<u32>,  // for each row
  ready: List<u32>,        // rows that have come down to one open column
  clusters: Clusters,
  first_open: Size = 0,  // no column before this one is open
}

fn Peeler.new(rows: [List<u32>], peelable: Size) -> Peeler {
  var peeler = Peeler {
    rows,
    uses: ColumnIndex.new(rows, peelable),
    is_open: List.filled(peelable, true),
    open_counts: rows.map(row => u32(row.count(column => column < peelable))),
    ready: [],
    clusters: Clusters.new(peelable),
  }

  for row in 0..rows.size { peeler.review(u32(row)) }
  peeler
}

fn Peeler.next_step(edit self) -> Step? {
  while @ready.pop() is some(row) {
    // Another row may have solved its last column in the meantime.
    if @open_counts[row] == 1 { return Step { row, column: @open_column(row, 0) } }
  }

  none
}

// Any column of a cluster lets all the rest of it peel, so the largest cluster gains the most.
fn Peeler.column_to_inactivate(edit self) -> u32 {
  while @clusters.pop_largest() is some(column) {
    if @is_open[column] { return column }
  }

  while not @is_open[@first_open] { @first_open += 1 }
  u32(@first_open)
}

fn Peeler.close(edit self, column: u32) {
  @is_open[column] = false
  for at in @uses.starts[column]..@uses.starts[column + 1] {
    row = @uses.rows[at]
    @open_counts[row] -= 1
    @review(row)
  }
}

inline fn Peeler.review(edit self, row: u32) {
  match @open_counts[row] {
    1 => @ready.push(row)
    2 => @clusters.join(@open_column(row, 0), @open_column(row, 1))
    else => {}
  }
}

// Returns the row's open column that comes after `skipped` others.
fn Peeler.open_column(self, row: u32, skipped: Size) -> u32 {
  var seen = 0
  for column in @rows[row] {
    if column < @is_open.size and @is_open[column] {
      if seen == skipped { return column }
      seen += 1
    }
  }

  panic("a row has as many open columns as its count says")
}

// The rows that include column c are `rows[starts[c]..starts[c + 1]]`.
type ColumnIndex { starts: List<u32>, rows: List<u32> }

fn ColumnIndex.new(rows: [List<u32>], columns: Size) -> ColumnIndex {
  var starts = List.filled(columns + 1, u32(0))
  for row in rows {
    for column in row {
      if column < columns { starts[column] += 1 }
    }
  }

  // Each entry now marks where its column's rows end, and is counted back down as they're stored.
  for column in 0..columns { starts[column + 1] += starts[column] }
  var users = List.filled(starts[columns], u32(0))
  for i, row in rows {
    for column in row {
      if column < columns {
        starts[column] -= 1
        users[starts[column]] = u32(i)
      }
    }
  }

  ColumnIndex { starts, rows: users }
}

// A union-find of the columns that are linked by rows with just two open. A cluster only grows
// until one of its columns closes, and then it all peels, so nothing is ever taken out of one.
type Clusters { parents: List<u32>, sizes: List<u32>, by_size: Heap<(u32, u32)> }

fn Clusters.new(columns: Size) -> Clusters {
  Clusters {
    parents: List.filled_by(columns, column => u32(column)),
    sizes: List.filled(columns, u32(1)),
    by_size: Heap(),
  }
}

fn Clusters.join(edit self, a: u32, b: u32) {
  var large = @root(a), small = @root(b)
  if large == small { return }
  if @sizes[large] < @sizes[small] { (large, small) = (small, large) }
  @parents[small] = large
  @sizes[large] += @sizes[small]
  @by_size.push((@sizes[large], large), is_larger)
}

// Returns a column of the largest cluster, which may have peeled already.
fn Clusters.pop_largest(edit self) -> u32? { @by_size.pop(is_larger).map(((_, column)) => column) }

fn Clusters.root(self, column: u32) -> u32 {
  var root = column
  while @parents[root] != root { root = @parents[root] }
  root
}

fn is_larger(a: (u32, u32), b: (u32, u32)) -> Bool { a.0 > b.0 }
