// Plans the order in which to solve a sparse system, from its columns alone.
//
// An equation with one open column solves that column, which may leave other equations with one.
// When there's none, a column is inactivated: it's treated as known, and left for elimination.

import ../code/rows { Rows }

// The equation in `row` gives `column`, in terms of inactive columns and those of earlier steps.
pub data Step { row: u32, column: u32 }

// Every column is either in a step or inactive, and every row is either in a step or spare.
pub data Plan { steps: List<Step>, inactive: List<u32>, spare_rows: List<u32> }

// No row may repeat a column.
pub fn plan(rows: Rows, column_count: Size) -> Plan {
  var peeler = Peeler.new(rows, column_count), clusters = Clusters.new(column_count)
  var planned = Plan { steps: [], inactive: [], spare_rows: [] }
  planned.steps.reserve_exact(column_count)
  peeler.peel(edit planned)
  while planned.steps.size + planned.inactive.size < column_count {
    column = peeler.column_to_inactivate(edit clusters)
    planned.inactive.push(column)
    peeler.close(column)
    peeler.peel(edit planned)
  }

  planned
}

// A row's open columns. When just one is left, it's their sum.
data Open { count: u32, sum: u32 }

// A column is open until it's solved or inactivated.
type Peeler {
  rows: read Rows,
  users: Rows,  // the rows that include each column
  is_open: List<Bool>,
  open: List<Open>,      // for each row
  ready: Queue,          // rows that have come down to one open column
  pairs: Queue,          // rows that have come down to two
  first_open: Size = 0,  // no column before this one is open
}

fn Peeler.new(rows: Rows, column_count: Size) -> Peeler {
  var ready = Queue.new(rows.count()), pairs = Queue.new(rows.count())
  open = List.filled_by(rows.count(), row => {
    columns = rows.at(row)
    ready.push_if(columns.size <= 1, u32(row))
    pairs.push_if(columns.size == 2, u32(row))
    var sum = u32(0)
    for column in columns { sum ^= column }
    Open { count: u32(columns.size), sum }
  })

  Peeler {
    rows,
    users: rows.transposed(column_count),
    is_open: List.filled(column_count, true),
    open,
    ready,
    pairs,
  }
}

// Takes steps until no row is ready.
fn Peeler.peel(edit self, edit planned: Plan) {
  while @ready.pop() is some(row) {
    open = @open[row]

    // Another row may have solved its last column in the meantime.
    if open.count == 0 {
      planned.spare_rows.push(row)
    } else {
      planned.steps.push(Step { row, column: open.sum })
      @close(open.sum)
    }
  }
}

inline fn Peeler.close(edit self, column: u32) {
  @is_open[column] = false
  for row in @users.at(column) {
    count = @open[row].count - 1
    @open[row] = Open { count, sum: @open[row].sum ^ column }
    @ready.push_if(count == 1, row)
    @pairs.push_if(count == 2, row)
  }
}

// Any column of a cluster lets all the rest of it peel, so the largest cluster gains the most.
fn Peeler.column_to_inactivate(edit self, edit clusters: Clusters) -> u32 {
  // Pairs are only linked at a stall, by when many of them have peeled.
  while @pairs.pop() is some(row) {
    if @open[row].count != 2 { continue }
    first = @rows.at(row).first_where(column => @is_open[column])
      else panic("a row has as many open columns as its count says")
    clusters.join(first, first ^ @open[row].sum)
  }

  while clusters.pop_largest() is some(column) {
    if @is_open[column] { return column }
  }

  while not @is_open[@first_open] { @first_open += 1 }
  u32(@first_open)
}

// A queue that each row joins at most once.
type Queue { rows: List<u32>, head: Size = 0, tail: Size = 0 }

fn Queue.new(row_count: Size) -> Queue { Queue { rows: List.filled(row_count + 1, u32(0)) } }

// It always stores the row, since a branch on the condition would often be mispredicted.
inline fn Queue.push_if(edit self, is_wanted: Bool, row: u32) {
  @rows[@tail] = row
  @tail += Int(is_wanted)
}

inline fn Queue.pop(edit self) -> u32? {
  if @head == @tail { return none }
  @head += 1
  @rows[@head - 1]
}

// Clusters that are larger than this are ranked as equal.
const top_size = 255

// A union-find of the columns that are linked by rows with just two open. A cluster only grows
// until one of its columns closes, and then it all peels, so nothing is ever taken out of one.
type Clusters {
  parents: List<u32>,
  sizes: List<u32>,

  // For each size, a linked stack of the clusters that have reached it. Entry 0 ends a stack.
  tops: [u32; top_size + 1] = [0; top_size + 1],
  entries: List<Entry>,
  largest: Size = 0,  // the stacks above this one are empty
}

data Entry { column: u32, below: u32 }

fn Clusters.new(columns: Size) -> Clusters {
  var entries: List<Entry> = [Entry { column: 0, below: 0 }]
  entries.reserve_exact(columns)
  Clusters {
    parents: List.filled_by(columns, column => u32(column)),
    sizes: List.filled(columns, u32(1)),
    entries,
  }
}

inline fn Clusters.join(edit self, a: u32, b: u32) {
  first = @root(a)
  second = @root(b)
  if first == second { return }
  large = if @sizes[first] < @sizes[second] { second } else { first }
  size = @sizes[first] + @sizes[second]
  @parents[first] = large
  @parents[second] = large
  @sizes[large] = size

  rank = min(Int(size), top_size)
  @entries.push(Entry { column: large, below: @tops[rank] })
  @tops[rank] = u32(@entries.size - 1)
  @largest = max(@largest, rank)
}

// Returns a column of the largest cluster, which may have peeled already.
inline fn Clusters.pop_largest(edit self) -> u32? {
  while @tops[@largest] == 0 {
    if @largest == 0 { return none }
    @largest -= 1
  }

  entry = @entries[@tops[@largest]]
  @tops[@largest] = entry.below
  entry.column
}

inline fn Clusters.root(self, column: u32) -> u32 {
  // Most trees are shallow, so two steps with no test usually reach the root.
  var root = @parents[@parents[column]]
  while @parents[root] != root { root = @parents[root] }
  root
}
