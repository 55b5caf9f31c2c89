// Plans the order in which to solve a sparse system, from its columns alone.
//
// An equation with one open column solves that column, which may leave other equations with one.
// When there's none, a column is inactivated: it's treated as known, and left for elimination.

part proofs/peeling

import ./clusters { Clusters }
import ../code/rows { Rows, is_row }

// The equation in `row` gives `column`, in terms of inactive columns and those of earlier steps.
pub data Step { row: u32, column: u32 }

pub data Plan { steps: List<Step>, inactive: List<u32>, spare_rows: List<u32> }

// No column is planned twice. Each step's row includes its own column, and no later step's.
pub spec fn Plan.is_in_order(self, rows: Rows, column_count: Int) -> Bool {
  opaque

  is_row(@inactive, column_count)
    and (every row in @spare_rows { row < rows.count() })
    and every i, step in @steps {
      step.row < rows.count()
        and rows.row(step.row).has(step.column)
        and not @inactive.has(step.column)
        and every earlier in 0..i { not rows.row(@steps[earlier].row).has(step.column) }
    }
}

pub spec fn Plan.has_row(self, row: u32) -> Bool {
  opaque

  @spare_rows.has(row) or any step in @steps { step.row == row }
}

pub spec fn Plan.has_column(self, column: u32) -> Bool {
  opaque

  @inactive.has(column) or any step in @steps { step.column == column }
}

pub fn plan(rows: Rows, column_count: Size) -> Plan {
  proved require rows.is_matrix(column_count), column_count < 1 << 31

  claim never panics
  claim terminates
  claim result.is_in_order(rows, column_count)

  // Every column is either in a step or inactive, and every row is either in a step or spare.
  claim result.steps.size + result.inactive.size == column_count
  claim result.steps.size + result.spare_rows.size == rows.count()
  claim every column in 0..column_count { result.has_column(u32(column)) }
  claim every row in 0..rows.count() { result.has_row(u32(row)) }

  var peeler = Peeler.new(rows, column_count), clusters = Clusters.new(column_count)
  var planned = Plan { steps: [], inactive: [], spare_rows: [] }
  planned.steps.reserve_exact(column_count)
  peeler.peel(edit planned)
  while planned.steps.size + planned.inactive.size < column_count {
    decreases peeler.open_columns()

    column = peeler.column_to_inactivate(edit clusters)
    spec was_open = peeler.is_open
    spec before = planned
    planned.inactive.push(column)
    peeler.close(column)
    proof inactivates(rows, was_open, peeler.ready.taken(), before, planned, column)
    peeler.peel(edit planned)
  }

  proof peeler.is_done(planned)
  planned
}

// A row's open columns. When just one is left, it's their sum.
data Open { count: u32, sum: u32 }

// A column is open until it's solved or inactivated.
type Peeler {
  rows: read Rows,
  users: Rows,  // the rows that include each column
  is_open: List<Bool>,
  open: List<Open>,  // for each row
  ready: Queue,      // rows that have come down to one open column
  pairs: Queue,      // rows that have come down to two
  first_open: Size = 0,
}
  claim @is_open.size < 1 << 31
    and @rows.is_matrix(@is_open.size)
    and @users.count() == @is_open.size
  claim every column in 0..@is_open.size {
    @users.row(column) == @rows.users(u32(column), @rows.count())
  }
  claim @open.size == @rows.count()
  claim every row in 0..@open.size { @open[row].describes(@rows.row(row), @is_open) }
  claim @ready.holds_rows_within(@open, 1) and @pairs.has_only_rows_within(@open, 2)
  claim @first_open <= @is_open.size and every column in 0..@first_open { not @is_open[column] }

fn Peeler.new(rows: Rows, column_count: Size) -> Peeler {
  proved require rows.is_matrix(column_count), column_count < 1 << 31

  claim never panics
  claim identical(result.rows, rows) and result.is_open.size == column_count
  claim result.has_made(Plan { steps: [], inactive: [], spare_rows: [] })

  is_open = List.filled(column_count, true)
  var ready = Queue.new(rows.count()), pairs = Queue.new(rows.count())
  var open = List.filled(rows.count(), Open { count: 0, sum: 0 })
  for row in 0..rows.count() {
    invariant open.size == rows.count()
      and ready.limit() == open.size
      and pairs.limit() == open.size
    invariant every it: u32 { ready.has_had(it) == (it < row and open[it].count <= 1) }
    invariant every it: u32 {
      if pairs.has_had(it) { it < row and open[it].count <= 2 }
    }

    proof rows.locate(row)
    open[row] = Open.of_all(rows.at(row), proof_only(is_open))
    ready.push_if(open[row].count <= 1, u32(row))
    pairs.push_if(open[row].count == 2, u32(row))
  }

  Peeler { rows, users: rows.transposed(column_count), is_open, open, ready, pairs }
}

inline fn Open.of_all(columns: [u32], is_open: ProofOnly<List<Bool>>) -> Open {
  proved require columns.size < 1 << 32, every column in columns { is_among(is_open, column) }

  claim result.describes(columns, is_open)

  var sum = u32(0)
  for column in columns { sum ^= column }

  Open { count: u32(columns.size), sum }
}

// Takes steps until no row is ready.
fn Peeler.peel(edit self, edit planned: Plan) {
  proved require @has_made(planned)

  claim never panics
  claim terminates
  claim @continues(old self) and @has_made(planned) and @ready.is_empty()

  while not @ready.is_empty() {
    invariant @continues(old self) and @has_made(planned)
    decreases @ready.rows.size - @ready.head

    spec before = planned
    spec taken = @ready.taken()
    row = @ready.pop()
    open = @open[row]
    proof few_are_open(@rows.row(row), @is_open, @rows.row(row).size)

    // Another row may have solved its last column in the meantime.
    if open.count == 0 {
      planned.spare_rows.push(row)
      proof spares(@rows, @is_open, taken, before, planned, row)
    } else {
      planned.steps.push(Step { row, column: open.sum })
      proof takes_step(@rows, @is_open, taken, before, planned, Step { row, column: open.sum })
      @close(open.sum)
    }
  }
}

inline fn Peeler.close(edit self, column: u32) {
  proved require is_among(@is_open, column)

  claim never panics
  claim @continues(old self) and @ready.taken() == (old @ready).taken()
  claim @is_open == (old @is_open).with_item_at(column, false)
  claim @open_columns() == (old self).open_columns() - 1

  prove every row in @users.row(column) { row < @open.size and @open[row].count > 0 } by {
    closes(@rows.row(row), @is_open, column, @rows.row(row).size)
  }

  @is_open[column] = false
  take_out(column, @users.at(column), edit @open, edit @ready, edit @pairs)
  prove every row in 0..@open.size { @open[row].describes(@rows.row(row), @is_open) } by {
    closes(@rows.row(row), old @is_open, column, @rows.row(row).size)
  }
}

// Takes a column out of the rows that include it.
inline fn take_out(
  column: u32,
  users: [u32],
  edit open: [Open],
  edit ready: Queue,
  edit pairs: Queue,
) {
  proved require open.size < 1 << 32,
    is_row(users, open.size),
    every row in users { open[row].count > 0 }
  proved require ready.holds_rows_within(open, 1), pairs.has_only_rows_within(open, 2)

  claim never panics
  claim is_taken_out(old open, open, users, column) and ready.taken() == (old ready).taken()
  claim ready.holds_rows_within(open, 1) and pairs.has_only_rows_within(open, 2)

  for row in users {
    invariant ready.holds_rows_within(open, 1) and pairs.has_only_rows_within(open, 2)

    count = open[row].count - 1
    open[row] = Open { count, sum: open[row].sum ^ column }
    ready.push_if(count == 1, row)
    pairs.push_if(count == 2, row)
  }
}

// Any column of a cluster lets all the rest of it peel, so the largest cluster gains the most.
fn Peeler.column_to_inactivate(edit self, edit clusters: Clusters) -> u32 {
  proved require clusters.column_count() == @is_open.size, @open_columns() > 0

  claim never panics
  claim terminates
  claim is_among(@is_open, result) and clusters.column_count() == @is_open.size
  claim identical(@rows, old @rows) and @is_open == old @is_open and identical(@ready, old @ready)

  // Pairs are only linked at a stall, by when many of them have peeled.
  while not @pairs.is_empty() {
    invariant clusters.column_count() == @is_open.size and @pairs.has_only_rows_within(@open, 2)
    decreases @pairs.tail - @pairs.head

    row = @pairs.pop()
    if @open[row].count != 2 { continue }
    proof @rows.locate(row)
    proof few_are_open(@rows.row(row), @is_open, @rows.row(row).size)
    prove is_row(@rows.row(row), @is_open.size)
    first = @rows.at(row).first_where(column => @is_open[column])
      else panic("a row has as many open columns as its count says")
    clusters.join(first, first ^ @open[row].sum)
  }

  loop {
    decreases clusters.backlog()

    column = clusters.pop_largest() else break
    if @is_open[column] { return column }
  }

  @first_open += @is_open[@first_open..].find(true) else panic("a column is still open")
  u32(@first_open)
}

// A queue that each row joins at most once.
type Queue { rows: List<u32>, head: Size = 0, tail: Size = 0 }
  claim @head <= @tail < @rows.size and is_row(@rows[..@tail], @rows.size - 1)

spec fn Queue.limit(self) -> Int { @rows.size - 1 }

spec fn Queue.has_had(self, row: u32) -> Bool {
  opaque

  @rows[..@tail].has(row)
}

// The rows that have been popped.
spec fn Queue.taken(self) -> [u32] { @rows[..@head] }

fn Queue.new(row_count: Size) -> Queue {
  claim result.limit() == row_count and result.head == 0
  claim every row: u32 { not result.has_had(row) }

  Queue { rows: List.filled(row_count + 1, u32(0)) }
}

inline fn Queue.is_empty(self) -> Bool { @head == @tail }

// It always stores the row, since a branch on the condition would often be mispredicted.
inline fn Queue.push_if(edit self, is_wanted: Bool, row: u32) {
  proved require row < @limit(), not (is_wanted and @has_had(row))

  claim never panics
  claim @limit() == (old self).limit() and @taken() == (old self).taken()
  claim every it: u32 {
    @has_had(it) == ((old self).has_had(it) or (is_wanted and it == row))
  }

  proof if is_wanted {
    pigeonhole_in_range(@rows[..@tail] + [row], it => Int(it), 0, @limit())
  }

  @rows[@tail] = row
  @tail += Int(is_wanted)
}

inline fn Queue.pop(edit self) -> u32 {
  require not @is_empty()

  claim never panics
  claim @rows == old @rows and @tail == old @tail and @head == old @head + 1
  claim @has_had(result) and @taken() == (old self).taken() + [result]
  claim every row: u32 { @has_had(row) == (old self).has_had(row) }

  @head += 1
  @rows[@head - 1]
}
