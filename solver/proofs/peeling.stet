// What a peeler's counts and queues stand for, and why each of its moves keeps the plan in order.

part of peeling

spec fn is_among(is_open: [Bool], column: Int) -> Bool {
  0 <= column < is_open.size and is_open[column]
}

spec fn open_count(columns: [u32], is_open: [Bool], end: Int) -> Int {
  require 0 <= end <= columns.size
  claim result >= 0

  if end == 0 {
    0
  } else {
    open_count(columns, is_open, end - 1) + Int(is_among(is_open, columns[end - 1]))
  }
}

spec fn open_sum(columns: [u32], is_open: [Bool], end: Int) -> u32 {
  require 0 <= end <= columns.size

  if end == 0 { return 0 }
  earlier = open_sum(columns, is_open, end - 1)
  if is_among(is_open, columns[end - 1]) { earlier ^ columns[end - 1] } else { earlier }
}

spec fn Open.describes(self, columns: [u32], is_open: [Bool]) -> Bool {
  @count == open_count(columns, is_open, columns.size)
    and @sum == open_sum(columns, is_open, columns.size)
}

// What the sum says of a row that has at most two open columns.
proof fn few_are_open(columns: [u32], is_open: [Bool], end: Int) {
  spec count = open_count(columns, is_open, end)
  spec sum = open_sum(columns, is_open, end)

  require 0 <= end <= columns.size
  decreases end

  claim (count > 0) == any i in 0..end { is_among(is_open, columns[i]) }
  claim if count == 0 { sum == 0 }
  claim if count == 1 {
    every i in 0..end {
      if is_among(is_open, columns[i]) { columns[i] == sum }
    }
  }

  claim if count == 2 {
    every i in 0..end {
      if is_among(is_open, columns[i]) { is_among(is_open, columns[i] ^ sum) }
    }
  }

  if end > 0 { few_are_open(columns, is_open, end - 1) }
}

proof fn pair_splits(a: u32, b: u32) {
  claim a ^ (a ^ b) == b and b ^ (a ^ b) == a and (a ^ b) ^ b == a
}

proof fn order_is_free(a: u32, b: u32, c: u32) { claim (a ^ b) ^ c == (a ^ c) ^ b }

proof fn closes(columns: [u32], is_open: [Bool], column: u32, end: Int) {
  spec after = is_open.with_item_at(column, false)

  require 0 <= end <= columns.size, is_among(is_open, column), columns.all_distinct(it => it)
  decreases end

  claim open_count(columns, after, end)
    == open_count(columns, is_open, end) - Int(columns[..end].has(column))
  claim open_sum(columns, after, end)
    == if columns[..end].has(column) {
      open_sum(columns, is_open, end) ^ column
    } else {
      open_sum(columns, is_open, end)
    }

  if end > 0 {
    closes(columns, is_open, column, end - 1)
    pair_splits(open_sum(columns, is_open, end - 1), column)
    order_is_free(open_sum(columns, is_open, end - 1), column, columns[end - 1])
  }
}

// Whether the rows that have joined are all those with at most this many open columns.
spec fn Queue.holds_rows_within(self, open: [Open], most: Int) -> Bool {
  @limit() == open.size and every row: u32 {
    @has_had(row) == (row < open.size and open[row].count <= most)
  }
}

spec fn Queue.has_only_rows_within(self, open: [Open], most: Int) -> Bool {
  @limit() == open.size and every row: u32 {
    if @has_had(row) { row < open.size and open[row].count <= most }
  }
}

spec fn is_taken_out(before: [Open], after: [Open], users: [u32], column: u32) -> Bool {
  require before.size == after.size, after.size < 1 << 32

  every row in 0..after.size {
    if users.has(u32(row)) {
      after[row].count == before[row].count - 1 and after[row].sum == before[row].sum ^ column
    } else {
      after[row] == before[row]
    }
  }
}

spec fn Peeler.open_columns(self) -> Int { count_open(@is_open) }

spec fn count_open(is_open: [Bool]) -> Int { is_open.count(it => it) }

spec fn Peeler.continues(self, before: Peeler) -> Bool {
  identical(@rows, before.rows)
    and @is_open.size == before.is_open.size
    and @open_columns() <= before.open_columns()
}

spec fn Peeler.has_made(self, plan: Plan) -> Bool {
  plan.steps.size + plan.inactive.size + @open_columns() == @is_open.size
    and plan.steps.size + plan.spare_rows.size == @ready.head
    and is_partial(@rows, @is_open, @ready.taken(), plan)
}

// Whether a plan has just the closed columns, and all the rows that were taken from the queue.
spec fn is_partial(rows: Rows, is_open: [Bool], taken: [u32], plan: Plan) -> Bool {
  opaque

  plan.is_in_order(rows, is_open.size)
    and (every column: u32 {
      column >= is_open.size or is_open[column] != plan.has_column(column)
    })
    and (every row in taken { plan.has_row(row) })
    and every step in plan.steps {
      every column in rows.row(step.row) { not is_among(is_open, column) }
    }
}

proof fn inactivates(
  rows: Rows,
  is_open: [Bool],
  taken: [u32],
  before: Plan,
  after: Plan,
  column: u32,
) {
  require is_partial(rows, is_open, taken, before), is_among(is_open, column)
  require after.steps == before.steps, after.spare_rows == before.spare_rows
  require after.inactive == before.inactive + [column]

  claim is_partial(rows, is_open.with_item_at(column, false), taken, after)
}

proof fn spares(rows: Rows, is_open: [Bool], taken: [u32], before: Plan, after: Plan, row: u32) {
  require is_partial(rows, is_open, taken, before), row < rows.count()
  require after.steps == before.steps, after.inactive == before.inactive
  require after.spare_rows == before.spare_rows + [row]

  claim is_partial(rows, is_open, taken + [row], after)
}

proof fn takes_step(
  rows: Rows,
  is_open: [Bool],
  taken: [u32],
  before: Plan,
  after: Plan,
  step: Step,
) {
  require is_partial(rows, is_open, taken, before), is_among(is_open, step.column)
  require step.row < rows.count(), rows.row(step.row).has(step.column)
  require every column in rows.row(step.row) {
    column == step.column or not is_among(is_open, column)
  }

  require after.spare_rows == before.spare_rows, after.inactive == before.inactive
  require after.steps == before.steps + [step]

  claim is_partial(rows, is_open.with_item_at(step.column, false), taken + [step.row], after)
}

// With no column open, every row has been through the queue.
proof fn Peeler.is_done(self, plan: Plan) {
  require @has_made(plan), @ready.is_empty(), @open_columns() == 0

  claim plan.is_in_order(@rows, @is_open.size) and @ready.head == @rows.count()
  claim every column in 0..@is_open.size { plan.has_column(u32(column)) }
  claim every row in 0..@rows.count() { plan.has_row(u32(row)) }

  prove every column in 0..@is_open.size { not @is_open[column] }
  prove every row in 0..@rows.count() { @ready.taken().has(u32(row)) }

  pigeonhole(range_list(0, @rows.count()).map(row => u32(row)), row => row, @ready.taken())
}
