// Why tracing the inactive columns through the steps rewrites an equation in terms of them.

part of dependence

// One byte of the row that has just this unknown's bit.
spec fn own_byte(unknown: Int, at: Int) -> u8 {
  if unknown >= 0 and unknown / 8 == at { u8(1) << (unknown % 8) } else { 0 }
}

spec fn stands_for_itself(unknowns: [u8], at: Int) -> Bool {
  every i in 0..unknowns.size { unknowns[i] == own_byte(i, at) }
}

spec fn is_trace(order: Order, index: Int, stripe: Symbols) -> Bool {
  opaque

  claim if result { stripe.has_shape(order.column_count, trace_width) }

  stripe.has_shape(order.column_count, trace_width) and every k in 0..trace_width {
    order.holds(stripe.lane(k), [])
      and stands_for_itself(order.unknowns(stripe.lane(k)), index * trace_width + k)
  }
}

proof fn Dependence.lanes_are_traced(self, order: Order) {
  require @is_of(order)

  claim every at, lane in @lanes() {
    order.holds(lane, []) and stands_for_itself(order.unknowns(lane), at)
  }
}

// Whether the first few stripes of a row are those of these columns' sum.
spec fn Dependence.starts_row(self, row: [u8], columns: [u32], stripes: Int) -> Bool {
  every at in 0..min(row.size, @lanes().size) {
    at >= stripes * trace_width or row[at] == total(@lanes()[at], columns)
  }
}

proof fn own_row_has_one_bit(row: [u8], unknown: Size) {
  require every at in 0..row.size { row[at] == own_byte(unknown, at) }

  claim every bit in 0..row.size * 8 { is_set(row, bit) == (bit == unknown) }
}

// The solution of the steps, with zero sums, in which the inactive columns have these values.
pub spec fn Dependence.solution(self, order: Order, values: [u8]) -> [u8] {
  opaque

  require @is_of(order), order.is_valid()
  claim order.holds(result, [])
  claim every i in 0..order.inactive.size { order.unknowns(result)[i] == value_at(values, i) }

  proof order.inactive_is_row()
  proof @mixing_solves(order, values)

  mixed(@lanes(), values, order.column_count)
}

proof fn Dependence.mixing_solves(self, order: Order, values: [u8]) {
  spec lane = mixed(@lanes(), values, order.column_count)

  require @is_of(order), 0 <= order.column_count < 1 << 32, order.inactive.size < 1 << 32

  claim order.holds(lane, [])
  claim every i in 0..order.inactive.size { order.unknowns(lane)[i] == value_at(values, i) }

  @lanes_are_traced(order)
  prove every rule in order.rules { rule.holds(lane, []) } by {
    prove every traced in @lanes() { rule.holds(traced, []) }
    algebra.mixing_is_linear(@lanes(), values, order.column_count, rule.columns)
    bits.dot_skips(totals(@lanes(), rule.columns), values, 0, @lanes().size * 8)
  }

  prove every i, column in order.inactive { order.unknowns(lane)[i] == value_at(values, i) } by {
    algebra.mixing_is_linear(@lanes(), values, order.column_count, [column])
    own_row_has_one_bit(totals(@lanes(), [column]), i)
    bits.dot_of_one(totals(@lanes(), [column]), values, i)
  }
}

proof fn Dependence.solution_has_sum(self, order: Order, values: [u8], columns: [u32]) {
  require @is_of(order), order.is_valid()

  claim total(@solution(order, values), columns) == dot(totals(@lanes(), columns), values)

  algebra.mixing_is_linear(@lanes(), values, order.column_count, columns)
}

// A value beyond the inactive columns has no effect on a solution, so no row has a bit for it.
proof fn Dependence.has_no_stray_bit(self, order: Order, columns: [u32], bit: Int) {
  require @is_of(order), order.is_valid(), order.inactive.size <= bit < @lanes().size * 8

  claim not is_set(totals(@lanes(), columns), bit)

  values = range_list(0, bit + 1).map(i => u8(i == bit))
  order.zeros_spread(@solution(order, values))
  sums.total_of_zeros(@solution(order, values), columns)
  @solution_has_sum(order, values, columns)
  bits.dot_skips(totals(@lanes(), columns), values, 0, bit)
  bits.dot_skips(totals(@lanes(), columns), values, bit + 1, @lanes().size * 8)
}

proof fn Dependence.totals_rewrite(self, order: Order, columns: [u32]) {
  spec row = totals(@lanes(), columns)

  require @is_of(order), order.is_valid()

  claim rewrites(order, row, columns)

  prove every bit in order.inactive.size..row.size * 8 { not is_set(row, bit) } by {
    @has_no_stray_bit(order, columns, bit)
  }

  prove every lane: List<u8> {
    if order.holds(lane, []) { dot(row, order.unknowns(lane)) == total(lane, columns) }
  } by {
    order.unknowns_decide(lane, @solution(order, order.unknowns(lane)), [])
    @solution_has_sum(order, order.unknowns(lane), columns)
  }
}
