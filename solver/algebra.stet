// The algebra of a peeled system, for the solver's proofs. Nothing here runs.

import ./bits { dot, dot_skips, dots_add, zeros_have_no_bits }
import ../code/rows { is_row }
import ../code/sums { is_sum, is_zero, regroups, total, total_of_zeros, totals_agree, value_at }

// The symbols at these columns add up to the payload in a slot, or to zero if that's `no_slot`.
pub spec data Rule { columns: List<u32>, slot: Int }

pub const no_slot = -1

// How far a rule is from holding, given one lane of a block and the same lane of the payloads. With
// no payloads, every sum is zero.
pub spec fn Rule.error(self, lane: [u8], payloads: [u8]) -> u8 {
  total(lane, @columns) ^ value_at(payloads, @slot)
}

pub spec fn Rule.holds(self, lane: [u8], payloads: [u8]) -> Bool {
  total(lane, @columns) == value_at(payloads, @slot)
}

pub spec fn all_hold(rules: [Rule], lane: [u8], payloads: [u8]) -> Bool {
  every rule in rules { rule.holds(lane, payloads) }
}

// One lane of a block, and the same lane of the payloads.
pub spec data Trial { lane: List<u8>, payloads: List<u8> }

pub spec fn Trial.meets(self, rule: Rule) -> Bool { rule.holds(@lane, @payloads) }

pub spec fn Trial.meets_all(self, rules: [Rule]) -> Bool { all_hold(rules, @lane, @payloads) }

// Each rule gives the column at the same place in `peeled`, in terms of inactive columns and those
// of earlier rules.
pub spec data Order { rules: List<Rule>, peeled: List<u32>, inactive: List<u32>, column_count: Int }

pub spec fn Order.is_valid(self) -> Bool {
  opaque

  @rules.size == @peeled.size
    and 0 <= @column_count < 1 << 32
    and is_row(@inactive, @column_count)
    and (every column in 0..@column_count {
      @inactive.has(u32(column)) or @peeled.has(u32(column))
    })
    and every i, column in @peeled {
      column < @column_count
        and not @inactive.has(column)
        and @rules[i].columns.count_of(column) == 1
        and every earlier in 0..i { not @rules[earlier].columns.has(column) }
    }
}

pub proof fn Order.inactive_is_row(self) {
  require @is_valid()

  claim is_row(@inactive, @column_count) and @inactive.size <= @column_count < 1 << 32

  pigeonhole_in_range(@inactive, column => Int(column), 0, @column_count)
}

pub spec fn Order.holds(self, lane: [u8], payloads: [u8]) -> Bool {
  opaque

  claim if result { lane.size == @column_count }

  lane.size == @column_count and all_hold(@rules, lane, payloads)
}

// The values of the inactive columns.
pub spec fn Order.unknowns(self, lane: [u8]) -> [u8] {
  opaque

  claim result.size == @inactive.size
  claim every i in 0..result.size { result[i] == value_at(lane, @inactive[i]) }

  @inactive.map(column => value_at(lane, column))
}

// The lane once each of the rules before `end` has been made to hold, by correcting its column.
pub spec fn Order.substituted(self, lane: [u8], payloads: [u8], end: Int) -> [u8] {
  require 0 <= end <= @rules.size
  claim result.size == lane.size

  if end == 0 { return lane }
  corrected(
    @substituted(lane, payloads, end - 1),
    @rules[end - 1],
    @peeled.get(end - 1) else 0,
    payloads,
  )
}

pub spec fn corrected(lane: [u8], rule: Rule, column: u32, payloads: [u8]) -> [u8] {
  if column >= lane.size { return lane }
  lane.with_item_at(column, lane[column] ^ rule.error(lane, payloads))
}

proof fn change_shows(lane: [u8], columns: [u32], column: u32, change: u8) {
  require column < lane.size, columns.count_of(column) <= 1
  decreases columns.size

  claim total(lane.with_item_at(column, lane[column] ^ change), columns)
    == if columns.count_of(column) == 1 {
      total(lane, columns) ^ change
    } else {
      total(lane, columns)
    }

  if columns.size > 0 {
    rest = columns[..columns.size - 1]
    last = columns[columns.size - 1]
    change_shows(lane, rest, column, change)
    regroups(total(lane, rest), value_at(lane, last), change)
  }
}

proof fn Order.substitutes_up_to(self, lane: [u8], payloads: [u8], end: Int) {
  spec after = @substituted(lane, payloads, end)

  require @is_valid(), lane.size == @column_count, 0 <= end <= @rules.size
  decreases end

  claim every i in 0..end { @rules[i].holds(after, payloads) }
  claim every column in @inactive { value_at(after, column) == value_at(lane, column) }

  if end > 0 {
    @substitutes_up_to(lane, payloads, end - 1)
    unfold @is_valid()
    before = @substituted(lane, payloads, end - 1)
    rule = @rules[end - 1]
    change_shows(before, rule.columns, @peeled[end - 1], rule.error(before, payloads))
    prove rule.holds(after, payloads)
    prove every i in 0..end - 1 { @rules[i].holds(after, payloads) } by {
      totals_agree(before, after, @rules[i].columns)
    }
  }
}

// Substitution makes all the rules hold, and leaves the inactive columns alone.
pub proof fn Order.substitutes(self, lane: [u8], payloads: [u8]) {
  spec after = @substituted(lane, payloads, @rules.size)

  require @is_valid(), lane.size == @column_count

  claim @holds(after, payloads) and @unknowns(after) == @unknowns(lane)

  @substitutes_up_to(lane, payloads, @rules.size)
}

pub spec fn difference(a: [u8], b: [u8]) -> [u8] {
  opaque

  require a.size == b.size
  claim is_sum(result, a, b)

  range_list(0, a.size).map(i => a[i] ^ b[i])
}

proof fn pairs_regroup(a: u8, b: u8, c: u8, d: u8) { claim (a ^ b) ^ (c ^ d) == (a ^ c) ^ (b ^ d) }

pub proof fn totals_add(sum: [u8], a: [u8], b: [u8], columns: [u32]) {
  require is_sum(sum, a, b)
  decreases columns.size

  claim total(sum, columns) == total(a, columns) ^ total(b, columns)

  if columns.size > 0 {
    rest = columns[..columns.size - 1]
    last = columns[columns.size - 1]
    totals_add(sum, a, b, rest)
    pairs_regroup(total(a, rest), total(b, rest), value_at(a, last), value_at(b, last))
  }
}

// Two solutions differ by a solution for payloads that are all zero.
pub proof fn Order.solutions_differ(self, a: [u8], b: [u8], payloads: [u8]) {
  require @holds(a, payloads), @holds(b, payloads)

  claim @holds(difference(a, b), [])

  prove every rule in @rules { rule.holds(difference(a, b), []) } by {
    totals_add(difference(a, b), a, b, rule.columns)
  }
}

proof fn Order.zeros_spread_up_to(self, lane: [u8], end: Int) {
  require @is_valid(), @holds(lane, []), is_zero(@unknowns(lane)), 0 <= end <= @peeled.size
  decreases end

  claim every i in 0..end { value_at(lane, @peeled[i]) == 0 }

  if end > 0 {
    @zeros_spread_up_to(lane, end - 1)
    column = @peeled[end - 1]
    columns = @rules[end - 1].columns
    prove every other in columns { other == column or value_at(lane, other) == 0 } by {
      prove other >= @column_count or @inactive.has(other) or @peeled.has(other)
    }

    change_shows(lane, columns, column, lane[column])
    total_of_zeros(lane.with_item_at(column, lane[column] ^ lane[column]), columns)
  }
}

pub proof fn Order.zeros_spread(self, lane: [u8]) {
  require @is_valid(), @holds(lane, []), is_zero(@unknowns(lane))

  claim is_zero(lane)

  @zeros_spread_up_to(lane, @peeled.size)
}

// The inactive columns decide all the others.
pub proof fn Order.unknowns_decide(self, a: [u8], b: [u8], payloads: [u8]) {
  require @is_valid(), @holds(a, payloads), @holds(b, payloads), @unknowns(a) == @unknowns(b)

  claim a == b

  @solutions_differ(a, b, payloads)

  @zeros_spread(difference(a, b))
}

// The sum of some columns in each of several lanes, as a row of bits.
pub spec fn totals(lanes: [List<u8>], columns: [u32]) -> [u8] {
  opaque

  claim result.size == lanes.size
    and every k in 0..lanes.size { result[k] == total(lanes[k], columns) }

  lanes.map(lane => total(lane, columns))
}

// The lanes give each column a row of bits. This gives it the sum of the values that those pick.
pub spec fn mixed(lanes: [List<u8>], values: [u8], size: Int) -> [u8] {
  opaque

  require 0 <= size < 1 << 32
  claim result.size == size
  claim every column in 0..size { result[column] == dot(totals(lanes, [u32(column)]), values) }

  range_list(0, size).map(column => dot(totals(lanes, [u32(column)]), values))
}

pub proof fn mixing_is_linear(lanes: [List<u8>], values: [u8], size: Int, columns: [u32]) {
  require 0 <= size < 1 << 32, every lane in lanes { lane.size == size }
  decreases columns.size

  claim total(mixed(lanes, values, size), columns) == dot(totals(lanes, columns), values)

  if columns.size == 0 {
    zeros_have_no_bits(totals(lanes, columns))
  } else {
    rest = columns[..columns.size - 1]
    last = columns[columns.size - 1]
    mixing_is_linear(lanes, values, size, rest)
    dots_add(
      totals(lanes, columns),
      totals(lanes, rest),
      totals(lanes, [last]),
      values,
      lanes.size * 8,
    )
    if last >= size { dot_skips(totals(lanes, [last]), values, 0, lanes.size * 8) }
  }
}
