// Why adding rows to each other keeps an elimination reduced, and keeps its solutions.

part of elimination

spec fn left(row: [u8]) -> [u8] { row[..row.size / 2] }

spec fn right(row: [u8]) -> [u8] { row[row.size / 2..] }

// The difference between a row's two sides.
spec fn imbalance(row: [u8], guess: Guess) -> u8 {
  opaque

  dot(left(row), guess.values) ^ dot(right(row), guess.sums)
}

spec fn all_hold(rows: Symbols, leaders: [u32], guess: Guess) -> Bool {
  opaque

  every leader in leaders { imbalance(rows.symbol(leader), guess) == 0 }
}

// Whether each of a row's bits stands for an unknown or an accepted equation.
spec fn fits(row: [u8], unknowns: Int, rank: Int) -> Bool {
  every bit in unknowns..row.size * 8 { 0 <= bit - row.size * 4 < rank or not is_set(row, bit) }
}

proof fn halves_have_its_bits(row: [u8]) {
  require row.size % 2 == 0

  claim every bit in 0..row.size * 4 { is_set(left(row), bit) == is_set(row, bit) }
  claim every bit in 0..row.size * 4 { is_set(right(row), bit) == is_set(row, row.size * 4 + bit) }
}

proof fn rows_add(sum: [u8], a: [u8], b: [u8]) {
  require is_sum(sum, a, b)

  claim every bit in 0..sum.size * 8 { is_set(sum, bit) == (is_set(a, bit) != is_set(b, bit)) }

  claim every guess: Guess {
    imbalance(sum, guess) == imbalance(a, guess) ^ imbalance(b, guess)
  } by {
    bits.dots_add(left(sum), left(a), left(b), guess.values, left(sum).size * 8)
    bits.dots_add(right(sum), right(a), right(b), guess.sums, right(sum).size * 8)
  }
}

proof fn empty_row_holds(row: [u8], guess: Guess) {
  require every bit in 0..left(row).size * 8 { not is_set(left(row), bit) }
  require is_zero(guess.sums) or every bit in 0..right(row).size * 8 { not is_set(right(row), bit) }

  claim imbalance(row, guess) == 0

  bits.dot_skips(left(row), guess.values, 0, left(row).size * 8)
}

// Marking a row as including the next equation adds that one's sum to its right side.
proof fn marks(before: [u8], after: [u8], unknowns: Size, rank: Size) {
  require after.size == before.size, before.size % 2 == 0, rank < unknowns <= before.size * 4
  require fits(before, unknowns, rank)
  require every bit in 0..after.size * 8 {
    is_set(after, bit) == (is_set(before, bit) != (bit == before.size * 4 + rank))
  }

  claim fits(after, unknowns, rank + 1)
  claim every guess: Guess {
    imbalance(after, guess) == imbalance(before, guess) ^ value_at(guess.sums, rank)
  } by {
    halves_have_its_bits(before)
    dot_flips(left(before), left(after), guess.values, -1, before.size * 4)
    dot_flips(right(before), right(after), guess.sums, rank, before.size * 4)
    prove dot(left(after), guess.values) == dot(left(before), guess.values)
    prove dot(right(after), guess.sums)
      == dot(right(before), guess.sums) ^ value_at(guess.sums, rank)
  }
}

proof fn dot_flips(before: [u8], after: [u8], values: [u8], flipped: Int, end: Int) {
  require every bit in 0..end {
    is_set(after, bit) == (is_set(before, bit) != (bit == flipped))
  }

  decreases end

  claim bits.dot_before(after, values, end)
    == if 0 <= flipped < end {
      bits.dot_before(before, values, end) ^ value_at(values, flipped)
    } else {
      bits.dot_before(before, values, end)
    }

  if end > 0 {
    dot_flips(before, after, values, flipped, end - 1)
    sums.regroups(
      bits.dot_before(before, values, end - 1),
      value_at(values, flipped),
      value_at(values, end - 1),
    )
  }
}

spec fn Elimination.sum_of_rows(self, picked: [u32]) -> [u8] {
  opaque

  claim result.size == @rows.symbol_size
  claim every k in 0..result.size { result[k] == total(@rows.lane(k), picked) }

  range_list(0, @rows.symbol_size).map(k => total(@rows.lane(k), picked))
}

// A sum of rows holds wherever they do, and includes just their leaders.
proof fn Elimination.rows_add_up(self, picked: [u32]) {
  spec sum = @sum_of_rows(picked)

  require picked.all_distinct(it => it), every leader in picked { @leaders.has(leader) }
  decreases picked.size

  claim fits(sum, @unknowns, @leaders.size)
  claim every leader in @leaders { is_set(sum, leader) == picked.has(leader) }
  claim every guess: Guess {
    if @allows(guess) { imbalance(sum, guess) == 0 }
  }

  if picked.size == 0 {
    rows_add(sum, sum, sum)
  } else {
    rest = picked[..picked.size - 1]
    last = picked[picked.size - 1]
    @rows_add_up(rest)
    rows_add(sum, @sum_of_rows(rest), @rows.symbol(last))
  }
}

proof fn Elimination.row_of(self, leader: u32) {
  spec row = @rows.symbol(leader)

  require @leaders.has(leader)

  claim fits(row, @unknowns, @leaders.size)
  claim every other in @leaders { is_set(row, other) == (other == leader) }
  claim every guess: Guess {
    if @allows(guess) { imbalance(row, guess) == 0 }
  }
}

proof fn Elimination.leaders_cancel(self, equation: [u8], picked: [u32], row: [u8]) {
  require row.size == @rows.symbol_size, 2 * equation.size == row.size
  require every bit in @unknowns..equation.size * 8 { not is_set(equation, bit) }
  require picked.all_distinct(it => it), every leader in picked { @leaders.has(leader) }
  require every leader in @leaders { picked.has(leader) == is_set(equation, leader) }
  require every k in 0..row.size { row[k] == @sum_of_rows(picked)[k] ^ value_at(equation, k) }

  claim fits(row, @unknowns, @leaders.size)
  claim every leader in @leaders { not is_set(row, leader) }
  claim every guess: Guess {
    if @allows(guess) { imbalance(row, guess) == dot(equation, guess.values) }
  }

  padded = range_list(0, row.size).map(k => value_at(equation, k))
  pads(equation, padded)
  @rows_add_up(picked)
  rows_add(row, @sum_of_rows(picked), padded)
}

proof fn pads(equation: [u8], row: [u8]) {
  require row.size == 2 * equation.size, every k in 0..row.size { row[k] == value_at(equation, k) }

  claim every bit in 0..row.size * 8 {
    is_set(row, bit) == (bit < row.size * 4 and is_set(equation, bit))
  }

  claim every guess: Guess { imbalance(row, guess) == dot(equation, guess.values) } by {
    prove left(row) == equation
    bits.dot_skips(right(row), guess.sums, 0, row.size * 4)
  }
}

// Whether a row includes an unknown that has no row yet, and none that has.
spec fn can_lead(rows: Symbols, leaders: [u32], leader: u32, row: [u8]) -> Bool {
  is_reduced(rows, leaders)
    and row.size == rows.symbol_size
    and leader < rows.count <= row.size * 4
    and fits(row, rows.count, leaders.size + 1)
    and is_set(row, leader)
    and every other in leaders { other < rows.count and not is_set(row, other) }
}

spec fn is_cleared(after: [u8], before: [u8], row: [u8], leader: u32) -> Bool {
  if is_set(before, leader) { is_sum(after, before, row) } else { after == before }
}

proof fn clears(after: [u8], before: [u8], row: [u8], leader: u32) {
  require is_cleared(after, before, row, leader)

  claim every bit in 0..after.size * 8 {
    is_set(after, bit) == (is_set(before, bit) != (is_set(before, leader) and is_set(row, bit)))
  }

  claim every guess: Guess {
    if imbalance(row, guess) == 0 { imbalance(after, guess) == imbalance(before, guess) }
  }

  if is_set(before, leader) { rows_add(after, before, row) }
}

proof fn insertion_works(before: Symbols, after: Symbols, leaders: [u32], leader: u32, row: [u8]) {
  require can_lead(before, leaders, leader, row)
  require after.has_shape(before.count, row.size), after.symbol(leader) == row
  require every other in leaders {
    is_cleared(after.symbol(other), before.symbol(other), row, leader)
  }

  claim is_reduced(after, leaders + [leader]) by {
    prove every one in leaders {
      fits(after.symbol(one), after.count, leaders.size + 1)
        and not is_set(after.symbol(one), leader)
        and every other in leaders { is_set(after.symbol(one), other) == (other == one) }
    } by {
      clears(after.symbol(one), before.symbol(one), row, leader)
    }
  }

  claim every guess: Guess {
    all_hold(after, leaders + [leader], guess)
      == (all_hold(before, leaders, guess) and imbalance(row, guess) == 0)
  } by {
    prove every one in leaders {
      imbalance(row, guess) != 0
        or imbalance(after.symbol(one), guess) == imbalance(before.symbol(one), guess)
    } by {
      clears(after.symbol(one), before.symbol(one), row, leader)
    }
  }
}

// Once every unknown is a leader, a row includes no unknown but its own.
proof fn Elimination.row_is_solved(self, unknown: Size) {
  spec row = @rows.symbol(unknown)

  require @is_complete(), unknown < @unknowns

  claim every bit in @unknowns..row.size * 4 { not is_set(right(row), bit) }
  claim every guess: Guess {
    if @allows(guess) {
      dot(right(row), guess.sums) == value_at(guess.values, unknown)
    }
  }

  pigeonhole_in_range(@leaders, it => Int(it), 0, @unknowns)
  @row_of(u32(unknown))
  halves_have_its_bits(row)
  prove every bit in 0..@unknowns { is_set(row, bit) == (bit == unknown) }

  prove every guess: Guess {
    if @allows(guess) {
      dot(right(row), guess.sums) == value_at(guess.values, unknown)
    }
  } by {
    bits.dot_of_one(left(row), guess.values, unknown)
    unfold imbalance(row, guess)
  }
}

// The last number before `end` that isn't a leader, or -1.
spec fn last_free(leaders: [u32], end: Int) -> Int {
  require 0 <= end < 1 << 32
  claim -1 <= result < end
  claim result == -1 or not leaders.has(u32(result))
  claim every unknown in result + 1..end { leaders.has(u32(unknown)) }

  if end > 0 and leaders.has(u32(end - 1)) { last_free(leaders, end - 1) } else { end - 1 }
}

proof fn one_is_free(leaders: [u32], unknowns: Size) {
  require leaders.size < unknowns < 1 << 32

  claim last_free(leaders, unknowns) >= 0

  if last_free(leaders, unknowns) < 0 {
    pigeonhole(range_list(0, unknowns).map(it => u32(it)), it => it, leaders)
  }
}

// A free unknown is set to one, and so is each leader whose row includes it.
spec fn Elimination.value_given(self, free: Int, unknown: Int) -> u8 {
  is_leader = any leader in @leaders { leader == unknown }
  if unknown == free or (is_leader and is_set(@rows.symbol(unknown), free)) { 1 } else { 0 }
}

proof fn Elimination.free_unknown_holds(self, free: Int, values: [u8], leader: u32) {
  require 0 <= free < @unknowns, not @leaders.has(u32(free)), @leaders.has(leader)
  require values.size == @unknowns
  require every unknown in 0..@unknowns { values[unknown] == @value_given(free, unknown) }

  claim imbalance(@rows.symbol(leader), Guess { values, sums: [] }) == 0

  row = @rows.symbol(leader)
  halves_have_its_bits(row)
  bits.dot_skips(right(row), [], 0, row.size * 4)

  two_cancel(left(row), values, leader, free)
}

proof fn two_cancel(row: [u8], values: [u8], a: Size, b: Size) {
  require a != b, a < row.size * 8, b < row.size * 8, is_set(row, a)
  require value_at(values, a) == if is_set(row, b) { value_at(values, b) } else { 0 }
  require every bit in 0..row.size * 8 {
    bit == a or bit == b or not is_set(row, bit) or value_at(values, bit) == 0
  }

  claim dot(row, values) == 0

  bits.dot_skips(row, values, 0, min(a, b))
  bits.dot_skips(row, values, min(a, b) + 1, max(a, b))
  bits.dot_skips(row, values, max(a, b) + 1, row.size * 8)
}
