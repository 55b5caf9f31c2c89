// Gauss-Jordan elimination over bits, for the few unknowns that peeling leaves. It takes equations
// one at a time and never sees their payloads, so an equation that doesn't help costs very little.

part proofs/elimination

import ./bits { bit_at, bit_row_size, dot, first_set_bit, flip_bit, has_no_bits_from, is_set }
import ../code/sums { is_sum, is_zero, total, value_at }
import ../code/symbols { Symbols, add }

// A row has two halves of the same size. The first has a bit for each unknown. The second has a bit
// for each equation that was accepted, and says which of them the row is the sum of.
pub type Elimination {
  rows: Symbols,            // the row that leads with each unknown, if it has one
  leaders: List<u32> = [],  // the unknowns that have a row, in the order they got it
  pub readonly unknowns: Size,
}
  claim 0 < @unknowns < 1 << 17 and @rows.has_shape(@unknowns, 2 * bit_row_size(@unknowns))
  claim @leaders.size <= @unknowns
  claim @leaders.all_distinct(it => it) and every leader in @leaders { leader < @unknowns }
  claim is_reduced(@rows, @leaders)

// No row includes another's leader, or has a bit that stands for nothing.
spec fn is_reduced(rows: Symbols, leaders: [u32]) -> Bool {
  opaque

  every leader in leaders {
    fits(rows.symbol(leader), rows.count, leaders.size)
      and every other in leaders { is_set(rows.symbol(leader), other) == (other == leader) }
  }
}

// A value for each unknown, and a sum for each accepted equation.
pub spec data Guess { values: List<u8>, sums: List<u8> }

// Whether the rows agree with a guess. By the claims on `accept`, that's when each accepted
// equation has the guess's sum.
pub spec fn Elimination.allows(self, guess: Guess) -> Bool { all_hold(@rows, @leaders, guess) }

pub fn Elimination.new(unknowns: Size) -> Elimination {
  require 0 < unknowns < 1 << 17

  claim never panics
  claim result.unknowns == unknowns and result.rank() == 0
  claim every guess: Guess { result.allows(guess) }

  Elimination { rows: Symbols.zeros(unknowns, 2 * bit_row_size(unknowns)), unknowns }
}

// How many equations it has accepted.
pub fn Elimination.rank(self) -> Size { @leaders.size }

pub fn Elimination.is_complete(self) -> Bool { @leaders.size == @unknowns }

// Offers an equation, as a bit for each unknown. Returns false if earlier ones already imply it.
pub simd fn Elimination.accept(edit self, equation: [u8]) -> Bool {
  require equation.size == bit_row_size(@unknowns), has_no_bits_from(equation, @unknowns)

  claim never panics
  claim @unknowns == old @unknowns and @rank() == (old self).rank() + Int(result)

  // An equation that's accepted rules out just the guesses that break it.
  claim if result {
    every guess: Guess {
      @allows(guess)
        == ((old self).allows(guess)
          and dot(equation, guess.values) == value_at(guess.sums, (old self).rank()))
    }
  }

  // One that's refused follows from the others: it adds up to zero wherever they all do.
  claim if not result { identical(self, old self) }
  claim if not result {
    every guess: Guess {
      if @allows(guess) and is_zero(guess.sums) { dot(equation, guess.values) == 0 }
    }
  }

  var picked = List.filled(@leaders.size, u32(0))
  var row = @reduced(equation, edit picked)
  proof halves_have_its_bits(row)
  leader = first_set_bit(row[..equation.size]) else {
    prove every guess: Guess {
      if is_zero(guess.sums) { imbalance(row, guess) == 0 }
    } by {
      empty_row_holds(row, guess)
    }

    return false
  }

  prove is_set(row, leader) and leader < @unknowns and not @leaders.has(u32(leader))
  proof pigeonhole_in_range(@leaders + [u32(leader)], it => Int(it), 0, @unknowns)
  spec unmarked = row
  flip_bit(edit row, equation.size * 8 + @leaders.size)
  proof marks(unmarked, row, @unknowns, @leaders.size)
  insert(edit @rows, @leaders, u32(leader), row, edit picked)
  @leaders.push(u32(leader))
  true
}

// Returns the equation as a row, plus the rows that cancel its leaders.
inline fn Elimination.reduced(self, equation: [u8], edit picked: [u32]) -> List<u8> {
  proved require picked.size == @leaders.size, 2 * equation.size == @rows.symbol_size
  proved require every bit in @unknowns..equation.size * 8 { not is_set(equation, bit) }

  claim never panics
  claim result.size == @rows.symbol_size and fits(result, @unknowns, @leaders.size)
  claim every leader in @leaders { not is_set(result, leader) }
  claim every guess: Guess {
    if @allows(guess) { imbalance(result, guess) == dot(equation, guess.values) }
  }

  var row = List.filled(@rows.symbol_size, u8(0))
  count = pick(@leaders, edit picked, unknown => bit_at(equation, unknown))
  @rows.sum_into(edit row, picked[..count])
  add(edit row[..equation.size], equation)
  proof @leaders_cancel(equation, picked[..count], row)
  row
}

// Stores a new leader's row, and adds it to the rows that include that leader.
inline fn insert(edit rows: Symbols, leaders: [u32], leader: u32, row: [u8], edit picked: [u32]) {
  proved require picked.size == leaders.size, row.size % 64 == 0, leaders.all_distinct(it => it)
  proved require can_lead(rows, leaders, leader, row)

  claim never panics
  claim rows.has_shape((old rows).count, row.size) and is_reduced(rows, leaders + [leader])
  claim every guess: Guess {
    all_hold(rows, leaders + [leader], guess)
      == (all_hold(old rows, leaders, guess) and imbalance(row, guess) == 0)
  }

  count = pick(leaders, edit picked, other => bit_at(rows.at(other), leader))
  prove every other in leaders {
    picked[..count].has(other) == is_set(rows.symbol(other), leader)
  }

  rows.add_to_each(picked[..count], row)
  rows.write(leader, 0, row)
  prove rows.symbol(leader) == row
  prove every other in leaders {
    is_cleared(rows.symbol(other), (old rows).symbol(other), row, leader)
  }

  proof insertion_works(old rows, rows, leaders, leader, row)
}

// Copies the wanted unknowns to the start of `picked`, and returns how many there are. Half are
// wanted, at random, so it doesn't branch on that.
inline fn pick(unknowns: [u32], edit picked: [u32], is_wanted: fn(u32) -> Bool) -> Size {
  require picked.size == unknowns.size

  claim result <= picked.size and picked[..result] == unknowns.filter(is_wanted)
  claim if unknowns.all_distinct(it => it) { picked[..result].all_distinct(it => it) }

  var count: Size = 0
  for i, unknown in unknowns {
    invariant count <= i and picked[..count] == unknowns[..i].filter(is_wanted)

    picked[count] = unknown
    count += Int(is_wanted(unknown))
  }

  count
}

// Returns a bit for each equation, in the order they were accepted. Those that are set add up to
// this unknown alone.
pub fn Elimination.recipe(self, unknown: Size) -> [u8] {
  require @is_complete(), unknown < @unknowns

  claim never panics
  claim result.size == bit_row_size(@unknowns)
  claim every bit in @unknowns..result.size * 8 { not is_set(result, bit) }
  claim every guess: Guess {
    if @allows(guess) { dot(result, guess.sums) == value_at(guess.values, unknown) }
  }

  proof @row_is_solved(unknown)
  @rows.at(unknown)[@rows.symbol_size / 2..]
}

// Until it's complete, this is a solution of the equations with zero sums that isn't all zeros. So
// no method could solve them.
pub spec fn Elimination.other_solution(self) -> [u8] {
  opaque

  require not @is_complete()
  claim result.size == @unknowns and not is_zero(result)
  claim @allows(Guess { values: result, sums: [] })

  proof one_is_free(@leaders, @unknowns)

  free = last_free(@leaders, @unknowns)
  values = range_list(0, @unknowns).map(unknown => @value_given(free, unknown))
  prove values[free] == 1
  prove every leader in @leaders {
    imbalance(@rows.symbol(leader), Guess { values, sums: [] }) == 0
  } by {
    @free_unknown_holds(free, values, leader)
  }

  values
}
