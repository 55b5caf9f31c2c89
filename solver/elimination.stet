// Gauss-Jordan elimination over bits, for the few unknowns that peeling leaves. It takes equations
// one at a time and never sees their payloads, so an equation that doesn't help costs very little.

import masks
import ../code/symbols { Symbols, add }

// A row has two halves of the same size. The first has a bit for each unknown. The second has a bit
// for each equation that was accepted, and says which of them the row is the sum of.
pub type Elimination {
  // The row that leads with each unknown, if it has one. No other row includes that unknown.
  rows: Symbols,
  leaders: List<u32> = [],  // the unknowns that have a row, in the order they got it
  unknowns: Size,
}
  claim @rows.count() == @unknowns and every leader in @leaders { leader < @unknowns }

pub fn Elimination.new(unknowns: Size) -> Elimination {
  require unknowns > 0

  Elimination { rows: Symbols.zeros(unknowns, 2 * bit_row_size(unknowns)), unknowns }
}

pub fn Elimination.is_complete(self) -> Bool { @leaders.size == @unknowns }

// Offers an equation, as a bit for each unknown. Returns false if earlier ones already imply it.
pub simd fn Elimination.accept(edit self, equation: [u8]) -> Bool {
  require 2 * equation.size == @rows.symbol_size
  require @unknowns <= equation.size * 8, has_no_bits_from(equation, @unknowns)

  var row = List.filled(@rows.symbol_size, u8(0)), picked = List.filled(@leaders.size, u32(0))
  var count = pick(@leaders, edit picked, unknown => has_bit(equation, unknown))
  @rows.sum_into(edit row, picked[..count])
  add(edit row[..equation.size], equation)
  leader = first_set_bit(row[..equation.size]) else return false

  flip_bit(edit row[equation.size..], @leaders.size)
  count = pick(@leaders, edit picked, other => has_bit(@rows.at(other), leader))
  @rows.add_to_each(picked[..count], row)
  @rows.at(leader).copy_from(row)
  @leaders.push(u32(leader))
  true
}

// Copies the wanted unknowns to the start of `picked`, and returns how many there are. Half are
// wanted, at random, so it doesn't branch on that.
inline fn pick(unknowns: [u32], edit picked: [u32], is_wanted: fn(u32) -> Bool) -> Size {
  require picked.size == unknowns.size

  claim result <= picked.size and picked[..result] == unknowns.filter(is_wanted)

  var count: Size = 0
  for i, unknown in unknowns {
    invariant count <= i and picked[..count] == unknowns[..i].filter(is_wanted)

    picked[count] = unknown
    count += Int(is_wanted(unknown))
  }

  count
}

// Returns a bit for each equation, in the order they were accepted. Those that are set add up to
// this unknown alone.
pub fn Elimination.recipe(self, unknown: Size) -> [u8] {
  require @is_complete()

  @rows.at(unknown)[@rows.symbol_size / 2..]
}

// How many bytes hold this many bits, in whole vectors of 32 bytes.
pub fn bit_row_size(bits: Size) -> Size { bits.ceil_div(256) * 32 }

pub fn flip_bit(edit row: [u8], bit: Size) { row[bit / 8] ^= u8(1) << (bit % 8) }

fn has_bit(row: [u8], bit: Size) -> Bool { (row[bit / 8] >> (bit % 8)) & 1 == 1 }

fn has_no_bits_from(row: [u8], first: Size) -> Bool {
  require first <= row.size * 8

  row[first.ceil_div(8)..].all(byte => byte == 0)
    and (first % 8 == 0 or row[first / 8] >> (first % 8) == 0)
}

fn first_set_bit(row: [u8]) -> Size? {
  require row.size % 8 == 0

  for at in 0..row.size by 8 {
    word = row.load_le64(at)
    if word != 0 { return at * 8 + word.trailing_zeros() }
  }

  none
}

pub inline fn each_set_bit(row: [u8], visit: fn(Size)) {
  require row.size % 8 == 0

  for at in 0..row.size by 8 {
    var word = row.load_le64(at)
    while word != 0 {
      visit(at * 8 + word.trailing_zeros())
      word = masks.clear_first_set_bit(word)
    }
  }
}
