// Gauss-Jordan elimination over bits, for the few unknowns that peeling leaves. It takes equations
// one at a time and never sees their payloads, so an equation that doesn't help costs very little.

import masks
import ../code/symbols { Symbols, add }

// A row has two halves of the same size. The first has a bit for each unknown. The second has a bit
// for each equation that was accepted, and says which of them the row is the sum of.
pub type Elimination {
  // The row that leads with each unknown, if it has one. No other row includes that unknown.
  rows: Symbols,
  has_row: List<Bool>,
  rank: Size = 0,
}

pub fn Elimination.new(unknowns: Size) -> Elimination {
  require unknowns > 0

  Elimination {
    rows: Symbols.zeros(unknowns, 2 * bit_row_size(unknowns)),
    has_row: List.filled(unknowns, false),
  }
}

pub fn Elimination.is_complete(self) -> Bool { @rank == @has_row.size }

// Offers an equation, as a bit for each unknown. Returns false if earlier ones already imply it.
pub fn Elimination.accept(edit self, equation: [u8]) -> Bool {
  require 2 * equation.size == @rows.symbol_size
  require has_no_bits_from(equation, @has_row.size)

  var row = List.filled(@rows.symbol_size, u8(0))
  @rows.sum_into(edit row, set_bits(equation).filter(unknown => @has_row[unknown]))
  add(edit row[..equation.size], equation)
  leader = set_bits(row[..equation.size]).first() else return false

  flip_bit(edit row[equation.size..], @rank)
  for other in 0..@has_row.size {
    if has_bit(@rows.at(other), leader) { add(edit @rows.at(other), row) }
  }

  @rows.at(leader).copy_from(row)
  @has_row[leader] = true
  @rank += 1
  true
}

// Returns a bit for each equation, in the order they were accepted. Those that are set add up to
// this unknown alone.
pub fn Elimination.recipe(self, unknown: Size) -> [u8] {
  require @is_complete()

  @rows.at(unknown)[@rows.symbol_size / 2..]
}

// How many bytes hold this many bits, in whole vectors of 32 bytes.
pub fn bit_row_size(bits: Size) -> Size { bits.ceil_div(256) * 32 }

pub fn flip_bit(edit row: [u8], bit: Size) { row[bit / 8] ^= u8(1) << (bit % 8) }

fn has_bit(row: [u8], bit: Size) -> Bool { (row[bit / 8] >> (bit % 8)) & 1 == 1 }

fn has_no_bits_from(row: [u8], first: Size) -> Bool {
  every bit in first..row.size * 8 { not has_bit(row, bit) }
}

fn set_bits(row: [u8]) -> List<u32> {
  var bits = List<u32>()
  each_set_bit(row, bit => bits.push(u32(bit)))
  bits
}

pub inline fn each_set_bit(row: [u8], visit: fn(Size)) {
  for at in 0..row.size by 8 {
    var word = row.load_le64(at)
    while word != 0 {
      visit(at * 8 + word.trailing_zeros())
      word = masks.clear_first_set_bit(word)
    }
  }
}
