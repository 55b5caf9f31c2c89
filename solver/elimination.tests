import random
import ../tests/helpers/plain { Gauss }

fn set_bits(row: [u8]) -> List<u32> {
  List.filled_by(row.size * 8, bit => u32(bit)).filter(bit => bit_at(row, bit))
}

test "an elimination accepts what a plain one does, and its recipes isolate each unknown" (
  seed: u32,
) {
  unknowns = each(1, 5, 64, 65)
  density = each(0.05, 0.5)
  var rng = random.new(seed), accepted = List<List<u32>>()
  var elimination = Elimination.new(unknowns), gauss = Gauss.new(unknowns)
  while not gauss.is_solved() {
    var columns = List<u32>(), bits = List.filled(bit_row_size(unknowns), u8(0))
    for unknown in 0..unknowns {
      if rng.chance(density) {
        columns.push(u32(unknown))
        flip_bit(edit bits, unknown)
      }
    }

    is_new = gauss.add(columns)
    expect elimination.accept(bits) == is_new
    expect elimination.is_complete() == gauss.is_solved()
    if is_new { accepted.push(columns) }
  }

  for unknown in 0..unknowns {
    var sum = List.filled(unknowns, 0)
    for equation in set_bits(elimination.recipe(unknown)) {
      for column in accepted[equation] { sum[column] ^= 1 }
    }

    expect sum.sum() == 1 and sum[unknown] == 1
  }
}

test "an elimination that's complete accepts nothing more" {
  var elimination = Elimination.new(1)
  bits = List.filled_by(bit_row_size(1), at => u8(at == 0))
  expect elimination.accept(bits)
  expect not elimination.accept(bits)
  expect set_bits(elimination.recipe(0)) == [0]
}

test "a bit beyond the unknowns is noticed" {
  first = each(1, 7, 8, 9, 255, 256)
  for bit in 0..256 {
    var row = [u8(0); 32]
    flip_bit(edit row, bit)
    expect has_no_bits_from(row, first) == (bit < first)
  }
}
