import random

type Index = u32 where it < 5

test "a sum matches one that's made a byte at a time" (seed: u32, indexes: List<Index>) {
  size = each(1, 7, 8, 31, 32, 64, 127, 128, 129, 200, 256, 296, 600)
  var rng = random.new(seed)
  table = rng.bytes(5 * size)
  var expected = List.filled(size, u8(0)), sum = rng.bytes(size)
  for index in indexes {
    for i in 0..size { expected[i] ^= table[Int(index) * size + i] }
  }

  sum_of(edit sum, table, indexes.map(index => u32(index)))
  expect sum == expected
}
