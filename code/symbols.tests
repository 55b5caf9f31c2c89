import random

type Index = u32 where it < 5

test "a sum matches one that's made a byte at a time" (seed: u32, indexes: List<Index>) {
  size = each(1, 31, stripe_size - 1, stripe_size, stripe_size + 1, 2 * stripe_size + 40)
  var rng = random.new(seed)
  bytes = rng.bytes(5 * size)
  var expected = rng.bytes(size), sum = copy expected
  for index in indexes {
    for i in 0..size { expected[i] ^= bytes[Int(index) * size + i] }
  }

  Symbols.padded(bytes, 5, size).add_to(edit sum, indexes.map(index => u32(index)))
  expect sum == expected
}

test "a short start is padded with zeros" {
  symbols = Symbols.padded([1, 2, 3], 3, 2)
  expect symbols.at(0) == [1, 2] and symbols.at(1) == [3, 0] and symbols.at(2) == [0, 0]
}

test "a sum that replaces what was there matches one that's made a byte at a time" (
  seed: u32,
  indexes: List<Index>,
) {
  size = each(1, 7, 8, 31, 32, 127, 128, 200, 256, 600)
  var rng = random.new(seed)
  table = rng.bytes(5 * size)
  var expected = List.filled(size, u8(0)), sum = rng.bytes(size)
  for index in indexes {
    for i in 0..size { expected[i] ^= table[Int(index) * size + i] }
  }

  sum_of(edit sum, table, indexes.map(index => u32(index)))
  expect sum == expected
}
