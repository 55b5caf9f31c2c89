import random
import ../tests/helpers/plain

test "a block keeps its source, and satisfies every equation of the precode" (seed: u32) {
  code = Code.new(each(1, 2, 60))
  var rng = random.new(seed)
  source = rng.bytes(code.source_count * 3 - 1)
  var block = copy source
  block.grow_to(code.column_count() * 3, 0)
  add_parity(code, edit block, 3)
  expect block.starts_with(source + [0])

  for columns in plain.precode_equations(code) {
    var sum = [u8(0); 3]
    for column in columns {
      for i in 0..3 { sum[i] ^= block[Int(column) * 3 + i] }
    }

    expect sum == [0, 0, 0]
  }
}

test "each source symbol is in three different sparse sums, which are the plain version's" {
  count = each(1, 2, 50, 300)
  code = Code.new(count)
  sparse = Precode.new(code).sparse
  sums = List.filled_by(sparse.count(), row => copy sparse.at(row))
  expect sums.sum(sum => sum.size) == 3 * count + code.sparse_count
  for column in 0..count { expect sums.count(sum => sum.has(u32(column))) == 3 }
  expect sums == plain.precode_equations(code)[..code.sparse_count]
}
