import random
import ../tests/plain

test "a block keeps its source, and satisfies every equation of the precode" (seed: u32) {
  code = Code.new(each(1, 2, 60))
  var rng = random.new(seed)
  source = rng.bytes(code.source_count * 3 - 1)
  var block = copy source
  block.grow_to(code.column_count() * 3, 0)
  add_parity(code, edit block, 3)
  expect block.starts_with(source + [0])

  for columns in plain.precode_equations(code) {
    var sum = [u8(0); 3]
    for column in columns {
      for i in 0..3 { sum[i] ^= block[Int(column) * 3 + i] }
    }

    expect sum == [0, 0, 0]
  }
}
