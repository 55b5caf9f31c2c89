import random
import ../tests/plain

test "a block keeps its source, and satisfies every equation of the precode" (seed: u32) {
  code = Code.new(each(1, 2, 60))
  var rng = random.new(seed)
  source = rng.bytes(code.source_count * 3 - 1)
  block = with_parity(code, source, 3)
  for i, byte in source + [0] { expect block.at(i / 3)[i % 3] == byte }

  for columns in plain.precode_equations(code) {
    var sum = [u8(0); 3]
    for column in columns {
      for i in 0..3 { sum[i] ^= block.at(column)[i] }
    }

    expect sum == [0, 0, 0]
  }
}
