import random

test "every stretch of a few bytes has the CRC that it has alone" (earlier: u32, seed: u32) {
  var rng = random.new(seed)
  bytes = rng.bytes(rng.below(50))
  stretches = Stretches.new(bytes, 100)
  for end in 0..=bytes.size {
    for start in 0..=end {
      expect stretches.crc32c(earlier, start, end) == crc.crc32c(earlier, bytes[start..end])
    }
  }
}

test "a stretch of each length, up to the longest, has the CRC that it has alone" {
  var rng = random.new(1)
  bytes = rng.bytes(100_000)
  stretches = Stretches.new(bytes, 70_000)
  for size in 0..=70_000 {
    start = rng.below(30_001)
    expect stretches.crc32c(7, start, start + size) == crc.crc32c(7, bytes[start..start + size])
  }
}
