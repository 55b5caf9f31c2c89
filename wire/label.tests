import random
import ./layout { Layout }
import ../tests/helpers/typing

const sample = Broadcast {
  layout: Layout { book_size: 0x0605_0403_0201, symbol_size: 3, block_symbols: 0x0102 },
  fingerprint: 0xa8a7_a6a5_a4a3_a2a1,
}

// The checksum was worked out by another program.
test "the format, worked by hand" {
  text = "4631-0300-0201-0102-0304-0506-a1a2-a3a4-a5a6-a7a8-0c8b-71eb"
  expect write(sample) == text and parse(text) == sample
}

test "a label is short and plain, and reads back in any mix of capitals and small letters" (
  broadcast: Broadcast,
  seed: u32,
) {
  text = write(broadcast)
  expect text.size <= 64 and text.bytes.all(c => c.is_letter() or c.is_digit() or c == '-')

  var rng = random.new(seed)
  mixed = text.bytes.map(c => if rng.chance(0.5) { c.upper_ascii() } else { c })
  expect parse(text) == broadcast and parse(mixed) == broadcast
}

test "every slip in a label is refused" (broadcast: Broadcast) {
  for slip in typing.slips(write(broadcast)) { expect parse(slip) is none }
}

test "a label that no packet could have is refused, even with a good checksum" {
  // These are another format, a symbol with no bytes, and a block with no symbols.
  (at, value) = each((0, 0x3246), (2, 0), (4, 0))
  var bytes = seal(sample)
  bytes.store_le16(at, u16(value))
  bytes.store_le32(broadcast_size, crc.crc32c(0, bytes[..broadcast_size]))
  expect parse(spell(bytes)) is none
}
