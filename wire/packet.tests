import ../tests/helpers/packets { made_up_packet }
import ../tests/helpers/plain { with_checksum }

const sample_broadcast = Broadcast {
  layout: Layout { book_size: 0x0605_0403_0201, symbol_size: 3, block_symbols: 0x0102 },
  fingerprint: 0x1817_1615_1413_1211,
}

fn sample() -> List<u8> {
  made_up_packet(sample_broadcast, 0x2827_2625_2423_2221, "abc")
}

test "the format, worked by hand" {
  expect sample() == with_checksum(concat([
    "F1",
    [3, 0],
    [2, 1],
    [1, 2, 3, 4, 5, 6],
    [0x11, 0x12, 0x13, 0x14, 0x15, 0x16, 0x17, 0x18],
    [0x21, 0x22, 0x23, 0x24, 0x25, 0x26, 0x27, 0x28],
    "abc",
  ]))

  bytes = sample()
  expect parse(bytes) is some(packet) and packet.broadcast == sample_broadcast
}

test "a packet with any two bits flipped is refused" {
  good = sample()
  for first in 0..good.size * 8 {
    for second in 0..first {
      var bytes = copy good
      for bit in [first, second] { bytes[bit / 8] ^= u8(1) << (bit % 8) }
      expect parse(bytes) is none
    }
  }
}

test "a packet that's cut short is refused, even with a good checksum" {
  good = sample()
  for size in 0..good.size { expect parse(good[..size]) is none }
  for size in 0..good.size - 4 { expect parse(with_checksum(good[..size])) is none }
}

test "an impossible header is refused, even with a good checksum" {
  // These are another format, two wrong sizes of symbol, and a block with no symbols.
  (at, value) = each((0, 0x3246), (2, 0), (2, 2), (4, 0))
  var body = copy sample()[..header_size + 3]
  body.store_le16(at, u16(value))
  expect parse(with_checksum(body)) is none
}
