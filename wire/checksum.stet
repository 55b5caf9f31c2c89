// Why a CRC-32C can be tested without being cut off from the bytes that it follows, and why it
// catches any damage to four bytes in a row. It also shows when just one byte may be wrong.

import crc { Crc }

// The CRC-32C of any bytes that end with their own, whatever seed both start from.
pub const residue: u32 = 0x4867_4bc7

const polynomial: u32 = 0x82f6_3b78

// Whether changing just one of these bytes would make them pass their checksum. That holds by
// chance for up to one in 256 of the longest packets with other damage.
pub fn is_one_byte_off(bytes: [u8]) -> Bool {
  // A wrong byte is added to the register's low bits, and then shifted along with each later byte.
  var error = crc.crc32c(0, bytes) ^ residue
  for _ in bytes {
    for _ in 0..8 { error = unshifted(error) }
    if 0 < error < 256 { return true }
  }

  false
}

// Takes a register back by one bit.
fn unshifted(register: u32) -> u32 {
  claim Crc.shift_one_bit(result, polynomial) == register by bits

  low = register >> 31
  ((register ^ (polynomial * low)) <<% 1) | low
}

pub proof fn residue_shows_checksum(bytes: [u8], seed: u32) {
  require bytes.size >= 4

  claim (crc.crc32c_of(seed, bytes) == residue)
    == (crc.crc32c_of(seed, bytes[..bytes.size - 4]) == bytes.load_le32(bytes.size - 4))

  end = bytes.size - 4
  ones = ~u32(0)
  crc.register_after_prefix(~seed, polynomial, bytes, end, end)
  register = Crc.register_after(~seed, polynomial, bytes, end)
  checksum = bytes.load_le32(end)
  feeds_word(~seed, bytes, end)
  shifting_loses_nothing(register ^ checksum, ones, 32)

  // The checksum is right when it's the register's complement, and the residue is what that gives.
  prove Crc.shift_bits(ones, polynomial, 32) == ~residue
  prove (register ^ checksum == ones) == (~register == checksum) by bits
}

// Bytes with the same checksum can't differ just in the four that start at `at`.
pub proof fn burst_shows(a: [u8], b: [u8], at: Size) {
  require a.size == b.size, at + 4 <= a.size, crc.crc32c_of(0, a) == crc.crc32c_of(0, b)
  require every i in 0..a.size { at <= i < at + 4 or a[i] == b[i] }

  claim a == b

  // The registers are equal before those bytes, and after them, so the same word was fed in.
  ones = ~u32(0)
  same_bytes_hide_nothing(a, b, 0, at)
  same_bytes_hide_nothing(a, b, at + 4, a.size)
  feeds_word(ones, a, at)
  feeds_word(ones, b, at)
  register = Crc.register_after(ones, polynomial, a, at)
  shifting_loses_nothing(register ^ a.load_le32(at), register ^ b.load_le32(at), 32)
  prove a.load_le32(at) == b.load_le32(at)
}

// Feeding the same bytes to two registers doesn't change whether they're equal.
proof fn same_bytes_hide_nothing(a: [u8], b: [u8], from: Size, to: Size) {
  require from <= to, to <= a.size, to <= b.size, every i in from..to { a[i] == b[i] }
  decreases to

  claim have_same_register(a, b, from) == have_same_register(a, b, to)

  if from < to {
    same_bytes_hide_nothing(a, b, from, to - 1)
    shifting_loses_nothing(
      Crc.register_after(~u32(0), polynomial, a, to - 1) ^ u32(a[to - 1]),
      Crc.register_after(~u32(0), polynomial, b, to - 1) ^ u32(b[to - 1]),
      8,
    )
  }
}

spec fn have_same_register(a: [u8], b: [u8], count: Size) -> Bool {
  require count <= a.size, count <= b.size

  Crc.register_after(~u32(0), polynomial, a, count)
    == Crc.register_after(~u32(0), polynomial, b, count)
}

// Feeding in four bytes is the same as adding them to the register at once, and shifting it.
proof fn feeds_word(start: u32, bytes: [u8], at: Size) {
  require at + 4 <= bytes.size

  claim Crc.register_after(start, polynomial, bytes, at + 4) == Crc.shift_bits(
    Crc.register_after(start, polynomial, bytes, at) ^ bytes.load_le32(at),
    polynomial,
    32,
  )

  word = bytes.load_le32(at)
  sum = Crc.register_after(start, polynomial, bytes, at) ^ word

  // The prover needs only some of these, but the argument is the same for each of the four bytes.
  prove u8.wrap(word) == bytes[at]
  prove u8.wrap(word >> 8) == bytes[at + 1]
  prove u8.wrap((word >> 8) >> 8) == bytes[at + 2]
  prove u8.wrap(((word >> 8) >> 8) >> 8) == bytes[at + 3]
  feeds_byte(start, bytes, at, word)
  feeds_byte(start, bytes, at + 1, word >> 8)
  feeds_byte(start, bytes, at + 2, (word >> 8) >> 8)
  feeds_byte(start, bytes, at + 3, ((word >> 8) >> 8) >> 8)
  crc.shift_bits_add(sum, polynomial, 8, 8)
  crc.shift_bits_add(sum, polynomial, 16, 8)
  crc.shift_bits_add(sum, polynomial, 24, 8)
}

// The same for a word's first byte. The rest of the word just moves down.
proof fn feeds_byte(start: u32, bytes: [u8], at: Size, word: u32) {
  require at < bytes.size, bytes[at] == u8.wrap(word)

  claim Crc.register_after(start, polynomial, bytes, at + 1) ^ (word >> 8)
    == Crc.shift_bits(Crc.register_after(start, polynomial, bytes, at) ^ word, polynomial, 8)
}

proof fn shifting_loses_nothing(a: u32, b: u32, bits: Size) {
  decreases bits

  claim (Crc.shift_bits(a, polynomial, bits) == Crc.shift_bits(b, polynomial, bits)) == (a == b)

  if bits > 0 {
    shifting_loses_nothing(a, b, bits - 1)
    one_shift_loses_nothing(
      Crc.shift_bits(a, polynomial, bits - 1),
      Crc.shift_bits(b, polynomial, bits - 1),
    )
  }
}

proof fn one_shift_loses_nothing(a: u32, b: u32) {
  claim (Crc.shift_one_bit(a, polynomial) == Crc.shift_one_bit(b, polynomial)) == (a == b) by bits
}
