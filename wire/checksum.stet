// Why a CRC-32C can be tested without being cut off from the bytes that it follows.

import crc { Crc }

// The CRC-32C of any bytes that end with their own.
pub const residue: u32 = 0x4867_4bc7

const polynomial: u32 = 0x82f6_3b78

pub proof fn residue_shows_checksum(bytes: [u8]) {
  require bytes.size >= 4

  claim (crc.crc32c_of(0, bytes) == residue)
    == (crc.crc32c_of(0, bytes[..bytes.size - 4]) == bytes.load_le32(bytes.size - 4))

  end = bytes.size - 4
  ones = ~u32(0)
  crc.register_after_prefix(ones, polynomial, bytes, end, end)
  register = Crc.register_after(ones, polynomial, bytes, end)
  checksum = bytes.load_le32(end)
  feeds_word(ones, bytes, end)
  shifting_loses_nothing(register ^ checksum, ones, 32)

  // The checksum is right when it's the register's complement, and the residue is what that gives.
  prove Crc.shift_bits(ones, polynomial, 32) == ~residue
  prove (register ^ checksum == ones) == (~register == checksum) by bits
}

// Feeding in four bytes is the same as adding them to the register at once, and shifting it.
proof fn feeds_word(start: u32, bytes: [u8], at: Size) {
  require at + 4 <= bytes.size

  claim Crc.register_after(start, polynomial, bytes, at + 4) == Crc.shift_bits(
    Crc.register_after(start, polynomial, bytes, at) ^ bytes.load_le32(at),
    polynomial,
    32,
  )

  word = bytes.load_le32(at)
  sum = Crc.register_after(start, polynomial, bytes, at) ^ word

  // The prover needs only some of these, but the argument is the same for each of the four bytes.
  prove u8.wrap(word) == bytes[at]
  prove u8.wrap(word >> 8) == bytes[at + 1]
  prove u8.wrap((word >> 8) >> 8) == bytes[at + 2]
  prove u8.wrap(((word >> 8) >> 8) >> 8) == bytes[at + 3]
  feeds_byte(start, bytes, at, word)
  feeds_byte(start, bytes, at + 1, word >> 8)
  feeds_byte(start, bytes, at + 2, (word >> 8) >> 8)
  feeds_byte(start, bytes, at + 3, ((word >> 8) >> 8) >> 8)
  crc.shift_bits_add(sum, polynomial, 8, 8)
  crc.shift_bits_add(sum, polynomial, 16, 8)
  crc.shift_bits_add(sum, polynomial, 24, 8)
}

// The same for a word's first byte. The rest of the word just moves down.
proof fn feeds_byte(start: u32, bytes: [u8], at: Size, word: u32) {
  require at < bytes.size, bytes[at] == u8.wrap(word)

  claim Crc.register_after(start, polynomial, bytes, at + 1) ^ (word >> 8)
    == Crc.shift_bits(Crc.register_after(start, polynomial, bytes, at) ^ word, polynomial, 8)
}

proof fn shifting_loses_nothing(a: u32, b: u32, bits: Size) {
  decreases bits

  claim (Crc.shift_bits(a, polynomial, bits) == Crc.shift_bits(b, polynomial, bits)) == (a == b)

  if bits > 0 {
    shifting_loses_nothing(a, b, bits - 1)
    one_shift_loses_nothing(
      Crc.shift_bits(a, polynomial, bits - 1),
      Crc.shift_bits(b, polynomial, bits - 1),
    )
  }
}

proof fn one_shift_loses_nothing(a: u32, b: u32) {
  claim (Crc.shift_one_bit(a, polynomial) == Crc.shift_one_bit(b, polynomial)) == (a == b) by bits
}
