// Gives the CRC-32C of any stretch of some bytes, in a time that doesn't depend on its length. A
// search for packets needs that, since every second byte may look like the start of a long one.
//
// A CRC is linear. That of `a + b` is that of `b`, plus that of `a` times x to the power of the
// number of bits in `b`. So a stretch's CRC follows from those of all the bytes up to its two ends.

must not panic

import crc

// Polynomials are stored as a CRC stores them, with the lowest power in the highest bit.
const one: u32 = 1 << 31

const every_fourth_bit: u64 = 0x1111_1111_1111_1111
const spacing = 16

pub type Stretches {
  pub readonly bytes: [u8],
  pub readonly longest: Size,  // the size of the longest stretch that can be asked for
  prefixes: List<u32>,         // the CRC of the bytes before each multiple of `spacing`
  powers: List<u32>,           // what a CRC is multiplied by, for each number of bytes that follow
} where prefixes.size == bytes.size / spacing + 1 and powers.size == min(longest, bytes.size) + 1

pub fn Stretches.new(bytes: [u8], longest: Size) -> Stretches {
  var prefixes = List.filled(bytes.size / spacing + 1, u32(0))
  for i in 1..prefixes.size {
    prefixes[i] = crc.crc32c(prefixes[i - 1], bytes.chunk(i - 1, spacing))
  }

  var powers = List.filled(min(longest, bytes.size) + 1, one)
  for i in 1..powers.size { powers[i] = product(powers[i - 1], one >> 8) }
  Stretches { bytes, longest, prefixes, powers }
}

// Returns the same as `crc.crc32c(earlier, bytes[start..end])`.
pub fn Stretches.crc32c(self, earlier: u32, start: Size, end: Size) -> u32 {
  require start <= end <= @bytes.size, end - start <= @longest

  @crc_before(end) ^ product(@crc_before(start) ^ earlier, @powers[end - start])
}

fn Stretches.crc_before(self, end: Size) -> u32 {
  require end <= @bytes.size

  crc.crc32c(@prefixes[end / spacing], @bytes[end - end % spacing..end])
}

// Multiplies two polynomials, modulo the CRC's.
fn product(a: u32, b: u32) -> u32 {
  // With only every fourth bit of each, an ordinary product's carries fall in the gaps.
  var wide = u64(0)
  for i in 0..4 {
    for j in 0..4 {
      part = (u64(a) & (every_fourth_bit << i)) *% (u64(b) & (every_fourth_bit << j))
      wide ^= part & (every_fourth_bit << ((i + j) % 4))
    }
  }

  // The powers from 32 up are in the low bits, and a CRC reduces them.
  u32.wrap(wide >> 31) ^ ~crc.crc32c(~u32(0), u32.wrap(wide <<% 1).le_bytes())
}
