// Rows of bits, packed eight to a byte.

import masks
import ../code/sums { is_sum, is_zero, value_at }
import ../code/symbols { Symbols, plus }

pub spec fn is_set(row: [u8], bit: Int) -> Bool {
  opaque

  bit >= 0 and has_bit(value_at(row, bit / 8), bit % 8)
}

// The sum of the values whose bits are set.
pub spec fn dot(row: [u8], values: [u8]) -> u8 { dot_before(row, values, row.size * 8) }

pub spec fn dot_before(row: [u8], values: [u8], end: Int) -> u8 {
  if end <= 0 { return 0 }
  earlier = dot_before(row, values, end - 1)
  if is_set(row, end - 1) { earlier ^ value_at(values, end - 1) } else { earlier }
}

// How many bytes hold this many bits, in whole vectors of 32 bytes.
pub fn bit_row_size(bits: Size) -> Size { bits.ceil_div(256) * 32 }

pub fn flip_bit(edit row: [u8], bit: Size) {
  require bit / 8 < row.size

  claim never panics
  claim every other in 0..row.size * 8 {
    is_set(row, other) == (is_set(old row, other) != (other == bit))
  }

  row[bit / 8] ^= u8(1) << (bit % 8)
}

pub inline fn bit_at(row: [u8], bit: Size) -> Bool {
  require bit / 8 < row.size

  claim result == is_set(row, bit)

  (row[bit / 8] >> (bit % 8)) & 1 == 1
}

pub fn has_no_bits_from(row: [u8], first: Size) -> Bool {
  claim never panics
  claim result == every bit in first..row.size * 8 { not is_set(row, bit) }

  for at in first / 8..row.size {
    skipped = max(first - at * 8, 0)
    proof high_bits(row, at, skipped)
    if row[at] >> skipped != 0 { return false }
  }

  true
}

proof fn high_bits(row: [u8], at: Size, skipped: Int) {
  require at < row.size, 0 <= skipped < 8

  claim (row[at] >> skipped == 0)
    == every bit in at * 8 + skipped..at * 8 + 8 { not is_set(row, bit) }

  prove every bit in 0..8 { is_set(row, at * 8 + bit) == has_bit(row[at], bit) }
}

pub fn first_set_bit(row: [u8]) -> Size? {
  require row.size % 8 == 0

  claim never panics
  claim if result is some(bit) {
    bit < row.size * 8 and is_set(row, bit)
  } else {
    every bit in 0..row.size * 8 { not is_set(row, bit) }
  }

  for at in 0..row.size / 8 {
    word = word_at(row, at)
    if word != 0 { return at * 64 + masks.first_set_bit(word) }
  }

  none
}

// Returns the sum of the symbols whose bits are set.
pub inline fn sum_picked<width>(row: [u8], terms: Symbols) -> [u8; width] {
  proved require row.size % 8 == 0, terms.symbol_size == width
  proved require every bit in terms.count..row.size * 8 { not is_set(row, bit) }

  claim never panics
  claim every k in 0..width { result[k] == dot(row, terms.lane(k)) }

  var sum = [u8(0); width]
  for at in 0..row.size / 8 {
    var word = word_at(row, at)
    spec var from = at * 64
    while word != 0 {
      invariant at * 64 <= from <= at * 64 + 64 and has_rest(word, row, at * 64, from)
      invariant every k in 0..width { sum[k] == dot_before(row, terms.lane(k), from) }
      decreases word

      bit = at * 64 + masks.first_set_bit(word)
      proof rest_starts(word, row, at * 64, from, terms)
      sum = plus<width>(sum, terms.load<width>(bit))
      word = masks.clear_first_set_bit(word)
      spec from = bit + 1
    }

    proof rest_starts(word, row, at * 64, from, terms)
  }

  sum
}

// Whether a word has the row's 64 bits from `start` on, except those before `from`.
spec fn has_rest(word: u64, row: [u8], start: Int, from: Int) -> Bool {
  every bit in start..start + 64 {
    has_bit(word, bit - start) == (bit >= from and is_set(row, bit))
  }
}

proof fn rest_starts(word: u64, row: [u8], start: Size, from: Int, terms: Symbols) {
  spec next = start + masks.first_set_bit(word)

  require start <= from <= start + 64, has_rest(word, row, start, from)

  claim from <= next and (word == 0 or is_set(row, next))
  claim has_rest(masks.clear_first_set_bit(word), row, start, next + 1)
  claim every k in 0..terms.symbol_size {
    dot_before(row, terms.lane(k), next) == dot_before(row, terms.lane(k), from)
  } by {
    dot_skips(row, terms.lane(k), from, next)
  }
}

inline fn word_at(row: [u8], at: Size) -> u64 {
  require at < row.size / 8

  claim never panics
  claim every bit in at * 64..at * 64 + 64 { is_set(row, bit) == has_bit(result, bit - at * 64) }

  word = row.load_le64(at * 8)
  prove every bit in at * 64..at * 64 + 64 { is_set(row, bit) == has_bit(word, bit - at * 64) } by {
    byte_of_word(row, at * 8, bit / 8 - at * 8)
    bit_of_word(word, bit / 8 - at * 8, bit % 8)
  }

  word
}

proof fn byte_of_word(row: [u8], at: Size, byte: Int) {
  require at + 8 <= row.size, 0 <= byte < 8

  claim row[at + byte] == u8.wrap(row.load_le64(at) >> (byte * 8))
}

proof fn bit_of_word(word: u64, byte: Int, bit: Int) {
  require 0 <= byte < 8, 0 <= bit < 8

  claim has_bit(u8.wrap(word >> (byte * 8)), bit) == has_bit(word, byte * 8 + bit)
}

pub proof fn bits_add(sum: [u8], a: [u8], b: [u8]) {
  require is_sum(sum, a, b)

  claim every bit in 0..sum.size * 8 { is_set(sum, bit) == (is_set(a, bit) != is_set(b, bit)) }
}

pub proof fn dots_add(sum: [u8], a: [u8], b: [u8], values: [u8], end: Int) {
  require is_sum(sum, a, b), end <= sum.size * 8
  decreases end

  claim dot_before(sum, values, end) == dot_before(a, values, end) ^ dot_before(b, values, end)

  if end > 0 {
    bits_add(sum, a, b)
    dots_add(sum, a, b, values, end - 1)
  }
}

pub proof fn zeros_have_no_bits(row: [u8]) {
  require is_zero(row)

  claim every bit in 0..row.size * 8 { not is_set(row, bit) }
}

// Bits that are clear, or whose values are zero, add nothing.
pub proof fn dot_skips(row: [u8], values: [u8], start: Int, end: Int) {
  require 0 <= start <= end
  require every bit in start..end { not is_set(row, bit) or value_at(values, bit) == 0 }
  decreases end

  claim dot_before(row, values, end) == dot_before(row, values, start)

  if end > start { dot_skips(row, values, start, end - 1) }
}

pub proof fn dot_of_one(row: [u8], values: [u8], one: Int) {
  require 0 <= one < row.size * 8, every bit in 0..row.size * 8 { is_set(row, bit) == (bit == one) }

  claim dot(row, values) == value_at(values, one)

  dot_skips(row, values, 0, one)
  dot_skips(row, values, one + 1, row.size * 8)
}
