// Symbols, and the exclusive-or loops in which both coders spend most of their time. Here and
// elsewhere, to add is to exclusive-or.
//
// A stripe is the same few bytes of every symbol. Its width is a constant, so a sum of stripes
// stays in vector registers while all of its terms are added.

import ./sums { byte_of, is_zero, lane_of, total }
import ../wire/layout { SymbolSize }

// Symbols of one size, laid end to end.
pub type Symbols { pub readonly symbol_size: SymbolSize, bytes: List<u8> }

pub spec fn Symbols.count(self) -> Int {
  opaque

  @bytes.size / @symbol_size
}

// Byte `k` of every symbol.
pub spec fn Symbols.lane(self, k: Int) -> [u8] {
  opaque

  claim result.size == @count()

  lane_of(@bytes, @symbol_size, k)
}

pub fn Symbols.zeros(count: Size, symbol_size: SymbolSize) -> Symbols {
  claim result.count() == count and result.symbol_size == symbol_size
  claim every k in 0..symbol_size { is_zero(result.lane(k)) }

  Symbols { symbol_size, bytes: List.filled(count * symbol_size, u8(0)) }
}

pub inline fn Symbols.at(self, index: Int) -> edit [u8] {
  @bytes[index * @symbol_size..(index + 1) * @symbol_size]
}

// Returns a symbol whose size is known to be `width`.
pub inline fn Symbols.load<width>(self, index: Int) -> [u8; width] {
  stripe_at<width>(@bytes, index * width)
}

pub inline fn Symbols.store<width>(edit self, index: Int, symbol: [u8; width]) {
  edit place = @bytes[index * width..index * width + width]
  for k in 0..width { place[k] = symbol[k] }
}

// Sets `sum` to the sum of the symbols at these indexes.
pub fn Symbols.sum_into(self, edit sum: [u8], indexes: [u32]) {
  require sum.size == @symbol_size
  proved require every index in indexes { index < @count() }

  claim never panics
  claim every k in 0..sum.size { sum[k] == total(@lane(k), indexes) }

  sum_of(edit sum, @bytes, indexes)
}

// Adds `term` to each of the symbols at these indexes, whose size is a multiple of 64.
pub simd fn Symbols.add_to_each(edit self, indexes: [u32], term: [u8]) {
  require term.size == @symbol_size, term.size % 64 == 0

  for at in 0..term.size by 64 {
    stripe = stripe_at<64>(term, at)
    for index in indexes {
      edit place = @bytes[Int(index) * term.size + at..][..64]
      for k in 0..64 { place[k] ^= stripe[k] }
    }
  }
}

// Stripes are passed by value, since one that's passed as a slice is kept in memory.
pub inline fn stripe_at<width>(bytes: [u8], at: Int) -> [u8; width] {
  place = bytes[at..at + width]
  var stripe = [u8(0); width]
  for k in 0..width { stripe[k] = place[k] }
  stripe
}

pub inline fn plus<width>(a: [u8; width], b: [u8; width]) -> [u8; width] {
  var sum = [u8(0); width]
  for k in 0..width { sum[k] = a[k] ^ b[k] }
  sum
}

pub simd fn add(edit sum: [u8], symbol: [u8]) {
  require sum.size == symbol.size

  claim never panics
  claim every k in 0..sum.size { sum[k] == (old sum)[k] ^ symbol[k] }

  for i in 0..sum.size { sum[i] ^= symbol[i] }
}

// Adds `term` to one of a table's symbols, which are as long as it.
pub inline fn add_at(edit table: [u8], to: Size, term: [u8]) {
  proved require term.size > 0, to < table.size / term.size

  claim never panics
  claim every k in 0..term.size {
    every i in 0..table.size / term.size {
      byte_of(table, term.size, i, k)
        == byte_of(old table, term.size, i, k) ^ if i == to { term[k] } else { 0 }
    }
  }

  proof mul_monotonic(to + 1, table.size / term.size, term.size)
  add(edit table.chunk(to, term.size), term)
}

// Adds one of a table's symbols to a later one.
pub inline fn add_forward(edit table: [u8], size: SymbolSize, from: Size, to: Size) {
  proved require from < to < table.size / size

  claim never panics
  claim every k in 0..size {
    every i in 0..table.size / size {
      byte_of(table, size, i, k)
        == byte_of(old table, size, i, k)
          ^ if i == to { byte_of(old table, size, from, k) } else { 0 }
    }
  }

  proof mul_monotonic(to + 1, table.size / size, size)
  proof mul_monotonic(from + 1, to, size)
  table.edit_split(to * size, (before, after) => add(edit after[..size], before.chunk(from, size)))
}

// Returns one of a table's symbols.
pub inline fn symbol_at(table: [u8], size: SymbolSize, index: Size) -> [u8] {
  proved require index < table.size / size

  claim never panics
  claim result.size == size and every k in 0..size { result[k] == byte_of(table, size, index, k) }

  proof mul_monotonic(index + 1, table.size / size, size)
  table.chunk(index, size)
}

// Sets `sum` to the sum of the symbols at these indexes of a table, whose symbols are as long as
// it.
pub simd fn sum_of(edit sum: [u8], table: [u8], indexes: [u32]) {
  require sum.size < 1 << 16
  proved require sum.size > 0, every index in indexes { index < table.size / sum.size }

  claim never panics
  claim every k in 0..sum.size { sum[k] == total(lane_of(table, sum.size, k), indexes) }

  if sum.size >= 256 {
    sum_in_stripes<256>(edit sum, table, indexes)
  } else if sum.size >= 128 {
    sum_in_stripes<128>(edit sum, table, indexes)
  } else if sum.size >= 64 {
    sum_in_stripes<64>(edit sum, table, indexes)
  } else if sum.size >= 32 {
    sum_in_stripes<32>(edit sum, table, indexes)
  } else if sum.size >= 8 {
    sum_in_stripes<8>(edit sum, table, indexes)
  } else {
    sum_in_stripes<1>(edit sum, table, indexes)
  }
}

// The last stripe may overlap the one before it.
inline fn sum_in_stripes<width>(edit sum: [u8], table: [u8], indexes: [u32]) {
  require sum.size < 1 << 16
  proved require sum.size >= width, every index in indexes { index < table.size / sum.size }

  claim never panics
  claim every k in 0..sum.size { sum[k] == total(lane_of(table, sum.size, k), indexes) }

  for next in 0..sum.size by width {
    invariant every k in 0..min(next, sum.size) {
      sum[k] == total(lane_of(table, sum.size, k), indexes)
    }

    at = min(next, sum.size - width)
    var stripe = [u8(0); width]
    for i, index in indexes {
      invariant every k in at..at + width {
        stripe[k - at] == total(lane_of(table, sum.size, k), indexes[..i])
      }

      proof mul_monotonic(index + 1, table.size / sum.size, sum.size)
      term = table[Int(index) * sum.size + at..][..width]
      for k in 0..width { stripe[k] ^= term[k] }
    }

    edit out = sum[at..at + width]
    for k in 0..width { out[k] = stripe[k] }
  }
}

// Starts fetching the `width` bytes from `at` on into the cache.
pub inline fn prefetch<width>(table: [u8], at: Int) {
  for line in 0..width.ceil_div(64) { table.prefetch(at + line * 64) }
}
