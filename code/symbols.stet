// Symbols, and the exclusive-or loops in which both coders spend most of their time. Here and
// elsewhere, to add is to exclusive-or.
//
// A stripe is the same few bytes of every symbol. Its width is a constant, so a sum of stripes
// stays in vector registers while all of its terms are added.

import ./sums { byte_of, is_sum, is_zero, lane_of, total, value_at }
import ../wire/layout { SymbolSize }

// Symbols of one size, laid end to end.
pub type Symbols { pub readonly count: Size, pub readonly symbol_size: SymbolSize, bytes: List<u8> }
  claim @bytes.size == @count * @symbol_size

// Byte `k` of every symbol.
pub spec fn Symbols.lane(self, k: Int) -> [u8] {
  opaque

  claim result.size == @count

  lane_of(@bytes, @symbol_size, k)
}

pub spec fn Symbols.symbol(self, index: Int) -> [u8] {
  opaque

  claim result.size == @symbol_size
  claim every k in 0..@symbol_size { result[k] == value_at(@lane(k), index) }

  range_list(0, @symbol_size).map(k => value_at(@lane(k), index))
}

pub spec fn Symbols.has_shape(self, count: Int, size: Int) -> Bool {
  @count == count and @symbol_size == size
}

// Where a symbol's bytes are.
proof fn Symbols.locate(self, index: Int) {
  require 0 <= index < @count

  claim 0 <= index * @symbol_size and index * @symbol_size + @symbol_size <= @bytes.size
  claim @symbol(index) == @bytes[index * @symbol_size..index * @symbol_size + @symbol_size]
}

// Whether this is `before` with one symbol replaced.
pub spec fn Symbols.is_replaced(self, before: Symbols, index: Int, symbol: [u8]) -> Bool {
  @has_shape(before.count, before.symbol_size)
    and @symbol(index) == symbol
    and every other in 0..@count { other == index or @symbol(other) == before.symbol(other) }
}

proof fn Symbols.one_is_written(self, before: Symbols, index: Int) {
  require 0 <= index < before.count
  require @symbol_size == before.symbol_size, @bytes.size == before.bytes.size
  require every at in 0..@bytes.size {
    0 <= at - index * @symbol_size < @symbol_size or @bytes[at] == before.bytes[at]
  }

  claim @is_replaced(before, index, @symbol(index))

  prove @count == before.count
  prove every other in 0..@count { other == index or @symbol(other) == before.symbol(other) } by {
    @locate(other)
  }
}

pub proof fn Symbols.lane_is_replaced(self, before: Symbols, index: Int, symbol: [u8], k: Int) {
  require @is_replaced(before, index, symbol), 0 <= index < @count, 0 <= k < @symbol_size

  claim @lane(k) == before.lane(k).with_item_at(index, symbol[k])
}

pub fn Symbols.zeros(count: Size, symbol_size: SymbolSize) -> Symbols {
  require count < 1 << 32

  claim never panics
  claim result.has_shape(count, symbol_size)
  claim every k in 0..symbol_size { is_zero(result.lane(k)) }

  Symbols { count, symbol_size, bytes: List.filled(count * symbol_size, u8(0)) }
}

pub inline fn Symbols.at(self, index: Int) -> [u8] {
  require 0 <= index < @count

  claim never panics
  claim result == @symbol(index)

  @bytes[index * @symbol_size..(index + 1) * @symbol_size]
}

// Overwrites some of a symbol's bytes.
pub inline fn Symbols.write(edit self, index: Int, offset: Size, part: [u8]) {
  spec was = (old self).symbol(index)

  require 0 <= index < @count, offset + part.size <= @symbol_size

  claim never panics
  claim @is_replaced(old self, index, was[..offset] + part + was[offset + part.size..])

  proof @locate(index)
  start = index * @symbol_size + offset
  @bytes[start..start + part.size].copy_from(part)
  proof @one_is_written(old self, index)
  proof @locate(index)
}

// Returns a symbol whose size is known to be `width`.
pub inline fn Symbols.load<width>(self, index: Int) -> [u8; width] {
  require @symbol_size == width, 0 <= index < @count

  claim never panics
  claim every k in 0..width { result[k] == @lane(k)[index] }

  stripe_at<width>(@bytes, index * width)
}

pub inline fn Symbols.store<width>(edit self, index: Int, symbol: [u8; width]) {
  require @symbol_size == width, 0 <= index < @count

  claim never panics
  claim @has_shape((old self).count, width)
  claim every k in 0..width {
    @lane(k) == (old self).lane(k).with_item_at(index, symbol[k])
  }

  put_stripe<width>(edit @bytes[index * width..index * width + width], symbol)
  proof @one_is_written(old self, index)
  proof @locate(index)
}

// Returns `first` plus the symbols at these indexes, whose size is known to be `width`.
pub inline fn Symbols.plus_each<width>(self, first: [u8; width], indexes: [u32]) -> [u8; width] {
  proved require @symbol_size == width, every index in indexes { index < @count }

  claim never panics
  claim every k in 0..width { result[k] == first[k] ^ total(@lane(k), indexes) }

  var sum = first
  for i, index in indexes {
    invariant every k in 0..width { sum[k] == first[k] ^ total(@lane(k), indexes[..i]) }

    sum = plus<width>(sum, @load<width>(index))
  }

  sum
}

inline fn put_stripe<width>(edit place: [u8], stripe: [u8; width]) {
  require place.size == width

  claim place == stripe

  for k in 0..width { place[k] = stripe[k] }
}

// Sets `sum` to the sum of the symbols at these indexes.
pub fn Symbols.sum_into(self, edit sum: [u8], indexes: [u32]) {
  require sum.size == @symbol_size
  proved require every index in indexes { index < @count }

  claim never panics
  claim every k in 0..sum.size { sum[k] == total(@lane(k), indexes) }

  sum_of(edit sum, @bytes, indexes)
}

// Adds `term` to each of the symbols at these indexes, whose size is a multiple of 64.
pub simd fn Symbols.add_to_each(edit self, indexes: [u32], term: [u8]) {
  require term.size == @symbol_size, term.size % 64 == 0
  proved require indexes.all_distinct(it => it), every index in indexes { index < @count }

  claim never panics
  claim @is_added_to(old self, indexes, term)

  for index in indexes {
    spec before = self
    proof @locate(index)
    start = Int(index) * @symbol_size
    add_in_stripes(edit @bytes[start..start + @symbol_size], term)
    proof @one_is_written(before, index)
    proof @locate(index)
  }
}

// Whether this is `before`, with `term` added to the symbols at these indexes.
pub spec fn Symbols.is_added_to(self, before: Symbols, indexes: [u32], term: [u8]) -> Bool {
  @has_shape(before.count, before.symbol_size) and every index: u32 {
    if indexes.has(index) {
      is_sum(@symbol(index), before.symbol(index), term)
    } else {
      index >= @count or @symbol(index) == before.symbol(index)
    }
  }
}

inline fn add_in_stripes(edit sum: [u8], term: [u8]) {
  require sum.size == term.size, term.size % 64 == 0

  claim never panics
  claim is_sum(sum, old sum, term)

  for i in 0..term.size / 64 {
    stripe = plus<64>(stripe_at<64>(sum, i * 64), stripe_at<64>(term, i * 64))
    put_stripe<64>(edit sum[i * 64..i * 64 + 64], stripe)
  }
}

// Stripes are passed by value, since one that's passed as a slice is kept in memory.
pub inline fn stripe_at<width>(bytes: [u8], at: Int) -> [u8; width] {
  require 0 <= at <= bytes.size - width

  claim never panics
  claim every k in 0..width { result[k] == bytes[at + k] }

  place = bytes[at..at + width]
  var stripe = [u8(0); width]
  for k in 0..width { stripe[k] = place[k] }
  stripe
}

pub inline fn plus<width>(a: [u8; width], b: [u8; width]) -> [u8; width] {
  claim every k in 0..width { result[k] == a[k] ^ b[k] }

  var sum = [u8(0); width]
  for k in 0..width { sum[k] = a[k] ^ b[k] }
  sum
}

pub simd fn add(edit sum: [u8], symbol: [u8]) {
  require sum.size == symbol.size

  claim never panics
  claim every k in 0..sum.size { sum[k] == (old sum)[k] ^ symbol[k] }

  for i in 0..sum.size { sum[i] ^= symbol[i] }
}

// Adds `term` to one of a table's symbols, which are as long as it.
pub inline fn add_at(edit table: [u8], to: Size, term: [u8]) {
  proved require term.size > 0, to < table.size / term.size

  claim never panics
  claim every k in 0..term.size {
    every i in 0..table.size / term.size {
      byte_of(table, term.size, i, k)
        == byte_of(old table, term.size, i, k) ^ if i == to { term[k] } else { 0 }
    }
  }

  add(edit table.chunk(to, term.size), term)
}

// Adds one of a table's symbols to a later one.
pub inline fn add_forward(edit table: [u8], size: SymbolSize, from: Size, to: Size) {
  proved require from < to < table.size / size

  claim never panics
  claim every k in 0..size {
    every i in 0..table.size / size {
      byte_of(table, size, i, k)
        == byte_of(old table, size, i, k)
          ^ if i == to { byte_of(old table, size, from, k) } else { 0 }
    }
  }

  table.edit_split(to * size, (before, after) => add(edit after[..size], before.chunk(from, size)))
}

// Returns one of a table's symbols.
pub inline fn symbol_at(table: [u8], size: SymbolSize, index: Size) -> [u8] {
  proved require index < table.size / size

  claim never panics
  claim result.size == size and every k in 0..size { result[k] == byte_of(table, size, index, k) }

  table.chunk(index, size)
}

// Sets `sum` to the sum of the symbols at these indexes of a table, whose symbols are as long as
// it.
pub simd fn sum_of(edit sum: [u8], table: [u8], indexes: [u32]) {
  require sum.size < 1 << 16
  proved require sum.size > 0, every index in indexes { index < table.size / sum.size }

  claim never panics
  claim every k in 0..sum.size { sum[k] == total(lane_of(table, sum.size, k), indexes) }

  if sum.size >= 256 {
    sum_in_stripes<256>(edit sum, table, indexes)
  } else if sum.size >= 128 {
    sum_in_stripes<128>(edit sum, table, indexes)
  } else if sum.size >= 64 {
    sum_in_stripes<64>(edit sum, table, indexes)
  } else if sum.size >= 32 {
    sum_in_stripes<32>(edit sum, table, indexes)
  } else if sum.size >= 8 {
    sum_in_stripes<8>(edit sum, table, indexes)
  } else {
    sum_in_stripes<1>(edit sum, table, indexes)
  }
}

// The last stripe may overlap the one before it.
inline fn sum_in_stripes<width>(edit sum: [u8], table: [u8], indexes: [u32]) {
  require sum.size < 1 << 16
  proved require sum.size >= width, every index in indexes { index < table.size / sum.size }

  claim never panics
  claim every k in 0..sum.size { sum[k] == total(lane_of(table, sum.size, k), indexes) }

  for next in 0..sum.size by width {
    at = min(next, sum.size - width)
    var stripe = [u8(0); width]
    for i, index in indexes {
      invariant every k in at..at + width {
        stripe[k - at] == total(lane_of(table, sum.size, k), indexes[..i])
      }

      proof mul_monotonic(index + 1, table.size / sum.size, sum.size)
      term = table[Int(index) * sum.size + at..][..width]
      for k in 0..width { stripe[k] ^= term[k] }
    }

    edit out = sum[at..at + width]
    for k in 0..width { out[k] = stripe[k] }
  }
}

// Starts fetching the `width` bytes from `at` on into the cache.
pub inline fn prefetch<width>(table: [u8], at: Int) {
  for line in 0..width.ceil_div(64) { table.prefetch(at + line * 64) }
}
