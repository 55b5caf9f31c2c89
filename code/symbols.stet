// Symbols, and the exclusive-or loops in which both coders spend most of their time.

import ../wire/layout { SymbolSize }

// Symbols of one size, laid end to end.
pub type Symbols { pub readonly symbol_size: SymbolSize, bytes: List<u8> }

pub fn Symbols.zeros(count: Size, symbol_size: SymbolSize) -> Symbols {
  Symbols { symbol_size, bytes: List.filled(count * symbol_size, u8(0)) }
}

// Returns `count` symbols that begin with these bytes, and go on with zeros.
pub fn Symbols.padded(start: [u8], count: Size, symbol_size: SymbolSize) -> Symbols {
  require start.size <= count * symbol_size

  var symbols = Symbols.zeros(count, symbol_size)
  symbols.bytes[..start.size].copy_from(start)
  symbols
}

pub inline fn Symbols.at(self, index: Int) -> edit [u8] {
  @bytes[index * @symbol_size..(index + 1) * @symbol_size]
}

// Returns the first `size` bytes.
pub fn Symbols.into_bytes(take self, size: Size) -> List<u8> {
  @bytes.truncate(size)
  @bytes
}

// Adds the symbols at these indexes to `sum`. Here and elsewhere, to add is to exclusive-or.
pub fn Symbols.add_to(self, edit sum: [u8], indexes: [u32]) {
  require sum.size == @symbol_size

  add_many(edit sum, @bytes, indexes)
}

pub simd fn add(edit sum: [u8], symbol: [u8]) {
  require sum.size == symbol.size

  for i in 0..sum.size { sum[i] ^= symbol[i] }
}

// This much of a sum stays in vector registers while all of its terms are added.
const stripe_size = 128

simd fn add_many(edit sum: [u8], table: [u8], indexes: [u32]) {
  require sum.size < 1 << 16

  var at: Size = 0
  while at + stripe_size <= sum.size {
    var stripe = [u8(0); stripe_size]
    for k in 0..stripe_size { stripe[k] = sum[at + k] }
    for index in indexes {
      start = Int(index) * sum.size + at
      term = table[start..start + stripe_size]
      for k in 0..stripe_size { stripe[k] ^= term[k] }
    }

    for k in 0..stripe_size { sum[at + k] = stripe[k] }
    at += stripe_size
  }

  if at == sum.size { return }
  for index in indexes {
    start = Int(index) * sum.size
    add(edit sum[at..], table[start + at..start + sum.size])
  }
}

// Sets `sum` to the sum of the symbols at these indexes of a table, whose symbols are as long as
// it.
pub simd fn sum_of(edit sum: [u8], table: [u8], indexes: [u32]) {
  require sum.size < 1 << 16

  if sum.size >= 256 {
    sum_in_stripes<256>(edit sum, table, indexes)
  } else if sum.size >= 128 {
    sum_in_stripes<128>(edit sum, table, indexes)
  } else if sum.size >= 32 {
    sum_in_stripes<32>(edit sum, table, indexes)
  } else if sum.size >= 8 {
    sum_in_stripes<8>(edit sum, table, indexes)
  } else {
    sum_in_stripes<1>(edit sum, table, indexes)
  }
}

// A stripe of the sum stays in vector registers while all of its terms are added. The last stripe
// may overlap the one before it.
inline fn sum_in_stripes<width>(edit sum: [u8], table: [u8], indexes: [u32]) {
  require sum.size < 1 << 16

  for next in 0..sum.size by width {
    at = min(next, sum.size - width)
    var stripe = [u8(0); width]
    for index in indexes {
      term = table[Int(index) * sum.size + at..][..width]
      for k in 0..width { stripe[k] ^= term[k] }
    }

    edit out = sum[at..at + width]
    for k in 0..width { out[k] = stripe[k] }
  }
}

// Starts fetching the 256 bytes from `at` on into the cache.
pub inline fn prefetch(table: [u8], at: Int) {
  for line in 0..4 { table.prefetch(at + line * 64) }
}
