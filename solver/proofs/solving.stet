// Where each byte of a solved stripe goes, and why no payload is overwritten before it's been used.

part of solving

// Whether each payload still has its bytes from `offset` on, and they're followed by padding.
spec fn is_intact(bytes: [u8], stored: [u8], size: SymbolSize, offset: Int) -> Bool {
  bytes.size == stored.size + payload_padding
    and every at in 0..stored.size { at % size < offset or bytes[at] == stored[at] }
}

spec fn is_right_stripe(
  layout: Layout,
  system: System,
  stored: [u8],
  offset: Int,
  stripe: Symbols,
) -> Bool {
  opaque

  claim if result {
    stripe.count >= layout.block_symbols and stripe.symbol_size == stripe_width(layout.symbol_size)
  }

  size = layout.symbol_size
  stripe.count >= layout.block_symbols
    and stripe.symbol_size == stripe_width(size)
    and every at in 0..layout.block_size() {
      if 0 <= at % size - offset < stripe.symbol_size {
        is_right(system, size, stored, at, stripe.symbol(at / size)[at % size - offset])
      }
    }
}

proof fn solution_is_right(
  layout: Layout,
  system: System,
  stored: [u8],
  payloads: Payloads,
  stripe: Symbols,
) {
  spec size = layout.symbol_size

  require payloads.size == size, is_intact(payloads.bytes, stored, size, payloads.offset)
  require system.reads_before(stored.size / size),
    system.code().source_count == layout.block_symbols
  require system.is_solved_by(payloads, stripe), stripe.symbol_size == stripe_width(size)

  claim is_right_stripe(layout, system, stored, payloads.offset, stripe)

  prove every at in 0..layout.block_size() {
    if 0 <= at % size - payloads.offset < stripe.symbol_size {
      is_right(system, size, stored, at, stripe.symbol(at / size)[at % size - payloads.offset])
    }
  } by {
    byte_is_right(system, stored, payloads, stripe, at / size, at % size)
  }
}

proof fn byte_is_right(
  system: System,
  stored: [u8],
  payloads: Payloads,
  stripe: Symbols,
  column: Size,
  k: Size,
) {
  spec size = payloads.size
  spec byte = stripe.symbol(column)[k - payloads.offset]

  require is_intact(payloads.bytes, stored, size, payloads.offset)
  require system.reads_before(stored.size / size), system.is_solved_by(payloads, stripe)
  require column < stripe.count, k < size, 0 <= k - payloads.offset < stripe.symbol_size

  claim is_right(system, size, stored, column * size + k, byte)

  lane = payload_lane(payloads, k - payloads.offset)
  lane_is_intact(payloads.bytes, stored, size, k)
  prove every truth: Truth {
    if truth.stored == stored and agrees(system, size, truth) {
      value_at(truth.symbols, column * size + k) == byte
    }
  } by {
    system.ignores_later(stored.size / size, truth.lane(size, k), lane)
  }
}

proof fn lane_is_intact(bytes: [u8], stored: [u8], size: SymbolSize, k: Size) {
  require k < size, bytes.size >= stored.size
  require every at in 0..stored.size { at % size != k or bytes[at] == stored[at] }

  claim every slot in 0..stored.size / size {
    value_at(lane_of(bytes, size, k), slot) == value_at(lane_of(stored, size, k), slot)
  }
}

spec fn have_symbols(stripes: [Symbols], band: Band, count: Int) -> Bool {
  every stripe in stripes { stripe.count >= count and stripe.symbol_size == band.width }
}

// Byte `k` of a symbol, which is in the band.
spec fn band_byte(stripes: [Symbols], band: Band, column: Int, k: Int) -> u8 {
  opaque

  stripe = stripes.get((k - band.offset) / band.width) else return 0
  value_at(stripe.symbol(column), (k - band.offset) % band.width)
}

// What a block's byte is once the stripes have been copied to it.
spec fn placed(stripes: [Symbols], band: Band, at: Int, was: u8) -> u8 {
  opaque

  k = at % band.size
  if 0 <= k - band.offset < stripes.size * band.width {
    band_byte(stripes, band, at / band.size, k)
  } else {
    was
  }
}

proof fn placing_is_right(
  layout: Layout,
  system: System,
  stored: [u8],
  stripes: [Symbols],
  band: Band,
  at: Size,
  was: u8,
) {
  spec byte = placed(stripes, band, at, was)

  require band.size == layout.symbol_size,
    band.width == stripe_width(band.size),
    at < layout.block_size()
  require every i, stripe in stripes {
    is_right_stripe(layout, system, stored, band.offset + i * band.width, stripe)
  }

  require at % band.size >= band.offset or is_right(system, band.size, stored, at, was)

  claim if at % band.size >= band.offset + stripes.size * band.width {
    byte == was
  } else {
    is_right(system, band.size, stored, at, byte)
  }
}

spec fn stripes_of(stripes: [Symbols], count: Int, block: Int) -> [Symbols] {
  first = block * count
  if 0 <= first <= first + count <= stripes.size { stripes[first..first + count] } else { [] }
}

spec fn placed_in_book(
  layout: Layout,
  stripes: [Symbols],
  band: Band,
  count: Int,
  at: Int,
  was: u8,
) -> u8 {
  opaque

  placed(stripes_of(stripes, count, at / layout.block_size()), band, at % layout.block_size(), was)
}

proof fn block_is_placed(
  layout: Layout,
  stripes: [Symbols],
  band: Band,
  count: Size,
  start: Size,
  end: Size,
) {
  spec size = layout.block_size()

  require start % size == 0, start < end, end % size == 0, end / size * count == stripes.size

  claim start + size <= end and 0 <= start / size * count <= stripes.size - count
  claim size % layout.symbol_size == 0 and size / layout.symbol_size == layout.block_symbols
  claim every at in start..start + size {
    every was: u8 {
      placed_in_book(layout, stripes, band, count, at, was)
        == placed(stripes_of(stripes, count, start / size), band, at - start, was)
    }
  }
}

proof fn piece_is_whole(size: SymbolSize, end: Size, start: Size, length: Size) {
  require end % size == 0, start % (symbols_per_copy * size) == 0
  require length == min(symbols_per_copy * size, end - start)

  claim start / size * size == start
    and length % size == 0
    and start / size + length / size <= end / size

  first = start / (symbols_per_copy * size) * symbols_per_copy
  prove first * size == start
}

// The same as `is_right`, for a byte of a book that has a system for each block.
pub spec fn is_right_in_book(
  layout: Layout,
  systems: [Box<System>],
  stored: [u8],
  at: Int,
  byte: u8,
) -> Bool {
  opaque

  block = at / layout.block_size()
  0 <= block < systems.size
    and is_right(systems[block], layout.symbol_size, stored, at % layout.block_size(), byte)
}

spec fn is_right_band(
  layout: Layout,
  systems: [Box<System>],
  stored: [u8],
  stripes: [Symbols],
  band: Band,
  count: Int,
) -> Bool {
  count > 0 and stripes.size == systems.size * count and every job, stripe in stripes {
    is_right_stripe(
      layout,
      systems[job / count],
      stored,
      band.offset + job % count * band.width,
      stripe,
    )
  }
}

proof fn book_byte_is_right(
  layout: Layout,
  systems: [Box<System>],
  stored: [u8],
  stripes: [Symbols],
  band: Band,
  count: Size,
  at: Size,
  was: u8,
) {
  spec byte = placed_in_book(layout, stripes, band, count, at, was)

  require band.size == layout.symbol_size, band.width == stripe_width(band.size)
  require is_right_band(layout, systems, stored, stripes, band, count),
    at < systems.size * layout.block_size()
  require at % band.size >= band.offset or is_right_in_book(layout, systems, stored, at, was)

  claim if at % band.size >= band.offset + count * band.width {
    byte == was
  } else {
    is_right_in_book(layout, systems, stored, at, byte)
  }

  block = at / layout.block_size()
  prove 0 <= block < systems.size
  mul_monotonic(block + 1, systems.size, count)
  own = stripes_of(stripes, count, block)
  prove own.size == count
  prove every i, stripe in own {
    is_right_stripe(layout, systems[block], stored, band.offset + i * band.width, stripe)
  }

  blocks_start_at_symbols(at, layout.block_symbols, band.size)
}

proof fn blocks_start_at_symbols(at: Size, symbols: Size, size: SymbolSize) {
  require symbols > 0

  claim at % (symbols * size) % size == at % size
}

proof fn band_is_right(
  layout: Layout,
  systems: [Box<System>],
  stored: [u8],
  stripes: [Symbols],
  band: Band,
  count: Size,
  before: [u8],
  after: [u8],
) {
  spec end = systems.size * layout.block_size()
  spec next = band.offset + count * band.width

  require band.size == layout.symbol_size, band.width == stripe_width(band.size)
  require is_right_band(layout, systems, stored, stripes, band, count)
  require after.size == before.size,
    end <= before.size < 1 << 56,
    is_intact(before, stored, band.size, band.offset)
  require every at in 0..end {
    at % band.size >= band.offset or is_right_in_book(layout, systems, stored, at, before[at])
  }

  require every at in 0..after.size {
    after[at]
      == if at < end {
        placed_in_book(layout, stripes, band, count, at, before[at])
      } else {
        before[at]
      }
  }

  claim is_intact(after, stored, band.size, next)
  claim every at in 0..end {
    at % band.size >= next or is_right_in_book(layout, systems, stored, at, after[at])
  }

  prove every at in 0..end {
    if at % band.size >= next {
      after[at] == before[at]
    } else {
      is_right_in_book(layout, systems, stored, at, after[at])
    }
  } by {
    book_byte_is_right(layout, systems, stored, stripes, band, count, at, before[at])
  }
}
