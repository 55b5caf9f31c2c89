// Works out the bytes of blocks whose equations are solvable.

part proofs/solving

import parallel
import ./algebra { Trial }
import ./sparse { Payloads, payload_lane }
import ./system { System, stripe_width }
import ../code/precode { Precode }
import ../code/sums { byte_of, lane_of, value_at }
import ../code/symbols { Symbols }
import ../wire/layout { Layout, SymbolSize }

// Solving reads whole stripes, so this many bytes have to follow the last payload.
pub const payload_padding = 256

pub spec fn unpadded(bytes: [u8]) -> [u8] { bytes[..max(bytes.size - payload_padding, 0)] }

// What a block's symbols may really be, and the payloads that a decoder has stored.
pub spec data Truth { symbols: List<u8>, stored: List<u8> }

pub spec fn Truth.lane(self, size: SymbolSize, k: Int) -> Trial {
  Trial { lane: lane_of(@symbols, size, k), payloads: lane_of(@stored, size, k) }
}

pub spec fn agrees(system: System, size: SymbolSize, truth: Truth) -> Bool {
  every k in 0..size { system.allows(truth.lane(size, k)) }
}

// Whether any symbols that agree with the stored payloads have this byte at `at`.
pub spec fn is_right(system: System, size: SymbolSize, stored: [u8], at: Int, byte: u8) -> Bool {
  opaque

  every truth: Truth {
    if truth.stored == stored and agrees(system, size, truth) {
      value_at(truth.symbols, at) == byte
    }
  }
}

spec fn can_solve(layout: Layout, precode: Precode, system: System, stored: [u8]) -> Bool {
  system.is_solvable()
    and system.code() == precode.code
    and precode.code.source_count == layout.block_symbols
    and system.reads_before(stored.size / layout.symbol_size)
}

// Nothing proves that the assembly keeps to that, so it's tested before each block is solved.
fn is_ready(layout: Layout, precode: Precode, system: System, padded_size: Size) -> Bool {
  padded_size >= payload_padding
    and precode.code.source_count == layout.block_symbols
    and system.is_ready(precode.code, (padded_size - payload_padding) / layout.symbol_size)
}

// Returns one block's source symbols, without the help of other cores.
pub fn solve_block(layout: Layout, precode: Precode, system: System, payloads: [u8]) -> List<u8> {
  spec stored = unpadded(payloads)

  require is_ready(layout, precode, system, payloads.size)

  claim never panics
  claim result.size == layout.block_size()
  claim every at, byte in result { is_right(system, layout.symbol_size, stored, at, byte) }

  size = layout.symbol_size
  width = stripe_width(size)
  var source = List.filled(layout.block_size(), u8(0)), offset: Size = 0
  while offset < size {
    invariant every at, byte in source {
      at % size >= offset or is_right(system, size, stored, at, byte)
    }

    band = Band { size, offset, width }
    stripes = [solve_stripe(layout, precode, system, payloads, offset, proof_only(stored))]
    spec before = source
    place(stripes, band, 0, edit source)
    prove every at, byte in source {
      at % size >= offset + width or is_right(system, size, stored, at, byte)
    } by {
      placing_is_right(layout, system, stored, stripes, band, at, before[at])
    }

    offset += width
  }

  source
}

// The bytes before `offset` in each payload may have been overwritten.
fn solve_stripe(
  layout: Layout,
  precode: Precode,
  system: System,
  bytes: [u8],
  offset: Size,
  stored: ProofOnly<List<u8>>,
) -> Symbols {
  proved require can_solve(layout, precode, system, stored), offset < layout.symbol_size
  proved require is_intact(bytes, stored, layout.symbol_size, offset)

  claim never panics
  claim is_right_stripe(layout, system, stored, offset, result)

  size = layout.symbol_size
  payloads = Payloads { bytes, size, offset }
  stripe = system.solve(precode, payloads, stripe_width(size))
  proof solution_is_right(layout, system, stored, payloads, stripe)
  stripe
}

// At least this many stripes are solved at a time, if there are that many.
const jobs_per_pass = 4

// How many symbols a core copies at a time.
const symbols_per_copy = 256

// Writes the source symbols of all a book's blocks over their payloads, on several cores.
//
// The payloads are in any order, but each starts at a multiple of the symbol size, as the book's
// symbols do. So once a stripe is solved in every block, its bytes are free to be overwritten.
pub fn solve_in_place(layout: Layout, precode: Precode, systems: [Box<System>], edit bytes: [u8]) {
  spec stored = unpadded(old bytes)

  require systems.size > 0, systems.size * layout.block_size() + payload_padding <= bytes.size
  require systems.all(system => is_ready(layout, precode, system, bytes.size))

  claim never panics
  claim every at in 0..systems.size * layout.block_size() {
    is_right_in_book(layout, systems, stored, at, bytes[at])
  }

  size = layout.symbol_size
  width = stripe_width(size)
  end = systems.size * layout.block_size()
  var offset: Size = 0
  while offset < size {
    band = Band { size, offset, width }
    count = band.stripes_per_block(systems.size)
    stripes = solve_band(layout, precode, systems, bytes, band, count, proof_only(stored))
    spec before = bytes
    place_in_book(layout, stripes, band, count, edit bytes[..end])
    proof band_is_right(layout, systems, stored, stripes, band, count, before, bytes)
    offset += count * width
  }
}

// Neighboring stripes of this width, from `offset` on in symbols of this size.
data Band { size: SymbolSize, offset: Size, width: Size } where offset < size and 0 < width <= 256

fn Band.stripes_per_block(self, block_count: Size) -> Size {
  require block_count > 0

  claim never panics
  claim 1 <= result <= jobs_per_pass and @offset + (result - 1) * @width < @size

  min(jobs_per_pass.ceil_div(block_count), (@size - @offset).ceil_div(@width))
}

// Returns `count` stripes of each block.
fn solve_band(
  layout: Layout,
  precode: Precode,
  systems: [Box<System>],
  bytes: [u8],
  band: Band,
  count: Size,
  stored: ProofOnly<List<u8>>,
) -> List<Symbols> {
  proved require every system in systems { can_solve(layout, precode, system, stored) }
  proved require is_intact(bytes, stored, layout.symbol_size, band.offset)
  proved require 1 <= count <= jobs_per_pass,
    band.offset + (count - 1) * band.width < layout.symbol_size

  claim never panics
  claim is_right_band(layout, systems, stored, result, band, count)

  parallel.filled_by(systems.size * count, job => {
    solve_stripe(
      layout,
      precode,
      systems[job / count],
      bytes,
      band.offset + job % count * band.width,
      stored,
    )
  })
}

// Copies each block's `count` stripes to their place.
fn place_in_book(layout: Layout, stripes: [Symbols], band: Band, count: Size, edit book: [u8]) {
  proved require band.size == layout.symbol_size, 1 <= count <= jobs_per_pass
  proved require book.size % layout.block_size() == 0,
    book.size / layout.block_size() * count == stripes.size
  proved require have_symbols(stripes, band, layout.block_symbols)

  claim never panics
  claim every at in 0..book.size {
    book[at] == placed_in_book(layout, stripes, band, count, at, (old book)[at])
  }

  block_size = layout.block_size()
  book.parallel_chunks(block_size, (start, edit block) => {
    invariant every at in 0..book.size {
      book[at]
        == if at < start {
          placed_in_book(layout, stripes, band, count, at, (old book)[at])
        } else {
          (old book)[at]
        }
    }

    proof block_is_placed(layout, stripes, band, count, start, book.size)
    place_in_parallel(stripes.chunk(start / block_size, count), band, edit block)
  })
}

fn place_in_parallel(stripes: [Symbols], band: Band, edit block: [u8]) {
  proved require block.size % band.size == 0, have_symbols(stripes, band, block.size / band.size)

  claim never panics
  claim every at in 0..block.size { block[at] == placed(stripes, band, at, (old block)[at]) }

  block.parallel_chunks(symbols_per_copy * band.size, (start, edit piece) => {
    invariant every at in 0..block.size {
      block[at]
        == if at < start { placed(stripes, band, at, (old block)[at]) } else { (old block)[at] }
    }

    proof piece_is_whole(band.size, block.size, start, piece.size)
    place(stripes, band, start / band.size, edit piece)
  })
}

// Copies neighboring stripes to their place in some symbols.
fn place(stripes: [Symbols], band: Band, first_column: Size, edit symbols: [u8]) {
  spec start = first_column * band.size

  proved require symbols.size % band.size == 0
  proved require have_symbols(stripes, band, first_column + symbols.size / band.size)

  claim never panics
  claim every at in 0..symbols.size {
    symbols[at] == placed(stripes, band, start + at, (old symbols)[at])
  }

  size = band.size
  for i in 0..symbols.size / size {
    place_symbol(stripes, band, first_column + i, edit symbols[i * size..i * size + size])
  }
}

inline fn place_symbol(stripes: [Symbols], band: Band, column: Int, edit symbol: [u8]) {
  proved require symbol.size == band.size, column >= 0, have_symbols(stripes, band, column + 1)

  claim never panics
  claim every k in 0..symbol.size {
    symbol[k] == placed(stripes, band, column * band.size + k, (old symbol)[k])
  }

  var at = band.offset
  for i, stripe in stripes {
    invariant band.offset <= at and at == min(band.offset + i * band.width, band.size)
    invariant every k in 0..symbol.size {
      symbol[k]
        == if band.offset <= k < at { band_byte(stripes, band, column, k) } else { (old symbol)[k] }
    }

    part = stripe.at(column).first_items(band.size - at)
    symbol[at..at + part.size].copy_from(part)
    at += part.size
  }
}
