// Works out the bytes of blocks whose equations are solvable.

import parallel
import ./sparse { Payloads }
import ./system { System, stripe_width }
import ../code/precode { Precode }
import ../code/symbols { Symbols }
import ../wire/layout { Layout }

// Solving reads whole stripes, so this many bytes have to follow the last payload.
pub const payload_padding = 256

// Returns one block's source symbols, without the help of other cores.
pub fn solve_block(layout: Layout, precode: Precode, system: System, payloads: [u8]) -> List<u8> {
  width = stripe_width(layout.symbol_size)
  var source = List.filled(layout.block_size(), u8(0))
  for offset in 0..layout.symbol_size by width {
    stripe =
      system.solve(precode, Payloads { bytes: payloads, size: layout.symbol_size, offset }, width)
    place([stripe], offset, 0, layout.symbol_size, edit source)
  }

  source
}

// At least this many stripes are solved at a time, if there are that many.
const jobs_per_pass = 4

// How many symbols a core copies at a time.
const symbols_per_copy = 256

// Writes the source symbols of all a book's blocks over their payloads, on several cores.
//
// The payloads are in any order, but each starts at a multiple of the symbol size, as the book's
// symbols do. So once a stripe is solved in every block, its bytes are free to be overwritten.
pub fn solve_in_place(layout: Layout, precode: Precode, systems: [Box<System>], edit bytes: [u8]) {
  size = layout.symbol_size
  width = stripe_width(size)
  step = jobs_per_pass.ceil_div(systems.size) * width
  for offset in 0..size by step {
    count = min(step, size - offset).ceil_div(width)
    stripes = parallel.filled_by(systems.size * count, job => {
      systems[job / count].solve(
        precode,
        Payloads { bytes, size, offset: offset + job % count * width },
        width,
      )
    })

    bytes[..systems.size * layout.block_size()].parallel_chunks(
      layout.block_size(),
      (start, edit block) => {
        solved = stripes.chunk(start / layout.block_size(), count)
        block.parallel_chunks(
          symbols_per_copy * size,
          (at, edit piece) => place(solved, offset, at / size, size, edit piece),
        )
      },
    )
  }
}

// Copies neighboring stripes to their place in some symbols of this size, which is at `offset`.
fn place(stripes: [Symbols], offset: Size, first_column: Size, size: Size, edit symbols: [u8]) {
  for i in 0..symbols.size / size {
    var at = offset
    for stripe in stripes {
      part = stripe.at(first_column + i).first_items(size - at)
      symbols[i * size + at..][..part.size].copy_from(part)
      at += part.size
    }
  }
}
