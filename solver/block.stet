// Decodes one block.
//
// No block can be solved from fewer packets than it has source symbols, so about that many are just
// noted. Then the system is peeled once, and takes each later packet as it comes.

import parallel
import ./rounds { Rounds }
import ./sparse { Caught, Payloads }
import ./system { System, stripe_width }
import ../code/precode { Precode }
import ../code/symbols { Symbols }
import ../wire/layout { Layout }

pub type Block {
  // How many more packets it takes before it can be solved, at the least. Until then, it only turns
  // away repeats, so that what it says doesn't depend on when it's peeled.
  pub readonly missing: Size,
  rounds: Rounds = Rounds.new(),  // of those packets
  stage: Stage = :collecting([]),
}

type Stage = collecting(List<Caught>) | peeled(Box<System>) | solved(stripes: List<Symbols>)

pub fn Block.new(source_count: Size) -> Block { Block { missing: source_count } }

// Returns whether the packet was kept. It's only dropped if it follows from those that were.
pub inline fn Block.receive(edit self, packet: Caught) -> Bool {
  if @missing == 0 {
    if edit @stage is :peeled(system) and not system.is_solvable() { return system.add(packet) }
    return false
  }

  if not @rounds.add(packet.round) { return false }
  @missing -= 1
  if @missing == 0 { @rounds = Rounds.new() }
  match edit @stage {
    :collecting(caught) => caught.push(packet)
    :peeled(system) => _ = system.add(packet)
    :solved(_) => panic("a block with packets missing can't be solved")
  }

  true
}

pub fn Block.is_peeled(self) -> Bool { @stage is not :collecting(_) }

// A block may be peeled early, with up to this many packets missing. Each of them costs an inactive
// column or so.
pub fn early_margin(layout: Layout) -> Size {
  min(layout.block_symbols / 32, 3 * layout.block_symbols.isqrt())
}

pub fn Block.peel(edit self, precode: Precode) {
  :collecting(caught) = @stage else panic("a block is only peeled once")
  @stage = :peeled(Box.of(System.new(precode, caught)))
}

pub fn Block.is_solvable(self) -> Bool {
  match @stage {
    :collecting(_) => false
    :peeled(system) => system.is_solvable()
    :solved(_) => true
  }
}

// Solving reads whole stripes, so this many bytes have to follow the last payload.
pub const payload_padding = 256

// Whether blocks are too small to be worth other cores' help.
pub fn is_small(layout: Layout) -> Bool { layout.block_size() < 64 * 1024 }

// Works out the block's symbols, unless it has already.
pub fn Block.solve(edit self, layout: Layout, precode: Precode, payloads: [u8]) {
  require @is_solvable()

  :peeled(system) = @stage else return
  width = stripe_width(layout.symbol_size)
  count = layout.symbol_size.ceil_div(width)
  if not is_small(layout) {
    @stage = :solved(parallel.filled_by(count, stripe => {
      system.solve(precode, Payloads { bytes: payloads, offset: stripe * width }, width)
    }))

    return
  }

  // A small block's parity and the ends of its stripes can be far larger than its source.
  stripes = List.filled_by(count, stripe => {
    system.solve(precode, Payloads { bytes: payloads, offset: stripe * width }, width)
  })

  var source = Symbols.zeros(layout.block_symbols, layout.symbol_size)
  for column in 0..layout.block_symbols { join_stripes(stripes, column, edit source.at(column)) }
  @stage = :solved([source])
}

// How many symbols a core copies at a time.
const symbols_per_copy = 256

// Fills `out` with the first bytes of a solved block's source symbols.
pub fn Block.copy_to(self, layout: Layout, edit out: [u8]) {
  require out.size <= layout.block_size()

  :solved(stripes) = @stage else panic("the block was solved")
  size = layout.symbol_size
  out.parallel_chunks(symbols_per_copy * size, (start, edit piece) => {
    for i in 0..piece.size.ceil_div(size) {
      join_stripes(stripes, start / size + i, edit piece.chunk_up_to(i, size))
    }
  })
}

// Fills `out` with the first bytes of one symbol.
inline fn join_stripes(stripes: [Symbols], column: Size, edit out: [u8]) {
  var at: Size = 0
  for stripe in stripes {
    part = stripe.at(column).first_items(out.size - at)
    out[at..at + part.size].copy_from(part)
    at += part.size
  }
}
