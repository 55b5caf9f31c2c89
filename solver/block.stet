// Decodes one block.
//
// No block can be solved from fewer packets than it has source symbols, so about that many are just
// noted. Then the system is peeled once, and takes each later packet as it comes.

import ./catches { Catches, Caught }
import ./rounds { Rounds }
import ./solving
import ./system { System }
import ../code/precode { Precode }
import ../wire/layout { Layout }

pub type Block {
  // How many more packets it takes before it can be solved, at the least. Until then, it only turns
  // away repeats, so that what it says doesn't depend on when it's peeled.
  pub readonly missing: Size,
  rounds: Rounds = Rounds.new(),  // of those packets
  stage: Stage = :collecting(Catches.new()),
}

type Stage = collecting(Catches) | peeled(Box<System>) | solved(source: List<u8>)

pub fn Block.new(source_count: Size) -> Block { Block { missing: source_count } }

// Returns whether the packet was kept. It's only dropped if it follows from those that were.
pub inline fn Block.receive(edit self, packet: Caught) -> Bool {
  if @missing == 0 {
    if edit @stage is :peeled(system) and not system.is_solvable() { return system.add(packet) }
    return false
  }

  if not @rounds.add(packet.round) { return false }
  @missing -= 1
  if @missing == 0 { @rounds = Rounds.new() }
  match edit @stage {
    :collecting(catches) => catches.push(packet)
    :peeled(system) => _ = system.add(packet)
    :solved(_) => panic("a block with packets missing can't be solved")
  }

  true
}

pub fn Block.is_peeled(self) -> Bool { @stage is not :collecting(_) }

// A block may be peeled early, with up to this many packets missing. Each of them costs an inactive
// column or so.
pub fn early_margin(layout: Layout) -> Size {
  min(layout.block_symbols / 32, 3 * layout.block_symbols.isqrt())
}

pub fn Block.peel(edit self, precode: Precode) {
  :collecting(catches) = @stage else panic("a block is only peeled once")
  @stage = :peeled(Box.of(System.new(precode, catches)))
}

pub fn Block.is_solvable(self) -> Bool {
  match @stage {
    :collecting(_) => false
    :peeled(system) => system.is_solvable()
    :solved(_) => true
  }
}

// Works out a solvable block's source symbols, and keeps them in place of its equations.
pub fn Block.solve(edit self, layout: Layout, precode: Precode, payloads: [u8]) {
  :peeled(system) = @stage else panic("a block is only solved once, after it's peeled")
  @stage = :solved(solving.solve_block(layout, precode, system, payloads))
}

pub fn Block.into_source(take self) -> List<u8> {
  :solved(source) = take @stage else panic("the block was solved")
  source
}

pub fn Block.into_system(take self) -> Box<System> {
  :peeled(system) = take @stage else panic("the block was peeled, and not solved")
  system
}
