// Decodes one block.
//
// No block can be solved from fewer packets than it has source symbols, so that many are just
// stored. Then the system is peeled once, and takes each later packet as it comes.

import parallel
import ./sparse { Caught, Payloads }
import ./system { System, stripe_width }
import ../code/equations { Code }
import ../code/precode { Precode }
import ../wire/layout { SymbolSize }

pub type Block {
  precode: Precode,
  symbol_size: SymbolSize,
  rounds: Set<u64> = Set(),  // of the packets that are stored
  caught: List<Caught> = [],
  payloads: List<u8> = [],
  system: System? = none,
}

pub fn Block.new(code: Code, symbol_size: SymbolSize) -> Block {
  Block { precode: Precode.new(code), symbol_size }
}

// Returns whether the packet was kept. It's only dropped if it follows from those that were.
pub fn Block.receive(edit self, round: u64, payload: [u8]) -> Bool {
  require payload.size == @symbol_size

  if @rounds.has(round) or @is_solvable() { return false }
  packet = Caught { round, payload: @payloads.size }
  if edit @system is some(system) and not system.add(packet) { return false }

  @rounds.add(round)
  @caught.push(packet)
  @payloads.extend(payload)
  if @rounds.size == @precode.code.source_count { @system = System.new(@precode, @caught) }
  true
}

pub fn Block.is_solvable(self) -> Bool { @system is some(system) and system.is_solvable() }

// Returns the first `size` bytes of the block's source symbols.
pub fn Block.solve(edit self, size: Size) -> List<u8> {
  system = @system else panic("a solvable block has been peeled")
  width = stripe_width(@symbol_size)
  @payloads.grow_by(width, 0)
  stripes = parallel.filled_by(@symbol_size.ceil_div(width), stripe => {
    system.solve(@precode, Payloads { bytes: @payloads, offset: stripe * width }, width)
  })

  var bytes = List<u8>()
  for column in 0..@precode.code.source_count {
    for i, stripe in stripes {
      bytes.extend(stripe.at(column).first_items(@symbol_size - i * width))
    }
  }

  bytes.truncate(size)
  bytes
}
