// Collects the blocks of one book, and puts them together.
//
// Payloads are stored end to end, as they come. Once every block is solvable, the blocks are solved
// on several cores, and the book is written over the payloads.

import ./block { Block, early_margin }
import ./catches { Caught }
import ./numbers { Numbers }
import ./solving { payload_padding }
import ./system { System }
import ../code/equations { Code }
import ../code/precode { Precode }
import ../wire/layout { Layout }
import ../wire/packet { Broadcast }

// The blocks are in a Map so that memory follows the packets that arrive, and not the size that a
// header announces.
pub type Assembly {
  pub readonly broadcast: Broadcast,
  pub readonly book: List<u8>? = none,

  // Each block that isn't solvable counts the packets that it's missing, but at least 1.
  pub readonly needed_count: Size,
  block_count: Size,
  margin: Size,
  blocks: Map<Size, Block> = Map(),
  positions: [Size; 16] = [0; 16],  // where blocks were last found in that, to save hashing
  nearly_full: List<Size> = [],     // blocks that could be peeled, and haven't been
  solvable_count: Size = 0,

  // The packets that were kept, in the order they came, until the book is written over them.
  pub readonly numbers: Numbers = Numbers.new(),
  pub readonly payloads: List<u8> = [],
  stored_count: Size = 0,
  room: Size = 0,            // how many bytes of payloads are reserved
  precode: Precode? = none,  // made when a block first needs it
}
  claim if @book is some(book) { packet.fingerprint(book) == @broadcast.fingerprint }

pub fn Assembly.new(broadcast: Broadcast) -> Assembly {
  Assembly {
    broadcast,
    needed_count: broadcast.layout.symbol_count(),
    block_count: broadcast.layout.block_count(),
    margin: early_margin(broadcast.layout),
  }
}

// Makes one that's finished.
pub fn Assembly.with_book(broadcast: Broadcast, take book: List<u8>) -> Assembly {
  proved require packet.fingerprint(book) == broadcast.fingerprint

  empty = Assembly.new(broadcast)
  Assembly { ..empty, book, solvable_count: empty.block_count, needed_count: 0 }
}

// Returns whether the packet was kept.
pub fn Assembly.receive(edit self, number: u64, payload: [u8]) -> Bool {
  require payload.size == @broadcast.layout.symbol_size

  if @book is not none { return false }
  turn = layout.turn(number, @block_count)
  position = @position_of(turn.block)
  edit waiting = @blocks.value_at(position)
  if not waiting.receive(Caught { round: turn.round, slot: @stored_count }) { return false }
  missing = waiting.missing
  if @payloads.size + payload.size + payload_padding > @room { @make_room() }
  @numbers.push(number)
  @payloads.extend(payload)
  @stored_count += 1
  if missing > 0 { @needed_count -= 1 }
  if missing <= @margin { @advance(turn.block) }
  true
}

// Returns where a block is in `blocks`, and adds it if it's new.
inline fn Assembly.position_of(edit self, index: Size) -> Size {
  slot = index % @positions.size
  if @positions[slot] >= @blocks.size or @blocks.key_at(@positions[slot]) != index {
    @positions[slot] = @blocks.position_or_insert(index, Block.new(@broadcast.layout.block_symbols))
  }

  @positions[slot]
}

// Reserves room for the whole book in a few large steps, so that few payloads are moved. It never
// reserves over 32 times what has arrived.
fn Assembly.make_room(edit self) {
  cut = @broadcast.layout
  needed = @payloads.size + cut.symbol_size + payload_padding
  symbols = cut.symbol_count()
  spares = 2 * @block_count + symbols / 256 + 16
  @room = (symbols + spares) * cut.symbol_size + payload_padding
  if @room < needed { @room = needed + needed / 2 }
  while @room / 32 >= needed { @room /= 32 }

  // A new list gets huge pages, where one that's grown this much doesn't.
  var larger = List<u8>()
  larger.reserve_exact(@room)
  larger.extend(@payloads)
  @payloads = larger
}

// Does what's next for a block that's full or nearly so, and has just kept a packet.
fn Assembly.advance(edit self, index: Size) {
  if @blocks[index].missing == @margin and not @blocks[index].is_peeled() {
    @nearly_full.push(index)
  }

  if @blocks[index].missing > 0 { return }
  if not @blocks[index].is_peeled() { @peel_nearly_full() }
  if @blocks[index].is_solvable() { @note_solvable(index) }
}

// Peeling a block takes one core. But blocks fill up at about the same time, so when one of them
// has to be peeled, the other cores peel those that are close behind it.
fn Assembly.peel_nearly_full(edit self) {
  if @precode is none {
    @precode = Precode.new(Code.new(@broadcast.layout.block_symbols))
  }

  precode = @precode else panic("it was just made")
  var batch = @nearly_full.map(index => replace(edit @blocks[index], Block.new(0)))
  batch.parallel_each((_, edit block) => block.peel(precode))
  for i, block in take batch { @blocks[@nearly_full[i]] = block }
  @nearly_full.clear()
}

// Whether blocks are too small to be worth other cores' help.
fn is_small(cut: Layout) -> Bool { cut.block_size() < 64 * 1024 }

fn Assembly.note_solvable(edit self, index: Size) {
  @solvable_count += 1
  @needed_count -= 1

  // A small block's equations take more memory than its symbols, so it doesn't wait for the rest.
  if is_small(@broadcast.layout) {
    precode = @precode else panic("a solvable block has been peeled")
    @payloads.grow_by(payload_padding, 0)
    @blocks[index].solve(@broadcast.layout, precode, @payloads)
    @payloads.truncate(@payloads.size - payload_padding)
  }
}

pub fn Assembly.decoded_count(self) -> Size { @solvable_count }

pub fn Assembly.has_every_block(self) -> Bool { @solvable_count == @block_count }

// Joins the blocks into the book, and returns whether it has the right fingerprint. If it hasn't, a
// bad packet got past its checksum. There's no telling which, so the assembly starts again.
pub fn Assembly.finish(edit self) -> Bool {
  require @has_every_block()

  claim @broadcast == old @broadcast and result == (@book is not none)

  cut = @broadcast.layout
  precode = @precode.take() else panic("a solvable block has been peeled")
  blocks = List.filled_by(
    @solvable_count,
    index => @blocks.swap_remove(index) else panic("every block is solvable"),
  )
  payloads = @payloads.take()

  // Emptying it first frees its memory for the solver.
  self = Assembly.new(@broadcast)
  book = rebuild(cut, precode, blocks, payloads)
  if packet.fingerprint(book) != @broadcast.fingerprint { return false }
  self = Assembly.with_book(@broadcast, book)
  true
}

// Solves the blocks, and returns the book in the memory that held their payloads.
fn rebuild(
  cut: Layout,
  precode: Precode,
  take blocks: List<Block>,
  take bytes: List<u8>,
) -> List<u8> {
  stored = bytes.size
  if is_small(cut) {
    bytes.clear()
    for block in take blocks { bytes.extend(block.into_source()) }
  } else {
    var systems = List<Box<System>>()
    for block in take blocks { systems.push(block.into_system()) }
    bytes.grow_by(payload_padding, 0)
    solving.solve_in_place(cut, precode, systems, edit bytes)
  }

  bytes.truncate(cut.book_size)
  if stored > bytes.size + bytes.size / 8 { bytes.shrink_to_fit() }
  bytes
}
