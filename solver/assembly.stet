// Collects the blocks of one book, and puts them together.

import ./block { Block }
import ../code/equations { Code }
import ../wire/packet { Broadcast }

// The blocks are in Maps so that memory follows the packets that arrive, and not the size that a
// header announces.
pub type Assembly {
  pub readonly broadcast: Broadcast,
  pub readonly book: List<u8>? = none,
  pending: Map<Size, Block> = Map(),
  decoded: Map<Size, List<u8>> = Map(),
}
  claim if @book is some(book) { packet.fingerprint(book) == @broadcast.fingerprint }

pub fn Assembly.new(broadcast: Broadcast) -> Assembly { Assembly { broadcast } }

// Returns whether the packet was kept.
pub fn Assembly.receive(edit self, number: u64, payload: [u8]) -> Bool {
  layout = @broadcast.layout
  turn = layout.turn(number)
  if @book is not none or @decoded.has(turn.block) { return false }

  edit waiting = @pending.get_or_insert_by(
    turn.block,
    () => Block.new(Code.new(layout.block_symbols), layout.symbol_size),
  )
  if not waiting.receive(turn.round, payload) { return false }
  if waiting.is_solvable() {
    (start, end) = layout.span(turn.block)
    @decoded[turn.block] = waiting.solve(end - start)
    _ = @pending.swap_remove(turn.block)
  }

  true
}

pub fn Assembly.decoded_count(self) -> Size {
  if @book is none { @decoded.size } else { @broadcast.layout.block_count() }
}

pub fn Assembly.has_every_block(self) -> Bool { @decoded.size == @broadcast.layout.block_count() }

// Joins the blocks into the book, and returns whether it has the right fingerprint. If it hasn't, a
// bad packet got past its checksum. There's no telling which, so the assembly starts again.
pub fn Assembly.finish(edit self) -> Bool {
  require @has_every_block()

  var book = List<u8>()
  book.reserve(@broadcast.layout.book_size)
  for index in 0..@broadcast.layout.block_count() {
    book.extend(@decoded.swap_remove(index) else panic("every block is decoded"))
  }

  if packet.fingerprint(book) != @broadcast.fingerprint { return false }
  @book = book
  true
}
