// The terms that the encoder's and the decoder's claims are stated in. No call runs any of this.

part of fountain

// A block's source and parity symbols.
spec fn Encoder.block(self, block: Int) -> [u8] {
  block_at(@blocks, @code.column_count() * @broadcast.layout.symbol_size, block)
}

// Byte `k` of each of them.
spec fn Encoder.lane(self, block: Int, k: Int) -> [u8] {
  lane_of(@block(block), @broadcast.layout.symbol_size, k)
}

// Whether it announces this book, and each block is its share of the book with the right parity.
spec fn Encoder.holds(self, book: [u8]) -> Bool {
  size = @broadcast.layout.symbol_size
  @broadcast.layout.book_size == book.size
    and @broadcast.fingerprint == packet.fingerprint(book)
    and every block in 0..@block_count {
      has_source(@code, size, @block(block), book, block) and has_parity(@code, size, @block(block))
    }
}

pub proof fn packets_have_their_label(encoder: Encoder, number: u64) {
  claim label_of(encoder.packet(number)) == encoder.label()
}

// The broadcast that it's listening to.
spec fn Decoder.followed(self) -> Broadcast? { @assembly?.broadcast }

// A claim can't call `receive` itself, since that edits its decoder.
fn hear(take decoder: Decoder, bytes: [u8]) -> (Decoder, Outcome) {
  answer = decoder.receive(bytes)
  (decoder, answer)
}

spec fn after_hearing(decoder: Decoder, packets: [[u8]]) -> Decoder {
  last = packets.last() else return decoder
  hear(after_hearing(decoder, packets[..packets.size - 1]), last).0
}

spec fn answer_to(decoder: Decoder, packets: [[u8]], index: Int) -> Outcome {
  require 0 <= index < packets.size

  hear(after_hearing(decoder, packets[..index]), packets[index]).1
}
