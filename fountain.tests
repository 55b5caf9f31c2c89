import random

fn made_up_book(size: Size, seed: Int = 1) -> List<u8> {
  var rng = random.new(seed)
  rng.bytes(size)
}

test "a packet is the sum of the symbols that its number picks" (number: u64) {
  book = made_up_book(100)
  encoder = Encoder.new(book, Options { symbol_size: 4, max_block_symbols: 10 })
  expect encoder.block_count() == 3 and encoder.block_symbols() == 9

  turn = encoder.broadcast.layout.turn(number)
  source = book[turn.block * 36..].first_items(36)
  block = precode.with_parity(Code.new(9), source, 4)
  var expected = [u8(0); 4]
  for column in Code.new(9).packet_columns(turn.round) {
    for i in 0..4 { expected[i] ^= block.at(column)[i] }
  }

  bytes = encoder.packet(number)
  expect bytes.size == 4 + packet_overhead
  expect packet.parse(bytes) is some(sent) and sent.number == number and sent.payload == expected
}
