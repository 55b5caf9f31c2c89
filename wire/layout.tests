test "a ten-megabyte book is cut into even blocks" {
  layout = Layout.new(10_000_000, 1024, 4096)
  expect layout.block_symbols == 3256 and layout.block_count() == 3
  expect layout.span(0) == (0, 3_334_144)
  expect layout.span(2) == (6_668_288, 10_000_000)
}

test "an empty book has one block of one symbol" {
  layout = Layout.new(0, 1024, 4096)
  expect layout.block_symbols == 1 and layout.block_count() == 1
  expect layout.span(0) == (0, 0)
}

test "padding is at most a symbol for each block" (
  size: BookSize,
  symbol: SymbolSize,
  most: SymbolCount,
) {
  layout = Layout.new(size, symbol, most)
  padding = layout.block_count() * layout.block_size() - size
  expect 0 <= padding <= layout.block_count() * symbol
}

test "each round has one packet for every block" (round: u32) {
  blocks = each(1, 2, 7)
  turns = List.filled_by(blocks, i => turn(u64(Int(round) * blocks + i), blocks))
  expect turns.all(it => it.round == round)
  expect turns.map(it => it.block).sorted() == List.filled_by(blocks, i => i)
}

test "a school that catches packets at a fixed interval hears of every block" {
  interval = each(2, 4, 8)
  heard = List.filled_by(400, i => turn(u64(i * interval), 4).block)
  for block in 0..4 { expect heard.count(it => it == block) >= 70 }
}
