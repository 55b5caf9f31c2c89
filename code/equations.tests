import ../tests/helpers/plain

fn columns_of(code: Code, round: u64) -> List<u32> {
  var room = [u32(0); max_packet_columns]
  count = code.packet_columns(round, edit room)
  room[..count]
}

test "a packet's columns are those of the plain version" (count: SymbolCount, first: u32) {
  // Small blocks draw the same column twice far more often.
  code = Code.new(each(count, count % 40 + 1))
  for round in u64(first)..u64(first) + 100 {
    expect columns_of(code, round) == plain.packet_columns(code, round)
  }
}

test "a packet has a few different columns, two of them dense" (count: SymbolCount, round: u64) {
  code = Code.new(count)
  columns = columns_of(code, round)
  expect 3 <= columns.size <= 34 and Set.of(columns).size == columns.size
  expect columns.all(column => column < code.column_count())
  expect columns.count(column => column >= code.first_dense()) == 2
}

test "degrees follow the soliton distribution" {
  code = Code.new(5000)
  degrees = List.filled_by(20_000, round => columns_of(code, u64(round)).size - 2)

  // Each count may be four standard deviations from its mean.
  for (degree, mean) in [(1, 156), (2, 9922), (3, 3307), (4, 1654), (10, 220), (32, 640)] {
    expect (degrees.count(it => it == degree) - mean).abs() <= 4 * mean.isqrt()
  }
}

test "a column's two dense taps differ" (column: u32) {
  [first, second] = dense_taps(column)
  expect first != second and first < dense_count and second < dense_count
}
