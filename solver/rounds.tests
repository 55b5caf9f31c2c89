test "Rounds says what a Set would, for rounds that are close together or far apart" (
  drawn: List<u64>,
) {
  spread = each(u64(100), 1000, u64.max_value())
  var rounds = Rounds.new(), plain = Set<u64>()
  for round in (drawn + drawn.reversed()).map(round => round % spread) {
    expect rounds.add(round) == not plain.has(round)
    plain.add(round)
  }
}
