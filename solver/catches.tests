test "Catches gives back what was pushed, however far apart the rounds are" (
  drawn: List<(u64, u32)>,
) {
  var catches = Catches.new(), pushed = List<Caught>(), slot: Size = 0
  for (round, gap) in drawn {
    slot += gap
    catches.push(Caught { round, slot })
    pushed.push(Caught { round, slot })
  }

  expect catches.count == pushed.size and catches.list() == pushed
}
