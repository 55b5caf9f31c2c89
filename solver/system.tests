import ./dependence { trace_width }

// The assembly's tests rely on this, to compare a system of several stripes with plain elimination.
test "500 heavy packets leave more inactive columns than one stripe has bits for" {
  code = Code.new(500)
  var catches = Catches.new(), round = u64(0)
  while catches.count < 500 {
    if code.packet(round).degree >= 6 { catches.push(Caught { round, slot: catches.count }) }
    round += 1
  }

  expect System.new(Precode.new(code), catches).sparse.inactive.size > trace_width * 8
}
