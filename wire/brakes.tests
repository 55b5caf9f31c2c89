test "a failed search stops others until a sound packet ends a longest packet's size further on" {
  var brakes = Brakes.new()
  expect brakes.allow_search()
  brakes.note_failure(10)
  brakes.note_sound_packet(10 + 65_566)
  expect not brakes.allow_search()
  brakes.note_sound_packet(10 + 65_567)
  expect brakes.allow_search()
}

test "the allowance for overshooting is 16 longest packets, and a byte for each that's read" {
  var brakes = Brakes.new()
  expect brakes.allowance(0) == 16 * 65_567
  brakes.note_overshoot(100, 16 * 65_567 + 100)
  expect brakes.allowance(100) == 0 and brakes.allowance(150) == 50
}
