test "Numbers gives back what was pushed, however far apart the numbers are" (drawn: List<u64>) {
  pushed = drawn + [u64.max_value(), 0, 1 << 63, 0, 0]
  var numbers = Numbers.new()
  for number in pushed { numbers.push(number) }
  expect numbers.list() == pushed
}

test "a stream with losses takes a byte for each packet" {
  var numbers = Numbers.new()
  for number in u64(0)..1000 { numbers.push(number * 10) }
  expect numbers.differences.size == 1000
}
