// The numbers of the packets that an assembly has kept, which only a save needs.

import leb128

// Each is kept as its difference from the one before, which usually takes one byte and not eight.
pub type Numbers { differences: List<u8> = [], last: u64 = 0 }

pub fn Numbers.new() -> Numbers { Numbers {} }

pub inline fn Numbers.push(edit self, number: u64) {
  leb128.put_zigzag(edit @differences, Int.wrap(number -% @last))
  @last = number
}

// Returns them in the order they were pushed.
pub fn Numbers.list(self) -> List<u64> {
  var list = List<u64>(), number = u64(0), at = 0
  while leb128.read(@differences, edit at) is some(difference) {
    number = number +% u64.wrap(leb128.from_zigzag(difference))
    list.push(number)
  }

  list
}
