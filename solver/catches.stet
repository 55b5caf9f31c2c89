// The packets that a block has kept, while it waits to be peeled.

import leb128

// A packet's round, and which of the decoder's stored payloads is its own.
pub data Caught { round: u64, slot: Size }

// Each is kept as its difference from the one before, which usually takes two bytes and not 16.
pub type Catches {
  pub readonly count: Size = 0,
  differences: List<u8> = [],
  last: Caught = Caught { round: 0, slot: 0 },
}

pub fn Catches.new() -> Catches { Catches {} }

// Payloads are stored in the order they come, so slots never go down.
pub inline fn Catches.push(edit self, caught: Caught) {
  require caught.slot >= @last.slot

  leb128.put_zigzag(edit @differences, Int.wrap(caught.round -% @last.round))
  leb128.put(edit @differences, u64(caught.slot - @last.slot))
  @last = caught
  @count += 1
}

pub inline fn Catches.map<T>(self, convert: fn(Caught) -> T) -> List<T> {
  var caught = Caught { round: 0, slot: 0 }, at = 0
  List.filled_by(@count, _ => {
    rounds = leb128.read(@differences, edit at) else panic("push wrote it")
    slots = leb128.read(@differences, edit at) else panic("push wrote it")
    caught = Caught {
      round: caught.round +% u64.wrap(leb128.from_zigzag(rounds)),
      slot: caught.slot + Int(slots),
    }

    convert(caught)
  })
}
