// The packets that a block has kept, while it waits to be peeled.

import leb128

// A packet's round, and which of the decoder's stored payloads is its own.
pub data Caught { round: u64, slot: Size }

// Each is kept as its difference from the one before, which usually takes two bytes and not 16.
pub type Catches {
  pub readonly count: Size = 0,
  differences: List<u8> = [],
  last: Caught = origin,
  pub readonly pushed: ProofOnly<List<Caught>> = proof_only([]),
}
  claim @count == @pushed.size and @last == previous(@pushed, @count)
  claim every i in 0..@count { previous(@pushed, i).slot <= @pushed[i].slot }
  claim @differences == encoded(@pushed, @count)

const origin = Caught { round: 0, slot: 0 }

pub fn Catches.new() -> Catches {
  claim result.pushed == []

  Catches {}
}

// Payloads are stored in the order they come, so slots never go down.
pub inline fn Catches.push(edit self, caught: Caught) {
  require caught.slot >= @last.slot, @count < 1 << 32

  claim never panics
  claim @pushed == old @pushed + [caught]

  leb128.put(edit @differences, round_gap(@last.round, caught.round))
  leb128.put(edit @differences, u64(caught.slot - @last.slot))
  @last = caught
  @count += 1
  @pushed = proof_only(@pushed + [caught])
}

pub fn Catches.list(self) -> List<Caught> {
  claim never panics
  claim result == @pushed

  var list = List<Caught>(), caught = origin, at = 0
  list.reserve_exact(@count)
  for i in 0..@count {
    invariant list == @pushed[..i]
      and caught == previous(@pushed, i)
      and at == encoded(@pushed, i).size

    spec gaps = gaps_before(@pushed, i)
    proof gaps_are_stored(@pushed, i)
    rounds = read_gap(@differences, edit at, proof_only(gaps.0))
    slots = read_gap(@differences, edit at, proof_only(gaps.1))
    caught = Caught { round: round_after(caught.round, rounds), slot: caught.slot + Int(slots) }
    prove caught == @pushed[i]
    list.push(caught)
  }

  list
}

inline fn round_gap(from: u64, to: u64) -> u64 {
  claim round_after(from, result) == to

  leb128.zigzag(Int.wrap(to -% from))
}

inline fn round_after(from: u64, gap: u64) -> u64 { from +% u64.wrap(leb128.from_zigzag(gap)) }

inline fn read_gap(bytes: [u8], edit at: Int, written: ProofOnly<u64>) -> u64 {
  proved require is_at(bytes, at, leb128.encoding(Int(written)))

  claim never panics
  claim result == written and at == old at + leb128.encoding(Int(written)).size

  leb128.read(bytes, edit at) else panic("push wrote it")
}

spec fn previous(list: [Caught], i: Int) -> Caught { list.get(i - 1) else origin }

spec fn gaps_before(list: [Caught], i: Int) -> (u64, u64) {
  require 0 <= i < list.size

  from = previous(list, i)
  (round_gap(from.round, list[i].round), u64(max(list[i].slot - from.slot, 0)))
}

spec fn encoded(list: [Caught], end: Int) -> [u8] {
  require 0 <= end <= list.size

  if end == 0 { return [] }
  (rounds, slots) = gaps_before(list, end - 1)
  encoded(list, end - 1) + leb128.encoding(Int(rounds)) + leb128.encoding(Int(slots))
}

spec fn is_at(bytes: [u8], at: Int, part: [u8]) -> Bool {
  0 <= at <= bytes.size - part.size and bytes[at..at + part.size] == part
}

proof fn encoding_grows(list: [Caught], short: Int, long: Int) {
  require 0 <= short <= long <= list.size
  decreases long

  claim is_at(encoded(list, long), 0, encoded(list, short))

  if short < long { encoding_grows(list, short, long - 1) }
}

proof fn gaps_are_stored(list: [Caught], i: Int) {
  spec rounds = leb128.encoding(Int(gaps_before(list, i).0))
  spec slots = leb128.encoding(Int(gaps_before(list, i).1))

  require 0 <= i < list.size

  claim is_at(encoded(list, list.size), encoded(list, i).size, rounds)
  claim is_at(encoded(list, list.size), encoded(list, i).size + rounds.size, slots)

  encoding_grows(list, i + 1, list.size)
}
