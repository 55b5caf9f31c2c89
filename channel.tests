// Sends packets that hold their own numbers, and returns the numbers that are heard.
fn heard_of(count: Size, conditions: Conditions, seed: Int = 1) -> List<Int> {
  var channel = Channel.new(conditions, seed), heard = List<List<u8>>()
  for number in 0..count { heard.append(channel.carry(u32(number).le_bytes())) }
  heard.append(channel.drain())
  heard.map(bytes => Int(bytes.load_le32(0)))
}

fn up_to(count: Size) -> List<Int> { List.filled_by(count, i => i) }

test "a perfect channel delivers each packet at once" (packet: List<u8>) {
  var channel = Channel.new(Conditions {}, 1)
  expect channel.carry(packet) == [packet] and channel.drain() == []
}

test "it loses and duplicates packets at the rates that were asked for" {
  expect 6800 <= heard_of(10_000, Conditions { loss: 0.3 }).size <= 7200
  expect 11_800 <= heard_of(10_000, Conditions { duplication: 0.2 }).size <= 12_200
  expect heard_of(100, Conditions { loss: 1.0 }) == []
  expect heard_of(2, Conditions { duplication: 1.0 }) == [0, 0, 1, 1]
}

test "an outage loses a run of packets" {
  heard = heard_of(10_000, Conditions { outage: 0.01, outage_length: 50 })
  expect 6000 <= heard.size <= 7300
  for i in 1..heard.size { expect (heard[i] - heard[i - 1] - 1) % 50 == 0 }
}

test "damage changes exactly one byte" (packet: List<u8>, seed: Int) {
  var channel = Channel.new(Conditions { damage: 1.0 }, seed)
  expect channel.carry(packet) is [heard]
    and heard.size == packet.size
    and up_to(packet.size).count(i => heard[i] != packet[i]) == min(packet.size, 1)
}

test "delays reorder packets a little, and lose none" {
  heard = heard_of(1000, Conditions { max_delay: 20 })
  expect not heard.is_sorted() and heard.sorted() == up_to(1000)
  for position, number in heard { expect (position - number).abs() <= 20 }
}

test "a seed repeats a run, under any conditions" (conditions: Conditions, seed: Int) {
  expect heard_of(50, conditions, seed) == heard_of(50, conditions, seed)
}

test "different seeds lose different packets" {
  expect heard_of(100, Conditions { loss: 0.5 }, 1) != heard_of(100, Conditions { loss: 0.5 }, 2)
}
