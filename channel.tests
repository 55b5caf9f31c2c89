// Sends packets that hold their own numbers, and returns the numbers that are heard.
fn heard_of(count: Size, conditions: Conditions, seed: Int = 1) -> List<Int> {
  var channel = Channel.new(conditions, seed), heard = List<List<u8>>()
  for number in 0..count { heard.append(channel.carry(u32(number).le_bytes())) }
  heard.append(channel.drain())
  heard.map(bytes => Int(bytes.load_le32(0)))
}

fn up_to(count: Size) -> List<Int> { List.filled_by(count, i => i) }

test "a perfect channel delivers each packet at once" (packet: List<u8>) {
  var channel = Channel.new(Conditions {}, 1)
  expect channel.carry(packet) == [packet] and channel.drain() == []
}

test "a channel loses and duplicates packets at the rates that were asked for" {
  expect 6800 <= heard_of(10_000, Conditions { loss: 0.3 }).size <= 7200
  expect 11_800 <= heard_of(10_000, Conditions { duplication: 0.2 }).size <= 12_200
  expect heard_of(100, Conditions { loss: 1.0 }) == []
  expect heard_of(2, Conditions { duplication: 1.0 }) == [0, 0, 1, 1]
}

test "an outage loses a run of packets" {
  heard = heard_of(10_000, Conditions { outage: 0.01, outage_length: 50 })
  expect 6000 <= heard.size <= 7300
  for i in 1..heard.size { expect (heard[i] - heard[i - 1] - 1) % 50 == 0 }
}

test "damage changes exactly one byte" (packet: List<u8>, seed: Int) {
  var channel = Channel.new(Conditions { damage: 1.0 }, seed)
  expect channel.carry(packet) is [heard]
    and heard.size == packet.size
    and up_to(packet.size).count(i => heard[i] != packet[i]) == min(packet.size, 1)
}

test "delays reorder packets a little, and lose none" {
  heard = heard_of(1000, Conditions { max_delay: 20 })
  expect not heard.is_sorted() and heard.sorted() == up_to(1000)
  for position, number in heard { expect (position - number).abs() <= 20 }
}

test "a seed repeats a run, under any conditions" (conditions: Conditions, seed: Int) {
  expect heard_of(50, conditions, seed) == heard_of(50, conditions, seed)
}

test "different seeds lose different packets" {
  expect heard_of(100, Conditions { loss: 0.5 }, 1) != heard_of(100, Conditions { loss: 0.5 }, 2)
}

// The plain channel, in which every copy goes through one heap.
type PlainChannel {
  conditions: Conditions,
  rng: random.Rng,
  now: Int = 0,
  outage_end: Int = 0,
  in_flight: Heap<(Int, List<u8>)> = Heap(),
}

fn PlainChannel.carry(edit self, packet: [u8]) -> List<List<u8>> {
  if @now >= @outage_end and @rng.chance(@conditions.outage) {
    @outage_end = @now + @conditions.outage_length
  }

  if @now >= @outage_end and not @rng.chance(@conditions.loss) {
    @launch(packet)
    if @rng.chance(@conditions.duplication) { @launch(packet) }
  }

  @now += 1
  @arrivals(@now - 1)
}

fn PlainChannel.launch(edit self, packet: [u8]) {
  var bytes = copy packet
  if not bytes.is_empty() and @rng.chance(@conditions.damage) {
    at = @rng.below(bytes.size)
    bytes[at] ^= u8(@rng.between(1, 255))
  }

  @in_flight.push((@now + @rng.between(0, @conditions.max_delay), bytes), (a, b) => a.0 < b.0)
}

fn PlainChannel.arrivals(edit self, until: Int) -> List<List<u8>> {
  var heard = List<List<u8>>()
  while @in_flight.peek() is some(next) and next.0 <= until {
    (_, bytes) = @in_flight.pop((a, b) => a.0 < b.0) else panic("it was just seen")
    heard.push(bytes)
  }

  heard
}

fn expect_plain_run(conditions: Conditions, seed: Int, count: Size) {
  var channel = Channel.new(conditions, seed)
  var plain = PlainChannel { conditions, rng: random.new(seed) }
  for number in 0..count {
    packet = u32(number).le_bytes()
    expect channel.carry(packet[..number % 5]) == plain.carry(packet[..number % 5])
  }

  expect channel.drain() == plain.arrivals(Int.max_value())
}

test "a channel does what the plain one does, under any conditions" (
  conditions: Conditions,
  seed: Int,
) {
  expect_plain_run(conditions, seed, 50)
}

test "a channel does what the plain one does over a long run, with many copies due at once" {
  conditions = Conditions {
    loss: each(0.0, 0.3),
    outage: each(0.0, 0.002),
    duplication: each(0.0, 0.5),
    damage: each(0.0, 0.25),
    max_delay: each(0, 1, 50, 500),
  }

  expect_plain_run(conditions, 1, 2000)
}
