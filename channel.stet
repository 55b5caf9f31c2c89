// A simulated one-way channel, from a transmitter to one school. The same seed and conditions
// always treat a stream in the same way.

pub module

import random

pub type Chance = F64 where 0.0 <= it <= 1.0

// The defaults make a perfect channel. Time is counted in packets sent.
pub data Conditions {
  loss: Chance = 0.0,         // that a packet is lost
  outage: Chance = 0.0,       // that an outage starts with a packet
  outage_length: Size = 100,  // how many packets in a row an outage loses
  duplication: Chance = 0.0,  // that a packet which gets through arrives twice
  damage: Chance = 0.0,       // that a copy arrives with one of its bytes changed
  max_delay: Size = 0,        // each copy is late by up to this many packets, which reorders them
}

pub type Channel {
  conditions: Conditions,
  rng: random.Rng,
  now: Int = 0,
  outage_end: Int = 0,
  in_flight: Heap<InFlight> = Heap(),
}

type InFlight { due: Int, bytes: List<u8> }

pub fn Channel.new(conditions: Conditions, seed: Int) -> Channel {
  Channel { conditions, rng: random.new(seed) }
}

// Sends a packet, and returns what the school hears in that moment, which may be late packets.
pub fn Channel.carry(edit self, packet: [u8]) -> List<List<u8>> {
  if @now >= @outage_end and @rng.chance(@conditions.outage) {
    @outage_end = @now + @conditions.outage_length
  }

  is_through = @now >= @outage_end and not @rng.chance(@conditions.loss)
  @now += 1

  // With no delay, nothing is ever in flight, and the heap can be left out.
  if @conditions.max_delay == 0 {
    if not is_through { return [] }
    first = @launch(packet)
    if not @rng.chance(@conditions.duplication) { return [take first.bytes] }
    second = @launch(packet)
    return [take first.bytes, take second.bytes]
  }

  if is_through {
    @in_flight.push(@launch(packet), is_sooner)
    if @rng.chance(@conditions.duplication) { @in_flight.push(@launch(packet), is_sooner) }
  }

  @arrivals(@now)
}

// Returns the packets that are still on their way, as when a broadcast ends.
pub fn Channel.drain(edit self) -> List<List<u8>> { @arrivals(Int.max_value()) }

inline fn Channel.launch(edit self, packet: [u8]) -> InFlight {
  var bytes = copy packet
  if not bytes.is_empty() and @rng.chance(@conditions.damage) {
    at = @rng.below(bytes.size)
    bytes[at] ^= u8(@rng.between(1, 255))
  }

  InFlight { due: @now + @rng.between(0, @conditions.max_delay), bytes }
}

fn Channel.arrivals(edit self, until: Int) -> List<List<u8>> {
  var heard = List<List<u8>>()
  while @in_flight.peek() is some(next) and next.due <= until {
    arrived = @in_flight.pop(is_sooner) else panic("it was just seen")
    heard.push(take arrived.bytes)
  }

  heard
}

fn is_sooner(a: InFlight, b: InFlight) -> Bool { a.due < b.due }
