// Rebuilds books at full size: the spec's, and those at the limits of the options.

import fountain { Decoder, Encoder, Options }
import random
import fountain/channel { Channel, Conditions }
import ./trial { CheckFailed }

// Each school must end with the book, having heard at most 3% more packets than it has symbols.
fn broadcast(title: Str, size: Size, options: Options, schools: Size) {
  var rng = random.new(size)
  book = rng.bytes(size)
  start = Clock.monotonic()
  encoder = Encoder.new(book, options)
  symbols = encoder.block_count() * encoder.block_symbols()
  var most_heard = 0
  for school in 0..schools {
    conditions = Conditions { loss: 0.1 + 0.04 * F64(school), damage: 0.01, max_delay: 10 }
    var radio = Channel.new(conditions, school), decoder = Decoder.new()

    // Each school tunes in at a different time.
    var number = rng.next() / 2, heard = 0
    while decoder.book() is none {
      for bytes in radio.carry(encoder.packet(number)) {
        if decoder.receive(bytes) != :damaged { heard += 1 }
      }

      number += 1
      if heard > symbols * 103 / 100 { fail CheckFailed { why: "{title}: {heard} weren't enough" } }
    }

    if decoder.book() != book { fail CheckFailed { why: "{title}: the book is wrong" } }
    most_heard = max(most_heard, heard)
  }

  elapsed = Clock.monotonic() - start
  Console.print("{title}: {symbols} symbols, at most {most_heard} packets, {elapsed}")

  // A script is built without optimizing, and runs about ten times slower than a real program.
  if elapsed > 40s { fail CheckFailed { why: "{title}: too slow" } }
}

fn main() {
  broadcast("a dozen schools", 10_000_000, Options {}, 12)
  broadcast("the largest block", 65_535 * 1024, Options { max_block_symbols: 65_535 }, 1)
  broadcast("the largest symbols", 65_535 * 1000, Options { symbol_size: 65_535 }, 1)
  broadcast("the smallest symbols", 500_000, Options { symbol_size: 1 }, 1)
}
