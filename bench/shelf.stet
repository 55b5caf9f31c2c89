// The load that the package is tuned on: a shelf of ten books, each broadcast to a dozen schools
// that listen at the same time.
//
//     stet build bench/shelf.stet -o tmp/shelf && tmp/shelf
//
// What it prints depends only on the package's answers, so two builds can be compared by it. The
// time goes to standard error.

import fountain { Decoder, Encoder, Options }
import random
import fountain/channel { Channel, Conditions }

const book_size = 10_000_000

const receptions: List<Conditions> = [
  Conditions {},
  Conditions { loss: 0.05 },
  Conditions { loss: 0.2 },
  Conditions { loss: 0.5 },
  Conditions { loss: 0.8 },
  Conditions { outage: 0.002, outage_length: 300 },
  Conditions { loss: 0.1, outage: 0.0002, outage_length: 4000 },
  Conditions { damage: 0.25 },
  Conditions { loss: 0.2, duplication: 0.5 },
  Conditions { loss: 0.1, max_delay: 2000 },
  Conditions { loss: 0.3, damage: 0.05, max_delay: 50 },
  Conditions { loss: 0.5, outage: 0.001, duplication: 0.2, damage: 0.1, max_delay: 500 },
]

data WrongBook { book: Int }

type School {
  radio: Channel,
  decoder: Decoder = Decoder.new(),
  sent: Int = 0,  // how many packets were broadcast while it listened
  kept: Int = 0,
}

fn School.listen(edit self, packet: [u8]) {
  if @decoder.book() is not none { return }
  @sent += 1
  for bytes in @radio.carry(packet) {
    if @decoder.receive(bytes) is :kept | :finished { @kept += 1 }
  }
}

// Sends packets until every school has finished.
fn broadcast(encoder: Encoder, first_seed: Int) -> List<School> {
  var schools = List<School>(), number = u64(0)
  for i, conditions in receptions {
    schools.push(School { radio: Channel.new(conditions, first_seed + i) })
  }

  while schools.any(school => school.decoder.book() is none) {
    packet = encoder.packet(number)
    for edit school in schools { school.listen(packet) }
    number += 1
  }

  schools
}

fn main() {
  start = Clock.monotonic()
  for number in 0..10 {
    var rng = random.new(number)
    book = rng.bytes(book_size)
    options = if number % 5 == 4 { Options { symbol_size: 200 } } else { Options {} }
    schools = broadcast(Encoder.new(book, options), number * receptions.size)
    if schools.any(school => school.decoder.book() != book) { fail WrongBook { book: number } }
    Console.print("book {number}: {schools.map(school => (school.sent, school.kept))}")
  }

  Log.line("{Clock.monotonic() - start}")
}
