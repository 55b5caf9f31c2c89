// Broadcasts a made-up ten-megabyte textbook to a dozen schools, each with its own bad reception.

import fountain { Decoder, Encoder }
import random
import unicode
import fountain/channel { Channel, Conditions }

const villages: List<(Text, Conditions)> = [
  ("Mast Hill", Conditions {}),
  ("Riverbend", Conditions { loss: 0.05 }),
  ("Two Wells", Conditions { loss: 0.2 }),
  ("Salt Flat", Conditions { loss: 0.5 }),
  ("Far Ridge", Conditions { loss: 0.8 }),
  ("Storm Pass", Conditions { outage: 0.002, outage_length: 300 }),
  ("Dim Hollow", Conditions { loss: 0.1, outage: 0.0002, outage_length: 4000 }),
  ("Iron Mine", Conditions { damage: 0.25 }),
  ("Echo Gorge", Conditions { loss: 0.2, duplication: 0.5 }),
  ("Long Relay", Conditions { loss: 0.1, max_delay: 2000 }),
  ("Reed Marsh", Conditions { loss: 0.3, damage: 0.05, max_delay: 50 }),
  (
    "Last Stop",
    Conditions { loss: 0.5, outage: 0.001, duplication: 0.2, damage: 0.1, max_delay: 500 },
  ),
]

type School {
  name: Text,
  radio: Channel,
  decoder: Decoder,
  sent: Int = 0,  // how many packets were broadcast while it listened
  damaged: Int = 0,
  not_needed: Int = 0,
  kept: Int = 0,
}

fn School.listen(edit self, packet: [u8]) {
  if @decoder.book() is not none { return }
  @sent += 1
  for bytes in @radio.carry(packet) {
    match @decoder.receive(bytes) {
      :kept | :finished => @kept += 1
      :not_needed => @not_needed += 1
      :damaged => @damaged += 1
      :other_book | :restarted => panic("there's one book, and the channel's damage always shows")
    }
  }
}

// Sends packets until every school has finished. A real transmitter can't know, and just goes on.
fn broadcast(encoder: Encoder) -> List<School> {
  var schools = List<School>(), number = u64(0)
  for seed, (name, conditions) in villages {
    schools.push(School { name, radio: Channel.new(conditions, seed), decoder: Decoder.new() })
  }

  while schools.any(school => school.decoder.book() is none) {
    packet = encoder.packet(number)
    for edit school in schools { school.listen(packet) }
    number += 1
  }

  schools
}

fn made_up_book(size: Size) -> List<u8> {
  subjects = ["The river", "A triangle", "Each seed", "The moon", "A fraction", "Our village"]
  verbs = ["divides", "follows", "measures", "feeds", "outweighs", "circles"]
  objects = ["the valley", "its shadow", "the harvest", "a straight line", "the rain", "ten goats"]
  var rng = random.new(2027), text = ""
  while text.size < size {
    text.add("{subjects[rng.below(6)]} {verbs[rng.below(6)]} {objects[rng.below(6)]}.\n")
  }

  text.truncate(size)
  text.into_bytes()
}

fn report(schools: [School], book: [u8]) -> Text {
  var rows: List<List<Text>> = [["school", "sent", "damaged", "not needed", "kept", "book"]]
  for school in schools {
    counts = [school.sent, school.damaged, school.not_needed, school.kept]
    verdict: Text = if school.decoder.book() == book { "identical" } else { "WRONG" }
    rows.push([school.name] + counts.map(count => count.with_commas()) + [verdict])
  }

  unicode.format_table(rows, [:left, :right, :right, :right, :right])
}

fn main() {
  book = made_up_book(10_000_000)
  start = Clock.monotonic()
  encoder = Encoder.new(book)
  schools = broadcast(encoder)
  elapsed = Clock.monotonic() - start

  Console.print(
    "{book.size.with_commas()} bytes, in {encoder.block_count()} blocks of {encoder.block_symbols().with_commas()} symbols\n"
  )
  Console.print(report(schools, book))
  Console.print(
    "Encoded, sent and rebuilt {schools.size} times in {elapsed.float_seconds().to_fixed(2)} s"
  )
}
