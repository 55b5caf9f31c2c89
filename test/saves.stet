// Makes and takes saves of ten-megabyte books, whole and damaged, and times each call.

import fountain { Decoder, Encoder, Options, Outcome, Receipt }
import random
import ./trial { CheckFailed, Trial }

fn give(trial: Trial, step: Str, edit decoder: Decoder, bytes: [u8], expected: Receipt) {
  trial.check(step, expected, () => decoder.receive_save(bytes))
}

fn give_to_new(trial: Trial, step: Str, bytes: [u8], expected: Receipt) {
  var decoder = Decoder.new()
  give(trial, step, edit decoder, bytes, expected)
}

fn whole(outcome: Outcome) -> Receipt { Receipt { outcome, is_whole: true } }
fn not_whole(outcome: Outcome) -> Receipt { Receipt { outcome, is_whole: false } }

fn try_options(trial: Trial, options: Options) {
  var rng = random.new(1)
  book = rng.bytes(10_000_000)
  encoder = Encoder.new(book, options)

  // The school stops one packet short, and its neighbor hears just that one. It asks how far there
  // is to go after every packet.
  var scout = Decoder.new(), last = u64(0)
  while scout.receive(encoder.packet(last)) != :finished {
    if scout.progress()?.needed_packets == 0 {
      fail CheckFailed { why: "{trial.title}: needs none" }
    }

    last += 1
  }

  var school = Decoder.new(), neighbor = Decoder.new()
  for number in 0..last { _ = school.receive(encoder.packet(number)) }
  _ = neighbor.receive(encoder.packet(last))

  saved = trial.timed("saving", () => school.save())
  give_to_new(trial, "going on", saved, whole(:kept))
  give(trial, "its own again", edit school, saved, whole(:not_needed))
  give(trial, "pooling", edit neighbor, saved, whole(:finished))
  finished = trial.timed("saving the book", () => neighbor.save())
  give(trial, "taking the book", edit school, finished, whole(:finished))
  if school.book() != book { fail CheckFailed { why: "{trial.title}: the book is wrong" } }

  var damaged = copy saved
  for at in 0..damaged.size by 500_000 { damaged[at] ^= 1 }
  give_to_new(trial, "with bad spots", damaged, not_whole(:kept))
  for at in 0..damaged.size by 8 { damaged[at] ^= 2 }
  give_to_new(trial, "ruined", damaged, not_whole(:damaged))
}

// A script is built without optimizing, and its solver runs 10 to 25 times slower than a real
// program's. In one of those, no call here takes over 0.2 s.
fn main() {
  try_options(Trial { title: "default options", limit: 2s }, Options {})
  try_options(Trial { title: "the largest symbols", limit: 2s }, Options { symbol_size: 65_535 })
  try_options(Trial { title: "the smallest blocks", limit: 25s }, Options { max_block_symbols: 1 })
  try_options(
    Trial { title: "the largest block", limit: 10s },
    Options { symbol_size: 153, max_block_symbols: 65_535 },
  )

  // Every fourth byte here looks like the start of a packet with the largest symbols.
  lookalikes = List.filled(2_500_000, concat(["F1", [255, 255]])).flatten()
  give_to_new(
    Trial { title: "lookalikes", limit: 2s },
    "searching",
    lookalikes,
    not_whole(:damaged),
  )
}
