// Makes and takes saves of ten-megabyte books, whole and damaged, and times each call.

import fountain { Decoder, Encoder, Options, Outcome, Receipt }
import random

data CheckFailed { why: Text }

// One round of checks, in which each call has to keep to the time limit.
data Trial { title: Str, limit: Duration }

fn Trial.timed<T>(self, step: Str, work: fn() -> T) -> T {
  start = Clock.monotonic()
  answer = work()
  elapsed = Clock.monotonic() - start
  Console.print("{@title}, {step}: {elapsed}")
  if elapsed > @limit { fail CheckFailed { why: "{@title}, {step}: too slow" } }
  answer
}

fn Trial.give(self, step: Str, edit decoder: Decoder, bytes: [u8], expected: Receipt) {
  receipt = @timed(step, () => decoder.receive_save(bytes))
  if receipt != expected { fail CheckFailed { why: "{@title}, {step}: {receipt}" } }
}

fn Trial.give_to_new(self, step: Str, bytes: [u8], expected: Receipt) {
  var decoder = Decoder.new()
  @give(step, edit decoder, bytes, expected)
}

fn whole(outcome: Outcome) -> Receipt { Receipt { outcome, is_whole: true } }
fn not_whole(outcome: Outcome) -> Receipt { Receipt { outcome, is_whole: false } }

fn Trial.run(self, options: Options) {
  var rng = random.new(1)
  book = rng.bytes(10_000_000)
  encoder = Encoder.new(book, options)

  // The school stops one packet short, and its neighbor hears just that one. It asks how far there
  // is to go after every packet.
  var scout = Decoder.new(), last = u64(0)
  while scout.receive(encoder.packet(last)) != :finished {
    if scout.progress()?.needed_packets == 0 { fail CheckFailed { why: "{@title}: needs none" } }
    last += 1
  }

  var school = Decoder.new(), neighbor = Decoder.new()
  for number in 0..last { _ = school.receive(encoder.packet(number)) }
  _ = neighbor.receive(encoder.packet(last))

  saved = @timed("saving", () => school.save())
  @give_to_new("going on", saved, whole(:kept))
  @give("its own again", edit school, saved, whole(:not_needed))
  @give("pooling", edit neighbor, saved, whole(:finished))
  finished = @timed("saving the book", () => neighbor.save())
  @give("taking the book", edit school, finished, whole(:finished))
  if school.book() != book { fail CheckFailed { why: "{@title}: the book is wrong" } }

  var damaged = copy saved
  for at in 0..damaged.size by 500_000 { damaged[at] ^= 1 }
  @give_to_new("with bad spots", damaged, not_whole(:kept))
  for at in 0..damaged.size by 8 { damaged[at] ^= 2 }
  @give_to_new("ruined", damaged, not_whole(:damaged))
}

// A script is built without optimizing, and its solver runs 10 to 25 times slower than a real
// program's. In one of those, no call here takes over 0.2 s.
fn main() {
  Trial { title: "default options", limit: 2s }.run(Options {})
  Trial { title: "the largest symbols", limit: 2s }.run(Options { symbol_size: 65_535 })
  Trial { title: "the smallest blocks", limit: 25s }.run(Options { max_block_symbols: 1 })
  Trial { title: "the largest block", limit: 10s }.run(Options {
    symbol_size: 153,
    max_block_symbols: 65_535,
  })

  // Every fourth byte here looks like the start of a packet with the largest symbols.
  lookalikes = List.filled(2_500_000, concat(["F1", [255, 255]])).flatten()
  Trial { title: "lookalikes", limit: 2s }.give_to_new("searching", lookalikes, not_whole(:damaged))
}
