// Takes recordings of ten megabytes, sound and damaged, and times each call.

import fountain { Decoder, Encoder, Options, Outcome, packet_overhead }
import random

const size = 10_000_000

data CheckFailed { why: Text }

fn take_within(limit: Duration, title: Str, bytes: [u8], expected: Outcome) {
  var decoder = Decoder.new()
  start = Clock.monotonic()
  outcome = decoder.receive_recording(bytes)
  elapsed = Clock.monotonic() - start
  Console.print("{title}: {elapsed}")
  if outcome != expected { fail CheckFailed { why: "{title}: {outcome}" } }
  if elapsed > limit { fail CheckFailed { why: "{title}: too slow" } }
}

fn try_options(limit: Duration, title: Str, options: Options) {
  var rng = random.new(1)
  packet_size = options.symbol_size + packet_overhead
  count = size / packet_size

  // The book is just small enough for the recording to finish it.
  encoder = Encoder.new(rng.bytes(count * 9 / 10 * options.symbol_size), options)
  var bytes = List.filled_by(count, number => encoder.packet(u64(number))).flatten()
  take_within(limit, "{title}, sound", bytes, :finished)

  for at in 0..bytes.size by 2_000_000 { bytes[at] ^= 1 }
  take_within(limit, "{title}, with bad spots", bytes, :finished)
  for at in 3..bytes.size by 2 * packet_size { bytes[at] = ~bytes[at] }
  take_within(limit, "{title}, with wrong sizes", bytes, :kept)

  // No header here shows where a search for an earlier packet's true end could stop.
  var strangers = List.filled_by(count, number => encoder.packet(u64(number)))
  for edit stranger in strangers { stranger[12..20].copy_from(rng.bytes(8)) }
  take_within(limit, "{title}, with wrong fingerprints", strangers.flatten(), :damaged)

  for at in 0..bytes.size by 8 { bytes[at] ^= 2 }
  take_within(limit, "{title}, ruined", bytes, :damaged)
}

fn filled_with(pattern: [u8]) -> List<u8> {
  List.filled(size / pattern.size, copy pattern).flatten()
}

// A script is built without optimizing, and these take 4 to 25 times as long as in a real program.
fn main() {
  try_options(2s, "default options", Options {})
  try_options(2s, "the largest symbols", Options { symbol_size: 65_535 })
  try_options(3s, "16-byte symbols", Options { symbol_size: 16 })

  // These keep looking like the start of a long packet.
  long = concat(["F1", [255, 255]])
  take_within(5s, "lookalikes", filled_with(long), :damaged)
  take_within(15s, "tags", filled_with("F1"), :damaged)
  short = Encoder.new("", Options { symbol_size: 16 }).packet(0)
  take_within(5s, "lookalikes between packets", filled_with(long + short), :finished)
}
