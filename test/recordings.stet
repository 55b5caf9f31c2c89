// Takes recordings of ten megabytes, sound and damaged, and times each call.

import fountain { Decoder, Encoder, Options, Outcome, packet_overhead }
import random
import ./trial { Trial }

const size = 10_000_000

fn give_to_new(trial: Trial, step: Str, bytes: [u8], expected: Outcome) {
  var decoder = Decoder.new()
  trial.check(step, expected, () => decoder.receive_recording(bytes))
}

fn try_options(trial: Trial, options: Options) {
  var rng = random.new(1)
  packet_size = options.symbol_size + packet_overhead
  count = size / packet_size

  // The book is just small enough for the recording to finish it.
  encoder = Encoder.new(rng.bytes(count * 9 / 10 * options.symbol_size), options)
  var bytes = List.filled_by(count, number => encoder.packet(u64(number))).flatten()
  give_to_new(trial, "sound", bytes, :finished)

  for at in 0..bytes.size by 2_000_000 { bytes[at] ^= 1 }
  give_to_new(trial, "with bad spots", bytes, :finished)
  for at in 3..bytes.size by 2 * packet_size { bytes[at] = ~bytes[at] }
  give_to_new(trial, "with wrong sizes", bytes, :kept)

  // No header here shows where a search for an earlier packet's true end could stop.
  var strangers = List.filled_by(count, number => encoder.packet(u64(number)))
  for edit stranger in strangers { stranger[12..20].copy_from(rng.bytes(8)) }
  give_to_new(trial, "with wrong fingerprints", strangers.flatten(), :damaged)

  for at in 0..bytes.size by 8 { bytes[at] ^= 2 }
  give_to_new(trial, "ruined", bytes, :damaged)
}

fn filled_with(pattern: [u8]) -> List<u8> {
  List.filled(size / pattern.size, copy pattern).flatten()
}

// A script is built without optimizing, and these take 4 to 25 times as long as in a real program.
fn main() {
  try_options(Trial { title: "default options", limit: 2s }, Options {})
  try_options(Trial { title: "the largest symbols", limit: 2s }, Options { symbol_size: 65_535 })
  try_options(Trial { title: "16-byte symbols", limit: 3s }, Options { symbol_size: 16 })

  // These keep looking like the start of a long packet.
  long = concat(["F1", [255, 255]])
  short = Encoder.new("", Options { symbol_size: 16 }).packet(0)
  lookalikes = Trial { title: "lookalikes", limit: 5s }
  give_to_new(lookalikes, "alone", filled_with(long), :damaged)
  give_to_new(lookalikes, "between packets", filled_with(long + short), :finished)
  give_to_new(Trial { title: "tags", limit: 15s }, "alone", filled_with("F1"), :damaged)
}
