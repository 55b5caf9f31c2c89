// Recordings of sound packets, whose last one may be cut short.

import fountain { Decoder, Encoder, Options, Outcome, SymbolCount, SymbolSize }
import random
import ./helpers/books { fine_seeds, forged, seeds_book, water_book, wrong_packet }
import ./helpers/schools { needs, not_whole, recorded, school }

test "three recordings make a book" {
  water = Encoder.new(water_book())
  first = recorded(water, 0, 999)
  var decoder = Decoder.new()
  expect first.size == 1_056_000 and decoder.receive_recording(first) == :kept
  expect decoder.label() == water.label() and needs(decoder) == 1051
  expect decoder.save() == school(water, 0, 999).save()
  expect decoder.receive_recording(first) == :not_needed
  expect decoder.receive_recording(recorded(water, 1000, 2049)) == :kept and needs(decoder) == 1
  expect decoder.receive_recording(water.packet(2050)) == :finished
  expect decoder.book() == water_book().bytes
}

test "a recording can go on past the end of the book" {
  bytes = recorded(Encoder.new(water_book()), 0, 2999)
  var decoder = Decoder.new()
  expect decoder.receive_recording(bytes) == :finished and decoder.book() == water_book().bytes
  expect decoder.receive_recording(bytes) == :not_needed
}

test "a recording can have books with different sizes of symbol" {
  water = Encoder.new(water_book())
  seeds = fine_seeds()
  expect seeds.block_count() == 2 and seeds.block_symbols() == 5250
  bytes = List.filled_by(2051, n => seeds.packet(u64(n)) + water.packet(u64(n))).flatten()

  var for_water = Decoder.for_label(water.label()), for_any = Decoder.new()
  var for_neither = Decoder.for_label(Encoder.new(seeds_book()).label())
  expect for_water.receive_recording(bytes) == :finished
  expect for_any.receive_recording(bytes) == :kept
  expect for_any.label() == seeds.label() and needs(for_any) == 8449
  expect for_neither.receive_recording(bytes) == :other_book and needs(for_neither) == 2051
}

test "a last packet that's cut short isn't joined to the next recording" {
  bytes = recorded(Encoder.new(water_book()), 0, 999)
  var decoder = Decoder.new()
  expect decoder.receive_recording(bytes[..bytes.size - 1]) == :kept and needs(decoder) == 1052
  expect decoder.receive_recording(bytes[bytes.size - 1..]) == :damaged and needs(decoder) == 1052
}

test "a recording with no whole packet leaves a new decoder following nothing" {
  bytes = each(List<u8>(), copy "water".bytes, copy Encoder.new(water_book()).packet(0)[..1055])
  var decoder = Decoder.new()
  expect decoder.receive_recording(bytes) == :damaged and decoder.label() is none
}

test "a recording goes on after a restart" {
  water = Encoder.new(water_book())
  wrong = wrong_packet(water, 0)
  var short = Decoder.new(), long = Decoder.new()
  expect short.receive_recording(wrong + recorded(water, 1, 2060)) == :restarted
  expect short.label() == water.label() and needs(short) == 2041

  twice = concat([wrong, recorded(water, 1, 2050), recorded(water, 0, 2050)])
  expect long.receive_recording(twice) == :finished and long.book() == water_book().bytes
}

test "ten megabytes take three evenings' recordings" {
  var rng = random.new(1)
  book = rng.bytes(10_000_000)
  encoder = Encoder.new(book)
  expect encoder.block_count() == 2 and encoder.block_symbols() == 4883

  var saved: List<u8>? = none, answers = List<(Outcome, Size?)>()
  for evening in u64(0)..3 {
    var decoder = Decoder.new(), bytes = List<u8>()
    for number in evening * 6000..evening * 6000 + 6000 {
      if number % 10 > 2 { bytes.extend(encoder.packet(number)) }
    }

    if saved is some(last) { expect decoder.receive_save(last).is_whole }
    outcome = decoder.receive_recording(bytes)
    answers.push((outcome, needs(decoder)))
    expect decoder.book() == if evening == 2 { book[..] } else { none }
    saved = decoder.save()
  }

  expect answers == [(:kept, 5566), (:kept, 1366), (:finished, 0)]
}

test "two packets joined are still damaged when they're given as one" {
  var decoder = Decoder.new()
  expect decoder.receive(recorded(Encoder.new("Soil"), 0, 1)) == :damaged
}

test "any recordings leave a decoder as their packets would, one by one" (
  is_named: Bool,
  seed: u32,
) {
  var rng = random.new(seed)
  encoders = List.filled_by(3, _ => {
    symbol_size = SymbolSize(rng.between(1, 1 << rng.below(16)))
    book = rng.bytes(rng.below(12 * symbol_size))
    Encoder.new(book, Options { symbol_size, max_block_symbols: SymbolCount(rng.between(1, 12)) })
  })

  var taker = if is_named { Decoder.for_label(encoders[0].label()) } else { Decoder.new() }
  var listener = copy taker
  for _ in 0..8 {
    var packets = List.filled_by(rng.below(1 << rng.below(7)), _ => {
      sound = encoders[rng.below(3)].packet(u64(rng.below(40)))
      if rng.chance(0.05) { forged(sound, rng.bytes(sound.size - 32)) } else { sound }
    })

    if rng.chance(0.5) and edit packets.last() is some(last) { last.truncate(rng.below(last.size)) }
    answers = packets.map(heard => listener.receive(heard))
    expected = [Outcome.finished, :restarted, :kept, :not_needed, :other_book].first_where(
      outcome => answers.has(outcome)
    ) else :damaged
    expect taker.receive_recording(packets.flatten()) == expected
    expect taker.save() == listener.save() and taker.progress() == listener.progress()
  }
}

test "a save isn't taken for a recording, nor a recording for a save" {
  water = Encoder.new(water_book())
  var decoder = Decoder.new()
  expect decoder.receive_recording(school(water, 0, 9).save()) == :damaged
  expect decoder.label() is none
  expect decoder.receive_save(recorded(water, 0, 9)) == not_whole(:damaged)
  expect decoder.label() is none
}
