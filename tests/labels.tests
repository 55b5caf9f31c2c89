// Labels, as a station and a school use them.

import fountain { Decoder, Encoder, Options, label_of }

// With the default options, each of these books is one block of 2,051 symbols.
fn water_book() -> Text { "Water runs downhill. ".repeat(100_000) }
fn seeds_book() -> Text { "Seeds need sunlight. ".repeat(100_000) }

const small = Options { symbol_size: 4, max_block_symbols: 10 }

test "a decoder without a label takes that of the first book that it hears" {
  water = Encoder.new(water_book())
  seeds = Encoder.new(seeds_book())
  var decoder = Decoder.new()
  expect decoder.receive([]) == :damaged
  expect decoder.label() is none and decoder.progress() is none
  expect decoder.receive(seeds.packet(0)) == :kept and decoder.label() == seeds.label()
  expect decoder.receive(water.packet(0)) == :other_book and decoder.label() == seeds.label()
}

test "a sound packet has its encoder's label, and a damaged one has none" {
  water = Encoder.new(water_book())
  first = water.packet(0)
  expect label_of(first) == water.label()
  expect label_of(water.packet(u64.max_value())) == water.label()
  expect label_of(first[..first.size - 1]) is none and label_of([]) is none
  for at in 0..first.size {
    var bytes = copy first
    bytes[at] ^= 0x10
    expect label_of(bytes) is none
  }
}

test "two broadcasts share a label exactly when a decoder counts them as the same book" {
  var encoders = List<Encoder>()
  for book in ["", "\0", "A short textbook", "A short notebook"] {
    for options in [
      small,
      Options { ..small, symbol_size: 5 },
      Options { ..small, max_block_symbols: 2 },
      Options { ..small, max_block_symbols: 3 },
    ] {
      encoders.push(Encoder.new(book, options))
    }
  }

  for first in encoders {
    for second in encoders {
      var decoder = Decoder.new()
      _ = decoder.receive(first.packet(0))
      expect (decoder.receive(second.packet(1)) == :other_book) == (first.label() != second.label())
    }
  }
}

// A timetable may be printed by another version than the one that reads it.
test "a label stays the same from one version to the next" {
  expect Encoder.new("A short textbook", small).label()
    == "4631-0400-0400-1000-0000-0000-88ce-bbb6-2f0d-96e2-674f-b511"
}
