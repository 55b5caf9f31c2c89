// Labels, as a station and a school use them.

import fountain { Decoder, Encoder, InvalidLabel, Options, Progress, label_of }
import fountain/channel { Channel, Conditions }
import ./helpers/books {
  seeds_book, short_seeds, short_water, short_water_book, small, water_book, wrong_packet,
}
import ./helpers/packets { made_up_packet }
import ./helpers/typing
import ../wire/layout { Layout }
import ../wire/packet { Broadcast }

test "a decoder without a label takes that of the first book that it hears" {
  water = Encoder.new(water_book())
  seeds = Encoder.new(seeds_book())
  var decoder = Decoder.new()
  expect decoder.receive([]) == :damaged
  expect decoder.label() is none and decoder.progress() is none
  expect decoder.receive(seeds.packet(0)) == :kept and decoder.label() == seeds.label()
  expect decoder.receive(water.packet(0)) == :other_book and decoder.label() == seeds.label()
}

test "a sound packet has its encoder's label, and a damaged one has none" {
  water = Encoder.new(water_book())
  first = water.packet(0)
  expect label_of(first) == water.label()
  expect label_of(water.packet(u64.max_value())) == water.label()
  expect label_of(first[..first.size - 1]) is none and label_of([]) is none
  for at in 0..first.size {
    var bytes = copy first
    bytes[at] ^= 0x10
    expect label_of(bytes) is none
  }
}

test "two broadcasts share a label exactly when a decoder counts them as the same book" {
  var encoders = List<Encoder>()
  for book in ["", "\0", "A short textbook", "A short notebook"] {
    for options in [
      small,
      Options { ..small, symbol_size: 5 },
      Options { ..small, max_block_symbols: 2 },
      Options { ..small, max_block_symbols: 3 },
    ] {
      encoders.push(Encoder.new(book, options))
    }
  }

  for first in encoders {
    for second in encoders {
      var decoder = Decoder.new()
      _ = decoder.receive(first.packet(0))
      expect (decoder.receive(second.packet(1)) == :other_book) == (first.label() != second.label())
    }
  }
}

// A timetable may be printed by another version than the one that reads it.
test "a label stays the same from one version to the next" {
  expect Encoder.new("A short textbook", small).label()
    == "4631-0400-0400-1000-0000-0000-88ce-bbb6-2f0d-96e2-674f-b511"
}

fn none_of(block_count: Size, needed_packets: Size) -> Progress {
  Progress { decoded_blocks: 0, block_count, needed_packets }
}

test "a decoder waits for the book that it names, in capitals or small letters" {
  water = Encoder.new(water_book())
  label = water.label()
  var decoder = Decoder.for_label(each(label, label.upper_ascii(), label.lower_ascii()))
  expect decoder.progress() == none_of(1, 2051) and decoder.label() == label
  expect decoder.receive(Encoder.new(seeds_book()).packet(0)) == :other_book
  for number in u64(0)..2050 { expect decoder.receive(water.packet(number)) == :kept }
  expect decoder.receive(water.packet(2050)) == :finished
  expect decoder.book() == water_book().bytes and decoder.label() == label
}

test "another book's packets are turned away before, between and after its own" {
  water = Encoder.new(water_book())
  seeds = Encoder.new(seeds_book())
  var decoder = Decoder.for_label(water.label())
  for number in u64(0)..2100 {
    expect decoder.receive(seeds.packet(number)) == :other_book
    expect (decoder.receive(water.packet(number)) == :finished) == (number == 2050)
  }

  expect decoder.book() == water_book().bytes
}

test "a label names the way that a book is cut, and not the options that led to it" {
  book = water_book()
  water = Encoder.new(book)
  expect Encoder.new(book, Options { max_block_symbols: 4000 }).label() == water.label()

  in_three = Encoder.new(book, Options { max_block_symbols: 1000 }).label()
  expect in_three != water.label()
  var decoder = Decoder.for_label(in_three)
  expect decoder.progress() == none_of(3, 2052)
  expect decoder.receive(water.packet(0)) == :other_book
}

test "text that isn't a label is refused" {
  label = Encoder.new(water_book()).label()
  others: List<Text> = [
    "",
    "water",
    "a".repeat(1_000_000),
    "{label} ",
    "é{label[1..]}",
    label.replace("-", ""),
  ]

  // These have as many bytes as a label.
  lookalikes = ["é{label[2..]}", label.replace("-", " ")]
  for text in others + lookalikes + typing.slips(label) + typing.slips(label.upper_ascii()) {
    expect Decoder.for_label(text) fails InvalidLabel {}
  }
}

test "a label for the largest book, in the most blocks, makes a decoder at once" {
  most = (1 << 48) - 1
  layout = Layout { book_size: most, symbol_size: 1, block_symbols: 1 }
  bytes = made_up_packet(Broadcast { layout, fingerprint: 7 }, 0, "x")
  label = label_of(bytes) else panic("the packet is sound")
  var decoder = Decoder.for_label(label)
  expect decoder.progress() == none_of(most, most) and decoder.label() == label
  expect decoder.receive(bytes) == :kept
}

test "a decoder still waits for its book after a restart" {
  water = Encoder.new(water_book())
  var decoder = Decoder.for_label(water.label())
  expect decoder.receive(wrong_packet(water, 0)) == :kept
  for number in u64(1)..2050 { expect decoder.receive(water.packet(number)) == :kept }
  expect decoder.receive(water.packet(2050)) == :restarted

  expect decoder.progress() == none_of(1, 2051) and decoder.label() == water.label()
  expect decoder.receive(Encoder.new(seeds_book()).packet(0)) == :other_book
  for number in u64(0)..=2050 { _ = decoder.receive(water.packet(number)) }
  expect decoder.book() == water_book().bytes
}

test "a school that tunes in as the books change fares as if only its own were on the air" (
  seed: u32,
) {
  water = short_water()
  seeds = short_seeds()
  var radio = Channel.new(Conditions { loss: 0.3, damage: 0.01, max_delay: 10 }, seed)
  for number in u64(0)..50 { _ = radio.carry(seeds.packet(number)) }

  stream = List.filled_by(400, number => water.packet(u64(number)))
  var school = Decoder.for_label(water.label()), undisturbed = Decoder.new()
  for sent in stream {
    for heard in radio.carry(sent) {
      outcome = school.receive(heard)
      if stream.has(heard) {
        expect outcome == undisturbed.receive(heard)
        expect school.progress() == undisturbed.progress()
      } else {
        expect outcome == if label_of(heard) is none { :damaged } else { :other_book }
      }
    }
  }

  expect school.book() == short_water_book().bytes
}
