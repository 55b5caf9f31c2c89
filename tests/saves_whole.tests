// Whole saves, as schools use them to go on and to pool.

import codec
import fountain { Decoder, Encoder, Options, Progress }
import random
import ./helpers/books { seeds_book, water_book, wrong_packet }
import ./helpers/schools { finishing_number, needs, school, whole }
import ../wire/label
import ../wire/layout { Layout }
import ../wire/packet { Broadcast }

// Returns a new decoder that has taken this one's save.
fn resumed(decoder: Decoder) -> Decoder {
  var next = Decoder.new()
  expect next.receive_save(decoder.save()).is_whole
  next
}

test "a new decoder goes on from a save" {
  water = Encoder.new(water_book())
  var maker = school(water, 0, 999), taker = Decoder.new()
  saved = maker.save()
  expect needs(maker) == 1051 and saved.size <= 1_057_024
  expect taker.receive_save(saved) == whole(:kept) and taker.label() == water.label()
  expect taker.progress() == Progress { decoded_blocks: 0, block_count: 1, needed_packets: 1051 }
  expect taker.receive(water.packet(999)) == :not_needed
  expect finishing_number(edit taker, water, 1000) == 2050
  expect finishing_number(edit maker, water, 1000) == 2050
}

test "two schools pool, whichever takes the other's save" {
  water = Encoder.new(water_book())
  schools = [school(water, 0, 1199), school(water, 1000, 2049)]
  first = each(0, 1)
  var taker = copy schools[first]
  saved = schools[1 - first].save()
  expect taker.receive_save(saved) == whole(:kept) and needs(taker) == 1
  expect taker.receive_save(saved) == whole(:not_needed)
  expect taker.receive(water.packet(2050)) == :finished
}

test "a save can finish the book" {
  water = Encoder.new(water_book())
  schools = [school(water, 0, 1199), school(water, 1000, 2050)]
  first = each(0, 1)
  var taker = copy schools[first]
  expect taker.receive_save(schools[1 - first].save()) == whole(:finished)
  expect taker.book() == water_book().bytes
}

test "a full block that isn't decoded still needs a packet" {
  water = Encoder.new(water_book())
  maker = school(water, 5000, 7050)
  var decoder = each(copy maker, resumed(maker))
  expect needs(decoder) == 1
  expect decoder.receive(water.packet(7051)) == :kept and needs(decoder) == 1
  expect decoder.receive(water.packet(7052)) == :not_needed
  expect decoder.receive(water.packet(7053)) == :finished
}

test "three blocks count down alike, even if a new decoder takes over after every packet" {
  set_time_limit(120s)
  water = Encoder.new(water_book(), Options { max_block_symbols: 1000 })
  var steady = Decoder.for_label(water.label()), relay = resumed(steady)
  var seen = List<Progress?>()
  expect needs(relay) == 2052
  for number in u64(0)..=2057 {
    outcome = steady.receive(water.packet(number))
    expect (outcome == :finished) == (number == 2057)
    expect relay.receive(water.packet(number)) == outcome
    relay = resumed(relay)
    expect relay.progress() == steady.progress()
    seen.push(steady.progress())
  }

  expect seen[1499] == Progress { decoded_blocks: 0, block_count: 3, needed_packets: 552 }
  expect seen[2054] == Progress { decoded_blocks: 0, block_count: 3, needed_packets: 3 }
  expect seen[2055] == Progress { decoded_blocks: 1, block_count: 3, needed_packets: 2 }
  expect relay.book() == water_book().bytes
}

test "another broadcast's save changes nothing, and one with no packets names its book" {
  seeds = Encoder.new(seeds_book())
  var waiting = Decoder.for_label(seeds.label()), taker = Decoder.new()
  water = school(Encoder.new(water_book()), 0, each(u64(999), 2050))
  expect waiting.receive_save(water.save()) == whole(:other_book) and needs(waiting) == 2051
  expect taker.receive_save(waiting.save()) == whole(:not_needed)
  expect taker.label() == seeds.label()
}

test "the save of a decoder that follows nothing changes nothing" {
  water = Encoder.new(water_book())
  before = each(Decoder.new(), school(water, 0, 999), school(water, 0, 2050))
  var taker = copy before
  expect taker.receive_save(Decoder.new().save()) == whole(:not_needed)
  expect taker.progress() == before.progress() and taker.save() == before.save()
}

test "a save for the largest book, in the most blocks, is made and taken at once" {
  most = (1 << 48) - 1
  layout = Layout { book_size: most, symbol_size: 1, block_symbols: 1 }
  waiting = Decoder.for_label(label.write(Broadcast { layout, fingerprint: 7 }))
  expect needs(resumed(waiting)) == most
}

// Returns a decoder with a wrong packet 0, and the true ones up to 999.
fn misled_school(water: Encoder) -> Decoder {
  var decoder = Decoder.new()
  _ = decoder.receive(wrong_packet(water, 0))
  for number in u64(1)..=999 { _ = decoder.receive(water.packet(number)) }
  decoder
}

test "a wrong packet in a save costs a restart, which drops the rest of the save too" {
  water = Encoder.new(water_book())
  var taker = school(water, 1000, each(u64(2050), 2500))
  expect taker.receive_save(misled_school(water).save()) == whole(:restarted)
  expect taker.label() == water.label()
  expect taker.progress() == Progress { decoded_blocks: 0, block_count: 1, needed_packets: 2051 }
  expect taker.save() == Decoder.for_label(water.label()).save()
}

test "a finished save finishes any decoder of its book, which then never changes" {
  water = Encoder.new(water_book())
  saved = school(water, 0, 2050).save()
  var taker = each(Decoder.new(), misled_school(water))
  expect taker.receive_save(saved) == whole(:finished)
  expect taker.receive_save(saved) == whole(:not_needed)
  expect taker.receive_save(school(water, 0, 999).save()) == whole(:not_needed)
  expect taker.receive(water.packet(3000)) == :not_needed
  expect taker.book() == water_book().bytes and taker.save() == saved
  expect taker.progress() == Progress { decoded_blocks: 1, block_count: 1, needed_packets: 0 }
}

test "ten megabytes take three evenings" {
  var rng = random.new(1)
  book = rng.bytes(10_000_000)
  encoder = Encoder.new(book)
  var decoder = Decoder.new(), needed = List<Size?>()
  for number in u64(0)..=14_056 {
    if number % 6000 == 0 {
      decoder = resumed(decoder)
      needed.push(needs(decoder))
    }

    if number % 10 > 2 {
      expect (decoder.receive(encoder.packet(number)) == :finished) == (number == 14_056)
    }
  }

  expect needed == [none, 5566, 1366] and decoder.book() == book
}

// Later versions have to read these, so they must never be changed.
test "saves that the first version wrote are still read" {
  encoder = Encoder.new("A short textbook", Options { symbol_size: 4, max_block_symbols: 10 })
  saves: List<List<Text>> = [
    ["533100000000000000000000000000000000000000000000000000000000000099e9d85137db46ef99752f82"],
    [
      "5331010046310400040010000000000088cebbb62f0d96e24800000000000000427932e83c0d9cc24dd275d7",
      "46310400040010000000000088cebbb62f0d96e2050000000000000035450b1c325a8989",
      "46310400040010000000000088cebbb62f0d96e206000000000000006f7274203d8a7929",
    ],
    [
      "5331020046310400040010000000000088cebbb62f0d96e2100000000000000088cebbb62f0d96e2b513900c",
      "412073686f72742074657874626f6f6b",
    ],
  ]

  makers = [Decoder.new(), school(encoder, 5, 6), school(encoder, 0, 99)]
  for i, maker in makers {
    saved = codec.from_hex(saves[i].join("")) else panic("it's hex")
    var taker = Decoder.new()
    expect taker.receive_save(saved).is_whole
    expect taker.book() == maker.book() and taker.save() == maker.save()
  }
}
