// Saves that were cut short, changed or added to.

import fountain { Decoder, Encoder, Options, Outcome, Receipt, SymbolSize }
import random
import ./helpers/books {
  seeds_book, short_seeds, short_water, short_water_book, small, water_book, wrong_packet,
}
import ./helpers/schools { finishing_number, needs, not_whole, recorded, school, whole }

fn inverted(bytes: [u8], start: Size, count: Size) -> List<u8> {
  var changed = copy bytes
  for edit byte in changed[start..start + count] { byte = ~byte }
  changed
}

test "a bad sector, a lost byte or added bytes cost only a few packets" {
  water = Encoder.new(water_book())
  saved = school(water, 0, 999).save()
  (bytes, most_needed) = each(
    (inverted(saved, 0, 4096), 1057),
    (inverted(saved, saved.size / 2, 4096), 1057),
    (inverted(saved, saved.size - 4096, 4096), 1057),
    (copy saved[..saved.size - 1], 1053),
    (saved + List.filled(512, u8(0)), 1051),
  )

  var taker = Decoder.new()
  expect taker.receive_save(bytes) == not_whole(:kept) and taker.label() == water.label()
  expect needs(taker) is some(needed) and 1051 <= needed <= most_needed
  expect finishing_number(edit taker, water, 0) == 2050
}

test "bytes with nothing of a save in them change nothing" {
  water = Encoder.new(water_book())
  bytes = each(List<u8>(), copy "water".bytes, List.filled(1_000_000, u8(0)), water.packet(10))
  before = each(Decoder.new(), school(water, 0, 9), school(water, 0, 2050))
  var taker = copy before
  expect taker.receive_save(bytes) == not_whole(:damaged)
  expect taker.label() == before.label() and taker.save() == before.save()
}

test "no save is whole once it's cut anywhere, added to, or changed in any one byte" {
  water = short_water()
  saved = each(
    Decoder.new(),
    Decoder.for_label(water.label()),
    school(water, 0, 9),
    school(water, 0, 99),
  ).save()

  var versions = [saved + [0], saved + saved] + List.filled_by(saved.size, end => copy saved[..end])
  for at in 0..saved.size { versions.push(inverted(saved, at, 1)) }
  for bytes in versions {
    var taker = Decoder.new()
    expect not taker.receive_save(bytes).is_whole
    expect taker.book() is none or taker.book() == short_water_book().bytes
  }
}

test "a finished save with a byte changed gives no book, and one with bytes added still does" {
  water = Encoder.new(water_book())
  saved = school(water, 0, 2050).save()
  at = each(0, 2, 20, 43, 44, saved.size / 2, saved.size - 1)
  var taker = Decoder.new()
  expect taker.receive_save(inverted(saved, at, 1))
    == not_whole(if at < 44 { :damaged } else { :not_needed })
  expect taker.book() is none
  expect taker.receive_save(saved + [0]) == not_whole(:finished)
  expect taker.book() == water_book().bytes
}

type Filler = noise | zeros | ones | tags | moved
type StretchCount = Int where 0 <= it <= 4

test "each stretch that's changed or cut off costs at most its size in symbols, and two more" (
  fillers: [Filler; 4],
  stretch_count: StretchCount,
  is_cut: Bool,
  is_named: Bool,
  seed: u32,
) {
  var rng = random.new(seed)
  size = SymbolSize(rng.between(1, 1 << rng.below(9)))
  encoder = Encoder.new(rng.bytes(100 * size), Options { symbol_size: size })
  saved = school(encoder, 0, 79).save()
  var bytes = copy saved, allowed = 0
  for filler in fillers[..stretch_count] {
    count = rng.between(1, min(saved.size, 1 << rng.below(13)))
    start = [0, saved.size - count, rng.below(saved.size - count + 1)][rng.below(3)]
    bytes[start..start + count].copy_from(match filler {
      :noise => rng.bytes(count)
      :zeros => List.filled(count, u8(0))
      :ones => List.filled(count, u8(255))
      :tags => copy "F1".repeat(count).bytes[..count]
      :moved => copy saved[rng.below(saved.size - count + 1)..][..count]
    })

    allowed += count / size + 2
  }

  if is_cut {
    count = rng.between(1, min(saved.size, 1 << rng.below(13)))
    bytes.truncate(saved.size - count)
    allowed += count / size + 2
  }

  var taker = if is_named { Decoder.for_label(encoder.label()) } else { Decoder.new() }
  expect taker.receive_save(bytes).is_whole == (bytes == saved)
  kept = 100 - (needs(taker) else 100)
  expect 80 - allowed <= kept <= 80

  // All that it took were true packets.
  _ = finishing_number(edit taker, encoder, 80)
}

fn written_over(newer: [u8], older: [u8]) -> List<u8> {
  concat([newer, older[min(newer.size, older.size)..]])
}

test "bytes added at the end cost nothing, even if they're a longer save of another book" {
  maker = school(short_water(), 0, each(u64(0), 4, 99))
  saved = maker.save()
  longer = school(short_seeds(), 0, 24).save()
  bytes = each(saved + longer, written_over(saved, longer), saved + saved)
  var taker = Decoder.new()
  expect not taker.receive_save(bytes).is_whole and taker.save() == saved
}

test "a first sector that's left over from another save costs only the packets in it" {
  water = Encoder.new(water_book())
  seeds = Encoder.new(seeds_book())
  other = each(school(water, 2000, 2009), school(seeds, 0, 999), school(seeds, 0, 2050))
  bytes = written_over(other.save().first_items(4096), school(water, 0, 999).save())
  var taker = each(Decoder.new(), Decoder.for_label(water.label()))
  expect taker.receive_save(bytes) == not_whole(:kept) and taker.label() == water.label()
  expect needs(taker) is some(needed) and needed <= 1057
}

test "if a leftover first sector leaves another save intact, only that one is taken" {
  water = Encoder.new(water_book())
  other = each(school(water, 0, 9), Decoder.new()).save()
  bytes = written_over(other.first_items(4096), school(water, 0, 999).save())
  var taker = each(Decoder.new(), Decoder.for_label(water.label()))
  var plain = copy taker
  expect taker.receive_save(bytes) == not_whole(plain.receive_save(other).outcome)
  expect taker.save() == plain.save()
}

test "of two books' saves that were mixed, each decoder takes its own book's part" {
  water = short_water()
  seeds = short_seeds()
  start = school(water, 0, 4).save()
  bytes = written_over(school(water, 0, 19).save()[..start.size], school(seeds, 0, 19).save())
  var for_water = Decoder.for_label(water.label()), for_seeds = Decoder.for_label(seeds.label())
  expect for_water.receive_save(bytes) == not_whole(:kept) and for_water.save() == start
  expect for_seeds.receive_save(bytes) == not_whole(:kept)
  expect for_seeds.save() == school(seeds, 5, 19).save()

  var for_neither = school(Encoder.new("Soil", small), 0, 0)
  expect for_neither.receive_save(bytes) == not_whole(:other_book)
}

test "two saves of one book that were mixed aren't whole, though each packet is sound" {
  water = short_water()
  end = school(water, 0, 4).save().size
  bytes = written_over(school(water, 0, 9).save()[..end], school(water, 10, 19).save())
  var taker = Decoder.new()
  expect taker.receive_save(bytes) == not_whole(:kept) and needs(taker) == 17
}

test "a book that's made of another's save or packets isn't mistaken for them" {
  seeds = short_seeds()
  book = each(school(seeds, 0, 19).save(), List.filled_by(20, n => seeds.packet(u64(n))).flatten())

  // With one symbol in a block, many payloads are just a piece of the book.
  encoder = Encoder.new(book, Options { symbol_size: 100, max_block_symbols: 1 })
  var waiting = Decoder.for_label(seeds.label()), taker = Decoder.new()
  unfinished = inverted(school(encoder, 0, 6).save(), 0, 50)
  expect waiting.receive_save(unfinished) == not_whole(:other_book)
  expect taker.receive_save(unfinished) == not_whole(:kept) and taker.label() == encoder.label()
  expect waiting.receive_save(inverted(school(encoder, 0, 999).save(), 0, 1)) == not_whole(:damaged)
}

// Sends Water's packets, with both ends included. Packet 1,500 is wrong, but has a good checksum.
// Returns the numbers of those that restarted or finished the book.
fn mislead(edit decoder: Decoder, water: Encoder, first: u64, last: u64) -> List<(u64, Outcome)> {
  var events = List<(u64, Outcome)>()
  for number in first..=last {
    heard = if number == 1500 { wrong_packet(water, number) } else { water.packet(number) }
    answer = decoder.receive(heard)
    if answer is :restarted | :finished { events.push((number, answer)) }
  }

  events
}

test "old bytes after a save don't undo a restart" {
  water = Encoder.new(water_book())
  var maker = Decoder.for_label(water.label()), taker = Decoder.for_label(water.label())
  expect mislead(edit maker, water, 0, 1599).is_empty()
  older = maker.save()
  expect mislead(edit maker, water, 1600, 3199) == [(2050, :restarted)]
  newer = maker.save()
  expect older.size == 1_689_644 and newer.size == 1_213_388

  expect taker.receive_save(written_over(newer, older)) == not_whole(:kept) and needs(taker) == 902
  expect mislead(edit taker, water, 3200, 5999) == [(4102, :finished)]
}

test "a school that never shortens its file restarts once, and finishes on the sixth evening" {
  water = Encoder.new(water_book())
  var file = List<u8>(), events = List<(u64, Outcome)>()
  for evening in u64(1)..=6 {
    var decoder = Decoder.for_label(water.label())
    _ = decoder.receive_save(file)
    for (_, answer) in mislead(edit decoder, water, (evening - 1) * 800, evening * 800 - 1) {
      events.push((evening, answer))
    }

    file = written_over(decoder.save(), file)
  }

  expect events == [(3, :restarted), (6, :finished)]
}

test "the save of a decoder that follows nothing chooses no book, even written over one" {
  bytes = written_over(Decoder.new().save(), school(Encoder.new(seeds_book()), 0, 9).save())
  var taker = Decoder.new()
  expect taker.receive_save(bytes) == not_whole(:not_needed) and taker.label() is none
}

test "an older save that's intact at the start is all that's taken, unless its header is lost" {
  water = Encoder.new(water_book())
  (header, needed) =
    each((copy school(water, 0, 799).save()[..44], 1251), (List.filled(44, u8(0)), 451))

  var taker = Decoder.for_label(water.label())
  expect taker.receive_save(written_over(header, school(water, 0, 1599).save())) == not_whole(:kept)
  expect needs(taker) == needed
}

test "whatever follows a whole save, any decoder takes just that save" (seed: u32) {
  var rng = random.new(seed)
  encoders = [short_water(), short_seeds()]

  // Some follow nothing, some have no packets, and some are finished.
  schools = List.filled_by(3, _ => {
    encoder = encoders[rng.below(2)]
    var decoder = if rng.chance(0.5) { Decoder.for_label(encoder.label()) } else { Decoder.new() }
    for _ in 0..rng.below(1 << rng.below(7)) { _ = decoder.receive(encoder.packet(rng.next())) }
    decoder
  })

  saved = schools[0].save()
  other = schools[1].save()
  for bytes in [written_over(saved, other), saved + other, saved + rng.bytes(rng.below(100))] {
    var taker = copy schools[2], plain = copy schools[2]
    outcome = plain.receive_save(saved).outcome
    expect taker.receive_save(bytes) == Receipt { outcome, is_whole: bytes == saved }
    expect taker.save() == plain.save()
  }
}

test "a byte that's taken out of a save, or put in, costs all the packets after it" {
  saved = school(Encoder.new(water_book()), 0, 999).save()
  bytes = saved[..528_044] + each(copy saved[528_045..], concat([[0], saved[528_044..]]))
  var taker = Decoder.new()
  expect taker.receive_save(bytes) == not_whole(:kept) and needs(taker) == 1551
}

test "a damaged save over another book's goes by a label, then its header, then the larger part" {
  water = Encoder.new(water_book())
  seeds = Encoder.new(seeds_book())
  mixed = written_over(school(water, 0, 299).save(), school(seeds, 0, 999).save())
  headless = written_over([0; 44], mixed)
  (before, bytes, followed, needed) = each(
    (Decoder.new(), inverted(mixed, 100, 1), water.label(), 1752),
    (Decoder.new(), copy headless, seeds.label(), 1351),
    (Decoder.for_label(water.label()), copy headless, water.label(), 1751),
  )

  var taker = copy before
  expect taker.receive_save(bytes) == not_whole(:kept)
  expect taker.label() == followed and needs(taker) == needed
}

test "the empty book's save is just a header, which may be added to but not cut short" {
  var maker = Decoder.new()
  expect maker.receive_recording(recorded(Encoder.new(""), 0, 9)) == :finished
  expect maker.book() == "".bytes
  saved = maker.save()
  expect saved.size == 44

  var of_whole = Decoder.new(), of_longer = Decoder.new(), of_shorter = Decoder.new()
  expect of_whole.receive_save(saved) == whole(:finished)
  expect of_longer.receive_save(saved + [0]) == not_whole(:finished)
  expect of_shorter.receive_save(saved[..43]) == not_whole(:damaged) and of_shorter.label() is none
}
