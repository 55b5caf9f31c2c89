// Recordings with damage before their end.

import fountain { Decoder, Encoder, Options, Outcome, SymbolSize }
import random
import fountain/channel { Channel, Conditions }
import ./helpers/books { book_with_a_packet, carrying, fine_seeds, tiny_seeds, water_book }
import ./helpers/schools { found_in, needs, recorded, school }
import ../wire/recording

test "a damaged packet costs only itself, and doesn't choose a new decoder's book" {
  water = Encoder.new(water_book())
  var bytes = Encoder.new("Soil").packet(0) + recorded(water, 0, 2050)
  bytes[each(0, 1, 2, 3, 4, 12, 20, 500, 1055)] ^= 0x40
  var decoder = Decoder.for_label(water.label()), for_any = Decoder.new()
  expect decoder.receive_recording(bytes) == :finished
  expect for_any.receive_recording(bytes) == :finished and for_any.book() == water_book().bytes
}

// Some wrong sizes end just where a later packet does, or the recording.
fn mixed_packets() -> List<List<u8>> {
  sizes: List<SymbolSize> = [4, 32, 224, 4, 1, 32]
  sizes.map(symbol_size => Encoder.new("Soil, {symbol_size}", Options { symbol_size }).packet(0))
}

test "whatever size a damaged packet announces, the others are found" {
  packets = mixed_packets()
  index = each(0..6)
  var heard = copy packets
  for size in 0..65_536 {
    if size + 32 == packets[index].size or (size > 600 and size % 255 != 0) { continue }
    heard[index].store_le16(2, u16(size))
    expect found_in(heard.flatten()) == packets[..index] + packets[index + 1..]
  }
}

test "bytes that are changed, lost or added cost only the packets that they touch" {
  water = Encoder.new(water_book())
  before = recorded(water, 0, 499)
  hit = recorded(water, 500, 503)
  var rng = random.new(1)
  damaged = each(
    List.filled(hit.size, u8(0)),
    List.filled(hit.size, u8(255)),
    rng.bytes(100_000),
    copy hit[..100],
    copy hit[1..1056],
    hit[..600] + hit[hit.size - 600..],
    concat([hit[..600], "added", hit[600..1056]]),
    copy "F1".repeat(50_000).bytes,
  )

  var decoder = Decoder.new(), listener = Decoder.new()
  expect decoder.receive_recording(concat([before, damaged, recorded(water, 504, 999)])) == :kept
  _ = listener.receive_recording(before + recorded(water, 504, 999))
  expect needs(decoder) == 1055 and decoder.save() == listener.save()
}

test "a recording can start in the middle of a packet" {
  water = Encoder.new(water_book())
  var decoder = Decoder.new()
  expect decoder.receive_recording(recorded(water, 0, 9)[each(1, 28, 1055)..]) == :kept
  expect decoder.save() == school(water, 1, 9).save()
}

test "a recording of several books on a bad channel has just the packets that would be heard" (
  seed: u32,
) {
  var rng = random.new(seed)
  encoders = List.filled_by(rng.between(1, 3), _ => {
    symbol_size = SymbolSize(rng.between(1, 1 << rng.below(12)))
    Encoder.new(rng.bytes(20 * symbol_size), Options { symbol_size })
  })

  var radio = Channel.new(Conditions { loss: 0.1, duplication: 0.1, damage: rng.float() }, seed)
  var heard = List<List<u8>>()
  for number in 0..rng.below(1 << rng.below(9)) {
    heard.append(radio.carry(encoders[rng.below(encoders.size)].packet(u64(number))))
  }

  if rng.chance(0.5) and edit heard.last() is some(last) { last.truncate(rng.below(last.size)) }
  sound = heard.filter(bytes => fountain.label_of(bytes) is not none)
  expect found_in(heard.flatten()) == sound
}

test "after one book's first packet, noise costs only the packets that it changes" (seed: u32) {
  var rng = random.new(seed)
  symbol_size = SymbolSize(rng.between(1, 1 << rng.below(9)))
  size = symbol_size + 32
  sent = recorded(Encoder.new(rng.bytes(20 * symbol_size), Options { symbol_size }), 0, 29)

  // Half of the noise starts in a packet's size, where it misleads the most.
  var bytes = copy sent
  for _ in 0..rng.between(1, 6) {
    start = rng.between(1, 29) * size
      + if rng.chance(0.5) { rng.between(2, 3) } else { rng.below(size) }
    count = min(rng.between(1, 1 << rng.below(9)), bytes.size - start)
    bytes[start..start + count].copy_from(rng.bytes(count))
  }

  bytes.truncate(bytes.size - rng.below(size))
  expect recording.split(bytes) == bytes.chunks(size).filter(piece => sent.chunks(size).has(piece))
}

// Returns a packet of another book, whose payload has three sound packets after `offset` bytes.
fn carrier(offset: Size) -> List<u8> {
  carrying("Soil", List.filled(offset, u8(0)) + recorded(tiny_seeds(), 1, 3))
}

test "packets inside a sound one's payload aren't taken" {
  var waiting = Decoder.for_label(tiny_seeds().label())
  expect waiting.receive_recording(each(carrier(0), concat(["noise", carrier(0)]))) == :other_book
}

test "packets inside a last one that's cut short aren't taken, if its broadcast was heard" {
  // With eight bytes before them, they're a whole number of packets from the carrier's start.
  (before, last): (List<List<u8>>, List<u8>) = each(
    ([carrier(0)], carrier(0)),
    ([carrier(8)], carrier(8)),
    ([carrier(0), tiny_seeds().packet(0)], carrier(0)),
    ([carrier(8), carrier(0)], carrier(8)),
  )

  for size in 0..last.size { expect found_in(before.flatten() + last[..size]) == before }
}

test "packets inside one with any one byte changed aren't taken, even from two in a row" {
  sound = carrier(each(0, 8))
  after = each(List<List<u8>>(), [tiny_seeds().packet(0)])
  for at in 0..sound.size {
    for flipped in [u8(1), 0x80, 0xff] {
      var damaged = copy sound
      damaged[at] ^= flipped
      expect found_in(damaged + after.flatten()) == after
      expect found_in(concat([damaged, damaged, after.flatten()])) == after
    }
  }
}

test "a packet that's cut short doesn't hide those that run on past its payload" {
  seeds = tiny_seeds()
  after = List.filled_by(5, number => seeds.packet(u64(number)))
  cut = Encoder.new("Soil", Options { symbol_size: 100 }).packet(0)
  for size in 0..cut.size { expect found_in(cut[..size] + after.flatten()) == after }
}

test "a packet with a wrong size and other damage doesn't hide those of its own book" {
  var bytes = recorded(tiny_seeds(), 0, 3)
  bytes[3] = 0xff
  bytes[30] ^= 1
  var decoder = Decoder.new()
  expect decoder.receive_recording(bytes) == :kept
  expect decoder.save() == school(tiny_seeds(), 1, 3).save()
}

test "a header that points past the end isn't believed just because nothing speaks against it" {
  var bytes = recorded(tiny_seeds(), 0, 3)
  bytes[2..20].fill(0x11)
  expect found_in(bytes).flatten() == recorded(tiny_seeds(), 1, 3)
}

test "packets inside a last one that's cut short are taken, if its broadcast wasn't heard" {
  // The third of these is the same book, cut in another way.
  before: List<List<u8>> = each([], [tiny_seeds().packet(0)], [carrier(1)])
  offset = each(0, 8)
  last = carrier(offset)
  for size in 0..last.size {
    inside = recorded(tiny_seeds(), 1, u64(max(size - 28 - offset, 0) / 36))
    expect found_in(before.flatten() + last[..size]).flatten() == before.flatten() + inside
  }
}

test "a stray byte in a packet's size costs only that packet, at the start or near the end" {
  water = Encoder.new(water_book())
  var early = recorded(water, 0, 59), late = recorded(water, 0, 2060)
  early.insert(3, 255)
  late.insert(2000 * 1056 + 3, 255)
  var decoder = each(Decoder.for_label(water.label()), Decoder.new())
  var other = copy decoder
  expect decoder.receive_recording(early) == :kept and needs(decoder) == 1992
  expect other.receive_recording(late) == :finished
}

test "a header with a wrong size and fingerprint doesn't hide the rest of the recording" {
  water = Encoder.new(water_book())
  var bytes = recorded(water, 0, 49)
  bytes[3] = 255
  bytes[12] = 0
  var decoder = Decoder.for_label(water.label())
  expect decoder.receive_recording(bytes) == :kept and needs(decoder) == 2002
}

test "a header that's all noise, between two books' packets, doesn't hide the rest" {
  water = Encoder.new(water_book())
  fine = fine_seeds()
  var packets = List.filled_by(1000, n => fine.packet(u64(n)) + water.packet(u64(n)))
  packets[950][2..20].fill(255)
  var decoder = Decoder.for_label(water.label())
  expect decoder.receive_recording(packets.flatten()) == :kept and needs(decoder) == 1051
}

test "the header of a first packet that's cut short doesn't hide the rest of the recording" {
  fine = fine_seeds()
  bytes = Encoder.new(water_book()).packet(0)[..500] + recorded(fine, 0, 1)
  var decoder = Decoder.new()
  expect decoder.receive_recording(bytes) == :kept
  expect decoder.label() == fine.label() and needs(decoder) == 10_498
}

// Tries every byte as the start of a packet, and pays no heed to damaged ones.
fn plain_search(bytes: [u8]) -> List<List<u8>> {
  var found = List<List<u8>>(), at: Size = 0
  while bytes.le16(at + 2) is some(symbol_size) {
    if bytes[at..].starts_with("F1")
        and bytes.slice(at, at + symbol_size + 32) is some(piece)
        and fountain.label_of(piece) is not none {
      found.push(copy piece)
      at += piece.size
    } else {
      at += 1
    }
  }

  found
}

test "no damage to one packet of an ordinary book hides another, unless it passes for the last" (
  seed: u32,
) {
  var rng = random.new(seed)
  encoders = List.filled_by(rng.between(1, 3), _ => {
    symbol_size = SymbolSize(rng.between(1, 1 << rng.below(11)))
    Encoder.new(rng.bytes(5 * symbol_size), Options { symbol_size })
  })

  heard = List.filled_by(rng.between(1, 12), n => encoders[rng.below(encoders.size)].packet(u64(n)))
  for index, sound in heard {
    // Some bytes give way to any number of others, most often in the header.
    start = rng.below(min(sound.size, 1 << rng.between(2, 11)))
    end = min(start + rng.below(1 << rng.below(11)), sound.size)
    damaged = concat([sound[..start], rng.bytes(rng.below(1 << rng.below(6))), sound[end..]])
    rest = damaged + heard[index + 1..].flatten()

    // This could be the last packet of a broadcast that's on the air, cut short.
    if heard[..index].any(earlier => rest.starts_with(earlier[..20]) and rest.size < earlier.size) {
      continue
    }

    bytes = heard[..index].flatten() + rest
    expect found_in(bytes) == plain_search(bytes)
  }
}

test "for 64 KB after damage whose end can't be told, packets inside a damaged one are taken" {
  var damaged = Encoder.new(book_with_a_packet()).packet(0)
  damaged[27] = 255
  (noise, last, outcome, needed) = each(
    ("", u64(61), Outcome.other_book, 10_500),
    ("noise", u64(61), Outcome.kept, 10_499),
    ("noise", u64(62), Outcome.other_book, 10_500),
  )

  bytes = concat([noise, recorded(Encoder.new(water_book()), 0, last), damaged])
  var decoder = Decoder.for_label(fine_seeds().label())
  expect decoder.receive_recording(bytes) == outcome and needs(decoder) == needed
}
