// One changed byte in a recording costs just its own packet, whatever the books hold.

import fountain { Decoder, Encoder, Options, SymbolSize }
import random
import ./helpers/books { book_with_a_packet, carrying, tiny_seeds, water_book }
import ./helpers/schools { found_in, recorded, school }

// Returns a book's first packet, which now says that its symbol has 512 bytes and not 1,024.
fn with_half_its_size(book: [u8]) -> List<u8> {
  var bytes = Encoder.new(book).packet(0)
  expect bytes[3] == 4
  bytes[3] = 2
  bytes
}

test "a wrong size that ends at a book's \"F1\" doesn't hide the packets after it" {
  water = Encoder.new(water_book())
  damaged = with_half_its_size("Press F1 to see the contents. ".repeat(30))
  var decoder = school(water, 0, 2029)
  expect decoder.receive_recording(damaged + recorded(water, 2030, 2050)) == :finished
}

test "a wrong size that ends at a packet inside a book doesn't choose a new decoder's book" {
  damaged = with_half_its_size(book_with_a_packet())
  var decoder = Decoder.new()
  expect decoder.receive_recording(damaged + recorded(Encoder.new(water_book()), 0, 2050))
    == :finished
  expect decoder.book() == water_book().bytes
}

// Returns 16 short packets, each after a gap that could be the checksum of one that ends there.
fn spaced_packets() -> List<u8> {
  inner = tiny_seeds()
  List.filled_by(16, number => concat(["    ", inner.packet(u64(number))])).flatten()
}

test "any value of a byte at a packet's edges costs just that packet, however others lie in it" {
  // From byte 28 on, the inner packets are in step with one before the carrier. If they lack their
  // first or last byte, a changed byte can supply it.
  inner = tiny_seeds()
  sound = carrying("Soil", recorded(inner, 1, 3)[each(0, 1, 28)..each(104, 107, 108)])
  (before, after): (List<List<u8>>, List<List<u8>>) =
    each(([], []), ([inner.packet(0)], [inner.packet(4), copy sound]))

  for at in [0, 1, 2, 3, 27, sound.size - 4] {
    var damaged = copy sound
    for flipped in u8(1)..=255 {
      damaged[at] = sound[at] ^ flipped
      expect found_in(concat([before.flatten(), damaged, after.flatten()])) == before + after
    }
  }
}

test "any wrong size at all costs just that packet, even after one with other damage" {
  inner = tiny_seeds()
  sound = carrying("Soil", spaced_packets())
  var noisy = carrying("Rain", recorded(inner, 17, 18)), damaged = copy sound
  noisy[12..24].fill(0)
  before = each(List<u8>(), noisy)
  for size in 0..700 {
    if size + 32 == sound.size { continue }
    damaged.store_le16(2, u16(size))
    expect found_in(concat([before, damaged, inner.packet(0)])) == [inner.packet(0)]
  }
}

test "a wrong size costs just that packet after long noise, once a sound one has come through" {
  water = Encoder.new(water_book())
  var noisy = List.filled_by(200, number => water.packet(u64(number)))
  for number, edit heard in noisy { heard[12..20].fill(u8(number)) }
  var damaged = carrying("Soil", spaced_packets())
  damaged.store_le16(2, 12)
  sound = [water.packet(200), water.packet(201)]
  expect found_in(concat([noisy.flatten(), sound[0], damaged, sound[1]])) == sound
}

// Returns a packet of an ordinary book, or one whose payload is a piece of a recording or a text.
fn any_packet(edit rng: random.Rng) -> List<u8> {
  size = rng.between(1, 1 << rng.between(5, 9))
  title = "Book {rng.below(2)}"
  match rng.below(4) {
    0 => tiny_seeds().packet(rng.next())
    1 => carrying(title, "Press F1. ".repeat(size).bytes[..size])
    2 => carrying(title, recorded(tiny_seeds(), 0, 15)[rng.below(36)..][..size])
    else => carrying(title, spaced_packets()[rng.below(40)..][..size])
  }
}

test "a changed byte in each of any packets costs just those, whatever they hold" (seed: u32) {
  var rng = random.new(seed)
  sent = List.filled_by(rng.between(1, 8), _ => any_packet(edit rng))
  for _ in 0..50 {
    var bytes = List<u8>(), sound = List<List<u8>>()
    for heard in sent {
      bytes.extend(heard)
      if rng.chance(0.7) {
        sound.push(heard)
      } else {
        at = if rng.chance(0.5) { rng.between(2, 3) } else { rng.below(heard.size) }
        bytes[bytes.size - heard.size + at] ^= u8(rng.between(1, 255))
      }
    }

    expect found_in(bytes) == sound
  }
}
