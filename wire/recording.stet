// A recording is packets end to end, with nothing between them (see packet.stet).
//
// Damage may have hit a packet's size, so the next one has to be searched for. But a book can have
// packets in it, and those mustn't be taken for ones that were heard. So a damaged packet is
// skipped as a whole if its end can be told, and only otherwise searched a byte at a time.

must not panic

part proofs/recording

import crc
import ./brakes { Brakes }
import ./checksum { is_one_byte_off, residue }
import ./packet { Broadcast }
import ./stretches { Stretches }

// A recording from its first damaged packet on.
type Rest = Stretches where it.longest == packet.max_size

// Returns a recording's sound packets, in order.
pub fn split(bytes: [u8]) -> List<[u8]> {
  claim terminates
  claim every heard: [[u8]] {
    if is_made_of(bytes, heard) { result == heard }
  }

  var packets = List<[u8]>(), at: Size = 0
  while announced_end(bytes, at) is some(end) and end <= bytes.size {
    invariant at <= bytes.size
    invariant every heard: [[u8]] {
      if is_made_of(bytes, heard) {
        packets.size <= heard.size
          and packets == heard[..packets.size]
          and is_made_of(bytes[at..], heard[packets.size..])
      }
    }

    if packet.parse(bytes[at..end]) is none { break }
    packets.push(bytes[at..end])
    at = end
  }

  if at < bytes.size { salvage(bytes[at..], edit packets) }
  packets
}

// Adds the sound packets in the rest of a recording, which starts with a damaged one.
fn salvage(bytes: [u8], edit packets: List<[u8]>) {
  from bytes

  // Without its type here, an unoptimized build copies this at each call.
  rest: Rest = Stretches.new(bytes, packet.max_size)
  var at: Size = 0, brakes = Brakes.new()
  while at < bytes.size {
    // No search spends more than it was allowed.
    invariant brakes.allowance(at) >= 0

    if sound_packet(rest, at) is some(found) {
      packets.push(found)
      at += found.size
      brakes.note_sound_packet(at)
    } else if not brakes.allow_search() {
      at += 1
    } else if end_of_damaged(rest, at, packets, brakes.allowance(at)) is some(ending) {
      brakes.note_overshoot(at, ending.overshoot)
      at = ending.end
    } else {
      brakes.note_failure(at)
      at += 1
    }
  }
}

// Where a damaged packet ends, and how many bytes past its header's end were searched to tell that.
data Ending { end: Size, overshoot: Size = 0 }

// Returns where a damaged packet ends, if that can be told. `earlier` has the sound ones so far.
// Each kind of evidence outranks those below it:
//
//   1. its checksum, which passes at that end once its tag and size are put right
//   2. its header, if that's believable, and a packet seems to start at that end
//   3. the recording's end, if it's a believable last packet that was cut short
//
// Once a header is believed, the checksum is only tried for `allowance` bytes past its end.
fn end_of_damaged(rest: Rest, start: Size, earlier: [[u8]], allowance: Int) -> Ending? {
  require start < rest.bytes.size, allowance >= 0

  claim if result is some(ending) {
    start < ending.end <= rest.bytes.size and ending.overshoot <= allowance
  }

  // Weighing a header is slow, so it waits until the checksum has been tried as far as its end.
  farthest = farthest_end(rest, start)
  tried = min(announced_end(rest.bytes, start) else farthest, farthest)
  if end_by_checksum(rest, start, start, tried) is some(end) { return Ending { end } }

  if end_by_header(rest, start, earlier) is some(believed) {
    return search_past_header(rest, start, believed, believed + min(allowance, farthest - believed))
  }

  if end_by_checksum(rest, start, tried, farthest) is some(end) { return Ending { end } }
  Ending { end: try end_if_cut_short(rest, start, earlier) }
}

// Returns the first end that the checksum shows, after `tried` and up to `last`.
fn end_by_checksum(rest: Rest, start: Size, tried: Size, last: Size) -> Size? {
  require last <= farthest_end(rest, start)

  for end in max(tried, start + packet.overhead) + 1..=last {
    if could_end_at(rest.bytes, end) and checksum_shows_end(rest, start, end) { return end }
  }

  none
}

fn end_by_header(rest: Rest, start: Size, earlier: [[u8]]) -> Size? {
  require start < rest.bytes.size

  end = try announced_end(rest.bytes, start)
  if end > rest.bytes.size or not could_end_at(rest.bytes, end) { return none }
  if is_believable(rest, start, end, earlier) { end } else { none }
}

// Returns an end that the checksum shows past a believed header's, up to `last`, or else the
// header's. It stops early at the book's next packet, which can't be inside this one.
fn search_past_header(rest: Rest, start: Size, believed: Size, last: Size) -> Ending {
  require start + packet.overhead < believed <= last <= farthest_end(rest, start)

  for end in believed..=last {
    if not could_end_at(rest.bytes, end) { continue }
    overshoot = end - believed
    if overshoot > 0 and checksum_shows_end(rest, start, end) { return Ending { end, overshoot } }
    if seem_to_share_a_book(rest.bytes[start..], rest.bytes[end..]) {
      return Ending { end: believed, overshoot }
    }
  }

  Ending { end: believed, overshoot: last - believed }
}

// Returns the recording's end, if the header points past that and is believed. Noise in a size
// looks the same, so a sound packet of its broadcast has to vouch for it.
fn end_if_cut_short(rest: Rest, start: Size, earlier: [[u8]]) -> Size? {
  require start < rest.bytes.size

  end = try announced_end(rest.bytes, start)
  own = broadcast_of(rest.bytes[start..])
  if end <= rest.bytes.size or not earlier.any(sound => broadcast_of(sound) == own) { return none }
  if is_believable(rest, start, end, earlier) { rest.bytes.size } else { none }
}

// Whether the packet would be sound if it ended here, as it is if all its damage is in its lead.
fn checksum_shows_end(rest: Rest, start: Size, end: Size) -> Bool {
  require start + packet.overhead < end <= farthest_end(rest, start)

  mended = crc.crc32c(0, packet.lead(end - start))
  rest.crc32c(mended, start + packet.lead_size, end) == residue
}

// Why a sound packet that starts within a damaged one may not be part of its payload. One that
// isn't final is overruled if a single changed byte would explain the damage.
table Objection | is_final: Bool {
  // A packet that runs to the very end isn't payload, and a book can't hold its own fingerprint.
  reaches_end   | true
  same_book     | true

  // A packet seldom crosses a payload's edge by chance. And a stream that goes on in step is far
  // likelier to have had noise in it than to have been copied into another book.
  crosses_edge  | false
  keeps_in_step | false
}

// Whether no objection stands against a header that says that its packet ends at `end`.
fn is_believable(rest: Rest, start: Size, end: Int, earlier: [[u8]]) -> Bool {
  require start < rest.bytes.size, start < end

  own = broadcast_of(rest.bytes[start..])
  var at = start + 1, is_doubtful = false
  while at < min(end, rest.bytes.size) {
    inner = sound_packet(rest, at) else {
      at += 1
      continue
    }

    if objection_from(inner, at - start, end - start, own, earlier) is some(objection) {
      if objection.is_final { return false }
      is_doubtful = true
    }

    at += inner.size
  }

  not is_doubtful or (rest.bytes.slice(start, end) is some(damaged) and is_one_byte_off(damaged))
}

// Returns the strongest objection from a sound packet that starts `offset` bytes into a damaged
// one, whose header gives this size and its `own` broadcast.
fn objection_from(
  inner: [u8],
  offset: Size,
  size: Int,
  own: Broadcast?,
  earlier: [[u8]],
) -> Objection? {
  require inner.size > 0, size > 0

  broadcast = broadcast_of(inner)
  end = offset + inner.size
  if end >= size { return :reaches_end }
  if broadcast?.fingerprint == own?.fingerprint { return :same_book }
  if offset < packet.header_size or end > size - packet.checksum_size { return :crosses_edge }
  if offset % inner.size == 0 and broadcast == broadcast_of(earlier.last() else []) {
    return :keeps_in_step
  }

  none
}

// Whether the recording stops here, or has a packet's tag with at most one byte wrong or cut off.
inline fn could_end_at(bytes: [u8], end: Size) -> Bool {
  tag = packet.format_tag.le_bytes()
  end == bytes.size or bytes.get(end) == tag[0] or bytes.get(end + 1) == tag[1]
}

// Whether two headers have the same fingerprint, allowing for damage to half of it.
fn seem_to_share_a_book(a: [u8], b: [u8]) -> Bool {
  at = packet.fingerprint_at
  a.le32(at) == b.le32(at) or a.le32(at + 4) == b.le32(at + 4)
}

fn farthest_end(rest: Rest, start: Size) -> Size { min(start + packet.max_size, rest.bytes.size) }

fn broadcast_of(bytes: [u8]) -> Broadcast? {
  packet.load_broadcast(try bytes.slice(0, packet.broadcast_size))
}

// Returns where the packet that starts here says that it ends, which may be past the recording's
// end.
fn announced_end(bytes: [u8], start: Size) -> Int? {
  require start <= bytes.size

  start + try packet.announced_size(bytes[start..])
}

// Returns none unless a sound packet starts here.
fn sound_packet(rest: Rest, start: Size) -> [u8]? {
  require start <= rest.bytes.size

  end = try announced_end(rest.bytes, start)
  found = try rest.bytes.slice(start, end)
  if packet.load_broadcast(found) is none or rest.crc32c(0, start, end) != residue { return none }
  found
}
