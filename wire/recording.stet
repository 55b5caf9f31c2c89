// A recording is packets end to end, with nothing between them (see packet.stet).
//
// Damage may have hit a packet's size, so the next one has to be searched for. But a book can have
// packets in it, and those mustn't be taken for ones that were heard. So a damaged packet is
// skipped as a whole if its end can be told, and only otherwise searched a byte at a time.

must not panic

part proofs/recording

import crc
import ./checksum { is_one_byte_off, residue }
import ./packet { Broadcast }
import ./stretches { Stretches }

// A recording from its first damaged packet on.
type Rest = Stretches where it.longest == packet.max_size

// Searching 64 KB beyond each damaged packet could take quadratic time. So all those searches
// together only cover as many bytes as have been read, and this many more.
const spare_overshoot = 16 * packet.max_size

// Returns a recording's sound packets, in order.
pub fn split(bytes: [u8]) -> List<[u8]> {
  claim terminates
  claim every heard: [[u8]] {
    if is_made_of(bytes, heard) { result == heard }
  }

  var packets = List<[u8]>(), at: Size = 0
  while announced_end(bytes, at) is some(end) and end <= bytes.size {
    invariant at <= bytes.size
    invariant every heard: [[u8]] {
      if is_made_of(bytes, heard) {
        packets.size <= heard.size
          and packets == heard[..packets.size]
          and is_made_of(bytes[at..], heard[packets.size..])
      }
    }

    if packet.parse(bytes[at..end]) is none { break }
    packets.push(bytes[at..end])
    at = end
  }

  if at < bytes.size { salvage(bytes[at..], edit packets) }
  packets
}

// Adds the sound packets in the rest of a recording, which starts with a damaged one.
fn salvage(bytes: [u8], edit packets: List<[u8]>) {
  from bytes

  // Without its type here, an unoptimized build copies this at each call.
  rest: Rest = Stretches.new(bytes, packet.max_size)
  var at: Size = 0, lost_at: Size? = none, overshoot = 0
  while at < bytes.size {
    if sound_packet(rest, at) is some(found) {
      packets.push(found)
      at += found.size

      // A search for an end that failed went this far. Starting another sooner could take quadratic
      // time.
      if lost_at is some(start) and at - start >= packet.max_size { lost_at = none }
    } else if lost_at is none and end_of_damaged(rest, at, packets, edit overshoot) is some(end) {
      at = end
    } else {
      lost_at = lost_at else at
      at += 1
    }
  }
}

// Returns where a damaged packet ends, if that can be told. `earlier` has the sound ones so far.
// `overshoot` counts all the bytes that have been searched beyond the ends that headers gave.
fn end_of_damaged(rest: Rest, start: Size, earlier: [[u8]], edit overshoot: Int) -> Size? {
  require start < rest.bytes.size

  claim if result is some(end) { start < end <= rest.bytes.size }

  bytes = rest.bytes
  announced = announced_end(bytes, start)
  var believed: Size? = none
  for end in start + packet.overhead + 1..=min(start + packet.max_size, bytes.size) {
    if believed is not none {
      if overshoot >= start + spare_overshoot { break }
      overshoot += 1
    }

    if end < bytes.size and not seems_to_start(bytes[end..]) { continue }

    // If the damage is all in its tag and size, its checksum shows its true end. That outranks the
    // header, so the search goes on to the book's next packet, which can't be inside this one.
    mended = crc.crc32c(0, packet.lead(end - start))
    if rest.crc32c(mended, start + packet.lead_size, end) == residue { return end }
    if end == announced and is_believable(rest, start, end, earlier.last()) { believed = end }
    if believed is not none and seem_to_share_a_book(bytes[start..], bytes[end..]) { break }
  }

  if believed is not none { return believed }

  // What's left is a last packet that was cut short. Noise in a size looks the same, so a sound
  // packet has to vouch for the header.
  end = try announced
  own = broadcast_of(bytes[start..])
  if end <= bytes.size or not earlier.any(sound => broadcast_of(sound) == own) { return none }
  if is_believable(rest, start, end, earlier.last()) { bytes.size } else { none }
}

// Whether all the sound packets that start within a damaged one could be part of its payload.
fn is_believable(rest: Rest, start: Size, end: Int, previous: [u8]?) -> Bool {
  require start < rest.bytes.size

  own = broadcast_of(rest.bytes[start..])
  var at = start + 1, is_doubtful = false
  while at < min(end, rest.bytes.size) {
    found = sound_packet(rest, at) else {
      at += 1
      continue
    }

    // A packet that runs to the very end isn't payload, and a book can't hold its own fingerprint.
    broadcast = broadcast_of(found)
    if at + found.size >= end or broadcast?.fingerprint == own?.fingerprint { return false }

    // A packet seldom crosses a payload's edge by chance. And a stream that goes on in step is far
    // likelier to have had noise in it than to have been copied into another book.
    if at < start + packet.header_size
        or at + found.size > end - packet.checksum_size
        or ((at - start) % found.size == 0 and broadcast == broadcast_of(previous else [])) {
      is_doubtful = true
    }

    at += found.size
  }

  not is_doubtful or (rest.bytes.slice(start, end) is some(damaged) and is_one_byte_off(damaged))
}

// Whether these bytes start with a packet's tag, allowing for one byte that's wrong or cut off.
fn seems_to_start(bytes: [u8]) -> Bool {
  tag = packet.format_tag.le_bytes()
  bytes.get(0) == tag[0] or bytes.get(1) == tag[1]
}

// Whether two headers have the same fingerprint, allowing for damage to half of it.
fn seem_to_share_a_book(a: [u8], b: [u8]) -> Bool {
  at = packet.fingerprint_at
  a.le32(at) == b.le32(at) or a.le32(at + 4) == b.le32(at + 4)
}

fn broadcast_of(bytes: [u8]) -> Broadcast? {
  packet.load_broadcast(try bytes.slice(0, packet.broadcast_size))
}

// Returns where the packet that starts here says that it ends, which may be past the recording's
// end.
fn announced_end(bytes: [u8], start: Size) -> Int? {
  require start <= bytes.size

  start + try packet.announced_size(bytes[start..])
}

// Returns none unless a sound packet starts here.
fn sound_packet(rest: Rest, start: Size) -> [u8]? {
  require start <= rest.bytes.size

  end = try announced_end(rest.bytes, start)
  found = try rest.bytes.slice(start, end)
  if packet.load_broadcast(found) is none or rest.crc32c(0, start, end) != residue { return none }
  found
}
