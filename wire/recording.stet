// A recording is packets end to end, with nothing between them (see packet.stet).

must not panic

import ./checksum { residue }
import ./packet
import ./stretches { Stretches }

// Returns a recording's sound packets, in order.
pub fn split(bytes: [u8]) -> List<[u8]> {
  var packets = List<[u8]>(), at: Size = 0
  while announced_end(bytes, at) is some(end) and end <= bytes.size {
    if packet.parse(bytes[at..end]) is none { break }
    packets.push(bytes[at..end])
    at = end
  }

  if at < bytes.size { salvage(bytes[at..], edit packets) }
  packets
}

// Adds the sound packets in the rest of a recording, which starts with a damaged one.
fn salvage(bytes: [u8], edit packets: List<[u8]>) {
  from bytes

  rest = Stretches.new(bytes, packet.max_size)
  var at: Size = 0
  while at < bytes.size {
    if sound_packet(rest, at) is some(found) {
      packets.push(found)
      at += found.size
    } else {
      at += 1
    }
  }
}

// Returns where the packet that starts here says that it ends, which may be past the recording's
// end.
fn announced_end(bytes: [u8], start: Size) -> Int? {
  require start <= bytes.size

  start + try packet.announced_size(bytes[start..])
}

// Returns none unless a sound packet starts here.
fn sound_packet(rest: Stretches, start: Size) -> [u8]? {
  require start <= rest.bytes.size

  end = try announced_end(rest.bytes, start)
  found = try rest.bytes.slice(start, end)
  if packet.load_broadcast(found) is none or rest.crc32c(0, start, end) != residue { return none }
  found
}
