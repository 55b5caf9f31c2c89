// A recording is packets end to end, with nothing between them (see packet.stet).

must not panic

import ./packet

// Returns a recording's sound packets, in order.
pub fn split(bytes: [u8]) -> List<[u8]> {
  var packets = List<[u8]>(), at: Size = 0
  while announced_end(bytes, at) is some(end) and end <= bytes.size {
    if packet.parse(bytes[at..end]) is none { break }
    packets.push(bytes[at..end])
    at = end
  }

  packets
}

// Returns where the packet that starts here says that it ends, which may be past the recording's
// end.
fn announced_end(bytes: [u8], start: Size) -> Int? {
  require start <= bytes.size

  start + try packet.announced_size(bytes[start..])
}
