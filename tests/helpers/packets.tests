// Makes packets that no encoder would send.

import ../../wire/packet { Broadcast }

// Returns a packet with any header and payload, and a good checksum.
pub fn made_up_packet(broadcast: Broadcast, number: u64, payload: [u8]) -> List<u8> {
  var bytes = concat([[0; packet.header_size], payload, [0; packet.checksum_size]])
  packet.seal(broadcast, number, edit bytes)
  bytes
}
