// Makes packets that no encoder would send.

import ../../wire/packet { Broadcast, Packet }

// Returns a packet with any header and payload, and a good checksum.
pub fn made_up_packet(broadcast: Broadcast, number: u64, payload: [u8]) -> List<u8> {
  var bytes = List.filled(payload.size + packet.overhead, u8(0))
  packet.store(Packet { broadcast, number, payload }, 0, edit bytes)
  bytes
}
