// What a recording of sound packets is, and why it reads back.

part of recording

// Whether the bytes are just these packets end to end, and each is sound.
spec fn is_made_of(bytes: [u8], heard: [[u8]]) -> Bool {
  first = heard.first() else return bytes.size == 0
  first.size <= min(bytes.size, packet.max_size)
    and bytes[..first.size] == first
    and packet.parse(first) is not none
    and is_made_of(bytes[first.size..], heard[1..])
}

spec fn joined(heard: [[u8]]) -> [u8] {
  first = heard.first() else return []
  first + joined(heard[1..])
}

// Sound packets come back just as they were recorded, whatever their broadcasts and payloads.
pub proof fn sound_packets_read_back(heard: [[u8]]) {
  require joined(heard).size <= Size.max_items()
  require every bytes in heard {
    bytes.size <= Size.max_items() and packet.parse(bytes) is not none
  }

  decreases heard.size

  claim is_made_of(joined(heard), heard)
  claim split(joined(heard)) == heard

  if heard.size > 0 { sound_packets_read_back(heard[1..]) }
}
