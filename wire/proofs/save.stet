// What a save's bytes mean, why it reads back, and why damage only costs the packets near it.

part of save

// Whether these bytes are this packet's record, for offset `at` of a save.
spec fn is_record(record: [u8], at: Size, kept: Packet) -> Bool {
  end = record.size - checksum_size
  record.size == record_size(kept.broadcast)
    and packet.has_header(record, kept.broadcast, kept.number)
    and record[packet.header_size..end] == kept.payload
    and crc.crc32c_of(u32.wrap(at), record[..end]) == record.load_le32(end)
}

spec fn has_record_at(bytes: [u8], at: Int, kept: Packet) -> Bool {
  0 <= at < 1 << 56
    and at + record_size(kept.broadcast) <= bytes.size
    and is_record(bytes[at..at + record_size(kept.broadcast)], at, kept)
}

spec fn start_of(broadcast: Broadcast, index: Int) -> Int {
  header_size + index * record_size(broadcast)
}

// Whether this packet is in a save's record with this index, and that's sound.
pub spec fn has_record(bytes: [u8], index: Int, kept: Packet) -> Bool {
  index >= 0 and has_record_at(bytes, start_of(kept.broadcast, index), kept)
}

pub spec fn has_every_record(packets: [Packet], bytes: [u8], broadcast: Broadcast) -> Bool {
  every index: Int, kept: Packet {
    if kept.broadcast == broadcast and has_record(bytes, index, kept) { packets.has(kept) }
  }
}

spec fn has_only_records(packets: [Packet], bytes: [u8], broadcast: Broadcast) -> Bool {
  every kept in packets {
    kept.broadcast == broadcast
      and kept.payload.size == broadcast.layout.symbol_size
      and any index in 0..bytes.size { has_record(bytes, index, kept) }
  }
}

// Whether a save starts with this many sound records of the broadcast.
spec fn are_sound(bytes: [u8], broadcast: Broadcast, count: Int) -> Bool {
  every index in 0..count {
    any kept: Packet {
      kept.broadcast == broadcast and has_record(bytes, index, kept)
    }
  }
}

spec fn are_in_order(packets: [Packet], bytes: [u8], count: Int) -> Bool {
  packets.size == count and every index in 0..count { has_record(bytes, index, packets[index]) }
}

// One of the packets that `of_packets` is given.
pub spec fn packet_at(broadcast: Broadcast, numbers: [u64], payloads: [u8], index: Int) -> Packet {
  require 0 <= index < numbers.size, payloads.size == numbers.size * broadcast.layout.symbol_size

  size = broadcast.layout.symbol_size
  Packet { broadcast, number: numbers[index], payload: payloads[index * size..index * size + size] }
}

// Whether the bytes begin with a sound header for the rest of them.
spec fn is_sealed(bytes: [u8], kind: Kind, broadcast: Broadcast?) -> Bool {
  bytes.size >= header_size
    and load_header(bytes) is some(header)
    and header.kind == kind
    and header.broadcast == broadcast
    and header.body_size == bytes.size - header_size
    and header.digest == packet.fingerprint(bytes[header_size..])
}

// Whether the bytes are a save that's all there and unchanged, and then some more.
pub spec fn is_added_to(bytes: [u8]) -> Bool {
  bytes.size <= Size.max_items()
    and load_header(bytes) is some(header)
    and header.body_size < bytes.size - header_size
    and header.digest == packet.fingerprint(bytes[header_size..header_size + header.body_size])
}

pub spec fn announces_its_size(bytes: [u8]) -> Bool {
  bytes.size >= header_size and bytes.load_le64(24) == bytes.size - header_size
}

// Each kind of save is whole, and gives any reader just what was put in it, in the same order.
pub proof fn nothing_reads_back(followed: Broadcast?) {
  claim read(of_nothing(), followed) is some(found) and found.is_whole and found.broadcast is none
}

pub proof fn book_reads_back(broadcast: Broadcast, book: [u8], followed: Broadcast?) {
  require book.size == broadcast.layout.book_size, packet.fingerprint(book) == broadcast.fingerprint

  claim read(of_book(broadcast, book), followed) is some(found)
    and found.is_whole
    and found.broadcast == broadcast
    and found.book == book
}

pub proof fn packets_read_back(
  broadcast: Broadcast,
  numbers: [u64],
  payloads: [u8],
  followed: Broadcast?,
) {
  require payloads.size == numbers.size * broadcast.layout.symbol_size
  require payloads.size <= Size.max_items()

  claim read(of_packets(broadcast, numbers, payloads), followed) is some(found)
    and found.is_whole
    and found.broadcast == broadcast
    and found.book is none
    and found.packets.size == numbers.size
    and every index in 0..numbers.size {
      found.packets[index] == packet_at(broadcast, numbers, payloads, index)
    }

  bytes = of_packets(broadcast, numbers, payloads)
  prove (bytes.size - header_size) / record_size(broadcast) == numbers.size
  prove are_sound(bytes, broadcast, numbers.size)
  prove are_in_order(sound_packets(bytes, broadcast), bytes, numbers.size)
}

// Whatever is added after a whole save, any reader gets just what was saved, but not as whole. So a
// whole save that's cut short isn't whole either.
pub proof fn added_bytes_change_nothing(saved: [u8], longer: [u8], followed: Broadcast?) {
  require saved.is_prefix_of(longer), saved.size < longer.size <= Size.max_items()

  claim if read(saved, followed) is some(found) and found.is_whole {
    read(longer, followed) == Contents { ..found, is_whole: false }
  }
}

// A record whose own bytes are left alone stays sound, whatever happens to the rest of the save.
pub proof fn damage_stays_put(saved: [u8], damaged: [u8], index: Int, kept: Packet) {
  spec start = start_of(kept.broadcast, index)
  spec end = start_of(kept.broadcast, index + 1)

  require has_record(saved, index, kept)
  require end <= damaged.size, damaged[start..end] == saved[start..end]

  claim has_record(damaged, index, kept)
}

// If a stretch of bytes reaches into two records, it can't touch many from the one to the other.
pub proof fn stretch_touches_few(
  broadcast: Broadcast,
  at: Int,
  count: Size,
  first: Int,
  last: Int,
) {
  require at < start_of(broadcast, first + 1), start_of(broadcast, last) < at + count

  claim last - first + 1 <= count / broadcast.layout.symbol_size + 2
}
