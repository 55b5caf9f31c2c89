// The save format. A save is a header and then a body. The header is:
//
//    2 bytes  "S1", which names this format
//    2 bytes  what the body is: 0 for nothing, 1 for records, or 2 for a finished book
//   20 bytes  the start that all of the broadcast's packets share (see packet.stet), or zeros
//    8 bytes  the size of the body
//    8 bytes  the body's XXH64
//    4 bytes  the CRC-32C of all the above
//
// There's a record for each packet that was kept, in the order they came. It's the packet itself,
// but its CRC starts from the record's offset in the save, modulo 2^32, and not from 0. So it can
// be read with no help from the rest, and only counts in its own place: a packet inside a payload,
// or a second save after the end, isn't mistaken for one.
//
// A save that's all there and unchanged ends where its header says. What follows may be left over
// from an older save, with packets that were dropped since, so it's ignored.
//
// Numbers are little-endian. Later versions have to read all this, so a change needs a new tag.

must not panic

part proofs/save

import crc
import ./packet { Broadcast, Packet, checksum_size }

const format_tag: u16 = 0x3153

// Where each of the header's fields starts, after the tag.
const kind_at = 2
const broadcast_at = 4
const body_size_at = broadcast_at + packet.broadcast_size
const digest_at = body_size_at + 8
const checksum_at = digest_at + 8

pub const header_size = checksum_at + checksum_size

type Kind = nothing | records | book

data Header { kind: Kind, broadcast: Broadcast?, body_size: u64, digest: u64 }

// What could be read of a save.
pub data Contents {
  broadcast: Broadcast?,
  book: [u8]? = none,
  packets: List<Packet> = [],
  is_whole: Bool,
}

// Whether its book and its packets are those of its broadcast.
pub spec fn Contents.is_consistent(self) -> Bool {
  broadcast = @broadcast else return @book is none and @packets.size == 0
  (every kept in @packets {
    kept.broadcast == broadcast and kept.payload.size == broadcast.layout.symbol_size
  })
    and if @book is some(book) {
      book.size == broadcast.layout.book_size and packet.fingerprint(book) == broadcast.fingerprint
    }
}

// Returns the save of a decoder that follows nothing.
pub fn of_nothing() -> List<u8> {
  claim result.size == header_size and is_sealed(result, :nothing, none)

  var bytes = List.filled(header_size, u8(0))
  seal(:nothing, none, edit bytes)
  bytes
}

pub fn of_book(broadcast: Broadcast, book: [u8]) -> List<u8> {
  claim is_sealed(result, :book, broadcast) and result[header_size..] == book

  var bytes = List.filled(header_size + book.size, u8(0))
  bytes[header_size..].copy_from(book)
  seal(:book, broadcast, edit bytes)
  bytes
}

// The payloads are end to end, in the same order as their numbers.
pub fn of_packets(broadcast: Broadcast, numbers: [u64], payloads: [u8]) -> List<u8> {
  require payloads.size == numbers.size * broadcast.layout.symbol_size

  claim result.size == header_size + payloads.size + numbers.size * packet.overhead
  claim is_sealed(result, :records, broadcast)
  claim every index in 0..numbers.size {
    has_record(result, index, packet_at(broadcast, numbers, payloads, index))
  }

  var bytes = List.filled(record_start(broadcast, numbers.size), u8(0))
  for index, number in numbers {
    invariant every done in 0..index {
      has_record(bytes, done, packet_at(broadcast, numbers, payloads, done))
    }

    at = record_start(broadcast, index)
    payload = payloads.chunk(index, broadcast.layout.symbol_size)
    store_record(
      Packet { broadcast, number, payload },
      at,
      edit bytes[at..][..record_size(broadcast)],
    )
  }

  seal(:records, broadcast, edit bytes)
  bytes
}

// Returns what's sound in a save, or none if nothing is. `followed` is the reader's own broadcast.
pub fn read(bytes: [u8], followed: Broadcast?) -> Contents? {
  claim terminates
  claim if result is some(found) { found.is_consistent() }
  claim if result is some(found) and found.is_whole { announces_its_size(bytes) }
  claim if result is some(found) and found.book is not none { found.is_whole or is_added_to(bytes) }

  // It makes up no packet, and misses no sound record of the broadcast that it settles on. For an
  // intact save with more bytes after it, see `added_bytes_change_nothing`.
  claim if result is some(found) {
    every kept in found.packets {
      any index: Int { has_record(bytes, index, kept) }
    }
  }

  claim if result is some(found) and found.book is none and found.broadcast is some(broadcast) {
    has_every_record(found.packets, bytes, broadcast) or is_added_to(bytes)
  }

  // One sound record of the reader's own broadcast settles it, unless the save is another's and
  // intact.
  claim every index: Int, kept: Packet {
    if has_record(bytes, index, kept) and followed == kept.broadcast {
      result is some(found)
        and (found.broadcast == followed or found.is_whole or is_added_to(bytes))
    }
  }

  header = load_header(bytes)
  if header is some(sound) and read_intact(bytes, sound) is some(contents) { return contents }
  broadcast = likeliest_broadcast(bytes, header, followed) else {
    return if header is none { none } else { Contents { broadcast: none, is_whole: false } }
  }

  // This goes on past the end that the header gives, which may be left over from an earlier save.
  Contents { broadcast, packets: sound_packets(bytes, broadcast), is_whole: false }
}

// Returns none unless the save that the header describes is all there and unchanged.
fn read_intact(bytes: [u8], header: Header) -> Contents? {
  require bytes.size >= header_size

  if header.body_size > u64(bytes.size - header_size) { return none }
  saved = bytes[..header_size + Int(header.body_size)]
  body = saved[header_size..]
  if packet.fingerprint(body) != header.digest { return none }

  is_whole = saved.size == bytes.size
  broadcast = header.broadcast else {
    return if body.is_empty() { Contents { broadcast: none, is_whole } } else { none }
  }

  if header.kind == :book {
    is_its_book = body.size == broadcast.layout.book_size and header.digest == broadcast.fingerprint
    return if is_its_book { Contents { broadcast, book: body, is_whole } } else { none }
  }

  packets = sound_packets(saved, broadcast)
  if record_start(broadcast, packets.size) != saved.size { return none }
  Contents { broadcast, packets, is_whole }
}

// Says whose a damaged save is. If it was written over another book's, it can have sound parts of
// both, and the header needn't be its own.
fn likeliest_broadcast(bytes: [u8], header: Header?, followed: Broadcast?) -> Broadcast? {
  announced = header?.broadcast
  if followed is some(own) and (announced == own or not sound_packets(bytes, own).is_empty()) {
    return own
  }

  // Bytes that were added at the end get no say.
  var end = bytes.size
  if header is some(sound) and announced is not none {
    end = header_size + Int(min(sound.body_size, u64(bytes.size)))
  }

  commonest_broadcast(bytes.first_items(end)) else announced
}

// Returns the broadcast whose sound records cover the most bytes.
fn commonest_broadcast(bytes: [u8]) -> Broadcast? {
  var covered = Map<Broadcast, Int>(), at: Size = header_size
  while at < bytes.size {
    invariant every _, count in covered { 0 <= count <= at }

    if load_record(bytes, at) is some(found) {
      covered.get_or_insert(found.broadcast, 0) += record_size(found.broadcast)
      at += record_size(found.broadcast)
    } else {
      at += 1
    }
  }

  covered.entry_list().max_by(entry => entry.value)?.key
}

// Returns the packet in each of this broadcast's records that's sound.
fn sound_packets(bytes: [u8], broadcast: Broadcast) -> List<Packet> {
  spec count = max(bytes.size - header_size, 0) / record_size(broadcast)

  claim result.size <= count
  claim has_every_record(result, bytes, broadcast) and has_only_records(result, bytes, broadcast)
  claim if are_sound(bytes, broadcast, count) { are_in_order(result, bytes, count) }

  var packets = List<Packet>()
  for index in 0..max(bytes.size - header_size, 0) / record_size(broadcast) {
    invariant if are_sound(bytes, broadcast, count) { are_in_order(packets, bytes, index) }

    found = load_record(bytes, record_start(broadcast, index)) else continue
    if found.broadcast == broadcast {
      prove has_record(bytes, index, found)
      packets.push(found)
    }
  }

  packets
}

// Writes the header before a body that's already in its place.
fn seal(kind: Kind, broadcast: Broadcast?, edit bytes: [u8]) {
  require bytes.size >= header_size
  proved require (kind == :nothing) == (broadcast is none)

  claim is_sealed(bytes, kind, broadcast) and bytes[header_size..] == (old bytes)[header_size..]

  digest = packet.fingerprint(bytes[header_size..])
  bytes.store_le16(0, format_tag)
  bytes.store_le16(kind_at, u16(Int(kind)))
  edit described = bytes[broadcast_at..body_size_at]
  described.fill(0)
  if broadcast is some(followed) { packet.store_broadcast(followed, edit described) }
  bytes.store_le64(body_size_at, u64(bytes.size - header_size))
  bytes.store_le64(digest_at, digest)
  bytes.store_le32(checksum_at, crc.crc32c(0, bytes[..checksum_at]))
}

fn load_header(bytes: [u8]) -> Header? {
  if bytes.size < header_size or bytes.load_le16(0) != format_tag { return none }
  if crc.crc32c(0, bytes[..checksum_at]) != bytes.load_le32(checksum_at) { return none }

  kind = try Kind.all.get(bytes.load_le16(kind_at))
  broadcast = packet.load_broadcast(bytes[broadcast_at..body_size_at])
  if (kind == :nothing) != (broadcast is none) { return none }
  Header {
    kind,
    broadcast,
    body_size: bytes.load_le64(body_size_at),
    digest: bytes.load_le64(digest_at),
  }
}

fn record_size(broadcast: Broadcast) -> Size { broadcast.layout.symbol_size + packet.overhead }

fn record_start(broadcast: Broadcast, index: Size) -> Int {
  require index * record_size(broadcast) <= 1 << 55

  header_size + index * record_size(broadcast)
}

// Fills in the record that starts at offset `at` of a save.
fn store_record(kept: Packet, at: Size, edit record: [u8]) {
  require kept.payload.size == kept.broadcast.layout.symbol_size
  require record.size == record_size(kept.broadcast)

  claim is_record(record, at, kept)

  packet.store(kept, u32.wrap(at), edit record)
}

// Returns none unless a sound record starts here.
fn load_record(bytes: [u8], at: Size) -> Packet? {
  claim if result is some(found) { has_record_at(bytes, at, found) }
  claim every kept: Packet {
    if has_record_at(bytes, at, kept) and (at - header_size) % record_size(kept.broadcast) == 0 {
      result == kept
    }
  }

  if bytes.size - at < packet.overhead { return none }
  size = record_size(try packet.load_broadcast(bytes[at..]))

  // Testing the place first keeps a search from taking a long CRC at each byte that looks right.
  if (at - header_size) % size != 0 or bytes.size - at < size { return none }
  packet.parse(bytes[at..at + size], seed: u32.wrap(at))
}
