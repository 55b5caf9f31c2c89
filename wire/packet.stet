// The packet format. Every packet describes its book, so a school can tune in at any time.
//
//   2 bytes   "F1", which names this format and the code behind it
//   2 bytes   the size of a symbol, which isn't 0
//   2 bytes   the number of symbols in a block, which isn't 0
//   6 bytes   the size of the book
//   8 bytes   the book's fingerprint, which is its XXH64
//   8 bytes   the packet's number
//   a symbol  the payload
//   4 bytes   the CRC-32C of all the above
//
// Numbers are little-endian. On the air, the CRC starts from a seed of 0. A save stores packets
// with other seeds (see save.stet).

must not panic

import crc
import xxh
import ./layout { Layout, SymbolCount, SymbolSize }
import ./checksum { residue, residue_shows_checksum }

pub const format_tag: u16 = 0x3146

// Where each field starts, after the tag.
const symbol_size_at = 2
const block_symbols_at = 4
const book_size_at = 6
pub const fingerprint_at = 12
const number_at = 20

pub const header_size = number_at + 8
pub const checksum_size = 4

// A packet's lead is its tag and the size of its symbol, which say where it ends.
pub const lead_size = block_symbols_at

// How many of a header's bytes describe the broadcast.
pub const broadcast_size = number_at

// How many bytes a packet has besides its payload.
pub const overhead = header_size + checksum_size
pub const max_size = overhead + 65_535

// One book, cut in one way. Packets can only be combined if they agree on all of this.
pub data Broadcast { layout: Layout, fingerprint: u64 }

pub data Packet { broadcast: Broadcast, number: u64, payload: [u8] }

pub fn fingerprint(book: [u8]) -> u64 { xxh.xxh64(book) }

// Writes the header and the checksum around a payload that's already in its place.
pub fn seal(broadcast: Broadcast, number: u64, edit bytes: [u8]) {
  require bytes.size == broadcast.layout.symbol_size + overhead

  claim passes_checksum(bytes)
  claim has_header(bytes, broadcast, number)
  claim bytes[header_size..bytes.size - checksum_size]
    == (old bytes)[header_size..bytes.size - checksum_size]

  // The packet reads back.
  claim parse(bytes) is some(packet)
    and packet.broadcast == broadcast
    and packet.number == number
    and packet.payload == (old bytes)[header_size..bytes.size - checksum_size]

  store_header(broadcast, number, edit bytes)
  store_checksum(0, edit bytes)
  proof residue_shows_checksum(bytes, 0)
}

// Writes a whole packet, whose checksum starts from this seed. Copying the payload first and then
// calling `seal` would be slower, since the checksum would have to wait for the header's stores.
pub inline fn store(packet: Packet, seed: u32, edit bytes: [u8]) {
  require packet.payload.size == packet.broadcast.layout.symbol_size
  require bytes.size == packet.payload.size + overhead

  claim passes_checksum_from(bytes, seed) and has_header(bytes, packet.broadcast, packet.number)
  claim bytes[header_size..bytes.size - checksum_size] == packet.payload
  claim parse(bytes, seed) == packet

  store_header(packet.broadcast, packet.number, edit bytes)
  bytes[header_size..][..packet.payload.size].copy_from(packet.payload)
  store_checksum(seed, edit bytes)
  proof residue_shows_checksum(bytes, seed)
}

inline fn store_header(broadcast: Broadcast, number: u64, edit bytes: [u8]) {
  require bytes.size >= header_size

  store_broadcast(broadcast, edit bytes)
  bytes.store_le64(number_at, number)
}

inline fn store_checksum(seed: u32, edit bytes: [u8]) {
  require bytes.size >= checksum_size

  end = bytes.size - checksum_size
  bytes.store_le32(end, crc.crc32c(seed, bytes[..end]))
}

// Writes the start of a header, which is the same in all of a broadcast's packets.
pub inline fn store_broadcast(broadcast: Broadcast, edit bytes: [u8]) {
  require bytes.size >= broadcast_size

  layout = broadcast.layout
  bytes.store_le16(0, format_tag)
  bytes.store_le16(symbol_size_at, u16(layout.symbol_size))
  bytes.store_le16(block_symbols_at, u16(layout.block_symbols))
  bytes.store_le32(book_size_at, u32(layout.book_size % (1 << 32)))
  bytes.store_le16(book_size_at + 4, u16(layout.book_size / (1 << 32)))
  bytes.store_le64(fingerprint_at, broadcast.fingerprint)
}

// Returns none if the checksum is wrong, or the bytes aren't a packet of this format.
pub inline fn parse(bytes: [u8], seed: u32 = 0) -> Packet? {
  claim if not passes_checksum_from(bytes, seed) { result is none }
  claim if result is some(packet) { packet.payload.size == packet.broadcast.layout.symbol_size }

  if bytes.size < overhead { return none }
  end = bytes.size - checksum_size

  // This is quicker than leaving the checksum out, since a packet is usually a whole number of
  // words.
  proof residue_shows_checksum(bytes, seed)
  if crc.crc32c(seed, bytes) != residue { return none }

  broadcast = try load_broadcast(bytes)
  if end - header_size != broadcast.layout.symbol_size { return none }
  Packet { broadcast, number: bytes.load_le64(number_at), payload: bytes[header_size..end] }
}

// Returns the size of the packet that these bytes start with, going by just its lead.
pub fn announced_size(bytes: [u8]) -> Size? {
  if bytes.size < lead_size or bytes.load_le16(0) != format_tag { return none }
  overhead + try SymbolSize.of(bytes.load_le16(symbol_size_at))
}

// Returns the lead of any packet of this size.
pub fn lead(size: Size) -> [u8; lead_size] {
  require overhead < size <= max_size

  (u32(format_tag) | (u32(size - overhead) << 16)).le_bytes()
}

// Reads the start of a header. Returns none if it's of another format, or impossible.
pub inline fn load_broadcast(bytes: [u8]) -> Broadcast? {
  require bytes.size >= broadcast_size

  if bytes.load_le16(0) != format_tag { return none }

  layout = Layout {
    symbol_size: try SymbolSize.of(bytes.load_le16(symbol_size_at)),
    block_symbols: try SymbolCount.of(bytes.load_le16(block_symbols_at)),
    book_size: Int(bytes.load_le32(book_size_at))
      + Int(bytes.load_le16(book_size_at + 4)) * (1 << 32),
  }

  Broadcast { layout, fingerprint: bytes.load_le64(fingerprint_at) }
}

// Whether the bytes begin with the header for this broadcast and number. The places are written out
// here, so that a slip in one of the constants breaks a proof.
pub spec fn has_header(bytes: [u8], broadcast: Broadcast, number: u64) -> Bool {
  bytes.size >= header_size
    and bytes.load_le16(0) == format_tag
    and bytes.load_le16(2) == broadcast.layout.symbol_size
    and bytes.load_le16(4) == broadcast.layout.block_symbols
    and Int(bytes.load_le32(6)) + Int(bytes.load_le16(10)) * (1 << 32) == broadcast.layout.book_size
    and bytes.load_le64(12) == broadcast.fingerprint
    and bytes.load_le64(20) == number
}

// Whether the last four bytes are the CRC-32C of the rest.
pub spec fn passes_checksum(bytes: [u8]) -> Bool { passes_checksum_from(bytes, 0) }

pub spec fn passes_checksum_from(bytes: [u8], seed: u32) -> Bool {
  bytes.size >= 4
    and crc.crc32c_of(seed, bytes[..bytes.size - 4]) == bytes.load_le32(bytes.size - 4)
}

// A change to any one byte of a packet makes it fail its checksum.
pub proof fn damage_shows(bytes: [u8], at: Size, byte: u8) {
  require passes_checksum(bytes), at < bytes.size, byte != bytes[at]

  claim not passes_checksum(bytes.with_item_at(at, byte))

  end = bytes.size - 4
  if at < end { crc.crc32c_shows_change(0, bytes[..end], at, byte) }
}
