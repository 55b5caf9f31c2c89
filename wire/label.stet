// The label format. A label names a broadcast, in a form that people can print and type.
//
//   20 bytes  the start that all of the broadcast's packets share (see packet.stet)
//    4 bytes  the CRC-32C of those, little-endian
//
// These are written in hex, with a hyphen between each four digits and the next. Hex has no O or I
// to mistake for a digit. The whole broadcast is there, and not a hash of it, so no two share a
// label, and a decoder knows how many blocks to expect.

must not panic

import crc
import ./checksum { burst_shows, residue_shows_checksum }
import ./packet { Broadcast, broadcast_size, checksum_size, passes_checksum }

const byte_count = broadcast_size + checksum_size

// How many characters a label has.
const size = byte_count / 2 * 5 - 1

pub fn write(broadcast: Broadcast) -> Text {
  claim result.size <= 64 and is_plain(result)

  spell(seal(broadcast))
}

// Returns none unless the text is a label, in capitals or small letters.
pub fn parse(text: [u8]) -> Broadcast? {
  bytes = try unspell(text)
  if crc.crc32c(0, bytes[..broadcast_size]) != bytes.load_le32(broadcast_size) { return none }
  packet.load_broadcast(bytes)
}

fn seal(broadcast: Broadcast) -> [u8; byte_count] {
  claim passes_checksum(result) and packet.load_broadcast(result) == broadcast

  var bytes = [u8(0); byte_count]
  packet.store_broadcast(broadcast, edit bytes)
  bytes.store_le32(broadcast_size, crc.crc32c(0, bytes[..broadcast_size]))
  bytes
}

fn spell(bytes: [u8; byte_count]) -> Text {
  claim spells(result, bytes) and is_plain(result)

  var text = ""
  for index, byte in bytes {
    invariant text.size == place_of(index) - Int(follows_hyphen(index)) and is_plain(text)

    if follows_hyphen(index) { text.push('-') }
    text.push(hex_digit(byte / 16))
    text.push(hex_digit(byte % 16))
  }

  text
}

fn unspell(text: [u8]) -> [u8; byte_count]? {
  claim if result is some(found) { spells(text, found) }
  claim every meant: [u8; byte_count] {
    if spells(text, meant) { result == meant }
  }

  if text.size != size { return none }
  var bytes = [u8(0); byte_count]
  for index in 0..byte_count {
    at = place_of(index)
    if follows_hyphen(index) and text[at - 1] != '-' { return none }
    high = try text[at].to_digit(16)
    low = try text[at + 1].to_digit(16)
    bytes[index] = u8(high * 16 + low)
  }

  bytes
}

// Where a byte's two digits start.
fn place_of(index: Size) -> Int { 2 * index + index / 2 }

fn follows_hyphen(index: Size) -> Bool { index > 0 and index % 2 == 0 }

fn hex_digit(value: u8) -> Ascii {
  require value < 16

  if value < 10 { '0' + value } else { 'a' + (value - 10) }
}

pub spec fn is_plain(text: [u8]) -> Bool {
  every c in text { c is '0'..='9' | 'a'..='z' | '-' }
}

// Whether the text is these bytes in hex, in either case, with each hyphen in its place.
spec fn spells(text: [u8], bytes: [u8; byte_count]) -> Bool {
  text.size == size and every index in 0..byte_count { spells_byte(text, index, bytes[index]) }
}

spec fn spells_byte(text: [u8], index: Size, byte: u8) -> Bool {
  at = place_of(index)
  at + 1 < text.size
    and (not follows_hyphen(index) or text[at - 1] == '-')
    and digit_of(text[at]) == byte / 16
    and digit_of(text[at + 1]) == byte % 16
}

// A label reads back as its broadcast, in any mix of capitals and small letters.
pub proof fn reads_back(broadcast: Broadcast, typed: [u8]) {
  claim if typed.equals_no_case_ascii(write(broadcast)) { parse(typed) == broadcast }
}

pub proof fn labels_differ(first: Broadcast, second: Broadcast) {
  claim (write(first) == write(second)) == (first == second)

  // Each label reads back as its own broadcast, and one text can't read as two.
  reads_back(first, write(first))
  reads_back(second, write(second))
}

// Nothing else reads as that broadcast.
pub proof fn has_one_spelling(typed: [u8]) {
  claim if parse(typed) is some(broadcast) { typed.equals_no_case_ascii(write(broadcast)) }

  if unspell(typed) is some(bytes) and parse(typed) is some(broadcast) {
    has_one_seal(bytes, broadcast)
    same_bytes_look_alike(typed, write(broadcast), bytes)
  }
}

proof fn has_one_seal(bytes: [u8; byte_count], broadcast: Broadcast) {
  require passes_checksum(bytes), packet.load_broadcast(bytes) == broadcast

  claim bytes == seal(broadcast)
}

proof fn same_bytes_look_alike(a: [u8], b: [u8], bytes: [u8; byte_count]) {
  require spells(a, bytes), spells(b, bytes)

  claim a.equals_no_case_ascii(b)

  prove every at in 0..size { a[at].lower_ascii() == b[at].lower_ascii() } by {
    // In both texts, this character is fixed by the same byte.
    prove spells_byte(a, byte_at(at), bytes[byte_at(at)])
    prove spells_byte(b, byte_at(at), bytes[byte_at(at)])
  }
}

// Which byte a character belongs to. A hyphen goes with the one that follows it.
spec fn byte_at(at: Int) -> Int { (2 * at + 2) / 5 }

// This covers a character that's left out or added.
pub proof fn wrong_size_shows(broadcast: Broadcast, typed: [u8]) {
  claim if typed.size != write(broadcast).size { parse(typed) is none }
}

// This covers one wrong character, and two neighbors that are swapped.
pub proof fn slip_shows(broadcast: Broadcast, typed: [u8], at: Size) {
  claim if differs_only_in_pair(typed, write(broadcast), at) { parse(typed) is none }

  text = write(broadcast)
  if differs_only_in_pair(typed, text, at)
      and unspell(typed) is some(bytes)
      and passes_checksum(bytes) {
    sealed = seal(broadcast)
    first = min(byte_at(at), byte_count - 4)
    prove every i in 0..byte_count { first <= i < first + 4 or bytes[i] == sealed[i] } by {
      prove spells_byte(typed, i, bytes[i]) and spells_byte(text, i, sealed[i])
    }

    // Both would have the same CRC, so they'd be the same bytes, and the texts wouldn't differ.
    residue_shows_checksum(bytes, 0)
    residue_shows_checksum(sealed, 0)
    burst_shows(bytes, sealed, first)
    same_bytes_look_alike(typed, text, bytes)
  }
}

// Whether two texts differ by more than case, and only at `at`, the place after it, or both.
pub spec fn differs_only_in_pair(a: [u8], b: [u8], at: Int) -> Bool {
  a.size == b.size and not a.equals_no_case_ascii(b) and every i in 0..a.size {
    at <= i <= at + 1 or a[i].lower_ascii() == b[i].lower_ascii()
  }
}
