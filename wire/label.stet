// The label format. A label names a broadcast, in a form that people can print and type.
//
//   20 bytes  the start that all of the broadcast's packets share (see packet.stet)
//    4 bytes  the CRC-32C of those, little-endian
//
// These are written in hex, with a hyphen between each four digits and the next. Hex has no O or I
// to mistake for a digit. The whole broadcast is there, and not a hash of it, so no two share a
// label, and a decoder knows how many blocks to expect.

must not panic

import crc
import ./packet { Broadcast, broadcast_size, checksum_size }

const byte_count = broadcast_size + checksum_size

// How many characters a label has.
const size = byte_count / 2 * 5 - 1

pub fn write(broadcast: Broadcast) -> Text { spell(seal(broadcast)) }

// Returns none unless the text is a label, in capitals or small letters.
pub fn parse(text: [u8]) -> Broadcast? {
  bytes = try unspell(text)
  if crc.crc32c(0, bytes[..broadcast_size]) != bytes.load_le32(broadcast_size) { return none }
  packet.load_broadcast(bytes)
}

fn seal(broadcast: Broadcast) -> [u8; byte_count] {
  var bytes = [u8(0); byte_count]
  packet.store_broadcast(broadcast, edit bytes)
  bytes.store_le32(broadcast_size, crc.crc32c(0, bytes[..broadcast_size]))
  bytes
}

fn spell(bytes: [u8; byte_count]) -> Text {
  var text = ""
  for index, byte in bytes {
    if follows_hyphen(index) { text.push('-') }
    text.push(hex_digit(byte / 16))
    text.push(hex_digit(byte % 16))
  }

  text
}

fn unspell(text: [u8]) -> [u8; byte_count]? {
  if text.size != size { return none }
  var bytes = [u8(0); byte_count]
  for index in 0..byte_count {
    at = place_of(index)
    if follows_hyphen(index) and text[at - 1] != '-' { return none }
    high = try text[at].to_digit(16)
    low = try text[at + 1].to_digit(16)
    bytes[index] = u8(high * 16 + low)
  }

  bytes
}

// Where a byte's two digits start.
fn place_of(index: Size) -> Int { 2 * index + index / 2 }

fn follows_hyphen(index: Size) -> Bool { index > 0 and index % 2 == 0 }

fn hex_digit(value: u8) -> Ascii {
  require value < 16

  if value < 10 { '0' + value } else { 'a' + (value - 10) }
}
