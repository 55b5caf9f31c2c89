// Schools and what they hear, for the tests of saves and recordings.

import fountain { Decoder, Encoder, Outcome, Receipt }
import ../../wire/recording

pub fn whole(outcome: Outcome) -> Receipt { Receipt { outcome, is_whole: true } }
pub fn not_whole(outcome: Outcome) -> Receipt { Receipt { outcome, is_whole: false } }

// Returns a decoder that has heard these packets, with both ends included.
pub fn school(encoder: Encoder, first: u64, last: u64) -> Decoder {
  var decoder = Decoder.new()
  for number in first..=last { _ = decoder.receive(encoder.packet(number)) }
  decoder
}

// Returns these packets end to end, with both ends included.
pub fn recorded(encoder: Encoder, first: u64, last: u64) -> List<u8> {
  var bytes = List<u8>()
  for number in first..=last { bytes.extend(encoder.packet(number)) }
  bytes
}

pub fn found_in(bytes: [u8]) -> List<List<u8>> { recording.split(bytes).map(found => copy found) }

// Sends the packets from this one on, and returns the number of the one that finishes the book.
pub fn finishing_number(edit decoder: Decoder, encoder: Encoder, first: u64) -> u64 {
  for number in first..first + 20_000 {
    if decoder.receive(encoder.packet(number)) == :finished { return number }
  }

  panic("it never finished")
}

pub fn needs(decoder: Decoder) -> Size? { decoder.progress()?.needed_packets }
