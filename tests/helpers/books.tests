// The books and packets that several files of tests use.

import fountain { Encoder, Options, SymbolSize }
import ./packets { made_up_packet }
import ../../wire/packet

// With the default options, each of these books is one block of 2,051 symbols.
pub fn water_book() -> Text { "Water runs downhill. ".repeat(100_000) }
pub fn seeds_book() -> Text { "Seeds need sunlight. ".repeat(100_000) }

// This is Seeds in two blocks of 5,250 symbols.
pub fn fine_seeds() -> Encoder { Encoder.new(seeds_book(), Options { symbol_size: 200 }) }

// If a packet of this book had 512 bytes of payload, it would end where the one inside starts.
pub fn book_with_a_packet() -> List<u8> { concat([" ".repeat(516), fine_seeds().packet(0)]) }

pub const small = Options { symbol_size: 4, max_block_symbols: 10 }

// Each of these is three blocks of nine symbols.
pub fn short_water_book() -> Text { "Water runs downhill. ".repeat(5) }
pub fn short_water() -> Encoder { Encoder.new(short_water_book(), small) }
pub fn short_seeds() -> Encoder { Encoder.new("Seeds need sunlight. ".repeat(5), small) }

// This is one block of five symbols. Its packets have 36 bytes, so they fit inside others.
pub fn tiny_seeds() -> Encoder {
  Encoder.new("Seeds need sunlight.", Options { symbol_size: 4 })
}

// These are for generated books, and their options.
pub type ShortBook = List<u8> where it.size <= 100
pub type Tiny = Int where 1 <= it <= 12

// Returns a packet with another payload, and a good checksum.
pub fn forged(sound: [u8], payload: [u8]) -> List<u8> {
  sent = packet.parse(sound) else panic("the packet is sound")
  made_up_packet(sent.broadcast, sent.number, payload)
}

// Returns a wrong packet with a good checksum, for a book with the default size of symbol.
pub fn wrong_packet(encoder: Encoder, number: u64) -> List<u8> {
  forged(encoder.packet(number), "oops".repeat(256))
}

// Returns a packet of the book with this title, with any payload.
pub fn carrying(title: Str, payload: [u8]) -> List<u8> {
  forged(Encoder.new(title, Options { symbol_size: SymbolSize(payload.size) }).packet(0), payload)
}
