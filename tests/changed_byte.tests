// One changed byte in a recording costs just its own packet, whatever the books hold.

import fountain { Decoder, Encoder, Options }
import ./schools { recorded, school, seeds_book, water_book }

// Returns a book's first packet, which now says that its symbol has 512 bytes and not 1,024.
fn with_half_its_size(book: [u8]) -> List<u8> {
  var bytes = Encoder.new(book).packet(0)
  expect bytes[3] == 4
  bytes[3] = 2
  bytes
}

test "a wrong size that ends at a book's \"F1\" doesn't hide the packets after it" {
  water = Encoder.new(water_book())
  damaged = with_half_its_size("Press F1 to see the contents. ".repeat(30))
  var decoder = school(water, 0, 2029)
  expect decoder.receive_recording(damaged + recorded(water, 2030, 2050)) == :finished
}

test "one that ends at a packet inside a book doesn't choose a new decoder's book" {
  fine = Encoder.new(seeds_book(), Options { symbol_size: 200 })
  damaged = with_half_its_size(concat([" ".repeat(516), fine.packet(0)]))
  var decoder = Decoder.new()
  expect decoder.receive_recording(damaged + recorded(Encoder.new(water_book()), 0, 2050))
    == :finished
  expect decoder.book() == water_book().bytes
}
