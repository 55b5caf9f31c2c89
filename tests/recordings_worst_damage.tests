// What README.md says that a damaged recording can cost.

import fountain { Decoder, Encoder, Options }
import ./helpers/books { fine_seeds, water_book }
import ./helpers/schools { finishing_number, found_in, needs, recorded, school }

fn small_water() -> Encoder { Encoder.new(water_book(), Options { symbol_size: 224 }) }

// This book is a recording of another.
fn relay_of(small: Encoder) -> Encoder { Encoder.new(recorded(small, 0, 9999)) }

fn nearly_done(small: Encoder) -> Decoder {
  var decoder = Decoder.for_label(small.label())
  expect decoder.receive_recording(recorded(small, 20_000, 28_999)) == :kept
  expect needs(decoder) == 376
  decoder
}

test "a damaged packet whose end can be told costs a school of the book inside it nothing" {
  small = small_water()
  relay = relay_of(small)
  var decoder = nearly_done(small), changed = relay.packet(1)
  expect decoder.receive_recording(relay.packet(0) + relay.packet(1)[..1055]) == :other_book
  expect needs(decoder) == 376

  changed[27] = 255
  expect decoder.receive_recording(changed + recorded(small, 29_000, 29_499)) == :finished
}

test "a damaged packet whose end can't be told can cost a whole catch, but gives no wrong book" {
  small = small_water()
  bytes = relay_of(small).packet(1)[1..] + recorded(small, 29_000, 29_499)
  var decoder = nearly_done(small)
  expect decoder.receive_recording(bytes) == :restarted and needs(decoder) == 9250
  _ = finishing_number(edit decoder, small, 29_500)
  expect decoder.book() == water_book().bytes
}

test "a lost byte can make a decoder follow the book inside a packet, which a label prevents" {
  small = small_water()
  relay = relay_of(small)
  bytes = relay.packet(1)[1..] + recorded(relay, 100, 2699)
  var for_any = Decoder.new(), for_relay = Decoder.for_label(relay.label())
  expect for_any.receive_recording(bytes) == :kept and for_any.label() == small.label()
  expect for_relay.receive_recording(bytes) == :finished
  expect for_relay.book() == recorded(small, 0, 9999)
}

test "a packet that's cut short can hide an ordinary book's, if its header is believed" {
  water = Encoder.new(water_book())
  fine = fine_seeds()
  cut = water.packet(1)[..128] + recorded(fine, 0, 2)
  expect found_in(water.packet(0) + cut) == [water.packet(0)]

  // The header says that it ends where Fine's packet 4 starts, and the one before is damaged too.
  var fourth = fine.packet(3)
  expect found_in(concat([cut, fourth, fine.packet(4)])).flatten() == recorded(fine, 0, 4)
  fourth[100] ^= 1
  expect found_in(concat([cut, fourth, fine.packet(4)])) == [fine.packet(4)]
}

test "a packet that lost its last byte can be completed by the next, which is lost in its place" {
  water = Encoder.new(water_book())
  expect water.packet(157).last() == 'F'
  var decoder = Decoder.new(), listener = school(water, 157, 157)
  expect decoder.receive_recording(water.packet(157)[..1055] + recorded(water, 158, 159)) == :kept
  _ = listener.receive(water.packet(159))
  expect needs(decoder) == 2049 and decoder.save() == listener.save()
}
