import ../tests/helpers/plain { with_checksum }

test "bytes are one byte off just when some change to one of them passes the checksum" (
  start: [u8; 6],
  changes: [u8; 2],
  places: [u8; 2],
) {
  var bytes = with_checksum(start)
  for i, place in places { bytes[Int(place) % bytes.size] ^= changes[i] }

  var can_be_mended = false
  for at in 0..bytes.size {
    var mended = copy bytes
    for flipped in u8(1)..=255 {
      mended[at] = bytes[at] ^ flipped
      if crc.crc32c(0, mended) == residue { can_be_mended = true }
    }
  }

  expect is_one_byte_off(bytes) == can_be_mended
}
