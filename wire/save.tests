import xxh
import ./layout { Layout }
import ../tests/helpers/packets { made_up_packet }
import ../tests/helpers/plain { with_checksum }

const sample = Broadcast {
  layout: Layout { book_size: 5, symbol_size: 3, block_symbols: 2 },
  fingerprint: packet.fingerprint("hello"),
}

fn sample_start() -> List<u8> {
  concat(["F1", [3, 0], [2, 0], [5, 0, 0, 0, 0, 0], xxh.xxh64("hello").le_bytes()])
}

fn by_hand(kind: u8, start: [u8], body: [u8]) -> List<u8> {
  header = concat(["S1", [kind, 0], start, u64(body.size).le_bytes(), xxh.xxh64(body).le_bytes()])
  concat([with_checksum(header), body])
}

test "the format, worked by hand" {
  first = with_checksum(concat([sample_start(), u64(9).le_bytes(), "abc"]), seed: 44)
  second = with_checksum(concat([sample_start(), u64(2).le_bytes(), "def"]), seed: 79)
  expect of_packets(sample, [9, 2], "abcdef") == by_hand(1, sample_start(), first + second)
  expect of_book(sample, "hello") == by_hand(2, sample_start(), "hello")
  expect of_nothing() == by_hand(0, [0; 20], [])
}

test "each kind of save reads back" (numbers: List<u64>) {
  payloads = List.filled_by(3 * numbers.size, at => u8.wrap(at))
  var packets = List<Packet>()
  for i, number in numbers {
    packets.push(Packet { broadcast: sample, number, payload: payloads.chunk(i, 3) })
  }

  expect read(of_packets(sample, numbers, payloads), none)
    == Contents { broadcast: sample, packets, is_whole: true }
  expect read(of_book(sample, "hello"), none)
    == Contents { broadcast: sample, book: "hello".bytes, is_whole: true }
  expect read(of_nothing(), none) == Contents { broadcast: none, is_whole: true }
}

test "a header that doesn't fit its body gives nothing, even with a good checksum" {
  bytes = each(
    by_hand(3, sample_start(), []),
    by_hand(1, [0; 20], []),
    by_hand(0, sample_start(), []),
    by_hand(0, [0; 20], "hello"),
    by_hand(1, sample_start(), "hello"),
    by_hand(1, sample_start(), made_up_packet(sample, 0, "abc")),
    by_hand(2, sample_start(), "jello"),
    of_book(Broadcast { ..sample, fingerprint: packet.fingerprint("hell") }, "hell"),
  )

  if read(bytes, each(none, sample)) is some(found) {
    expect not found.is_whole and found.book is none and found.packets.is_empty()
  }
}

test "a header that announces far more than is there costs no memory" {
  huge = Broadcast { ..sample, layout: Layout { ..sample.layout, book_size: (1 << 48) - 1 } }
  var bytes = each(of_packets(huge, [], []), of_book(huge, []))
  bytes.store_le64(24, each(u64((1 << 48) - 1), u64.max_value()))
  bytes.store_le32(40, crc.crc32c(0, bytes[..40]))
  expect read(bytes, none) == Contents { broadcast: huge, is_whole: false }
}
