# fountain
A fountain code, for sending a book over a one-way broadcast. The encoder makes an endless stream of packets. Each school rebuilds the book from whichever ones it catches, in any order, once it has slightly more than the book's own size.

Add it to your program with `stet add DIR school/fountain`, where DIR is this folder.

```stet
import school/fountain { Decoder, Encoder }
import school/fountain/channel { Channel, Conditions }

fn main() {
  book = "Water runs downhill. ".repeat(100_000)
  encoder = Encoder.new(book)

  var radio = Channel.new(Conditions { loss: 0.3, damage: 0.01 }, seed: 1)
  var decoder = Decoder.new(), number = u64(0)
  while decoder.book() is none {
    for heard in radio.carry(encoder.packet(number)) { _ = decoder.receive(heard) }
    number += 1
  }

  Console.print("Identical: {decoder.book() == book.bytes}, after {number} packets were sent")
}
```

| Call | What it does |
|-|-|
| `Encoder.new(book, options)` | Cuts the book into blocks and adds parity. By default a symbol has 1,024 bytes, and a block up to 8,192 symbols. `Options` can set either from 1 to 65,535. |
| `encoder.packet(number)` | Returns any packet of the stream. It's one symbol and 32 bytes long. |
| `encoder.label()` | Returns the broadcast's label, for a timetable. |
| `label_of(bytes)` | Returns a packet's label, to see what's on the air, or none if it's damaged. |
| `Decoder.new()` | Makes a decoder that follows the first book that it hears. It needs no settings. |
| `Decoder.for_label(text)` | Makes a decoder that waits for the book with that label, or fails with `InvalidLabel`. |
| `decoder.receive(bytes)` | Takes one packet, and returns `:kept`, `:finished`, `:not_needed`, `:damaged`, `:other_book` or `:restarted` (see fountain.stet). |
| `decoder.receive_recording(bytes)` | Takes packets that were recorded end to end, and returns one of those answers for them all. |
| `decoder.book()` | Returns the book, or none until it's finished. |
| `decoder.progress()` | Says how many of the blocks are decoded, and how many more packets are needed at the least, or none while it follows nothing. It's cheap enough to ask after every packet. |
| `decoder.save()` | Returns all that it knows, as bytes to store or carry. |
| `decoder.receive_save(bytes)` | Takes any decoder's save. It returns an `outcome`, as for a packet, and `is_whole`. |
| `decoder.label()` | Returns the label that it follows, or none while it follows nothing. |
| `radio.carry(packet)` | Returns what one school hears, after loss, outages, duplication, damage and delay. `drain()` returns the packets that are still on their way. |

The checksum and the fingerprint catch accidents, and not forgery. Someone who can transmit could send a different book, since nothing is signed. They could pick packets that make a block take cubic time, which is seconds at the default size and many minutes at the largest. And they could build a book to fool the checksum of a damaged packet around it, or to hold its own fingerprint.

## Waiting for a book
If a station sends books one after another, the first packet that a school hears may be a late one of the last book, and `Decoder.new()` would follow that book for good. So the station prints each broadcast's label in its timetable, and the school names the one that it wants.

```stet
import school/fountain { Decoder, Encoder }

fn main() -> u8 {
  seeds = Encoder.new("Seeds need sunlight. ".repeat(100_000))
  water = Encoder.new("Water runs downhill. ".repeat(100_000))
  Console.print("Tonight's book is {water.label()}")

  typed = "4631-0004-0308-200B-2000-0000-D6CC-6595-64B7-2496-A53B-CFE8"
  var decoder = Decoder.for_label(typed) catch problem {
    Console.print("{problem}")
    return 1
  }

  var number = u64(0)
  while decoder.book() is none {
    _ = decoder.receive(seeds.packet(number))  // This is :other_book, even the first time.
    _ = decoder.receive(water.packet(number))
    number += 1
  }

  Console.print("Finished after {number} of its packets")
  0
}
```

A label has 59 characters, which are hex digits and hyphens (see wire/label.stet). It names a book and the way that it's cut, so `Options` that give another size of symbol or block give another label.

Capitals and small letters count as the same. Any other difference is refused, so trim a line that was typed before you pass it. A label has its own checksum, which always catches one character wrong, left out or added, and two different neighbors swapped. Until packets arrive, a decoder takes the same memory however large its book is.

## Going on the next evening
A new decoder that takes a whole save is just like the one that made it, so stopping costs nothing. Each run of this program is one evening, and the third finishes the book.

```stet
import io
import school/fountain { Decoder, Encoder }

fn main() -> u8 {
  water = Encoder.new("Water runs downhill. ".repeat(100_000))
  var decoder = Decoder.for_label(water.label())

  // Each broadcast has a file of its own, so that one book's catch never replaces another's.
  file: Path = "./{water.label()}.save"
  if io.exists(file) {
    receipt = decoder.receive_save(io.read(file))
    if receipt.outcome == :other_book {
      Console.print("{file} is another book's save. Move it away, and try again")
      return 1
    }

    if not receipt.is_whole { Console.print("The save was damaged, so some packets may be lost") }
  }

  // The power lasts for 800 packets, from wherever the station has got to.
  first = u64(Random.below(1 << 40))
  for number in first..first + 800 { _ = decoder.receive(water.packet(number)) }

  io.save(file, decoder.save())
  if decoder.progress() is some(progress) {
    Console.print("It needs at least {progress.needed_packets} more packets")
  }

  0
}
```

To try it, make a program with `stet new evening tool empty`. In its folder, run `stet add DIR school/fountain`, which can take a few minutes the first time, and put the code above in src/main.stet. A new program isn't allowed to use any file, so add this line to its package.stet, under `limits src/main.stet`:

    may edit ./*.save

Then each `stet run` is one evening. To go on from a save that has another name, such as catch.save, first rename it to its broadcast's label in small letters, followed by `.save`.

## Pooling with a neighbor
Any decoder can take any save of its book, and then knows all that both knew. It doesn't matter who takes whose, or how often.

```stet
import school/fountain { Decoder, Encoder }

fn main() {
  water = Encoder.new("Water runs downhill. ".repeat(100_000))
  var hill = Decoder.new(), valley = Decoder.new()
  for number in u64(0)..1200 { _ = hill.receive(water.packet(number)) }
  for number in u64(1000)..2100 { _ = valley.receive(water.packet(number)) }

  // Neither has enough alone. The valley's save finishes the hill's book, and the hill's new save
  // takes that back. Both lines say "finished".
  Console.print("{hill.receive_save(valley.save()).outcome}")
  Console.print("{valley.receive_save(hill.save()).outcome}")
}
```

A save is 44 bytes and then the packets that were kept, or the book once it's finished (see wire/save.stet). If it's damaged, `is_whole` is false, and the decoder takes what's sound:
- A save that's all there and unchanged ends where its header says, and whatever follows is ignored, of any book. So a save can be written over a longer one without shortening the file. This comes before the other rules, and has a cost: if a failed write leaves the older save intact at the start, only that one is taken.
- In an unfinished save, each stretch of n bytes that's changed or cut off the end costs at most n / symbol size + 2 packets, even at its very start.
- Bytes that are put in or taken out cost all the packets after them.
- A finished save has nothing to spare, so any damage before its end, even to its header, costs its whole book. Keep the book itself too.
- If nothing can be read, the outcome is `:damaged`, and nothing changes.

A damaged save that was written over another can have sound parts of both. If they're of one book, all are taken, even packets that a restart had dropped. If they're of two, a decoder that's made from a label takes its own book's, while `Decoder.new()` has to guess (see NOTES.md).

## Taking a recording
Some radios write the packets that they hear end to end, in a recording. A decoder takes one in a single call, and each packet counts as if it had been heard alone. They can be of any books, with any sizes of symbol.

```stet
import school/fountain { Decoder, Encoder, Options }

fn main() {
  water = Encoder.new("Water runs downhill. ".repeat(100_000))
  seeds = Encoder.new("Seeds need sunlight. ".repeat(100_000), Options { symbol_size: 200 })
  var decoder = Decoder.for_label(water.label())

  // This prints "kept" for the first evening, and "finished" for the second.
  for evening in u64(0)..2 {
    var recording = List<u8>()  // A real school would read its radio's file.
    for number in evening * 1100..(evening + 1) * 1100 {
      recording.extend(seeds.packet(number))
      recording.extend(water.packet(number))
    }

    Console.print("{decoder.receive_recording(recording)}")
  }
}
```

The answer is the first of these that any packet gave: `:finished`, `:restarted`, `:kept`, `:not_needed`, `:other_book`. If there's none, it's `:damaged`, and nothing changes.
- Each recording stands alone. A last packet that's cut short is dropped, and isn't joined to the next recording.
- Other damaged packets are dropped too, and reading goes on at the next sound one.
- One changed byte in a recording costs just its own packet, whatever the books hold.
- What looks like a packet inside a damaged one's payload is left alone, since a book can have packets in it. But a header that points past the recording's end is believed only if an earlier sound packet of that recording is of the same broadcast.
- Where a damaged packet's end can't be told, every sound packet after its start is taken. NOTES.md has the exact rules.

### What more damage can cost
If bytes are lost or added, or more than one is changed, a recording can't always show which packets were heard. It never gives a wrong book, since the fingerprint is checked, but these are its limits:
- **A book that holds packets,** such as a recording of another broadcast, can cost a school its whole catch, however large. After one lost byte, the packets inside a damaged one may be taken as if they had been heard. `Decoder.new()` may then follow that inner book for good, though it isn't on the air. And a payload is a sum of symbols, so the packets inside it can be wrong and still have good checksums. A decoder that follows the inner book keeps them, and later answers `:restarted` and drops all that it had. Its saves can pass them on to a neighbor.
- **A label** guards against following the wrong book. Packets from inside a damaged one are then turned away, unless they're of the very broadcast that it names. So it doesn't prevent that restart.
- **Ordinary books** can lose the sound packets that lie where a damaged header says that its payload is, which is at most 64 KB for each such header. At a recording's end, that happens when a packet of a broadcast that was already heard is cut short, and another's shorter packets follow in its place. Elsewhere it takes more damage just before the end that the header gives, or a rare chance. And one in 256 packets that lose their last byte is completed by the next one's first, so that the next is lost in its place.

## The demo
A dozen schools, each with its own bad reception, rebuild a made-up ten-megabyte book:

    stet build demo/main.stet -o tmp/demo && tmp/demo

That takes about 0.15 s in all, on four cores of a recent Xeon.

## Speed and memory
bench/shelf.stet sends ten such books to the dozen schools, two of them with 200-byte symbols. It takes about 1.9 s on four cores or 2.8 s on one, and 176 MB, of which 140 MB is the schools' books, the original and the encoder's copy.

Most calls of `receive` just store a payload. The call that finishes a book solves all its blocks, unless they're under 64 KB, and takes about 4 ms for ten megabytes. That call, peeling and `Encoder.new` use idle cores, and give the same answers on any number of them.

A decoder writes the book over the payloads that it stored. With the default options it needs about 1.6 times a ten-megabyte book's size in memory, and 1.4 times a much larger one's. A book of one block, or with symbols of up to 256 bytes, takes two or three times its size. Tiny symbols take far more, since their equations outweigh them: 3.5 times the book's size with 64 bytes, 10 times with 16, and 140 times with one. Blocks of just a few symbols multiply that by up to 20: in blocks of 2, ten megabytes with 16-byte symbols take about 2 GB.

Making or taking a save of ten megabytes takes 5 to 20 ms with the default options, damaged or not, and under 0.2 s with 16-byte symbols or the largest or smallest blocks. But with 16-byte symbols, a school that's nearly done can take 0.7 to 1.7 s over packets that it already has. Otherwise, taking one costs about as much as hearing its packets did. So with one-byte symbols, where the save is 330 MB, it takes 2 s. So that it can save, a decoder keeps a byte or so for each packet's number.

Taking a recording of ten megabytes takes 10 to 25 ms with the default options, or up to 60 ms if most of its packets are damaged, and under 0.1 s with tiny symbols. Bytes that were made to look like packets all through took half a second. Tiny blocks take longer, as they do packet by packet: with one symbol in a block, it's 0.1 s with 1,024-byte symbols, 0.7 s with 64, and 1 to 2 s with 32 or 16. The call needs 16 bytes for each packet, and a quarter of the size of all that follows the first damage.

An encoder holds the book and its parity. That's a few percent extra for large blocks, but at least 36 symbols for every block, however small.

## How it works
- **Precode** (code/). A block gets a few percent of sparse parity symbols, and 32 dense ones.
- **Packets** (code/equations.stet, wire/). A packet's number picks its block, then 1 to 32 symbols by a soliton distribution, and two dense parity symbols. The format is at the top of wire/packet.stet.
- **Decoding** (solver/). The decoder peels, inactivates a symbol whenever it stalls, and eliminates over the inactive ones, which are 150 to 250 of 5,000. Each later packet goes straight into that small system. When one block has to be peeled, those that are nearly full are peeled beside it.
- **Solving** (solver/solving.stet). Payloads are only added up once the rank is full, in stripes of up to 256 bytes of each symbol, which fit a core's cache.

A few percent of spare packets are nearly always enough for each block of several hundred symbols or more. With the default options, a block needs under two packets more than it has symbols, on average. The largest blocks need about 0.1% more. A book of several blocks takes more on a lossy channel, while the unluckiest block catches up. With half the packets lost, that's typically 0.5% for ten megabytes and 2% for a gigabyte. Smaller blocks make it worse: ten megabytes in blocks of 500 symbols take 6% more.

## What's proved
**Packets**
- `receive` drops a packet that fails its checksum, and leaves the decoder exactly as it was. Changing any one byte of a packet makes it fail. No bytes can make the parser panic.
- The blocks that a book is cut into cover each of its bytes exactly once. An encoder holds each block's share of the book, with parity that satisfies every equation of the precode.
- An encoder keeps to its `Options`, and each packet is one symbol and 32 bytes long.
- The stream goes in rounds, and each round has exactly one packet for every block.
- `Encoder.packet` never panics. Its packet parses back with the book's header and its number, and the payload is the sum of the symbols that the number picks.
- A decoder follows the book that its label names, or without a label the first that it hears or takes a save of, and keeps to it through a restart. It drops every packet of another book, and stays exactly as it was.
- `receive` returns `:finished` exactly when the book appears, and nothing that's heard afterward changes it.

**Labels**
- A label has at most 64 ASCII letters, digits and hyphens. Two broadcasts have the same label exactly when a decoder counts them as the same book.
- A label reads back as its broadcast, in any mix of capitals and small letters, and no other text does.
- A label with one character wrong, left out or added, or with two different neighbors swapped, is refused.
- `Decoder.for_label` always ends, and never panics or allocates, whatever the text. Its decoder starts with no book, at 0 of that book's blocks.
- Every packet has its encoder's label, and `label_of` gives none for just the bytes that a decoder calls damaged. A decoder gives the label that it follows.

**Saves**
- Reading a save's bytes always ends and never panics, whatever they are. It gives no packet that isn't there with a good checksum, and no book without its broadcast's size and fingerprint.
- What's written into a save reads back as whole, with the same broadcast, and the same book or the same packets in the same order. A save of packets is 44 bytes larger than they are.
- A whole save is no longer whole if it's cut short or added to. Bytes that are added after it change nothing else that's read, whatever they are.
- A stretch of n bytes touches at most n / symbol size + 2 of a save's packets. Every packet that's unchanged and in its place is still read for a decoder that follows its broadcast, unless the bytes now start with another save that's all there and unchanged. Bytes that are put in or taken out move all the later packets, which are then lost.
- A save that's `:damaged` or `:other_book` leaves the decoder exactly as it was, and so does any save once it's finished. A decoder keeps to its broadcast, or if it had none, follows the save's.
- `receive_save` answers `:finished` exactly when the book appears. A saved book that's read finishes any unfinished decoder of its broadcast.

**Recordings**
- Searching a recording for packets always ends and never panics, whatever its bytes.
- A decoder ends up exactly as if it had heard the packets that were found, one by one. The answer is `:damaged` or one that a packet gave.
- If a recording has nothing but sound packets, just those are found, in order. If it's damaged or cut short anywhere, which packets are found is only tested. Some may be missed, or come from inside a damaged packet, as "What more damage can cost" says.
- A recording that's `:damaged` or `:other_book` leaves the decoder exactly as it was, and so does any recording once it's finished. A decoder keeps to its broadcast.
- `receive_recording` answers `:finished` exactly when the book appears.

**One block's solver** (solver/system.stet, solver/solving.stet), for any size of block and any packets, in any order and with any repeats
- It works on the same equations as the encoder, and only drops a packet whose equation follows from those it kept.
- It's solvable exactly when those equations have one solution, which is when plain Gaussian elimination would solve them.
- If it's given the payloads that the encoder sent, it gives back exactly the block's bytes. That also holds when several blocks are solved together.
- Peeling, elimination and solving never panic, as long as their callers pass the checks below. The peeler's loops all end.

**Where the proofs stop.** solver/assembly.stet and solver/block.stet send each packet to its block, store its payload and its number (solver/numbers.stet), count how many are needed, choose when to peel and to solve, and join the book. That's only tested. So the solver's rules aren't proved of a whole `Decoder`. Nor is it proved that one keeps the packets that it reads, takes them without a panic, or ever finishes, whether they come alone, in a save or in a recording. `stet add` still counts guards, loops and calls of `panic` in the proved code, since it doesn't read the claims that rule them out.

**Checked at run time**
- A book is only handed over if it has the 64-bit fingerprint that its packets announced.
- A block is peeled with no more packets than it has symbols, takes no packet once it's solvable, and is only solved when it's solvable and its payloads are all stored. A failure of one of these would be a panic.

**Only tested**
- That a whole decoder finishes with the original book, and decodes each block on the same packet as plain Gaussian elimination. The two are compared after every packet: on generated orders and repeats, on unfair choices of packets for blocks of up to 2,000 symbols, on a block of 8,192, on books whose blocks are solved together, and on the ten-megabyte book.
- That a decoder made from a label gives the same answer to each of its book's packets as one that heard nothing else, and so finishes on the same packet.
- That a decoder's save has just the packets that it kept, and that one which goes on from it gives the same answers. The two are compared after every packet, with stops at random, and through restarts.
- That schools which pool decode each block when plain Gaussian elimination on all their packets would. Three take each other's saves at random, and every answer and progress is compared.
- That a save with bytes changed isn't whole, and that a decoder which follows nothing finds a damaged save's broadcast.
- The order in which a recording's answers outrank each other, and which packets are found in one that's cut short or damaged (wire/stretches.stet, tests/recordings_damaged.tests, tests/recordings_worst_damage.tests). That includes the rule that one changed byte costs just its own packet (tests/recordings_with_a_changed_byte.tests).
- That the assembly doesn't panic, whatever a header announces. Made-up packets with symbols of any size are sent until every block is solved, and again after a restart. A save's packets go the same way.
- That `Encoder.new` and `Decoder.save` don't panic, and that `progress` counts right.
- That packets and labels stay the same from one version to the next, and that the first version's saves are still read.
- That the example of going on leaves other books' saves alone (test/going_on.sh), and runs as a new program (slow/new_program.sh, which is run by hand).
- How many spare packets blocks need (test/overhead.stet), the time at full size (test/full_size.stet, test/saves.stet, test/recordings.stet), and the channel.

The claims are beside the code, and the longer arguments are in code/proofs/, solver/proofs/, wire/proofs/ and solver/algebra.stet. `stet doc FILE --code` prints a file without them.
