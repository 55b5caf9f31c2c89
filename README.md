# fountain
This package sends a book over a one-way broadcast, to schools that each miss different packets and can't ask for repeats. An encoder turns the book into an endless stream of packets. A decoder rebuilds it from whichever ones it catches, in any order, once it has slightly more than the book's own size. A simulated channel lets you try both without a radio.

## Send your first book
In an empty folder, make a program and add this package to it. DIR is the folder that holds this README. The second command can take a few minutes the first time.

```sh
stet new . tool empty
stet add DIR school/fountain
```

Replace src/main.stet with this program. It sends a book over a channel that loses 30% of the packets and damages a few more.

```stet
import school/fountain { Decoder, Encoder }
import school/fountain/channel { Channel, Conditions }

fn main() {
  book = "Water runs downhill. ".repeat(100_000)
  encoder = Encoder.new(book)

  var radio = Channel.new(Conditions { loss: 0.3, damage: 0.01 }, seed: 1)
  var decoder = Decoder.new(), number = u64(0)
  while decoder.book() is none {
    for heard in radio.carry(encoder.packet(number)) { _ = decoder.receive(heard) }
    number += 1
  }

  Console.print("Identical: {decoder.book() == book.bytes}, after {number} packets were sent")
}
```

Then `stet run` prints this line:

    Identical: true, after 2977 packets were sent

The encoder cuts the book into *blocks* of *symbols*, and each packet is one symbol and 32 bytes long. By default a symbol has 1,024 bytes and a block has up to 8,192 symbols. `Encoder.new(book, options)` can set either from 1 to 65,535.

Every packet says how its book is cut, and has the book's *fingerprint*, which is a hash of its bytes. So a decoder needs no settings, and follows the first book that it hears for good. `decoder.book()` is none until it's finished, and then never changes. `decoder.progress()` says how many blocks are decoded and how many more packets are needed at the least, or is none while it follows nothing. It's cheap enough to ask after every packet. `decoder.receive` takes one packet, and gives one of these answers:

| Answer | What it means |
|-|-|
| `:kept` | The packet was stored, and the book needs more. |
| `:finished` | It completed the book. |
| `:not_needed` | It added nothing to what the decoder knows. |
| `:damaged` | It failed its checksum or isn't a packet, and nothing changed. |
| `:other_book` | It's of another book, or of this one cut in another way, and nothing changed. |
| `:restarted` | The book came out with the wrong fingerprint, so the decoder dropped all its packets and is collecting them again. |

`radio.carry` returns what one school hears, after loss, outages, duplication, damage and delay. `radio.drain()` returns the packets that are still on their way.

## Waiting for a book
If a station sends books one after another, the first packet that a school hears may be a late one of the last book. So the station prints each broadcast's label in its timetable, and the school names the one that it wants.

```stet
import school/fountain { Decoder, Encoder }

fn main() -> u8 {
  seeds = Encoder.new("Seeds need sunlight. ".repeat(100_000))
  water = Encoder.new("Water runs downhill. ".repeat(100_000))
  Console.print("Tonight's book is {water.label()}")

  typed = "4631-0004-0308-200B-2000-0000-D6CC-6595-64B7-2496-A53B-CFE8"
  var decoder = Decoder.for_label(typed) catch problem {
    Console.print("{problem}")
    return 1
  }

  var number = u64(0)
  while decoder.book() is none {
    _ = decoder.receive(seeds.packet(number))  // This is :other_book, even the first time.
    _ = decoder.receive(water.packet(number))
    number += 1
  }

  Console.print("Finished after {number} of its packets")
  0
}
```

A label has 59 hex digits and hyphens. It names a book and the way that it's cut, so another size of symbol or block gives another label. `label_of(bytes)` gives a packet's label, or none if it's damaged, and `decoder.label()` gives the one that a decoder follows, if any.

Capitals and small letters count as the same. Any other difference fails with `InvalidLabel`, so trim a line that was typed before you pass it.

## Going on the next evening
A decoder can save all that it knows at any time, without being changed. A new decoder that takes the whole save is just like the one that made it, so stopping costs nothing. Each run of this program is one evening, and the third finishes the book.

```stet
import io
import school/fountain { Decoder, Encoder }

fn main() -> u8 {
  water = Encoder.new("Water runs downhill. ".repeat(100_000))
  var decoder = Decoder.for_label(water.label())

  // Each broadcast has a file of its own, so that one book's catch never replaces another's.
  file: Path = "./{water.label()}.save"
  if io.exists(file) {
    receipt = decoder.receive_save(io.read(file))
    if receipt.outcome == :other_book {
      Console.print("{file} is another book's save. Move it away, and try again")
      return 1
    }

    if not receipt.is_whole { Console.print("The save was damaged, so some packets may be lost") }
  }

  // The power lasts for 800 packets, from wherever the station has got to.
  first = u64(Random.below(1 << 40))
  for number in first..first + 800 { _ = decoder.receive(water.packet(number)) }

  io.save(file, decoder.save())
  if decoder.progress() is some(progress) {
    Console.print("It needs at least {progress.needed_packets} more packets")
  }

  0
}
```

A new program isn't allowed to use any file, so add this line to its package.stet, under `limits src/main.stet`:

    may edit ./*.save

To go on from a save that has another name, such as catch.save, first rename it to its broadcast's label in small letters, followed by `.save`.

## Pooling with a neighbor
Any decoder can take any save of its book, and then knows all that both knew. It doesn't matter who takes whose, or how often. A decoder that follows nothing starts to follow the save's book.

```stet
import school/fountain { Decoder, Encoder }

fn main() {
  water = Encoder.new("Water runs downhill. ".repeat(100_000))
  var hill = Decoder.new(), valley = Decoder.new()
  for number in u64(0)..1200 { _ = hill.receive(water.packet(number)) }
  for number in u64(1000)..2100 { _ = valley.receive(water.packet(number)) }

  // Neither has enough alone. The valley's save finishes the hill's book, and the hill's new save
  // takes that back. Both lines say "finished".
  Console.print("{hill.receive_save(valley.save()).outcome}")
  Console.print("{valley.receive_save(hill.save()).outcome}")
}
```

A save is 44 bytes and then the packets that were kept, or the book once it's finished. `receive_save` returns an `outcome`, which is one of the answers for a packet, and `is_whole`.

### What damage to a save can cost
If a save was changed, cut short or added to, `is_whole` is false, and the decoder takes what's sound.
- Whatever follows a save that's all there and unchanged is ignored, so you can write a save over a longer one without shortening the file. But if a failed write leaves the older save intact at the start, only that one is taken.
- In an unfinished save, each stretch of n bytes that's changed or cut off the end costs at most n / symbol size + 2 packets, even at its very start. Bytes that are put in or taken out cost all the packets after them.
- A finished save has nothing to spare, so any damage before its end, even to its header, costs its whole book. Keep the book itself too.
- A damaged save that was written over another can have sound parts of both. If they're of one book, all are taken, even packets that a restart had dropped. If they're of two, a decoder that follows one of them takes that one's, while `Decoder.new()` has to guess (see NOTES.md).
- If nothing can be read, the outcome is `:damaged`, and nothing changes.

## Taking a recording
Some radios write the packets that they hear end to end, in a recording. A decoder takes one in a single call, and each packet counts as if it had been heard alone. They can be of any books, with any sizes of symbol.

```stet
import school/fountain { Decoder, Encoder, Options }

fn main() {
  water = Encoder.new("Water runs downhill. ".repeat(100_000))
  seeds = Encoder.new("Seeds need sunlight. ".repeat(100_000), Options { symbol_size: 200 })
  var decoder = Decoder.for_label(water.label())

  // This prints "kept" for the first evening, and "finished" for the second.
  for evening in u64(0)..2 {
    var recording = List<u8>()  // A real school would read its radio's file.
    for number in evening * 1100..(evening + 1) * 1100 {
      recording.extend(seeds.packet(number))
      recording.extend(water.packet(number))
    }

    Console.print("{decoder.receive_recording(recording)}")
  }
}
```

The answer is the first of these that any packet gave: `:finished`, `:restarted`, `:kept`, `:not_needed`, `:other_book`. If there's none, it's `:damaged`, and nothing changes.

### What damage to a recording can cost
A damaged packet is dropped, and reading goes on at the next sound one. A last packet that's cut short is dropped too, and isn't joined to the next recording. One changed byte costs just its own packet, whatever the books hold.

A book can have packets in it, so what looks like a packet inside a damaged one is left alone, if the damaged one's end can be told. Otherwise every sound packet after its start is taken. A header that points past the recording's end is believed only if an earlier sound packet of that recording is of the same broadcast. NOTES.md has the other rules.

So if bytes are lost or added, or more than one is changed, a recording can't always show which packets were heard. It never gives a wrong book, since the fingerprint is checked, but it has these limits:
- **A book that holds packets,** such as a recording of another broadcast, can cost a school its whole catch, however large. After one lost byte, the packets inside a damaged one may be taken, and `Decoder.new()` may then follow that inner book for good, though it isn't on the air. A payload is a sum of symbols, so those packets can also be wrong and still have good checksums. A decoder that follows the inner book keeps them, and later restarts. Its saves can pass them on to a neighbor.
- **A label** guards against following the wrong book. It doesn't prevent that restart, since inner packets of the very broadcast that it names are still taken.
- **Ordinary books** can lose the sound packets that lie where a damaged header says that its payload is, which is at most 64 KB for each such header. At a recording's end, that happens when a packet of a broadcast that was already heard is cut short, and another's shorter packets follow in its place. Elsewhere it takes more damage just before the end that the header gives, or a rare chance. And one in 256 packets that lose their last byte is completed by the next one's first, so that the next is lost in its place.

## Limits of every job
**Nothing is signed.** The checksum and the fingerprint catch accidents, and not forgery. Someone who can transmit could send a different book, or build one to fool the checksum of a damaged packet around it or to hold its own fingerprint. They could also pick packets that make a block take cubic time, which is seconds at the default size and many minutes at the largest.

**A school needs spare packets.** A few percent are nearly always enough for each block of several hundred symbols or more. With the default options a block needs under two on average, and the largest blocks need about 0.1%. A book of several blocks takes more on a lossy channel, while the unluckiest block catches up. With half the packets lost, that's typically 0.5% for ten megabytes and 2% for a gigabyte, but 6% for ten megabytes in blocks of 500 symbols.

**Small symbols and blocks cost memory.** Until packets arrive, a decoder takes the same memory however large its book is. Then it takes about this much:

| Book and options | Times the book's size |
|-|-|
| The default options | 1.6 for ten megabytes, and 1.4 for far more |
| One block, or symbols of up to 256 bytes | 2 or 3 |
| Symbols of 64 bytes, 16 bytes or one byte | 3.5, 10 or 140 |

Blocks of just a few symbols multiply that by up to 20. In blocks of 2, ten megabytes with 16-byte symbols take about 2 GB. A decoder also keeps a byte or so for each packet's number. Taking a recording needs 16 bytes for each packet, and a quarter of the size of all that follows the first damage. An encoder holds the book and its parity, which is a few percent extra for large blocks, but at least 36 symbols for every block.

**Small symbols and blocks cost time too.** These times are for ten megabytes, on four cores of a recent Xeon.
- Most calls of `receive` just store a payload. The one that finishes a book solves all its blocks, unless they're under 64 KB, and takes about 4 ms. Solving, peeling and `Encoder.new` use idle cores, and give the same answers on any number of them.
- Making or taking a save takes 5 to 20 ms with the default options, damaged or not, and under 0.2 s with 16-byte symbols or the largest or smallest blocks. But with 16-byte symbols, a school that's nearly done can take 0.7 to 1.7 s over packets that it already has. Otherwise taking a save costs about as much as hearing its packets did, so with one-byte symbols, where it has 330 MB, it takes 2 s.
- Taking a recording takes 10 to 25 ms with the default options, up to 60 ms if most of its packets are damaged, and under 0.1 s with tiny symbols. Bytes that are made to look like packets all through take half a second. With one symbol in a block, it takes 0.1 s with 1,024-byte symbols, 0.7 s with 64, and 1 to 2 s with 32 or 16.

## What's proved, and what's only tested
The encoder, the formats and one block's solver are proved. **A whole decoder is only tested.** This is how each rule of the brief in SPEC.md stands:

| Rule | How it's checked |
|-|-|
| A finished book is identical to the original, whatever the order or duplication of packets. | It's proved of one block's solver, and only tested of a whole decoder. Every book is also checked against its 64-bit fingerprint before it's handed over. |
| A block decodes exactly when plain Gaussian elimination would. Until then, the decoder keeps what it has. | It's proved of one block's solver, and only tested of a whole decoder, by comparing the two after every packet. |
| A packet that fails its checksum is dropped. | It's proved of `receive`, which leaves the decoder exactly as it was. In a damaged recording, it's only tested that the packets inside are dropped with it. |
| A few percent of spare packets are nearly always enough. | It's only tested. |
| A dozen schools each rebuild ten megabytes in seconds. | It's only tested. |

### Proved
- **The encoder** keeps to its `Options`. Its blocks cover each byte of the book once, with parity that satisfies the precode, and each round of the stream has one packet for every block. `Encoder.packet` never panics, and its packet reads back with the book's header, its number, and the sum of the symbols that the number picks. Changing any one byte makes it fail its checksum.
- **One block's solver** works on the encoder's equations, and only drops a packet that follows from those it kept. It's solvable exactly when the equations have one solution. Given the encoder's payloads, it gives back exactly the block's bytes, alone or with other blocks. It never panics if its callers pass the checks below, and the peeler's loops all end.
- **A decoder** keeps to the broadcast that it was given or first met, even through a restart. A packet, save or recording that's `:damaged` or `:other_book` changes nothing. The answer is `:finished` exactly when the book appears, and nothing changes it after that.
- **A label** has at most 64 ASCII letters, digits and hyphens. Two broadcasts share one exactly when a decoder counts them as the same book. It reads back as its broadcast in any mix of capitals and small letters, and no other text does. One character wrong, left out or added is refused, and so are two different neighbors swapped. `Decoder.for_label` always ends, and never panics or allocates. Packets and decoders give their broadcast's label.
- **A save** reads back whole, with the same broadcast and the same book or packets, in order. Cut short or added to, it's no longer whole, and added bytes change nothing else. Reading gives no packet that isn't there with a good checksum, and no book without the right size and fingerprint. A saved book that's read finishes any unfinished decoder of its broadcast. A stretch of n bytes touches at most n / symbol size + 2 packets. Every packet that's unchanged and in its place is still read for a decoder that follows its broadcast, unless the bytes now start with another intact save.
- **A recording** leaves a decoder exactly as if it had heard the packets that were found, one by one. If it has nothing but sound packets, just those are found, in order.
- **No bytes** can make the reading of a packet or a save, or the search of a recording, panic. The last two always end.

### Checked at run time
Besides the fingerprint, it's checked that a block is peeled with no more packets than it has symbols, takes no packet once it's solvable, and is only solved when it's solvable and its payloads are all stored. A failure would be a panic. `stet add` also counts guards, loops and calls of `panic` in the proved code, since it doesn't read the claims that rule them out.

### Only tested
The proofs stop at solver/assembly.stet and solver/block.stet, which send each packet to its block, store it, choose when to solve, and join the book. What rests on them is only tested, and so are a few other things:
- A decoder keeps the packets that it reads, takes them without a panic whatever their headers announce, and finishes, whether they come alone, in a save or in a recording.
- A decoder made from a label fares as if nothing else were on the air, and one that goes on from a save fares as if it had never stopped. Schools that pool decode each block when plain elimination on all their packets would.
- A save has just the packets that were kept. One with bytes changed isn't whole, and a decoder that follows nothing still finds its broadcast.
- A recording's answers outrank each other in the order given above. A damaged one costs no more than is said above, so one changed byte costs just its own packet.
- `Encoder.new` and `Decoder.save` don't panic, `progress` counts right, and the channel does what it's asked to.
- Packets and labels stay the same from one version to the next, and the first version's saves are still read.
- The first example prints its line, and the example of going on leaves other books' saves alone.

## Working on the package
| Where | What's there |
|-|-|
| fountain.stet, channel.stet | These have the calls that a program uses. |
| code/ | A block gets a few percent of sparse parity symbols, and 32 dense ones. A packet's number picks 1 to 32 symbols by a soliton distribution, and two dense ones. |
| wire/ | The formats of packets, labels, saves and recordings are each described at the top of their file. |
| solver/ | The decoder peels, inactivates a symbol whenever it stalls, and eliminates over the inactive ones, which are 150 to 250 of 5,000. Payloads are only added up once the rank is full. |
| tests/, test/, slow/ | These have the tests of whole jobs, the scripts at full size, and a script that's run by hand, which follows this README's steps in a new program. |

The claims are beside the code, and the longer arguments are in the folders named proofs/ and in solver/algebra.stet. `stet doc FILE --code` prints a file without them.

In the demo, a dozen schools rebuild a made-up ten-megabyte book, in about 0.15 s:

    stet build demo/main.stet -o tmp/demo && tmp/demo

bench/shelf.stet sends them ten such books, two of them with 200-byte symbols. It takes about 1.9 s on four cores or 2.8 s on one, and 176 MB, of which 140 MB is copies of the book.
