# Reviews

## 2027-01-06: independent review
It found no wrong book, panic or hang on an honest broadcast.

**What was tried**
- 20,000 random books and options, with packets in order, reversed, shuffled, doubled and sorted by block. Some had numbers that wrap around, or a wrong packet with a good checksum, and each decoder was copied midway.
- A 4.4 GB book, and one block with both options at 65,535.
- Spare packets at every block size up to 8,192, and losses of up to 90% and at fixed intervals.
- Packets that were cut short, joined or padded, a canceled task, and one core against four.
- The README's example, added to a new program and released, and `stet test --for 5m`.
- Eight slips put into the code, five of them in the unproved assembly and block. Seven failed a test, and one made the tests hang.
- A panic in each closure that `stet prove` lists as assumed to return. The prover refuses both.

**For the owner to decide**
1. **Should a school be able to name its book?** After one stray packet of another book, a new decoder turned away all 10,000 packets of the one on the air. That's as documented, but it would happen by accident if books are sent one after another. A decoder could take the fingerprint that it should wait for.
2. **Can anyone else transmit?** One forged packet in 500 kept a book of 1,000 symbols from finishing, through 49 restarts. Hand-picked packets took 2.4 s for a block of 8,192 symbols, and a block of 65,535 was stopped after 22 minutes. Preventing both needs signed packets, and so a new format.
3. **Is "a few percent" meant for each block, or for the book?** Each large block meets it. But with half the packets lost, ten megabytes in blocks of 500 symbols typically took 6% more, and up to 14%. With the default options it took 0.5%, and up to 2%. `Options` could refuse small blocks.
4. **Will symbols be tiny?** Decoding ten megabytes took 100 MB with 16-byte symbols, and 1.4 GB with one-byte symbols, since most blocks hold their equations at the same time. Not peeling small blocks early cut the second to 95 MB on a lossy channel, but it still took 1.1 GB on a clean one. A real cure would drop a waiting block's equations, and spend time peeling them again.
5. **Should a whole decoder be proved?** README.md says where the proofs stop. Nothing here broke the code beyond that point, but only tests would stop a later slip in it. Such a slip could panic or stall a decoder, though the fingerprint would still hold back a wrong book.

The owner has since answered all five. A school can now name its book by a label, and NOTES.md has the other answers as rules.

## 2027-01-07: review of labels, saves and recordings
It found two bugs. Both need a damaged recording, and a book whose content looks like packets. It found no wrong book, panic or hang, and nothing wrong with sound recordings, saves or labels.

Water and Seeds are "Water runs downhill. " and "Seeds need sunlight. ", each repeated 100,000 times. Options are the defaults unless it says otherwise, and ranges include both ends.

**Bugs**
1. **One lost byte in a recording can cost a school its whole catch.**
   - Input: Small is Water with 224-byte symbols. Relay is another book, whose bytes are a recording of Small's packets 0 to 9,999. A decoder made from Small's label takes Small's packets 20,000 to 28,999, and needs 376. Then it takes a recording of Relay's packet 1 without its first byte, and Small's packets 29,000 to 29,499.
   - Right answer: `:finished`, as when those packets are heard one by one. Nobody sent a wrong packet, a damaged one has to change nothing (rule 3), and README.md and NOTES.md both say that a wrong guess costs at most 64 KB of packets.
   - What it did: `:restarted`, and it needs 9,250, so 2 MB of packets are lost. That happens with 51 of Relay's first 100 packets.
   - Likewise, `Decoder.new()` takes that damaged packet and then Relay's packets 100 to 2,699. It should finish Relay. It answers `:kept`, and follows Small for good, which isn't on the air.
2. **One changed byte in a packet's size can choose the wrong book, or lose the sound packets after it.**
   - Input: a book is 516 spaces and then packet 0 of Seeds with 200-byte symbols. In that book's packet 0, change byte 3 (counting from 0) from 4 to 2. `Decoder.new()` takes a recording of that, and then Water's packets 0 to 2,050.
   - Right answer: `:finished` with Water, which it gives if the byte is changed to 3. The damaged packet's checksum passes with its first four bytes put right, so by NOTES.md its end can be told, and what's inside is dropped with it.
   - What it did: `:kept`, and it follows Seeds for good.
   - Likewise, make the same change to packet 0 of the book "Press F1 to see the contents. " repeated 30 times. A decoder with Water's packets 0 to 2,029 takes a recording of that, and then Water's 2,030 to 2,050. It should finish. It answers `:damaged` and still needs 21, though none of those packets is inside the damaged one, by either its true size or the one that it announces.

**What was tried**
- 30,000 runs of eight evenings, with up to three books of random options on the air, changed bytes, a last packet cut short, wrong packets with good checksums, and numbers that wrap around. A decoder that took recordings, and went on from a save each evening, was compared with one that heard each packet. They differed three times, each as in bug 2. Every save was also pooled, and damaged, and never lost more than its bound.
- 200,000 recordings with bytes changed, lost or added, against a plain search for sound packets. They differed in 188, mostly near the end, as in question 1 below.
- Ten megabytes as a recording and as a save, each taken twice, with 72 choices of options. None took over 0.6 s, except with one or two symbols of up to 64 bytes in a block, which took up to 1.5 s (see NOTES.md).
- A save given as a recording, a recording given as a save, and two saves joined.
- README.md's five examples in a new program, and a recording taken in an unoptimized build and in a caller's own test.

**For the owner to decide**
1. **Should a header be believed when it points past the recording's end?** Add one byte of 255 after the first three of Water's packets 0 to 59. The recording is `:damaged`, and all 59 sound packets are lost. The same byte in packet 2,000 of 0 to 2,060 leaves a school 51 short of a book that it had heard. That's the guess in NOTES.md's second question, but it hurts ordinary books, to protect those that hold packets. It happened in up to 1 of 300 recordings that had some 15 bursts of damage each.
2. **Should a save survive a byte that's taken out or put in?** With its byte 50 taken out, a save of 2,000 packets gives none of them. It's `:not_needed`, and not whole. NOTES.md allows that, though its rule 11 says that damage costs only the packets near it.
3. **Should a finished save survive damage to its header?** With one bit of the header's checksum changed, it's `:damaged`, even to a decoder whose label could vouch for the untouched book. That's as documented.

The owner has since answered all three, and NOTES.md has the answers as rules. Bug 2 is fixed, and bug 1 is now a limit that README.md gives.

## 2027-01-07: review of rewritten saves, memory, large sizes and the channel
It found two more bugs, and neither touches an ordinary school with the default options. It found no wrong book, panic or hang. The last review's two bugs are still open.

Water, Seeds, options and ranges are as in the last review.

**Bugs**
1. **Old bytes after a save's end can undo a restart, so that a school never finishes.** This needs one wrong packet with a good checksum, and a save that's written over the last one without shortening the file.
   - Input: Water's packet 1,500 has a good checksum, but "oops" 256 times as its payload. A decoder made from Water's label hears packets 0 to 1,599, and makes a save of 1,689,644 bytes. It hears 1,600 to 3,199, restarts at 2,050, and makes a save of 1,213,388 bytes. Add the first save's last 476,256 bytes to the end of the second. A new decoder with that label takes the result, and then hears packets from 3,200 on.
   - Right answer: it finishes by packet 4,102, as it does without those bytes. README.md and NOTES.md both say that bytes added at a save's end cost nothing, and the second save is all there and has only true packets.
   - What it did: `:restarted` at packet 3,650, which lost the save's 1,149 packets and all those since. It finished at 5,704.
   - Likewise, let a school hear the next 800 packets of that stream each evening, starting from its file and then writing its save over it in that way. It should finish on the sixth evening, after one restart, as it does if the file is replaced. After 200 evenings it had restarted 198 times and had no book, though it had heard only that one wrong packet.
2. **With small blocks, a decoder takes up to 20 times the memory that README.md gives.**
   - Input: ten megabytes of random bytes, with `Options { symbol_size: 16, max_block_symbols: 2 }`. `Decoder.new()` takes the packets in order from 0, with none lost.
   - Right answer: about 100 MB. README.md says 10 times the book's size with 16-byte symbols, and has no exception for small blocks. NOTES.md allows small blocks, and allows tiny symbols "at the cost in memory that README.md gives".
   - What it did: it peaked at 1.9 GB, with no encoder in the program, or 1.6 GB with half the packets lost. With the default blocks it took 80 MB, with blocks of 8 it took 530 MB, and with blocks of 4 it took 1 GB.
   - Likewise, in blocks of 2, 256-byte symbols took 14 times the book's size (README.md says two or three), and 64-byte symbols took 49 times (it says 3.5). With one-byte symbols, a book of just one megabyte took 3 GB (it says 140 times).

**What was tried**
- 68,000 saves of 20,000 random books, each written over the school's last one, with some sectors left as they were. Each gave just the packets or the book that were still in place, and `is_whole` was always right.
- Every symbol size from 1 to 65,535, with blocks on both sides of 64 KB, in random and constant books. Each had repeats and losses, and went on from a save near its end.
- 4,000 blocks of 8,193 to 65,535 symbols, with packets in order and at steps of up to 2^39. None needed over 0.34% more packets than it has symbols.
- A damaged recording and a whole, a damaged and a finished save, each over 4 GB.
- Time and memory for 47 choices of options with half the packets lost, and a recording and a save of packets that the school already had, for 24.
- 24 tasks that each encode, take recordings and pool under a deadline of 0 to 23 ms, on one core, on four, and in an unoptimized build.
- The channel with its largest delay and outage, chances of 0 and 1, and neighboring seeds. The demo and the benchmark.

**For the owner to decide**
1. **Should README.md's example of going on keep another book's save?** It ignores `:other_book`, and then replaces catch.save. After two evenings of Water and one of the same program for Seeds, Water's 1,600 packets were gone, with no warning. Callers are likely to copy it.
2. **Should the save of a decoder that follows nothing choose a book?** Written over a save of Seeds' packets 0 to 9 without shortening the file, it makes `Decoder.new()` follow Seeds for good, and turn Water away. A test asks for that, as a first sector that's left over. But NOTES.md says that such a save changes nothing, and that added bytes cost nothing.
3. **Is "well under a second" meant for a school that's nearly done?** Take ten megabytes with 16-byte symbols, and a decoder with packets 0 to 625,008, so that every block is full and none is decoded. It took those packets in 0.15 s, but its own save then takes 0.7 to 0.9 s, where README.md says under 0.2 s. With the largest blocks, that state takes 1.5 to 1.7 s. With the default options it takes 10 ms.

Bug 1 has since been fixed, and the owner has answered questions 1 and 2. For bug 2 and question 3 the code is unchanged, and README.md gives these figures.
