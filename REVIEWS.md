# Reviews

## 2027-01-06: independent review
It found no wrong book, panic or hang on an honest broadcast.

**What was tried**
- 20,000 random books and options, with packets in order, reversed, shuffled, doubled and sorted by block. Some had numbers that wrap around, or a wrong packet with a good checksum, and each decoder was copied midway.
- A 4.4 GB book, and one block with both options at 65,535.
- Spare packets at every block size up to 8,192, and losses of up to 90% and at fixed intervals.
- Packets that were cut short, joined or padded, a canceled task, and one core against four.
- The README's example, added to a new program and released, and `stet test --for 5m`.
- Eight slips put into the code, five of them in the unproved assembly and block. Seven failed a test, and one made the tests hang.
- A panic in each closure that `stet prove` lists as assumed to return. The prover refuses both.

**For the owner to decide**
1. **Should a school be able to name its book?** After one stray packet of another book, a new decoder turned away all 10,000 packets of the one on the air. That's as documented, but it would happen by accident if books are sent one after another. A decoder could take the fingerprint that it should wait for.
2. **Can anyone else transmit?** One forged packet in 500 kept a book of 1,000 symbols from finishing, through 49 restarts. Hand-picked packets took 2.4 s for a block of 8,192 symbols, and a block of 65,535 was stopped after 22 minutes. Preventing both needs signed packets, and so a new format.
3. **Is "a few percent" meant for each block, or for the book?** Each large block meets it. But with half the packets lost, ten megabytes in blocks of 500 symbols typically took 6% more, and up to 14%. With the default options it took 0.5%, and up to 2%. `Options` could refuse small blocks.
4. **Will symbols be tiny?** Decoding ten megabytes took 100 MB with 16-byte symbols, and 1.4 GB with one-byte symbols, since most blocks hold their equations at the same time. Not peeling small blocks early cut the second to 95 MB on a lossy channel, but it still took 1.1 GB on a clean one. A real cure would drop a waiting block's equations, and spend time peeling them again.
5. **Should a whole decoder be proved?** README.md says where the proofs stop. Nothing here broke the code beyond that point, but only tests would stop a later slip in it. Such a slip could panic or stall a decoder, though the fingerprint would still hold back a wrong book.

The owner has since answered all five. A school can now name its book by a label, and NOTES.md has the other answers as rules.

## 2027-01-07: review of labels, saves and recordings
It found two bugs. Both need a damaged recording, and a book whose content looks like packets. It found no wrong book, panic or hang, and nothing wrong with sound recordings, saves or labels.

Water and Seeds are "Water runs downhill. " and "Seeds need sunlight. ", each repeated 100,000 times. Options are the defaults unless it says otherwise, and ranges include both ends.

**Bugs**
1. **One lost byte in a recording can cost a school its whole catch.**
   - Input: Small is Water with 224-byte symbols. Relay is another book, whose bytes are a recording of Small's packets 0 to 9,999. A decoder made from Small's label takes Small's packets 20,000 to 28,999, and needs 376. Then it takes a recording of Relay's packet 1 without its first byte, and Small's packets 29,000 to 29,499.
   - Right answer: `:finished`, as when those packets are heard one by one. Nobody sent a wrong packet, a damaged one has to change nothing (rule 3), and README.md and NOTES.md both say that a wrong guess costs at most 64 KB of packets.
   - What it did: `:restarted`, and it needs 9,250, so 2 MB of packets are lost. That happens with 51 of Relay's first 100 packets.
   - Likewise, `Decoder.new()` takes that damaged packet and then Relay's packets 100 to 2,699. It should finish Relay. It answers `:kept`, and follows Small for good, which isn't on the air.
2. **One changed byte in a packet's size can choose the wrong book, or lose the sound packets after it.**
   - Input: a book is 516 spaces and then packet 0 of Seeds with 200-byte symbols. In that book's packet 0, change byte 3 (counting from 0) from 4 to 2. `Decoder.new()` takes a recording of that, and then Water's packets 0 to 2,050.
   - Right answer: `:finished` with Water, which it gives if the byte is changed to 3. The damaged packet's checksum passes with its first four bytes put right, so by NOTES.md its end can be told, and what's inside is dropped with it.
   - What it did: `:kept`, and it follows Seeds for good.
   - Likewise, make the same change to packet 0 of the book "Press F1 to see the contents. " repeated 30 times. A decoder with Water's packets 0 to 2,029 takes a recording of that, and then Water's 2,030 to 2,050. It should finish. It answers `:damaged` and still needs 21, though none of those packets is inside the damaged one, by either its true size or the one that it announces.

**What was tried**
- 30,000 runs of eight evenings, with up to three books of random options on the air, changed bytes, a last packet cut short, wrong packets with good checksums, and numbers that wrap around. A decoder that took recordings, and went on from a save each evening, was compared with one that heard each packet. They differed three times, each as in bug 2. Every save was also pooled, and damaged, and never lost more than its bound.
- 200,000 recordings with bytes changed, lost or added, against a plain search for sound packets. They differed in 188, mostly near the end, as in question 1 below.
- Ten megabytes as a recording and as a save, each taken twice, with 72 choices of options. None took over 0.6 s, except with one or two symbols of up to 64 bytes in a block, which took up to 1.5 s (see NOTES.md).
- A save given as a recording, a recording given as a save, and two saves joined.
- README.md's five examples in a new program, and a recording taken in an unoptimized build and in a caller's own test.

**For the owner to decide**
1. **Should a header be believed when it points past the recording's end?** Add one byte of 255 after the first three of Water's packets 0 to 59. The recording is `:damaged`, and all 59 sound packets are lost. The same byte in packet 2,000 of 0 to 2,060 leaves a school 51 short of a book that it had heard. That's the guess in NOTES.md's second question, but it hurts ordinary books, to protect those that hold packets. It happened in up to 1 of 300 recordings that had some 15 bursts of damage each.
2. **Should a save survive a byte that's taken out or put in?** With its byte 50 taken out, a save of 2,000 packets gives none of them. It's `:not_needed`, and not whole. NOTES.md allows that, though its rule 11 says that damage costs only the packets near it.
3. **Should a finished save survive damage to its header?** With one bit of the header's checksum changed, it's `:damaged`, even to a decoder whose label could vouch for the untouched book. That's as documented.
