# Reviews

## 2027-01-06: independent review
It found no wrong book, panic or hang on an honest broadcast.

**What was tried**
- 20,000 random books and options, with packets in order, reversed, shuffled, doubled and sorted by block. Some had numbers that wrap around, or a wrong packet with a good checksum, and each decoder was copied midway.
- A 4.4 GB book, and one block with both options at 65,535.
- Spare packets at every block size up to 8,192, and losses of up to 90% and at fixed intervals.
- Packets that were cut short, joined or padded, a canceled task, and one core against four.
- The README's example, added to a new program and released, and `stet test --for 5m`.
- Eight slips put into the code, five of them in the unproved assembly and block. Seven failed a test, and one made the tests hang.
- A panic in each closure that `stet prove` lists as assumed to return. The prover refuses both.

**For the owner to decide**
1. **Should a school be able to name its book?** After one stray packet of another book, a new decoder turned away all 10,000 packets of the one on the air. That's as documented, but it would happen by accident if books are sent one after another. A decoder could take the fingerprint that it should wait for.
2. **Can anyone else transmit?** One forged packet in 500 kept a book of 1,000 symbols from finishing, through 49 restarts. Hand-picked packets took 2.4 s for a block of 8,192 symbols, and a block of 65,535 was stopped after 22 minutes. Preventing both needs signed packets, and so a new format.
3. **Is "a few percent" meant for each block, or for the book?** Each large block meets it. But with half the packets lost, ten megabytes in blocks of 500 symbols typically took 6% more, and up to 14%. With the default options it took 0.5%, and up to 2%. `Options` could refuse small blocks.
4. **Will symbols be tiny?** Decoding ten megabytes took 100 MB with 16-byte symbols, and 1.4 GB with one-byte symbols, since most blocks hold their equations at the same time. Not peeling small blocks early cut the second to 95 MB on a lossy channel, but it still took 1.1 GB on a clean one. A real cure would drop a waiting block's equations, and spend time peeling them again.
5. **Should a whole decoder be proved?** README.md says where the proofs stop. Nothing here broke the code beyond that point, but only tests would stop a later slip in it. Such a slip could panic or stall a decoder, though the fingerprint would still hold back a wrong book.

The owner has since answered all five. A school can now name its book by a label, and NOTES.md has the other answers as rules.
