# Notes

## Open questions about the spec
None.

## Rules that must always hold
1. The book that a school finishes is the book that was sent, byte for byte, whatever the order or duplication of its packets.
2. A school never waits longer than it must: a block decodes on the very packet with which plain Gaussian elimination would solve it. Until then, nothing useful that it caught is lost.
3. A packet that fails its checksum is dropped, and changes nothing.
4. Nothing that a school hears can crash its decoder.
5. For each block of several hundred symbols or more, a few percent more packets than it has symbols are nearly always enough, whichever ones the weather takes.
6. A dozen schools each rebuild a ten-megabyte book in seconds.
7. A school that names its book gets that book and no other, on the very packet that would have finished it had nothing else been on the air.
8. A label always reads back as the broadcast that it was made for, and no text given as a label can crash the program.

## Other rules
- The package guards against accidents, and not against someone who can transmit. Nothing is signed, and a block whose packets were hand-picked to defeat peeling takes cubic time: seconds at the default size, and many minutes at the largest.
- Small blocks are allowed, though a block of ten symbols needs as many spare packets as one of thousands. A short book can have more symbols with a smaller `symbol_size`.
- Tiny symbols are allowed, at the cost in memory that README.md gives.
- The assembly of blocks may go without a proof, so long as README.md says so.
- The stream doesn't start with the book's plain pieces, so even a school that misses nothing may need a few spare ones.
- The stream goes in rounds of one packet for each block, and each round starts at a block that's picked by a hash. So regular losses don't starve a block.
- The same book counts as another book if other `Options` give it another size of symbol or block.
- If a finished book has the wrong fingerprint, the decoder drops all its packets and collects the same book again. A wrong packet with a good checksum causes that unless it happens to be one that the solver didn't need.
- Bytes with a good checksum but an unknown format or an impossible header count as damaged.
- An empty book is sent like any other, as one block of one symbol.
- A book has fewer than 2^48 bytes, which is what the header can say.
- The same book, options and number always give the same packet, and the same broadcast always has the same label. A change to either needs a new format tag.
- A label has at most 64 characters, all ASCII letters, digits or hyphens. Two broadcasts have the same label exactly when a decoder counts them as the same book. Bytes that count as damaged have no label.
- A decoder that's made from a label follows that broadcast from the start, and after a restart. Until packets arrive, its memory doesn't depend on the book's size. One that's made without a label follows the first book that it hears, for good.
- Capitals and small letters count as the same in a label. Any other text is refused, even a label with spaces around it or without its hyphens. One character wrong, left out or added, or two different neighbors swapped, is always refused.
