# Notes

## Open questions about the spec
- **Does "a few percent more" cover small blocks?** It can't. With exclusive-or alone, each spare packet at best about halves the chance that a block is still stuck, so a block of ten symbols needs as many spare packets as one of thousands. We take the promise to be about blocks of several hundred symbols or more. A short book can get there with a smaller `symbol_size`.
- **Can packets be forged?** The spec speaks only of loss and failed checksums, so we guard against accidents. Nothing is signed, and a block whose packets were hand-picked to defeat peeling takes cubic time: seconds at the default size, and many minutes at the largest.
- **Does a channel ever carry more than one book?** We take it that it doesn't. A decoder follows the first sound packet that it hears, for good, so one late packet of an earlier book makes it turn away all of the next. A caller can't name the book that it wants, and has to start a new decoder when it keeps getting `:other_book`.

## Rules that must always hold
1. The book that a school finishes is the book that was sent, byte for byte, whatever the order or duplication of its packets.
2. A school never waits longer than it must: a block decodes on the very packet with which plain Gaussian elimination would solve it. Until then, nothing useful that it caught is lost.
3. A packet that fails its checksum is dropped, and changes nothing.
4. Nothing that a school hears can crash its decoder.
5. A few percent more packets than a block has symbols are nearly always enough, whichever ones the weather takes.
6. A dozen schools each rebuild a ten-megabyte book in seconds.

## Other rules
- The stream doesn't start with the book's plain pieces, so even a school that misses nothing may need a few spare ones.
- The stream goes in rounds of one packet for each block, and each round starts at a block that's picked by a hash. So regular losses don't starve a block.
- The same book counts as another book if other `Options` give it another size of symbol or block.
- If a finished book has the wrong fingerprint, the decoder drops all its packets and collects the same book again. A wrong packet with a good checksum causes that unless it happens to be one that the solver didn't need.
- Bytes with a good checksum but an unknown format or an impossible header count as damaged.
- An empty book is sent like any other, as one block of one symbol.
- A book has fewer than 2^48 bytes, which is what the header can say.
- The same book, options and number always give the same packet. A change to that needs a new format tag.
