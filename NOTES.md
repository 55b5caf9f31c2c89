# Notes

## Open questions about the spec
- **Does "a few percent more" cover small blocks?** It can't. With exclusive-or alone, each spare packet about halves the chance that a block is still stuck, whatever its size, so a block of ten symbols needs as many spare packets as one of thousands. We take the promise to be about blocks of several hundred symbols or more.
- **Can packets be forged?** The spec speaks only of loss and failed checksums, so we guard against accidents. Nothing is signed.

## Rules that must always hold
1. The book that a school finishes is the book that was sent, byte for byte, whatever the order or duplication of its packets.
2. A school never waits longer than it must: a block decodes on the very packet with which plain Gaussian elimination would solve it. Until then, nothing useful that it caught is lost.
3. A packet that fails its checksum is dropped, and changes nothing.
4. Nothing that a school hears can crash its decoder.
5. A few percent more packets than a block has symbols are nearly always enough, whichever packets they are.
6. A dozen schools each rebuild a ten-megabyte book in seconds.
