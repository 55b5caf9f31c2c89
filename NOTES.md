# Notes

## Open questions about the spec
None.

## Rules that must always hold
1. The book that a school finishes is the book that was sent, byte for byte, whatever the order or duplication of its packets, and whatever bytes it's given as a save.
2. A school never waits longer than it must: a block decodes on the very packet with which plain Gaussian elimination would solve it. Until then, nothing useful that it caught is lost.
3. A packet that fails its checksum is dropped, and changes nothing. Only in a recording, and only if its end can't be told, are sound packets inside it taken.
4. Nothing that a school hears, or gives as a recording, a save or a label, can crash its program.
5. For each block of several hundred symbols or more, a few percent more packets than it has symbols are nearly always enough, whichever ones the weather takes.
6. A dozen schools each rebuild a ten-megabyte book in seconds.
7. A school that names its book gets that book and no other, on the very packet that would have finished it had nothing else been on the air. Only a damaged recording can delay it, within the limits that README.md gives.
8. A label always reads back as the broadcast that it was made for.
9. Stopping costs nothing: a new decoder that takes a whole save has its maker's label, progress and book, and gives the same answer to every later packet.
10. Schools that pool whole saves decode a block exactly when plain Gaussian elimination on all their packets would, whoever takes whose, in any order and however often.
11. Bytes that are changed in an unfinished save, or cut off it, cost only the packets near them, unless they leave another save intact at its start.
12. A recording of sound packets leaves a decoder just as hearing them one by one would.
13. README.md's example of going on, which schools copy, never replaces another book's save.
14. A save that's all there and unchanged ends where its header says. Bytes after it, of any book, change nothing but the report of whether it's whole. This comes before every other rule for damaged saves.
15. One changed byte in a recording costs just its own packet, whatever the books hold.

## Other rules
**Books and packets**
- A book has fewer than 2^48 bytes. An empty one is sent like any other, as one block of one symbol.
- A block of ten symbols needs as many spare packets as one of thousands. A short book can have more symbols with a smaller `symbol_size`.
- The stream doesn't start with the book's plain pieces, so even a school that misses nothing may need a few spare packets.
- Each round of the stream starts at a block that's picked by a hash, so regular losses don't starve a block.
- Bytes with a good checksum but an unknown format or an impossible header count as damaged.
- A wrong packet with a good checksum causes a restart, unless the solver happens not to need it.
- In `progress`, each block that isn't decoded needs its symbols less the packets kept for it, but at least 1. Asking takes the same time however many blocks there are.
- The same book, options and number always give the same packet, and the same broadcast always has the same label. A change to either needs a new format tag.

**Saves**
- Later versions must read today's saves, and no version's may be more than 1,024 bytes larger than the packets that were kept.
- A save's answer is `:finished` if it completed the book, else `:kept` if any of its packets was kept, else `:not_needed`. If the pooled book has the wrong fingerprint, it's `:restarted`, and the rest of the save is dropped too, where a recording would go on.
- A save with no packets still gives its broadcast to a decoder that follows nothing. The save of a decoder that follows nothing is `:not_needed` to all, and changes nothing.
- If only a save's header can be read, it counts as a save with no packets that isn't whole.
- If a damaged save has sound parts of two broadcasts, and the decoder follows neither, it counts as that of the broadcast with the most sound bytes. Bytes past the end that a sound header gives aren't counted.
- Taking ten megabytes as a save or a recording, damaged or not, or making such a save, takes well under a second, except in the cases that README.md gives or if the save was made to be slow. Memory follows what a save holds, and not what it announces.

**Where a damaged packet in a recording ends**
- It ends where its checksum passes with its first four bytes put right. Failing that, it ends where its header says, if another packet seems to start there or the recording stops there.
- A header isn't believed if a sound packet inside it is of its own book, or runs to its very end. Nor is it if one crosses the edge of its payload, or carries on the broadcast of the last sound packet a whole number of packets later, unless one changed byte would explain the damage.
- Once an end can't be told, no other damaged packet's end is looked for in the next 64 KB.
- The searches for ends that lie beyond believed headers cover no more in all than has been read since the first damage, plus 1 MB. While that's used up, the header stands.
