# Notes

## Open questions about the spec
None.

## Rules that must always hold
1. The book that a school finishes is the book that was sent, byte for byte, whatever the order or duplication of its packets.
2. A school never waits longer than it must: a block decodes on the very packet with which plain Gaussian elimination would solve it. Until then, nothing useful that it caught is lost.
3. A packet that fails its checksum is dropped, and changes nothing. Only in a recording, and only if its end can't be told, are sound packets inside it taken.
4. Nothing that a school hears can crash its decoder.
5. For each block of several hundred symbols or more, a few percent more packets than it has symbols are nearly always enough, whichever ones the weather takes.
6. A dozen schools each rebuild a ten-megabyte book in seconds.
7. A school that names its book gets that book and no other, on the very packet that would have finished it had nothing else been on the air. Only a damaged recording can delay it, within the limits that README.md gives.
8. A label always reads back as the broadcast that it was made for, and no text given as a label can crash the program.
9. Stopping costs nothing: a school that goes on from a whole save finishes on the very packet that would have finished it anyway.
10. Schools that pool whole saves decode a block exactly when plain Gaussian elimination on all their packets would, whoever takes whose, in any order and however often.
11. No bytes given as a save can crash a decoder or give it a wrong book, and bytes that are changed in an unfinished save, or cut off it, cost only the packets near them, unless they leave another save intact at its start.
12. A recording of sound packets leaves a decoder just as hearing them one by one would.
13. README.md's example of going on, which schools copy, never replaces another book's save.
14. Bytes added after a whole save change nothing but the report of whether it's whole.
15. One changed byte in a recording costs just its own packet, whatever the books hold.

## Other rules
- The package guards against accidents, and not against someone who can transmit. Nothing is signed, a book can be built to fool a checksum or to hold its own fingerprint, and a block whose packets were hand-picked to defeat peeling takes cubic time: seconds at the default size, and many minutes at the largest.
- Small blocks are allowed, though a block of ten symbols needs as many spare packets as one of thousands. A short book can have more symbols with a smaller `symbol_size`.
- Tiny symbols are allowed, at the cost in memory that README.md gives.
- The assembly of blocks may go without a proof, so long as README.md says so.
- The stream doesn't start with the book's plain pieces, so even a school that misses nothing may need a few spare ones.
- The stream goes in rounds of one packet for each block, and each round starts at a block that's picked by a hash. So regular losses don't starve a block.
- The same book counts as another book if other `Options` give it another size of symbol or block.
- If a finished book has the wrong fingerprint, the decoder drops all its packets and collects the same book again. A wrong packet with a good checksum causes that unless it happens to be one that the solver didn't need.
- Bytes with a good checksum but an unknown format or an impossible header count as damaged.
- An empty book is sent like any other, as one block of one symbol.
- A book has fewer than 2^48 bytes, which is what the header can say.
- The same book, options and number always give the same packet, and the same broadcast always has the same label. A change to either needs a new format tag.
- A label has at most 64 characters, all ASCII letters, digits or hyphens. Two broadcasts have the same label exactly when a decoder counts them as the same book. Bytes that count as damaged have no label.
- A decoder that's made from a label follows that broadcast from the start, and after a restart. Until packets arrive, its memory doesn't depend on the book's size. One that's made without a label follows the first book that it hears, alone or in a recording, or takes a save of, for good.
- Capitals and small letters count as the same in a label. Any other text is refused, even a label with spaces around it or without its hyphens. One character wrong, left out or added, or two different neighbors swapped, is always refused.
- Any decoder gives a save at any time, and isn't changed by that. A save is no larger than the packets that were kept, plus 1,024 bytes. Later versions must read it.
- A new decoder that takes a whole save has its maker's label, progress and book, and gives the same answer to every later packet.
- A save is answered as a packet is: `:finished` if it completed the book, else `:kept` if any of its packets was kept, else `:not_needed`. Another broadcast's is `:other_book`, and changes nothing. If the pooled book has the wrong fingerprint, the answer is `:restarted`, and the rest of the save is dropped too.
- A decoder that follows nothing starts to follow a save's broadcast, even if the save has no packets. The save of such a decoder is `:not_needed` to all, and changes nothing.
- A finished decoder's whole save finishes any unfinished decoder of that broadcast, whatever that one held. A finished decoder never changes.
- Whatever the answer, the caller learns whether the save was whole. One that's cut short, or has bytes changed or added at its end, isn't.
- A save that's all there and unchanged ends where its header says. Whatever follows is ignored, of any book. This comes before the other rules for damaged saves.
- In an unfinished save, each stretch of n bytes that's changed or cut off the end costs at most n / symbol size + 2 packets. Bytes put in or taken out before its end cost all that follows them.
- Any other damage to a finished save costs its whole book.
- If a damaged save has sound parts of two broadcasts, a decoder takes the parts of the one that it follows, if there are any. Otherwise the save counts as that of the broadcast with the most sound bytes, not counting any past the end that a sound header gives.
- If nothing of a save can be read, the answer is `:damaged`, and nothing changes. If only its header can, it counts as a save with no packets that isn't whole.
- Progress says how many more packets are needed, at the least. Each block that isn't decoded counts its symbols less the packets kept for it, but at least 1. Asking takes the same time however many blocks there are.
- Making or taking a save of a ten-megabyte book takes well under a second, damaged or not, unless its symbols are just a few bytes or it was made to be slow. Memory follows what a save holds, and not what it announces.
- A recording is packets end to end, of any broadcasts. Any decoder takes them in order, each as if it had been heard alone. So unlike a save, a recording goes on after a restart.
- A recording's answer is the first of these that any of its packets gave: `:finished`, `:restarted`, `:kept`, `:not_needed`, `:other_book`. If there's none, it's `:damaged`, and nothing changes.
- Each recording stands alone. A last packet that's cut short is dropped, and isn't joined to the next recording. Two packets that are joined and given as one packet are still `:damaged`.
- Taking a recording of ten megabytes takes well under a second, damaged or not, unless its symbols or its blocks are tiny. Tiny blocks may be slow, as they are packet by packet.
- After damage in a recording, whether bytes were changed, lost or added, reading goes on at the next sound packet.
- Sound packets inside a damaged packet's payload are dropped with it, if its end can be told. That's where its checksum passes with its first four bytes put right. Failing that, it's where its header says, if another packet seems to start there or the recording stops there. A header that points past the recording's end is believed only if an earlier sound packet of that recording is of the same broadcast. If it can't be told, every sound packet after its start is taken, and for the next 64 KB no other damaged packet's end is looked for. No bound is promised on what that costs when a book holds packets.
- That header isn't believed if a sound packet inside it is of its own book, or runs to its very end. Nor is it if one crosses the edge of its payload, or carries on the broadcast of the last sound packet a whole number of packets later, unless one changed byte would explain the damage.
- So that noise can't make a recording slow, the searches for ends that lie beyond believed headers cover no more in all than has been read since the first damage, plus 1 MB. While that's used up, the header stands.
