# Notes

## Open questions about the spec
- **Does any sender end a section with that section's own CRC-32, little-endian?** Two such sections
  of the same size always look alike to the header's checksum. So if a tick is reused and its frame
  is lost, the earlier sender's section can still be delivered in the new one's record. README.md
  warns of it. Another polynomial in the header, such as CRC-32C, would tell those apart.

## Rules that must always hold
1. Every tick gives one frame, and every frame has exactly the same size.
2. No record waits beyond the fixed delay.
3. An optional section is dropped only when the record can't otherwise fit, and never to make room
   for a less important one. A required section is never dropped.
4. A lost frame costs only the records whose bytes or headers it carried.
5. A record that's delivered is the one that was packed, byte for byte, and comes only once.
   After damage or a reused tick, that rests on the checksum, whose limits are in README.md.
6. No frame, whatever its bytes, crashes the receiver or makes it use more memory.
7. No record is delivered unless its bytes, its tick and its trimmed mark match its checksum.
8. On a link that only loses frames, no record is garbled.
9. Each missed frame is counted in exactly one receipt, the first one after its gap.

## Other rules
- A small section may stay when a more important one is dropped. Sections are taken in order of
  importance, and one that doesn't fit is skipped.
- A record whose required sections don't fit is refused whole, and the caller is told.
- Optional sections may use all the room there is, so only one body is sure to be free at each tick.
- Every record starts as early as it can. So on a quiet link a record and its header travel in
  different frames, and one lost frame usually costs two records.
- Of two optional sections with the same rank, the one that was listed first gets room first.
- Sections arrive in the order that they were listed. A tag may repeat, and ranks aren't sent.
- A record with no sections, or with all of them dropped, is still delivered. An idle tick isn't.
- A new packer's first `delay` frames have no record of their own, so even the first record can use
  the whole window.
- A body's unused bytes are zero.
- Ticks wrap at 2^32. A frame is accepted if its tick is 1 to 2^31 - 1 ahead of the last accepted
  one. If a sender restarts at an earlier tick, its frames are refused until it catches up or the
  caller makes a new receiver. A record that began in one of those frames is reported lost or
  garbled, unless the ring has the very same bytes.
- Discarding damaged frames is the radio's job. If a damaged or forged one has a tick far ahead,
  every real frame is refused until the ticks catch up or the caller makes a new receiver.
- After an outage of 2^31 - 1 ticks or more, the caller makes a new receiver, since the next tick
  can look like an old one. Rules 4, 5, 8 and 9 are for shorter gaps.
- A receiver doesn't count the frames before its first as missed.
- A record whose bytes all arrived but don't match its checksum is `garbled`. Its frame is still
  taken in, and no other record suffers. A record with bytes missing is `lost`.
- An idle header whose checksum isn't zero is refused as `bad_header`.
- Frames don't say which layout they have. A receiver with the wrong delay reports each record as
  garbled or lost, or refuses its header.
- If `deliver` fails, its frame still counts as received, and the record isn't offered again.
- A receipt counts all the missed frames that no earlier receipt has, however many calls failed or
  were refused in between. The count stops rising at 2^62.
