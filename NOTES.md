# Notes

## Open questions about the spec
- **May a small section stay when a more important one is dropped?** Here it may. Sections are
  taken in order of importance, and one that doesn't fit is skipped. Dropping all the lesser ones
  too would drop sections that fit, which the spec forbids.
- **What if the required sections alone don't fit?** The record is refused whole, and the caller is
  told. Holding it for a later tick would break the fixed delay.
- **May optional sections use up the room that a later record's required ones need?** Here they may,
  since the spec keeps every section that fits. So only one body is sure to be free at each tick.
  The alternative is a reserve that only required sections can use.
- **Can the link damage or reorder frames?** The spec speaks only of lost ones. So frames have no
  checksum, and the radio has to discard damaged ones. A repeated or late frame is refused. If one
  damaged or forged frame has a tick far ahead, every real frame is refused until the ticks catch up
  or the caller makes a new receiver. A receiver that started over by itself could repeat records.
- **Should small records start early too?** Here every record starts as early as it can, since that
  alone leaves the most room for the next one. The price is that a small record and its header
  travel in different frames, so on a quiet link one lost frame usually costs two records.
- **Can an outage last 2^31 - 1 ticks or more?** That's 25 days at a tick a millisecond. The next
  tick would look like an old one, so rules 4 and 5 only hold for shorter gaps. After a longer one,
  the caller has to make a new receiver. One of about 2^32 ticks looks like no gap, and can join a
  new header to old bytes.
- **Should the header have a checksum of its record, or a number for each start of the sender?** It
  has neither, so a sender must never reuse a tick. The receiver notices a reused tick if that frame
  arrives. If it's lost, a new header can be joined to old bytes, which breaks rule 5. Either field
  would stop that, but would change the format and take 2 to 4 bytes from every frame.
- **Should a gap still be reported when `deliver` fails?** Here that call has no receipt, so the
  frames that were missed just before it are never counted. The next receipt could include them.

## Rules that must always hold
1. Every tick gives one frame, and every frame has exactly the same size.
2. No record waits beyond the fixed delay.
3. An optional section is dropped only when the record can't otherwise fit, and never to make room
   for a less important one. A required section is never dropped.
4. A lost frame costs only the records whose bytes or headers it carried.
5. A record that's delivered is the one that was packed, byte for byte, and comes only once.
6. No frame, whatever its bytes, crashes the receiver or makes it use more memory.

## Other rules
- Of two optional sections with the same rank, the one that was listed first gets room first.
- Sections arrive in the order that they were listed. A tag may repeat, and ranks aren't sent.
- A record with no sections, or with all of them dropped, is still delivered. An idle tick isn't.
- A new packer's first `delay` frames have no record of their own, so even the first record can use
  the whole window.
- A body's unused bytes are zero.
- Ticks wrap at 2^32. A frame is accepted if its tick is 1 to 2^31 - 1 ahead of the last accepted
  one. If a sender restarts at an earlier tick, its frames are refused until it catches up or the
  caller makes a new receiver. A record that began in one of those frames is reported lost, unless
  the ring has the very same bytes.
- A receiver doesn't count the frames before its first as missed.
- Frames don't say which layout they have, so a receiver with the wrong delay isn't sure to notice.
  One with a longer delay delivers each record with too early a tick.
- If `deliver` fails, its frame still counts as received, and the record isn't offered again.
