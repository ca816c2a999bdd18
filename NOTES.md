# Notes

## Open questions about the spec
- **Does any program match on every case of `BadLayout` with no `else`, or take a `Layout` apart
  with no `..`?** The ticket adds `bad_span` and the span, and also says that existing programs
  build unchanged. Those two patterns can't, and need one more arm or a `..`.

## Rules that must always hold
Rules 1 to 9 hold with or without repair.

1. Every tick gives one frame, and every frame has exactly the same size.
2. No record waits beyond the fixed delay.
3. An optional section is dropped only when the record can't otherwise fit, and never to make room
   for a less important one. A required section is never dropped.
4. A lost frame costs only the records whose bytes or headers it carried.
5. A record that's delivered is the one that was packed, byte for byte, and comes only once.
   After damage, a reused tick or, with repair, any restart, that rests on the checksum, whose
   limits are in README.md.
6. No frame, whatever its bytes, crashes the receiver or makes it use more memory.
7. No record is delivered unless its bytes, its tick and its trimmed mark match its checksum.
8. On a link that only loses frames, no record is garbled.
9. Each missed frame is counted in exactly one receipt, the first one after its gap.
10. With repair, on a link that only loses frames, a record is delivered if at most one frame is
    missing, from `span` ticks before its own tick through its header's, and none of its bytes is in
    the last `span` of those frames. Frames before the receiver's first count as missing, even those
    from before the sender started.
11. No tick's record is offered twice, or after its header's tick.

## Other rules
- A small section may stay when a more important one is dropped. Sections are taken in order of
  importance, and one that doesn't fit is skipped.
- A record whose required sections don't fit is refused whole, and the caller is told.
- Optional sections may use all the room there is, so only one body is sure to be free at each tick.
- Every record starts as early as it can. So on a quiet link a record and its header travel in
  different frames, and without repair one lost frame usually costs two records.
- Of two optional sections with the same rank, the one that was listed first gets room first.
- Sections arrive in the order that they were listed. A tag may repeat, and ranks aren't sent.
- A record with no sections, or with all of them dropped, is still delivered. An idle tick isn't.
- A new packer's first `delay` frames have no record of their own, so even the first record can use
  the whole window.
- A body's unused bytes are zero.
- Ticks wrap at 2^32. A frame is accepted if its tick is 1 to 2^31 - 1 ahead of the last accepted
  one. If a sender restarts at an earlier tick, its frames are refused until it catches up or the
  caller makes a new receiver. A record that began in one of those frames is reported lost or
  garbled, unless the ring has or rebuilds the very same bytes.
- Discarding damaged frames is the radio's job. If a damaged or forged one has a tick far ahead,
  every real frame is refused until the ticks catch up or the caller makes a new receiver.
- After an outage of 2^31 - 1 ticks or more, the caller makes a new receiver, since the next tick
  can look like an old one. Rules 4, 5 and 8 to 11 are for shorter gaps.
- A receiver doesn't count the frames before its first as missed.
- A record whose bytes all arrived but don't match its checksum is `garbled`. Its frame is still
  taken in, and no other record suffers. A record with bytes missing is `lost`.
- An idle header whose checksum isn't zero is refused as `bad_header`.
- Frames don't say which layout they have. A receiver with the wrong delay reports each record as
  garbled or lost, or refuses its header. With repair, it may still offer a record from its notice,
  if the record is empty or the same bytes lie where it looks. That record and its tick are right.
- If `deliver` fails, its frame still counts as received, and the record isn't offered again.
- A receipt counts all the missed frames that no earlier receipt has, however many calls failed or
  were refused in between. The count stops rising at 2^62.
- The checksum is gzip's CRC-32, though it can't tell apart sections that end in their own.

## Other rules, for repair
- A layout's span is from 0 to the delay, and 0 means no repair. A layout is refused for the first
  of these: a frame of 13 bytes or less (`frame_too_small`), `negative_delay`, `bad_span`, a piece
  under one byte (`frame_too_small`), and `window_too_large`.
- A piece is (frame size - 22) / (span + 1) bytes, rounded down, and a body is `span` pieces.
- A frame is a header, a notice of its own tick's record, a body, a piece of parity, and zeros that
  the receiver ignores. A notice that's impossible as a header makes the frame `bad_header`.
- An accepted frame rebuilds a piece if that's the only one in its parity that the receiver lacks.
  A new receiver lacks every piece from before its first frame. Repaired frames count as missed.
- A record is offered by the first accepted frame after which the receiver has its notice or header
  and all its bytes, and they match the checksum and are a run of sections. One frame's records are
  offered oldest first, and none waits for an older one.
- A header replaces its tick's notice, even if it's idle, and its frame is the record's last chance.
- A record with no bytes is offered by its notice's frame, ahead of any that are still queued.
- If `deliver` fails, the call stops. The next accepted frame offers the rest, if still in time.
- An outcome is about the record whose header is in the frame. It's `delivered` if that was offered
  then or earlier, even if `deliver` failed on it. A header that isn't idle is `garbled` if its
  tick's record was offered under a different notice.
- `reused_tick` compares only bodies that really arrived, and not notices, parity or rebuilt pieces.
  It discards notices and rebuilt pieces too, but the receiver remembers what it has offered.
