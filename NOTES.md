# Notes

## Rules that must always hold
All but rule 10 hold with or without repair.

1. Every tick gives one frame, and every frame has exactly the same size.
2. No record waits beyond the fixed delay.
3. An optional section is dropped only when the record can't otherwise fit, and never to make room
   for a less important one. A required section is never dropped.
4. A lost frame costs only the records whose bytes or headers it carried.
5. A record that's delivered is the one that was packed, byte for byte, and comes only once.
   After damage, a reused tick or, with repair, any restart, that rests on the checksum, whose
   limits are in README.md.
6. No frame, whatever its bytes, crashes the receiver or makes it use more memory.
7. No record is delivered unless its bytes, its tick and its trimmed mark match its checksum.
8. On a link that only loses frames, no record is garbled.
9. Each missed frame is counted in exactly one receipt, the first one after its gap. A step back
   has no gap, and the next gap is measured from its tick, whatever was counted before.
10. With repair, on a link that only loses frames, a record is delivered if at most one frame is
    missing, from `span` ticks before its own tick through its header's, and none of its bytes is in
    the last `span` of those frames. Frames before the receiver's first count as missing, even those
    from before the sender started.
11. No tick's record is offered twice, or by a frame whose own tick is after its header's.
12. On a link that's otherwise sound, or on which each frame comes twice running, one frame with a
    damaged tick costs no record that was added four or more ticks after it.
13. On a link that only loses frames, the receiver never steps back or withholds a record.
14. On a link that otherwise only loses frames, copies of frames that were accepted change no other
    frame's answer.
15. No damage to ticks, with or without repeats, makes a record come twice, unless a checksum
    matches that shouldn't.
16. However many lone strays come, and whatever outages came before, they cause no record to be
    withheld before the nearest tick ahead that one of them used.
17. A step back leaves no later tick looking like a repeat, unless that very tick was accepted.

## Other rules
- A small section may stay when a more important one is dropped. Sections are taken in order of
  importance, and one that doesn't fit is skipped.
- A record whose required sections don't fit is refused whole, and the caller is told.
- Optional sections may use all the room there is, so only one body is sure to be free at each tick.
- Every record starts as early as it can. So on a quiet link a record and its header travel in
  different frames, and without repair one lost frame usually costs two records.
- Of two optional sections with the same rank, the one that was listed first gets room first.
- Sections arrive in the order that they were listed. A tag may repeat, and ranks aren't sent.
- A record with no sections, or with all of them dropped, is still delivered. An idle tick isn't.
- A new packer's first `delay` frames have no record of their own, so even the first record can use
  the whole window.
- A body's unused bytes are zero.
- Ticks wrap at 2^32. A frame is accepted if its tick is 1 to 2^31 - 1 ahead of the last accepted
  one, or the receiver steps back to it. A record that began in a refused frame is reported lost or
  garbled, unless the ring has or rebuilds the very same bytes.
- A tick is taken to be on the lap of 2^32 that's nearest to the *anchor*. That's the last frame to
  offer a record, or the first frame until one does. Each accepted frame that's ahead of the anchor
  moves it on by one tick. If that puts an accepted frame a lap back, records are withheld as after
  a step back, and the notices are discarded if one of the last `delay + 1` ticks is withheld.
- Discarding damaged frames is the radio's job. One whose tick is too far ahead is accepted, and its
  receipt counts the ticks that it skipped as missed.
- After an outage of 2^31 - 1 ticks or more, the caller makes a new receiver, since the next tick
  can look like an old one. Rules 4, 5 and 8 to 16 are for shorter gaps, and for copies that are
  less than half a lap late. Rules 4, 10, 13 and 14 also stop when shorter outages add up to that
  with no record offered, and the link has been around.
- A receiver doesn't count the frames before its first as missed.
- A record whose bytes all arrived but don't match its checksum is `garbled`. Its frame is still
  taken in, and no other record suffers. A record with bytes missing is `lost`.
- An idle header whose checksum isn't zero is refused as `bad_header`.
- Frames don't say which layout they have. A receiver with the wrong delay reports each record as
  garbled or lost, or refuses its header. With repair, it may still offer a record from its notice,
  if the record is empty or the same bytes lie where it looks. That record and its tick are right.
- If `deliver` fails, its frame still counts as received, and the record isn't offered again.
- A receipt counts all the missed frames that no earlier receipt has, however many calls failed or
  were refused in between. The count stops rising at 2^62.
- The checksum is gzip's CRC-32, though it can't tell apart sections that end in their own.

## Other rules, for stepping back
- The receiver steps back at the third frame in a row that would be `out_of_order`, if each one's
  tick is one more than the last one's. It takes that frame as a new receiver takes its first.
- A *repeat* is an `out_of_order` frame at a tick that was accepted. It leaves the row as it is.
  After a step back, such a frame may be later than the last accepted one, and is then taken in.
- A tick is a repeat if it's in one of the last 32 *runs* of consecutive ticks that were accepted.
  Each jump ahead or step back begins a run. No other tick that the latest jump skipped is one.
- Any other is a repeat if it's in one of eight stretches of accepted ticks, unless a jump that
  began one of those runs skipped it. So the limit of 32 runs covers the gaps before them too. The
  receiver joins the stretches as it does the offered ones, below, and a step back cuts off all
  that's later than its tick.
- If a step back leaves a run of three or more ticks, the link has *recovered* once a run's third
  tick is beyond that one's last. Each earlier tick is then also a repeat if it would be in the
  stretches had they never been cut, unless the latest jump skipped it. The next step back ends
  that for the ticks after its own.
- An `out_of_order` frame with the row's last tick leaves it as it is, and one with any other tick
  that doesn't follow begins a new row. Any other frame breaks the row, even a `reused_tick`.
- A step back stands even if `deliver` fails. Missed frames that an earlier failure left uncounted
  are still in the next receipt.
- After a step back, a record is withheld if its tick's was offered before. If it's whole at its
  header, it's `delivered` when the receiver remembers offering that checksum, and otherwise `lost`.
- The receiver keeps the offered ticks as eight stretches. When it needs a ninth, it joins the two
  that are closest, and the ticks between them count as offered at the next step back.
- It never joins across the tick after the newest frame's, or the one before that frame if it wasn't
  the next in order. After a jump, it also spares the tick after the last frame that it accepted or
  put in a row, and the one after the last frame that it accepted without a jump.
- Among ticks that are a multiple of `delay + 1` apart, it remembers the latest that it offered, and
  its checksum. No later one is withheld, even in a joined stretch. With repair, nor is the last
  one that it saw unoffered among the newest `delay + 1`, as it moved on with no row under way.
- A record that was offered before a step back is `lost` at its header, if its bytes are gone.

## Other rules, for repair
- A layout's span is from 0 to the delay, and 0 means no repair. A layout is refused for the first
  of these: a frame of 13 bytes or less (`frame_too_small`), `negative_delay`, `bad_span`, a piece
  under one byte (`frame_too_small`), and `window_too_large`.
- A piece is (frame size - 22) / (span + 1) bytes, rounded down, and a body is `span` pieces.
- A frame is a header, a notice of its own tick's record, a body, a piece of parity, and zeros that
  the receiver ignores. A notice that's impossible as a header makes the frame `bad_header`.
- An accepted frame rebuilds a piece if that's the only one in its parity that the receiver lacks.
  A new receiver lacks every piece from before its first frame. Repaired frames count as missed.
- A record is offered by the first accepted frame after which the receiver has its notice or header
  and all its bytes, and they match the checksum and are a run of sections. One frame's records are
  offered oldest first, and none waits for an older one.
- A header replaces its tick's notice, even if it's idle, and its frame is the record's last chance.
- A record with no bytes is offered by its notice's frame, ahead of any that are still queued.
- If `deliver` fails, the call stops. The next accepted frame offers the rest, if still in time.
- An outcome is about the record whose header is in the frame. It's `delivered` if that was offered
  then or earlier, even if `deliver` failed on it. A header that isn't idle is `garbled` if its
  tick's record was offered under a different notice. A step back forgets both, as above.
- `reused_tick` compares only bodies that really arrived, and not notices, parity or rebuilt pieces.
  It discards notices and rebuilt pieces too, but the receiver remembers what it has offered.
