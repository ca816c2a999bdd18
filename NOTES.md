# Notes

## Rules that must always hold
They hold with or without repair, unless they say otherwise.

1. Every tick gives one frame, and every frame has exactly the same size.
2. No record waits beyond the fixed delay.
3. An optional section is dropped only when the record can't otherwise fit, and never to make room
   for a less important one. A required section is never dropped.
4. A lost frame costs only the records whose bytes or headers it carried.
5. With repair, on a link that only loses frames, a record is delivered if at most one frame is
   missing, from `span` ticks before its own tick through its header's, and none of its bytes is in
   the last `span` of those frames. Frames before the receiver's first count as missing.
6. A record that's delivered is the one that was packed, byte for byte. After damage, a reused tick,
   an outage of 2^32 ticks or, with repair, any restart, that rests on the checksum.
7. No tick's record is offered twice, or by a frame after its header's. Neither damaged ticks nor
   repeats make one come twice, unless a checksum matches that shouldn't.
8. No frame, whatever its bytes, crashes the receiver, makes it use more memory, or delivers a
   record whose bytes, tick and trimmed mark don't match its checksum.
9. Each missed frame is counted in exactly one receipt, the first one after its gap. A step back has
   no gap, and the next gap is measured from its tick, whatever was counted before.
10. On a link that only loses frames, no record is garbled or withheld, and the receiver never steps
    back. Copies of the frames that it accepted change no other frame's answer.
11. On a link that's otherwise sound, or on which each frame comes twice running, one frame with a
    damaged tick costs no record that was added four or more ticks after it.
12. However many lone strays come, and whatever outages came before, they cause no record to be
    withheld before the nearest tick ahead that one of them used.
13. A step back leaves no later tick looking like a repeat, unless that very tick was accepted.

Rules 4 to 7 and 9 to 12 are for outages of less than 2^31 - 1 ticks, and for copies that are less
than half a lap late. Rules 4, 5 and 10 also stop when shorter outages add up to that with no record
offered, and the link has been around a lap.

## Other rules

### The sender
- A layout is refused for the first of these: a frame of 13 bytes or less (`frame_too_small`),
  `negative_delay`, `bad_span`, a piece under one byte (`frame_too_small`), and `window_too_large`.
- Sections get room in order of importance, and in the order that they were listed if they have the
  same rank. One that doesn't fit is skipped, so a small one may stay when a more important one
  goes.
- Optional sections may use all the room there is, so only one body is sure to be free at each tick.
- A tag may repeat, and ranks aren't sent. A record with no sections left is still delivered.
- Every record starts as early as it can. A new packer's first `delay` frames have no record of
  their own, so even the first record can use the whole window.
- A frame's unused bytes are zero, and the receiver ignores them.

### Taking in a frame
- A frame is old unless its tick is 1 to 2^31 - 1 ahead of the last accepted one. A receiver doesn't
  count the frames before its first as missed.
- An idle header whose checksum isn't zero is `bad_header`, and so is an impossible notice.
- An old frame is `reused_tick` if a different body arrived for its tick, among the last
  `delay + 1`. Notices, parity and rebuilt pieces aren't compared. That discards all the receiver's
  bytes and notices, but not its memory of offers. Any other refusal changes only the row.
- A record that began in a refused frame is lost or garbled, unless the receiver has or rebuilds the
  very same bytes.
- A record whose bytes aren't a series of sections is `garbled` too. A garbled record's frame is
  still taken in, and no other record suffers.
- If `deliver` fails, its frame still counts as received, and a step back to it stands.

### Repair
- An accepted frame rebuilds a piece if that's the only one in its parity that the receiver lacks. A
  new receiver lacks every piece from before its first frame. Repaired frames count as missed.
- A record with no bytes is offered by its notice's frame, ahead of any that are still queued.
- A notice is kept until its bytes prove wrong, or until `span` ticks after its last byte's frame. A
  header replaces its tick's notice, even if it's idle.
- A header's outcome is `delivered` if its record was offered earlier, even if `deliver` failed on
  it. It's `garbled` if that was under a different notice, unless the header is idle.
- A receiver with the wrong delay may still offer a record from its notice, if the record is empty
  or the same bytes lie where it looks. That record and its tick are right.

### Stepping back
- A repeat leaves the row as it is, and so does an `out_of_order` frame with the row's last tick.
  One with any other tick that doesn't follow begins a new row. Any other frame breaks the row, even
  a `reused_tick`.
- The receiver takes the frame that it steps back to as a new one takes its first, and keeps no
  bytes or notices. So a record whose bytes are gone is `lost` at its header, even if it was offered
  early.
- After a step back, a frame at an accepted tick is taken in if it's later than the last accepted
  one.
- A withheld record that's whole at its header is `delivered` if the receiver remembers offering
  that checksum, and otherwise `lost`.

### What the receiver remembers
- A tick is taken to be on the lap that's nearest to the *anchor*. That's the last frame to offer a
  record, or the first frame until one does. Each accepted frame that's ahead of the anchor moves it
  on by one tick. If that puts an accepted frame a lap back, records are withheld as after a step
  back, and the notices are discarded if one of the last `delay + 1` ticks is withheld.
- It keeps the accepted ticks as eight *stretches*, and the offered ticks as eight more. When it
  needs a ninth, it joins the two that are closest. The ticks between two offered stretches then
  count as offered at the next step back.
- It never joins across the tick after the newest frame's, or the one before that frame if it wasn't
  the next in order. After a jump, it also spares the tick after the last frame that it accepted or
  put in a row, and the one after the last frame that it accepted without a jump.
- Among ticks that are a multiple of `delay + 1` apart, it remembers the latest that it offered, and
  its checksum. No later one is withheld, even in a joined stretch. With repair, nor is the last one
  that it saw unoffered among the newest `delay + 1`, as it moved on with no row under way.
- It keeps the last 32 *runs* of consecutive accepted ticks exactly, and that limit covers the gaps
  before them too. Each jump ahead or step back begins a run. The first of these that applies says
  whether an old frame is a repeat.
  1. It is if its tick is in one of those runs.
  2. It isn't if the latest jump skipped its tick.
  3. It is if its tick is before the place where the link *recovered*, and would be in the accepted
     stretches had they never been cut.
  4. It isn't if a jump that began one of those runs skipped its tick.
  5. It is just if its tick is in the accepted stretches. A step back cuts those off at its own
     tick.
- If a step back leaves a run of three or more ticks, the link has recovered once a run's third tick
  is beyond that one's last. The next step back ends that for the ticks after its own.
