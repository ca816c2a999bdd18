# Reviews

## 2027-01-08, at c701726
I called the package from programs that aren't committed.
- 200,000 drawn links, with and without repair and across the wrap of the tick. They had losses,
  damaged ticks and bodies, runs of repeated or late frames, restarts at later ticks, and a
  `deliver` that fails. No record was wrong, and each link was delivering every record within six
  ticks of its last fault. Some records came twice, but only on links with a tick's bit flipped (bug
  2).
- The largest frames, delays and spans, with records of 3 bytes up to the window, and with no loss,
  rare loss and every other frame lost. None panicked, or took over 7 microseconds a tick on
  average.
- One link of more than 2^32 real frames (bug 1), and the cases listed for the owner below.

Unless a case says otherwise, the first tick is 100, and at each tick the sender adds one required
section, "T7 fine" with tag 1.

### Bugs
**1. Three damaged ticks can silence a receiver that has run for 2^32 ticks.** That's 50 days at a
tick a millisecond.
- *Input.* Use `Layout.new(32, 2)`, and pass 2^32 + 1,000 sound frames, which takes four minutes.
  Flip the top bit of the tick in the next three, which are 1,100 to 1,102. Then pass sound frames.
- *Right answer.* It steps back at 1,105, frame 1,107 offers 1,105, and each later frame offers the
  next record. The ticket says that it goes on from that tick as a new receiver would, any number of
  times. These records are new, and later than all that were offered, so neither rule 5 nor rule 11
  calls for withholding them. With bit 30 flipped instead, it offers 999,996 of the next million.
- *What it did.* It accepted the frames from 1,105 on, and reported `lost` with 0 missed. It offered
  none of the next 100,000,000 records, which is where I stopped.

**2. Damaged ticks can make a record come twice.**
- *Input A.* Use `Layout.new(37, 3, span: 2)`, and add a record with no sections at tick 102. Frames
  103 and 104 arrive with ticks of 1,500,000,000 and 3,000,000,000. Nothing is lost or repeated.
- *Input B.* Use `Layout.new(37, 6, span: 2)` and the same empty record. Frames 103 to 105 arrive
  with the top bit of the tick flipped.
- *Input C.* Use `Layout.new(32, 2)`. Frames 100 to 105 arrive. Then 104 comes again with the top
  bit of its tick flipped, and then 101 to 105 come again.
- *Right answer.* Each record is offered at most once. Rules 5 and 11 say so, and README.md called
  it proved for any input. None of these links has an outage.
- *What it did.* Frame 102 offered 102, and then frame 105 (A) or 108 (B) offered it again. In C,
  records 101, 102 and 103 were each offered twice. Each of those frames was reported `delivered`.

### For the owner to decide
README.md or NOTES.md names each of these, but they could hurt a user.
1. **A few stray frames can silence a sound link.** Use `Layout.new(37, 3, span: 2)`. After every
   100 frames, pass the first frame of another sender, whose tick is k * k * 1,000,000 + k for the
   kth. After seven of those, all of the next 900,000 records came. After eight, none did, though no
   record had been offered at their ticks. One stray is enough to do harm if the link has had
   outages: after seven of 86,400 ticks, one from 3,600 ahead cost a quarter of the next 3,600
   records. The ticket was meant to end such silences. Is the fixed memory of ticks worth this?
2. **A sender that always starts at tick 0 is silent for as long as it ran before.** After 86,400
   ticks and a restart, none of the next 86,400 records came. Its frames are accepted, so the caller
   sees no refusal that says to make a new receiver. By the ticket alone, those records would come.
3. **Three repeated frames cost records that had arrived.** With `Layout.new(32, 2)`, repeat 101 to
   103 after 109. Records 108 and 109 are `lost`, and frame 110 counts 6 missed frames, though none
   was. Late frames can also offer an old status after a newer one: 104 came after 109.
4. **A section that ends in its own CRC-32 can come under the wrong tick, with no restart.** With
   `Layout.new(32, 2)`, each section is "fine", a space, its tick, and the little-endian CRC-32 of
   those. Frame 103 arrives with a tick of 104, and frame 104 is lost. Record 103's bytes were
   offered as record 104. The warning about such sections named only restarts.

## 2027-01-08, at 76bae87
This looked where the review above didn't, and found no new bug. The code is the same, so its two
bugs are still open. I called the package from programs that aren't committed.
- **The sender.** On 1,500 drawn senders, each answer and frame matched a version that I wrote in
  Python from the documents. They had tied ranks, bodies of one byte, the same record at every tick,
  contents that look like padding or like sections, and a caller that overwrites each lent frame.
- **The receiver.** On 90,000 links with losses, doubled frames and a `deliver` that fails, each
  offer and receipt matched that version too. On 130,000 with one damaged tick, which could be the
  first frame's, no record was wrong or repeated, and rule 12 held. No wrong span gave a wrong
  record.
- **The limits.** Layouts at the ends of Int, records of the whole window and one byte more,
  sections of over 65,535 bytes, and 100,000 sections in a record all gave the right answer.
  README.md's table of lost records is close to what I measured.
- **A user's project.** It ran and passed `stet prove` with one link inside another, a relay, a
  `deliver` that waits and saves files, and one whose own failure is named `out_of_order`.

### For the owner to decide
Each of these follows from the ticket, README.md or NOTES.md, but could hurt a user. The first tick
is 100, and each record is one required section with tag 1. It's "T7 fine" at every tick, unless the
case says otherwise.
1. **A caller that follows the advice on CRCs can still get a wrong record.** README.md says not to
   *end* a section with its own CRC-32, but one in the middle does the same harm. With
   `Layout.new(37, 3, span: 2)`, let each section be a text, its little-endian CRC-32 and a newline.
   Add "T7 is fine.." at 100 and 101, and stop after frame 101. Restart at 102, as README.md allows,
   and add "T7 on fire!!". No frame is lost or damaged, but frame 103 offered "T7 on fire!!" as both
   101 and 102. A section in gzip at level 0 also passed for another, at a reused tick whose frame
   was lost. Should the advice cover a CRC anywhere in a record, or should the checksum change?
2. **One damaged tick still silences a link that never has three consecutive frames in a row.** With
   `Layout.new(32, 2)`, pass each frame twice, as two antennas would. Every record comes. Now change
   the tick of the first copy of 103 to 65,639. None of the records from 101 to 65,638 came, since
   each second copy begins a new row. With `Layout.new(42, 3, span: 1)` and every third frame lost,
   the same damage caused as long a silence. That's the ticket's rule, but it's also the fault that
   the ticket set out to end. Should an exact repeat leave the row alone?
3. **A restart can lose a record with no sign.** With `Layout.new(37, 3, span: 2)`, add "T7 on fire,
   stop" at 105, stop after frame 105, and restart at 106. That record never came. Its header's
   frame, 108, was `idle`, and no receipt had a missed frame or a `lost` record, though the receiver
   had the record's notice. Should that frame be `lost`?
4. **After a very long outage, the link can seem to recover and then go silent.** With
   `Layout.new(32, 2)`, pass 86,400 frames, and resume at tick 2^32 - 900, which is 50 days later at
   a tick a millisecond. The receiver stepped back, counted no missed frames, and offered 998
   records. Then it offered none for 86,398 ticks, though it accepted every frame. NOTES.md tells
   the caller to make a new receiver after such an outage, but README.md doesn't.
5. **Forged notices can hold up the receiver for two seconds.** With
   `Layout.new(24, 65_534, span: 1)`, send 65,535 frames with idle headers and bodies of zero. The
   nth, from 0, has a notice of a whole record with a back of 65,534, a size of 65,534 - n and a
   checksum of 7. The last three calls took 2 s, where all the others took 0.25 s. A real packer
   can't send these, so it matters only if the link can be forged.
