# Reviews

## 2027-01-08, at c701726
I called the package from programs that aren't committed.
- 200,000 drawn links, with and without repair and across the wrap of the tick. They had losses,
  damaged ticks and bodies, runs of repeated or late frames, restarts at later ticks, and a
  `deliver` that fails. No record was wrong, and each link was delivering every record within six
  ticks of its last fault. Some records came twice, but only on links with a tick's bit flipped (bug
  2).
- The largest frames, delays and spans, with records of 3 bytes up to the window, and with no loss,
  rare loss and every other frame lost. None panicked, or took over 7 microseconds a tick on
  average.
- One link of more than 2^32 real frames (bug 1), and the cases listed for the owner below.

Unless a case says otherwise, the first tick is 100, and at each tick the sender adds one required
section, "T7 fine" with tag 1.

### Bugs
**1. Three damaged ticks can silence a receiver that has run for 2^32 ticks.** That's 50 days at a
tick a millisecond.
- *Input.* Use `Layout.new(32, 2)`, and pass 2^32 + 1,000 sound frames, which takes four minutes.
  Flip the top bit of the tick in the next three, which are 1,100 to 1,102. Then pass sound frames.
- *Right answer.* It steps back at 1,105, frame 1,107 offers 1,105, and each later frame offers the
  next record. The ticket says that it goes on from that tick as a new receiver would, any number of
  times. These records are new, and later than all that were offered, so neither rule 5 nor rule 11
  calls for withholding them. With bit 30 flipped instead, it offers 999,996 of the next million.
- *What it did.* It accepted the frames from 1,105 on, and reported `lost` with 0 missed. It offered
  none of the next 100,000,000 records, which is where I stopped.

**2. Damaged ticks can make a record come twice.**
- *Input A.* Use `Layout.new(37, 3, span: 2)`, and add a record with no sections at tick 102. Frames
  103 and 104 arrive with ticks of 1,500,000,000 and 3,000,000,000. Nothing is lost or repeated.
- *Input B.* Use `Layout.new(37, 6, span: 2)` and the same empty record. Frames 103 to 105 arrive
  with the top bit of the tick flipped.
- *Input C.* Use `Layout.new(32, 2)`. Frames 100 to 105 arrive. Then 104 comes again with the top
  bit of its tick flipped, and then 101 to 105 come again.
- *Right answer.* Each record is offered at most once. Rules 5 and 11 say so, and README.md called
  it proved for any input. None of these links has an outage.
- *What it did.* Frame 102 offered 102, and then frame 105 (A) or 108 (B) offered it again. In C,
  records 101, 102 and 103 were each offered twice. Each of those frames was reported `delivered`.

### For the owner to decide
README.md or NOTES.md names each of these, but they could hurt a user.
1. **A few stray frames can silence a sound link.** Use `Layout.new(37, 3, span: 2)`. After every
   100 frames, pass the first frame of another sender, whose tick is k * k * 1,000,000 + k for the
   kth. After seven of those, all of the next 900,000 records came. After eight, none did, though no
   record had been offered at their ticks. One stray is enough to do harm if the link has had
   outages: after seven of 86,400 ticks, one from 3,600 ahead cost a quarter of the next 3,600
   records. The ticket was meant to end such silences. Is the fixed memory of ticks worth this?
2. **A sender that always starts at tick 0 is silent for as long as it ran before.** After 86,400
   ticks and a restart, none of the next 86,400 records came. Its frames are accepted, so the caller
   sees no refusal that says to make a new receiver. By the ticket alone, those records would come.
3. **Three repeated frames cost records that had arrived.** With `Layout.new(32, 2)`, repeat 101 to
   103 after 109. Records 108 and 109 are `lost`, and frame 110 counts 6 missed frames, though none
   was. Late frames can also offer an old status after a newer one: 104 came after 109.
4. **A section that ends in its own CRC-32 can come under the wrong tick, with no restart.** With
   `Layout.new(32, 2)`, each section is "fine", a space, its tick, and the little-endian CRC-32 of
   those. Frame 103 arrives with a tick of 104, and frame 104 is lost. Record 103's bytes were
   offered as record 104. The warning about such sections named only restarts.
