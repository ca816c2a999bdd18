# framepack
This package carries records of varying length over a link that sends one fixed-size frame per tick,
such as a radio. The sender holds its frames for a fixed delay, so a large record can start in the
room that earlier small ones left. If a record still doesn't fit, its optional sections are dropped
by rank. With [repair](#repair), the receiver also rebuilds lost frames. Each end allocates its
buffers once, when it's made.

## Sending and receiving
Add the package to your project with `stet add PATH/TO/framepack local/framepack`. Put this in
src/main.stet, and start it with `stet run`.

```stet
import clock
import local/framepack { Layout, Packer, Receiver, Section }

fn main() {
  // Both ends need the same layout. A frame of 32 bytes has a body of 19.
  layout = Layout.new(frame_size: 32, delay: 2)
  var receiver = Receiver.new(layout)

  // This link's ticks are the clock's seconds. It starts at the next one, and no frame leaves
  // early, so a restart can't reuse a tick unless the clock is set back.
  start = Clock.now().seconds() + 1
  var packer = Packer.new(layout, first_tick: u32.wrap(start))

  fitted = packer.add([
    Section { tag: 1, need: :required, bytes: "turbine 7 is running" },
    Section { tag: 2, need: :optional(1), bytes: "the gearbox oil is warm" },
    Section { tag: 3, need: :optional(2), bytes: "a long vibration spectrum" },
  ])

  if fitted.is_trimmed { Console.print("not everything fit") }

  for second in start..=start + layout.delay {
    if clock.sleep_until(Moment.from_seconds(second)) is not :woke { return }
    frame = packer.tick()  // Send this at every tick, whether or not a record was added.
    receipt = receiver.receive(frame, (_added_at, record) => {
      for (tag, bytes) in record.sections() { Console.print("{tag}: {bytes.utf8_lossy()}") }
    }) catch refusal {
      Log.line("ignored a frame: {refusal}")
      continue
    }

    if receipt.missed_frames > 0 or receipt.outcome is :lost | :garbled {
      Log.line("the link lost something")
    }
  }
}
```
It prints:

    not everything fit
    1: turbine 7 is running
    2: the gearbox oil is warm

demo/main.stet is a longer example, with a refused record and a lost frame. The format of a frame is
described at the top of layout.stet and record.stet.

| Call | What it does |
|-|-|
| `Layout.new(frame_size, delay, span)` | It sets the frame's size, the delay in ticks and the repair span, which you leave out for no repair. A frame has a header of 13 bytes and a *body*. The largest record is the *window*, which is `delay + 1` bodies and at most 65,535 bytes. |
| `Packer.new(layout, first_tick)` | It starts a sender. |
| `packer.add(sections)` | It packs this tick's one record. Each section takes 3 bytes more than its contents. Room goes to the required sections first, and then to the optional ones from rank 0 to rank 255. It fails if the required ones don't fit, or the tick already has a record. |
| `packer.room()`, `packer.record()` | These say how many bytes this tick's record may take, and which of its sections were kept. |
| `packer.tick()` | It ends the tick, and lends you the frame to send. |
| `receiver.receive(frame, deliver)` | It *offers* each record that the frame completes, by calling `deliver` with the record's tick and a slice of its bytes. It refuses a frame that has the wrong size or an impossible header, that's repeated or late, or whose tick the sender has reused. |
| `record.sections()`, `record.get(tag)` | These read the sections without copying them. `record.is_trimmed` says whether any were dropped. |

`receive` returns a receipt, which counts the missed frames that no earlier receipt has. Its outcome
is about the record whose header is in the frame, which was added `delay` ticks before. Without
repair, that's the only record that the frame can offer. It's `delivered`, or `lost` if some of its
bytes never came, or `garbled` if they don't match its checksum. The outcome is `idle` if that tick
had no record.

## Repair
Without repair, one lost frame usually costs two records. To rebuild lost frames, give both ends a
span from 1 to the delay, as in `Layout.new(frame_size: 128, delay: 8, span: 4)`. Each frame then
also has a *notice* of the record that was added at its tick, and a *piece* of parity. A body is
`span` pieces, and each of the `span` frames after a lost one rebuilds one of them.

**With repair, records can come out of order,** even with no losses. Each is offered as soon as the
receiver has its notice or header and all its bytes. So go by the tick that `deliver` is given, and
don't let an older status replace a newer one. One frame may offer several records, oldest first,
even if its own outcome is `idle`.

Use the smallest span that leaves enough room for your records.
- A piece is (frame size - 22) / (span + 1) bytes, rounded down. Your average record has to fit in
  one body, and your largest in the window.
- A lost body is rebuilt in full if the `span` frames on each side of it arrive, so a short span
  suits frequent losses. No span repairs all of two frames that are lost in a row.
- A record whose notice was lost waits for its header, and that frame is any record's last chance.
  Bytes in the last `span` frames up to it may be rebuilt too late. So make the delay `span` ticks
  longer than borrowing needs, and keep a record that has to be repairable within
  `packer.room() - span * layout.body_size`.

This table is for frames of 128 bytes with a delay of 8. The losses were measured with a record of
50 bytes at each tick, and 2% of frames lost at random.

| Span | Body | Window | Records lost |
|-|-|-|-|
| 0 | 115 | 1,035 | 3.97% |
| 1 | 53 | 477 | 0.08% |
| 2 | 70 | 630 | 0.16% |
| 4 | 84 | 756 | 0.27% |
| 8 | 88 | 792 | 0.46% |

In bench/main.stet, packing and receiving took about 55 ns a tick for frames of 64 bytes, and 190 ns
for frames of 1,500. With repair they took 90 ns and 245 ns. The time doesn't grow with the delay.

## Repeated, late and damaged frames
An *old* frame is one whose tick isn't later than the last that was accepted. If its tick was
accepted too, it's a *repeat*. So a copy of a frame is refused as `out_of_order`, and costs nothing.

A damaged tick can put the receiver far ahead of its sender, so that all the sender's frames look
old. It recovers by itself. When three old frames that aren't repeats come in a *row*, with
consecutive ticks, it refuses the first two and *steps back* to the third. That usually costs the
records that were on their way. From then on it *withholds* the record of any tick that it has
offered before, so none comes twice. A new receiver has no such memory, and may offer those again.

## Limits
- **Have the link discard damaged frames.** The checksum is a CRC-32 of one record, with its tick
  and its trimmed mark. It matches about one wrong record in 2^32, and it doesn't stop a forger.
- **Give both ends the same layout.** Frames don't say which they have, and with the wrong one
  records are garbled, lost or refused.
- **Stop a sender cleanly,** by calling `tick` `delay` more times after the last record's tick.
  Otherwise the records whose headers hadn't left can be lost, with no sign in any receipt.
- **Restart a sender at a later tick than any that it sent,** as the example does. Otherwise its
  records are lost at the ticks that were used, unless you also make a new receiver.
- **Don't put bytes that end in their own little-endian CRC-32 anywhere in a record.** The checksum
  can't tell two such texts of the same size apart. One record could then pass for another at a
  reused tick, after a damaged tick or, with repair, near any restart.
- **Keep a record yourself if your `deliver` fails on it,** since it isn't offered again. The call
  stops there, and the next accepted frame offers any others that are still in time.
- **Treat the count of missed frames as a guide** if ticks can be damaged. It includes every tick
  that a damaged frame skipped, and that's never taken back.
- **Drop late frames if the radio can reorder them.** Three in a row cause a step back too, and can
  offer an old record after newer ones, even without repair.
- **Make a new receiver if it keeps refusing fresh frames.** A link that never gets three
  consecutive frames can't step back, so one damaged tick silences it until the sender reaches that
  tick.

The [rare limits](#rare-limits) are at the end.

## What's proved
**The sender** is proved for any records.
- Every frame has exactly the layout's size, and a record and its header leave within the delay.
- A required section is never dropped. An optional one is dropped exactly when it doesn't fit beside
  the more important ones that were kept, and the record is then marked as trimmed.
- A record is refused exactly when its required sections don't fit or the tick already has one, and
  that changes nothing. `packer.record()` shows just the sections that were kept.

**A link that only loses frames** is proved for a new packer and a new receiver with the same
layout, any records, any losses and a `deliver` that doesn't fail. Fewer than 2^31 - 1 frames may be
lost between one offer and the next.
- A record that `add` takes is offered within `delay` ticks, unless a lost frame carried its header
  or some of its bytes. One that fits in a body is always sent whole.
- With repair, a record is offered by the first frame that makes it whole in time. That happens if
  at most one frame is missing, from `span` ticks before its own tick through its header's, and none
  of its bytes is in the last `span` of those frames. Frames from before the link began count as
  missing.
- A record arrives once, with its tick and its kept sections in order, byte for byte. Nothing else
  is offered, and no record is garbled or withheld. Each receipt has the right count and outcome.
- A copy of a frame that arrived, up to 2^31 ticks behind the newest, is refused and changes
  nothing. A late frame costs no record unless it causes a step back, and these proofs don't go on
  after one.

**The receiver** is proved for any frames, even forged ones.
- No record is offered unless its bytes, its tick and its trimmed mark match its checksum. The same
  record never has the same checksum at two different ticks.
- No record is offered by a frame after its header's. No tick comes twice, whatever is damaged or
  repeated, unless a checksum matches for a tick that the sender never used. That's for links whose
  ticks, arriving frames and delay add up to at most 2^31. On a longer one, it goes by the
  [lap](#rare-limits) that the receiver takes each tick to be on.
- An accepted frame offers each record that's whole, in time and not withheld, oldest first, among
  those whose header it has or whose notice the receiver has kept. If `deliver` fails, it offers no
  more, and `receive` fails with it.
- A frame is refused exactly when its size is wrong, its header or notice is impossible, or it's old
  and doesn't cause a step back. The receiver steps back exactly at the third frame of a row.
- Whatever came before, a series of sound frames with consecutive ticks is accepted from its third
  frame on, or its sixth after a `reused_tick`, unless one of its first six is taken for a repeat.
- A step back leaves no later tick looking like a repeat, unless a frame with that tick was
  accepted. That's for a receiver's first 2^30 frames.
- Each receipt counts the ticks that were skipped since the last one, up to 2^62, whichever calls
  failed or were refused in between.
- `record.get(tag)` finds the first section with that tag.

Nothing in the package can panic. `add`, `tick`, `packer.record()`, `receive` and `get` always end,
and don't allocate. `receive` is proved for the closures that this package passes it, so the proofs
say nothing of what your own `deliver` does. proved.stet says where to find the claims.

## What's only tested
The proofs don't limit which ticks are withheld after a step back, or taken for repeats once another
frame has been accepted. So it's only tested that records come again after damage.
- One damaged tick costs no record that was added four or more ticks after it, even if each frame
  comes twice. A few in a row do no more harm after 2^32 frames (slow/whole_lap.sh).
- After a pair of damaged ticks, or a burst of up to 32 with independent errors, three sound frames
  in a row at ticks that were never accepted aren't all refused as `out_of_order`.
- Copies that lag by up to a thousand frames stop costing records once the link has recovered from a
  step back.
- Lone frames from other senders cause no record to be withheld before the nearest of their ticks.
- A lossy link's records still come when 2^31 - 1 frames or more are lost between two offers, so
  long as it hasn't yet run for 2^32 ticks.
- Without repair, a restart at a later tick costs only the records whose headers hadn't left.
  Whatever the restarts or the receiver's delay, each record that's offered was packed at that tick.
- The frames match those of a plain version in tests/, and some that were worked by hand. With
  repair, the receiver's answers on a rough link match a plain receiver's.
- The example above prints what's shown, and reuses no tick when it's restarted (test/readme.sh).
- `stet add` reports no unproved guard or loop (slow/install.sh).

## Rare limits
The receiver's memory of ticks is fixed, at about 2 KB and 48 bytes for each tick of the delay.
NOTES.md says just what it keeps. At the longest delay, a jump and its step back take about 2 ms.
- **A long burst of damaged ticks can silence a link,** at worst until the sender passes the
  furthest of them. That takes more than 32, or three consecutive ticks and then others. Make a new
  receiver if it keeps refusing fresh frames.
- **Copies that lag far behind can look like late frames after a step back,** and cause more step
  backs. This passes once three consecutive frames get beyond the place that it stepped back from.
- **Keep other senders off the link.** A *stray* frame from one costs the records on their way, and
  uses up its record's tick. Unused ticks from the nearest stray ahead to the furthest may be
  withheld too, until you make a new receiver. Several strays together may cost nearer ticks as
  well, unless the link's last two frames both arrived.
- **Make a new receiver after an outage of 2^31 - 1 ticks or more.** Ticks come around again after a
  *lap* of 2^32, so the link may otherwise stay silent, or seem to recover and then go silent. Do
  the same if shorter outages add up to that with no record offered in between.
- **Discard any copy that's half a lap late,** since it can make a record come twice. Each frame
  that's accepted with no offer brings that a tick closer, and strays whose records take the
  receiver half a lap ahead can cause the same.
- **Authenticate frames if they could be forged.** Forged notices can also hold up the receiver for
  about two seconds at the longest delay.
- **Catch another receiver's `BadFrame` inside your `deliver`.** If you pass it on, it looks like a
  refusal, though this receiver has taken the frame in.
