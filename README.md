# framepack
Carries variable-length records over a link that sends one fixed-size frame per tick. Frames are
held for a fixed delay, so a large record can start in the room that earlier small ones left. Each
frame's header says how far back its record begins. If that room isn't enough, optional sections are
dropped by rank. The receiver reads each record as a slice of a small ring. With
[repair](#repair), it also rebuilds lost frames, and gets each record as soon as it's whole.

Add it to a project with `stet add PATH/TO/framepack local/framepack`.

```stet
import clock
import local/framepack { Layout, Packer, Receiver, Section }

fn main() {
  // Both ends need the same layout. A frame of 32 bytes has a body of 19.
  layout = Layout.new(frame_size: 32, delay: 2)
  var receiver = Receiver.new(layout)

  // This link's ticks are the clock's seconds. It starts at the next one, and no frame leaves
  // early, so a restart can't reuse a tick unless the clock is set back.
  start = Clock.now().seconds() + 1
  var packer = Packer.new(layout, first_tick: u32.wrap(start))

  fitted = packer.add([
    Section { tag: 1, need: :required, bytes: "turbine 7 is running" },
    Section { tag: 2, need: :optional(1), bytes: "the gearbox oil is warm" },
    Section { tag: 3, need: :optional(2), bytes: "a long vibration spectrum" },
  ])

  if fitted.is_trimmed { Console.print("not everything fit") }

  for second in start..=start + layout.delay {
    if clock.sleep_until(Moment.from_seconds(second)) is not :woke { return }
    frame = packer.tick()  // Send this at every tick, whether or not a record was added.
    receipt = receiver.receive(frame, (_added_at, record) => {
      for (tag, bytes) in record.sections() { Console.print("{tag}: {bytes.utf8_lossy()}") }
    }) catch refusal {
      Log.line("ignored a frame: {refusal}")
      continue
    }

    if receipt.missed_frames > 0 or receipt.outcome is :lost | :garbled {
      Log.line("the link lost something")
    }
  }
}
```
It prints:

    not everything fit
    1: turbine 7 is running
    2: the gearbox oil is warm

demo/main.stet has a longer run, with a refused record and a lost frame. Build it with
`stet build demo/main.stet -o tmp/demo`.

## Calls
| Call | What it does |
|-|-|
| `Layout.new(frame_size, delay, span)` | Sets the frame's size, which includes a 13-byte header, the delay in ticks, and the repair span. Leave that out, or pass 0, for no repair. The *window* is `delay + 1` bodies. It's the largest record, and can be up to 65,535 bytes. |
| `Packer.new(layout, first_tick)` | Starts a sender. After a restart, `first_tick` has to be later than every tick that was sent. |
| `packer.add(sections)` | Packs this tick's one record. Each section takes 3 bytes more than its contents. It fails if the required sections don't fit, or the tick already has a record. |
| `packer.room()` | Says how many bytes this tick's record may take. |
| `packer.record()` | Shows this tick's record as it was packed, so you can see which sections were kept. |
| `packer.tick()` | Ends the tick, and lends you the frame to send. To stop cleanly, call it `delay` more times after the last record's tick. |
| `receiver.receive(frame, deliver)` | Calls `deliver` for each record that the frame completes, and reports missed frames and lost or garbled records. It fails for a frame of the wrong size, an impossible header or notice, a repeated or late frame, or a tick that the sender has reused. At three old frames in a row that aren't repeats, it [steps back](#stepping-back). |
| `record.sections()`, `record.get(tag)` | Read the sections without copying them. `record.is_trimmed` says whether any were dropped. |

Room goes to the required sections first, and then to the optional ones from rank 0 to rank 255.
The format is described at the top of layout.stet and record.stet.

A receipt counts all the missed frames that no earlier receipt has, up to 2^62. So if `deliver`
fails, the gap before its frame is in the next receipt. The record isn't offered again.

Each header has a CRC-32 of its record's tick, trimmed mark and bytes. A record that doesn't match
is reported as `garbled`, and isn't delivered. The checksum has limits:
- It can match by chance, for about one wrong record in 2^32.
- It doesn't stop a forger, since anyone can work it out.
- It can't tell apart two runs of bytes of the same size that each end in their own little-endian
  CRC-32. So don't put such a CRC-32 anywhere in a record, or one record can pass for another at a
  reused tick, after a damaged tick or, with repair, near any restart.
- It covers a record and not a frame, so the link still has to discard damaged frames.

Each end allocates its buffers once, when it's made.

Also beware of these:
- A sender that restarts can lose the records whose headers hadn't left, with no sign in any
  receipt, so stop it cleanly if you can.
- A link that never gets three consecutive frames can't step back, so one damaged tick silences it
  until the sender reaches that tick.
- After an outage of 2^31 - 1 ticks or more, make a new receiver, or the link may stay silent, or
  seem to recover and then go silent.
- Forged notices can hold up the receiver for about two seconds at the longest delay.

## Stepping back
A frame with a damaged tick can put the receiver far ahead of its sender. It recovers by itself,
with or without repair. When three frames in a row would be `out_of_order`, and each one's tick is
one more than the last one's, it refuses the first two and *steps back* to the third. It takes that
one as a new receiver takes its first, and goes on from there. Any other frame breaks the row, but
for two kinds, which are `out_of_order` and leave it as it is:
- A frame with the same tick as the row's last, as from a second antenna.
- A *repeat*, which is an old frame at a tick that the receiver has already accepted. So copies of
  frames cost nothing, and a sender that restarts at used ticks is refused until it passes them.

On a link that's otherwise sound, or on which each frame comes twice running, a damaged tick costs
no record that was added four or more ticks after it. These are the costs:
- **Records on their way.** The receiver drops the bytes and notices that it held, so a record that
  began before the third frame is usually `lost`. With repair, its header is reported as `lost` even
  if the record was offered early.
- **The count of missed frames.** The damaged frame's receipt counts every tick that it skipped, and
  that's never taken back. The step back counts none, and later gaps are measured from its tick.
- **Late frames look the same.** Three that never arrived before cause a step back too. That costs
  the records on their way, and the next fresh frame counts the ticks in between as missed. A late
  frame can also offer a record that never came, after newer ones, even without repair.
- **No tick is offered twice.** Unlike a new receiver, this one withholds a record if its tick's was
  offered before. It reports `delivered` if it remembers offering that very record, and otherwise
  `lost`. So a sender that restarts at an earlier tick loses its records at the ticks that were
  used. To get those, make a new receiver.
- **Time.** Remembering ticks takes about a tenth of the time to pack and receive a small frame. It
  needs about 2 KB, and 48 bytes for each tick of the delay. A step back allocates nothing. A jump
  and its step back took about 2 ms together at the longest delay.

### What the receiver remembers
Its memory is fixed. It keeps the ticks that it has accepted as eight stretches, and those that it
has offered as eight more. When it needs another, it joins the closest two, unless the link may be
between them. That leaves these limits.

**Repeats.** It also knows its last 32 *runs* of consecutive ticks, and the gaps before them. A step
back leaves no later tick looking like a repeat, unless that very tick was accepted. So it recovers
from a pair or a short burst of damaged ticks after a noisy day as it does when it's new.
- A skipped tick in an older gap may be taken for a repeat. So a burst of more than 32 damaged ticks
  can still silence a link, at worst until the sender passes the furthest of them. A shorter one can
  only if it has three consecutive ticks, which look like a sender's, and then goes on to others.
- Among the ticks that are later than a step back, or that the latest jump skipped, it may know the
  accepted ones only if they're in those runs. The same goes for what those runs' own jumps skipped.
  Copies of the others look like late frames, and can cause more step backs. It trusts its older
  memory again once three consecutive frames have passed the place that it stepped back from, so on
  a lossy link the copies soon stop costing records.
- A copy from over 2^31 ticks ago isn't old, and looks like a frame after an outage.

**Laps.** Ticks come around again after a *lap* of 2^32. The receiver takes each one to be on the
lap that's nearest to the last record that it offered, allowing for the frames that it has accepted
since. A checksum covers its record's tick, so damaged ticks can't move the receiver to another lap.
- Outages that add up to 2^31 - 1 ticks, with no record offered in between, look just like damage
  and repeats. The receiver then stays a lap back, and withholds the ticks that it offered on that
  lap. That costs nothing until the link comes around to one of them. Make a new receiver by then.
- A record can come twice if a copy of its frames arrives half a lap late. Each frame that's
  accepted with no offer brings that a tick closer. Strays' records count as the last one offered,
  so strays that take the receiver half a lap ahead can cause the same.

**Strays.** A lone frame from another sender uses up its record's tick. However many come, and
whatever outages came before, they cause no record to be withheld before the nearest tick ahead that
one of them used.
- Beyond that tick, unused ones may be withheld too, as far as the furthest stray.
- Each costs the records on their way, as a damaged tick does.
- Several strays with none of the link's frames between them are only sure to leave it alone if its
  last two frames both arrived.

## Repair
Give both ends a span from 1 to the delay, as in `Layout.new(frame_size: 128, delay: 8, span: 4)`.
Each frame then also has a *notice* of the record that was added at its tick, and a *piece* of
parity. A body is `span` pieces, and each of the `span` frames after a lost one rebuilds one of
them.

**Records can come out of order.** Each is offered as soon as the receiver has its notice or header
and all its bytes, and none waits for an older one. That happens even with no losses, since an empty
record overtakes any whose bytes are still queued. So go by the tick that `deliver` is given, and
don't let an older status replace a newer one.
- One frame may offer several records, oldest first. If `deliver` fails, the call stops, and the
  next accepted frame offers the rest, if they're still in time.
- A record's last chance is its header's tick, which is `delay` ticks after its own.
- A receipt's outcome is still about the record whose header is in the frame. `delivered` means that
  it was offered then or earlier, and a frame that's `idle` may have offered others.

### Choosing a span
Use the smallest span that leaves enough room for your records.
- **Room.** A piece is (frame size - 22) / (span + 1) bytes, rounded down. So parity takes half of
  the space at span 1, and a fifth at span 4. Up to `span` more bytes are left over. Your average
  record has to fit in one body, and your largest in the window.
- **Losses.** A lost body is rebuilt in full if the `span` frames on each side of it arrive. A short
  span suits frequent losses. No span repairs all of two frames that are lost in a row.
- **Waiting.** With no loss, a record comes with its last byte. A lost piece takes up to `span`
  ticks to rebuild, and a record whose notice was lost waits for its header.
- **Delay.** Bytes in the last `span` frames up to a record's header may be rebuilt too late. So
  make the delay `span` ticks longer than borrowing needs. Optional sections use all the room there
  is, so keep a record within `packer.room() - span * layout.body_size` if it has to be repairable.

These are for frames of 128 bytes with a delay of 8. The last column was measured with a record of
50 bytes at each tick, and 2% of frames lost at random.

| Span | Body | Window | Records lost |
|-|-|-|-|
| 0 | 115 | 1,035 | 3.97% |
| 1 | 53 | 477 | 0.08% |
| 2 | 70 | 630 | 0.16% |
| 4 | 84 | 756 | 0.27% |
| 8 | 88 | 792 | 0.46% |

### Time
On a mix of record sizes, bench/main.stet took about this long a tick to pack and receive.

| Frame | Delay | No repair | A span of half the delay |
|-|-|-|-|
| 64 | 4 | 55 ns | 90 ns |
| 256 | 8 | 90 ns | 120 ns |
| 1,500 | 16 | 190 ns | 245 ns |

The time doesn't grow with the delay. With a full window, frames of 37 bytes took about 55 ns at
each delay from 6 to 6,000.

## What's proved
**A whole link** (link.stet). This is for a new packer and a new receiver with the same layout, any
records, any pattern of lost frames, and a `deliver` that doesn't fail. Frames that arrive do so in
order and undamaged, and fewer than 2^31 - 1 are lost between one record's offer and the next.
- Every tick gives a frame of exactly the layout's size. A body's unused bytes are zero.
- A record that `add` takes is delivered within `delay` ticks, unless its header's frame was lost,
  or one that carried some of its bytes. So a lost frame costs no other record.
- Without repair, it's the header's frame that delivers it. With repair, it's the first frame after
  which its notice or header has arrived, and each of its bytes has arrived or been rebuilt.
- With repair, a record is delivered if at most one frame is missing, from `span` ticks before its
  own tick through its header's, and none of its bytes is in the last `span` of those frames. Frames
  from before the link began count as missing.
- A record arrives once, with its tick and its kept sections in order, byte for byte. Nothing else
  is delivered, and no record is garbled.
- Each receipt has the exact number of missed frames, and says whether its frame's record was
  delivered or lost.
- A record that fits in one body is always sent whole, whatever came before it.
- The receiver never steps back or withholds a record.
- A copy of a frame that arrived, up to 2^31 ticks behind the newest, is refused as `out_of_order`
  and changes nothing in the receiver. So it changes no other frame's answer.
- A lost frame that comes late is refused too, and costs no record. The exception is the third of a
  row, which causes a [step back](#stepping-back). The rules above don't cover the link after that.

**Trimming** (fit.stet and packer.stet).
- A required section is never dropped. An optional one is dropped exactly when it doesn't fit beside
  the more important ones that were kept. So a record that fits loses nothing.
- A record is marked as trimmed exactly when all of its sections together don't fit. It's refused
  exactly when the required ones don't fit, or the tick already has a record. The refusal says
  which, and `too_large` has the room that there was.
- After `add`, `packer.record()` shows just the kept sections, and whether any were dropped.

**The checksum** (layout.stet).
- It's the CRC-32 of the tick, the kind byte and the record's bytes, in that order.
- The same record never has the same checksum at two different ticks, even by chance.

**Any input, even a forged frame** (receiver.stet, history.stet, record.stet, link.stet and
proved.stet).
- No record is delivered unless its bytes, its tick and its trimmed mark match its checksum. One
  whose bytes are all there at its header's frame is `garbled` exactly when they don't match, or
  aren't a run of sections. If it was offered early, with no step back since, it's `garbled` exactly
  when its header differs from its notice. Its frame is taken in like any other.
- No tick's record is offered twice, or by a frame after its header's, whichever calls fail or are
  refused, and however often the receiver steps back. That goes by the offering frame's own tick,
  and by the lap that the receiver takes each tick to be on.
- No damage to ticks, with or without repeats, makes `deliver` get the same tick twice, unless it
  gets one that the sender never used, which takes a checksum that matches wrongly. This is for runs
  in which the sender's ticks, the frames that arrive and the delay add up to at most 2^31.
- An accepted frame offers each record that's whole, in time and not withheld, oldest first, among
  those whose header it has or whose notice the receiver has kept. A notice is kept until its bytes
  prove wrong or `span` ticks after its last byte's frame, unless a tick is reused, or the receiver
  steps back or finds that it's a lap back among withheld ticks.
- A frame is refused exactly when its size is wrong, its header or notice is impossible, or its tick
  is old and it doesn't cause a step back. A tick is old unless it's 1 to 2^31 - 1 ahead of the last
  accepted one.
- An old tick is refused as `reused_tick` exactly when the ring has a different body that arrived
  for it. That discards the ring's bytes and the notices, but not what has been offered. Any other
  refusal, of a record or a frame, changes nothing but the count of old frames in a row.
- The receiver steps back exactly at the third old frame in a row with consecutive ticks, even if
  `deliver` then fails. A `reused_tick` doesn't count as one. A frame that it takes for a repeat, or
  that has the row's last tick, leaves the row as it is. It keeps no bytes or notices from before,
  and counts no more frames as missed.
- A step back leaves no later tick looking like a repeat, unless a frame with that very tick was
  accepted. That goes by the lap that the receiver takes each tick to be on, and is for a receiver's
  first 2^30 frames.
- Whatever came before, a run of well-formed frames with consecutive ticks is accepted from its
  third frame on, or from its sixth if one of them is a `reused_tick`, unless the receiver takes one
  of the first six for a repeat. Their records may still be withheld.
- If `deliver` fails, that call of `receive` offers nothing more, and fails with it.
- A receipt counts as missed the ticks that were skipped since the last receipt, or since the first
  accepted frame, up to 2^62. Calls that fail or are refused in between lose none of them.
- `record.get(tag)` finds the first section with that tag.
- Nothing in the package can panic.
- `add`, `tick`, `packer.record()`, `receive` and `get` always end. They don't allocate, and nor
  does stepping through a record's sections.

### Where the proofs stop
- They say nothing of what your own `deliver` does. `receive` is proved for the closures that this
  package passes it, of which one keeps every record and four can fail. If yours passes on another
  receiver's `BadFrame`, that looks like a refusal, but this receiver has taken the frame in.
- They don't say that frames or records come again after a damaged tick or a stray, since they don't
  limit which ticks are withheld after a step back, or which are taken for repeats once another
  frame has been accepted. That's only tested.
- On a longer run than 2^31 ticks, they say only that each record is taken to be within about half a
  lap of the one before.
- After damage, a reused tick, an outage of 2^32 ticks or, with repair, any restart, wrong bytes are
  still delivered if they match the checksum.

## What's only tested
- One damaged tick costs no record that was added four or more ticks after it, even if each frame
  comes twice. That's tried on drawn links, with each one-bit error, and each that lands near the
  ring or near halfway around.
- A few damaged ticks in a row silence a receiver no longer on a later lap than on its first.
  slow/whole_lap.sh runs a busy link and an idle one for more than 2^32 frames.
- After a pair of damaged ticks, or a burst of up to 32 with independent errors, three sound frames
  in a row at ticks that were never accepted aren't all `out_of_order`. That's tried on drawn links
  with earlier bursts, losses and outages, and with each frame coming twice.
- Copies stop costing records once the link has recovered from a step back. That's tried on drawn
  links whose copies lag by up to a thousand frames, with no loss, or with 10% or 25%.
- A tick that the latest jump skipped is taken for a repeat only if it was accepted.
- Lone strays cause no record to be withheld before the nearest of them.
- A lossy link's records still come, and copies still change nothing, when 2^31 - 1 frames or more
  are lost between two offers, so long as the link hasn't yet run for a whole lap.
- Which ticks are withheld besides those that were offered, and which checksums are remembered.
- Without repair, a sender that restarts at a later tick costs only the records whose headers hadn't
  left. After a restart at an earlier tick, each record whose header is accepted arrives as it was
  packed, is reported lost, or is the same as one that was offered for its tick. If a frame with a
  reused tick is lost too, it may be garbled instead.
- Without repair, a receiver whose delay isn't the sender's delivers nothing.
- With repair, whole runs with restarts, step backs, strays, damage and a `deliver` that fails give
  the same offers and receipts as a plain receiver in tests/. Whatever the restarts or the
  receiver's delay, each record that's offered was packed at that tick.
- The time that a frame takes is only measured.
- The frames match those of a plain version in tests/, and some that were worked by hand. That
  checks that the claims describe the right format.
- The example above prints what's shown, and reuses no tick when it's restarted (test/readme.sh).
- `stet add` reports no unproved guard or loop (slow/install.sh).
