# framepack
Carries variable-length records over a link that sends one fixed-size frame per tick. Frames are
held for a fixed delay, so a large record can start in the room that earlier small ones left. Each
frame's header says how far back its record begins. If that room isn't enough, optional sections are
dropped by rank. The receiver reads each record as a slice of a small ring.

Add it to a project with `stet add PATH/TO/framepack local/framepack`.

```stet
import clock
import local/framepack { Layout, Packer, Receiver, Section }

fn main() {
  // Both ends need the same layout. A frame of 32 bytes has a body of 19.
  layout = Layout.new(frame_size: 32, delay: 2)
  var receiver = Receiver.new(layout)

  // This link's ticks are the clock's seconds. It starts at the next one, and no frame leaves
  // early, so a restart can't reuse a tick unless the clock is set back.
  start = Clock.now().seconds() + 1
  var packer = Packer.new(layout, first_tick: u32.wrap(start))

  fitted = packer.add([
    Section { tag: 1, need: :required, bytes: "turbine 7 is running" },
    Section { tag: 2, need: :optional(1), bytes: "the gearbox oil is warm" },
    Section { tag: 3, need: :optional(2), bytes: "a long vibration spectrum" },
  ])

  if fitted.is_trimmed { Console.print("not everything fit") }

  for second in start..=start + layout.delay {
    if clock.sleep_until(Moment.from_seconds(second)) is not :woke { return }
    frame = packer.tick()  // Send this at every tick, whether or not a record was added.
    receipt = receiver.receive(frame, (_added_at, record) => {
      for (tag, bytes) in record.sections() { Console.print("{tag}: {bytes.utf8_lossy()}") }
    }) catch refusal {
      Log.line("ignored a frame: {refusal}")
      continue
    }

    if receipt.missed_frames > 0 or receipt.outcome is :lost | :garbled {
      Log.line("the link lost something")
    }
  }
}
```
It prints:

    not everything fit
    1: turbine 7 is running
    2: the gearbox oil is warm

demo/main.stet has a longer run, with a refused record and a lost frame. Build it with
`stet build demo/main.stet -o tmp/demo`.

## Calls
| Call | What it does |
|-|-|
| `Layout.new(frame_size, delay)` | Sets the frame's size, which includes a 13-byte header, and the delay in ticks. The *window* is `delay + 1` bodies. It's the largest record, and can be up to 65,535 bytes. |
| `Packer.new(layout, first_tick)` | Starts a sender. After a restart, `first_tick` has to be later than every tick that was sent. |
| `packer.add(sections)` | Packs this tick's one record. Each section takes 3 bytes more than its contents. It fails if the required sections don't fit, or the tick already has a record. |
| `packer.room()` | Says how many bytes this tick's record may take. |
| `packer.record()` | Shows this tick's record as it was packed, so you can see which sections were kept. |
| `packer.tick()` | Ends the tick, and lends you the frame to send. To stop cleanly, call it `delay` more times after the last record's tick. |
| `receiver.receive(frame, deliver)` | Calls `deliver` if the frame completes a record, and reports missed frames and lost or garbled records. It fails for a frame of the wrong size, an impossible header, a repeated or late frame, or a tick that the sender has reused. |
| `record.sections()`, `record.get(tag)` | Read the sections without copying them. `record.is_trimmed` says whether any were dropped. |

Room goes to the required sections first, and then to the optional ones from rank 0 to rank 255.
The format is described at the top of layout.stet and record.stet.

A receipt counts all the missed frames that no earlier receipt has, up to 2^62. So if `deliver`
fails, the gap before its frame is in the next receipt. The record isn't offered again.

Each header has a CRC-32 of its record's tick, trimmed mark and bytes. A record that doesn't match
is reported as `garbled`, and isn't delivered. The checksum has limits:
- It can match by chance, for about one wrong record in 2^32.
- It doesn't stop a forger, since anyone can work it out.
- It can't tell apart two runs of bytes of the same size that each end in their own little-endian
  CRC-32. So don't end a section with one, or an earlier sender's can pass for it at a reused tick.
- It covers a record and not a frame, so the link still has to discard damaged frames.

Each end allocates its buffers once, when it's made. On a mix of record sizes, bench/main.stet took
about 130 ns a tick to pack and receive frames of 64 bytes, 180 ns for frames of 256, and 350 ns for
frames of 1,500.

## What's proved
**A whole link** (link.stet). This is for a new packer and a new receiver with the same layout, any
records and any pattern of lost frames. Frames that arrive do so in order and undamaged, and no gap
between them reaches 2^31 - 1 frames.
- Every tick gives a frame of exactly the layout's size. A body's unused bytes are zero.
- A record that `add` takes is delivered by the frame that leaves `delay` ticks later, unless that
  frame was lost, or one that carried some of its bytes. So a lost frame costs no other record.
- It arrives once, with its tick and its kept sections in order, byte for byte. Nothing else is
  delivered, and no record is garbled.
- Each receipt has the exact number of missed frames, and says whether its frame's record was
  delivered or lost.
- A record that fits in one body is always sent whole, whatever came before it.
- If a frame does come late or a second time, up to 2^31 ticks behind the newest, it's refused as
  `out_of_order` and changes nothing.

**Trimming** (fit.stet and packer.stet).
- A required section is never dropped. An optional one is dropped exactly when it doesn't fit beside
  the more important ones that were kept. So a record that fits loses nothing.
- A record is marked as trimmed exactly when all of its sections together don't fit. It's refused
  exactly when the required ones don't fit, or the tick already has a record. The refusal says
  which, and `too_large` has the room that there was.
- After `add`, `packer.record()` shows just the kept sections, and whether any were dropped.

**The checksum** (layout.stet).
- It's the CRC-32 of the tick, the kind byte and the record's bytes, in that order.
- The same record never has the same checksum at two different ticks, even by chance.

**Any input, even a forged frame** (receiver.stet, record.stet, link.stet and proved.stet).
- No record is delivered unless its bytes, its tick and its trimmed mark match its checksum. One
  whose bytes all arrived is `garbled` exactly when they don't match, or aren't a run of sections.
  Its frame is taken in like any other.
- A frame is refused exactly when its size is wrong, its header is impossible, or its tick isn't 1
  to 2^31 - 1 ahead of the last accepted one.
- An old tick is refused as `reused_tick` exactly when the ring has a different body for it. That
  empties the ring, so no record is read from those bytes. Any other refusal, of a record or a
  frame, changes nothing.
- If `deliver` fails, it isn't called again, and `receive` fails with it.
- A receipt counts the frames that were missed since the last receipt, or since the first accepted
  frame, up to 2^62. Calls that fail or are refused in between lose none of them.
- `record.get(tag)` finds the first section with that tag.
- Nothing in the package can panic.
- `add`, `tick`, `packer.record()`, `receive` and `get` always end. They don't allocate, and nor
  does stepping through a record's sections.

**Where the proofs stop.**
- They say nothing of what your own `deliver` does. `receive` is proved for the closures that this
  package passes it, of which one keeps every record and two can fail. If yours passes on another
  receiver's `BadFrame`, that looks like a refusal, but this receiver has taken the frame in.
- A frame that's damaged but still well formed can put the receiver's tick so far ahead that it
  refuses the real frames.
- After damage, a reused tick or an outage of 2^32 ticks, wrong bytes are still delivered if they
  match the checksum.

## What's only tested
- A sender that restarts at a later tick costs only the records whose headers hadn't left.
- After a restart at an earlier tick, each record whose header is accepted arrives as it was packed
  or is reported lost. If a frame with a reused tick is lost too, it may be garbled instead.
- A receiver whose delay isn't the sender's delivers nothing.
- The frames match those of a plain version in tests/, and some that were worked by hand. That
  checks that the claims describe the right format.
- `stet add` reports no unproved guard or loop. The example above prints what's shown, and reuses no
  tick when it's restarted (test/install.sh).
