// The receiving end of a link. It keeps the bodies of the last `delay + 1` ticks in a ring.
//
// A header says all that's needed to find its record, and each slot of the ring says whether its
// frame arrived. So a gap costs just the records that touch it, even if it lies between a record
// and its header.
//
// With repair, a notice says the same `delay` ticks sooner, so a record is offered as soon as it's
// whole. What only repair needs is kept out of line, so that it doesn't slow a link without it.

must not panic

import hint
import ./layout { Entry, Header, Layout, Span, checksum }
import ./notices { Notices }
import ./record { Record }
import ./ring { Ring }

// Ticks wrap around, so one counts as later than another if it's less than halfway around from it.
const max_step: u32 = 0x7fff_ffff

const max_count = 1 << 62

// A number of frames, which stops rising at 2^62.
pub type FrameCount = Int where 0 <= it <= max_count

pub type Receiver {
  pub readonly layout: Layout,
  internal readonly ring: Ring,

  // This is none without repair.
  notices: Notices?,
  last_tick: u32?,

  // The missed frames that aren't in a receipt yet. They wait here when `deliver` fails.
  uncounted: FrameCount,
}
  where ring.layout == layout
    and if notices is some(kept) {
      kept.layout == layout and layout.span > 0
    } else {
      layout.span == 0
    }
  claim if @last_tick is none {
    every age in 0..=@layout.delay { @ring.body(age) is none }
  }

// What became of the record whose header was in a frame. It's `lost` if some of its bytes were in a
// frame that didn't arrive, and `garbled` if they all arrived but don't match the header's
// checksum, or aren't a run of sections. With repair, rebuilt bytes count as arrived. A record that
// an earlier frame offered is `delivered`, or `garbled` if its notice differed from this header.
pub type Outcome = idle | delivered | lost | garbled

// `missed_frames` counts all those that no earlier receipt has counted. Any records whose headers
// they carried are lost too.
pub data Receipt { outcome: Outcome, missed_frames: FrameCount }

// `reused_tick` means that the ring had another body for the frame's tick, so the sender has
// restarted at a tick that it had already sent.
pub type BadFrame = wrong_size | bad_header | out_of_order | reused_tick

BadFrame is Shown {
  fn text(self) -> Text {
    match self {
      :wrong_size => "the frame isn't the size that the layout gives"
      :bad_header => "the frame's header is impossible in this layout"
      :out_of_order => "the frame's tick isn't later than the last one that was accepted"
      :reused_tick => "a different frame with this tick has already been accepted"
    }
  }
}

// A receiver can join a link at any frame.
pub fn Receiver.new(layout: Layout) -> Receiver {
  claim result.layout == layout and result.newest_tick() is none and result.uncounted_frames() == 0
  claim every age in 0..=layout.delay { result.ring.body(age) is none }

  Receiver {
    layout,
    ring: Ring.new(layout),
    notices: if layout.span > 0 { Notices.new(layout) } else { none },
    last_tick: none,
    uncounted: 0,
  }
}

// Takes in a frame. For each record that's now whole, oldest first, it calls `deliver` with the
// tick at which the record was added, and the record as a slice of the ring. Without repair, that
// can only be the one whose header is in the frame.
//
// A frame that's refused changes nothing, except that `reused_tick` discards the ring's bodies and
// the notices. If `deliver` fails, the call stops. The next accepted frame then offers the rest, if
// they're still in time, and the next receipt counts the frames that this one would have.
pub fn Receiver.receive<E>(edit self, frame: [u8], deliver: fn(u32, Record) fails E) -> Receipt
    fails BadFrame | E {
  claim @layout == old @layout
  claim if fails :reused_tick {
    @last_tick == old @last_tick
      and @uncounted == old @uncounted
      and every age in 0..=@layout.delay { @ring.body(age) is none }
  } else if fails BadFrame(_) {
    identical(self, old self)
  }

  // Just these frames are refused. Any other is taken in, even if `deliver` then fails.
  claim if frame.size != @layout.frame_size() {
    fails :wrong_size
  } else if Header.read(frame, @layout) is some(found) and @layout.notice_in(frame) is not none {
    gap = (old self).gap_before(found.tick)
    missed = min(old @uncounted + gap, 1 << 62)
    if (old self).body_at(found.tick) is some(held) and held != @layout.body_in(frame) {
      fails :reused_tick
    } else if gap >= 0x7fff_ffff {
      fails :out_of_order
    } else {
      not fails BadFrame(_)
        and (if succeeds { result.missed_frames == missed })
        and @uncounted == (if succeeds { 0 } else { missed })
        and @last_tick == found.tick
        and @ring.body(0) == @layout.body_in(frame)
        and every age in 1..=@layout.delay {
          @ring.body(age) == (old self).ring.body(age - gap - 1)
        }
    }
  } else {
    fails :bad_header
  }

  // Records are read from the ring. So whether or not a frame is refused, the ring is left with no
  // other bytes for its tick, which its sender's later headers would point at.
  claim if frame.size == @layout.frame_size()
      and Header.read(frame, @layout) is some(found)
      and @body_at(found.tick) is some(held) {
    held == @layout.body_in(frame)
  }

  header = @accept(frame)
  outcome: Outcome = match @judge(header) {
    :offer(offer) => {
      deliver(offer.added_at, offer.record_in(@ring))
      :delivered
    }
    :report(other) => other
  }

  var below = @layout.delay
  while @layout.span > 0 and @take_early_offer(header.tick, below) is some(offer) {
    deliver(offer.added_at, offer.record_in(@ring))
    below = offer.age
  }

  @issue_receipt(outcome)
}

// A record that has passed every check, and where it starts in the ring's buffer.
data Offer { added_at: u32, age: Span, is_trimmed: Bool, start: Size, size: Span }

fn Offer.record_in(self, ring: Ring) -> Record {
  require @start + @size <= ring.buffer.size

  Record.of_packed(ring.buffer[@start..@start + @size], @is_trimmed)
}

type Verdict = offer(Offer) | report(Outcome)

// Decides about the record whose header is in the newest frame.
inline fn Receiver.judge(edit self, header: Header) -> Verdict {
  if header.entry.kind is :idle { return :report(:idle) }
  if @notices is some(notices) and notices.status(@layout.delay) is :offered(notice) {
    return :report(if notice == header.entry { :delivered } else { :garbled })
  }

  look_for(header.entry, age: @layout.delay, header.tick, edit @ring)
}

// Finds the oldest record below this age that's whole under its notice, and marks it as offered.
fn Receiver.take_early_offer(edit self, now: u32, below: Span) -> Offer? {
  require below <= @layout.delay

  hint.no_inline()
  edit notices = try @notices
  var age = below
  loop {
    age = try notices.oldest_due(below: age)
    :awaited(notice) = notices.status(age) else continue
    match look_for(notice, age, now, edit @ring) {
      :offer(offer) => {
        notices.mark_offered(age, notice)
        return offer
      }
      // It stays due while a later frame could still rebuild one of its pieces.
      :report(:lost) if age < notice.due_age(@layout) + @layout.span => {}
      :report(_) => notices.discard(age)
    }
  }
}

// Checks the record that was added `age` ticks before `now`, which is the newest frame's tick.
inline fn look_for(entry: Entry, age: Span, now: u32, edit ring: Ring) -> Verdict {
  require age <= ring.layout.delay, entry.back <= ring.layout.max_back()

  start = ring.gather(entry.position(age, ring.layout), entry.size) else return :report(:lost)
  bytes = ring.buffer[start..start + entry.size]
  added_at = now -% u32(age)
  if checksum(added_at, entry.kind, bytes) != entry.checksum { return :report(:garbled) }
  is_trimmed = entry.kind is :trimmed
  if Record.parse(bytes, is_trimmed) is none { return :report(:garbled) }
  :offer(Offer { added_at, age, is_trimmed, start, size: entry.size })
}

fn Receiver.issue_receipt(edit self, outcome: Outcome) -> Receipt {
  Receipt { outcome, missed_frames: replace(edit @uncounted, 0) }
}

// Checks the frame, notes how many were missed before it, and keeps its body and its notice.
inline fn Receiver.accept(edit self, frame: [u8]) -> Header fails BadFrame {
  claim if succeeds { result.entry.back <= @layout.max_back() }
  claim if succeeds { result.entry.size <= result.entry.back + @layout.body_size }

  claim if fails and not fails :reused_tick { identical(self, old self) }
  claim never allocates
  claim terminates

  if frame.size != @layout.frame_size() { fail :wrong_size }
  header = Header.read(frame, @layout) else fail :bad_header
  notice = @layout.notice_in(frame) else fail :bad_header
  step = if @last_tick is some(last) { header.tick -% last } else { 1 }
  if step == 0 or step > max_step {
    if not @ring.has_other_body(age: 0 -% step, @layout.body_in(frame)) { fail :out_of_order }

    // The ring has an earlier sender's bytes, and this one's headers would point at them.
    @ring.clear()
    if edit @notices is some(notices) { notices.discard_all() }
    fail :reused_tick
  }

  @last_tick = header.tick
  missed_frames = step - 1
  @uncounted = min(@uncounted + missed_frames, max_count)
  @ring.push(missed_frames, @layout.body_in(frame))
  if edit @notices is some(notices) {
    notices.push(missed_frames, notice)
    @ring.repair(@layout.parity_in(frame))
  }

  header
}

// ## What the receiver holds, as claims state it

internal spec fn Receiver.newest_tick(self) -> u32? { @last_tick }

internal spec fn Receiver.uncounted_frames(self) -> Int { @uncounted }

// How many frames were sent between the last one that was accepted and the one with this tick.
internal spec fn Receiver.gap_before(self, tick: u32) -> Int {
  if @last_tick is some(last) { Int(tick -% last -% 1) } else { 0 }
}

spec fn Receiver.body_at(self, tick: u32) -> [u8]? { @ring.body(Int((try @last_tick) -% tick)) }
