// The receiving end of a link. It keeps the bodies of the last `delay + 1` ticks in a ring.
//
// A header says all that's needed to find its record, and each slot of the ring says whether its
// frame arrived. So a gap costs just the records that touch it, even if it lies between a record
// and its header.

must not panic

import ./layout { Header, Layout, checksum }
import ./record { Record }
import ./ring { Ring }

// Ticks wrap around, so one counts as later than another if it's less than halfway around from it.
const max_step: u32 = 0x7fff_ffff

const max_count = 1 << 62

// A number of frames, which stops rising at 2^62.
pub type FrameCount = Int where 0 <= it <= max_count

pub type Receiver {
  pub readonly layout: Layout,
  internal readonly ring: Ring,
  last_tick: u32?,

  // The missed frames that aren't in a receipt yet. They wait here when `deliver` fails.
  uncounted: FrameCount,
} where ring.layout == layout
  claim if @last_tick is none {
    every age in 0..=@layout.delay { @ring.body(age) is none }
  }

// What became of the record whose header was in a frame. It's `lost` if some of its bytes were in a
// frame that didn't arrive, and `garbled` if they all arrived but don't match the header's
// checksum, or aren't a run of sections.
pub type Outcome = idle | delivered | lost | garbled

// `missed_frames` counts all those that no earlier receipt has counted. Any records whose headers
// they carried are lost too.
pub data Receipt { outcome: Outcome, missed_frames: FrameCount }

// `reused_tick` means that the ring had another body for the frame's tick, so the sender has
// restarted at a tick that it had already sent.
pub type BadFrame = wrong_size | bad_header | out_of_order | reused_tick

BadFrame is Shown {
  fn text(self) -> Text {
    match self {
      :wrong_size => "the frame isn't the size that the layout gives"
      :bad_header => "the frame's header is impossible in this layout"
      :out_of_order => "the frame's tick isn't later than the last one that was accepted"
      :reused_tick => "a different frame with this tick has already been accepted"
    }
  }
}

// A receiver can join a link at any frame.
pub fn Receiver.new(layout: Layout) -> Receiver {
  claim result.layout == layout and result.newest_tick() is none and result.uncounted_frames() == 0
  claim every age in 0..=layout.delay { result.ring.body(age) is none }

  Receiver { layout, ring: Ring.new(layout), last_tick: none, uncounted: 0 }
}

// Takes in a frame. If that completes a record, it calls `deliver` with the tick at which the
// record was added, and the record as a slice of the ring. A frame that's refused changes nothing,
// except that `reused_tick` empties the ring. If `deliver` fails, the next receipt counts the
// frames that this one would have.
pub fn Receiver.receive<E>(edit self, frame: [u8], deliver: fn(u32, Record) fails E) -> Receipt
    fails BadFrame | E {
  claim @layout == old @layout
  claim if fails :reused_tick {
    @last_tick == old @last_tick
      and @uncounted == old @uncounted
      and every age in 0..=@layout.delay { @ring.body(age) is none }
  } else if fails BadFrame(_) {
    identical(self, old self)
  }

  // Just these frames are refused. Any other is taken in, even if `deliver` then fails.
  claim if frame.size != @layout.frame_size() {
    fails :wrong_size
  } else if Header.read(frame, @layout) is some(found) and @layout.notice_in(frame) is not none {
    gap = (old self).gap_before(found.tick)
    missed = min(old @uncounted + gap, 1 << 62)
    if (old self).body_at(found.tick) is some(held) and held != @layout.body_in(frame) {
      fails :reused_tick
    } else if gap >= 0x7fff_ffff {
      fails :out_of_order
    } else {
      not fails BadFrame(_)
        and (if succeeds { result.missed_frames == missed })
        and @uncounted == (if succeeds { 0 } else { missed })
        and @last_tick == found.tick
        and @ring.body(0) == @layout.body_in(frame)
        and every age in 1..=@layout.delay {
          @ring.body(age) == (old self).ring.body(age - gap - 1)
        }
    }
  } else {
    fails :bad_header
  }

  // Records are read from the ring. So whether or not a frame is refused, the ring is left with no
  // other bytes for its tick, which its sender's later headers would point at.
  claim if frame.size == @layout.frame_size()
      and Header.read(frame, @layout) is some(found)
      and @body_at(found.tick) is some(held) {
    held == @layout.body_in(frame)
  }

  header = @accept(frame)
  entry = header.entry
  if entry.kind is :idle { return @issue_receipt(:idle) }
  start =
    @ring.gather(@layout.max_back() - entry.back, entry.size) else return @issue_receipt(:lost)
  bytes = @ring.buffer[start..start + entry.size]
  added_at = header.tick -% u32(@layout.delay)
  if checksum(added_at, entry.kind, bytes) != entry.checksum { return @issue_receipt(:garbled) }
  record = Record.parse(bytes, entry.kind is :trimmed) else return @issue_receipt(:garbled)
  deliver(added_at, record)
  @issue_receipt(:delivered)
}

fn Receiver.issue_receipt(edit self, outcome: Outcome) -> Receipt {
  Receipt { outcome, missed_frames: replace(edit @uncounted, 0) }
}

// Checks the frame, notes how many were missed before it, and puts its body in the ring.
fn Receiver.accept(edit self, frame: [u8]) -> Header fails BadFrame {
  claim if succeeds { result.entry.back <= @layout.max_back() }
  claim if succeeds { result.entry.size <= result.entry.back + @layout.body_size }

  claim if fails and not fails :reused_tick { identical(self, old self) }
  claim never allocates
  claim terminates

  if frame.size != @layout.frame_size() { fail :wrong_size }
  header = Header.read(frame, @layout) else fail :bad_header
  if @layout.notice_in(frame) is none { fail :bad_header }
  step = if @last_tick is some(last) { header.tick -% last } else { 1 }
  if step == 0 or step > max_step {
    if not @ring.has_other_body(age: 0 -% step, @layout.body_in(frame)) { fail :out_of_order }

    // The ring has an earlier sender's bytes, and this one's headers would point at them.
    @ring.clear()
    fail :reused_tick
  }

  @last_tick = header.tick
  missed_frames = step - 1
  @uncounted = min(@uncounted + missed_frames, max_count)
  @ring.push(missed_frames, @layout.body_in(frame))
  if @layout.span > 0 { @ring.repair(@layout.parity_in(frame)) }
  header
}

// ## What the receiver holds, as claims state it

internal spec fn Receiver.newest_tick(self) -> u32? { @last_tick }

internal spec fn Receiver.uncounted_frames(self) -> Int { @uncounted }

// How many frames were sent between the last one that was accepted and the one with this tick.
internal spec fn Receiver.gap_before(self, tick: u32) -> Int {
  if @last_tick is some(last) { Int(tick -% last -% 1) } else { 0 }
}

spec fn Receiver.body_at(self, tick: u32) -> [u8]? { @ring.body(Int((try @last_tick) -% tick)) }
