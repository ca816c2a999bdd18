// The receiving end of a link. It keeps the bodies of the last `delay + 1` ticks in a ring.
//
// A header says all that's needed to find its record, and each slot of the ring says whether its
// frame arrived. So a gap costs just the records that touch it, even if it lies between a record
// and its header.

must not panic

import ./layout { Entry, Header, Layout, Span, header_size }
import ./record { Record }

// Ticks wrap around, so one counts as later than another if it's less than halfway around from it.
const max_step: u32 = 0x7fff_ffff

pub type Receiver {
  pub readonly layout: Layout,

  // The ring is the first window of this. When a record wraps around, its end is copied to just
  // past the ring, so that it can be read as one slice.
  buffer: List<u8>,
  has_arrived: List<Bool>,
  newest: Span,
  last_tick: u32?,
}
  where buffer.size == layout.window() + layout.max_back()
    and has_arrived.size == layout.delay + 1
    and newest <= layout.delay

// What became of the record whose header was in a frame. It's `lost` if some of its bytes were in a
// frame that didn't arrive, and `garbled` if they all arrived but aren't a run of sections.
pub type Outcome = idle | delivered | lost | garbled

// `missed_frames` counts those since the last frame that was accepted. Any records whose headers
// they carried are lost too.
pub data Receipt { outcome: Outcome, missed_frames: Size }

pub type BadFrame = wrong_size | bad_header | out_of_order

BadFrame is Shown {
  fn text(self) -> Text {
    match self {
      :wrong_size => "the frame isn't the size that the layout gives"
      :bad_header => "the frame's header is impossible in this layout"
      :out_of_order => "the frame's tick isn't later than the last one that was accepted"
    }
  }
}

// A receiver can join a link at any frame.
pub fn Receiver.new(layout: Layout) -> Receiver {
  Receiver {
    layout,
    buffer: List.filled(layout.window() + layout.max_back(), u8(0)),
    has_arrived: List.filled(layout.delay + 1, false),
    newest: 0,
    last_tick: none,
  }
}

// Takes in a frame. If that completes a record, it calls `deliver` with the tick at which the
// record was added, and the record as a slice of the ring. A frame that's refused changes nothing.
pub fn Receiver.receive<E>(edit self, frame: [u8], deliver: fn(u32, Record) fails E) -> Receipt
    fails BadFrame | E {
  (header, missed_frames) = @accept(frame)
  entry = header.entry
  if entry.kind is :idle { return Receipt { outcome: :idle, missed_frames } }
  start = @gather(entry) else return Receipt { outcome: :lost, missed_frames }
  parsed = Record.parse(@buffer[start..start + entry.size], entry.kind is :trimmed)
  record = parsed else return Receipt { outcome: :garbled, missed_frames }
  deliver(header.tick -% u32(@layout.delay), record)
  Receipt { outcome: :delivered, missed_frames }
}

// Checks the frame and puts its body in the ring. Returns its header, and how many frames were
// missed before it.
fn Receiver.accept(edit self, frame: [u8]) -> (Header, Size) fails BadFrame {
  claim if fails { identical(self, old self) }
  claim never allocates
  claim terminates

  if frame.size != @layout.frame_size() { fail :wrong_size }
  header = Header.read(frame, @layout) else fail :bad_header
  step = if @last_tick is some(last) { header.tick -% last } else { 1 }
  if step == 0 or step > max_step { fail :out_of_order }
  @last_tick = header.tick

  // After `delay` missed frames and this one, nothing from before the gap is left in the ring.
  missed_frames = Int(step) - 1
  for _ in 0..min(missed_frames, @layout.delay) { @advance(has_arrived: false) }
  @advance(has_arrived: true)
  at = @newest * @layout.body_size
  @buffer[at..at + @layout.body_size].copy_from(frame[header_size..])
  (header, missed_frames)
}

fn Receiver.advance(edit self, has_arrived: Bool) {
  @newest = @slot_after(@newest)
  @has_arrived[@newest] = has_arrived
}

fn Receiver.slot_after(self, slot: Span) -> Span {
  if slot < @layout.delay { slot + 1 } else { 0 }
}

// Puts the newest frame's record in one piece, and returns where it starts in the buffer. Returns
// none if any of its bytes didn't arrive.
fn Receiver.gather(edit self, entry: Entry) -> Size? {
  require entry.back <= @layout.max_back(), entry.size <= entry.back + @layout.body_size

  claim never allocates
  claim terminates

  // An empty record has no bytes to lose.
  if entry.size == 0 { return 0 }

  body_size = @layout.body_size
  window = @layout.window()
  offset = @newest * body_size - entry.back
  start = if offset < 0 { offset + window } else { offset }
  end = start + entry.size

  var slot: Span = start / body_size
  var checked_to = slot * body_size
  while checked_to < end {
    if not @has_arrived[slot] { return none }
    slot = @slot_after(slot)
    checked_to += body_size
  }

  if end > window { @buffer.copy_items(0, window, end - window) }
  start
}
