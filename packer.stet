// The sending end of a link.
//
// At any tick, `delay + 1` frames haven't left yet. This tick's record gets the header of the
// newest, and begins right after the record before it, or at the start of the oldest if that record
// has left. So the bytes in use are always at the front of those frames' bodies, and are kept as a
// plain queue. All that's behind them is the reservoir.

must not panic

import ./fit { Fitted, kept_sections }
import ./layout { Entry, Header, Kind, Layout, Span, checksum, checksum_of, header_size, no_record }
import ./record { Record, Section, packed }

pub type Packer {
  pub readonly layout: Layout,

  // The current tick, which the next frame to leave will carry.
  pub readonly now: u32,

  // The queue is the `queued` bytes at `front`. The buffer holds two windows, so that a record can
  // be written in one piece, and the queue seldom has to be moved.
  buffer: List<u8>,
  front: Span,
  queued: Span,

  // A ring with the header of each frame that hasn't left.
  entries: List<Entry>,
  newest: Span,
  frame: List<u8>,

  // A piece for each of the next `span` frames, with what the bodies that have left give its
  // parity.
  parity: List<u8>,
}
  where buffer.size == 2 * layout.window()
    and front <= layout.window()
    and queued <= layout.window()
    and entries.size == layout.delay + 1
    and newest <= layout.delay
    and frame.size == layout.frame_size()
    and parity.size == layout.span * layout.piece_size
  // This tick's record is at the end of the queue. Until there is one, the newest body is empty.
  claim if @entries[@newest].kind is :idle {
    @queued <= @layout.max_back()
  } else {
    @queued == @layout.max_back() - @entries[@newest].back + @entries[@newest].size
  }

  claim every entry in @entries { entry.is_possible_in(@layout) }

// `too_large` has the room that there was.
pub type Refused = too_large(Size) | tick_has_record

Refused is Shown {
  fn text(self) -> Text {
    match self {
      :too_large(room) => "the record's required sections don't fit in {room} bytes"
      :tick_has_record => "a record has already been added at this tick"
    }
  }
}

// After a restart, `first_tick` has to be later than every tick that was sent. If ticks come from a
// clock, start at its next one, and never send a frame before its time.
pub fn Packer.new(layout: Layout, first_tick: u32) -> Packer {
  claim result.layout == layout and result.now == first_tick and result.waiting().size == 0
  claim every ticks in 0..=layout.delay { result.entry_due(ticks) == no_record }
  claim every byte in result.partial_parity() { byte == 0 }

  Packer {
    layout,
    now: first_tick,
    buffer: List.filled(2 * layout.window(), u8(0)),
    front: 0,
    queued: 0,
    entries: List.filled(layout.delay + 1, no_record),
    newest: 0,
    frame: List.filled(layout.frame_size(), u8(0)),
    parity: List.filled(layout.span * layout.piece_size, u8(0)),
  }
}

// The unused space in the frames that haven't left. At the start of a tick, it's the largest record
// that can be added whole, and is at least one body.
pub fn Packer.room(self) -> Size {
  claim result == (@layout.delay + 1) * @layout.body_size - @waiting().size
  claim @has_record() or result >= @layout.body_size

  @layout.window() - @queued
}

fn Packer.has_record(self) -> Bool {
  // Even an empty record has a header, which a second `add` would overwrite.
  claim result == (@entry_due(@layout.delay) != no_record)

  @entries[@newest].kind is not :idle
}

// Packs this tick's record. A refusal changes nothing, so the caller may try a smaller one.
pub fn Packer.add(edit self, sections: [Section]) -> Fitted fails Refused {
  // A record is refused or trimmed only when it can't otherwise fit.
  claim fails == ((old self).has_record() or fit.required_size(sections) > (old self).room())
  claim if succeeds {
    result.is_trimmed == (fit.whole_size(sections) > (old self).room())
  }

  claim if fails :too_large(room) { room == (old self).room() and not (old self).has_record() }
  claim if fails :tick_has_record { (old self).has_record() }
  claim if succeeds { @room() == (old self).room() - result.size }

  // The record goes behind the waiting ones, and disturbs neither their bytes nor their headers.
  claim @layout == old @layout and @waiting().starts_with((old self).waiting())
  claim every ticks in 0..@layout.delay { @entry_due(ticks) == (old self).entry_due(ticks) }

  // Its bytes are the caller's sections, less any that had to be dropped.
  claim if succeeds {
    @waiting() == (old self).waiting() + packed(kept_sections(sections, (old self).room()))
  }

  // Its header points at it, and says whether it was trimmed.
  claim if succeeds {
    @entry_due(@layout.delay).back == @layout.max_back() - (old self).waiting().size
      and @entry_due(@layout.delay).size == result.size
      and @entry_due(@layout.delay).kind == (if result.is_trimmed { :trimmed } else { :whole })
      and @waiting().size == (old self).waiting().size + result.size
  }

  // Its checksum is of this tick, that kind and those bytes.
  claim if succeeds {
    due = @entry_due(@layout.delay)
    due.checksum == checksum_of(@now, due.kind, packed(kept_sections(sections, (old self).room())))
  }

  claim @now == old @now
  claim if fails { identical(self, old self) }
  claim never allocates
  claim terminates

  if @has_record() { fail :tick_has_record }
  room = @room()
  start = @front + @queued
  fitted = fit.write(sections, edit @buffer[start..start + room]) else fail :too_large(room)
  kind: Kind = if fitted.is_trimmed { :trimmed } else { :whole }
  @entries[@newest] = Entry {
    kind,
    back: @layout.max_back() - @queued,
    size: fitted.size,
    checksum: checksum(@now, kind, @buffer[start..start + fitted.size]),
  }

  @queued += fitted.size
  fitted
}

// This tick's record as the receiver will see it, which shows the sections that were kept.
pub fn Packer.record(self) -> Record? {
  spec due = @entry_due(@layout.delay)

  claim (result is none) == (due.kind is :idle)
  claim if result is some(shown) {
    shown.bytes == @waiting()[@layout.max_back() - due.back..]
      and shown.is_trimmed == (due.kind is :trimmed)
  }

  claim never allocates
  claim terminates

  entry = @entries[@newest]
  if entry.kind is :idle { return none }
  end = @front + @queued
  Record.of_packed(@buffer[end - entry.size..end], entry.kind is :trimmed)
}

// Ends this tick, and returns the frame to send. Call it at every tick, with or without a record. A
// record has left in full after `delay + 1` calls, counting the one at its own tick.
pub fn Packer.tick(edit self) -> edit [u8] {
  @release_oldest_frame()
  @frame[..]
}

fn Packer.release_oldest_frame(edit self) {
  // Each frame that leaves gives the reservoir a whole body, up to the size of the window.
  claim @room() == min((old self).room() + @layout.body_size, @layout.window())
  claim @layout == old @layout and not @has_record()

  if @layout.span > 0 { @entries[@newest].write(edit @frame, at: header_size) }

  // The oldest frame leaves, and its place in the ring goes to the next tick's.
  @newest = if @newest == @layout.delay { 0 } else { @newest + 1 }
  Header { tick: @now, entry: replace(edit @entries[@newest], no_record) }.write(edit @frame)
  @now +%= 1

  used = min(@queued, @layout.body_size)
  start = @layout.body_start()
  @frame[start..start + used].copy_from(@buffer[@front..@front + used])
  @frame[start + used..].fill(0)
  if @layout.span > 0 {
    end = start + @layout.body_size
    @frame[end..end + @layout.piece_size].copy_from(@parity[..@layout.piece_size])
    add_to_parity(edit @parity, @frame[start..end], @layout.piece_size)
  }

  // Those bytes leave the queue, which moves back if a whole window no longer fits at its front.
  front = @front + used
  @queued -= used
  if @queued == 0 {
    @front = 0
  } else if front <= @layout.window() {
    @front = front
  } else {
    @buffer.copy_items(front, 0, @queued)
    @front = 0
  }
}

// Drops the parity that has just left, and gives each of the later ones its piece of the body.
fn add_to_parity(edit parity: [u8], body: [u8], piece_size: Size) {
  require parity.size == body.size, piece_size <= body.size

  claim every i, byte in body {
    parity[i] == byte ^ ((old parity).get(i + piece_size) else 0)
  }

  kept = parity.size - piece_size
  parity.copy_items(piece_size, 0, kept)
  parity[kept..].fill(0)
  for i, byte in body { parity[i] ^= byte }
}

// The bytes of records that haven't left yet.
internal spec fn Packer.waiting(self) -> [u8] { @buffer[@front..@front + @queued] }

// What the header will say in the frame that leaves this many ticks from now, from 0 to the delay.
internal spec fn Packer.entry_due(self, ticks: Int) -> Entry {
  slot = @newest + 1 + ticks
  @entries[if slot <= @layout.delay { slot } else { slot - @layout.delay - 1 }]
}

internal spec fn Packer.partial_parity(self) -> [u8] { @parity }
