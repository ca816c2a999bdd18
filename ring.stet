// The bodies of a receiver's last `delay + 1` ticks. A body's *age* is the number of ticks by which
// its frame came before the newest one.

must not panic

import ./layout { Entry, Layout, Span }

part proofs/ring

pub type Ring {
  pub readonly layout: Layout,

  // The ring is the first window of this. When a record wraps around, its end is copied to just
  // past the ring, so that it can be read as one slice.
  pub readonly buffer: List<u8>,
  has_arrived: List<Bool>,
  newest: Span,
}
  where buffer.size == layout.window() + layout.max_back()
    and has_arrived.size == layout.delay + 1
    and newest <= layout.delay

pub fn Ring.new(layout: Layout) -> Ring {
  claim result.layout == layout and every age in 0..=layout.delay { result.body(age) is none }

  Ring {
    layout,
    buffer: List.filled(layout.window() + layout.max_back(), u8(0)),
    has_arrived: List.filled(layout.delay + 1, false),
    newest: 0,
  }
}

pub fn Ring.clear(edit self) { @has_arrived.fill(false) }

// Takes in the body of a frame that came after this many missed ones.
pub fn Ring.push(edit self, missed_frames: u32, body: [u8]) {
  require body.size == @layout.body_size

  claim @body(0) == body
  claim every age in 1..=@layout.delay { @body(age) == (old self).body(age - missed_frames - 1) }

  // After `delay` missed frames and this one, nothing from before the gap is left in the ring.
  for done in 0..min(Int(missed_frames), @layout.delay) {
    invariant every age in 0..=@layout.delay { @body(age) == (old self).body(age - done) }

    @advance(has_arrived: false)
  }

  @advance(has_arrived: true)
  @store(body)
}

// Whether the ring has a different body from this many ticks before the newest frame.
pub fn Ring.has_other_body(self, age: u32, body: [u8]) -> Bool {
  claim result == (@body(age) is some(held) and held != body)

  if age > @layout.delay { return false }
  offset = @newest - age
  slot = if offset < 0 { offset + @has_arrived.size } else { offset }
  at = slot * @layout.body_size
  @has_arrived[slot] and @buffer[at..at + @layout.body_size] != body
}

fn Ring.advance(edit self, has_arrived: Bool) {
  claim (@body(0) is not none) == has_arrived
  claim every age in 1..=@layout.delay { @body(age) == (old self).body(age - 1) }

  @newest = @slot_after(@newest)
  @has_arrived[@newest] = has_arrived
}

fn Ring.store(edit self, body: [u8]) {
  require body.size == @layout.body_size

  claim if (old self).body(0) is not none { @body(0) == body }
  claim every age in 1..=@layout.delay { @body(age) == (old self).body(age) }

  at = @newest * @layout.body_size
  @buffer[at..at + @layout.body_size].copy_from(body)
}

fn Ring.slot_after(self, slot: Span) -> Span {
  if slot < @layout.delay { slot + 1 } else { 0 }
}

// Puts the newest frame's record in one piece, and returns where it starts in the buffer. Returns
// none if any of its bytes didn't arrive.
pub fn Ring.gather(edit self, entry: Entry) -> Size? {
  require entry.back <= @layout.max_back(), entry.size <= entry.back + @layout.body_size

  spec from = (old @layout).max_back() - entry.back

  claim (result is not none) == @has_all(from, entry.size)
  claim if result is some(at) { at + entry.size <= @buffer.size }
  claim if result is some(at) { @buffer[at..at + entry.size] == @bytes(from, entry.size) }
  claim every age in 0..=@layout.delay { @body(age) == (old self).body(age) }
  claim never allocates
  claim terminates

  // An empty record has no bytes to lose.
  if entry.size == 0 { return 0 }

  body_size = @layout.body_size
  window = @layout.window()
  offset = @newest * body_size - entry.back
  start = if offset < 0 { offset + window } else { offset }
  end = start + entry.size

  var slot: Span = start / body_size
  var checked_to = slot * body_size
  while checked_to < end {
    // The check stays in the ring, and begins with the body that has the record's first byte.
    invariant slot <= @layout.delay and checked_to > start - body_size

    // Every byte of the record before `checked_to` has arrived.
    invariant @has_all(from, min(checked_to, end) - start)

    proof slot_has_bytes(self, slot, from + checked_to - start, from, start)
    if not @has_arrived[slot] { return none }
    slot = @slot_after(slot)
    checked_to += body_size
  }

  prove every i in 0..entry.size {
    @byte(from + i) == @buffer[if start + i < window { start + i } else { start + i - window }]
  }

  if end > window { @buffer.copy_items(0, window, end - window) }
  proof same_bodies_have_same_bytes(self, old self)
  start
}

// ## What the ring holds, as claims state it

// The body that was sent this many ticks before the newest frame, or none if it isn't in the ring.
internal spec fn Ring.body(self, age: Int) -> [u8]? {
  if not (0 <= age <= @layout.delay) { return none }
  slot = if age <= @newest { @newest - age } else { @newest - age + @layout.delay + 1 }
  if not @has_arrived[slot] { return none }
  @buffer[slot * @layout.body_size..slot * @layout.body_size + @layout.body_size]
}

// The byte at this position of those bodies, counting from the start of the oldest.
internal spec fn Ring.byte(self, at: Int) -> u8? {
  opaque

  if at < 0 { return none }
  body = try @body(@layout.delay - at / @layout.body_size)
  body[at % @layout.body_size]
}

internal spec fn Ring.has_all(self, from: Int, size: Int) -> Bool {
  every at in from..from + size { @byte(at) is not none }
}

internal spec fn Ring.bytes(self, from: Int, size: Int) -> [u8] {
  require size >= 0, @has_all(from, size)
  decreases size

  claim result.size == size
  claim every i in 0..size { @byte(from + i) == result[i] }

  if size == 0 { [] } else { @bytes(from, size - 1) + [@byte(from + size - 1) else never] }
}
