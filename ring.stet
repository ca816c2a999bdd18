// The bodies of a receiver's last `delay + 1` ticks. A body's *age* is the number of ticks by which
// its frame came before the newest one.
//
// Piece k of a body is in the parity of just one frame, which is k ticks later. So no other frame
// can rebuild it, and a rebuilt piece never helps to rebuild another.

must not panic

import hint
import ./layout { Layout, Span }

part proofs/ring

pub type Ring {
  pub readonly layout: Layout,

  // The ring is the first window of this. When a record wraps around, its end is copied to just
  // past the ring, so that it can be read as one slice.
  pub readonly buffer: List<u8>,
  has_arrived: List<Bool>,

  // The number of the piece that each slot's frame rebuilt in an earlier body, or 0.
  rebuilt_piece: List<u16>,
  newest: Span,

  // How many of the newest bodies have arrived without a gap. It saves looking at each slot.
  unbroken: Span,
}
  where buffer.size == layout.window() + layout.max_back()
    and has_arrived.size == layout.delay + 1
    and rebuilt_piece.size == layout.delay + 1
    and newest <= layout.delay

pub fn Ring.new(layout: Layout) -> Ring {
  claim result.layout == layout and every age in 0..=layout.delay { result.body(age) is none }

  Ring {
    layout,
    buffer: List.filled(layout.window() + layout.max_back(), u8(0)),
    has_arrived: List.filled(layout.delay + 1, false),
    rebuilt_piece: List.filled(layout.delay + 1, u16(0)),
    newest: 0,
    unbroken: 0,
  }
}

pub fn Ring.clear(edit self) {
  @has_arrived.fill(false)
  @rebuilt_piece.fill(0)
  @unbroken = 0
}

// Takes in the body of a frame that came after this many missed ones.
pub fn Ring.push(edit self, missed_frames: u32, body: [u8]) {
  require body.size == @layout.body_size

  claim @body(0) == body
  claim every age in 1..=@layout.delay { @body(age) == (old self).body(age - missed_frames - 1) }

  // After `delay` missed frames and this one, nothing from before the gap is left in the ring.
  for done in 0..min(Int(missed_frames), @layout.delay) {
    invariant every age in 0..=@layout.delay { @body(age) == (old self).body(age - done) }

    @advance(has_arrived: false)
  }

  @advance(has_arrived: true)
  @store(body)
}

// Whether a different body really arrived this many ticks before the newest frame.
pub fn Ring.has_other_body(self, age: u32, body: [u8]) -> Bool {
  claim result == (@body(age) is some(held) and held != body)

  if age > @layout.delay { return false }
  slot = @slot_of(age)
  at = slot * @layout.body_size
  @has_arrived[slot] and @buffer[at..at + @layout.body_size] != body
}

fn Ring.advance(edit self, has_arrived: Bool) {
  claim (@body(0) is not none) == has_arrived
  claim every age in 1..=@layout.delay { @body(age) == (old self).body(age - 1) }

  @newest = @layout.slot_after(@newest)
  @has_arrived[@newest] = has_arrived
  @rebuilt_piece[@newest] = 0
  @unbroken = if has_arrived { min(@unbroken, @layout.delay) + 1 } else { 0 }
}

fn Ring.store(edit self, body: [u8]) {
  require body.size == @layout.body_size

  claim if (old self).body(0) is not none { @body(0) == body }
  claim every age in 1..=@layout.delay { @body(age) == (old self).body(age) }

  at = @newest * @layout.body_size
  @buffer[at..at + @layout.body_size].copy_from(body)
}

fn Ring.slot_of(self, age: Span) -> Span {
  require age <= @layout.delay

  @layout.slot_before(@newest, age)
}

// Takes the newest frame's parity. If the ring lacks just one of the pieces in it, rebuilds that.
pub fn Ring.repair(edit self, parity: [u8]) {
  require parity.size == @layout.piece_size

  hint.no_inline()
  piece = @only_missing_age() else return
  to = @start_of_piece(piece)
  @buffer[to..to + parity.size].copy_from(parity)
  for other in 1..=@layout.span {
    if other == piece { continue }
    from = @start_of_piece(other)
    for i in 0..parity.size { @buffer[to + i] ^= @buffer[from + i] }
  }

  @rebuilt_piece[@newest] = u16(piece)
}

// Returns none unless just one of the `span` frames before the newest is missing.
fn Ring.only_missing_age(self) -> Span? {
  if @unbroken > @layout.span { return none }
  var missing: Span? = none
  for age in 1..=@layout.span {
    if @has_arrived[@slot_of(age)] { continue }
    if missing is not none { return none }
    missing = age
  }

  missing
}

// Where the buffer has a piece of the newest frame's parity. Its number is also its body's age.
fn Ring.start_of_piece(self, piece: Span) -> Size {
  require 1 <= piece <= @layout.span

  @slot_of(piece) * @layout.body_size + (piece - 1) * @layout.piece_size
}

// Whether the bytes from `first` through `last` of a slot's body have all been rebuilt.
fn Ring.has_rebuilt(self, slot: Span, first: Span, last: Span) -> Bool {
  require slot <= @layout.delay, first <= last < @layout.body_size

  if @layout.span == 0 { return false }
  age = @layout.age_of(slot, @newest)
  for piece in first / @layout.piece_size + 1..=last / @layout.piece_size + 1 {
    if piece > age or @rebuilt_piece[@slot_of(age - piece)] != piece { return false }
  }

  true
}

// Whether each of the bytes that begin at this index of the buffer has arrived or been rebuilt.
fn Ring.has_each(self, start: Span, size: Span) -> Bool {
  require start < @layout.window(), size > 0

  spec from = @position_of(start)

  body_size = @layout.body_size
  end = start + size
  var slot: Span = start / body_size
  var checked_to = slot * body_size
  while checked_to < end {
    // The check stays in the ring, and begins with the body that has the record's first byte.
    invariant slot <= @layout.delay and checked_to > start - body_size

    // Every byte of the record before `checked_to` has arrived.
    invariant @has_all(from, min(checked_to, end) - start)

    proof slot_has_bytes(self, slot, from + checked_to - start, from, start)
    if not @has_arrived[slot] {
      first = max(start - checked_to, 0)
      if not @has_rebuilt(slot, first, last: min(end - checked_to, body_size) - 1) { return false }
    }

    slot = @layout.slot_after(slot)
    checked_to += body_size
  }

  true
}

// Makes one slice of some bytes, and returns where it starts in the buffer. `from` counts from the
// start of the oldest body. Returns none unless each of them has arrived or been rebuilt.
pub inline fn Ring.gather(edit self, from: Size, size: Span) -> Size? {
  claim (result is not none) == @has_all(from, size)
  claim if result is some(at) { at + size <= @buffer.size }
  claim if result is some(at) { @buffer[at..at + size] == @bytes(from, size) }
  claim every age in 0..=@layout.delay { @body(age) == (old self).body(age) }
  claim never allocates
  claim terminates

  // An empty record has no bytes to lose.
  if size == 0 { return 0 }

  window = @layout.window()
  if from + size > window { return none }
  offset = @newest * @layout.body_size + from - @layout.max_back()
  start = if offset < 0 { offset + window } else { offset }
  end = start + size
  if @unbroken <= @layout.delay and not @has_each(start, size) { return none }

  prove every i in 0..size {
    @byte(from + i) == @buffer[if start + i < window { start + i } else { start + i - window }]
  }

  if end > window { @buffer.copy_items(0, window, end - window) }
  proof same_bodies_have_same_bytes(self, old self)
  start
}

// ## What the ring holds, as claims state it

// The body that was sent this many ticks before the newest frame, or none if it isn't in the ring.
internal spec fn Ring.body(self, age: Int) -> [u8]? {
  if not (0 <= age <= @layout.delay) { return none }
  slot = if age <= @newest { @newest - age } else { @newest - age + @layout.delay + 1 }
  if not @has_arrived[slot] { return none }
  @buffer[slot * @layout.body_size..slot * @layout.body_size + @layout.body_size]
}

// The byte at this position of those bodies, counting from the start of the oldest.
internal spec fn Ring.byte(self, at: Int) -> u8? {
  opaque

  if at < 0 { return none }
  body = try @body(@layout.delay - at / @layout.body_size)
  body[at % @layout.body_size]
}

internal spec fn Ring.has_all(self, from: Int, size: Int) -> Bool {
  every at in from..from + size { @byte(at) is not none }
}

internal spec fn Ring.bytes(self, from: Int, size: Int) -> [u8] {
  require size >= 0, @has_all(from, size)
  decreases size

  claim result.size == size
  claim every i in 0..size { @byte(from + i) == result[i] }

  if size == 0 { [] } else { @bytes(from, size - 1) + [@byte(from + size - 1) else never] }
}
