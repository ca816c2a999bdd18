// The bodies of a receiver's last `delay + 1` ticks. A body's *age* is the number of ticks by which
// its frame came before the newest one.
//
// Piece k of a body is in the parity of just one frame, which is k ticks later. So no other frame
// can rebuild it, and a rebuilt piece never helps to rebuild another.

must not panic

import ./layout { Layout, Span }

part proofs/ring

pub type Ring {
  pub readonly layout: Layout,

  // The ring is the first window of this. When a record wraps around, its end is copied to just
  // past the ring, so that it can be read as one slice.
  pub readonly buffer: List<u8>,
  has_arrived: List<Bool>,

  // The number of the piece that each slot's frame rebuilt in an earlier body, or 0.
  rebuilt_piece: List<u16>,
  newest: Span,

  // How many of the newest bodies have arrived without a gap. It saves looking at each slot.
  unbroken: Span,
}
  where buffer.size == layout.window() + layout.max_back()
    and has_arrived.size == layout.delay + 1
    and rebuilt_piece.size == layout.delay + 1
    and newest <= layout.delay
  claim every slot, has_arrived in @has_arrived {
    has_arrived or @layout.age_of(slot, @newest) >= @unbroken
  }

pub fn Ring.new(layout: Layout) -> Ring {
  claim result.layout == layout and result.held().is_empty()

  Ring {
    layout,
    buffer: List.filled(layout.window() + layout.max_back(), u8(0)),
    has_arrived: List.filled(layout.delay + 1, false),
    rebuilt_piece: List.filled(layout.delay + 1, u16(0)),
    newest: 0,
    unbroken: 0,
  }
}

pub fn Ring.clear(edit self) {
  claim @held().is_empty()

  @has_arrived.fill(false)
  @rebuilt_piece.fill(0)
  @unbroken = 0
}

// Takes in the body of a frame that came after this many missed ones.
pub fn Ring.push(edit self, missed_frames: u32, body: [u8]) {
  require body.size == @layout.body_size

  claim @held().body(0) == body and @held().piece_rebuilt_by(0) == 0
  claim @held().carries_on_from((old self).held(), missed_frames + 1, first_age: 1)

  // After `delay` missed frames and this one, nothing from before the gap is left in the ring.
  for done in 0..min(Int(missed_frames), @layout.delay) {
    invariant @held().carries_on_from((old self).held(), done, first_age: 0)

    @advance(has_arrived: false)
  }

  @advance(has_arrived: true)
  @store(body)
}

// Whether a different body really arrived this many ticks before the newest frame.
pub fn Ring.has_other_body(self, age: u32, body: [u8]) -> Bool {
  claim result == (@held().body(age) is some(other) and other != body)

  if age > @layout.delay { return false }
  slot = @slot_of(age)
  at = slot * @layout.body_size
  @has_arrived[slot] and @buffer[at..at + @layout.body_size] != body
}

fn Ring.advance(edit self, has_arrived: Bool) {
  claim (@held().body(0) is not none) == has_arrived and @held().piece_rebuilt_by(0) == 0
  claim @held().carries_on_from((old self).held(), 1, first_age: 1)

  @newest = @layout.slot_after(@newest)
  @has_arrived[@newest] = has_arrived
  @rebuilt_piece[@newest] = 0
  @unbroken = if has_arrived { min(@unbroken, @layout.delay) + 1 } else { 0 }
}

fn Ring.store(edit self, body: [u8]) {
  require body.size == @layout.body_size

  claim if (old self).held().body(0) is not none { @held().body(0) == body }
  claim @held().carries_on_from((old self).held(), 0, first_age: 1)

  at = @newest * @layout.body_size
  @buffer[at..at + @layout.body_size].copy_from(body)
}

fn Ring.slot_of(self, age: Span) -> Span {
  require age <= @layout.delay

  @layout.slot_before(@newest, age)
}

// Takes the newest frame's parity. If the ring lacks just one of the pieces in it, rebuilds that.
pub fn Ring.repair(edit self, parity: [u8]) {
  require parity.size == @layout.piece_size
  proved require @held().piece_rebuilt_by(0) == 0

  spec before = (old self).held()

  claim @layout == old @layout and every age: Int { @held().body(age) == before.body(age) }
  claim every age in 0..=@layout.delay {
    every offset in 0..@layout.body_size {
      @held().cell(age, offset)
        == (@held().rebuilt_from(parity, age, offset) else before.cell(age, offset))
    }
  }

  piece = @only_missing_age() else return
  @solve_for(piece, parity)
  @rebuilt_piece[@newest] = u16(piece)
  proof piece_is_rebuilt(before, @held(), piece, parity)
}

// Writes the XOR of the parity and its other pieces where this piece belongs.
fn Ring.solve_for(edit self, piece: Span, parity: [u8]) {
  require 1 <= piece <= @layout.span, parity.size == @layout.piece_size
  proved require @held().lacks_only(piece)

  spec before = (old self).held()

  claim identical(self, Ring { ..old self, buffer: @buffer })
  claim before.is_solved_in(@buffer, piece, parity, up_to: @layout.span + 1)

  to = @start_of_piece(piece)
  @buffer[to..to + parity.size].copy_from(parity)
  for other in 1..@layout.span + 1 {
    invariant before.is_solved_in(@buffer, piece, parity, up_to: other)

    spec earlier = @buffer
    spec from = before.index(other, (other - 1) * parity.size)
    proof parity_takes_piece(before, other)
    proof piece_is_in_its_body(before, piece, other)
    if other != piece {
      xor_within(edit @buffer, @start_of_piece(other), to, parity.size)
    }

    prove every i, byte in parity {
      @buffer[to + i] == byte ^ before.diagonal_before(other + 1, i)
    } by {
      prove earlier[to + i] == byte ^ before.diagonal_before(other, i)
      prove other == piece or earlier[from + i] == before.buffer[from + i]
      xor_regroups(byte, before.diagonal_before(other, i), before.buffer[from + i])
    }
  }
}

fn xor_within(edit bytes: [u8], from: Size, to: Size, size: Size) {
  require from + size <= bytes.size, to + size <= bytes.size
  proved require from + size <= to or to + size <= from

  claim every at, byte in old bytes {
    bytes[at] == if to <= at < to + size { byte ^ (old bytes)[at - to + from] } else { byte }
  }

  for i in 0..size { bytes[to + i] ^= bytes[from + i] }
}

// Returns none unless just one of the `span` frames before the newest is missing.
fn Ring.only_missing_age(self) -> Span? {
  claim if result is some(age) {
    @held().lacks_only(age)
  } else {
    every age in 1..=@layout.span { not @held().lacks_only(age) }
  }

  if @unbroken > @layout.span { return none }
  var missing: Span? = none
  for age in 1..@layout.span + 1 {
    invariant if missing is some(found) { 1 <= found < age and not @held().has_body(found) }
    invariant every other in 1..age { missing == other or @held().has_body(other) }

    prove @held().has_body(age) == @has_arrived[@slot_of(age)]
    if @has_arrived[@slot_of(age)] { continue }
    if missing is not none { return none }
    missing = age
  }

  missing
}

// Where the buffer has a piece of the newest frame's parity. Its number is also its body's age.
fn Ring.start_of_piece(self, piece: Span) -> Size {
  require 1 <= piece <= @layout.span

  claim result == @held().index(piece, (piece - 1) * @layout.piece_size)
  claim @held().index(piece, 0) <= result
  claim result + @layout.piece_size <= @held().index(piece, @layout.body_size) <= @layout.window()

  @slot_of(piece) * @layout.body_size + (piece - 1) * @layout.piece_size
}

// Whether the bytes from `first` through `last` of a missing body have all been rebuilt.
fn Ring.has_rebuilt(self, age: Span, first: Span, last: Span) -> Bool {
  require age <= @layout.delay, first <= last < @layout.body_size

  claim result == every offset in first..=last { @held().is_rebuilt(age, offset) }

  if @layout.span == 0 { return false }
  for piece in @layout.piece_at(first)..@layout.piece_at(last) + 1 {
    invariant every offset in first..=last {
      if @layout.piece_at(offset) < piece { @held().is_rebuilt(age, offset) }
    }

    spec sample = max(first, (piece - 1) * @layout.piece_size)
    prove @held().is_rebuilt(age, sample) == (@held().piece_rebuilt_by(age - piece) == piece)
    if piece > age or @rebuilt_piece[@slot_of(age - piece)] != piece { return false }
  }

  true
}

// Whether each of the bytes that begin at this index of the buffer has arrived or been rebuilt.
fn Ring.has_each(self, start: Span, size: Span) -> Bool {
  require start < @layout.window(), size > 0
  proved require @held().position_of(start) + size <= @layout.window()

  spec held = @held()
  spec from = held.position_of(start)

  claim result == held.has_all(from, size)

  body_size = @layout.body_size
  end = start + size
  var slot: Span = start / body_size
  var checked_to = slot * body_size
  while checked_to < end {
    // The check stays in the ring, and begins with the body that has the record's first byte.
    invariant slot <= @layout.delay and checked_to > start - body_size

    // Every byte of the record before `checked_to` is there.
    invariant held.has_all(from, min(checked_to, end) - start)

    first = max(start - checked_to, 0)
    last = min(end - checked_to, body_size) - 1
    age = @layout.age_of(slot, @newest)
    prove from + checked_to - start == (@layout.delay - age) * body_size
    proof body_has_bytes(held, age, first, last)
    if not @has_arrived[slot] and not @has_rebuilt(age, first, last) { return false }
    slot = @layout.slot_after(slot)
    checked_to += body_size
  }

  true
}

// Makes one slice of some bytes, and returns where it starts in the buffer. `from` counts from the
// start of the oldest body. Returns none unless each of them has arrived or been rebuilt.
pub inline fn Ring.gather(edit self, from: Int, size: Span) -> Size? {
  claim (result is not none) == @held().has_all(from, size)
  claim if result is some(at) { at + size <= @buffer.size }
  claim if result is some(at) { @buffer[at..at + size] == @held().bytes(from, size) }
  claim @held() == (old self).held()
  claim never allocates
  claim terminates

  // An empty record has no bytes to lose.
  if size == 0 { return 0 }

  window = @layout.window()
  if from < 0 or from > window - size { return none }
  offset = @newest * @layout.body_size + from - @layout.max_back()
  start = if offset < 0 { offset + window } else { offset }
  end = start + size
  if @unbroken <= @layout.delay and not @has_each(start, size) { return none }

  prove every at in from..from + size { @held().byte(at) == @buffer[@held().index_of(at)] } by {
    byte_is_in_buffer(@held(), at)
  }

  if end > window { @buffer.copy_items(0, window, end - window) }
  start
}

// ## What the ring holds, as claims state it

// All of a ring but the space past its end, so reading a record doesn't change it.
internal spec type Held {
  pub layout: Layout,
  buffer: List<u8>,
  has_arrived: List<Bool>,
  rebuilt_piece: List<u16>,
  newest: Span,
}
  where buffer.size == layout.window()
    and has_arrived.size == layout.delay + 1
    and rebuilt_piece.size == layout.delay + 1
    and newest <= layout.delay

internal spec fn Ring.held(self) -> Held {
  Held {
    layout: @layout,
    buffer: @buffer[..@layout.window()],
    has_arrived: @has_arrived,
    rebuilt_piece: @rebuilt_piece,
    newest: @newest,
  }
}

// Where the buffer has this byte of this body.
spec fn Held.index(self, age: Int, offset: Int) -> Int {
  require 0 <= age <= @layout.delay

  @layout.slot_before(@newest, age) * @layout.body_size + offset
}

internal spec fn Held.has_body(self, age: Int) -> Bool {
  opaque

  claim if result { 0 <= age <= @layout.delay }

  0 <= age <= @layout.delay and @has_arrived[@layout.slot_before(@newest, age)]
}

// The body that was sent this many ticks before the newest frame, or none unless it arrived.
internal spec fn Held.body(self, age: Int) -> [u8]? {
  opaque

  claim (result is not none) == @has_body(age)
  claim if result is some(body) { body.size == @layout.body_size }

  if not @has_body(age) { return none }
  @buffer[@index(age, 0)..@index(age, @layout.body_size)]
}

internal spec fn Held.piece_rebuilt_by(self, age: Int) -> Int {
  opaque

  if 0 <= age <= @layout.delay { @rebuilt_piece[@layout.slot_before(@newest, age)] } else { 0 }
}

spec fn Held.is_rebuilt(self, age: Int, offset: Int) -> Bool {
  require 0 <= offset < @layout.body_size

  @layout.span > 0 and @piece_rebuilt_by(age - @layout.piece_at(offset)) == @layout.piece_at(offset)
}

// One byte of one body, or none unless it has arrived or been rebuilt.
internal spec fn Held.cell(self, age: Int, offset: Int) -> u8? {
  opaque

  require 0 <= offset < @layout.body_size

  claim result is none or 0 <= age <= @layout.delay
  claim if @body(age) is some(body) { result == body[offset] }

  if not (0 <= age <= @layout.delay and (@has_body(age) or @is_rebuilt(age, offset))) {
    return none
  }

  @buffer[@index(age, offset)]
}

internal spec fn Held.is_empty(self) -> Bool {
  every age in 0..=@layout.delay {
    not @has_body(age) and every offset in 0..@layout.body_size { @cell(age, offset) is none }
  }
}

// Whether, from this age up, it has just what it had this many ticks ago.
internal spec fn Held.carries_on_from(self, before: Held, ticks: Int, first_age: Int) -> Bool {
  @layout == before.layout
    and (every age in first_age..=@layout.delay { @body(age) == before.body(age - ticks) })
    and every age in first_age..=@layout.delay {
      every offset in 0..@layout.body_size {
        @cell(age, offset) == before.cell(age - ticks, offset)
      }
    }
}

// Whether this is the only body that's missing, of those that the newest frame's parity covers.
internal spec fn Held.lacks_only(self, age: Int) -> Bool {
  1 <= age <= @layout.span
    and not @has_body(age)
    and every other in 1..=@layout.span { other == age or @has_body(other) }
}

// The XOR of a byte of this body, the byte a piece further on in the body before it, and so on. It
// leaves out the bodies that are missing.
internal spec fn Held.diagonal(self, age: Int, offset: Int) -> u8 {
  decreases @layout.body_size - offset

  if @layout.span == 0 or not (0 <= offset < @layout.body_size) { return 0 }
  byte = if @body(age) is some(body) { body[offset] } else { 0 }
  byte ^ @diagonal(age + 1, offset + @layout.piece_size)
}

// What the newest frame's parity makes of this byte, or none if it doesn't rebuild it.
internal spec fn Held.rebuilt_from(self, parity: [u8], age: Int, offset: Int) -> u8? {
  opaque

  if not @lacks_only(age) { return none }
  i = offset - (age - 1) * @layout.piece_size
  (try parity.get(i)) ^ @diagonal(1, i)
}

// Whether it has just what it had this many ticks ago, this frame's body, and what its parity
// rebuilds.
internal spec fn Held.follows(self, before: Held, ticks: Int, body: [u8], parity: [u8]) -> Bool {
  opaque

  claim if result { @body(0) == body }

  @layout == before.layout
    and @body(0) == body
    and (every age in 1..=@layout.delay { @body(age) == before.body(age - ticks) })
    and every age in 1..=@layout.delay {
      every offset in 0..@layout.body_size {
        @cell(age, offset)
          == (@rebuilt_from(parity, age, offset) else before.cell(age - ticks, offset))
      }
    }
}

// The byte at this position of the bodies, counting from the start of the oldest.
internal spec fn Held.byte(self, at: Int) -> u8? {
  opaque

  claim result is none or 0 <= at < @layout.window()

  if at < 0 { return none }
  @cell(@layout.delay - at / @layout.body_size, at % @layout.body_size)
}

internal spec fn Held.has_all(self, from: Int, size: Int) -> Bool {
  every at in from..from + size { @byte(at) is not none }
}

internal spec fn Held.bytes(self, from: Int, size: Int) -> [u8] {
  require size >= 0, @has_all(from, size)
  decreases size

  claim result.size == size
  claim every i in 0..size { @byte(from + i) == result[i] }

  if size == 0 { [] } else { @bytes(from, size - 1) + [@byte(from + size - 1) else never] }
}
