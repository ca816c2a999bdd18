// The ticks whose records a receiver has offered. The ring and the notices lose all that they know
// at a jump ahead or a step back, so it's this that stops a tick from being offered again.
//
// Callers name a tick by its *age*, which is negative if it's later than the newest frame's. Here
// ticks have 64 bits, so that one isn't taken for another that had its number 2^32 ticks earlier.

must not panic

import ./layout { Layout, Span }
import ./stretches { Stretches }

data Mark { tick: u64, checksum: u32 }

pub type History {
  now: u64,

  // With repair, records come out of order, so the last `delay + 1` ticks have to be known exactly.
  // A tick stays in its slot until another one needs that.
  recent: List<Mark?>,
  older: Stretches,
} where recent.size > 0

pub fn History.new(layout: Layout) -> History {
  claim every age: Int { not result.has(age) }

  // It starts halfway around, since `older` takes the ticks on each side of a wrap to be far apart.
  History { now: 1 << 63, recent: List.filled(layout.delay + 1, none), older: Stretches.new() }
}

// Moves to the tick of a frame that's this much later than the last, or earlier if it's negative.
pub fn History.move_by(edit self, ticks: i32) {
  claim every age: Int { @has(age) == (old self).has(age - ticks) }

  @now +%= u64.wrap(ticks)
}

pub fn History.add(edit self, age: Span, checksum: u32) {
  claim every other: Int {
    if other == age or (old self).has(other) { @has(other) }
  }

  tick = @now -% u64(age)
  slot = @slot_of(tick)
  if @recent[slot] is some(mark) { @older.add(mark.tick) }
  @recent[slot] = Mark { tick, checksum }
}

// It's true of every tick that was added, and of those in a gap that `older` has given up.
pub fn History.may_have_offered(self, age: Span) -> Bool {
  claim result == @has(age)

  @checksum_at(age) is not none or @older.has(@now -% u64(age))
}

// The checksum of the record that was offered for this tick, if that's still remembered.
pub fn History.checksum_at(self, age: Span) -> u32? {
  tick = @now -% u64(age)
  mark = try @recent[@slot_of(tick)]
  if mark.tick == tick { mark.checksum } else { none }
}

fn History.slot_of(self, tick: u64) -> Size { Size(tick % u64(@recent.size)) }

// ## What it holds, as claims state it

pub spec fn History.has(self, age: Int) -> Bool {
  opaque

  tick = u64((@now - age).floor_mod(1 << 64))
  @recent[@slot_of(tick)]?.tick == tick or @older.has(tick)
}
