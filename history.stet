// The ticks whose records a receiver has offered. The ring and the notices lose all that they know
// at a jump ahead or a step back, so it's this that stops a tick from being offered again.
//
// Callers name a tick by its *age*, which is negative if it's later than the newest frame's. Here
// ticks have 64 bits, so that one isn't taken for another that had its number 2^32 ticks earlier.

must not panic

import ./layout { Layout, Span }
import ./position { Position }
import ./stretches { Stretches }

data Mark { tick: u64, checksum: u32 }

pub type History {
  pub readonly position: Position,
  offered: Stretches,

  // What `offered` was at the last step back. No tick comes twice without another, so the gaps that
  // are given up in the meantime cost nothing.
  barred: Stretches,

  // The latest tick that was offered, of those that share each of `delay + 1` slots. With repair,
  // records come out of order, and this tells which of the last few are still to come.
  latest: List<Mark>,
} where latest.size > 0

pub fn History.new(layout: Layout) -> History {
  claim result.bars_nothing()

  History {
    position: Position.new(),
    offered: Stretches.new(),
    barred: Stretches.new(),
    latest: List.filled(layout.delay + 1, Mark { tick: 0, checksum: 0 }),
  }
}

// Moves to a frame whose tick is this much later than the last. At 0 or less, it steps back. It
// also does if the frame turns out to be on the lap before.
pub fn History.move_by(edit self, step: i32) {
  claim @is_moved_from(old self, step)

  if step <= 0 or @position.distance(step) <= 0 { @barred = @offered }
  @position.move_by(step)
}

pub fn History.add(edit self, age: Span, checksum: u32) {
  claim @has(age) and @keeps_all_of(old self)

  @position.anchor_here()
  tick = @position.now -% u64(age)
  @offered.add(tick)
  edit mark = @latest[@slot_of(tick)]
  if tick > mark.tick { mark = Mark { tick, checksum } }
}

// Whether this tick's record may have been offered before the last step back.
pub fn History.withholds(self, age: Span) -> Bool {
  claim result == @bars(age)

  @is_among(@barred, @position.now -% u64(age))
}

// Whether it withholds any of the last `delay + 1` ticks.
pub fn History.withholds_any(self, delay: Span) -> Bool {
  for age in 0..delay + 1 {
    if @withholds(age) { return true }
  }

  false
}

// Whether it remembers offering this tick's record under this checksum.
pub fn History.remembers(self, age: Span, checksum: u32) -> Bool {
  claim result == (@checksum_at(age) == checksum)

  tick = @position.now -% u64(age)
  @latest[@slot_of(tick)] == Mark { tick, checksum }
}

fn History.is_among(self, stretches: Stretches, tick: u64) -> Bool {
  stretches.has(tick) and tick <= @latest[@slot_of(tick)].tick
}

fn History.slot_of(self, tick: u64) -> Size { Size(tick % u64(@latest.size)) }

// ## What it holds, as claims state it
// These range over an i128, since the steps of a long run can add up to more than an Int holds.

spec fn History.tick_at(self, age: Int) -> u64 { u64((@position.now - age).floor_mod(1 << 64)) }

// It's true of every tick that was added, and may be of one in a gap that was given up.
pub spec fn History.has(self, age: Int) -> Bool {
  opaque

  @is_among(@offered, @tick_at(age))
}

pub spec fn History.bars(self, age: Int) -> Bool {
  opaque

  @is_among(@barred, @tick_at(age))
}

pub spec fn History.checksum_at(self, age: Int) -> u32? {
  opaque

  mark = @latest[@slot_of(@tick_at(age))]
  if mark.tick == @tick_at(age) { mark.checksum } else { none }
}

// Whether it will bar the tick of this age once it has moved by this much.
pub spec fn History.bars_after(self, ticks: Int, age: Int) -> Bool {
  if ticks <= 0 { @has(age - ticks) } else { @bars(age - ticks) }
}

pub spec fn History.bars_nothing(self) -> Bool {
  opaque

  claim if result {
    every age: i128 { not @bars(age) }
  }

  every tick: u64 { not @barred.has(tick) }
}

pub spec fn History.is_moved_from(self, before: History, ticks: Int) -> Bool {
  (every age: i128 { @has(age) == before.has(age - ticks) })
    and (every age: i128 { @bars(age) == before.bars_after(ticks, age) })
    and (every age: i128 { @checksum_at(age) == before.checksum_at(age - ticks) })
    and if ticks > 0 and before.bars_nothing() { @bars_nothing() }
}

pub spec fn History.keeps_all_of(self, before: History) -> Bool {
  (every age: i128 {
    if before.has(age) { @has(age) }
  })
    and (every age: i128 {
      if before.bars(age) { @bars(age) }
    })
    and @bars_nothing() == before.bars_nothing()
}
