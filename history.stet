// The ticks whose frames a receiver has accepted, and those whose records it has offered. The ring
// and the notices lose all that they know at a jump ahead or a step back, so it's this that tells a
// repeated frame, and stops a tick from being offered again.
//
// Callers name a tick by its *age*, which is how long before the newest frame's it is. A frame that
// has just come has only a *step*, which is how much later its tick seems to be. `move_by` takes
// that, and `age_at` turns it into an age. Here ticks have 64 bits, so that one isn't taken for
// another that had its number 2^32 ticks earlier.

must not panic

import ./accepted { Accepted }
import ./layout { Layout, Span }
import ./position { Position, origin }
import ./spared { Spared }
import ./stretches { Stretches }

part proofs/history

data Mark { tick: u64, checksum: u32 }

// The ticks that may have been offered.
data OfferedTicks {
  stretches: Stretches,

  // A tick of each slot that hasn't been, even if it's in a gap that was given up. This keeps the
  // records that are on their way from being withheld when the latest tick in a slot is a stray's.
  open: List<u64?>,
}

pub type History {
  pub readonly position: Position,
  spared: Spared,
  pub readonly accepted: Accepted,
  offered: OfferedTicks,

  // What `offered` was at the last step back. No tick comes twice without another, so the gaps that
  // are given up in the meantime cost nothing.
  withheld: OfferedTicks,

  // The latest tick that was offered, of those that share each of `delay + 1` slots. With repair,
  // records come out of order, and this tells which of the last few are still to come.
  latest: List<Mark>,

  // How many of the newest ticks `note_open_ticks` hasn't looked at.
  unchecked: Size,
  has_repair: Bool,
}
  where latest.size > 0
    and offered.open.size == latest.size
    and withheld.open.size == latest.size
    and unchecked <= latest.size
  claim @accepted.newest_tick() == @position.now

pub fn History.new(layout: Layout) -> History {
  claim result.withholds_nothing() and result.position.lead == 0
  claim result.accepted.newest_tick() == origin
  claim every age: u32 { not result.accepted.has_run_at(age) }

  slots = layout.delay + 1
  no_ticks = OfferedTicks { stretches: Stretches.new(), open: List.filled(slots, none) }
  History {
    position: Position.new(),
    spared: Spared.only(0),
    accepted: Accepted.new(origin),
    offered: no_ticks,
    withheld: no_ticks,
    latest: List.filled(slots, Mark { tick: 0, checksum: 0 }),
    unchecked: slots,
    has_repair: layout.span > 0,
  }
}

// Moves to a frame whose tick is this much later than the last. At 0 or less, it steps back. It
// also does if the frame turns out to be on the lap before. If this frame breaks a row,
// `step_to_row_end` is how much later the row's last tick was, counting from the same place.
pub inline fn History.move_by(edit self, step: i32, step_to_row_end: i32? = none) {
  claim @is_moved_from(old self, step)

  if step <= 0 or @position.distance(step) <= 0 {
    @withheld.stretches = @offered.stretches
    @withheld.open.copy_from(@offered.open)
    @unchecked = @latest.size
  } else {
    // Without repair, no record overtakes another. A stray's ticks would take the slots of the
    // link's, and a row suggests that it's at one.
    if @has_repair and step_to_row_end is none { @note_open_ticks() }
    @unchecked = min(@unchecked + step, @latest.size)
  }

  last_heard = @position.tick_after(step_to_row_end else 0)
  @position.move_by(step)
  @spared.move_to(@position.now, step, last_heard)
  @accepted.add(@position.now, step, @spared)
}

// The age of the tick that seems to be this much later than the newest frame's. That's the step
// with its sign turned around, unless the tick is on another lap.
pub fn History.age_at(self, step: i32) -> Int {
  claim result == -@position.distance_of(step)

  -@position.distance(step)
}

// Whether a frame with this tick seems to have been accepted already.
pub fn History.takes_for_repeat(self, age: Int) -> Bool {
  claim result == @is_repeat(age)

  @accepted.has(@position.now -% u64.wrap(age))
}

// Marks as open those of the newest ticks that haven't been offered.
fn History.note_open_ticks(edit self) {
  claim identical(self, History { ..old self, offered: @offered, unchecked: 0 })
  claim every tick: u64 {
    if (old self).is_among(old @offered, tick) { @is_among(@offered, tick) }
  }

  for age in 0..@unchecked {
    tick = @position.now -% u64(age)
    if not @is_among(@offered, tick) { @offered.open[@slot_of(tick)] = tick }
  }

  @unchecked = 0
}

// Notes that the newest frame has offered the record of this age.
pub fn History.note_offer(edit self, age: Span, checksum: u32) {
  claim @may_have_offered(age) and @keeps_all_of(old self) and @position.lead == 0

  @position.anchor_here()
  tick = @position.now -% u64(age)
  slot = @slot_of(tick)
  @offered.stretches.add(tick, @spared)
  if @offered.open[slot] == tick { @offered.open[slot] = none }
  if tick > @latest[slot].tick { @latest[slot] = Mark { tick, checksum } }

  // This saves looking the tick up again, on a link whose records come with their notices.
  if age == 0 and @unchecked == 1 { @unchecked = 0 }
}

// Whether this tick's record may have been offered before the last step back.
pub fn History.withholds(self, age: Span) -> Bool {
  claim result == @is_withheld(age)

  @is_among(@withheld, @position.now -% u64(age))
}

// Whether it withholds any of the last `delay + 1` ticks.
pub fn History.withholds_any(self, delay: Span) -> Bool {
  claim result == any age in 0..=delay { @is_withheld(age) }

  for age in 0..delay + 1 {
    if @withholds(age) { return true }
  }

  false
}

// Whether it remembers offering this tick's record under this checksum.
pub fn History.remembers_offer(self, age: Span, checksum: u32) -> Bool {
  claim result == (@offered_checksum(age) == checksum)

  tick = @position.now -% u64(age)
  @latest[@slot_of(tick)] == Mark { tick, checksum }
}

fn History.is_among(self, ticks: OfferedTicks, tick: u64) -> Bool {
  require ticks.open.size == @latest.size

  ticks.stretches.has(tick)
    and tick <= @latest[@slot_of(tick)].tick
    and ticks.open[@slot_of(tick)] != tick
}

fn History.slot_of(self, tick: u64) -> Size { Size(tick % u64(@latest.size)) }

// ## What it holds, as claims state it
// These range over an i128, since the steps of a long link can add up to more than an Int holds.

spec fn History.tick_at(self, age: Int) -> u64 { u64((@position.now - age).floor_mod(1 << 64)) }

// It's true of every tick that was offered, and may be of one in a gap that was given up.
pub spec fn History.may_have_offered(self, age: Int) -> Bool {
  opaque

  @is_among(@offered, @tick_at(age))
}

pub spec fn History.is_withheld(self, age: Int) -> Bool {
  opaque

  @is_among(@withheld, @tick_at(age))
}

pub spec fn History.is_repeat(self, age: Int) -> Bool {
  opaque

  @accepted.has(@tick_at(age))
}

// Whether it's a repeat in a way that outlasts the oldest runs.
pub spec fn History.stays_a_repeat(self, age: Int) -> Bool {
  opaque

  claim if result { @is_repeat(age) }

  @accepted.keeps(@tick_at(age))
}

pub spec fn History.offered_checksum(self, age: Int) -> u32? {
  opaque

  mark = @latest[@slot_of(@tick_at(age))]
  if mark.tick == @tick_at(age) { mark.checksum } else { none }
}

// Whether it will withhold the tick of this age once it has moved by this much.
pub spec fn History.withholds_after(self, step: Int, age: Int) -> Bool {
  ticks = @position.distance_of(step)
  if step <= 0 or ticks <= 0 { @may_have_offered(age - ticks) } else { @is_withheld(age - ticks) }
}

pub spec fn History.withholds_nothing(self) -> Bool {
  opaque

  claim if result {
    every age: i128 { not @is_withheld(age) }
  }

  every tick: u64 { not @withheld.stretches.has(tick) }
}

// Whether it has noted a frame that came at this step. That frame's tick stays a repeat, and after
// a plain step forward, so does each old one that did.
pub spec fn History.has_noted_frame(self, before: History, step: Int) -> Bool {
  @accepted.follows(before.accepted, step)
    and @stays_a_repeat(0)
    and if step > 0 and before.position.distance_of(step) == step {
      every age in step..=1 << 31 {
        if before.stays_a_repeat(age - step) { @stays_a_repeat(age) }
      }
    }
}

pub spec fn History.is_moved_from(self, before: History, step: Int) -> Bool {
  ticks = before.position.distance_of(step)
  @position.lead == before.position.lead_after(step)
    and (every age: i128 {
      if before.may_have_offered(age - ticks) { @may_have_offered(age) }
    })
    and (every age: i128 { @is_withheld(age) == before.withholds_after(step, age) })
    and (every age: i128 {
      @offered_checksum(age) == before.offered_checksum(age - ticks)
    })
    and @has_noted_frame(before, step)
    and if step > 0 and ticks > 0 and before.withholds_nothing() { @withholds_nothing() }
}

// Whether it has forgotten nothing, and has accepted no more frames.
pub spec fn History.keeps_all_of(self, before: History) -> Bool {
  (every age: i128 {
    if before.may_have_offered(age) { @may_have_offered(age) }
  })
    and (every age: i128 {
      if before.is_withheld(age) { @is_withheld(age) }
    })
    and (every age: i128 { @stays_a_repeat(age) == before.stays_a_repeat(age) })
    and identical(@accepted, before.accepted)
    and @withholds_nothing() == before.withholds_nothing()
}
