// The ticks of the frames that a receiver has accepted, so that it can tell a repeat from a late
// frame. The memory is fixed, so it has two answers that err in opposite ways.
//
// The stretches keep old ticks, but may gain those in a gap. Where the sender may still be to come,
// that would silence it after a damaged frame. So among the ticks that recent jumps skipped, and
// those that are later than a step back, it goes by the latest runs. They never gain a tick, but
// lose old ones.

must not panic

import ./stretches { Spared, Stretches }

part proofs/accepted

const lap: u64 = 1 << 32
const max_runs = 32

// A run of this many ticks is taken for a sender's, and not for noise.
const steady_length = 3

// Ticks that were accepted one after another.
data Run { last: u64, length: u64 }

// The ticks that a jump skipped, which are just before the one that it landed on.
data Jump { landing: u64, skipped: u32 }

const no_jump = Jump { landing: 0, skipped: 0 }

pub type Accepted {
  // A step back cuts these off at its tick.
  stretches: Stretches,

  // Without the ticks that were cut off, copies that lag by more than `max_runs` would each cause
  // another step back, for good. So once the link has recovered, these count up to where it did.
  uncut: Stretches,
  recovered_at: u64,

  // The end of the steady run that the last step back left, until another steady run passes it.
  left_at: u64?,

  runs: [Run; max_runs],
  newest: Int where 0 <= it < max_runs,

  // The jump that began each run. After a burst of damage, the sender may be in any of their gaps.
  jumps: [Jump; max_runs],
  latest_jump: Jump,
}

// The first frame will be at the tick after this one.
pub fn Accepted.new(start: u64) -> Accepted {
  claim result.newest_tick() == start and every age: u32 { not result.has_run_at(age) }

  Accepted {
    stretches: Stretches.new(),
    uncut: Stretches.new(),
    recovered_at: 0,
    left_at: none,
    runs: [Run { last: start, length: 0 }; max_runs],
    newest: 0,
    jumps: [no_jump; max_runs],
    latest_jump: no_jump,
  }
}

// Notes a frame whose tick seemed to be `step` later than the last.
pub inline fn Accepted.add(edit self, tick: u64, step: i32, spared: Spared) {
  claim @keeps(tick) and @newest_tick() == tick

  // Going forward, it still keeps each tick that an old frame could have.
  claim if step > 0 and tick -% (old self).newest_tick() == step {
    every other: u64 {
      if step <= tick -% other <= 1 << 31 and (old self).keeps(other) { @keeps(other) }
    }
  }

  claim if (old self).can_step(step, to: tick) { @follows(old self, step) }

  if step <= 0 { @step_back_to(tick) }
  if step > 1 {
    @latest_jump = Jump { landing: tick, skipped: u32(step - 1) }
  }

  @stretches.add(tick, spared)
  @uncut.add(tick, spared)
  if step != 1 {
    @newest = (@newest + 1) % max_runs
    @jumps[@newest] = if step > 1 { @latest_jump } else { no_jump }
  }

  length = if step == 1 { @runs[@newest].length.saturating_add(1) } else { 1 }
  @runs[@newest] = Run { last: tick, length }
  if length == steady_length and @left_at is some(left_at) and tick > left_at {
    @recovered_at = tick
    @left_at = none
  }

  proof if (old self).can_step(step, to: tick) {
    prove u32.wrap(tick) == u32.wrap((old self).newest_tick()) +% u32.wrap(step)
    prove every number: u32 {
      if number != u32.wrap(tick) and @has_run_with(number) { (old self).has_run_with(number) }
    }

    if step <= 0 and @is_far_from_wrap() { nothing_else_is_ahead(self) }
  }
}

fn Accepted.step_back_to(edit self, tick: u64) {
  @stretches.forget_after(tick)
  @recovered_at = min(@recovered_at, tick)
  run = @runs[@newest]
  @left_at = if run.length >= steady_length { run.last } else { none }
}

pub fn Accepted.has(self, tick: u64) -> Bool {
  // Most repeats are in the newest run, and this spares them the search.
  if @runs[@newest].has(tick) or @has_in_runs(tick) { return true }
  if @latest_jump.skips(tick) { return false }
  if tick < @recovered_at and @uncut.has(tick) { return true }
  @has_in_stretches(tick) and not @jumps.any(jump => jump.skips(tick))
}

fn Accepted.has_in_runs(self, tick: u64) -> Bool { @runs.any(run => run.has(tick)) }

// After outages that add up to half a lap, the receiver is a lap back from the frames between them.
// So these two look on the next lap too.
fn Accepted.has_in_stretches(self, tick: u64) -> Bool {
  @stretches.has(tick) or @stretches.has(tick +% lap)
}

fn Run.has(self, tick: u64) -> Bool { @last -% tick < @length or @last -% tick -% lap < @length }

fn Jump.skips(self, tick: u64) -> Bool { u32.wrap(@landing -% tick -% 1) < @skipped }

// ## What it holds, as claims state it

pub spec fn Accepted.newest_tick(self) -> u64 { @runs[@newest].last }

// Whether it has this tick in a way that outlasts the oldest runs. If a jump hides the tick, that
// takes a run that's no older than the jump.
pub spec fn Accepted.keeps(self, tick: u64) -> Bool {
  claim if result { @has(tick) }

  @has_in_stretches(tick)
    and (not @latest_jump.skips(tick) or @runs[@newest].has(tick))
    and every i in 0..max_runs {
      if @jumps[i].skips(tick) {
        any k in 0..max_runs { @runs_since(k) <= @runs_since(i) and @runs[k].has(tick) }
      }
    }
}

spec fn Accepted.runs_since(self, at: Int) -> Int {
  if at <= @newest { @newest - at } else { @newest - at + max_runs }
}

// Whether one of the runs has the tick that's this far behind the newest, on any lap.
pub spec fn Accepted.has_run_at(self, age: u32) -> Bool {
  @has_run_with(u32.wrap(@newest_tick()) -% age)
}

pub spec fn Accepted.has_run_with(self, number: u32) -> Bool {
  opaque

  any run in @runs { u32.wrap(run.last) -% number < run.length }
}

// A step's end may be a lap from where it seems to be.
spec fn Accepted.can_step(self, step: i32, to: u64) -> Bool {
  seeming = @newest_tick() +% u64.wrap(step)
  to == seeming or (step > 0 and to == seeming -% lap) or (step < 0 and to == seeming +% lap)
}

// It takes billions of laps for a tick to come near the ends of a u64.
spec fn Accepted.is_far_from_wrap(self) -> Bool {
  2 * lap <= @newest_tick() < u64.max_value() - 2 * lap
}

// The runs gain no tick but the newest, and after a step back it has no later tick but theirs.
pub spec fn Accepted.follows(self, before: Accepted, step: Int) -> Bool {
  opaque

  (every age: u32 {
    if age > 0 and @has_run_at(age) { before.has_run_at(u32((age - step).floor_mod(1 << 32))) }
  })
    and (if before.is_far_from_wrap() { (Int(@newest_tick()) - before.newest_tick()).abs() <= lap })
    and if step <= 0 and @is_far_from_wrap() { @has_only_runs_ahead() }
}

pub spec fn Accepted.has_only_runs_ahead(self) -> Bool {
  opaque

  every later: u64 {
    if 0 < later -% @newest_tick() < lap and @has(later) { @has_run_with(u32.wrap(later)) }
  }
}
