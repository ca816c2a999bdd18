// The ticks of the frames that a receiver has accepted, so that it can tell a repeat from a late
// frame. A repeat that's taken for a late frame can cause a needless step back. The opposite
// mistake is worse, since it can silence a sender that the receiver has jumped ahead of.
//
// The memory is fixed, so neither can be ruled out. It has three parts, which err differently:
// - The *runs* are exact, but only go back a short way.
// - The *stretches* go back to the start, but may gain the ticks in a gap. So a step back cuts off
//   those that are later than it, which the sender may be yet to send.
// - The *recovery* gives back what was cut off, gaps and all, once the link has got past it.

must not panic

import ./position { lap }
import ./runs { Run, Runs }
import ./spared { Spared }
import ./stretches { Stretches }

part proofs/accepted

pub type Accepted { runs: Runs, stretches: Stretches, recovery: Recovery }

// The first frame will be at the tick after this one.
pub fn Accepted.new(start: u64) -> Accepted {
  claim result.newest_tick() == start and every age: u32 { not result.has_run_at(age) }

  Accepted { runs: Runs.new(start), stretches: Stretches.new(), recovery: Recovery.new() }
}

// Notes a frame whose tick seemed to be `step` later than the last.
pub inline fn Accepted.add(edit self, tick: u64, step: i32, spared: Spared) {
  claim @keeps(tick) and @newest_tick() == tick

  // Going forward, it still keeps each tick that an old frame could have.
  claim if step > 0 and tick -% (old self).newest_tick() == step {
    every other: u64 {
      if step <= tick -% other <= 1 << 31 and (old self).keeps(other) { @keeps(other) }
    }
  }

  claim if (old self).can_step(step, to: tick) { @follows(old self, step) }

  if step <= 0 {
    @stretches.forget_after(tick)
    @recovery.step_back_to(tick, from: @runs.newest())
  }

  @stretches.add(tick, spared)
  run_length = @runs.add(tick, step)
  @recovery.add(tick, run_length, spared)

  proof if (old self).can_step(step, to: tick) {
    prove u32.wrap(tick) == u32.wrap((old self).newest_tick()) +% u32.wrap(step)

    if step <= 0 and @is_far_from_wrap() { nothing_else_is_ahead(self) }
  }
}

// This asks the surest question first, and each answer overrules all of the later ones.
pub fn Accepted.has(self, tick: u64) -> Bool {
  // A run's ticks were accepted, even if a jump has skipped them since.
  if @runs.has(tick) { return true }

  // If the latest jump was to a damaged tick, the sender is now in its gap. So no stretch may
  // speak for that gap, even after a recovery.
  if @runs.latest_jump_skipped(tick) { return false }

  // The link has gone past these, so the sender isn't among them, whichever older jumps skipped
  // them.
  if @recovery.has(tick) { return true }

  // After a burst of damage, the sender may be in the gap before any of the runs.
  @has_in_stretches(tick) and not @runs.any_jump_skipped(tick)
}

// This looks on the next lap too, for the same reason that a run does.
fn Accepted.has_in_stretches(self, tick: u64) -> Bool {
  @stretches.has(tick) or @stretches.has(tick +% lap)
}

// ## Recovery
// Without the ticks that a step back cut off, copies that lag by more than the runs go back would
// each cause another step back, for good. So those ticks count again once the link has *recovered*,
// which is when a steady run passes the steady run that the receiver stepped back from.

// A run of this many ticks is *steady*. It's taken for a sender's, and not for noise.
const steady_length = 3

type Recovery {
  // The stretches as they'd be if no step back had cut them.
  uncut: Stretches,

  // They count only before this tick.
  recovered_at: u64,

  // The end of the steady run that the last step back left, until another steady run passes it.
  tick_to_pass: u64?,
}

fn Recovery.new() -> Recovery {
  Recovery { uncut: Stretches.new(), recovered_at: 0, tick_to_pass: none }
}

fn Recovery.step_back_to(edit self, tick: u64, from: Run) {
  @recovered_at = min(@recovered_at, tick)
  @tick_to_pass = if from.length >= steady_length { from.last } else { none }
}

// Notes a tick that has brought its run to this length.
inline fn Recovery.add(edit self, tick: u64, run_length: u64, spared: Spared) {
  @uncut.add(tick, spared)
  if run_length == steady_length and @tick_to_pass is some(to_pass) and tick > to_pass {
    @recovered_at = tick
    @tick_to_pass = none
  }
}

fn Recovery.has(self, tick: u64) -> Bool { tick < @recovered_at and @uncut.has(tick) }

// ## What it holds, as claims state it

pub spec fn Accepted.newest_tick(self) -> u64 { @runs.newest().last }

// Whether it has this tick in a way that outlasts the oldest runs.
pub spec fn Accepted.keeps(self, tick: u64) -> Bool {
  claim if result { @has(tick) }

  @has_in_stretches(tick) and @runs.outlasts_its_gaps(tick)
}

// Whether one of the runs has the tick that's this far behind the newest, on any lap.
pub spec fn Accepted.has_run_at(self, age: u32) -> Bool {
  @runs.has_number(u32.wrap(@newest_tick()) -% age)
}

// A step's end may be a lap from where it seems to be.
spec fn Accepted.can_step(self, step: i32, to: u64) -> Bool {
  seeming = @newest_tick() +% u64.wrap(step)
  to == seeming or (step > 0 and to == seeming -% lap) or (step < 0 and to == seeming +% lap)
}

// It takes billions of laps for a tick to come near the ends of a u64.
spec fn Accepted.is_far_from_wrap(self) -> Bool {
  2 * lap <= @newest_tick() < u64.max_value() - 2 * lap
}

// The runs gain no tick but the newest, and after a step back it has no later tick but theirs.
pub spec fn Accepted.follows(self, before: Accepted, step: Int) -> Bool {
  opaque

  (every age: u32 {
    if age > 0 and @has_run_at(age) { before.has_run_at(u32((age - step).floor_mod(1 << 32))) }
  })
    and (if before.is_far_from_wrap() { (Int(@newest_tick()) - before.newest_tick()).abs() <= lap })
    and if step <= 0 and @is_far_from_wrap() { @has_only_runs_ahead() }
}

pub spec fn Accepted.has_only_runs_ahead(self) -> Bool {
  opaque

  every later: u64 {
    if 0 < later -% @newest_tick() < lap and @has(later) { @runs.has_number(u32.wrap(later)) }
  }
}
