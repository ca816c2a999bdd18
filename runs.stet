// The last 32 *runs* of consecutive ticks that a receiver has accepted, and the gaps before them.
// Each jump ahead or step back begins a run. This never has a tick that wasn't accepted, on one lap
// or another, but it loses the oldest run whenever another begins.

must not panic

import ./position { lap }

const max_runs = 32

// The ticks that a jump skipped, which are just before the one that it landed on.
data Jump { landing: u64, skipped: u32 }

const no_jump = Jump { landing: 0, skipped: 0 }

// `jump` is the one that began it, or `no_jump` if it's the first or began with a step back.
pub type Run { pub readonly last: u64, pub readonly length: u64, jump: Jump }

pub type Runs {
  ring: [Run; max_runs],
  newest_slot: Int where 0 <= it < max_runs,

  // This can't be read from the ring, since it outlasts its run if 32 step backs follow it.
  latest_jump: Jump,
}

// The first frame will be at the tick after this one.
pub fn Runs.new(start: u64) -> Runs {
  claim result.newest().last == start and every number: u32 { not result.has_number(number) }

  no_run = Run { last: start, length: 0, jump: no_jump }
  Runs { ring: [no_run; max_runs], newest_slot: 0, latest_jump: no_jump }
}

pub fn Runs.newest(self) -> read Run { @ring[@newest_slot] }

// Notes a frame whose tick seemed to be `step` later than the last, and returns its run's length.
pub inline fn Runs.add(edit self, tick: u64, step: i32) -> u64 {
  if step != 1 { @begin_run(tick, step) }
  edit run = @ring[@newest_slot]
  run.last = tick
  run.length = run.length.saturating_add(1)
  run.length
}

// Gives the oldest run's slot to an empty one.
fn Runs.begin_run(edit self, tick: u64, step: i32) {
  jump = if step > 1 { Jump { landing: tick, skipped: u32(step - 1) } } else { no_jump }
  if step > 1 { @latest_jump = jump }
  @newest_slot = (@newest_slot + 1) % max_runs
  @ring[@newest_slot] = Run { last: tick, length: 0, jump }
}

pub fn Runs.has(self, tick: u64) -> Bool {
  // Most repeats are in the newest run, and this spares them the search.
  @newest().has(tick) or @ring.any(run => run.has(tick))
}

pub fn Runs.latest_jump_skipped(self, tick: u64) -> Bool { @latest_jump.skips(tick) }

pub fn Runs.any_jump_skipped(self, tick: u64) -> Bool { @ring.any(run => run.jump.skips(tick)) }

// After outages that add up to half a lap, the receiver is a lap back from the frames between them.
// So this looks on the next lap too.
fn Run.has(self, tick: u64) -> Bool { @last -% tick < @length or @last -% tick -% lap < @length }

fn Jump.skips(self, tick: u64) -> Bool { u32.wrap(@landing -% tick -% 1) < @skipped }

// ## What it holds, as claims state it

// Whether one of the runs has a tick with this number on the wire, on any lap.
pub spec fn Runs.has_number(self, number: u32) -> Bool {
  opaque

  any run in @ring { u32.wrap(run.last) -% number < run.length }
}

// Whether each jump that skipped this tick will be lost no later than a run that has the tick.
pub spec fn Runs.outlasts_its_gaps(self, tick: u64) -> Bool {
  (not @latest_jump.skips(tick) or @newest().has(tick)) and every i in 0..max_runs {
    if @ring[i].jump.skips(tick) {
      any k in 0..max_runs { @runs_since(k) <= @runs_since(i) and @ring[k].has(tick) }
    }
  }
}

spec fn Runs.runs_since(self, slot: Int) -> Int {
  if slot <= @newest_slot { @newest_slot - slot } else { @newest_slot - slot + max_runs }
}
