// The ticks of the frames that a receiver has accepted, so that it can tell a repeat from a late
// frame. The memory is fixed, so it has two answers that err in opposite ways.
//
// The stretches never lose a tick, but may gain those in a gap. Among the ticks that the latest
// jump skipped, that would silence a sender after a damaged frame. So there it goes by the latest
// runs, which never gain a tick, but lose old ones.

must not panic

import ./stretches { Spared, Stretches }

const lap: u64 = 1 << 32
const max_runs = 32

// Ticks that were accepted one after another.
data Run { last: u64, length: u64 }

pub type Accepted {
  stretches: Stretches,

  runs: [Run; max_runs],
  newest: Int where 0 <= it < max_runs,

  // The latest jump skipped this many ticks, just before the one that it landed on.
  skipped: u32,
  landing: u64,
}

// The first frame will be at the tick after this one.
pub fn Accepted.new(start: u64) -> Accepted {
  claim result.newest_tick() == start

  Accepted {
    stretches: Stretches.new(),
    runs: [Run { last: start, length: 0 }; max_runs],
    newest: 0,
    skipped: 0,
    landing: 0,
  }
}

// Notes a frame whose tick seemed to be `step` later than the last.
pub inline fn Accepted.add(edit self, tick: u64, step: i32, spared: Spared) {
  claim @has(tick) and @newest_tick() == tick

  // Going forward, it forgets no tick that an old frame could have.
  claim if step > 0 and tick -% (old self).newest_tick() == step {
    every other: u64 {
      if step <= tick -% other <= 1 << 31 and (old self).has(other) { @has(other) }
    }
  }

  @stretches.add(tick, spared)
  if step != 1 { @newest = (@newest + 1) % max_runs }
  length = if step == 1 { @runs[@newest].length.saturating_add(1) } else { 1 }
  @runs[@newest] = Run { last: tick, length }
  if step > 1 {
    @skipped = u32(step - 1)
    @landing = tick
  }
}

// After outages that add up to half a lap, the receiver is a lap back from the frames between them.
// So this looks on the next lap too.
pub fn Accepted.has(self, tick: u64) -> Bool {
  was_skipped = u32.wrap(@landing -% tick -% 1) < @skipped
  (@stretches.has(tick) or @stretches.has(tick +% lap))
    and (not was_skipped or @runs.any(run => run.has(tick) or run.has(tick +% lap)))
}

fn Run.has(self, tick: u64) -> Bool { @last -% tick < @length }

pub spec fn Accepted.newest_tick(self) -> u64 { @runs[@newest].last }
