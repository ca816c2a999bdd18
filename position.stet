// Where a receiver is among ticks of 64 bits, which tell one lap of a frame's 32 from the next.
//
// Adding up the steps between frames won't do, since damaged ticks can add up to a lap. But a
// checksum covers its record's tick, so a frame that offers a record is where it says. That frame
// is the *anchor*, and any other tick is taken to be on the lap that's nearest to it. Each later
// frame that's ahead of the anchor moves it on by one, so that it keeps up with an idle link.

must not panic

pub const lap: u64 = 1 << 32

// Where every receiver starts. It's halfway around a u64, since the ticks on each side of a wrap
// would seem to be far apart.
pub const origin: u64 = 1 << 63

pub type Position {
  // The tick of the newest frame.
  pub readonly now: u64,

  // How far that is ahead of the anchor. On a link that only loses frames, it's the number that
  // have been missed since a record was offered.
  pub readonly lead: i32,
}

pub fn Position.new() -> Position { Position { now: origin, lead: 0 } }

// How much later than the newest frame one is whose tick seems to be `step` later. It's a lap more
// or less than that, if the step passes halfway around from the anchor.
pub fn Position.distance(self, step: i32) -> Int {
  claim result == @distance_of(step)

  Int(@lead +% step) - @lead
}

pub fn Position.goes_a_lap_back(self, step: i32) -> Bool { @distance(step) < step }

pub fn Position.tick_after(self, step: i32) -> u64 { @now +% u64.wrap(@distance(step)) }

pub fn Position.move_by(edit self, step: i32) {
  claim @now == (old @now + (old self).distance_of(step)).floor_mod(1 << 64)
  claim @lead == (old self).lead_after(step)

  @now = @tick_after(step)
  lead = @lead +% step
  @lead = if lead > 0 { lead - 1 } else { lead }
}

pub fn Position.anchor_here(edit self) { @lead = 0 }

// ## A step, as claims state it

pub spec fn Position.distance_of(self, step: Int) -> Int {
  from_anchor = @lead + step
  if from_anchor >= 1 << 31 {
    step - (1 << 32)
  } else if from_anchor < -(1 << 31) {
    step + (1 << 32)
  } else {
    step
  }
}

pub spec fn Position.lead_after(self, step: Int) -> Int {
  from_anchor = @lead + @distance_of(step)
  if from_anchor > 0 { from_anchor - 1 } else { from_anchor }
}
