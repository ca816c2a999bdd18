// The ticks at which the link may really go on, if the latest jumps were to strays or damaged
// ticks. A set of stretches never gives up a gap that has one of them, or the link's next frames
// would be taken for repeats, and its next records withheld.

must not panic

pub data Spared {
  // After the last frame that was accepted without a jump. Any series of jumps keeps this one.
  after_last_without_jump: u64,

  // After the last frame that was accepted or put in a row, before the newest one's jump.
  after_last_heard: u64,
  after_newest: u64,

  // The records just before a jump or a step back may still come.
  before_newest: u64,
}

// A field that has no place of its own to name repeats another's.
pub fn Spared.only(tick: u64) -> Spared {
  Spared {
    after_last_without_jump: tick,
    after_last_heard: tick,
    after_newest: tick,
    before_newest: tick,
  }
}

// What's spared once the receiver has moved by `step`, to the frame at `now`.
pub fn Spared.after_move(self, step: i32, now: u64, last_heard: u64) -> Spared {
  in_order = Spared.only(now +% 1)
  if step == 1 { return in_order }
  if step <= 0 { return Spared { ..in_order, before_newest: now -% 1 } }

  Spared {
    after_last_without_jump: @after_last_without_jump,
    after_last_heard: last_heard +% 1,
    after_newest: now +% 1,
    before_newest: now -% 1,
  }
}

pub fn Spared.ticks(self) -> [u64; 4] {
  [@after_last_without_jump, @after_last_heard, @after_newest, @before_newest]
}
