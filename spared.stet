// The ticks at which the link may really go on, if the latest jumps were to strays or damaged
// ticks. A set of stretches never gives up a gap that has one of them, or the link's next frames
// would be taken for repeats, and its next records withheld.

must not panic

pub data Spared {
  // After the last frame that was accepted without a jump. It outlasts any series of jumps.
  after_last_without_jump: u64,

  // After the last frame that was accepted or put in a row, before the newest one's jump.
  after_last_heard: u64,
  after_newest: u64,

  // The records just before a jump or a step back may still come.
  before_newest: u64,
}

// A frame that comes next in order leaves just one place where the link may go on.
pub fn Spared.only(tick: u64) -> Spared {
  Spared {
    after_last_without_jump: tick,
    after_last_heard: tick,
    after_newest: tick,
    before_newest: tick,
  }
}

// Follows the receiver, which has moved by `step` to the frame at `now`.
pub fn Spared.move_to(edit self, now: u64, step: i32, last_heard: u64) {
  if step == 1 {
    self = Spared.only(now +% 1)
    return
  }

  // A jump leaves this one where it was.
  if step <= 0 { @after_last_without_jump = now +% 1 }
  @after_last_heard = (if step > 1 { last_heard } else { now }) +% 1
  @after_newest = now +% 1
  @before_newest = now -% 1
}

pub fn Spared.ticks(self) -> [u64; 4] {
  [@after_last_without_jump, @after_last_heard, @after_newest, @before_newest]
}
