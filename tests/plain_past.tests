// What the plain receiver remembers of its ticks, written from the rules. It calls nothing in the
// package. Each tick is on the lap that was nearest to the anchor.

// The first and last ticks of up to eight stretches, in order.
pub data Joined { stretches: List<(Int, Int)> = [] }

fn Joined.has(self, tick: Int) -> Bool { @stretches.any(((first, last)) => first <= tick <= last) }

fn Joined.add(edit self, tick: Int, spared: [Int]) {
  if @has(tick) { return }
  @stretches = (@stretches + [(tick, tick)]).sorted()
  loop {
    gaps = List.filled_by(@stretches.size - 1, i => (i, @stretches[i].1, @stretches[i + 1].0))
    free = gaps.filter(((_, from, to)) => not spared.any(other => from < other < to))
    (at, from, to) = free.reversed().min_by(((_, from, to)) => to - from) else return
    if to > from + 1 and @stretches.size <= 8 { return }
    (_, last) = @stretches.remove(at + 1)
    @stretches[at].1 = last
  }
}

fn Joined.up_to(self, tick: Int) -> Joined {
  earlier = @stretches.filter(((first, _)) => first <= tick)
  Joined { stretches: earlier.map(((first, last)) => (first, min(last, tick))) }
}

// `open` has a tick that wasn't offered, under its remainder by `delay + 1`.
pub data Offered { joined: Joined = Joined {}, open: Map<Int, Int> = Map() }

pub data Past {
  delay: Int,
  now: Int = 0,
  anchor: Int? = none,
  accepted: Joined = Joined {},

  // The same with nothing forgotten, which counts before the tick at which the link recovered.
  ever_accepted: Joined = Joined {},
  recovered_at: Int = Int.min_value(),

  // The run that the last step back left, until the link recovers.
  left: List<Int> = [],

  // Every run of ticks that were accepted one after another.
  runs: List<List<Int>> = [],

  // The two ends of the step that began each run, and of the latest jump.
  steps: List<(Int, Int)> = [],
  jump: (Int, Int) = (0, 0),
  offered: Offered = Offered {},
  at_step_back: Offered = Offered {},
  checksums: Map<Int, u32> = Map(),

  // The last frame that was accepted without a jump.
  steady: Int = 0,
  spared: List<Int> = [],

  // The ticks up to this one have been checked for being open.
  checked: Int = Int.min_value(),
}

fn Past.nearest(self, tick: u32) -> Int {
  anchor = @anchor else Int(tick)
  anchor + i32.wrap(tick - anchor)
}

// `row_end` is the last tick of the row that this frame breaks.
pub fn Past.move_to(edit self, tick: u32, step: Int, row_end: u32?) {
  now = @nearest(tick)
  if @anchor is none { @now = now - 1 }
  if step <= 0 or now <= @now {
    @at_step_back = @offered
    @checked = Int.min_value()
  } else if row_end is none {
    for other in max(@checked + 1, @now - @delay)..=@now {
      if not @is_among(@offered, other) { @offered.open[other.floor_mod(@delay + 1)] = other }
    }

    @checked = @now
  }

  if step <= 1 { @steady = now }
  @spared = [@steady + 1, now + 1]
  if step != 1 { @spared.push(now - 1) }
  if step > 1 {
    @spared.push((row_end.map(other => @nearest(other)) else @now) + 1)
  }

  if step <= 0 {
    @accepted = @accepted.up_to(now)
    @recovered_at = min(@recovered_at, now)
    @left = copy (@runs.last() else [])
  }

  @accepted.add(now, @spared)
  @ever_accepted.add(now, @spared)
  if step != 1 or @runs.is_empty() { @runs.push([]) }
  @runs[@runs.size - 1].push(now)
  if @runs[@runs.size - 1].size == 3 and @left.size >= 3 and now > @left[@left.size - 1] {
    @recovered_at = now
    @left = []
  }

  if step != 1 { @steps.push((now - step, now)) }
  if step > 1 { @jump = (now - step, now) }
  @now = now
  @anchor = if @anchor is some(anchor) { anchor + Int(now > anchor) } else { now }
}

pub fn Past.takes_for_repeat(self, tick: u32) -> Bool {
  laps = [@nearest(tick), @nearest(tick) + (1 << 32)]
  if laps.any(other => @runs.last_items(32).any(run => run.has(other))) { return true }
  if skips(@jump, tick) { return false }
  if laps[0] < @recovered_at and @ever_accepted.has(laps[0]) { return true }
  laps.any(other => @accepted.has(other))
    and not @steps.last_items(32).any(step => skips(step, tick))
}

fn skips(step: (Int, Int), tick: u32) -> Bool { 0 < u32.wrap(tick - step.0) < step.1 - step.0 }

// The latest tick that was offered, of those that are a multiple of `delay + 1` from this one.
fn Past.latest_like(self, tick: Int) -> Int? {
  @checksums.keys().filter(other => (tick - other) % (@delay + 1) == 0).max()
}

fn Past.is_among(self, offered: Offered, tick: Int) -> Bool {
  offered.joined.has(tick)
    and not offered.open.values().has(tick)
    and @latest_like(tick) is some(latest)
    and tick <= latest
}

pub fn Past.withholds(self, age: Int) -> Bool { @is_among(@at_step_back, @now - age) }

pub fn Past.remembers_offer(self, age: Int, checksum: u32) -> Bool {
  tick = @now - age
  @latest_like(tick) == tick and @checksums[tick] == checksum
}

pub fn Past.note_offer(edit self, age: Int, checksum: u32) {
  tick = @now - age
  @anchor = @now
  @checksums[tick] = checksum
  @offered.joined.add(tick, @spared)
  @offered.open.retain((_, other) => other != tick)
}
