// A set of ticks that takes the same memory however many are added. It never forgets one, so when
// it runs out of room it gives up its narrowest gap, and the ticks there count as members too.

must not panic

const max_stretches = 8

data Stretch { first: u64, last: u64 }

// The stretches are in order, and there's a spare one for `add` to work in.
pub type Stretches {
  stretches: [Stretch; max_stretches + 1],
  count: Int where 0 <= it <= max_stretches,

  // The width of the last gap that was given up. None that's left is narrower.
  joined_gap: u64,
}

pub fn Stretches.new() -> Stretches {
  claim every tick: u64 { not result.has(tick) }

  Stretches {
    stretches: [Stretch { first: 0, last: 0 }; max_stretches + 1],
    count: 0,
    joined_gap: 0,
  }
}

pub fn Stretches.has(self, tick: u64) -> Bool {
  @stretches[..@count].any(stretch => stretch.first <= tick <= stretch.last)
}

pub fn Stretches.add(edit self, tick: u64) {
  claim every other: u64 {
    if other == tick or (old self).has(other) { @has(other) }
  }

  // On a working link, nearly every tick is in the last stretch or a little after it.
  Stretch { first, last } = @stretches[max_stretches - 1]
  if @count == max_stretches and tick >= first and max(tick, last) - last <= @joined_gap {
    @stretches[max_stretches - 1].last = max(tick, last)
  } else if not @has(tick) {
    @insert(tick)
  }
}

fn Stretches.insert(edit self, tick: u64) {
  at = @stretches[..@count].find_where(stretch => stretch.first > tick) else @count
  @stretches.copy_items(at, at + 1, @count - at)
  @stretches[at] = Stretch { first: tick, last: tick }
  if @count < max_stretches { @count += 1 } else { @joined_gap = join_closest(edit @stretches) }
}

// Makes the last stretch spare again, and returns the width of the gap that it gave up.
fn join_closest(edit stretches: [Stretch; max_stretches + 1]) -> u64 {
  var at = 0
  for i in 1..max_stretches {
    if gap_after(stretches, i) <= gap_after(stretches, at) { at = i }
  }

  gap = gap_after(stretches, at)
  stretches[at].last = stretches[at + 1].last
  stretches.copy_items(at + 2, at + 1, max_stretches - at - 1)
  gap
}

fn gap_after(stretches: [Stretch], at: Size) -> u64 {
  require at + 1 < stretches.size

  stretches[at + 1].first -% stretches[at].last
}
