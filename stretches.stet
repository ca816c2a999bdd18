// A set of ticks that takes the same memory however many are added. It never forgets one, so when
// it runs out of room it gives up its narrowest gap, and the ticks there count as members too.

must not panic

const max_stretches = 8

data Stretch { first: u64, last: u64 }

// The stretches are in order, and there's a spare one for `add` to work in.
pub type Stretches {
  stretches: [Stretch; max_stretches + 1],
  count: Int where 0 <= it <= max_stretches,
}

pub fn Stretches.new() -> Stretches {
  claim every tick: u64 { not result.has(tick) }

  Stretches { stretches: [Stretch { first: 0, last: 0 }; max_stretches + 1], count: 0 }
}

pub fn Stretches.has(self, tick: u64) -> Bool {
  @stretches[..@count].any(stretch => stretch.first <= tick <= stretch.last)
}

pub fn Stretches.add(edit self, tick: u64) {
  claim every other: u64 {
    if other == tick or (old self).has(other) { @has(other) }
  }

  var at = 0
  if @stretches[..@count].find_last_where(stretch => stretch.first <= tick) is some(before) {
    if tick <= @stretches[before].last { return }
    if tick - 1 == @stretches[before].last {
      @stretches[before].last = tick
      return
    }

    at = before + 1
  }

  @stretches.copy_items(at, at + 1, @count - at)
  @stretches[at] = Stretch { first: tick, last: tick }
  if @count < max_stretches { @count += 1 } else { join_closest(edit @stretches) }
}

// Makes the last stretch spare again.
fn join_closest(edit stretches: [Stretch; max_stretches + 1]) {
  var at = 0
  for i in 1..max_stretches {
    if gap_after(stretches, i) < gap_after(stretches, at) { at = i }
  }

  stretches[at].last = stretches[at + 1].last
  stretches.copy_items(at + 2, at + 1, max_stretches - at - 1)
}

fn gap_after(stretches: [Stretch], at: Size) -> u64 {
  require at + 1 < stretches.size

  stretches[at + 1].first -% stretches[at].last
}
