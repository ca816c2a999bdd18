// A set of ticks that takes the same memory however many are added. It never forgets one, so when
// it runs out of room it gives up its narrowest gap, and the ticks there count as members too.

must not panic

const max_stretches = 8

data Stretch { first: u64, last: u64 } where first <= last

pub type Stretches {
  // There's a spare one for `insert` to work in.
  stretches: [Stretch; max_stretches + 1],
  count: Int where 0 <= it <= max_stretches,

  // The width of the last gap that was given up. None that's left is narrower.
  joined_gap: u64,
}
  claim are_in_order(@stretches, @count)

pub fn Stretches.new() -> Stretches {
  claim every tick: u64 { not result.has(tick) }

  Stretches {
    stretches: [Stretch { first: 0, last: 0 }; max_stretches + 1],
    count: 0,
    joined_gap: 0,
  }
}

pub fn Stretches.has(self, tick: u64) -> Bool {
  claim result == covers(@stretches, @count, tick)

  @stretches[..@count].any(stretch => stretch.first <= tick <= stretch.last)
}

pub fn Stretches.add(edit self, tick: u64) {
  claim every other: u64 {
    if other == tick or (old self).has(other) { @has(other) }
  }

  // On a working link, nearly every tick is in the last stretch or a little after it.
  Stretch { first, last } = @stretches[max_stretches - 1]
  if @count == max_stretches and tick >= first and max(tick, last) - last <= @joined_gap {
    @stretches[max_stretches - 1].last = max(tick, last)
  } else if not @has(tick) {
    @insert(tick)
  }
}

fn Stretches.insert(edit self, tick: u64) {
  proved require not @has(tick)

  claim every other: u64 {
    if other == tick or (old self).has(other) { @has(other) }
  }

  at = @stretches[..@count].find_where(stretch => stretch.first > tick) else @count
  @stretches.copy_items(at, at + 1, @count - at)
  @stretches[at] = Stretch { first: tick, last: tick }
  prove every i in 0..@count {
    @stretches[if i < at { i } else { i + 1 }] == (old @stretches)[i]
  }

  if @count < max_stretches { @count += 1 } else { @joined_gap = join_closest(edit @stretches) }
}

// Makes the last stretch spare again, and returns the width of the gap that it gave up.
fn join_closest(edit stretches: [Stretch; max_stretches + 1]) -> u64 {
  proved require are_in_order(stretches, max_stretches + 1)

  claim are_in_order(stretches, max_stretches)
  claim every tick: u64 {
    if covers(old stretches, max_stretches + 1, tick) { covers(stretches, max_stretches, tick) }
  }

  var at = 0
  for i in 1..max_stretches {
    if gap_after(stretches, i) <= gap_after(stretches, at) { at = i }
  }

  gap = gap_after(stretches, at)
  stretches[at].last = stretches[at + 1].last
  stretches.copy_items(at + 2, at + 1, max_stretches - at - 1)
  gap
}

fn gap_after(stretches: [Stretch], at: Size) -> u64 {
  require at + 1 < stretches.size
  proved require stretches[at].last < stretches[at + 1].first

  stretches[at + 1].first - stretches[at].last
}

spec fn are_in_order(stretches: [Stretch], count: Int) -> Bool {
  count <= stretches.size and every j in 0..count {
    every i in 0..j { stretches[i].last < stretches[j].first }
  }
}

spec fn covers(stretches: [Stretch], count: Int, tick: u64) -> Bool {
  count <= stretches.size and any i in 0..count { stretches[i].first <= tick <= stretches[i].last }
}
