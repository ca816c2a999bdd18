// A set of ticks that takes the same memory however many are added. It forgets none unless it's
// told to, so when it runs out of room it gives up its narrowest gap, and the ticks there count as
// members too. The caller names a few ticks whose gaps are to be spared.

must not panic

import ./spared { Spared }

// This leaves more gaps than there are spared ticks, so one gap can always be given up.
const max_stretches = 8

data Stretch { first: u64, last: u64 } where first <= last

pub type Stretches {
  // There's a spare one for `insert` to work in.
  stretches: [Stretch; max_stretches + 1],
  count: Int where 0 <= it <= max_stretches,

  // No gap is narrower than this.
  narrowest: u64,

  // The stretch that the last new tick went into.
  growing: Int where 0 <= it < max_stretches,
}
  claim are_in_order(@stretches, @count)

pub fn Stretches.new() -> Stretches {
  claim every tick: u64 { not result.has(tick) }

  Stretches {
    stretches: [Stretch { first: 0, last: 0 }; max_stretches + 1],
    count: 0,
    narrowest: 0,
    growing: 0,
  }
}

pub fn Stretches.has(self, tick: u64) -> Bool {
  claim result == covers(@stretches, @count, tick)

  @stretches[..@count].any(stretch => stretch.first <= tick <= stretch.last)
}

pub inline fn Stretches.add(edit self, tick: u64, spared: Spared) {
  claim every other: u64 {
    if other == tick or (old self).has(other) { @has(other) }
  }

  claim every other in spared.ticks() { @has(other) == (other == tick or (old self).has(other)) }
  claim if (old self).ends_by(tick) { @ends_by(tick) }

  // On a working link, nearly every tick is just after the one before.
  last = @stretches[@growing].last
  next = if @growing + 1 < @count { @stretches[@growing + 1].first } else { u64.max_value() }
  if @growing < @count and last < tick < next and @would_join(last, tick, next, spared) {
    @stretches[@growing].last = tick
    @narrowest = min(@narrowest, next - tick)
  } else if not @has(tick) {
    @insert(tick, spared)
  }
}

pub fn Stretches.forget_after(edit self, tick: u64) {
  claim every other: u64 { @has(other) == (other <= tick and (old self).has(other)) }
  claim @ends_by(tick)

  @count = @stretches[..@count].find_where(stretch => stretch.first > tick) else @count
  if @count > 0 {
    @stretches[@count - 1].last = min(@stretches[@count - 1].last, tick)
  }

  // This isn't kept up to date while there's room for another stretch.
  @narrowest = 0
}

// Whether `insert` would give up the gap between this tick and the stretch before it.
inline fn Stretches.would_join(self, last: u64, tick: u64, next: u64, spared: Spared) -> Bool {
  require last < tick < next

  gap = tick - last
  gap == 1
    or (@count == max_stretches
      and gap <= @narrowest
      and next == u64.max_value()
      and not is_spared(last, tick, spared))
}

fn Stretches.insert(edit self, tick: u64, spared: Spared) {
  proved require not @has(tick)

  claim every other: u64 {
    if other == tick or (old self).has(other) { @has(other) }
  }

  claim every other in spared.ticks() { @has(other) == (other == tick or (old self).has(other)) }
  claim if (old self).ends_by(tick) { @ends_by(tick) }

  at = @stretches[..@count].find_where(stretch => stretch.first > tick) else @count
  @stretches.copy_items(at, at + 1, @count - at)
  @stretches[at] = Stretch { first: tick, last: tick }
  prove every i in 0..@count {
    @stretches[if i < at { i } else { i + 1 }] == (old @stretches)[i]
  }

  if @count < max_stretches {
    @count += 1
  } else {
    @narrowest = join_closest(edit @stretches, spared)
  }

  @growing = if at < @count and @stretches[at].first <= tick { at } else { max(at - 1, 0) }
}

// Makes the last stretch spare again, and returns the width of the narrowest gap that there was.
fn join_closest(edit stretches: [Stretch; max_stretches + 1], spared: Spared) -> u64 {
  proved require are_in_order(stretches, max_stretches + 1)

  claim are_in_order(stretches, max_stretches)
  claim stretches[max_stretches - 1].last == (old stretches)[max_stretches].last
  claim every tick: u64 {
    if covers(old stretches, max_stretches + 1, tick) { covers(stretches, max_stretches, tick) }
  }

  claim every tick in spared.ticks() {
    if covers(stretches, max_stretches, tick) { covers(old stretches, max_stretches + 1, tick) }
  }

  var at = 0, given_up = u64.max_value(), narrowest = u64.max_value()
  for i in 0..max_stretches {
    gap = gap_after(stretches, i)
    narrowest = min(narrowest, gap)
    if gap <= given_up and not is_spared(stretches[i].last, stretches[i + 1].first, spared) {
      at = i
      given_up = gap
    }
  }

  stretches[at].last = stretches[at + 1].last
  stretches.copy_items(at + 2, at + 1, max_stretches - at - 1)
  narrowest
}

fn is_spared(after: u64, before: u64, spared: Spared) -> Bool {
  spared.ticks().any(tick => after < tick < before)
}

fn gap_after(stretches: [Stretch], at: Size) -> u64 {
  require at + 1 < stretches.size
  proved require stretches[at].last < stretches[at + 1].first

  stretches[at + 1].first - stretches[at].last
}

pub spec fn Stretches.ends_by(self, tick: u64) -> Bool {
  claim if result {
    every later: u64 {
      if later > tick { not @has(later) }
    }
  }

  @count == 0 or @stretches[@count - 1].last <= tick
}

spec fn are_in_order(stretches: [Stretch], count: Int) -> Bool {
  count <= stretches.size and every j in 0..count {
    every i in 0..j { stretches[i].last < stretches[j].first }
  }
}

spec fn covers(stretches: [Stretch], count: Int, tick: u64) -> Bool {
  count <= stretches.size and any i in 0..count { stretches[i].first <= tick <= stretches[i].last }
}
