fn Accepted.of(ticks: [u8]) -> Accepted {
  var accepted = Accepted.new(0)
  for i, tick in ticks {
    step = if i == 0 { 1 } else { i32(tick) - ticks[i - 1] }
    accepted.add(tick, step, Spared.only(0))
  }

  accepted
}

test "a tick that the latest jump skipped is there only if it was accepted" (ticks: List<u8>) {
  accepted = Accepted.of(ticks)
  jumps = List.filled_by(max(ticks.size - 1, 0), i => (Int(ticks[i]), Int(ticks[i + 1])))
  (from, to) = jumps.last_where(((from, to)) => to > from + 1) else (0, 0)
  for tick in 0..256 {
    expect accepted.has(u64(tick)) or not ticks.last_items(32).has(u8(tick))
    if from < tick < to {
      expect ticks.has(u8(tick)) or not accepted.has(u64(tick))
    } else if ticks.find_last(u8(tick)) is some(at) and ticks[at..].min() == u8(tick) {
      // Nothing has stepped back from it.
      expect accepted.has(u64(tick))
    }
  }
}

test "a step back leaves a later tick there only if it was accepted" (ticks: List<u8>, back: u8) {
  if back > (ticks.last() else return) { return }
  accepted = Accepted.of(ticks + [back])
  for tick in Int(back) + 1..256 { expect ticks.has(u8(tick)) or not accepted.has(u64(tick)) }
}

// The gap from 30 to 33 is given up, and then this many jumps follow the ninth stretch.
fn with_gap_given_up(jumps: Size = 32) -> List<u8> {
  [u8(10), 20, 30, 33, 50, 60, 70, 80] + List.filled_by(jumps + 1, n => u8(90 + 2 * n))
}

test "a gap that was given up doesn't count until 32 more runs have begun" {
  expect not Accepted.of(with_gap_given_up(jumps: 26)).has(31)
  expect Accepted.of(with_gap_given_up(jumps: 27)).has(31)
}

test "a step back reopens a gap that was given up, and keeps the latest runs" {
  after: List<u8> = each([29], [29, 40], [29, 200, 210])
  accepted = Accepted.of(with_gap_given_up() + after)
  expect not accepted.has(31) and accepted.has(154)
}

test "it's given up again if a steady run passes the one that the step back left" {
  expect Accepted.of(with_gap_given_up() + [155, 156, 29, 200, 201, 202, 210]).has(31)
  after: List<u8> = each(
    [155, 29, 200, 201, 202, 210],
    [155, 156, 29, 200, 201, 210],
    [155, 156, 29, 40, 41, 42, 210],
    [155, 156, 29, 200, 201, 202, 210, 28],
  )

  expect not Accepted.of(with_gap_given_up() + after).has(31)
}

test "the latest jump's gap doesn't count, even once step backs have pushed its run out" {
  // The jump from 100 to 103 makes a ninth stretch, so its gap is given up.
  earlier: List<u8> = [10, 20, 30, 40, 50, 60, 70, 100, 103]
  accepted = Accepted.of(earlier + List.filled(40, u8(102)))
  expect accepted.has_in_stretches(101) and not accepted.has(101)
}
