fn Accepted.of(ticks: [u8]) -> Accepted {
  var accepted = Accepted.new(0)
  for i, tick in ticks {
    step = if i == 0 { 1 } else { i32(tick) - ticks[i - 1] }
    accepted.add(tick, step, spared: [0; 4])
  }

  accepted
}

test "a tick that the latest jump skipped is there only if it was accepted" (ticks: List<u8>) {
  accepted = Accepted.of(ticks)
  jumps = List.filled_by(max(ticks.size - 1, 0), i => (Int(ticks[i]), Int(ticks[i + 1])))
  (from, to) = jumps.last_where(((from, to)) => to > from + 1) else (0, 0)
  for tick in 0..256 {
    if from < tick < to {
      expect ticks.has(u8(tick)) or not accepted.has(u64(tick))
      expect accepted.has(u64(tick)) or not ticks.last_items(32).has(u8(tick))
    } else if ticks.has(u8(tick)) {
      expect accepted.has(u64(tick))
    }
  }
}

test "a step back leaves a later tick there only if it was accepted" (ticks: List<u8>, back: u8) {
  if back > (ticks.last() else return) { return }
  accepted = Accepted.of(ticks + [back])
  for tick in Int(back) + 1..256 { expect ticks.has(u8(tick)) or not accepted.has(u64(tick)) }
}

test "a jump reopens a gap that was given up" {
  ticks: List<u8> = [10, 20, 30, 33, 50, 60, 70, 80, 90, 29]
  expect Accepted.of(ticks).has(31)
  expect not Accepted.of(ticks + [40]).has(31) and Accepted.of(ticks + [40]).has(33)
}
