fn Stretches.of(ticks: [u64], spared: Spared = Spared.only(0)) -> Stretches {
  var set = Stretches.new()
  for tick in ticks { set.add(tick, spared) }
  set
}

fn Stretches.members(self) -> List<u64> {
  List.filled_by(256, tick => u64(tick)).filter(tick => @has(tick))
}

test "eight stretches are kept exactly" {
  ticks: List<u64> = [50, 10, 11, 12, 70, 20, 30, 40, 60, 80, 81, 11]
  expect Stretches.of(ticks).members() == [10, 11, 12, 20, 30, 40, 50, 60, 70, 80, 81]
}

test "a ninth stretch costs the narrowest gap" {
  ticks: List<u64> = [10, 20, 30, 33, 50, 60, 70, 80]
  expect Stretches.of(ticks + [0]).members() == [0, 10, 20, 30, 31, 32, 33, 50, 60, 70, 80]
  expect Stretches.of(ticks + [82]).members() == [10, 20, 30, 33, 50, 60, 70, 80, 81, 82]
}

test "a wide gap outlasts any number of narrow ones" {
  set = Stretches.of([u64.max_value()] + List.filled_by(1000, i => u64(i * 3)))
  expect set.has(u64.max_value()) and not set.has(2998) and not set.has(u64.max_value() - 1)
}

test "it has every tick that was added, and none beyond the first and the last" (ticks: List<u8>) {
  members = Stretches.of(ticks.map(tick => u64(tick))).members()
  expect ticks.all(tick => members.has(tick))
  expect members.first() == ticks.min().map(tick => u64(tick))
  expect members.last() == ticks.max().map(tick => u64(tick))
}

test "a spared gap is kept, however narrow" {
  ticks: List<u64> = [10, 20, 30, 33, 50, 60, 70, 75]
  expect Stretches.of(ticks + [0], Spared { ..Spared.only(0), after_newest: 32 }).members()
    == [0, 10, 20, 30, 33, 50, 60, 70, 71, 72, 73, 74, 75]
}

test "a spared tick is a member only if it was added" (ticks: List<u8>, drawn: [u8; 4]) {
  spared = Spared {
    after_last_without_jump: drawn[0],
    after_last_heard: drawn[1],
    after_newest: drawn[2],
    before_newest: drawn[3],
  }

  members = Stretches.of(ticks.map(tick => u64(tick)), spared).members()
  expect drawn.all(tick => members.has(tick) == ticks.has(tick))
}

test "it forgets just the ticks after the one that it's told" (ticks: List<u8>, last: u8) {
  var set = Stretches.of(ticks.map(tick => u64(tick)))
  members = set.members()
  set.forget_after(last)
  expect set.members() == members.filter(tick => tick <= last)
}

test "the narrowest gap is still given up after some ticks are forgotten" {
  var set = Stretches.of([10, 20, 30, 40, 50, 60, 70, 80, 90])
  set.forget_after(75)
  for tick in [u64(72), 77] { set.add(tick, Spared.only(0)) }
  expect set.members() == [10, 20, 30, 40, 50, 60, 70, 71, 72, 77]
}
