// How far a position moves in these steps. It's anchored after each one that's marked.
fn moved(steps: [(i32, Bool)]) -> Int {
  var position = Position.new()
  for (step, offers_record) in steps {
    position.move_by(step)
    if offers_record { position.anchor_here() }
  }

  Int.wrap(position.now -% Position.new().now)
}

test "only records take it more than halfway around" {
  step: i32 = each(1 << 30, -(1 << 30))
  expect moved(List.filled(4, (step, true))) == 4 * Int(step)
  expect moved(List.filled(4, (step, false))) == 0
}

test "it keeps up with an idle link, even after the longest outage" {
  expect moved([(i32.max_value(), false)] + List.filled(1000, (i32(1), false))) == (1 << 31) + 999
}

test "one more missed frame puts it a lap back" {
  expect moved([(i32.max_value(), false), (2, false)]) == 1 - (1 << 31)
}
