fn four_ticks() -> History { History.new(Layout.new(32, 3)) }

fn History.ages(self) -> List<Span> {
  List.filled_by(4, age => Span(age)).filter(age => @may_have_offered(age))
}

test "the latest ticks are known exactly after a jump and a step back, whatever came before" {
  var history = four_ticks()
  for _ in 0..20 {
    history.add(0, checksum: 0)
    history.move_by(1000)
  }

  history.add(0, checksum: 7)
  history.add(2, checksum: 9)
  history.move_by(i32.max_value())
  expect history.ages() == []
  history.move_by(1 - i32.max_value())
  expect history.ages() == [1, 3]
  expect history.checksum_at(1) == 7 and history.checksum_at(3) == 9
}

test "an older tick is remembered without its checksum" {
  var history = four_ticks()
  history.add(0, checksum: 7)
  history.move_by(4)
  history.add(0, checksum: 9)
  history.move_by(-4)
  expect history.ages() == [0] and history.checksum_at(0) is none
}

test "a tick isn't taken for the one that had its number before the wrap" {
  var history = four_ticks()
  history.add(0, checksum: 7)
  for _ in 0..4 { history.move_by(1 << 30) }
  expect history.ages() == []
}
