fn four_ticks() -> History { History.new(Layout.new(32, 3)) }

fn History.withheld_ages(self) -> List<Span> {
  List.filled_by(4, age => Span(age)).filter(age => @withholds(age))
}

test "the latest ticks are known exactly after a jump and a step back, whatever came before" {
  var history = four_ticks()
  for _ in 0..20 {
    history.note_offer(0, checksum: 0)
    history.move_by(1000)
  }

  history.note_offer(0, checksum: 7)
  history.note_offer(2, checksum: 9)
  history.move_by(i32.max_value())
  expect history.withheld_ages() == []
  history.move_by(1 - i32.max_value())
  expect history.withheld_ages() == [1, 3]
  expect history.remembers_offer(1, checksum: 7) and history.remembers_offer(3, checksum: 9)
  expect not history.remembers_offer(1, checksum: 9)
}

test "an older tick is remembered without its checksum" {
  var history = four_ticks()
  history.note_offer(0, checksum: 7)
  history.move_by(4)
  history.note_offer(0, checksum: 9)
  history.move_by(-4)
  expect history.withheld_ages() == [0] and not history.remembers_offer(0, checksum: 7)
}

test "a tick isn't taken for the one that had its number before the wrap" {
  var history = four_ticks()
  history.note_offer(0, checksum: 7)
  for _ in 0..3 {
    history.move_by(1 << 30)
    history.note_offer(0, checksum: 0)
  }

  history.move_by(1 << 30)
  history.move_by(0)
  expect history.withheld_ages() == []
}

test "a gap that's given up after a step back isn't withheld" {
  var history = four_ticks()
  for _ in 0..20 {
    history.note_offer(0, checksum: 0)
    history.move_by(1000)
  }

  history.move_by(-100_000)
  history.note_offer(0, checksum: 0)
  history.note_offer(2, checksum: 0)
  expect history.withheld_ages() == []
}
