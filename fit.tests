import ./record { Need, Record }

const filler = [u8(0x55); 255]

// Each section is tagged with its position.
fn sections_of(shapes: [(Need, u8)]) -> List<Section> {
  List.filled_by(shapes.size, i => Section {
    tag: u8(i),
    need: shapes[i].0,
    bytes: filler[..shapes[i].1],
  })
}

// Returns the positions of the sections that were kept.
fn kept(shapes: [(Need, u8)], room: Size) -> List<u8>? {
  var space = List.filled(room, u8(0))
  fitted = try write(sections_of(shapes), edit space)
  record = Record.parse(space[..fitted.size], fitted.is_trimmed) else panic("it wrote a bad record")
  tags = record.sections().map(((tag, _)) => tag)
  expect fitted.is_trimmed == (tags.size < shapes.size)
  tags
}

test "sections go by rank, one byte short of each fit, and the rest keep their order" {
  // Each takes 10 bytes.
  shapes: List<(Need, u8)> = [(:optional(255), 7), (:required, 7), (:optional(0), 7)]
  expect kept(shapes, 30) == [0, 1, 2]
  expect kept(shapes, 29) == [1, 2] and kept(shapes, 20) == [1, 2]
  expect kept(shapes, 19) == [1] and kept(shapes, 10) == [1]
  expect kept(shapes, 9) is none
}

test "of two sections with the same rank, the earlier is kept" {
  expect kept([(:optional(4), 7), (:optional(4), 7)], 19) == [0]
}

test "a small section stays when dropping it wouldn't save a more important one" {
  expect kept([(:optional(1), 50), (:optional(2), 7)], 20) == [1]
}

test "one important section is worth more than several lesser ones" {
  expect kept([(:optional(2), 1), (:optional(2), 1), (:optional(1), 7)], 10) == [2]
}

test "a record may be empty, or have every section dropped" {
  expect kept([], 0) == [] and kept([(:optional(1), 0)], 2) == []
}

// There are few ranks so that ties are common.
type Rank = u8 where it <= 3
type Shapes = List<(Rank?, u8)> where it.size <= 256

// This looks at what a user would lose, and doesn't say how the sections are chosen.
test "no section is dropped that would fit, or for a lesser one" (drawn: Shapes, room: u8) {
  shapes = drawn.map(((rank, size)) => {
    need: Need = if rank is some(r) { :optional(r) } else { :required }
    (need, size % 40)
  })

  sizes = shapes.map(((_, size)) => 3 + Int(size))
  ranks = drawn.map(((rank, _)) => if rank is some(r) { Int(r) } else { -1 })
  all = List.filled_by(shapes.size, i => i)
  required_size = all.filter(i => ranks[i] < 0).sum(i => sizes[i])
  outcome = kept(shapes, room)
  expect (outcome is none) == (required_size > room)

  tags = outcome else return
  for dropped in all.filter(i => not tags.has(u8(i))) {
    expect ranks[dropped] >= 0
    rivals = tags.filter(i => ranks[i] <= ranks[dropped])
    expect rivals.sum(i => sizes[i]) + sizes[dropped] > room
  }
}
