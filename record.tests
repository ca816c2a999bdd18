test "a section, worked by hand" {
  var space = [u8(0xee); 8]
  expect Section { tag: 7, need: :required, bytes: "hi" }.write(edit space, 2) == 7
  expect space == [0xee, 0xee, 7, 2, 0, 'h', 'i', 0xee]
}

test "sections read back as they were written" (parts: List<(u8, List<u8>)>) {
  var space = List.filled(0xffff, u8(0)), size = 0
  for (tag, bytes) in parts {
    size = Section { tag, need: :required, bytes }.write(edit space, size)
  }

  record = try Record.parse(space[..size], false)
  expect record.sections().map(((tag, bytes)) => (tag, copy bytes)) == parts
}

test "get finds the first section with a tag" {
  bytes: List<u8> = [1, 0, 0, 2, 1, 0, 'a', 2, 1, 0, 'b']
  record = try Record.parse(bytes, false)
  expect record.get(1) == "".bytes and record.get(2) == "a".bytes and record.get(3) is none
}

test "a record that's cut inside a section is refused" {
  bytes: List<u8> = [1, 0, 0, 2, 2, 0, 'a', 'b']
  size = each(0..=8)
  expect (Record.parse(bytes[..size], false) is not none) == (size is 0 | 3 | 8)
}
