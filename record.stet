// A record is a series of sections, with nothing between them. Each one is:
//
//   1 byte    its tag
//   2 bytes   the size of its contents, little-endian
//   the rest  its contents

must not panic

part proofs/record

pub const section_overhead = 3

// An optional section has a rank. When room is short, a lower number is served first.
pub type Need = required | optional(u8)

// A part of a record that's about to be packed. The tag is the caller's own, and may repeat.
pub data Section { tag: u8, need: Need, bytes: [u8] }

// How much room the section takes in a record.
pub fn Section.packed_size(self) -> Int { section_overhead + @bytes.size }

// Writes the section at an offset, and returns where it ends.
internal fn Section.write(self, edit space: [u8], at: Size) -> Size {
  require at + @packed_size() <= space.size, space.size <= 0xffff

  claim result == at + @packed().size and space[..result] == (old space)[..at] + @packed()

  end = at + @packed_size()
  space[at] = @tag
  space.store_le16(at + 1, u16(@bytes.size))
  space[at + section_overhead..end].copy_from(@bytes)
  end
}

// A packed record. It borrows its bytes from the packer or the receiver that returned it.
pub type Record {
  // Whether any of its optional sections were dropped.
  pub readonly is_trimmed: Bool,
  pub readonly bytes: [u8],
}

// For bytes that `Section.write` has just written, or that `parse` has accepted.
internal fn Record.of_packed(bytes: [u8], is_trimmed: Bool) -> Record {
  Record { is_trimmed, bytes }
}

// Returns none unless the bytes are a series of whole sections.
internal fn Record.parse(bytes: [u8], is_trimmed: Bool) -> Record? {
  claim (result is not none) == is_well_formed(bytes)
  claim if result is some(record) { record.bytes == bytes and record.is_trimmed == is_trimmed }
  claim never allocates
  claim terminates

  var rest = bytes
  while not rest.is_empty() { rest = rest[try first_section_size(rest)..] }
  Record { is_trimmed, bytes }
}

// The tag and the contents of each section, in the order that they were given to the packer.
pub fn Record.sections(self) -> Sections { Sections { rest: @bytes } }

// The contents of the first section with this tag.
pub fn Record.get(self, tag: u8) -> [u8]? {
  claim result == unpacked(@bytes).first_where(part => part.0 == tag).map(part => part.1)
  claim never allocates
  claim terminates

  for (found, contents) in @sections() {
    if found == tag { return contents }
  }

  none
}

pub type Sections { rest: [u8] }

internal spec fn Sections.remaining(self) -> [(u8, [u8])] { unpacked(@rest) }

pub Sections is Iterator {
  fn next(edit self) -> (u8, [u8])? {
    claim if result is some(part) {
      (old self).remaining() == [part] + @remaining()
    } else {
      (old self).remaining().size == 0
    }

    claim if result is some(part) { @rest.size + 3 + part.1.size == old @rest.size }
    claim never allocates

    size = try first_section_size(@rest)
    section = @rest[..size]
    @rest = @rest[size..]
    (section[0], section[section_overhead..])
  }
}

// Returns none unless the bytes begin with a whole section.
fn first_section_size(bytes: [u8]) -> Size? {
  claim if result is some(size) { size == leading_size(bytes) } else { leading_size(bytes) is none }

  size = section_overhead + Int(try bytes.le16(1))
  if size <= bytes.size { size } else { none }
}

// ## The format, as claims state it

internal spec fn Section.packed(self) -> [u8] {
  [@tag, u8(@bytes.size % 256), u8(@bytes.size / 256 % 256)] + @bytes
}

internal spec fn packed(sections: [Section]) -> [u8] {
  claim result.size == sections.sum(section => 3 + section.bytes.size)

  last = sections.last() else return []
  packed(sections[..sections.size - 1]) + last.packed()
}

spec fn leading_size(bytes: [u8]) -> Int? {
  if bytes.size < 3 { return none }
  size = 3 + Int(bytes[1]) + 256 * Int(bytes[2])
  if size <= bytes.size { size } else { none }
}

internal spec fn is_well_formed(bytes: [u8]) -> Bool {
  decreases bytes.size

  size = leading_size(bytes) else return bytes.size == 0
  is_well_formed(bytes[size..])
}

// The tag and the contents of each section.
internal spec fn unpacked(bytes: [u8]) -> [(u8, [u8])] {
  decreases bytes.size

  size = leading_size(bytes) else return []
  [(bytes[0], bytes[3..size])] + unpacked(bytes[size..])
}
