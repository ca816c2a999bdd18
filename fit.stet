// Fits a record into the room that there is, by dropping optional sections if it has to.

import ./record { Section }

const rank_count = 256

pub data Fitted { size: Size, is_trimmed: Bool }

// Writes the sections that fit at the start of `space`, in their given order. Returns none, and
// writes nothing, if the required ones don't fit.
//
// Room goes first to the required sections, and then to the optional ones by rank, with ties in
// their given order. A section that doesn't fit in what's left is skipped, so a smaller one of a
// later rank may still be kept.
pub fn write(sections: [Section], edit space: [u8]) -> Fitted? {
  require space.size <= 0xffff

  claim (result is none) == (required_size(sections) > space.size)
  claim if result is some(fitted) {
    fitted.is_trimmed == (whole_size(sections) > space.size)
      and fitted.size <= space.size
      and (fitted.is_trimmed or fitted.size == whole_size(sections))
  } else {
    space == old space
  }

  if room_after(sections, space.size, _ => true) is none { return trim(sections, edit space) }
  var size: Size = 0
  for section in sections { size = section.write(edit space, size) }
  Fitted { size, is_trimmed: false }
}

fn trim(sections: [Section], edit space: [u8]) -> Fitted? {
  require space.size <= 0xffff

  spare = try room_after(sections, space.size, section => section.need is :required)
  var shares = share_by_rank(sections, u16(spare)), size: Size = 0
  for section in sections {
    if section.need is :optional(rank) and not spend(edit shares[rank], section) { continue }
    size = section.write(edit space, size)
  }

  Fitted { size, is_trimmed: true }
}

// Returns, for each rank that's in use, the room that the earlier ranks leave it. With that, one
// pass in the given order can tell which sections to keep, and nothing has to be sorted or marked.
fn share_by_rank(sections: [Section], spare: u16) -> [u16; rank_count] {
  var shares = [u16(0); rank_count], left = spare, rank = 0
  while rank < rank_count {
    shares[rank] = left
    var next_rank = rank_count
    for section in sections {
      :optional(its_rank) = section.need else continue
      if its_rank == rank { _ = spend(edit left, section) }
      if its_rank > rank { next_rank = min(next_rank, its_rank) }
    }

    rank = next_rank
  }

  shares
}

// Takes the section's size out of `room`, or returns false if it doesn't fit.
fn spend(edit room: u16, section: Section) -> Bool {
  if section.packed_size() > room { return false }
  room -= u16(section.packed_size())
  true
}

// Returns the room that the chosen sections leave, or none if they don't fit.
fn room_after(sections: [Section], room: Size, is_chosen: fn(Section) -> Bool) -> Size? {
  var left = room
  for section in sections {
    if is_chosen(section) { left = try Size.of(left - section.packed_size()) }
  }

  left
}

pub spec fn whole_size(sections: [Section]) -> Int {
  sections.sum(section => 3 + section.bytes.size)
}

pub spec fn required_size(sections: [Section]) -> Int {
  sections.sum(section => if section.need is :required { 3 + section.bytes.size } else { 0 })
}
