// Fits a record into the room that there is, by dropping optional sections if it has to.

must not panic

import ./record { Section, packed }

part proofs/fit

const rank_count = 256

pub data Fitted { size: Size, is_trimmed: Bool }

// Writes the sections that fit at the start of `space`, in their given order. Returns none, and
// writes nothing, if the required ones don't fit.
//
// Room goes first to the required sections, and then to the optional ones by rank, with ties in
// their given order. A section that doesn't fit in what's left is skipped, so a smaller one of a
// later rank may still be kept.
pub fn write(sections: [Section], edit space: [u8]) -> Fitted? {
  require space.size <= 0xffff

  claim (result is none) == (required_size(sections) > space.size)
  claim if result is some(fitted) {
    fitted.is_trimmed == (whole_size(sections) > space.size)
      and fitted.size <= space.size
      and (fitted.is_trimmed or fitted.size == whole_size(sections))
  } else {
    space == old space
  }

  claim if result is some(fitted) {
    space[..fitted.size] == packed(kept_sections(sections, space.size))
  }

  if room_after(sections, space.size, _ => true) is none { return trim(sections, edit space) }
  var size: Size = 0
  for done, section in sections {
    invariant size <= space.size and space[..size] == packed(sections[..done])

    size = section.write(edit space, size)
  }

  proof keeps_all_that_fit(sections, space.size)
  Fitted { size, is_trimmed: false }
}

fn trim(sections: [Section], edit space: [u8]) -> Fitted? {
  require space.size <= 0xffff

  claim (result is none) == (required_size(sections) > space.size)
  claim if result is some(fitted) {
    fitted.is_trimmed
      and fitted.size <= space.size
      and space[..fitted.size] == packed(kept_sections(sections, space.size))
  } else {
    space == old space
  }

  spare = try room_after(sections, space.size, section => section.need is :required)
  prove spare == space.size - required_size(sections)
  var shares = share_by_rank(sections, u16(spare)), size: Size = 0
  for done, section in sections {
    invariant every other in sections {
      if other.need is :optional(rank) { shares[rank] == room_left(sections, spare, rank, done) }
    }

    invariant size <= space.size
      and space[..size] == packed(kept_before(sections, space.size, done))

    proof kept_fit(sections, space.size, done + 1)
    if section.need is :optional(rank) and not spend(edit shares[rank], section) { continue }
    size = section.write(edit space, size)
  }

  Fitted { size, is_trimmed: true }
}

// Returns, for each rank that's in use, the room that the earlier ranks leave it. With that, one
// pass in the given order can tell which sections to keep, and nothing has to be sorted or marked.
fn share_by_rank(sections: [Section], spare: u16) -> [u16; rank_count] {
  claim every section in sections {
    if section.need is :optional(its_rank) {
      result[its_rank] == room_left(sections, spare, its_rank, 0)
    }
  }

  var shares = [u16(0); rank_count], left = spare, rank = 0
  while rank < rank_count {
    shares[rank] = left
    var next_rank = rank_count
    for done, section in sections {
      invariant left == room_left(sections, spare, rank, done)

      :optional(its_rank) = section.need else continue
      if its_rank == rank { _ = spend(edit left, section) }
      if its_rank > rank { next_rank = min(next_rank, its_rank) }
    }

    proof unused_ranks_take_nothing(sections, spare, rank, next_rank, 0)
    rank = next_rank
  }

  shares
}

// Takes the section's size out of `room`, or returns false if it doesn't fit.
fn spend(edit room: u16, section: Section) -> Bool {
  if section.packed_size() > room { return false }
  room -= u16(section.packed_size())
  true
}

// Returns the room that the chosen sections leave, or none if they don't fit.
fn room_after(sections: [Section], room: Size, is_chosen: fn(Section) -> Bool) -> Size? {
  var left = room
  for section in sections {
    if is_chosen(section) { left = try Size.of(left - section.packed_size()) }
  }

  left
}

pub spec fn whole_size(sections: [Section]) -> Int {
  sections.sum(section => 3 + section.bytes.size)
}

pub spec fn required_size(sections: [Section]) -> Int {
  sections.sum(section => if section.need is :required { 3 + section.bytes.size } else { 0 })
}

// ## Which sections are kept, as claims state it

// A required section comes before every rank.
pub spec fn rank_of(section: Section) -> Int {
  if section.need is :optional(rank) { rank } else { -1 }
}

pub spec fn kept_sections(sections: [Section], room: Int) -> [Section] {
  kept_before(sections, room, sections.size)
}

spec fn kept_before(sections: [Section], room: Int, end: Int) -> [Section] {
  require 0 <= end <= sections.size
  decreases end

  if end == 0 { return [] }
  earlier = kept_before(sections, room, end - 1)
  if is_kept(sections, room, end - 1) { earlier + [sections[end - 1]] } else { earlier }
}

pub spec fn is_kept(sections: [Section], room: Int, at: Int) -> Bool {
  require 0 <= at < sections.size

  :optional(rank) = sections[at].need else return true
  3 + sections[at].bytes.size <= room_left(sections, room - required_size(sections), rank, at)
}

// What's left of the spare room when it's the turn of this rank, and within it, of this position.
spec fn room_left(sections: [Section], spare: Int, rank: Int, at: Int) -> Int {
  require rank >= 0, 0 <= at <= sections.size
  decreases (rank, at)

  claim min(spare, 0) <= result <= spare

  if at == 0 {
    return if rank == 0 { spare } else { room_left(sections, spare, rank - 1, sections.size) }
  }

  left = room_left(sections, spare, rank, at - 1)
  size = 3 + sections[at - 1].bytes.size
  if rank_of(sections[at - 1]) == rank and size <= left { left - size } else { left }
}

// The size of the kept sections, among the first `count`, that are more important than one of this
// rank at this position. They're required, or of an earlier rank, or of the same and listed
// earlier.
pub spec fn size_ahead(sections: [Section], room: Int, rank: Int, at: Int, count: Int) -> Int {
  require 0 <= count <= sections.size
  decreases count

  if count == 0 { return 0 }
  last = sections[count - 1]
  is_ahead = rank_of(last) < rank or (rank_of(last) == rank and count - 1 < at)
  size = if is_ahead and is_kept(sections, room, count - 1) { 3 + last.bytes.size } else { 0 }
  size_ahead(sections, room, rank, at, count - 1) + size
}

// A section is dropped only if it's optional, and wouldn't fit even with every less important one
// gone. This is what a user could lose, and is stated apart from how the room is handed out.
pub proof fn drops_only_what_cannot_fit(sections: [Section], room: Int, at: Int) {
  require 0 <= at < sections.size

  spec ahead = size_ahead(sections, room, rank_of(sections[at]), at, sections.size)

  claim is_kept(sections, room, at)
    == (sections[at].need is :required or ahead + 3 + sections[at].bytes.size <= room)

  if sections[at].need is :optional(rank) { room_is_accounted_for(sections, room, rank, at) }
}

pub proof fn kept_sections_fit(sections: [Section], room: Int) {
  require required_size(sections) <= room

  claim whole_size(kept_sections(sections, room)) <= room

  kept_fit(sections, room, sections.size)
}

// A record that fits loses nothing.
pub proof fn keeps_all_that_fit(sections: [Section], room: Int) {
  require whole_size(sections) <= room

  claim kept_sections(sections, room) == sections

  keeps_each_that_fits(sections, room, sections.size)
}
