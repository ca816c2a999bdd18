part of fit

proof fn unused_ranks_take_nothing(sections: [Section], spare: Int, used: Int, rank: Int, at: Int) {
  require 0 <= used < rank, 0 <= at <= sections.size
  require every section in sections { not (used < rank_of(section) < rank) }
  require every i in 0..at { rank_of(sections[i]) != rank }
  decreases (rank, at)

  claim room_left(sections, spare, rank, at) == room_left(sections, spare, used, sections.size)

  if at > 0 {
    unused_ranks_take_nothing(sections, spare, used, rank, at - 1)
  } else {
    if rank - 1 > used {
      unused_ranks_take_nothing(sections, spare, used, rank - 1, sections.size)
    }
  }
}

// At each turn, all the room that's gone went to kept sections that are more important.
proof fn room_is_accounted_for(sections: [Section], room: Int, rank: Int, at: Int) {
  require rank >= 0, 0 <= at <= sections.size
  decreases (rank, at)

  claim room_left(sections, room - required_size(sections), rank, at)
    == room - size_ahead(sections, room, rank, at, sections.size)

  if at > 0 {
    room_is_accounted_for(sections, room, rank, at - 1)
    ahead_of_next_position(sections, room, rank, at - 1, sections.size)
  } else {
    if rank > 0 {
      room_is_accounted_for(sections, room, rank - 1, sections.size)
    }
  }
}

proof fn ahead_of_next_position(sections: [Section], room: Int, rank: Int, at: Int, count: Int) {
  require 0 <= at < sections.size, 0 <= count <= sections.size
  decreases count

  spec is_served = at < count and rank_of(sections[at]) == rank and is_kept(sections, room, at)

  claim size_ahead(sections, room, rank, at + 1, count)
    == size_ahead(sections, room, rank, at, count)
      + if is_served { 3 + sections[at].bytes.size } else { 0 }

  if count > 0 { ahead_of_next_position(sections, room, rank, at, count - 1) }
}

// The kept sections never overflow the room, so each of them can be written.
proof fn kept_fit(sections: [Section], room: Int, count: Int) {
  require 0 <= count <= sections.size, required_size(sections) <= room
  decreases sections.size - count

  claim whole_size(kept_before(sections, room, count)) <= room

  if count < sections.size {
    kept_fit(sections, room, count + 1)
  } else {
    room_is_accounted_for(sections, room, rank_count, 0)
    ahead_of_last_turn(sections, room, count)
  }
}

proof fn ahead_of_last_turn(sections: [Section], room: Int, count: Int) {
  require 0 <= count <= sections.size
  decreases count

  claim size_ahead(sections, room, rank_count, 0, count)
    == whole_size(kept_before(sections, room, count))

  if count > 0 { ahead_of_last_turn(sections, room, count - 1) }
}

proof fn keeps_each_that_fits(sections: [Section], room: Int, count: Int) {
  require 0 <= count <= sections.size, whole_size(sections) <= room
  decreases count

  claim kept_before(sections, room, count) == sections[..count]

  if count > 0 {
    keeps_each_that_fits(sections, room, count - 1)
    drops_only_what_cannot_fit(sections, room, count - 1)
    not_ahead_of_itself(sections, room, count - 1, sections.size)
  }
}

proof fn not_ahead_of_itself(sections: [Section], room: Int, at: Int, count: Int) {
  require 0 <= at < sections.size, 0 <= count <= sections.size
  decreases count

  claim size_ahead(sections, room, rank_of(sections[at]), at, count)
    <= whole_size(sections[..count]) - if at < count { 3 + sections[at].bytes.size } else { 0 }

  if count > 0 { not_ahead_of_itself(sections, room, at, count - 1) }
}
