// This file is only here for its proofs, and the package's users can't import it.
import ./fit { kept_sections, required_size, whole_size }
import ./history
import ./layout { Header, Layout }
import ./link
import ./packer { Packer }
import ./receiver { Arrival, BadFrame, Receipt, Receiver }
import ./record { Record, Section, is_well_formed, packed, unpacked }

part proofs/proved

// `tick` lends its frame, so it can't have claims of its own.
pub fn size_of_next_frame(edit packer: Packer) -> Size {
  claim result == (old packer).layout.frame_size() and packer.layout == (old packer).layout
  claim never panics
  claim never allocates
  claim terminates

  packer.tick().size
}

// The sender is shown the sections that were kept of the record that it just added.
pub fn shows_what_was_added(edit packer: Packer, sections: [Section]) -> ProofOnly<Bool> {
  claim if succeeds { result }

  room = packer.room()
  _ = packer.add(sections)
  shown = packer.record() else return proof_only(false)
  proof_only(
    shown.bytes == packed(kept_sections(sections, room))
      and shown.is_trimmed == (whole_size(sections) > room)
  )
}

// Runs this tick and `delay` more, with any records at the later ones, and returns the bodies that
// were sent. Every byte that was waiting is among them, in order.
pub fn bodies_within_delay(edit packer: Packer, later: [List<Section>?]) -> List<u8> {
  require later.size == packer.layout.delay

  claim result.starts_with((old packer).waiting())

  spec due = packer.waiting()
  layout = packer.layout
  var sent = copy layout.body_in(packer.tick())
  for done, input in later {
    invariant sent.size == (done + 1) * packer.layout.body_size
    invariant (sent + packer.waiting()).starts_with(due)

    if input is some(sections) {
      _ = packer.add(sections) catch _ {}
    }

    sent.extend(layout.body_in(packer.tick()))
  }

  sent
}

// The same for the header of this tick's record, which is in the last of those frames.
pub fn frame_after_delay(edit packer: Packer, later: [List<Section>?]) -> List<u8> {
  require later.size == packer.layout.delay

  spec due = (old packer).entry_due(later.size)

  claim result.le16(4) == u16(due.back) and result.le16(6) == u16(due.size)
  claim result[8] == Int(due.kind) and result.le32(9) == due.checksum

  for done, input in later {
    invariant packer.entry_due(later.size - done) == due

    _ = packer.tick()
    if input is some(sections) {
      _ = packer.add(sections) catch _ {}
    }
  }

  copy packer.tick()
}

pub data MissingTag {}

// `receive` can't make these claims itself, since they'd cover each user's `deliver`. This
// `deliver` can fail, so that `receive`'s own claims are proved for one that does.
pub fn receive_without_heap(edit receiver: Receiver, frame: [u8], tag: u8) -> Receipt {
  claim never allocates
  claim never panics
  claim terminates

  receiver.receive(frame, (_, record) => { _ = record.get(tag) else fail MissingTag {} })
}

// A `deliver` that fails isn't called again, and the caller gets its failure.
pub fn receive_and_reject(
  edit receiver: Receiver,
  frame: [u8],
  edit offered: List<u32>,
) -> Receipt {
  claim offered.size == old offered.size + Int(fails MissingTag(_))

  receiver.receive(frame, (added_at, _) => {
    offered.push(added_at)
    fail MissingTag {}
  })
}

// Takes in any frame, with a `deliver` that fails on each record that lacks the tag. Returns the
// ticks that `deliver` was given, or none if the frame was refused.
fn ticks_offered_by(edit receiver: Receiver, frame: [u8], tag: u8) -> List<u32>? {
  claim receiver.layout == (old receiver).layout
  claim if result is some(ticks) {
    ticks.size == receiver.offered().size
      and (every i, tick in ticks { tick == receiver.offered()[i].added_at })
      and closes_what_it_offers(old receiver, receiver, frame.load_le32(0))
  } else {
    every age: i128 {
      if is_closed(old receiver, age) { is_closed(receiver, age) }
    }
  }

  claim if result is some(ticks) {
    step = (old receiver).step_to(frame.load_le32(0))
    receiver.newest_tick() == frame.load_le32(0)
      and receiver.lead()
        == if ticks.size > 0 { 0 } else { (old receiver).past().position.lead_after(step) }
  } else {
    receiver.newest_tick() == (old receiver).newest_tick()
      and receiver.lead() == (old receiver).lead()
  }

  spec accepted = (old receiver).past().accepted_ticks()

  claim if result is none {
    identical(receiver.past().accepted_ticks(), accepted)
  } else {
    receiver.past().accepted_ticks().follows(accepted, (old receiver).step_to(frame.load_le32(0)))
  }

  var ticks = List<u32>()
  _ = receiver.receive(frame, (added_at, record) => {
    ticks.push(added_at)
    _ = record.get(tag) else fail MissingTag {}
  }) catch failure {
    if failure is BadFrame(_) {
      // A frame that's refused offers nothing.
      prove ticks.size == 0
      return none
    }
  }

  // `deliver` was given just the ticks that the receiver noted, even if it failed.
  prove ticks.size == receiver.offered().size
  proof {
    arrival = Arrival { before: old receiver, frame, held: receiver.held() }
    down_to = if receiver.has_offered(arrival, 0) {
      0
    } else {
      receiver.offered().last()?.age else 0
    }

    offers_close_their_ticks(receiver, arrival, down_to)
  }

  ticks
}

// `deliver` was given `tick`. The other two don't wrap, and are on the lap that the receiver takes
// them for.
pub spec data Timing { tick: u32, added_at: Int, offered_at: Int }

// Whatever frames come, and whichever records `deliver` fails on, no tick's record is offered twice
// or after its header's tick.
pub fn timings_of_offers(layout: Layout, frames: [List<u8>], tag: u8) -> ProofOnly<List<Timing>> {
  claim every timing in result { timing.offered_at <= timing.added_at + layout.delay }
  claim every j, later in result {
    every i in 0..j { result[i].added_at != later.added_at }
  }

  // No frame can put a record much more than half a lap from the one before.
  claim are_chained(result, reach: (1 << 31) + layout.delay + frames.size)

  var receiver = Receiver.new(layout)
  spec var timings: List<Timing> = []
  spec var now = -1
  for done, frame in frames {
    invariant every timing in timings { (now - timing.added_at).abs() <= done * (1 << 32) }
    invariant are_chained(timings, reach: (1 << 31) + layout.delay + frames.size)
    invariant if receiver.newest_tick() is some(newest) {
      now.floor_mod(1 << 32) == newest
    } else {
      timings.size == 0
    }

    invariant if timings.last() is some(last) {
      0 <= now - receiver.lead() - last.added_at <= layout.delay + done
    }

    invariant every timing in timings {
      timing.offered_at <= timing.added_at + layout.delay
        and is_closed(receiver, now - timing.added_at)
    }

    spec before = receiver
    ticks = ticks_offered_by(edit receiver, frame, tag) else continue
    spec sent_at = frame.load_le32(0)
    spec now = if before.newest_tick() is none {
      Int(sent_at)
    } else {
      now + before.distance_to(sent_at)
    }

    spec timings += ticks.map(tick => Timing {
      tick,
      added_at: now - (sent_at -% tick),
      offered_at: now,
    })
  }

  proof_only(timings)
}

// A checksum covers its record's tick, so unless one matches that shouldn't, each record that's
// offered is at one of the `count` ticks that the sender used. Then none comes twice, whatever
// ticks the frames have. This doesn't rest on which lap the receiver takes a tick for.
pub fn no_record_comes_twice(
  layout: Layout,
  frames: [List<u8>],
  tag: u8,
  first_tick: u32,
  count: u32,
) -> ProofOnly<List<u32>> {
  proved require Int(count) + layout.delay + frames.size <= 1 << 31

  claim if every tick in result { tick -% first_tick < count } {
    every j, later in result {
      every i in 0..j { result[i] != later }
    }
  }

  timings = timings_of_offers(layout, frames, tag)

  // The sender's ticks are too few, and each record too near the last, to reach another lap.
  proof {
    if every timing in timings { timing.tick -% first_tick < count } {
      prove every i, timing in timings {
        timing.lap_start(first_tick) == timings[0].lap_start(first_tick)
      }
    }
  }

  proof_only(timings.map(timing => timing.tick))
}

// A receiver, the ticks of all the frames that it has accepted, and whether the last was an old
// one.
pub spec data Reception { receiver: Receiver, accepted: List<u32>, has_stepped_back: Bool }

// Whatever frames come, a step back leaves no later tick looking like a repeat, unless a frame with
// that very tick was accepted.
pub fn reception_of(layout: Layout, frames: [List<u8>], tag: u8) -> ProofOnly<Reception> {
  proved require frames.size <= 1 << 30

  claim if result.has_stepped_back {
    every tick: u32 {
      if result.receiver.distance_to(tick) > 0 and result.receiver.is_repeat(tick) {
        result.accepted.has(tick)
      }
    }
  }

  var receiver = Receiver.new(layout)
  spec var accepted: List<u32> = []
  spec var has_stepped_back = false
  for done, frame in frames {
    invariant (Int(receiver.past().accepted_ticks().newest_tick()) - (1 << 63)).abs()
      <= done * (1 << 32)
    invariant runs_are_among(receiver, accepted)
    invariant if has_stepped_back { has_only_runs_ahead(receiver) }

    spec before = receiver
    _ = ticks_offered_by(edit receiver, frame, tag) else continue
    spec tick = frame.load_le32(0)
    proof runs_stay_among(before, receiver, accepted, tick)
    spec accepted += [tick]
    spec has_stepped_back = before.step_to(tick) <= 0
  }

  proof if has_stepped_back { later_repeats_are_among(receiver, accepted) }
  proof_only(Reception { receiver, accepted, has_stepped_back })
}

// Whatever came before, the receiver catches up with a sound sender whose first six frames it
// doesn't take for repeats, and stays with it. Returns the refusals, which are of the first few
// frames.
pub fn refusals_of_sound_frames(
  edit receiver: Receiver,
  frames: [List<u8>],
  first_tick: u32,
  tag: u8,
) -> List<BadFrame> {
  proved require every n, frame in frames {
    is_sound(frame, receiver.layout) and frame.le32(0) == first_tick +% u32.wrap(n)
  }

  proved require every n in 0..6 { not receiver.is_repeat(first_tick +% u32(n)) }

  claim result.size <= (if result.has(:reused_tick) { 5 } else { 2 })

  var refusals = List<BadFrame>()
  for n, frame in frames {
    invariant refusals.size <= (if refusals.has(:reused_tick) { 5 } else { 2 })
    invariant refusals.size < n
      or every other in 0..6 { not receiver.is_repeat(first_tick +% u32(other)) }
    invariant if refusals.size < n {
      receiver.newest_tick() == first_tick +% u32.wrap(n - 1)
    } else if refusals.has(:reused_tick) {
      receiver.held().is_empty() and receiver.row_length_with(first_tick +% u32.wrap(n)) > n - 3
    } else {
      receiver.row_length_with(first_tick +% u32.wrap(n)) > n
    }

    _ = receiver.receive(frame, (_, record) => {
      _ = record.get(tag) else fail MissingTag {}
    }) catch failure {
      if failure is BadFrame(refusal) {
        // Once it has accepted one frame, it refuses no more.
        prove refusals.size == n
        refusals.push(refusal)
      }
    }
  }

  refusals
}

spec fn is_sound(frame: [u8], layout: Layout) -> Bool {
  frame.size == layout.frame_size()
    and Header.read(frame, layout) is not none
    and layout.notice_in(frame) is not none
}
