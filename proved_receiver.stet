// What's proved of a receiver whatever frames it's given, even damaged or forged ones. This file is
// only here for its proofs, and the package's users can't import it.

import ./history
import ./layout { Header, Layout, checksum_of, header_size }
import ./receiver { Arrival, BadFrame, Offered, Receipt, Receiver }
import ./record { Record, is_well_formed, unpacked }

part proofs/proved_receiver

// ## What a frame delivers

// A copy of what `deliver` was given.
pub data Delivery {
  added_at: u32,
  is_trimmed: Bool,
  bytes: List<u8>,
  sections: List<(u8, List<u8>)>,
}

pub data Received { receipt: Receipt, deliveries: List<Delivery> }

fn Delivery.new(added_at: u32, record: Record) -> Delivery {
  claim result.added_at == added_at and result.is_trimmed == record.is_trimmed
  claim result.bytes == record.bytes and result.sections == unpacked(record.bytes)

  sections = record.sections().map(((tag, contents)) => (tag, copy contents))
  Delivery { added_at, is_trimmed: record.is_trimmed, bytes: copy record.bytes, sections }
}

pub spec fn Delivery.is_copy_of(self, offered: Offered) -> Bool {
  @added_at == offered.added_at
    and @is_trimmed == offered.is_trimmed
    and @bytes == offered.bytes
    and @sections == unpacked(@bytes)
}

// What any frame delivers, even a forged one.
pub fn receive_and_keep(edit receiver: Receiver, frame: [u8]) -> Received {
  // `deliver` is given just what the claims of `receive` say is offered.
  claim if succeeds { result.deliveries.size == receiver.offered().size }
  claim if succeeds {
    every i, got in result.deliveries { got.is_copy_of(receiver.offered()[i]) }
  }

  // The tick, the trimmed mark and the bytes that it's given match the checksum in the frame's
  // header, or before that header is due, in the notice that came with that tick.
  claim if succeeds {
    every got in result.deliveries {
      age = Int(frame.load_le32(0) -% got.added_at)
      sum = checksum_of(got.added_at, if got.is_trimmed { :trimmed } else { :whole }, got.bytes)
      if age == receiver.layout.delay {
        frame.le32(9) == sum
      } else {
        (old receiver).status_on(frame, age) is :awaited(notice) and notice.checksum == sum
      }
    }
  }

  var deliveries = List<Delivery>()
  receipt =
    receiver.receive(frame, (added_at, record) => deliveries.push(Delivery.new(added_at, record)))
  spec arrival = Arrival { before: old receiver, frame, held: receiver.held() }
  prove every offered in receiver.offered() { matches_its_checksum(offered, arrival) } by {
    offer_matches_its_checksum(arrival, offered)
  }

  Received { receipt, deliveries }
}

// Without repair, that's the bytes that its header points at, once, if they all arrived, match its
// checksum and are a series of sections, and its tick isn't withheld.
pub fn receive_without_repair(edit receiver: Receiver, frame: [u8]) -> Received {
  require receiver.layout.span == 0

  claim if succeeds and not (old receiver).withholds_at(frame.load_le32(0), receiver.layout.delay) {
    result.deliveries.size == Int(result.receipt.outcome is :delivered)
  }

  claim if succeeds
      and frame.size >= header_size
      and Header.read(frame, receiver.layout) is some(header) {
    entry = header.entry
    from = receiver.layout.max_back() - entry.back
    added_at = header.tick -% u32(receiver.layout.delay)
    if entry.kind is :idle {
      result.receipt.outcome is :idle
    } else if not receiver.held().has_all(from, entry.size) {
      result.receipt.outcome is :lost
    } else if checksum_of(added_at, entry.kind, receiver.held().bytes(from, entry.size))
        != entry.checksum {
      result.receipt.outcome is :garbled
    } else if not is_well_formed(receiver.held().bytes(from, entry.size)) {
      result.receipt.outcome is :garbled
    } else if (old receiver).withholds_at(header.tick, receiver.layout.delay) {
      result.deliveries.size == 0 and result.receipt.outcome is :delivered | :lost
    } else {
      result.deliveries is [got]
        and got.added_at == added_at
        and got.is_trimmed == (entry.kind is :trimmed)
        and got.bytes == receiver.held().bytes(from, entry.size)
        and got.sections == unpacked(got.bytes)
    }
  }

  receive_and_keep(edit receiver, frame)
}

// ## A `deliver` that can fail

pub data MissingTag {}

// `receive` can't make these claims itself, since they'd cover each user's `deliver`. This
// `deliver` can fail, so that `receive`'s own claims are proved for one that does.
pub fn receive_without_heap(edit receiver: Receiver, frame: [u8], tag: u8) -> Receipt {
  claim never allocates
  claim never panics
  claim terminates

  receiver.receive(frame, (_, record) => { _ = record.get(tag) else fail MissingTag {} })
}

// A `deliver` that fails isn't called again, and the caller gets its failure.
pub fn receive_and_reject(
  edit receiver: Receiver,
  frame: [u8],
  edit offered: List<u32>,
) -> Receipt {
  claim offered.size == old offered.size + Int(fails MissingTag(_))

  receiver.receive(frame, (added_at, _) => {
    offered.push(added_at)
    fail MissingTag {}
  })
}

// Takes in any frame, with a `deliver` that fails on each record that lacks the tag. Returns the
// ticks that `deliver` was given, or none if the frame was refused.
fn ticks_offered_by(edit receiver: Receiver, frame: [u8], tag: u8) -> List<u32>? {
  claim receiver.layout == (old receiver).layout
  claim if result is some(ticks) {
    ticks.size == receiver.offered().size
      and (every i, tick in ticks { tick == receiver.offered()[i].added_at })
      and closes_what_it_offers(old receiver, receiver, frame.load_le32(0))
  } else {
    every age: i128 {
      if is_closed(old receiver, age) { is_closed(receiver, age) }
    }
  }

  claim if result is some(ticks) {
    receiver.newest_tick() == frame.load_le32(0)
      and receiver.lead()
        == if ticks.size > 0 { 0 } else { (old receiver).lead_at(frame.load_le32(0)) }
  } else {
    receiver.newest_tick() == (old receiver).newest_tick()
      and receiver.lead() == (old receiver).lead()
  }

  claim if result is none {
    receiver.has_accepted_nothing_since(old receiver)
  } else {
    receiver.has_noted_tick(old receiver, frame.load_le32(0))
  }

  var ticks = List<u32>()
  _ = receiver.receive(frame, (added_at, record) => {
    ticks.push(added_at)
    _ = record.get(tag) else fail MissingTag {}
  }) catch failure {
    if failure is BadFrame(_) {
      // A frame that's refused offers nothing.
      prove ticks.size == 0
      return none
    }
  }

  // `deliver` was given just the ticks that the receiver noted, even if it failed.
  prove ticks.size == receiver.offered().size
  proof {
    arrival = Arrival { before: old receiver, frame, held: receiver.held() }
    down_to = if receiver.has_offered(arrival, 0) {
      0
    } else {
      receiver.offered().last()?.age else 0
    }

    offers_close_their_ticks(receiver, arrival, down_to)
  }

  ticks
}

// ## No record comes twice

// `deliver` was given `tick`. The other two don't wrap, and are on the lap that the receiver takes
// them for.
pub spec data Timing { tick: u32, added_at: Int, offered_at: Int }

// Whatever frames come, and whichever records `deliver` fails on, no tick's record is offered twice
// or after its header's tick.
pub fn timings_of_offers(layout: Layout, frames: [List<u8>], tag: u8) -> ProofOnly<List<Timing>> {
  claim every timing in result { timing.offered_at <= timing.added_at + layout.delay }
  claim every j, later in result {
    every i in 0..j { result[i].added_at != later.added_at }
  }

  // No frame can put a record much more than half a lap from the one before.
  claim are_chained(result, reach: (1 << 31) + layout.delay + frames.size)

  var receiver = Receiver.new(layout)
  spec var timings: List<Timing> = []
  spec var now = -1
  for done, frame in frames {
    invariant every timing in timings { (now - timing.added_at).abs() <= done * (1 << 32) }
    invariant are_chained(timings, reach: (1 << 31) + layout.delay + frames.size)
    invariant if receiver.newest_tick() is some(newest) {
      now.floor_mod(1 << 32) == newest
    } else {
      timings.size == 0
    }

    invariant if timings.last() is some(last) {
      0 <= now - receiver.lead() - last.added_at <= layout.delay + done
    }

    invariant every timing in timings {
      timing.offered_at <= timing.added_at + layout.delay
        and is_closed(receiver, now - timing.added_at)
    }

    spec before = receiver
    ticks = ticks_offered_by(edit receiver, frame, tag) else continue
    spec sent_at = frame.load_le32(0)
    spec now = if before.newest_tick() is none {
      Int(sent_at)
    } else {
      now + before.distance_to(sent_at)
    }

    spec timings += ticks.map(tick => Timing {
      tick,
      added_at: now - (sent_at -% tick),
      offered_at: now,
    })
  }

  proof_only(timings)
}

// A checksum covers its record's tick, so unless one matches that shouldn't, each record that's
// offered is at one of the `count` ticks that the sender used. Then none comes twice, whatever
// ticks the frames have. This doesn't rest on which lap the receiver takes a tick for.
pub fn no_record_comes_twice(
  layout: Layout,
  frames: [List<u8>],
  tag: u8,
  first_tick: u32,
  count: u32,
) -> ProofOnly<List<u32>> {
  proved require Int(count) + layout.delay + frames.size <= 1 << 31

  claim if every tick in result { tick -% first_tick < count } {
    every j, later in result {
      every i in 0..j { result[i] != later }
    }
  }

  timings = timings_of_offers(layout, frames, tag)

  // The sender's ticks are too few, and each record too near the last, to reach another lap.
  proof {
    if every timing in timings { timing.tick -% first_tick < count } {
      prove every i, timing in timings {
        timing.lap_start(first_tick) == timings[0].lap_start(first_tick)
      }
    }
  }

  proof_only(timings.map(timing => timing.tick))
}

// ## Stepping back

// A receiver, the ticks of all the frames that it has accepted, and whether the last was an old
// one.
pub spec data Reception { receiver: Receiver, accepted: List<u32>, has_stepped_back: Bool }

// Whatever frames come, a step back leaves no later tick looking like a repeat, unless a frame with
// that very tick was accepted.
pub fn reception_of(layout: Layout, frames: [List<u8>], tag: u8) -> ProofOnly<Reception> {
  proved require frames.size <= 1 << 30

  claim if result.has_stepped_back {
    every tick: u32 {
      if result.receiver.distance_to(tick) > 0 and result.receiver.is_repeat(tick) {
        result.accepted.has(tick)
      }
    }
  }

  var receiver = Receiver.new(layout)
  spec var accepted: List<u32> = []
  spec var has_stepped_back = false
  for done, frame in frames {
    invariant receiver.distance_from_origin().abs() <= done * (1 << 32)

    // The runs have no tick that wasn't accepted.
    invariant runs_are_among(receiver, accepted)
    invariant if has_stepped_back { receiver.has_only_runs_ahead() }

    spec before = receiver
    _ = ticks_offered_by(edit receiver, frame, tag) else continue
    spec tick = frame.load_le32(0)
    proof runs_stay_among(before, receiver, accepted, tick)
    spec accepted += [tick]
    spec has_stepped_back = before.step_to(tick) <= 0
  }

  proof if has_stepped_back { later_repeats_are_among(receiver, accepted) }
  proof_only(Reception { receiver, accepted, has_stepped_back })
}

// Whatever came before, the receiver catches up with a sound sender whose first six frames it
// doesn't take for repeats, and stays with it. Returns the refusals, which are of the first few
// frames.
pub fn refusals_of_sound_frames(
  edit receiver: Receiver,
  frames: [List<u8>],
  first_tick: u32,
  tag: u8,
) -> List<BadFrame> {
  proved require every n, frame in frames {
    is_sound(frame, receiver.layout) and frame.le32(0) == first_tick +% u32.wrap(n)
  }

  proved require every n in 0..6 { not receiver.is_repeat(first_tick +% u32(n)) }

  claim result.size <= (if result.has(:reused_tick) { 5 } else { 2 })

  var refusals = List<BadFrame>()
  for n, frame in frames {
    invariant refusals.size <= (if refusals.has(:reused_tick) { 5 } else { 2 })
    invariant refusals.size < n
      or every other in 0..6 { not receiver.is_repeat(first_tick +% u32(other)) }
    invariant if refusals.size < n {
      receiver.newest_tick() == first_tick +% u32.wrap(n - 1)
    } else if refusals.has(:reused_tick) {
      receiver.held().is_empty() and receiver.row_length_with(first_tick +% u32.wrap(n)) > n - 3
    } else {
      receiver.row_length_with(first_tick +% u32.wrap(n)) > n
    }

    _ = receiver.receive(frame, (_, record) => {
      _ = record.get(tag) else fail MissingTag {}
    }) catch failure {
      if failure is BadFrame(refusal) {
        // Once it has accepted one frame, it refuses no more.
        prove refusals.size == n
        refusals.push(refusal)
      }
    }
  }

  refusals
}

spec fn is_sound(frame: [u8], layout: Layout) -> Bool {
  frame.size == layout.frame_size()
    and Header.read(frame, layout) is not none
    and layout.notice_in(frame) is not none
}
