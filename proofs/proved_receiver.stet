part of proved_receiver

// ## What a frame delivers

spec fn matches_its_checksum(offered: Offered, arrival: Arrival) -> Bool {
  sum = checksum_of(
    offered.added_at,
    if offered.is_trimmed { :trimmed } else { :whole },
    offered.bytes,
  )
  arrival.frame.le32(0) is some(now)
    and now -% offered.added_at == offered.age
    and if offered.age == arrival.before.layout.delay {
      arrival.frame.le32(9) == sum
    } else {
      arrival.status(offered.age) is :awaited(notice) and notice.checksum == sum
    }
}

proof fn offer_matches_its_checksum(arrival: Arrival, offered: Offered) {
  require arrival.frame.size == arrival.before.layout.frame_size()
  require Header.read(arrival.frame, arrival.before.layout) is not none
  require 0 <= offered.age <= arrival.before.layout.delay, arrival.offer(offered.age) == offered

  claim matches_its_checksum(offered, arrival)

  prove Header.read(arrival.frame, arrival.before.layout) == arrival.header()
  prove if arrival.status(offered.age) is :awaited(notice) { notice.kind is not :idle }
}

// ## No record comes twice

// Whether the record of the tick with this age has been offered, has had its last chance or is
// withheld, in a way that a step back can't undo.
spec fn is_closed(receiver: Receiver, age: Int) -> Bool {
  opaque

  status = receiver.status(age)
  receiver.past().may_have_offered(age)
    and (age >= receiver.layout.delay
      or status is :offered(_)
      or (status is :blank and receiver.past().is_withheld(age)))
}

// A frame offers only ticks that were open, closes them, and opens none that was closed.
spec fn closes_what_it_offers(before: Receiver, after: Receiver, now: u32) -> Bool {
  ticks = before.distance_to(now)
  (every i, item in after.offered() {
    now -% item.added_at == item.age
      and item.age <= before.layout.delay
      and is_closed(after, item.age)
      and not is_closed(before, item.age - ticks)
      and every earlier in 0..i { after.offered()[earlier].age > item.age }
  })
    and every age: i128 {
      if is_closed(before, age - ticks) { is_closed(after, age) }
    }
}

// A tick keeps its status, unless the receiver has gone back. Then none that's withheld is awaited.
proof fn status_after_move(arrival: Arrival, age: Int) {
  require arrival.frame.size == arrival.before.layout.frame_size()

  spec before = arrival.before
  spec now = arrival.frame.load_le32(0)
  spec step = before.step_to(now)

  claim if step > 0 and before.distance_to(now) == step and age != 0 {
    arrival.status(age) == before.status(age - step)
  } else if age <= before.layout.delay and before.withholds_at(now, age) {
    arrival.status(age) is not :awaited(_)
  }
}

proof fn offers_close_their_ticks(receiver: Receiver, arrival: Arrival, down_to: Int) {
  require receiver.layout == arrival.before.layout,
    arrival.frame.size == receiver.layout.frame_size()
  require Header.read(arrival.frame, receiver.layout) is not none
  require down_to >= 0, receiver.has_offered(arrival, down_to)
  require receiver.has_noted_offers(arrival.before, arrival.frame)

  spec now = arrival.frame.load_le32(0)

  claim closes_what_it_offers(arrival.before, receiver, now)

  step = arrival.before.step_to(now)
  ticks = arrival.before.distance_to(now)
  prove arrival.header().tick == now
  prove every age: i128 {
    if is_closed(arrival.before, age - ticks) { is_closed(receiver, age) }
  } by {
    prove receiver.past().may_have_offered(age)
      or not arrival.before.past().may_have_offered(age - ticks)
    prove receiver.past().is_withheld(age) or not arrival.before.withholds_at(now, age)
    status_after_move(arrival, age)
  }

  prove every item in receiver.offered() {
    now -% item.added_at == item.age
      and is_closed(receiver, item.age)
      and not is_closed(arrival.before, item.age - ticks)
  } by {
    status_after_move(arrival, item.age)
  }
}

// Whether each one's two ticks of adding agree, and are within reach of the last one's.
spec fn are_chained(timings: [Timing], reach: Int) -> Bool {
  (every timing in timings { timing.added_at.floor_mod(1 << 32) == timing.tick })
    and every i in 1..timings.size {
      (timings[i].added_at - timings[i - 1].added_at).abs() <= reach
    }
}

spec fn Timing.lap_start(self, first_tick: u32) -> Int { @added_at - Int(@tick -% first_tick) }

// ## Stepping back

spec fn runs_are_among(receiver: Receiver, accepted: [u32]) -> Bool {
  every age: u32 {
    if receiver.has_run_at(age) {
      receiver.newest_tick() is some(newest) and accepted.has(newest -% age)
    }
  }
}

proof fn runs_stay_among(before: Receiver, after: Receiver, accepted: [u32], tick: u32) {
  require runs_are_among(before, accepted), after.newest_tick() == tick
  require after.has_noted_tick(before, tick)

  claim runs_are_among(after, accepted + [tick])
}

proof fn later_repeats_are_among(receiver: Receiver, accepted: [u32]) {
  require runs_are_among(receiver, accepted), receiver.has_only_runs_ahead()

  claim every tick: u32 {
    if receiver.distance_to(tick) > 0 and receiver.is_repeat(tick) { accepted.has(tick) }
  } by {
    if receiver.distance_to(tick) > 0 and receiver.is_repeat(tick) {
      ahead = u32(receiver.distance_to(tick))
      history.later_repeat_is_in_a_run(receiver.past(), ahead)
    }
  }
}
