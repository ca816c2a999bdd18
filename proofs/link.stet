part of link

// What the packer holds at the start of tick n.
spec fn Run.packer_is_at(self, packer: Packer, n: Int) -> Bool {
  n >= 0
    and packer.layout == @layout
    and packer.now == (@first_tick + n) % (1 << 32)
    and packer.waiting() == @stream(n)[n * @layout.body_size..]
    and packer.entry_due(@layout.delay).kind is :idle
    and (every at, byte in packer.partial_parity() { byte == @diagonal(n - 1, at) })
    and every ticks in 0..@layout.delay {
      @points_at(packer.entry_due(ticks), n - @layout.delay + ticks)
    }
}

// What the ring holds after frame n.
spec fn Run.ring_is_at(self, held: Held, n: Int) -> Bool {
  opaque

  claim if result { held.layout == @layout }

  held.layout == @layout and @has_bodies(held, n) and every age in 0..=@layout.delay {
    every offset in 0..@layout.body_size { held.cell(age, offset) == @cell_by(n - age, offset, n) }
  }
}

spec fn Run.has_bodies(self, held: Held, n: Int) -> Bool {
  every age in 0..=@layout.delay {
    if @has_arrived(n - age) { held.body(age) == @body(n - age) } else { held.body(age) is none }
  }
}

spec fn Run.cell_by(self, frame: Int, offset: Int, n: Int) -> u8? {
  if @has_cell(frame, offset, n) { @cell(frame, offset) } else { none }
}

// What the receiver knows of a tick after frame n.
spec fn Run.is_status_of(self, status: Status, tick: Int, n: Int) -> Bool {
  opaque

  if @layout.span == 0 or not @has_arrived(tick) or @sections(tick) is none {
    return status is :blank
  }

  match status {
    :offered(notice) => @points_at(notice, tick) and tick <= n and @has_bytes(tick, n)
    :awaited(notice) => @points_at(notice, tick) and not (tick <= n and @has_bytes(tick, n))
    :blank => not @has_bytes(tick, tick + @layout.delay)
  }
}

// Whether it would take any frame that has arrived for a repeat, while that still looks old.
spec fn Run.knows_arrivals(self, receiver: Receiver, newest: Int) -> Bool {
  opaque

  every age in 0..=1 << 31 {
    if @has_arrived(newest - age) { receiver.past().stays_a_repeat(age) }
  }
}

// What the receiver holds before frame n.
spec fn Run.receiver_is_at(self, receiver: Receiver, n: Int) -> Bool {
  if n < 0 or receiver.layout != @layout or not receiver.withholds_nothing() { return false }
  if not (0 <= receiver.lead() <= @lost_since_offer(n) - (@gap(n) else 0)) { return false }
  gap = @gap(n)
    else return receiver.newest_tick() is none and every age: Int { receiver.status(age) is :blank }

  newest = n - gap - 1
  newest >= 0
    and receiver.newest_tick() is some(tick)
    and tick == (@first_tick + newest) % (1 << 32)
    and @ring_is_at(receiver.held(), newest)
    and @knows_arrivals(receiver, newest)
    and every age in 0..@layout.delay { @is_status_of(receiver.status(age), newest - age, newest) }
}

// What it holds once frame n is taken in, and before anything is offered.
spec fn Run.is_arrival_of(self, arrival: Arrival, n: Int) -> Bool {
  @has_arrived(n)
    and arrival.before.layout == @layout
    and not arrival.before.withholds_at(arrival.header().tick, @layout.delay)
    and arrival.header().tick == (@first_tick + n) % (1 << 32)
    and @points_at(arrival.header().entry, n - @layout.delay)
    and @ring_is_at(arrival.held, n)
    and every age in 0..=@layout.delay { @is_status_of(arrival.status(age), n - age, n - 1) }
}

// ## The stream

proof fn stream_only_grows(run: Run, earlier: Int, later: Int) {
  require 0 <= earlier <= later
  decreases later

  claim run.stream(earlier).is_prefix_of(run.stream(later))

  if earlier < later { stream_only_grows(run, earlier, later - 1) }
}

proof fn record_is_in_its_window(run: Run, tick: Int) {
  require tick >= 0
  decreases tick

  claim run.room(tick) >= run.layout.body_size and run.bytes(tick).size <= run.room(tick)

  if tick > 0 { record_is_in_its_window(run, tick - 1) }
  if run.sections(tick) is not none and run.ticks[tick].offer is some(offer) {
    fit.kept_sections_fit(offer, run.room(tick))
  }
}

proof fn byte_is_in_its_window(run: Run, tick: Int, at: Int) {
  require tick >= 0, run.start(tick) <= at < run.start(tick) + run.bytes(tick).size

  claim tick <= at / run.layout.body_size <= tick + run.layout.delay

  record_is_in_its_window(run, tick)
}

// ## When a record's bytes are there

proof fn bytes_stay(run: Run, tick: Int, n: Int, later: Int) {
  require n <= later

  claim if run.has_bytes(tick, n) { run.has_bytes(tick, later) }
}

proof fn lost_frames_bring_nothing(run: Run, tick: Int, n: Int, later: Int) {
  require n <= later, every lost in n + 1..=later { not run.has_arrived(lost) }

  claim run.has_bytes(tick, later) == run.has_bytes(tick, n)
}

// No frame brings anything more than `span` ticks after the record's last byte.
proof fn late_frames_bring_nothing(run: Run, entry: Entry, tick: Int, n: Int, later: Int) {
  require run.sections(tick) is not none, run.points_at(entry, tick), run.layout.span > 0
  require n >= tick + entry.due_age(run.layout) + run.layout.span

  claim if run.has_bytes(tick, later) { run.has_bytes(tick, n) }

  prove every at in run.start(tick)..run.start(tick) + run.bytes(tick).size {
    if run.has_byte(at, later) { run.has_byte(at, n) }
  } by {
    prove at / run.layout.body_size <= tick + entry.due_age(run.layout)
  }
}

proof fn whole_record_is_offered(run: Run, tick: Int, last: Int) {
  require last <= tick + run.layout.delay, run.is_whole(tick, last)
  decreases last - tick

  claim any n in tick..=last { run.has_arrived(n) and run.is_offered_by(tick, n) }

  if run.is_whole(tick, last - 1) {
    whole_record_is_offered(run, tick, last - 1)
  } else {
    if not run.has_arrived(last) { lost_frames_bring_nothing(run, tick, last - 1, last) }
  }
}

// ## The ring

// XORing the pieces that arrived out of the parity leaves the one that didn't.
proof fn parity_leaves_piece(run: Run, held: Held, n: Int, missing: Int, age: Int, i: Int) {
  require held.layout == run.layout, run.has_bodies(held, n), held.lacks_only(missing)
  require 1 <= age <= run.layout.span + 1, 0 <= i < run.layout.piece_size
  decreases run.layout.span + 1 - age

  spec offset = (age - 1) * run.layout.piece_size + i
  spec lost = run.cell(n - missing, (missing - 1) * run.layout.piece_size + i)

  claim run.diagonal(n - age, offset) ^ held.diagonal(age, offset)
    == if age <= missing { lost } else { 0 }

  if age > run.layout.span { return }
  parity_leaves_piece(run, held, n, missing, age + 1, i)
  prove 0 <= offset < run.layout.body_size
  byte = run.cell(n - age, offset)
  sent = run.diagonal(n - age - 1, offset + run.layout.piece_size)
  kept = held.diagonal(age + 1, offset + run.layout.piece_size)
  prove run.diagonal(n - age, offset) == byte ^ sent
  prove held.diagonal(age, offset) == if age == missing { kept } else { byte ^ kept }
  ring.xor_regroups(byte, sent, kept)
}

proof fn parity_rebuilds_cell(run: Run, held: Held, n: Int, parity: [u8], age: Int, offset: Int) {
  require held.layout == run.layout, run.has_bodies(held, n), run.has_parity(n, parity)
  require run.has_arrived(n), 1 <= age <= run.layout.delay, 0 <= offset < run.layout.body_size

  claim run.cell_by(n - age, offset, n)
    == (held.rebuilt_from(parity, age, offset) else run.cell_by(n - age, offset, n - 1))

  if run.layout.span == 0 { return }
  i = offset - (age - 1) * run.layout.piece_size
  prove (offset / run.layout.piece_size + 1 == age) == (0 <= i < parity.size)
  if not (0 <= i < parity.size) { return }

  prove held.lacks_only(age) == (not run.has_arrived(n - age) and run.can_rebuild(n, n - age))
  if held.lacks_only(age) { parity_leaves_piece(run, held, n, age, 1, i) }
}

proof fn cell_carries_on(run: Run, before: Receiver, n: Int, age: Int, offset: Int) {
  require run.receiver_is_at(before, n),
    1 <= age <= run.layout.delay,
    0 <= offset < run.layout.body_size

  claim before.held().cell(age - (run.gap(n) else 0) - 1, offset)
    == run.cell_by(n - age, offset, n - 1)

  newest = n - (run.gap(n) else n) - 1
  prove run.has_cell(n - age, offset, n - 1)
    == (newest >= 0 and n - age <= newest and run.has_cell(n - age, offset, newest))
}

proof fn ring_moves_on(run: Run, before: Receiver, held: Held, n: Int, parity: [u8]) {
  require run.receiver_is_at(before, n), run.has_arrived(n), run.has_parity(n, parity)
  require held.follows(before.held(), (run.gap(n) else 0) + 1, run.body(n), parity)

  claim run.ring_is_at(held, n)

  prove held.layout == run.layout and run.has_bodies(held, n)
  prove every age in 0..=run.layout.delay {
    every offset in 0..run.layout.body_size {
      held.cell(age, offset) == run.cell_by(n - age, offset, n)
    }
  } by {
    if age > 0 {
      cell_carries_on(run, before, n, age, offset)
      parity_rebuilds_cell(run, held, n, parity, age, offset)
    }
  }
}

proof fn ring_has_byte(run: Run, held: Held, n: Int, at: Int) {
  spec base = (n - run.layout.delay) * run.layout.body_size

  require n >= 0, at >= max(base, 0), run.ring_is_at(held, n)

  claim (held.byte(at - base) is not none) == run.has_byte(at, n)
  claim if run.has_byte(at, n) { held.byte(at - base) == run.stream(n + 1).get(at) }

  body_size = run.layout.body_size
  frame = at / body_size
  prove (at - base) / body_size == frame - (n - run.layout.delay)
  prove (at - base) % body_size == at % body_size
  if frame <= n {
    stream_only_grows(run, frame + 1, n + 1)
    prove held.cell(n - frame, at % body_size) == run.cell_by(frame, at % body_size, n)
  }
}

proof fn ring_has_record(run: Run, held: Held, n: Int, sought: Sought) {
  spec tick = n - sought.age

  require 0 <= sought.age <= run.layout.delay, run.ring_is_at(held, n)
  require run.sections(tick) is not none, run.points_at(sought.entry, tick)

  claim if run.has_bytes(tick, n) {
    sought.bytes_in(held) == run.bytes(tick)
  } else {
    sought.bytes_in(held) is none
  }

  base = (n - run.layout.delay) * run.layout.body_size
  from = run.start(tick) - base
  bytes = run.bytes(tick)
  stream_only_grows(run, tick + 1, n + 1)
  if run.has_bytes(tick, n) {
    prove every at in from..from + bytes.size { held.byte(at) == bytes[at - from] } by {
      ring_has_byte(run, held, n, base + at)
    }
  }

  if held.has_all(from, bytes.size) {
    prove every at in run.start(tick)..run.start(tick) + bytes.size { run.has_byte(at, n) } by {
      ring_has_byte(run, held, n, at)
    }
  }
}

// ## What's offered

spec fn matches_its_checksum(offered: Offered, arrival: Arrival) -> Bool {
  sum = checksum_of(
    offered.added_at,
    if offered.is_trimmed { :trimmed } else { :whole },
    offered.bytes,
  )
  arrival.frame.le32(0) is some(now)
    and now -% offered.added_at == offered.age
    and if offered.age == arrival.before.layout.delay {
      arrival.frame.le32(9) == sum
    } else {
      arrival.status(offered.age) is :awaited(notice) and notice.checksum == sum
    }
}

proof fn offer_matches_its_checksum(arrival: Arrival, offered: Offered) {
  require arrival.frame.size == arrival.before.layout.frame_size()
  require Header.read(arrival.frame, arrival.before.layout) is not none
  require 0 <= offered.age <= arrival.before.layout.delay, arrival.offer(offered.age) == offered

  claim matches_its_checksum(offered, arrival)

  prove Header.read(arrival.frame, arrival.before.layout) == arrival.header()
  prove if arrival.status(offered.age) is :awaited(notice) { notice.kind is not :idle }
}

proof fn status_carries_on(run: Run, before: Receiver, n: Int, age: Int) {
  require run.receiver_is_at(before, n), 1 <= age <= run.layout.delay

  claim run.is_status_of(before.status(age - (run.gap(n) else 0) - 1), n - age, n - 1)

  lost_frames_bring_nothing(run, n - age, n - (run.gap(n) else n) - 1, n - 1)
}

proof fn frame_arrives(run: Run, arrival: Arrival, n: Int) {
  spec before = arrival.before
  spec gap = run.gap(n) else 0

  require run.receiver_is_at(before, n), run.has_frame(n, arrival.frame), run.has_arrived(n)
  require before.gap_before(arrival.frame.load_le32(0)) == gap,
    run.lost_since_offer(n) < 0x7fff_ffff
  require arrival.held.follows(
    before.held(),
    gap + 1,
    run.body(n),
    run.layout.parity_in(arrival.frame),
  )

  claim run.is_arrival_of(arrival, n)

  ring_moves_on(run, before, arrival.held, n, run.layout.parity_in(arrival.frame))
  prove every age in 0..=run.layout.delay {
    run.is_status_of(arrival.status(age), n - age, n - 1)
  } by {
    if age > 0 { status_carries_on(run, before, n, age) }
  }
}

spec fn Run.is_offer_of(self, offered: Offered, tick: Int, n: Int) -> Bool {
  offered.age == n - tick
    and offered.added_at == (@first_tick + tick) % (1 << 32)
    and @tick_of(offered.added_at, n) == tick
    and offered.is_trimmed == @is_trimmed(tick)
    and offered.bytes == @bytes(tick)
}

// A record of this run is whole as soon as its bytes are there.
proof fn record_is_found(run: Run, held: Held, n: Int, sought: Sought) {
  spec tick = n - sought.age

  require 0 <= sought.age <= run.layout.delay, run.ring_is_at(held, n)
  require run.sections(tick) is not none, run.points_at(sought.entry, tick)
  require sought.now == (run.first_tick + n) % (1 << 32)

  claim sought.outcome_in(held) == if run.has_bytes(tick, n) { :delivered } else { :lost }
  claim if sought.whole_in(held) is some(offered) { run.is_offer_of(offered, tick, n) }

  ring_has_record(run, held, n, sought)
  reads_back(run.sections(tick) else [])
}

proof fn offer_is_right(run: Run, arrival: Arrival, n: Int, age: Int) {
  require run.is_arrival_of(arrival, n), 0 <= age <= run.layout.delay

  claim (arrival.offer(age) is not none) == run.is_offered_by(n - age, n)
  claim if arrival.offer(age) is some(offered) { run.is_offer_of(offered, n - age, n) }

  tick = n - age
  now = arrival.header().tick
  prove run.is_status_of(arrival.status(age), tick, n - 1)
  bytes_stay(run, tick, n, tick + run.layout.delay)
  if run.sections(tick) is none { return }
  if age == run.layout.delay {
    record_is_found(run, arrival.held, n, Sought { entry: arrival.header().entry, age, now })
  } else {
    if arrival.status(age) is :awaited(entry) {
      record_is_found(run, arrival.held, n, Sought { entry, age, now })
    }
  }
}

proof fn outcome_is_right(run: Run, arrival: Arrival, n: Int) {
  require run.is_arrival_of(arrival, n)

  claim arrival.outcome() == run.outcome(n)

  age = run.layout.delay
  header = arrival.header()
  prove run.is_status_of(arrival.status(age), n - age, n - 1)
  bytes_stay(run, n - age, n - 1, n)
  if run.sections(n - age) is not none {
    record_is_found(run, arrival.held, n, Sought { entry: header.entry, age, now: header.tick })
  }
}

proof fn status_is_settled(run: Run, arrival: Arrival, n: Int, age: Int) {
  spec now = arrival.header().tick

  require run.is_arrival_of(arrival, n), 0 <= age < run.layout.delay

  claim run.is_status_of(settled(arrival.status(age), age, now, arrival.held), n - age, n)

  prove run.is_status_of(arrival.status(age), n - age, n - 1)
  if arrival.status(age) is :awaited(entry) {
    record_is_found(run, arrival.held, n, Sought { entry, age, now })
    if age >= entry.due_age(run.layout) + run.layout.span {
      late_frames_bring_nothing(run, entry, n - age, n, n - age + run.layout.delay)
    }
  }
}

proof fn arrival_is_noted(run: Run, before: Receiver, after: Receiver, n: Int) {
  spec step = (run.gap(n) else 0) + 1

  require run.receiver_is_at(before, n), run.lost_since_offer(n) < 0x7fff_ffff
  require after.past().has_noted_frame(before.past(), step)

  claim run.knows_arrivals(after, n)
}

proof fn receiver_moves_on(run: Run, arrival: Arrival, n: Int, receiver: Receiver) {
  require run.is_arrival_of(arrival, n), receiver.has_offered(arrival, down_to: 0)
  require receiver.held() == arrival.held, receiver.newest_tick() == arrival.header().tick
  require receiver.withholds_nothing(), run.knows_arrivals(receiver, n)
  require 0
    <= receiver.lead()
    <= if receiver.offered().size > 0 { 0 } else { run.lost_since_offer(n) }

  claim run.receiver_is_at(receiver, n + 1)

  prove every age in 0..run.layout.delay { run.is_status_of(receiver.status(age), n - age, n) } by {
    status_is_settled(run, arrival, n, age)
  }

  prove every tick in n - run.layout.delay..=n {
    if run.is_offered_by(tick, n) { receiver.offered().size > 0 }
  } by {
    offer_is_right(run, arrival, n, n - tick)
  }
}

proof fn copy_is_record(run: Run, got: Delivery, offered: Offered, tick: Int, n: Int) {
  require run.sections(tick) is not none, run.is_offer_of(offered, tick, n), got.is_copy_of(offered)

  claim run.is_record_of(got, tick)

  record_is_in_its_window(run, tick)
  reads_back(run.sections(tick) else [])
}

proof fn deliveries_are_right(
  run: Run,
  arrival: Arrival,
  n: Int,
  receiver: Receiver,
  deliveries: [Delivery],
) {
  spec offered = receiver.offered()

  require run.is_arrival_of(arrival, n),
    receiver.layout == run.layout,
    receiver.has_offered(arrival, down_to: 0)
  require deliveries.size == offered.size, every i, got in deliveries { got.is_copy_of(offered[i]) }

  claim run.are_deliveries_of(deliveries, n)

  prove every i, got in deliveries {
    tick = n - offered[i].age
    run.tick_of(got.added_at, n) == tick
      and run.is_offered_by(tick, n)
      and run.is_record_of(got, tick)
  } by {
    offer_is_right(run, arrival, n, offered[i].age)
    copy_is_record(run, got, offered[i], n - offered[i].age, n)
  }

  prove every tick in n - run.layout.delay..=n {
    if run.is_offered_by(tick, n) {
      any got in deliveries { run.tick_of(got.added_at, n) == tick }
    }
  } by {
    offer_is_right(run, arrival, n, n - tick)
  }
}

proof fn answer_without_repair(run: Run, n: Int, received: Received) {
  require run.layout.span == 0, run.has_arrived(n), run.are_deliveries_of(received.deliveries, n)
  require received.receipt.missed_frames == (run.gap(n) else 0),
    received.receipt.outcome == run.outcome(n)

  claim run.is_due(n, received)

  tick = n - run.layout.delay
  prove every got in received.deliveries { run.tick_of(got.added_at, n) == tick }
  if received.deliveries.size > 1 {
    prove run.tick_of(received.deliveries[0].added_at, n)
      < run.tick_of(received.deliveries[1].added_at, n)
  }

  if received.deliveries is [got] {
    prove run.is_offered_by(tick, n) and run.is_record_of(got, tick)
  }

  if run.sections(tick) is none { return }
  prove every at in run.start(tick)..run.start(tick) + run.bytes(tick).size {
    run.has_byte(at, n) == run.has_arrived(at / run.layout.body_size)
  } by {
    byte_is_in_its_window(run, tick, at)
  }
}
