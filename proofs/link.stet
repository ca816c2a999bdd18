part of link

// What the packer holds at the start of tick n.
spec fn Link.packer_is_at(self, packer: Packer, n: Int) -> Bool {
  n >= 0
    and packer.layout == @layout
    and packer.now == (@first_tick + n) % (1 << 32)
    and packer.waiting() == @stream(n)[n * @layout.body_size..]
    and packer.entry_due(@layout.delay).kind is :idle
    and (every at, byte in packer.partial_parity() { byte == @diagonal(n - 1, at) })
    and every ticks in 0..@layout.delay {
      @points_at(packer.entry_due(ticks), n - @layout.delay + ticks)
    }
}

// What the ring holds after frame n.
spec fn Link.ring_is_at(self, held: Held, n: Int) -> Bool {
  opaque

  claim if result { held.layout == @layout }

  held.layout == @layout and @has_bodies(held, n) and every age in 0..=@layout.delay {
    every offset in 0..@layout.body_size { held.cell(age, offset) == @cell_by(n - age, offset, n) }
  }
}

spec fn Link.has_bodies(self, held: Held, n: Int) -> Bool {
  every age in 0..=@layout.delay {
    if @has_arrived(n - age) { held.body(age) == @body(n - age) } else { held.body(age) is none }
  }
}

spec fn Link.cell_by(self, frame: Int, offset: Int, n: Int) -> u8? {
  if @has_cell(frame, offset, n) { @cell(frame, offset) } else { none }
}

// What the receiver knows of a tick after frame n.
spec fn Link.is_status_of(self, status: Status, tick: Int, n: Int) -> Bool {
  opaque

  if @layout.span == 0 or not @has_arrived(tick) or @sections(tick) is none {
    return status is :blank
  }

  match status {
    :offered(notice) => @points_at(notice, tick) and tick <= n and @has_bytes(tick, n)
    :awaited(notice) => @points_at(notice, tick) and not (tick <= n and @has_bytes(tick, n))
    :blank => not @has_bytes(tick, tick + @layout.delay)
  }
}

// Whether it would take any frame that has arrived for a repeat, while that still looks old.
spec fn Link.knows_arrivals(self, receiver: Receiver, newest: Int) -> Bool {
  opaque

  every age in 0..=1 << 31 {
    if @has_arrived(newest - age) { receiver.past().stays_a_repeat(age) }
  }
}

// What the receiver holds before frame n.
spec fn Link.receiver_is_at(self, receiver: Receiver, n: Int) -> Bool {
  if n < 0 or receiver.layout != @layout or not receiver.withholds_nothing() { return false }
  if not (0 <= receiver.lead() <= @lost_since_offer(n) - (@gap(n) else 0)) { return false }
  gap = @gap(n)
    else return receiver.newest_tick() is none and every age: Int { receiver.status(age) is :blank }

  newest = n - gap - 1
  newest >= 0
    and receiver.newest_tick() is some(tick)
    and tick == (@first_tick + newest) % (1 << 32)
    and @ring_is_at(receiver.held(), newest)
    and @knows_arrivals(receiver, newest)
    and every age in 0..@layout.delay { @is_status_of(receiver.status(age), newest - age, newest) }
}

// What it holds once frame n is taken in, and before anything is offered.
spec fn Link.is_arrival_of(self, arrival: Arrival, n: Int) -> Bool {
  @has_arrived(n)
    and arrival.before.layout == @layout
    and not arrival.before.withholds_at(arrival.header().tick, @layout.delay)
    and arrival.header().tick == (@first_tick + n) % (1 << 32)
    and @points_at(arrival.header().entry, n - @layout.delay)
    and @ring_is_at(arrival.held, n)
    and every age in 0..=@layout.delay { @is_status_of(arrival.status(age), n - age, n - 1) }
}

// ## The stream

proof fn stream_only_grows(link: Link, earlier: Int, later: Int) {
  require 0 <= earlier <= later
  decreases later

  claim link.stream(earlier).is_prefix_of(link.stream(later))

  if earlier < later { stream_only_grows(link, earlier, later - 1) }
}

proof fn record_is_in_its_window(link: Link, tick: Int) {
  require tick >= 0
  decreases tick

  claim link.room(tick) >= link.layout.body_size and link.bytes(tick).size <= link.room(tick)

  if tick > 0 { record_is_in_its_window(link, tick - 1) }
  if link.sections(tick) is not none and link.ticks[tick].input is some(input) {
    fit.kept_sections_fit(input, link.room(tick))
  }
}

proof fn byte_is_in_its_window(link: Link, tick: Int, at: Int) {
  require tick >= 0, link.start(tick) <= at < link.start(tick) + link.bytes(tick).size

  claim tick <= at / link.layout.body_size <= tick + link.layout.delay

  record_is_in_its_window(link, tick)
}

// ## When a record's bytes are there

proof fn bytes_stay(link: Link, tick: Int, n: Int, later: Int) {
  require n <= later

  claim if link.has_bytes(tick, n) { link.has_bytes(tick, later) }
}

proof fn lost_frames_bring_nothing(link: Link, tick: Int, n: Int, later: Int) {
  require n <= later, every lost in n + 1..=later { not link.has_arrived(lost) }

  claim link.has_bytes(tick, later) == link.has_bytes(tick, n)
}

// No frame brings anything more than `span` ticks after the record's last byte.
proof fn late_frames_bring_nothing(link: Link, entry: Entry, tick: Int, n: Int, later: Int) {
  require link.sections(tick) is not none, link.points_at(entry, tick), link.layout.span > 0
  require n >= tick + entry.due_age(link.layout) + link.layout.span

  claim if link.has_bytes(tick, later) { link.has_bytes(tick, n) }

  prove every at in link.start(tick)..link.start(tick) + link.bytes(tick).size {
    if link.has_byte(at, later) { link.has_byte(at, n) }
  } by {
    prove at / link.layout.body_size <= tick + entry.due_age(link.layout)
  }
}

proof fn whole_record_is_offered(link: Link, tick: Int, last: Int) {
  require last <= tick + link.layout.delay, link.is_whole(tick, last)
  decreases last - tick

  claim any n in tick..=last { link.has_arrived(n) and link.is_offered_by(tick, n) }

  if link.is_whole(tick, last - 1) {
    whole_record_is_offered(link, tick, last - 1)
  } else {
    if not link.has_arrived(last) { lost_frames_bring_nothing(link, tick, last - 1, last) }
  }
}

// ## The ring

// XORing the pieces that arrived out of the parity leaves the one that didn't.
proof fn parity_leaves_piece(link: Link, held: Held, n: Int, missing: Int, age: Int, i: Int) {
  require held.layout == link.layout, link.has_bodies(held, n), held.lacks_only(missing)
  require 1 <= age <= link.layout.span + 1, 0 <= i < link.layout.piece_size
  decreases link.layout.span + 1 - age

  spec offset = (age - 1) * link.layout.piece_size + i
  spec lost = link.cell(n - missing, (missing - 1) * link.layout.piece_size + i)

  claim link.diagonal(n - age, offset) ^ held.diagonal(age, offset)
    == if age <= missing { lost } else { 0 }

  if age > link.layout.span { return }
  parity_leaves_piece(link, held, n, missing, age + 1, i)
  prove 0 <= offset < link.layout.body_size
  byte = link.cell(n - age, offset)
  sent = link.diagonal(n - age - 1, offset + link.layout.piece_size)
  kept = held.diagonal(age + 1, offset + link.layout.piece_size)
  prove link.diagonal(n - age, offset) == byte ^ sent
  prove held.diagonal(age, offset) == if age == missing { kept } else { byte ^ kept }
  ring.xor_regroups(byte, sent, kept)
}

proof fn parity_rebuilds_cell(link: Link, held: Held, n: Int, parity: [u8], age: Int, offset: Int) {
  require held.layout == link.layout, link.has_bodies(held, n), link.has_parity(n, parity)
  require link.has_arrived(n), 1 <= age <= link.layout.delay, 0 <= offset < link.layout.body_size

  claim link.cell_by(n - age, offset, n)
    == (held.rebuilt_from(parity, age, offset) else link.cell_by(n - age, offset, n - 1))

  if link.layout.span == 0 { return }
  i = offset - (age - 1) * link.layout.piece_size
  prove (offset / link.layout.piece_size + 1 == age) == (0 <= i < parity.size)
  if not (0 <= i < parity.size) { return }

  prove held.lacks_only(age) == (not link.has_arrived(n - age) and link.can_rebuild(n, n - age))
  if held.lacks_only(age) { parity_leaves_piece(link, held, n, age, 1, i) }
}

proof fn cell_carries_on(link: Link, before: Receiver, n: Int, age: Int, offset: Int) {
  require link.receiver_is_at(before, n),
    1 <= age <= link.layout.delay,
    0 <= offset < link.layout.body_size

  claim before.held().cell(age - (link.gap(n) else 0) - 1, offset)
    == link.cell_by(n - age, offset, n - 1)

  newest = n - (link.gap(n) else n) - 1
  prove link.has_cell(n - age, offset, n - 1)
    == (newest >= 0 and n - age <= newest and link.has_cell(n - age, offset, newest))
}

proof fn ring_moves_on(link: Link, before: Receiver, held: Held, n: Int, parity: [u8]) {
  require link.receiver_is_at(before, n), link.has_arrived(n), link.has_parity(n, parity)
  require held.follows(before.held(), (link.gap(n) else 0) + 1, link.body(n), parity)

  claim link.ring_is_at(held, n)

  prove held.layout == link.layout and link.has_bodies(held, n)
  prove every age in 0..=link.layout.delay {
    every offset in 0..link.layout.body_size {
      held.cell(age, offset) == link.cell_by(n - age, offset, n)
    }
  } by {
    if age > 0 {
      cell_carries_on(link, before, n, age, offset)
      parity_rebuilds_cell(link, held, n, parity, age, offset)
    }
  }
}

proof fn ring_has_byte(link: Link, held: Held, n: Int, at: Int) {
  spec base = (n - link.layout.delay) * link.layout.body_size

  require n >= 0, at >= max(base, 0), link.ring_is_at(held, n)

  claim (held.byte(at - base) is not none) == link.has_byte(at, n)
  claim if link.has_byte(at, n) { held.byte(at - base) == link.stream(n + 1).get(at) }

  body_size = link.layout.body_size
  frame = at / body_size
  prove (at - base) / body_size == frame - (n - link.layout.delay)
  prove (at - base) % body_size == at % body_size
  if frame <= n {
    stream_only_grows(link, frame + 1, n + 1)
    prove held.cell(n - frame, at % body_size) == link.cell_by(frame, at % body_size, n)
  }
}

proof fn ring_has_record(link: Link, held: Held, n: Int, sought: Sought) {
  spec tick = n - sought.age

  require 0 <= sought.age <= link.layout.delay, link.ring_is_at(held, n)
  require link.sections(tick) is not none, link.points_at(sought.entry, tick)

  claim if link.has_bytes(tick, n) {
    sought.bytes_in(held) == link.bytes(tick)
  } else {
    sought.bytes_in(held) is none
  }

  base = (n - link.layout.delay) * link.layout.body_size
  from = link.start(tick) - base
  bytes = link.bytes(tick)
  stream_only_grows(link, tick + 1, n + 1)
  if link.has_bytes(tick, n) {
    prove every at in from..from + bytes.size { held.byte(at) == bytes[at - from] } by {
      ring_has_byte(link, held, n, base + at)
    }
  }

  if held.has_all(from, bytes.size) {
    prove every at in link.start(tick)..link.start(tick) + bytes.size { link.has_byte(at, n) } by {
      ring_has_byte(link, held, n, at)
    }
  }
}

// ## What's offered

proof fn status_carries_on(link: Link, before: Receiver, n: Int, age: Int) {
  require link.receiver_is_at(before, n), 1 <= age <= link.layout.delay

  claim link.is_status_of(before.status(age - (link.gap(n) else 0) - 1), n - age, n - 1)

  lost_frames_bring_nothing(link, n - age, n - (link.gap(n) else n) - 1, n - 1)
}

proof fn frame_arrives(link: Link, arrival: Arrival, n: Int) {
  spec before = arrival.before
  spec gap = link.gap(n) else 0

  require link.receiver_is_at(before, n), link.has_frame(n, arrival.frame), link.has_arrived(n)
  require before.gap_before(arrival.frame.load_le32(0)) == gap,
    link.lost_since_offer(n) < 0x7fff_ffff
  require arrival.held.follows(
    before.held(),
    gap + 1,
    link.body(n),
    link.layout.parity_in(arrival.frame),
  )

  claim link.is_arrival_of(arrival, n)

  ring_moves_on(link, before, arrival.held, n, link.layout.parity_in(arrival.frame))
  prove every age in 0..=link.layout.delay {
    link.is_status_of(arrival.status(age), n - age, n - 1)
  } by {
    if age > 0 { status_carries_on(link, before, n, age) }
  }
}

spec fn Link.is_offer_of(self, offered: Offered, tick: Int, n: Int) -> Bool {
  offered.age == n - tick
    and offered.added_at == (@first_tick + tick) % (1 << 32)
    and @tick_of(offered.added_at, n) == tick
    and offered.is_trimmed == @is_trimmed(tick)
    and offered.bytes == @bytes(tick)
}

// A record of this link is whole as soon as its bytes are there.
proof fn record_is_found(link: Link, held: Held, n: Int, sought: Sought) {
  spec tick = n - sought.age

  require 0 <= sought.age <= link.layout.delay, link.ring_is_at(held, n)
  require link.sections(tick) is not none, link.points_at(sought.entry, tick)
  require sought.now == (link.first_tick + n) % (1 << 32)

  claim sought.outcome_in(held) == if link.has_bytes(tick, n) { :delivered } else { :lost }
  claim if sought.whole_in(held) is some(offered) { link.is_offer_of(offered, tick, n) }

  ring_has_record(link, held, n, sought)
  reads_back(link.sections(tick) else [])
}

proof fn offer_is_right(link: Link, arrival: Arrival, n: Int, age: Int) {
  require link.is_arrival_of(arrival, n), 0 <= age <= link.layout.delay

  claim (arrival.offer(age) is not none) == link.is_offered_by(n - age, n)
  claim if arrival.offer(age) is some(offered) { link.is_offer_of(offered, n - age, n) }

  tick = n - age
  now = arrival.header().tick
  prove link.is_status_of(arrival.status(age), tick, n - 1)
  bytes_stay(link, tick, n, tick + link.layout.delay)
  if link.sections(tick) is none { return }
  if age == link.layout.delay {
    record_is_found(link, arrival.held, n, Sought { entry: arrival.header().entry, age, now })
  } else {
    if arrival.status(age) is :awaited(entry) {
      record_is_found(link, arrival.held, n, Sought { entry, age, now })
    }
  }
}

proof fn outcome_is_right(link: Link, arrival: Arrival, n: Int) {
  require link.is_arrival_of(arrival, n)

  claim arrival.outcome() == link.outcome(n)

  age = link.layout.delay
  header = arrival.header()
  prove link.is_status_of(arrival.status(age), n - age, n - 1)
  bytes_stay(link, n - age, n - 1, n)
  if link.sections(n - age) is not none {
    record_is_found(link, arrival.held, n, Sought { entry: header.entry, age, now: header.tick })
  }
}

proof fn status_is_settled(link: Link, arrival: Arrival, n: Int, age: Int) {
  spec now = arrival.header().tick

  require link.is_arrival_of(arrival, n), 0 <= age < link.layout.delay

  claim link.is_status_of(settled(arrival.status(age), age, now, arrival.held), n - age, n)

  prove link.is_status_of(arrival.status(age), n - age, n - 1)
  if arrival.status(age) is :awaited(entry) {
    record_is_found(link, arrival.held, n, Sought { entry, age, now })
    if age >= entry.due_age(link.layout) + link.layout.span {
      late_frames_bring_nothing(link, entry, n - age, n, n - age + link.layout.delay)
    }
  }
}

proof fn arrival_is_noted(link: Link, before: Receiver, after: Receiver, n: Int) {
  spec step = (link.gap(n) else 0) + 1

  require link.receiver_is_at(before, n), link.lost_since_offer(n) < 0x7fff_ffff
  require after.past().has_noted_frame(before.past(), step)

  claim link.knows_arrivals(after, n)
}

proof fn receiver_moves_on(link: Link, arrival: Arrival, n: Int, receiver: Receiver) {
  require link.is_arrival_of(arrival, n), receiver.has_offered(arrival, down_to: 0)
  require receiver.held() == arrival.held, receiver.newest_tick() == arrival.header().tick
  require receiver.withholds_nothing(), link.knows_arrivals(receiver, n)
  require 0
    <= receiver.lead()
    <= if receiver.offered().size > 0 { 0 } else { link.lost_since_offer(n) }

  claim link.receiver_is_at(receiver, n + 1)

  prove every age in 0..link.layout.delay {
    link.is_status_of(receiver.status(age), n - age, n)
  } by {
    status_is_settled(link, arrival, n, age)
  }

  prove every tick in n - link.layout.delay..=n {
    if link.is_offered_by(tick, n) { receiver.offered().size > 0 }
  } by {
    offer_is_right(link, arrival, n, n - tick)
  }
}

proof fn copy_is_record(link: Link, got: Delivery, offered: Offered, tick: Int, n: Int) {
  require link.sections(tick) is not none,
    link.is_offer_of(offered, tick, n),
    got.is_copy_of(offered)

  claim link.is_record_of(got, tick)

  record_is_in_its_window(link, tick)
  reads_back(link.sections(tick) else [])
}

proof fn deliveries_are_right(
  link: Link,
  arrival: Arrival,
  n: Int,
  receiver: Receiver,
  deliveries: [Delivery],
) {
  spec offered = receiver.offered()

  require link.is_arrival_of(arrival, n),
    receiver.layout == link.layout,
    receiver.has_offered(arrival, down_to: 0)
  require deliveries.size == offered.size, every i, got in deliveries { got.is_copy_of(offered[i]) }

  claim link.are_deliveries_of(deliveries, n)

  prove every i, got in deliveries {
    tick = n - offered[i].age
    link.tick_of(got.added_at, n) == tick
      and link.is_offered_by(tick, n)
      and link.is_record_of(got, tick)
  } by {
    offer_is_right(link, arrival, n, offered[i].age)
    copy_is_record(link, got, offered[i], n - offered[i].age, n)
  }

  prove every tick in n - link.layout.delay..=n {
    if link.is_offered_by(tick, n) {
      any got in deliveries { link.tick_of(got.added_at, n) == tick }
    }
  } by {
    offer_is_right(link, arrival, n, n - tick)
  }
}

proof fn deliveries_without_repair(link: Link, n: Int, deliveries: [Delivery]) {
  require link.layout.span == 0, link.has_arrived(n), link.are_deliveries_of(deliveries, n)

  claim link.are_deliveries_without_repair(deliveries, n)

  tick = n - link.layout.delay
  prove every got in deliveries { link.tick_of(got.added_at, n) == tick }
  if deliveries.size > 1 {
    prove link.tick_of(deliveries[0].added_at, n) < link.tick_of(deliveries[1].added_at, n)
  }

  if deliveries is [got] {
    prove link.is_offered_by(tick, n) and link.is_record_of(got, tick)
  }

  if link.sections(tick) is none { return }
  prove every at in link.start(tick)..link.start(tick) + link.bytes(tick).size {
    link.has_byte(at, n) == link.has_arrived(at / link.layout.body_size)
  } by {
    byte_is_in_its_window(link, tick, at)
  }
}
