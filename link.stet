// What's proved of a new packer and a new receiver together, with any records and any lost frames.
// This file is only here for its proofs, and the package's users can't import it.

import ./fit { kept_sections, required_size, whole_size }
import ./layout { Entry, Header, Layout, checksum_of }
import ./notices { Status }
import ./packer { Packer }
import ./proved_receiver { Delivery, Received, receive_and_keep }
import ./receiver { Arrival, Offered, Outcome, Receiver, Sought, settled }
import ./record { Section, packed, reads_back }
import ./ring { Held }

part proofs/link

// What the sender is given at one tick, and whether the frame that leaves then is lost.
pub data Tick { input: List<Section>?, is_lost: Bool }

// Ticks and frames are numbered by their position in `ticks`.
pub data Link { layout: Layout, first_tick: u32, ticks: List<Tick> }

// ## Where each record lies

// The sections that are sent for a tick, or none if it has no record or that one is refused.
spec fn Link.sections_in(self, tick: Int, room: Int) -> [Section]? {
  input = try (try @ticks.get(tick)).input
  if required_size(input) <= room { kept_sections(input, room) } else { none }
}

// A tick's record has to end by the end of the frame that leaves `delay` ticks later.
spec fn Link.limit(self, tick: Int) -> Int { tick * @layout.body_size + @layout.window() }

// Where a tick's record starts in the stream of all the bodies. That's after the record before it,
// and not in a frame that has left.
spec fn Link.start(self, tick: Int) -> Int {
  decreases tick

  claim result >= max(tick * @layout.body_size, 0)

  if tick <= 0 { return 0 }
  earlier = @start(tick - 1)
  sections = @sections_in(tick - 1, @limit(tick - 1) - earlier) else []
  max(earlier + packed(sections).size, tick * @layout.body_size)
}

spec fn Link.room(self, tick: Int) -> Int { @limit(tick) - @start(tick) }

spec fn Link.sections(self, tick: Int) -> [Section]? { @sections_in(tick, @room(tick)) }

spec fn Link.bytes(self, tick: Int) -> [u8] { packed(@sections(tick) else []) }

spec fn Link.is_trimmed(self, tick: Int) -> Bool {
  @ticks.get(tick) is some(found) and found.input is some(input) and whole_size(input) > @room(tick)
}

// ## The frames

// The stream as far as the start of this tick's record. Bytes that no record uses are zero.
spec fn Link.stream(self, tick: Int) -> [u8] {
  decreases tick

  claim result.size == @start(tick)

  if tick <= 0 { return [] }
  used = @stream(tick - 1) + @bytes(tick - 1)
  used + repeated_byte(0, tick * @layout.body_size - used.size)
}

spec fn Link.body(self, n: Int) -> [u8] {
  require n >= 0

  @stream(n + 1)[n * @layout.body_size..n * @layout.body_size + @layout.body_size]
}

// Bodies before the first count as zeros.
spec fn Link.cell(self, n: Int, offset: Int) -> u8 {
  opaque

  if n >= 0 and 0 <= offset < @layout.body_size { @body(n)[offset] } else { 0 }
}

// The XOR of a byte of body n, the byte a piece further on in body n - 1, and so on.
spec fn Link.diagonal(self, n: Int, offset: Int) -> u8 {
  decreases @layout.body_size - offset

  claim if n < 0 { result == 0 }

  if @layout.span == 0 or not (0 <= offset < @layout.body_size) { return 0 }
  @cell(n, offset) ^ @diagonal(n - 1, offset + @layout.piece_size)
}

spec fn Link.has_parity(self, n: Int, parity: [u8]) -> Bool {
  parity.size == @layout.piece_size and every i, byte in parity { byte == @diagonal(n - 1, i) }
}

spec fn Link.points_at(self, entry: Entry, tick: Int) -> Bool {
  if @sections(tick) is none { return entry.kind is :idle }
  entry.kind == (if @is_trimmed(tick) { :trimmed } else { :whole })
    and entry.back == @room(tick) - @layout.body_size
    and entry.size == @bytes(tick).size
    and entry.checksum
      == checksum_of(u32((@first_tick + tick) % (1 << 32)), entry.kind, @bytes(tick))
}

spec fn Link.has_frame(self, n: Int, frame: [u8]) -> Bool {
  n >= 0
    and frame.size == @layout.frame_size()
    and Header.read(frame, @layout) is some(header)
    and header.tick == (@first_tick + n) % (1 << 32)
    and @points_at(header.entry, n - @layout.delay)
    and @layout.body_in(frame) == @body(n)
    and @layout.notice_in(frame) is some(notice)
    and (@layout.span == 0 or @points_at(notice, n))
    and @has_parity(n, @layout.parity_in(frame))
    and ends_in_zeros(frame, @layout)
}

spec fn ends_in_zeros(frame: [u8], layout: Layout) -> Bool {
  every at in 22 + layout.body_size + layout.piece_size..frame.size { frame[at] == 0 }
}

// Every frame of a link has just the header, notice, body and parity that the format calls for.
pub fn Link.frames(self) -> List<List<u8>> {
  claim result.size == @ticks.size and every n, frame in result { @has_frame(n, frame) }

  var packer = Packer.new(@layout, @first_tick), frames = List<List<u8>>()
  for n in 0..@ticks.size { frames.push(@send(edit packer, n)) }
  frames
}

fn Link.send(self, edit packer: Packer, n: Size) -> List<u8> {
  require n < @ticks.size
  proved require @packer_is_at(packer, n)

  claim @packer_is_at(packer, n + 1) and @has_frame(n, result)

  prove packer.room() == @room(n)
  if @ticks[n].input is some(sections) {
    _ = packer.add(sections) catch _ {}
  }

  prove packer.waiting() == (@stream(n) + @bytes(n))[n * @layout.body_size..]
  prove every ticks in 0..=@layout.delay {
    @points_at(packer.entry_due(ticks), n - @layout.delay + ticks)
  }

  frame = next_frame(edit packer)
  prove @layout.body_in(frame) == @body(n)
  prove every at, byte in packer.partial_parity() { byte == @diagonal(n, at) } by {
    prove @cell(n, at) == @body(n)[at]
    unfold @diagonal(n, at)
  }

  frame
}

// `tick` lends its frame, so it can't have claims of its own.
fn next_frame(edit packer: Packer) -> List<u8> {
  spec layout = (old packer).layout
  spec waiting = (old packer).waiting()
  spec parity = (old packer).partial_parity()
  spec used = min(waiting.size, layout.body_size)

  claim result.size == layout.frame_size() and packer.layout == layout
  claim Header.read(result, layout)
    == Header { tick: (old packer).now, entry: (old packer).entry_due(0) }
  claim layout.body_in(result) == waiting[..used] + repeated_byte(0, layout.body_size - used)
  claim if layout.span > 0 {
    layout.notice_in(result) == (old packer).entry_due(layout.delay)
  }

  claim layout.parity_in(result) == parity[..layout.piece_size] and ends_in_zeros(result, layout)
  claim every at, byte in packer.partial_parity() {
    byte == layout.body_in(result)[at] ^ (parity.get(at + layout.piece_size) else 0)
  }

  claim packer.waiting() == waiting[used..] and packer.now == (old packer).now +% 1
  claim every ticks in 0..layout.delay {
    packer.entry_due(ticks) == (old packer).entry_due(ticks + 1)
  }

  claim packer.entry_due(layout.delay).kind is :idle

  copy packer.tick()
}

// ## What arrives

// The number of frames in a row that were lost just before frame n, or none if no frame arrived.
spec fn Link.gap(self, n: Int) -> Int? {
  decreases n

  claim if result is some(gap) { 0 <= gap < n }
  claim every lost in n - (result else n)..n { not @has_arrived(lost) }

  if n <= 0 { return none }
  if @has_arrived(n - 1) { 0 } else { (try @gap(n - 1)) + 1 }
}

// The number of frames that were lost before frame n, since the last one that offered a record, or
// else since the first that arrived.
spec fn Link.lost_since_offer(self, n: Int) -> Int {
  decreases n

  claim result >= (@gap(n) else 0)

  if n <= 0 or @gap(n) is none { return 0 }
  if not @has_arrived(n - 1) { return @lost_since_offer(n - 1) + 1 }
  if @offers_any(n - 1) { 0 } else { @lost_since_offer(n - 1) }
}

spec fn Link.offers_any(self, n: Int) -> Bool {
  opaque

  any tick in n - @layout.delay..=n { @is_offered_by(tick, n) }
}

spec fn Link.has_arrived(self, n: Int) -> Bool { 0 <= n < @ticks.size and not @ticks[n].is_lost }

spec fn Link.has_every_byte(self, tick: Int) -> Bool {
  every at in @start(tick)..@start(tick) + @bytes(tick).size {
    @has_arrived(at / @layout.body_size)
  }
}

// Whether frame n arrived, and so did each other frame that its parity covers besides this one.
spec fn Link.can_rebuild(self, n: Int, missing: Int) -> Bool {
  @has_arrived(n) and every other in n - @layout.span..n { other == missing or @has_arrived(other) }
}

// Whether a byte of this frame's body has arrived or been rebuilt, by the time of frame n.
spec fn Link.has_cell(self, frame: Int, offset: Int, n: Int) -> Bool {
  opaque

  if @has_arrived(frame) { return frame <= n }
  if @layout.span == 0 { return false }
  with_parity = frame + offset / @layout.piece_size + 1
  with_parity <= n and @can_rebuild(with_parity, frame)
}

spec fn Link.has_byte(self, at: Int, n: Int) -> Bool {
  opaque

  @has_cell(at / @layout.body_size, at % @layout.body_size, n)
}

spec fn Link.has_bytes(self, tick: Int, n: Int) -> Bool {
  opaque

  every at in @start(tick)..@start(tick) + @bytes(tick).size { @has_byte(at, n) }
}

// Whether, by the time of frame n, the receiver has the record's notice or header and all its
// bytes.
spec fn Link.is_whole(self, tick: Int, n: Int) -> Bool {
  has_notice = @layout.span > 0 and tick <= n and @has_arrived(tick)
  has_header = tick + @layout.delay <= n and @has_arrived(tick + @layout.delay)
  @sections(tick) is not none and (has_notice or has_header) and @has_bytes(tick, n)
}

spec fn Link.is_offered_by(self, tick: Int, n: Int) -> Bool {
  n <= tick + @layout.delay and @is_whole(tick, n) and not @is_whole(tick, n - 1)
}

spec fn Link.is_record_of(self, got: Delivery, tick: Int) -> Bool {
  opaque

  @sections(tick) is some(sections)
    and got.added_at == (@first_tick + tick) % (1 << 32)
    and got.is_trimmed == @is_trimmed(tick)
    and got.bytes == packed(sections)
    and got.sections == sections.map(section => (section.tag, section.bytes))
}

// The latest tick up to n that has this number on the wire.
spec fn Link.tick_of(self, added_at: u32, n: Int) -> Int {
  opaque

  n - (@first_tick + n - added_at).floor_mod(1 << 32)
}

// Frame n delivers just the records that it makes whole in time, oldest first.
spec fn Link.are_deliveries_of(self, deliveries: [Delivery], n: Int) -> Bool {
  opaque

  (every got in deliveries {
    tick = @tick_of(got.added_at, n)
    @is_offered_by(tick, n) and @is_record_of(got, tick)
  })
    and (every tick in n - @layout.delay..=n {
      if @is_offered_by(tick, n) {
        any got in deliveries { @tick_of(got.added_at, n) == tick }
      }
    })
    and every j in 0..deliveries.size {
      every i in 0..j {
        @tick_of(deliveries[i].added_at, n) < @tick_of(deliveries[j].added_at, n)
      }
    }
}

// The receipt is about the record whose header is in the frame, which is never garbled.
spec fn Link.outcome(self, n: Int) -> Outcome {
  tick = n - @layout.delay
  if @sections(tick) is none { :idle } else if @has_bytes(tick, n) { :delivered } else { :lost }
}

spec fn Link.is_answer_to(self, n: Int, received: Received) -> Bool {
  received.receipt.missed_frames == (@gap(n) else 0)
    and received.receipt.outcome == @outcome(n)
    and @are_deliveries_of(received.deliveries, n)
    and if @layout.span == 0 { @are_deliveries_without_repair(received.deliveries, n) }
}

// Frame n has the header of the record that was added `delay` ticks earlier. Without repair, it
// delivers that record and no other, unless one of the record's own bytes was in a lost frame.
spec fn Link.are_deliveries_without_repair(self, deliveries: [Delivery], n: Int) -> Bool {
  tick = n - @layout.delay
  if @sections(tick) is none or not @has_every_byte(tick) { return deliveries.size == 0 }
  deliveries is [got] and @is_record_of(got, tick)
}

// These two don't depend on where a record is placed. No earlier traffic can crowd out a record
// that fits in one body.
pub proof fn small_record_is_sent_whole(link: Link, tick: Int, input: [Section]) {
  require 0 <= tick < link.ticks.size, link.ticks[tick].input == input
  require whole_size(input) <= link.layout.body_size

  claim link.sections(tick) == input and not link.is_trimmed(tick)

  record_is_in_its_window(link, tick)
  fit.keeps_all_that_fit(input, link.room(tick))
}

// A loss can't cost a record that was added after it, or more than `delay` ticks before it.
pub proof fn losses_do_not_spread(link: Link, tick: Int) {
  require every n in tick..=tick + link.layout.delay { link.has_arrived(n) }

  claim link.has_every_byte(tick)

  record_is_in_its_window(link, tick)
}

// With or without repair, a lost frame costs only the records whose bytes or headers it carried.
pub proof fn untouched_record_is_offered(link: Link, tick: Int) {
  spec last = tick + link.layout.delay

  require link.sections(tick) is not none, link.has_arrived(last), link.has_every_byte(tick)

  claim any n in tick..=last { link.has_arrived(n) and link.is_offered_by(tick, n) }

  prove every at in link.start(tick)..link.start(tick) + link.bytes(tick).size {
    link.has_byte(at, last)
  } by {
    byte_is_in_its_window(link, tick, at)
  }

  whole_record_is_offered(link, tick, last)
}

// With repair, a record survives the loss of any one frame, even its header's.
pub proof fn one_loss_is_repaired(link: Link, tick: Int, missing: Int) {
  spec last = tick + link.layout.delay
  spec end = link.start(tick) + link.bytes(tick).size

  require link.layout.span > 0, link.sections(tick) is not none
  require every n in tick - link.layout.span..=last { n == missing or link.has_arrived(n) }
  require every at in link.start(tick)..end {
    at / link.layout.body_size <= last - link.layout.span
  }

  claim any n in tick..=last { link.has_arrived(n) and link.is_offered_by(tick, n) }

  prove every at in link.start(tick)..end { link.has_byte(at, last) }

  whole_record_is_offered(link, tick, last)
}

pub proof fn no_record_is_offered_twice(link: Link, tick: Int, n: Int, later: Int) {
  require link.is_offered_by(tick, n), later > n

  claim not link.is_offered_by(tick, later)

  bytes_stay(link, tick, n, later - 1)
}

// Runs both ends, and returns what the receiver made of each frame that wasn't lost.
pub fn Link.arrivals(self) -> List<Received?> {
  // After more, the next frame would look like an old one, or like a repeat after damaged ticks.
  proved require every n in 0..@ticks.size { @lost_since_offer(n) < 0x7fff_ffff }

  claim succeeds and result.size == @ticks.size
  claim if succeeds {
    every n, arrival in result {
      if arrival is some(received) {
        @has_arrived(n) and @is_answer_to(n, received)
      } else {
        not @has_arrived(n)
      }
    }
  }

  var receiver = Receiver.new(@layout), arrivals = List<Received?>()
  for n, frame in @frames() {
    // The ring has just those of the latest bodies that arrived.
    invariant @receiver_is_at(receiver, n)
    invariant arrivals.size == n and receiver.uncounted_frames() == 0

    if @ticks[n].is_lost {
      arrivals.push(none)
    } else {
      arrivals.push(@receive(edit receiver, n, frame))
    }
  }

  arrivals
}

fn Link.receive(self, edit receiver: Receiver, n: Size, frame: [u8]) -> Received {
  proved require @receiver_is_at(receiver, n), @has_frame(n, frame), @has_arrived(n)
  proved require @lost_since_offer(n) < 0x7fff_ffff, receiver.uncounted_frames() == 0

  claim succeeds and @is_answer_to(n, result)
  claim @receiver_is_at(receiver, n + 1) and receiver.uncounted_frames() == 0

  prove receiver.gap_before(frame.load_le32(0)) == (@gap(n) else 0)
  received = receive_and_keep(edit receiver, frame)
  spec arrival = Arrival { before: old receiver, frame, held: receiver.held() }
  proof {
    frame_arrives(self, arrival, n)
    outcome_is_right(self, arrival, n)
    deliveries_are_right(self, arrival, n, receiver, received.deliveries)
    arrival_is_noted(self, old receiver, receiver, n)
    receiver_moves_on(self, arrival, n, receiver)
    if @layout.span == 0 { deliveries_without_repair(self, n, received.deliveries) }
  }

  received
}

// A frame of the same link that's repeated or late is never taken for a reused tick, so it costs no
// record unless it's the third of a row. A copy of one that arrived changes nothing at all.
pub fn Link.receive_stale(self, edit receiver: Receiver, newest: Size, n: Size, frame: [u8]) {
  proved require @has_arrived(newest), @receiver_is_at(receiver, newest + 1)
  proved require @has_frame(n, frame), 0 <= newest - n <= 0x8000_0000

  spec tick = frame.load_le32(0)

  claim if @has_arrived(n) { fails :out_of_order and identical(receiver, old receiver) }
  claim if (old receiver).is_repeat(tick) or (old receiver).row_length_with(tick) < 3 {
    fails :out_of_order and receiver.differs_only_in_row_from(old receiver)
  } else {
    succeeds
  }

  _ = receive_and_keep(edit receiver, frame)
}
