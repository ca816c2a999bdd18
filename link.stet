// Runs a link from its first tick, with any records and any losses. This file is only here for its
// proofs, and the package's users can't import it.

import ./fit { kept_sections, required_size, whole_size }
import ./layout { Entry, Header, Layout, checksum_of, header_size }
import ./packer { Packer }
import ./receiver { Receipt, Receiver }
import ./record { Record, Section, is_well_formed, packed, reads_back, unpacked }

part proofs/link

// What the sender offers at one tick, and whether the frame that leaves then is lost.
pub data Tick { offer: List<Section>?, is_lost: Bool }

// Ticks and frames are numbered by their position in `ticks`.
pub data Run { layout: Layout, first_tick: u32, ticks: List<Tick> }

// ## Where each record lies

// The sections that are sent for a tick, or none if it has no record or that one is refused.
spec fn Run.sections_in(self, tick: Int, room: Int) -> [Section]? {
  offer = try (try @ticks.get(tick)).offer
  if required_size(offer) <= room { kept_sections(offer, room) } else { none }
}

// A tick's record has to end by the end of the frame that leaves `delay` ticks later.
spec fn Run.limit(self, tick: Int) -> Int { tick * @layout.body_size + @layout.window() }

// Where a tick's record starts in the stream of all the bodies. That's after the record before it,
// and not in a frame that has left.
spec fn Run.start(self, tick: Int) -> Int {
  decreases tick

  claim result >= max(tick * @layout.body_size, 0)

  if tick <= 0 { return 0 }
  earlier = @start(tick - 1)
  sections = @sections_in(tick - 1, @limit(tick - 1) - earlier) else []
  max(earlier + packed(sections).size, tick * @layout.body_size)
}

spec fn Run.room(self, tick: Int) -> Int { @limit(tick) - @start(tick) }

spec fn Run.sections(self, tick: Int) -> [Section]? { @sections_in(tick, @room(tick)) }

spec fn Run.bytes(self, tick: Int) -> [u8] { packed(@sections(tick) else []) }

spec fn Run.is_trimmed(self, tick: Int) -> Bool {
  @ticks.get(tick) is some(found) and found.offer is some(offer) and whole_size(offer) > @room(tick)
}

// ## The frames

// The stream as far as the start of this tick's record. Bytes that no record uses are zero.
spec fn Run.stream(self, tick: Int) -> [u8] {
  decreases tick

  claim result.size == @start(tick)

  if tick <= 0 { return [] }
  used = @stream(tick - 1) + @bytes(tick - 1)
  used + repeated_byte(0, tick * @layout.body_size - used.size)
}

spec fn Run.body(self, n: Int) -> [u8] {
  require n >= 0

  @stream(n + 1)[n * @layout.body_size..n * @layout.body_size + @layout.body_size]
}

spec fn Run.points_at(self, entry: Entry, tick: Int) -> Bool {
  if @sections(tick) is none { return entry.kind is :idle }
  entry.kind == (if @is_trimmed(tick) { :trimmed } else { :whole })
    and entry.back == @room(tick) - @layout.body_size
    and entry.size == @bytes(tick).size
    and entry.checksum
      == checksum_of(u32((@first_tick + tick) % (1 << 32)), entry.kind, @bytes(tick))
}

spec fn Run.has_frame(self, n: Int, frame: [u8]) -> Bool {
  n >= 0
    and frame.size == @layout.frame_size()
    and Header.read(frame, @layout) is some(header)
    and header.tick == (@first_tick + n) % (1 << 32)
    and @points_at(header.entry, n - @layout.delay)
    and frame[header_size..] == @body(n)
}

// Every frame of a run has just the header and the body that the format calls for.
pub fn Run.frames(self) -> List<List<u8>> {
  claim result.size == @ticks.size and every n, frame in result { @has_frame(n, frame) }

  var packer = Packer.new(@layout, @first_tick), frames = List<List<u8>>()
  for n in 0..@ticks.size { frames.push(@send(edit packer, n)) }
  frames
}

fn Run.send(self, edit packer: Packer, n: Size) -> List<u8> {
  require n < @ticks.size
  proved require @packer_is_at(packer, n)

  claim @packer_is_at(packer, n + 1) and @has_frame(n, result)

  prove packer.room() == @room(n)
  if @ticks[n].offer is some(sections) {
    _ = packer.add(sections) catch _ {}
  }

  prove packer.waiting() == (@stream(n) + @bytes(n))[n * @layout.body_size..]
  prove every ticks in 0..=@layout.delay {
    @points_at(packer.entry_due(ticks), n - @layout.delay + ticks)
  }

  next_frame(edit packer)
}

// `tick` lends its frame, so it can't have claims of its own.
fn next_frame(edit packer: Packer) -> List<u8> {
  spec layout = (old packer).layout
  spec waiting = (old packer).waiting()
  spec used = min(waiting.size, layout.body_size)

  claim result.size == layout.frame_size() and packer.layout == layout
  claim Header.read(result, layout)
    == Header { tick: (old packer).now, entry: (old packer).entry_due(0) }
  claim result[header_size..] == waiting[..used] + repeated_byte(0, layout.body_size - used)
  claim packer.waiting() == waiting[used..] and packer.now == (old packer).now +% 1
  claim every ticks in 0..layout.delay {
    packer.entry_due(ticks) == (old packer).entry_due(ticks + 1)
  }

  claim packer.entry_due(layout.delay).kind is :idle

  copy packer.tick()
}

// ## What arrives

// A copy of what `deliver` was given.
pub data Delivery {
  added_at: u32,
  is_trimmed: Bool,
  bytes: List<u8>,
  sections: List<(u8, List<u8>)>,
}

pub data Received { receipt: Receipt, deliveries: List<Delivery> }

fn Delivery.new(added_at: u32, record: Record) -> Delivery {
  claim result.added_at == added_at and result.is_trimmed == record.is_trimmed
  claim result.bytes == record.bytes and result.sections == unpacked(record.bytes)

  sections = record.sections().map(((tag, contents)) => (tag, copy contents))
  Delivery { added_at, is_trimmed: record.is_trimmed, bytes: copy record.bytes, sections }
}

// What any frame delivers, even a forged one: the bytes that its header points at, once, if they
// all arrived, match its checksum and are a run of sections.
pub fn receive_and_keep(edit receiver: Receiver, frame: [u8]) -> Received {
  claim if succeeds {
    result.deliveries.size == Int(result.receipt.outcome is :delivered)
  }

  claim if succeeds
      and frame.size >= header_size
      and Header.read(frame, receiver.layout) is some(header) {
    entry = header.entry
    from = receiver.layout.max_back() - entry.back
    added_at = header.tick -% u32(receiver.layout.delay)
    if entry.kind is :idle {
      result.receipt.outcome is :idle
    } else if not receiver.ring.has_all(from, entry.size) {
      result.receipt.outcome is :lost
    } else if checksum_of(added_at, entry.kind, receiver.ring.bytes(from, entry.size))
        != entry.checksum {
      result.receipt.outcome is :garbled
    } else if not is_well_formed(receiver.ring.bytes(from, entry.size)) {
      result.receipt.outcome is :garbled
    } else {
      result.deliveries is [got]
        and got.added_at == added_at
        and got.is_trimmed == (entry.kind is :trimmed)
        and got.bytes == receiver.ring.bytes(from, entry.size)
        and got.sections == unpacked(got.bytes)
    }
  }

  // The tick, the trimmed mark and the bytes that `deliver` is given match the frame's checksum.
  claim if succeeds {
    every got in result.deliveries {
      frame.le32(9)
        == checksum_of(got.added_at, if got.is_trimmed { :trimmed } else { :whole }, got.bytes)
    }
  }

  var deliveries = List<Delivery>()
  receipt =
    receiver.receive(frame, (added_at, record) => deliveries.push(Delivery.new(added_at, record)))
  Received { receipt, deliveries }
}

// The number of frames in a row that were lost just before frame n, or none if no frame arrived.
spec fn Run.gap(self, n: Int) -> Int? {
  decreases n

  claim if result is some(gap) { 0 <= gap < n }
  claim every lost in n - (result else n)..n { not @has_arrived(lost) }

  if n <= 0 { return none }
  if @has_arrived(n - 1) { 0 } else { (try @gap(n - 1)) + 1 }
}

spec fn Run.has_arrived(self, n: Int) -> Bool { 0 <= n < @ticks.size and not @ticks[n].is_lost }

spec fn Run.has_every_byte(self, tick: Int) -> Bool {
  every at in @start(tick)..@start(tick) + @bytes(tick).size {
    @has_arrived(at / @layout.body_size)
  }
}

// Frame n has the header of the record that was added `delay` ticks earlier. It delivers that
// record and no other, unless one of the record's own bytes was in a lost frame.
spec fn Run.is_due(self, n: Int, received: Received) -> Bool {
  tick = n - @layout.delay
  outcome = received.receipt.outcome
  if received.receipt.missed_frames != (@gap(n) else 0) { return false }
  sections = @sections(tick) else return outcome is :idle and received.deliveries.size == 0
  if not @has_every_byte(tick) { return outcome is :lost and received.deliveries.size == 0 }

  outcome is :delivered
    and received.deliveries is [got]
    and got.added_at == (@first_tick + tick) % (1 << 32)
    and got.is_trimmed == @is_trimmed(tick)
    and got.bytes == packed(sections)
    and got.sections == sections.map(section => (section.tag, section.bytes))
}

// These two don't depend on where a record is placed. No earlier traffic can crowd out a record
// that fits in one body.
pub proof fn small_record_is_sent_whole(run: Run, tick: Int, offer: [Section]) {
  require 0 <= tick < run.ticks.size, run.ticks[tick].offer == offer
  require whole_size(offer) <= run.layout.body_size

  claim run.sections(tick) == offer and not run.is_trimmed(tick)

  record_is_in_its_window(run, tick)
  fit.keeps_all_that_fit(offer, run.room(tick))
}

// A loss can't cost a record that was added after it, or more than `delay` ticks before it.
pub proof fn losses_do_not_spread(run: Run, tick: Int) {
  require every n in tick..=tick + run.layout.delay { run.has_arrived(n) }

  claim run.has_every_byte(tick)

  record_is_in_its_window(run, tick)
}

// Runs both ends, and returns what the receiver made of each frame that wasn't lost.
pub fn Run.arrivals(self) -> List<Received?> {
  // After a longer gap, the next tick would look like an old one.
  proved require every n in 0..@ticks.size { (@gap(n) else 0) < 0x7fff_ffff }

  claim succeeds and result.size == @ticks.size
  claim if succeeds {
    every n, arrival in result {
      if arrival is some(received) {
        @has_arrived(n) and @is_due(n, received)
      } else {
        not @has_arrived(n)
      }
    }
  }

  var receiver = Receiver.new(@layout), arrivals = List<Received?>()
  for n, frame in @frames() {
    // The ring has just those of the latest bodies that arrived.
    invariant @receiver_is_at(receiver, n)
    invariant arrivals.size == n and receiver.uncounted_frames() == 0

    if @ticks[n].is_lost {
      arrivals.push(none)
    } else {
      arrivals.push(@receive(edit receiver, n, frame))
    }
  }

  arrivals
}

fn Run.receive(self, edit receiver: Receiver, n: Size, frame: [u8]) -> Received {
  proved require @receiver_is_at(receiver, n), @has_frame(n, frame), @has_arrived(n)
  proved require (@gap(n) else 0) < 0x7fff_ffff, receiver.uncounted_frames() == 0

  claim succeeds and @is_due(n, result)
  claim @receiver_is_at(receiver, n + 1) and receiver.uncounted_frames() == 0

  prove receiver.gap_before(frame.load_le32(0)) == (@gap(n) else 0)
  received = receive_and_keep(edit receiver, frame)
  prove @receiver_is_at(receiver, n + 1)
  proof if @sections(n - @layout.delay) is some(sections) {
    ring_has_record(self, receiver, n - @layout.delay)
    reads_back(sections)
  }

  received
}

// A frame of the same run that's repeated or late is never taken for a reused tick, so it costs no
// record.
pub fn Run.receive_stale(self, edit receiver: Receiver, newest: Size, n: Size, frame: [u8]) {
  proved require @has_arrived(newest), @receiver_is_at(receiver, newest + 1)
  proved require @has_frame(n, frame), 0 <= newest - n <= 0x8000_0000

  claim fails :out_of_order and identical(receiver, old receiver)

  _ = receive_and_keep(edit receiver, frame)
}
