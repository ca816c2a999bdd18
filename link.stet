// Runs a link from its first tick, with any records. This file is only here for its proofs, and the
// package's users can't import it.

import ./fit { kept_sections, required_size, whole_size }
import ./layout { Entry, Header, Layout, header_size }
import ./packer { Packer }
import ./record { Section, packed }

part proofs/link

// What the sender offers at one tick, and whether the frame that leaves then is lost.
pub data Tick { offer: List<Section>?, is_lost: Bool }

// Ticks and frames are numbered by their position in `ticks`.
pub data Run { layout: Layout, first_tick: u32, ticks: List<Tick> }

// ## Where each record lies

// The sections that are sent for a tick, or none if it has no record or that one is refused.
spec fn Run.sections_in(self, tick: Int, room: Int) -> [Section]? {
  offer = try (try @ticks.get(tick)).offer
  if required_size(offer) <= room { kept_sections(offer, room) } else { none }
}

// A tick's record has to end by the end of the frame that leaves `delay` ticks later.
spec fn Run.limit(self, tick: Int) -> Int { tick * @layout.body_size + @layout.window() }

// Where a tick's record starts in the stream of all the bodies. That's after the record before it,
// and not in a frame that has left.
spec fn Run.start(self, tick: Int) -> Int {
  decreases tick

  claim result >= max(tick * @layout.body_size, 0)

  if tick <= 0 { return 0 }
  earlier = @start(tick - 1)
  sections = @sections_in(tick - 1, @limit(tick - 1) - earlier) else []
  max(earlier + packed(sections).size, tick * @layout.body_size)
}

spec fn Run.room(self, tick: Int) -> Int { @limit(tick) - @start(tick) }

spec fn Run.sections(self, tick: Int) -> [Section]? { @sections_in(tick, @room(tick)) }

spec fn Run.bytes(self, tick: Int) -> [u8] { packed(@sections(tick) else []) }

spec fn Run.is_trimmed(self, tick: Int) -> Bool {
  @ticks.get(tick) is some(found) and found.offer is some(offer) and whole_size(offer) > @room(tick)
}

// ## The frames

// The stream as far as the start of this tick's record. Bytes that no record uses are zero.
spec fn Run.stream(self, tick: Int) -> [u8] {
  decreases tick

  claim result.size == @start(tick)

  if tick <= 0 { return [] }
  used = @stream(tick - 1) + @bytes(tick - 1)
  used + repeated_byte(0, tick * @layout.body_size - used.size)
}

spec fn Run.body(self, n: Int) -> [u8] {
  require n >= 0

  @stream(n + 1)[n * @layout.body_size..n * @layout.body_size + @layout.body_size]
}

spec fn Run.points_at(self, entry: Entry, tick: Int) -> Bool {
  if @sections(tick) is none { return entry.kind is :idle }
  entry.kind == (if @is_trimmed(tick) { :trimmed } else { :whole })
    and entry.back == @room(tick) - @layout.body_size
    and entry.size == @bytes(tick).size
}

spec fn Run.has_frame(self, n: Int, frame: [u8]) -> Bool {
  n >= 0
    and frame.size == @layout.frame_size()
    and Header.read(frame, @layout) is some(header)
    and header.tick == (@first_tick + n) % (1 << 32)
    and @points_at(header.entry, n - @layout.delay)
    and frame[header_size..] == @body(n)
}

// Every frame of a run has just the header and the body that the format calls for.
pub fn Run.frames(self) -> List<List<u8>> {
  claim result.size == @ticks.size and every n, frame in result { @has_frame(n, frame) }

  var packer = Packer.new(@layout, @first_tick), frames = List<List<u8>>()
  for n in 0..@ticks.size {
    invariant @packer_is_at(packer, n)
    invariant frames.size == n and every i, frame in frames { @has_frame(i, frame) }

    frames.push(@send(edit packer, n))
  }

  frames
}

fn Run.send(self, edit packer: Packer, n: Size) -> List<u8> {
  require n < @ticks.size
  proved require @packer_is_at(packer, n)

  claim @packer_is_at(packer, n + 1) and @has_frame(n, result)

  prove packer.room() == @room(n)
  if @ticks[n].offer is some(sections) {
    _ = packer.add(sections) catch _ {}
  }

  prove packer.waiting() == (@stream(n) + @bytes(n))[n * @layout.body_size..]
  prove every ticks in 0..=@layout.delay {
    @points_at(packer.entry_due(ticks), n - @layout.delay + ticks)
  }

  next_frame(edit packer)
}

// `tick` lends its frame, so it can't have claims of its own.
fn next_frame(edit packer: Packer) -> List<u8> {
  spec layout = (old packer).layout
  spec waiting = (old packer).waiting()
  spec used = min(waiting.size, layout.body_size)

  claim result.size == layout.frame_size() and packer.layout == layout
  claim Header.read(result, layout)
    == Header { tick: (old packer).now, entry: (old packer).entry_due(0) }
  claim result[header_size..] == waiting[..used] + repeated_byte(0, layout.body_size - used)
  claim packer.waiting() == waiting[used..] and packer.now == (old packer).now +% 1
  claim every ticks in 0..layout.delay {
    packer.entry_due(ticks) == (old packer).entry_due(ticks + 1)
  }

  claim packer.entry_due(layout.delay).kind is :idle

  copy packer.tick()
}
