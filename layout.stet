// The sizes that both ends of a link agree on, and the header that begins each frame.
//
// A frame is a header and then a body. The header's numbers are little-endian:
//
//   4 bytes  the tick at which the frame is sent, which wraps around
//   2 bytes  back: how many body bytes before this frame's body its record begins
//   2 bytes  the size of its record
//   1 byte   kind: 0 if it has no record, 1 for a whole record, 2 for one that had sections dropped
//   4 bytes  its record's checksum, or 0 if it has no record
//
// The checksum is gzip's CRC-32 of the tick at which the record was added (four bytes,
// little-endian), then the kind byte above, and then the record's bytes.
//
// Records lie in the stream of bodies, so `back` and the size don't count headers. A record begins
// at most `delay` bodies back, and ends no later than the body of the frame that has its header.
//
// With repair, a body is `span` pieces of equal size, numbered from 1, and a frame is:
//
//   13 bytes  the header
//   9 bytes   a notice of the record that was added at this frame's own tick. It's the last nine
//             bytes of the header that will leave `delay` ticks later
//   the body
//   a piece   parity: in frame n, the XOR of piece 1 of body n - 1, piece 2 of body n - 2, and so on
//             to `span`. Bodies before the sender's first count as zeros
//   the rest  zeros, which the receiver ignores

must not panic

import crc

part proofs/layout

pub const header_size = 13
pub const notice_size = 9

// The most that the header's 16-bit numbers can describe.
pub const max_window = 0xffff

// A position, a size or an age within a window. Despite its name, this isn't the repair span.
// That's the field `Layout.span`, which is just one of the numbers that have this type.
pub type Span = Int where 0 <= it <= max_window

pub type Layout {
  pub readonly body_size: Span,
  pub readonly delay: Span,

  // How many bodies each parity covers. Without repair, this and `piece_size` are 0.
  pub readonly span: Span,
  pub readonly piece_size: Span,

  // How many of a frame's bytes aren't its body.
  pub readonly overhead: Span,
}
  where body_size >= 1
    and delay * body_size + body_size <= max_window
    and span <= delay
    and if span == 0 {
      piece_size == 0 and overhead == header_size
    } else {
      body_size == span * piece_size and overhead >= header_size + notice_size + piece_size
    }

pub type BadLayout = frame_too_small | negative_delay | window_too_large | bad_span

BadLayout is Shown {
  fn text(self) -> Text {
    match self {
      :frame_too_small => "a frame has to be larger than its header of {header_size} bytes, "
        + "or with repair, than {header_size + notice_size} bytes plus the span"
      :negative_delay => "the delay can't be negative"
      :window_too_large => "the bodies of delay + 1 frames can't exceed {max_window} bytes"
      :bad_span => "the span has to be from 0 to the delay"
    }
  }
}

// A record's header leaves `delay` ticks after it's added, so it can borrow from that many earlier
// frames. With a span of 1 or more, that many frames after a lost one can rebuild its body.
pub fn Layout.new(frame_size: Int, delay: Int, span: Int = 0) -> Layout fails BadLayout {
  spec piece = if span > 0 { (frame_size - 22) / (span + 1) } else { 0 }
  spec body = if span > 0 { span * piece } else { frame_size - 13 }

  claim if frame_size <= 13 {
    fails :frame_too_small
  } else if delay < 0 {
    fails :negative_delay
  } else if span < 0 or span > delay {
    fails :bad_span
  } else if body < 1 {
    fails :frame_too_small
  } else if (delay + 1) * body > 65_535 {
    fails :window_too_large
  } else {
    succeeds
      and result.frame_size() == frame_size
      and (result.delay == delay and result.span == span)
      and (result.piece_size == piece and result.body_size == body)
  }

  if frame_size <= header_size { fail :frame_too_small }
  if delay < 0 { fail :negative_delay }
  if span < 0 or span > delay { fail :bad_span }

  var piece_size = 0, body_size = frame_size - header_size
  if span > 0 {
    room_for_pieces = frame_size - header_size - notice_size
    if room_for_pieces <= span { fail :frame_too_small }
    piece_size = room_for_pieces / (span + 1)
    body_size = span * piece_size
  }

  if delay >= max_window / body_size { fail :window_too_large }
  Layout { body_size, delay, span, piece_size, overhead: frame_size - body_size }
}

pub fn Layout.frame_size(self) -> Size { @overhead + @body_size }

// Where the body begins in a frame.
internal fn Layout.body_start(self) -> Size {
  if @span == 0 { header_size } else { header_size + notice_size }
}

internal fn Layout.body_in(self, frame: [u8]) -> [u8] {
  require frame.size == @frame_size()

  claim result == if @span == 0 { frame[13..] } else { frame[22..22 + @body_size] }

  frame[@body_start()..@body_start() + @body_size]
}

internal fn Layout.parity_in(self, frame: [u8]) -> [u8] {
  require frame.size == @frame_size()

  claim if @span > 0 { result == frame[22 + @body_size..][..@piece_size] }

  start = @body_start() + @body_size
  frame[start..start + @piece_size]
}

// Returns none if the notice is impossible. Without repair, a frame gives notice of no record.
internal fn Layout.notice_in(self, frame: [u8]) -> Entry? {
  require frame.size == @frame_size()

  claim if result is some(notice) { notice.fits(self) }
  claim if @span > 0 { result == Entry.read(frame, at: 13, self) }

  if @span == 0 { no_record } else { Entry.read(frame, at: header_size, self) }
}

// The furthest that a record can begin before its own frame's body.
pub fn Layout.max_back(self) -> Span { @delay * @body_size }

// The size of all the bodies that one record can use, and so of the largest record.
pub fn Layout.window(self) -> Span { @max_back() + @body_size }

// The number of the piece that has this byte of a body.
internal fn Layout.piece_at(self, offset: Span) -> Size {
  require @span > 0

  offset / @piece_size + 1
}

// These go around a ring that has a slot for each of `delay + 1` ticks.
internal fn Layout.slot_after(self, slot: Span) -> Span {
  if slot < @delay { slot + 1 } else { 0 }
}

internal fn Layout.slot_before(self, slot: Span, steps: Span) -> Span {
  require slot <= @delay, steps <= @delay

  if steps <= slot { slot - steps } else { slot - steps + @delay + 1 }
}

// How many steps the slot is before the newest one.
internal fn Layout.age_of(self, slot: Span, newest: Span) -> Span {
  require slot <= @delay, newest <= @delay

  @slot_before(newest, steps: slot)
}

pub type Kind = idle | whole | trimmed

internal spec fn Kind.byte(self) -> u8 {
  match self {
    :idle => 0
    :whole => 1
    :trimmed => 2
  }
}

internal spec fn checksum_of(added_at: u32, kind: Kind, bytes: [u8]) -> u32 {
  opaque

  crc.crc32_of(0, added_at.le_bytes() + [kind.byte()] + bytes)
}

// The tick is covered, though it isn't sent, so that a receiver with the wrong delay notices.
pub fn checksum(added_at: u32, kind: Kind, bytes: [u8]) -> u32 {
  claim result == checksum_of(added_at, kind, bytes)

  var prefix = [u8(0); 5]
  prefix.store_le32(0, added_at)
  prefix[4] = u8(Int(kind))
  crc.crc32(crc.crc32(0, prefix), bytes)
}

// A record's own bytes never match its checksum under another tick, even by chance.
pub proof fn wrong_tick_never_matches(added_at: u32, other: u32, kind: Kind, bytes: [u8]) {
  require other != added_at

  claim checksum_of(other, kind, bytes) != checksum_of(added_at, kind, bytes)

  ticks_stay_apart(added_at, other, [kind.byte()] + bytes, 5 + bytes.size)
}

// What a header says about its record.
pub data Entry { kind: Kind, back: Span, size: Span, checksum: u32 }

pub const no_record = Entry { kind: :idle, back: 0, size: 0, checksum: 0 }

// Whether the record lies within the window of its header's frame.
pub fn Entry.fits(self, layout: Layout) -> Bool {
  @back <= layout.max_back() and @size <= @back + layout.body_size
}

// Where the record begins in the last `delay + 1` bodies, this many ticks after it was added.
pub fn Entry.position(self, age: Span, layout: Layout) -> Int {
  require age <= layout.delay

  (layout.delay - age) * layout.body_size + layout.max_back() - @back
}

// How many ticks after its record's own the frame with the last byte leaves. An empty record has
// nothing to wait for.
pub fn Entry.due_age(self, layout: Layout) -> Int {
  claim if @fits(layout) { 0 <= result <= layout.delay }

  if @size == 0 { 0 } else { (layout.max_back() - @back + @size - 1) / layout.body_size }
}

// Whether a packer with this layout could have written the entry.
internal spec fn Entry.is_possible_in(self, layout: Layout) -> Bool {
  if @kind is :idle { return @back == 0 and @size == 0 and @checksum == 0 }
  @back <= layout.delay * layout.body_size and @size <= @back + layout.body_size
}

internal spec fn Entry.is_at(self, frame: [u8], at: Int) -> Bool {
  0 <= at <= frame.size - 9
    and frame.load_le16(at) == @back
    and frame.load_le16(at + 2) == @size
    and frame[at + 4] == @kind.byte()
    and frame.load_le32(at + 5) == @checksum
}

pub fn Entry.write(self, edit frame: [u8], at: Size) {
  require at + notice_size <= frame.size

  claim @is_at(frame, at)
  claim frame[..at] == (old frame)[..at] and frame[at + 9..] == (old frame)[at + 9..]

  frame.store_le16(at, u16(@back))
  frame.store_le16(at + 2, u16(@size))
  frame[at + 4] = u8(Int(@kind))
  frame.store_le32(at + 5, @checksum)
}

// Returns none if no packer with this layout could have written the entry.
pub fn Entry.read(frame: [u8], at: Size, layout: Layout) -> Entry? {
  require at + notice_size <= frame.size

  claim if result is some(entry) { entry.fits(layout) }
  claim every entry: Entry {
    (result == entry) == (entry.is_at(frame, at) and entry.is_possible_in(layout))
  }

  entry = Entry {
    kind: try Kind.all.get(frame[at + 4]),
    back: frame.load_le16(at),
    size: frame.load_le16(at + 2),
    checksum: frame.load_le32(at + 5),
  }

  if not entry.fits(layout) { return none }
  if entry.kind is :idle and entry != no_record { return none }
  entry
}

pub data Header { tick: u32, entry: Entry }

internal spec fn Header.is_at_start_of(self, frame: [u8]) -> Bool {
  frame.size >= 13
    and frame.load_le32(0) == @tick
    and frame.load_le16(4) == @entry.back
    and frame.load_le16(6) == @entry.size
    and frame[8] == @entry.kind.byte()
    and frame.load_le32(9) == @entry.checksum
}

pub fn Header.write(self, edit frame: [u8]) {
  require frame.size >= header_size

  claim @is_at_start_of(frame) and frame[header_size..] == (old frame)[header_size..]

  frame.store_le32(0, @tick)
  @entry.write(edit frame, at: 4)
}

// Returns none if no packer with this layout could have written the header.
pub fn Header.read(frame: [u8], layout: Layout) -> Header? {
  require frame.size >= header_size

  claim every header: Header {
    (result == header) == (header.is_at_start_of(frame) and header.entry.is_possible_in(layout))
  }

  Header { tick: frame.load_le32(0), entry: try Entry.read(frame, at: 4, layout) }
}
