// A slow and plain receiver with repair, written from the rules. It calls nothing in the package.
// It keeps everything under ticks that don't wrap, and looks at every record after every frame.
import ./plain
import ./plain_past { Past }

pub type Answer =
  | idle
  | delivered
  | lost
  | garbled
  | caller_failed
  | wrong_size
  | bad_header
  | out_of_order
  | reused_tick

// Each offer has the record's tick, whether it was trimmed, and its bytes.
pub data Call { answer: Answer, missed_frames: Int = 0, offers: List<(u32, Bool, List<u8>)> = [] }

pub data Notice { back: Int, size: Int, kind: u8, checksum: u32 }

pub data PlainReceiver {
  frame_size: Int,
  delay: Int,
  span: Int,
  now: Int? = none,
  uncounted: Int = 0,
  bodies: Map<Int, List<u8>> = Map(),

  // Those that arrived or were rebuilt, by tick and number.
  pieces: Map<(Int, Int), List<u8>> = Map(),
  notices: Map<Int, Notice> = Map(),
  offered: Map<Int, Notice> = Map(),

  // The ticks of the `out_of_order` frames that have just come.
  row: List<u32> = [],

  // A step back doesn't clear this.
  past: Past,
}

fn PlainReceiver.piece_size(self) -> Int { (@frame_size - 22) / (@span + 1) }

fn PlainReceiver.body_size(self) -> Int { @span * @piece_size() }

// The caller takes `patience` records, and fails on the next.
pub fn PlainReceiver.receive(edit self, frame: [u8], patience: Int) -> Call {
  row = replace(edit @row, [])
  if frame.size != @frame_size { return Call { answer: :wrong_size } }
  header = @read(frame[4..13]) else return Call { answer: :bad_header }
  notice = @read(frame[13..22]) else return Call { answer: :bad_header }
  body = frame[22..22 + @body_size()]

  last = @now else (Int(frame.load_le32(0)) - 1)
  now = last + i32.wrap(frame.load_le32(0) - last)
  if now <= last {
    if now >= last - @delay and @bodies.get(now) is some(held) and held != body {
      @bodies.clear()
      @pieces.clear()
      @notices.clear()
      return Call { answer: :reused_tick }
    }

    if @past.takes_for_repeat(u32.wrap(now)) {
      @row = row
      return Call { answer: :out_of_order }
    }

    @row = if row.last() == u32.wrap(now) { row } else { row + [u32.wrap(now)] }
    if @row.last_items(3) != [u32.wrap(now - 2), u32.wrap(now - 1), u32.wrap(now)] {
      return Call { answer: :out_of_order }
    }

    self = PlainReceiver {
      frame_size: @frame_size,
      delay: @delay,
      span: @span,
      uncounted: @uncounted,
      past: @past,
    }
  } else {
    @uncounted += now - last - 1
  }

  @now = now
  previous = @past.now
  @past.move_to(u32.wrap(now), step: now - last, row_end: row.last())
  if @past.now < previous {
    for age in 0..=@delay {
      if @past.withholds(age) { @notices.clear() }
    }
  }

  @bodies[now] = body
  for i, piece in body.chunks(@piece_size()).list() { @pieces[(now, i + 1)] = piece }
  for (tick, known) in [(now, notice), (now - @delay, header)] {
    if @past.withholds(now - tick) {
      _ = @notices.swap_remove(tick)
    } else {
      @notices[tick] = known
    }
  }

  @rebuild(now, frame[22 + @body_size()..][..@piece_size()])

  var offers = List<(u32, Bool, List<u8>)>()
  for tick in now - @delay..=now {
    known = @notices.get(tick) else continue
    bytes = @bytes_of(tick, known) else continue
    if @offered.has(tick) or not is_sound(tick, known, bytes) { continue }
    @offered[tick] = known
    @past.note_offer(now - tick, known.checksum)
    offers.push((u32.wrap(tick), known.kind == 2, bytes))
    if offers.size > patience { return Call { answer: :caller_failed, offers } }
  }

  Call {
    answer: @outcome(now - @delay, header),
    missed_frames: replace(edit @uncounted, 0),
    offers,
  }
}

fn PlainReceiver.read(self, bytes: [u8]) -> Notice? {
  notice = Notice {
    back: bytes.load_le16(0),
    size: bytes.load_le16(2),
    kind: bytes[4],
    checksum: bytes.load_le32(5),
  }

  fits = notice.back <= @delay * @body_size() and notice.size <= notice.back + @body_size()
  if bytes.all(byte => byte == 0) or (notice.kind is 1 | 2 and fits) { notice } else { none }
}

fn PlainReceiver.rebuild(edit self, now: Int, take parity: List<u8>) {
  var lacking = List<(Int, Int)>()
  for number in 1..=@span {
    if @pieces.get((now - number, number)) is some(piece) {
      for i, byte in piece { parity[i] ^= byte }
    } else {
      lacking.push((now - number, number))
    }
  }

  if lacking is [only] { @pieces[only] = parity }
}

fn PlainReceiver.bytes_of(self, tick: Int, notice: Notice) -> List<u8>? {
  var bytes = List<u8>()
  start = (tick + @delay) * @body_size() - notice.back
  for at in start..start + notice.size {
    offset = at.floor_mod(@body_size())
    piece = try @pieces.get((at.floor_div(@body_size()), offset / @piece_size() + 1))
    bytes.push(piece[offset % @piece_size()])
  }

  bytes
}

fn is_sound(tick: Int, notice: Notice, bytes: [u8]) -> Bool {
  var at = 0
  while bytes.le16(at + 1) is some(size) { at += 3 + Int(size) }
  notice.kind != 0
    and at == bytes.size
    and plain.crc32(concat([u32.wrap(tick).le_bytes(), [notice.kind], bytes])) == notice.checksum
}

fn PlainReceiver.outcome(self, tick: Int, header: Notice) -> Answer {
  if header.kind == 0 { return :idle }
  if @offered.get(tick) is some(notice) {
    return if notice == header { :delivered } else { :garbled }
  }

  bytes = @bytes_of(tick, header) else return :lost
  if not is_sound(tick, header, bytes) { return :garbled }

  // It was withheld.
  if @past.remembers_offer(age: @delay, header.checksum) { :delivered } else { :lost }
}
