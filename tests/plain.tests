// A slow and plain packer, written from SPEC.md and the format. It calls nothing in the package.
// It keeps the whole link's bodies as one stream, with no ring and no queue.

pub data Part { tag: u8, rank: u8?, bytes: List<u8> }

// A record, and where it lies in the stream.
pub data Placed { parts: List<Part>, is_trimmed: Bool, start: Int, end: Int }

// Returns what becomes of the record that's given at each tick, which is none if there was no
// record or it was refused.
pub fn place(inputs: [List<Part>?], body_size: Int, delay: Int) -> List<Placed?> {
  var placed = List<Placed?>(), used_to = 0
  for tick, input in inputs {
    // Frames before this tick's have left, and the record can't wait for one past tick + delay.
    start = max(used_to, tick * body_size)
    room = (tick + delay + 1) * body_size - start
    if input is some(parts) and choose(parts, room) is some(kept) {
      used_to = start + size_of(kept)
      placed.push(Placed { parts: kept, is_trimmed: kept != parts, start, end: used_to })
    } else {
      placed.push(none)
    }
  }

  placed
}

fn size_of(parts: [Part]) -> Int { parts.sum(part => 3 + part.bytes.size) }

fn choose(parts: [Part], room: Int) -> List<Part>? {
  positions = List.filled_by(parts.size, i => i)
  var kept = positions.filter(i => parts[i].rank is none)
  if size_of(kept.map(i => parts[i])) > room { return none }

  optional = positions.filter(i => parts[i].rank is not none)
  for candidate in optional.sorted_by(i => parts[i].rank else 0) {
    if size_of((kept + [candidate]).map(i => parts[i])) <= room { kept.push(candidate) }
  }

  kept.sorted().map(i => parts[i])
}

fn bytes_of(parts: [Part]) -> List<u8> {
  var bytes = List<u8>()
  for part in parts {
    bytes.push(part.tag)
    bytes.put_le16(u16(part.bytes.size))
    bytes.extend(part.bytes)
  }

  bytes
}

// This is gzip's, a bit at a time.
pub fn crc32(bytes: [u8]) -> u32 {
  var register = ~u32(0)
  for byte in bytes {
    register ^= byte
    for _ in 0..8 {
      register = (register >> 1) ^ (if register & 1 == 1 { 0xedb8_8320 } else { 0 })
    }
  }

  ~register
}

// Returns a frame for each tick, and `delay` more for the last records' headers.
pub fn frames(placed: [Placed?], body_size: Int, delay: Int, first_tick: u32) -> List<List<u8>> {
  var stream = List<u8>()
  for entry in placed {
    record = entry else continue
    stream.grow_to(record.start, 0)
    stream.extend(bytes_of(record.parts))
  }

  count = placed.size + delay
  stream.grow_to(count * body_size, 0)
  List.filled_by(count, n => {
    var frame = List<u8>()
    frame.put_le32(u32.wrap(Int(first_tick) + n))
    if n >= delay and placed[n - delay] is some(record) {
      frame.put_le16(u16(n * body_size - record.start))
      frame.put_le16(u16(record.end - record.start))
      kind: u8 = if record.is_trimmed { 2 } else { 1 }
      frame.push(kind)
      added_at = u32.wrap(Int(first_tick) + n - delay)
      frame.put_le32(crc32(concat([added_at.le_bytes(), [kind], bytes_of(record.parts)])))
    } else {
      frame.grow_by(9, 0)
    }

    frame + stream[n * body_size..(n + 1) * body_size]
  })
}

// Gives each of those frames its notice and its parity, and fills it with zeros.
pub fn with_repair(bare: [List<u8>], frame_size: Int, delay: Int, span: Int) -> List<List<u8>> {
  piece_size = (frame_size - 22) / (span + 1)
  List.filled_by(bare.size, n => {
    notice = if n + delay < bare.size { copy bare[n + delay][4..13] } else { List.filled(9, u8(0)) }
    var parity = List.filled(piece_size, u8(0))
    for piece in 1..=min(span, n) {
      for i in 0..piece_size {
        parity[i] ^= bare[n - piece][13 + (piece - 1) * piece_size + i]
      }
    }

    var frame = concat([bare[n][..13], notice, bare[n][13..], parity])
    frame.grow_to(frame_size, 0)
    frame
  })
}
