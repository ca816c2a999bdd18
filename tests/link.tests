// Runs both ends of a link as a user would, and compares them with the plain version.
import framepack { BadFrame, Layout, Receiver }
import random
import ./plain { Part, Placed }
import ./sender { BodySize, Delay, Inputs, Percent, draw_inputs, pack_and_compare }
import ./shore { Contents, ShoreBusy, contents_of, expected_contents, lost_a_byte }

// Expects each record exactly `delay` ticks after it was added, unless a lost frame carried its
// header or one of its bytes.
fn receive(layout: Layout, placed: [Placed?], frames: [List<u8>], is_lost: [Bool]) {
  var receiver = Receiver.new(layout)
  for n, frame in frames {
    if is_lost[n] { continue }
    var got = List<Contents>()
    receipt = receiver.receive(frame, (tick, record) => { got.push(contents_of(tick, record)) })

    // The radio may repeat a frame, or bring a lost one late. Only three late ones would be a row.
    for stale in max(n - 2, 0)..n + 1 {
      expect receiver.receive(
        frames[stale],
        (_, _) => panic("a stale frame delivered"),
      ) fails :out_of_order
    }

    previous = is_lost[..n].find_last(false)
    expect receipt.missed_frames == if previous is some(p) { n - p - 1 } else { 0 }

    added_at = n - layout.delay
    if added_at >= 0 and placed[added_at] is some(record) {
      if lost_a_byte(record, layout, is_lost) {
        expect receipt.outcome == :lost and got.is_empty()
      } else {
        expect receipt.outcome == :delivered
        expect got == [expected_contents(frames[added_at].load_le32(0), record)]
      }
    } else {
      expect receipt.outcome == :idle and got.is_empty()
    }
  }
}

test "a lossy link agrees with the plain version" (
  seed: u64,
  body_size: BodySize,
  delay: Delay,
  loss: Percent,
  ticks_to_wrap: u8,
) {
  var rng = random.new(seed)
  layout = Layout.new(13 + body_size, delay)
  (placed, frames) =
    pack_and_compare(layout, draw_inputs(edit rng, layout, 120), ~u32(ticks_to_wrap))
  receive(layout, placed, frames, frames.map(_ => false))
  receive(layout, placed, frames, frames.map(_ => rng.below(100) < loss))
}

test "a restart costs only the records whose headers hadn't left" (
  seed: u64,
  body_size: BodySize,
  delay: Delay,
  loss: Percent,
) {
  var rng = random.new(seed)
  layout = Layout.new(13 + body_size, delay)
  var placed = List<Placed?>(), frames = List<List<u8>>()
  for _ in 0..5 {
    (its_placed, its_frames) =
      pack_and_compare(layout, draw_inputs(edit rng, layout, 20), u32(frames.size))
    lifetime = rng.between(1, 20)
    offset = frames.size * body_size
    for tick, entry in its_placed[..lifetime] {
      if tick + delay < lifetime and entry is some(record) {
        placed.push(Placed { ..record, start: record.start + offset, end: record.end + offset })
      } else {
        placed.push(none)
      }
    }

    frames.extend(its_frames[..lifetime])
  }

  receive(layout, placed, frames, frames.map(_ => false))
  receive(layout, placed, frames, frames.map(_ => rng.below(100) < loss))
}

test "a receiver with any other delay than the sender's delivers nothing" (
  seed: u64,
  body_size: BodySize,
  delay: Delay,
  ticks_to_wrap: u8,
) {
  var rng = random.new(seed)
  layout = Layout.new(13 + body_size, delay)
  (_, frames) = pack_and_compare(layout, draw_inputs(edit rng, layout, 40), ~u32(ticks_to_wrap))
  for other_delay in 0..=10 {
    if other_delay == delay { continue }
    var receiver = Receiver.new(Layout.new(layout.frame_size(), other_delay)), ticks = List<u32>()
    for frame in frames {
      if frame.load_le16(4) > other_delay * body_size {
        expect receiver.receive(frame, (tick, _) => ticks.push(tick)) fails :bad_header
      } else {
        expect receiver.receive(frame, (tick, _) => ticks.push(tick)).outcome != :delivered
      }

      expect ticks.is_empty()
    }
  }
}

// The radio loses, damages and repeats frames, there are long outages, and `deliver` often fails.
test "at each receipt, the receipts so far have counted every missed frame once" (
  seed: u64,
  body_size: BodySize,
  delay: Delay,
  busy: Percent,
) {
  var rng = random.new(seed), first = 0, accepted = List<Int>(), counted = 0
  layout = Layout.new(13 + body_size, delay)
  var receiver = Receiver.new(layout)
  for _ in 0..8 {
    (_, frames) = pack_and_compare(layout, draw_inputs(edit rng, layout, 20), u32.wrap(first))
    for n, sent in frames {
      // A burst's first frame arrives, so that two outages can't make one that's too long.
      if n > 0 and rng.below(4) == 0 { continue }
      frame = if rng.below(4) == 0 { damaged(sent, at: 13) } else { sent }
      accepted.push(first + n)
      receipt = some(receiver.receive(frame, (added_at, _) => {
        if rng.below(100) < busy { fail ShoreBusy { added_at } }
      })) catch ShoreBusy(_) {
        none
      }

      if receipt is some(given) {
        counted += given.missed_frames
        expect counted + accepted.size == first + n - accepted[0] + 1
      }

      if rng.below(4) == 0 {
        refused = [frame, frame + [0], damaged(frame, at: 8), damaged(frame, at: 13)][rng.below(4)]
        expect receiver.receive(refused, (_, _) => {}) fails BadFrame(_)
      }
    }

    first += rng.between(frames.size, 0x7fff_ffff)
  }
}

fn damaged(take frame: List<u8>, at: Size) -> List<u8> {
  frame[at] ^= 0x80
  frame
}

test "every pattern of losses on a short link" {
  var rng = random.new(each(0..3))
  delay = each(0..=3)
  layout = Layout.new(13 + 8, delay)
  (placed, frames) = pack_and_compare(layout, draw_inputs(edit rng, layout, 9 - delay), 0)
  for pattern in 0..1 << 9 {
    receive(layout, placed, frames, List.filled_by(9, n => (pattern >> n) & 1 == 1))
  }
}

test "the largest record, in the layouts with the largest window" {
  (body_size, delay) = each((65_535, 0), (21_845, 2), (255, 256), (1, 65_534))
  layout = Layout.new(13 + body_size, delay)
  var rng = random.new(1)
  too_large = Part { tag: 1, rank: none, bytes: rng.bytes(65_533) }
  largest = Part { tag: 2, rank: none, bytes: rng.bytes(65_532) }
  inputs: Inputs = [some([too_large]), some([largest]), some([largest])]
  (placed, frames) = pack_and_compare(layout, inputs, 0)
  expect placed.map(record => record is not none) == [false, true, delay == 0]
  receive(layout, placed, frames, frames.map(_ => false))
}

// Random headers would nearly all be refused, so these are drawn near the layout's limits. Their
// checksums are right, since a forger can work those out.
test "forged frames never crash the receiver" (seed: u64, body_size: BodySize, delay: Delay) {
  var rng = random.new(seed), tick: u32 = 0
  layout = Layout.new(13 + body_size, delay)
  var receiver = Receiver.new(layout), stream = List.filled(layout.window(), u8(0))
  for _ in 0..200 {
    tick +%= if rng.below(4) == 0 { u32.wrap(rng.between(-2, 12)) } else { 1 }
    body = List.filled_by(body_size, _ => u8(rng.below(5) / 4))
    back = rng.between(0, layout.max_back() + 1)
    size = rng.between(0, layout.window() + 1)
    kind = u8(rng.below(4))
    start = stream.size - back
    stream.extend(body)
    covered = concat([(tick -% u32(delay)).le_bytes(), [kind], stream[start..].first_items(size)])

    var frame = List<u8>()
    frame.put_le32(tick)
    frame.put_le16(u16(back))
    frame.put_le16(u16(size))
    frame.push(kind)
    frame.put_le32(if kind == 0 { 0 } else { plain.crc32(covered) })
    frame.extend(body)

    _ = receiver.receive(frame, (_, record) => {
      expect record.sections().map(((_, bytes)) => 3 + bytes.size).sum() == frame.load_le16(6)
    }) catch _ {
      continue
    }
  }
}
