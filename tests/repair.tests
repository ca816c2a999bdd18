// Runs links with repair, on drawn records and losses.
import framepack { Layout, Receiver }
import random
import ./plain { Placed }
import ./sender { contents_of, draw_offers, send }

fn draw_layout(edit rng: random.Rng) -> Layout {
  delay = rng.between(1, 9)
  span = rng.between(1, delay)
  Layout.new(22 + rng.between(span + 1, 60), delay, span)
}

test "frames with repair agree with the plain version" (seed: u64, ticks_to_wrap: u8) {
  var rng = random.new(seed)
  layout = draw_layout(edit rng)
  _ = send(layout, draw_offers(edit rng, layout, 120), ~u32(ticks_to_wrap))
}

// Whether the rules in NOTES.md promise the record. This knows nothing of pieces or parity.
fn is_promised(layout: Layout, tick: Int, record: Placed, is_lost: [Bool]) -> Bool {
  last = tick + layout.delay
  carriers = List.filled_by(record.end - record.start, i => (record.start + i) / layout.body_size)
  if not is_lost[last] and carriers.all(n => not is_lost[n]) { return true }

  nearby = List.filled_by(layout.span + layout.delay + 1, age => last - age)
  nearby.count(n => n < 0 or is_lost[n]) <= 1 and carriers.all(n => n <= last - layout.span)
}

fn expect_rules_to_hold(layout: Layout, placed: [Placed?], frames: [List<u8>], is_lost: [Bool]) {
  var receiver = Receiver.new(layout), is_offered = placed.map(_ => false)
  for n, frame in frames {
    if is_lost[n] { continue }
    receipt = receiver.receive(frame, (added_at, record) => {
      tick = Int(added_at -% frames[0].load_le32(0))
      sent = placed[tick] else panic("nobody sent this record")
      expect tick <= n <= tick + layout.delay and not is_offered[tick]
      expect contents_of(record) == sent.parts.map(part => (part.tag, part.bytes))
      expect record.is_trimmed == sent.is_trimmed
      is_offered[tick] = true
    })

    previous = is_lost[..n].find_last(false)
    expect receipt.missed_frames == if previous is some(p) { n - p - 1 } else { 0 }
    if n < layout.delay or placed[n - layout.delay] is none {
      expect receipt.outcome == :idle
    } else {
      expect receipt.outcome == if is_offered[n - layout.delay] { :delivered } else { :lost }
    }
  }

  for tick, sent in placed {
    if sent is some(record) and is_promised(layout, tick, record, is_lost) {
      expect is_offered[tick]
    }
  }
}

test "a lossy link delivers each record that it promises, once and in time" (
  seed: u64,
  ticks_to_wrap: u8,
) {
  var rng = random.new(seed)
  layout = draw_layout(edit rng)
  (placed, frames) = send(layout, draw_offers(edit rng, layout, 120), ~u32(ticks_to_wrap))
  for loss in [0, 5, 20, 70] {
    expect_rules_to_hold(layout, placed, frames, frames.map(_ => rng.below(100) < loss))
  }
}

test "every pattern of losses in a short run with repair" {
  var rng = random.new(each(0..3))
  (delay, span) = each((1, 1), (2, 1), (2, 2), (3, 2), (3, 3))
  layout = Layout.new(37, delay, span)
  (placed, frames) = send(layout, draw_offers(edit rng, layout, 10 - delay), 0)
  for pattern in 0..1 << 10 {
    expect_rules_to_hold(layout, placed, frames, List.filled_by(10, n => (pattern >> n) & 1 == 1))
  }
}
