// Runs links with repair, on drawn records and losses.
import framepack { BadFrame, Layout, Packer, Receiver, Section }
import random
import ./plain { Part, Placed }
import ./plain_past { Past }
import ./plain_receiver { Answer, Call, PlainReceiver }
import ./sender { Inputs, draw_inputs, draw_layout, pack_and_compare }
import ./shore { Contents, Ledger, ShoreBusy, contents_of, expected_contents }

test "frames with repair agree with the plain version" (seed: u64, ticks_to_wrap: u8) {
  var rng = random.new(seed)
  layout = draw_layout(edit rng, least_span: 1)
  _ = pack_and_compare(layout, draw_inputs(edit rng, layout, 120), ~u32(ticks_to_wrap))
}

// Whether the rules in NOTES.md promise the record. This knows nothing of pieces or parity.
fn is_promised(layout: Layout, tick: Int, record: Placed, is_lost: [Bool]) -> Bool {
  last = tick + layout.delay
  carriers = List.filled_by(record.end - record.start, i => (record.start + i) / layout.body_size)
  if not is_lost[last] and carriers.all(n => not is_lost[n]) { return true }

  nearby = List.filled_by(layout.span + layout.delay + 1, age => last - age)
  nearby.count(n => n < 0 or is_lost[n]) <= 1 and carriers.all(n => n <= last - layout.span)
}

fn expect_rules_to_hold(layout: Layout, placed: [Placed?], frames: [List<u8>], is_lost: [Bool]) {
  var receiver = Receiver.new(layout)
  var ledger = Ledger.new(frames[0].load_le32(0), layout.delay, placed)
  for n, frame in frames {
    if is_lost[n] { continue }
    receipt =
      receiver.receive(frame, (added_at, record) => { ledger.check_offer(n, added_at, record) })

    previous = is_lost[..n].find_last(false)
    expect receipt.missed_frames == if previous is some(p) { n - p - 1 } else { 0 }
    if n < layout.delay or placed[n - layout.delay] is none {
      expect receipt.outcome == :idle
    } else {
      expect receipt.outcome == if ledger.is_offered[n - layout.delay] { :delivered } else { :lost }
    }
  }

  for tick, sent in placed {
    if sent is some(record) and is_promised(layout, tick, record, is_lost) {
      expect ledger.is_offered[tick]
    }
  }
}

test "a lossy link delivers each record that it promises, once and in time" (
  seed: u64,
  ticks_to_wrap: u8,
) {
  var rng = random.new(seed)
  layout = draw_layout(edit rng, least_span: 1)
  (placed, frames) =
    pack_and_compare(layout, draw_inputs(edit rng, layout, 120), ~u32(ticks_to_wrap))
  for loss in [0, 5, 20, 70] {
    expect_rules_to_hold(layout, placed, frames, frames.map(_ => rng.below(100) < loss))
  }
}

test "every pattern of losses on a short link with repair" {
  set_time_limit(120s)
  var rng = random.new(each(0..3))
  (delay, span) = each((1, 1), (2, 1), (2, 2), (3, 2), (3, 3))
  layout = Layout.new(37, delay, span)
  (placed, frames) = pack_and_compare(layout, draw_inputs(edit rng, layout, 10 - delay), 0)
  for pattern in 0..1 << 10 {
    expect_rules_to_hold(layout, placed, frames, List.filled_by(10, n => (pattern >> n) & 1 == 1))
  }
}

test "the largest record, and the largest that can be repaired, in the most extreme layouts" {
  set_time_limit(120s)
  (frame_size, delay, span) = each((65_557, 1, 1), (24, 65_534, 1), (278, 256, 255), (94, 1000, 8))
  layout = Layout.new(frame_size, delay, span)
  var rng = random.new(1), inputs: Inputs = List.filled(span, none)
  size = each(layout.window(), layout.window() - span * layout.body_size)
  inputs.push(some([Part { tag: 1, rank: none, bytes: rng.bytes(size - 3) }]))
  (placed, frames) = pack_and_compare(layout, inputs, 0)
  expect placed[span] is not none
  for lost in [-1, span, delay, span + delay] {
    expect_rules_to_hold(layout, placed, frames, List.filled_by(frames.size, n => n == lost))
  }
}

// The caller takes `patience` records, and fails on the next.
fn call(edit receiver: Receiver, frame: [u8], patience: Int) -> Call {
  var offers = List<(u32, Bool, List<u8>)>()
  receipt = receiver.receive(frame, (added_at, record) => {
    offers.push((added_at, record.is_trimmed, copy record.bytes))
    if offers.size > patience { fail ShoreBusy { added_at } }
  }) catch failure {
    name = if failure is BadFrame(refusal) { refusal.name } else { "caller_failed" }
    return Call { answer: answer_named(name), offers }
  }

  Call { answer: answer_named(receipt.outcome.name), missed_frames: receipt.missed_frames, offers }
}

fn answer_named(name: Str) -> Answer { Answer.from_name(name) else panic("it isn't an answer") }

// The sender restarts at earlier and later ticks. The radio loses, repeats and damages frames, and
// brings strays.
fn draw_rough_frames(edit rng: random.Rng, layout: Layout, first_tick: u32) -> List<List<u8>> {
  var arrivals = List<List<u8>>(), first = Int(first_tick)
  for _ in 0..8 {
    (_, frames) = pack_and_compare(layout, draw_inputs(edit rng, layout, 30), u32.wrap(first))
    lifetime = rng.between(1, frames.size)
    trouble = [0, 3, 10, 30][rng.below(4)]
    for n, sent in frames[..lifetime] {
      var frame = copy sent
      if rng.below(100) < trouble { frame[rng.between(4, frame.size - 1)] ^= 1 << rng.below(8) }
      if rng.below(200) < trouble { frame[rng.below(4)] ^= 1 << rng.below(8) }
      if rng.below(1000) < trouble { frame.push(0) }
      if rng.below(100) >= trouble { arrivals.push(frame) }
      if rng.below(300) < trouble { arrivals.push(frames[rng.between(max(n - 10, 0), n)]) }
      if rng.below(300) < trouble {
        tick = u32.wrap(first + n + rng.below(1 << rng.below(20)))
        arrivals.push(pack_and_compare(layout, [some([])], tick).1[0])
      }
    }

    first += lifetime + [0, 0, rng.between(-12, 12)][rng.below(3)]
  }

  arrivals
}

test "a receiver agrees with the plain version on a rough link, and offers no tick twice or late" (
  seed: u64,
  ticks_to_wrap: u8,
) {
  var rng = random.new(seed)
  layout = draw_layout(edit rng, least_span: 1)
  frames = draw_rough_frames(edit rng, layout, ~u32(ticks_to_wrap))
  for most_patience in [0, 2, 1000] {
    var receiver = Receiver.new(layout), offered = Set<u32>()
    var model = PlainReceiver {
      frame_size: layout.frame_size(),
      delay: layout.delay,
      span: layout.span,
      past: Past { delay: layout.delay },
    }

    for frame in frames {
      patience = rng.between(0, most_patience)
      made = call(edit receiver, frame, patience)
      expect made == model.receive(frame, patience)
      for (added_at, _, _) in made.offers {
        expect not offered.has(added_at) and frame.load_le32(0) -% added_at <= layout.delay
        offered.add(added_at)
      }
    }
  }
}

test "whatever the restarts and the receiver's delay, only what was packed is offered" (seed: u64) {
  var rng = random.new(seed), first = 0, packed = Set<Contents>()
  layout = draw_layout(edit rng, least_span: 1)
  var receivers = List.filled_by(10 - layout.span, more => {
    Receiver.new(Layout.new(layout.frame_size(), layout.span + more, layout.span))
  })

  for _ in 0..8 {
    (placed, frames) = pack_and_compare(layout, draw_inputs(edit rng, layout, 20), u32.wrap(first))
    lifetime = rng.between(1, 20)
    for n, frame in frames[..lifetime] {
      if placed[n] is some(sent) { packed.add(expected_contents(u32.wrap(first + n), sent)) }

      if rng.below(8) == 0 { continue }
      for edit receiver in receivers {
        _ = receiver.receive(frame, (added_at, record) => {
          expect packed.has(contents_of(added_at, record))
        }) catch _ {}
      }
    }

    first += lifetime + rng.between(-3, 2)
  }
}

// A receiver that looked at every waiting notice at every frame would run out of time here.
test "the longest delay, with tens of thousands of notices waiting for their bytes" {
  layout = Layout.new(24, 65_534, span: 1)
  var packer = Packer.new(layout, 0), receiver = Receiver.new(layout), added = 0, offered = 0
  for tick in 0..3 * layout.delay {
    if tick < 2 * layout.delay {
      // Once the window is full, most of these are trimmed to nothing, and overtake the rest.
      _ = packer.add([Section { tag: 1, need: :optional(0), bytes: "" }])
      added += 1
    }

    _ = receiver.receive(packer.tick(), (_, _) => { offered += 1 })
  }

  expect offered == added
}
