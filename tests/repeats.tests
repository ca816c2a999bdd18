// A repeat is an old frame at a tick that the receiver has already accepted.
import framepack { Layout }
import random
import ./sender { draw_inputs, draw_layout, pack_and_compare }
import ./turbine {
  answers_to, delivered, offered_by, status_frames, ticks, times, with_repair, with_tick,
  without_repair,
}

test "three repeats in a row cost nothing" {
  frames = status_frames(without_repair(), count: 21)
  repeats = frames[each(1, 7)..][..3]
  expect answers_to(without_repair(), frames[..10] + repeats + frames[10..])[10..]
    == times(3, "out_of_order") + delivered(108, 118)
}

test "a radio that sends every four frames twice costs nothing" {
  layout = Layout.new(frame_size: 128, delay: 8)
  frames = status_frames(layout, count: 1000)
  expected = times(8, "idle") + delivered(100, 1091)
  expect answers_to(layout, frames.chunks(4).list().flat_map(four => four + four))
    == expected.chunks(4).list().flat_map(four => four + times(4, "out_of_order"))
}

test "a repeat neither lengthens nor breaks a row" {
  var frames = status_frames(without_repair())
  frames[3] = with_tick(frames[3], 65_639)
  repeat = frames[each(0..=3)]
  answers = answers_to(without_repair(), frames[..5] + [repeat, frames[5], repeat] + frames[6..])
  expect answers[4..] == times(4, "out_of_order") + times(2, "lost") + delivered(106, 113)
}

test "a sender that restarts at used ticks is refused until it passes them" {
  frames = status_frames(without_repair())[..10] + status_frames(without_repair(), first_tick: 101)
  expect answers_to(without_repair(), frames)[10..]
    == times(9, "out_of_order") + delivered(108, 114)
}

test "late frames in the latest gap cause a step back, and the ones after them are repeats" {
  earlier = List.filled_by(50, k => status_frames(without_repair(), u32(1000 * k), count: 1)[0])
  frames = status_frames(without_repair(), first_tick: 50_000)
  order = [0, 4, 5, 6, 7, 1, 2, 3, 8, 5, 6, 7]
  expect answers_to(without_repair(), earlier + order.map(n => frames[n]))[55..]
    == times(2, "out_of_order") + ["lost", "lost, missed 4"] + times(3, "out_of_order")
}

test "a link recovers from each damaged tick, even among the ticks of earlier ones" {
  var frames = status_frames(without_repair(), count: 2000)
  for k in 1..200 {
    frames[10 * k] = with_tick(frames[10 * k], u32(30 * k + 509))
  }

  offered = offered_by(without_repair(), frames)
  expect offered == ticks(100, 2097).filter(tick => tick < 103 or 3 <= tick % 10 <= 7)
}

// Some senders add no record, and some outages are as long as they can be.
fn draw_lossy_link(edit rng: random.Rng, layout: Layout) -> List<(Int, List<u8>)> {
  var link = List<(Int, List<u8>)>(), first = rng.below(1 << 32)
  last_start = first + (1 << 32) - 100
  for _ in 0..12 {
    inputs = draw_inputs(edit rng, layout, [0, 20][rng.below(2)]) + List.filled(4, none)
    (_, frames) = pack_and_compare(layout, inputs, u32.wrap(first))
    loss = [0, 10, 50][rng.below(3)]
    for n, frame in frames {
      if n == 0 or rng.below(100) >= loss { link.push((first + n, frame)) }
    }

    outage = [rng.below(1000), 1 << 30, rng.below(1 << 31), 1 << 31][rng.below(4)]
    first = min(first + frames.size + outage, link[link.size - 1].0 + 0x7fff_ffff)
    if first > last_start { break }
  }

  link
}

test "on a lossy link, copies of accepted frames change no other frame's answer" (seed: u64) {
  var rng = random.new(seed), arrivals = List<List<u8>>(), expected = List<Text>()
  layout = draw_layout(edit rng)
  link = draw_lossy_link(edit rng, layout)
  for n, answer in answers_to(layout, link.map(((_, frame)) => frame)) {
    arrivals.push(link[n].1)
    expected.push(answer)
    from = if rng.below(2) == 0 { rng.between(0, n) } else { max(n - rng.below(8), 0) }
    for (tick, frame) in link[from..n + 1].first_items(rng.below(6)) {
      // One that's any older looks like a frame after an outage.
      if link[n].0 - tick > 1 << 31 { continue }
      arrivals.push(frame)
      expected.push("out_of_order")
    }
  }

  expect answers_to(layout, arrivals) == expected
}

test "copies stop costing records once the link has recovered from late frames" {
  fours = status_frames(without_repair(), count: 1000).chunks(4).list()
  var arrivals = copy fours[0]
  for n in 1..fours.size {
    if n != 5 { arrivals.extend(fours[n]) }
    arrivals.extend(fours[n - 1])
  }

  offered = offered_by(without_repair(), arrivals)
  expect offered.filter(tick => tick >= 128) == ticks(128, 1097)
  expect Set.of(offered).size == offered.size
}

// Each block of frames is followed by a copy of what arrived `lag` blocks earlier. On a lossy link
// that can be hundreds of runs ago. If a step back left those forgotten, each copy would cause
// another, which would forget the next.
test "however far the copies lag, they stop costing records after a step back" (seed: u64) {
  var rng = random.new(seed)
  layout = [without_repair(), with_repair()][rng.below(2)]
  size = rng.between(4, 10)
  loss = [0, 10, 25][rng.below(3)]
  lag = 1 << rng.below(8)
  sent = status_frames(layout, count: 900 * size).chunks(size).list()

  // An outage takes blocks 200 to 219, and the last of them comes in place of its copy.
  blocks = List.filled_by(sent.size, n => {
    if 200 <= n < 220 { [] } else { sent[n].filter(_ => rng.below(100) >= loss) }
  })

  var arrivals = List<List<u8>>()
  for n, block in blocks {
    arrivals.extend(block)
    if n >= lag {
      arrivals.extend(if n - lag == 219 { sent[219] } else { blocks[n - lag] })
    }
  }

  recovered = sent[800][0].load_le32(0)
  expect offered_by(layout, arrivals).filter(tick => tick >= recovered)
    == offered_by(layout, blocks.flat_map(block => block)).filter(tick => tick >= recovered)
}
