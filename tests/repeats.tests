// A repeat is an old frame at a tick that the receiver has already accepted.
import framepack { Layout }
import random
import ./sender { draw_any_layout, draw_offers }
import ./turbine { delivered, play, send, times, without_repair }

test "three repeats in a row cost nothing" {
  frames = send(without_repair(), count: 21)
  repeats = frames[each(1, 7)..][..3]
  expect play(without_repair(), frames[..10] + repeats + frames[10..])[10..]
    == times(3, "out_of_order") + delivered(108, 118)
}

test "a radio that sends every four frames twice costs nothing" {
  layout = Layout.new(frame_size: 128, delay: 8)
  frames = send(layout, count: 1000)
  expected = times(8, "idle") + delivered(100, 1091)
  expect play(layout, frames.chunks(4).list().flat_map(four => four + four))
    == expected.chunks(4).list().flat_map(four => four + times(4, "out_of_order"))
}

// Some senders add no record, and some outages are as long as they can be.
fn draw_lossy_link(edit rng: random.Rng, layout: Layout) -> List<(Int, List<u8>)> {
  var link = List<(Int, List<u8>)>(), first = rng.below(1 << 32)
  last_start = first + (1 << 32) - 100
  for _ in 0..12 {
    offers = draw_offers(edit rng, layout, [0, 20][rng.below(2)]) + List.filled(4, none)
    (_, frames) = sender.send(layout, offers, u32.wrap(first))
    loss = [0, 10, 50][rng.below(3)]
    for n, frame in frames {
      if n == 0 or rng.below(100) >= loss { link.push((first + n, frame)) }
    }

    outage = [rng.below(1000), 1 << 30, rng.below(1 << 31), 1 << 31][rng.below(4)]
    first = min(first + frames.size + outage, link[link.size - 1].0 + 0x7fff_ffff)
    if first > last_start { break }
  }

  link
}

test "on a lossy link, copies of accepted frames change no other frame's answer" (seed: u64) {
  var rng = random.new(seed), arrivals = List<List<u8>>(), expected = List<Text>()
  layout = draw_any_layout(edit rng)
  link = draw_lossy_link(edit rng, layout)
  for n, answer in play(layout, link.map(((_, frame)) => frame)) {
    arrivals.push(link[n].1)
    expected.push(answer)
    from = if rng.below(2) == 0 { rng.between(0, n) } else { max(n - rng.below(8), 0) }
    for (tick, frame) in link[from..n + 1].first_items(rng.below(6)) {
      // One that's any older looks like a frame after an outage.
      if link[n].0 - tick > 1 << 31 { continue }
      arrivals.push(frame)
      expected.push("out_of_order")
    }
  }

  expect play(layout, arrivals) == expected
}
