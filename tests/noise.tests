// Noise often damages the ticks of several frames running, as a *pair* or as a *burst* of up to 32.
// Whatever noise, losses and outages came before, the receiver has to recover as it does when it's
// new.
import framepack { BadFrame, Layout, Packer, Receiver }
import random
import ./sender { draw_layout }
import ./turbine {
  answers_to, offered_by, status_frames, ticks, times, with_repair, with_tick, without_repair,
}

// Frames 100 to 10,099. Nine have a damaged tick each, and then 2,000 and 2,001 are a pair.
fn noisy_frames(layout: Layout) -> List<List<u8>> {
  var frames = status_frames(layout, count: 10_000)
  for k in 1..=9 { frames[10 * k].store_le32(0, u32(k * k * 1000)) }
  frames[1900].store_le32(0, 1_000_000)
  frames[1901].store_le32(0, 2_000_000)
  frames
}

// The records that come after this one, on a link where none comes twice.
fn offered_after(last: u32, layout: Layout, frames: [List<u8>]) -> List<u32> {
  offered = offered_by(layout, frames)
  expect Set.of(offered).size == offered.size
  offered.filter(tick => tick > last)
}

test "it recovers from a pair after nine damaged ticks" {
  frames = noisy_frames(without_repair())
  expect offered_after(1997, without_repair(), frames) == ticks(2004, 10_097)
  expect answers_to(without_repair(), frames)[1900..1907]
    == ["lost, missed 998000", "lost, missed 999999"]
      + times(2, "out_of_order")
      + times(2, "lost")
      + ["delivered 2004"]
}

test "it recovers from that pair with repair" {
  expect offered_after(1999, with_repair(), noisy_frames(with_repair())) == ticks(2004, 10_099)
}

test "it recovers from that pair when each frame comes twice" {
  frames = noisy_frames(without_repair()).flat_map(frame => [frame, frame])
  expect offered_after(1997, without_repair(), frames) == ticks(2004, 10_097)
}

test "each of a day's 863 pairs costs six records" {
  var frames = status_frames(without_repair(), count: 86_400)
  for k in 1..=863 {
    frames[100 * k].store_le32(0, u32(100 + 100 * k + (1 << (10 + k % 10))))
    frames[100 * k + 1].store_le32(0, u32(101 + 100 * k + (1 << 24)))
  }

  offered = offered_by(without_repair(), frames)
  expect offered.size == 86_398 - 5178
  expect offered == ticks(100, 86_497).filter(tick => tick < 198 or 4 <= tick % 100 < 98)
}

test "it recovers from a pair that follows seven outages and a lost frame" {
  layout = without_repair()
  earlier = List.filled_by(7, k => status_frames(layout, u32(100 + k * 100_000), count: 100))
  var frames = status_frames(layout, first_tick: 700_100, count: 10_000)
  frames[101].store_le32(0, 750_000)
  frames[102].store_le32(0, 2_000_000)
  _ = frames.remove(99)
  expect offered_after(700_200, layout, earlier.flat_map(it => it) + frames)
    == ticks(700_205, 710_097)
}

test "it recovers from three damaged ticks that follow seven outages" {
  layout = without_repair()
  earlier = List.filled_by(7, k => status_frames(layout, u32(100 + k * 100_000), count: 100))
  var frames = status_frames(layout, first_tick: 700_100, count: 10_000)
  for n, tick in [u32(750_000), 750_001, 2_000_000] { frames[100 + n].store_le32(0, tick) }
  expect offered_after(700_200, layout, earlier.flat_map(it => it) + frames)
    == ticks(700_205, 710_097)
}

// A link that knows nothing of what its receiver remembers. A *fresh* frame is a sound one at a
// tick that was never accepted, so three in a row must never all be `out_of_order`.
type NoisyLink {
  packer: Packer,
  receiver: Receiver,
  copies: Size,
  accepted: Set<u32> = Set(),
  fresh_refused: Int = 0,
}

// Sends the next frame with these bits of its tick flipped, and says whether it was accepted.
fn NoisyLink.pass(edit self, flipped: u32 = 0) -> Bool {
  _ = @packer.add([])
  sent = copy @packer.tick()
  tick = sent.load_le32(0) ^ flipped
  is_fresh = flipped == 0 and not @accepted.has(tick)
  var refusals = List<BadFrame>()
  for _ in 0..@copies {
    _ = @receiver.receive(with_tick(sent, tick), (_, _) => {}) catch refusal {
      refusals.push(refusal)
    }
  }

  is_accepted = refusals.size < @copies
  is_refused = refusals.count(refusal => refusal is :out_of_order) == @copies
  if is_accepted { @accepted.add(tick) }
  @fresh_refused = if is_fresh and is_refused { @fresh_refused + 1 } else { 0 }
  expect @fresh_refused < 3
  is_accepted
}

fn draw_link(edit rng: random.Rng) -> NoisyLink {
  layout = draw_layout(edit rng)
  NoisyLink {
    packer: Packer.new(layout, u32.wrap(rng.between(-2000, 2000))),
    receiver: Receiver.new(layout),
    copies: Size(rng.between(1, 2)),
  }
}

test "no number of pairs makes it refuse three fresh frames in a row" (seed: u64) {
  var rng = random.new(seed), link = draw_link(edit rng)
  bits = rng.between(8, 32)
  for _ in 0..100 {
    while not link.pass() {}
    for _ in 0..rng.between(1, 20) { expect link.pass() }
    for _ in 0..2 { _ = link.pass(flipped: 1 << rng.below(bits)) }
  }
}

test "nor does a burst of up to 32 with any damage, whatever was lost before it" (seed: u64) {
  var rng = random.new(seed), link = draw_link(edit rng)
  for _ in 0..100 {
    while not link.pass() {}
    for _ in 0..rng.below(5) {
      lost = [0, 1, rng.below(1 << 20)][rng.below(3)]
      link.packer = Packer.new(link.packer.layout, link.packer.now +% u32(lost))
      expect link.pass()
    }

    for _ in 0..[2, rng.between(1, 32)][rng.below(2)] {
      _ = link.pass(flipped: u32(rng.between(1, (1 << rng.between(1, 32)) - 1)))
    }
  }
}
