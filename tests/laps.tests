// Ticks come around again after a lap of 2^32. Damage mustn't make the receiver take an old tick
// for the next lap's, or a new one for the last lap's.
import framepack { Layout, Packer, Section }
import random
import ./sender { draw_inputs, draw_layout, pack_and_compare }
import ./turbine { offered_by, status_frames, ticks, with_repair, with_tick, without_repair }

fn with_top_bit_flipped(frame: [u8]) -> List<u8> {
  with_tick(copy frame, frame.load_le32(0) ^ 0x8000_0000)
}

// Frames 100 to 120. Record 102 has no sections, so its header alone can offer it.
fn with_empty_record(layout: Layout) -> List<List<u8>> {
  var packer = Packer.new(layout, 100)
  List.filled_by(21, n => {
    _ = packer.add([Section { tag: 1, need: :required, bytes: "T7 fine" }][..Int(n != 2)])
    copy packer.tick()
  })
}

test "two ticks that are far off don't make a record come twice" {
  layout = Layout.new(37, delay: 3, span: 2)
  var frames = with_empty_record(layout)
  frames[3] = with_tick(frames[3], 1_500_000_000)
  frames[4] = with_tick(frames[4], 3_000_000_000)
  expect offered_by(layout, frames) == ticks(100, 102) + ticks(105, 120)
}

test "three ticks with the top bit flipped don't make a record come twice" {
  layout = Layout.new(37, delay: 6, span: 2)
  var frames = with_empty_record(layout)
  for n in 3..=5 { frames[n] = with_top_bit_flipped(frames[n]) }
  expect offered_by(layout, frames) == ticks(100, 102) + ticks(108, 120)
}

test "a damaged copy among repeated frames doesn't make a record come twice" {
  frames = status_frames(without_repair(), count: 21)
  arrivals = frames[..6] + [with_top_bit_flipped(frames[4])] + frames[1..]
  expect offered_by(without_repair(), arrivals) == ticks(100, 118)
}

// It's near a whole lap or half of one, one bit, or anything at all.
fn draw_error(edit rng: random.Rng) -> u32 {
  near = rng.between(-12, 12)
  u32.wrap([near, (1 << 31) + near, 1 << rng.below(32), rng.below(1 << 32)][rng.below(4)])
}

test "no record comes twice, whichever ticks are damaged and whichever frames come again" (
  seed: u64,
  ticks_to_wrap: u8,
) {
  var rng = random.new(seed)
  layout = draw_layout(edit rng)
  (_, frames) = pack_and_compare(layout, draw_inputs(edit rng, layout, 80), ~u32(ticks_to_wrap))
  for damage in [5, 30, 70] {
    var arrivals = List<List<u8>>(), n = 0, error: u32 = 0
    while n < frames.size and arrivals.size < 400 {
      if rng.below(3) == 0 {
        error = if rng.below(100) < damage { draw_error(edit rng) } else { 0 }
      }

      arrivals.push(with_tick(frames[n], frames[n].load_le32(0) +% error))
      n = if rng.below(12) == 0 { max(n + rng.between(-12, 3), 0) } else { n + 1 }
    }

    offered = offered_by(layout, arrivals)
    expect Set.of(offered).size == offered.size
  }
}

test "no record comes twice, however many steps the damage takes to go around" {
  step: u32 = each(1 << 16, 1 << 24, 1 << 30)
  laps = each(1, 3)
  frames = status_frames(without_repair())
  damaged = List.filled_by((laps << 32) / step - 1, n => {
    with_tick(frames[9], 109 +% u32.wrap(n + 1) *% step)
  })

  expect offered_by(without_repair(), frames[..10] + damaged + frames) == ticks(100, 113)
}

// This many frames from tick 100, and a few from each restart on the way around.
fn first_lap(layout: Layout, count: Size) -> List<List<u8>> {
  restarts: List<u32> = [1 << 30, 2 << 30, 3 << 30]
  status_frames(layout, count: count)
    + restarts.flat_map(tick => status_frames(layout, tick, count: 10))
}

test "three ticks with the top bit flipped don't silence a receiver on its second lap" {
  layout = without_repair()
  earlier = first_lap(layout, count: 6000)
  var frames = status_frames(layout, first_tick: 1000, count: 3000)
  for n in 100..=102 { frames[n] = with_top_bit_flipped(frames[n]) }
  expect offered_by(layout, earlier + frames)
    == offered_by(layout, earlier) + ticks(1000, 1097) + ticks(1105, 3997)
}

test "on any lap, records come again soon after a few ticks with the same damage" (seed: u64) {
  var rng = random.new(seed)
  layout = draw_layout(edit rng)
  (placed, frames) = pack_and_compare(layout, draw_inputs(edit rng, layout, 50), 100)

  // Each lap uses the ticks that the last will, and restarts on its way around.
  var lap = copy frames
  for quarter in 1..=3 {
    var packer = Packer.new(layout, u32(quarter << 30))
    _ = packer.add([])
    for _ in 0..=layout.delay { lap.push(copy packer.tick()) }
  }

  for laps in 0..=2 {
    earlier = List.filled(laps, lap).flat_map(it => it)
    first = rng.below(20)
    count = rng.between(1, 6)
    error = draw_error(edit rng)
    var arrivals = copy frames
    for n in first..first + count { arrivals[n] = with_tick(frames[n], u32(100 + n) +% error) }
    offered = offered_by(layout, earlier + arrivals)[offered_by(layout, earlier).size..]
    for tick in first + 2 * count + 2..placed.size {
      expect offered.has(u32(100 + tick)) == (placed[tick] is not none)
    }
  }
}

test "outages that add up to less than a lap cost a young receiver no record" {
  layout = with_repair()
  outage: u32 = each(1 << 30, 1_400_000_000, 0x7fff_ffe0)
  var frames = status_frames(layout), first_tick: u32 = 100
  while Int(first_tick) + 2 * outage < 1 << 32 {
    first_tick += outage
    var idle = Packer.new(layout, first_tick)
    frames.push(copy idle.tick())
  }

  first_tick += outage
  expect offered_by(layout, frames + status_frames(layout, first_tick))
    == ticks(100, 115) + ticks(first_tick, first_tick + 15)
}

test "a record that's awaited as a short gap passes halfway around comes just once" {
  // It takes frames 100 to 102, and 101 is rebuilt by 103.
  layout = Layout.new(37, delay: 6, span: 2)
  var packer = Packer.new(layout, 100)
  _ = packer.add([Section { tag: 1, need: :required, bytes: "T7 has a long status" }])
  frames = List.filled_by(4, _ => copy packer.tick())

  earlier = frames[..each(0, 3)]
  halfway = status_frames(layout, first_tick: 0x8000_0065, count: 1)
  offered = offered_by(layout, earlier + halfway + [0, 2, 3].map(n => frames[n]))
  expect offered.sorted() == [100, 0x8000_0065]
}
