// A stray is the first frame of another sender, which lands among the link's own.
import framepack { Layout, Packer, Section }
import random
import ./sender { draw_inputs, draw_layout, pack_and_compare }
import ./turbine { offered_by, status, status_frames, ticks, with_repair }

// It has the turbine's status, unless it's given other sections or none. Any layout has room for a
// record with no sections.
fn stray(
  tick: u32,
  layout: Layout = with_repair(),
  input: List<Section>? = [status()],
) -> List<u8> {
  var packer = Packer.new(layout, tick)
  if input is some(sections) { _ = packer.add(sections) }
  copy packer.tick()
}

test "eight strays from far ahead don't silence the link" {
  var frames = status_frames(with_repair(), count: 20_000)
  for k in reverse 1..=8 { frames.insert(100 * k, stray(u32(k * k * 1_000_000 + k))) }
  offered = offered_by(with_repair(), frames)
  expect offered.last_items(19_199) == [64_000_008] + ticks(902, 20_099)
}

test "a stray after outages costs none of the records before it" {
  var frames = List<List<u8>>()
  for k in 0..7 {
    frames.extend(status_frames(with_repair(), u32(100 + k * 100_000), count: 100))
  }

  last = status_frames(with_repair(), 700_100, count: 3700)
  offered = offered_by(with_repair(), frames + last[..100] + [stray(703_800)] + last[100..])
  expect offered[800..] == [703_800] + ticks(700_202, 703_799)
}

// A stray with no record costs what a damaged tick does, and gives nothing to withhold. Every one
// here is beyond the link's last tick, so its record should cost nothing more.
test "lone strays cause no record to be withheld, whatever the losses and outages" (seed: u64) {
  var rng = random.new(seed), first_tick: u32 = 100, frames = List<List<u8>>()
  layout = draw_layout(edit rng)
  for _ in 0..rng.between(1, 10) {
    first_tick += u32(rng.between(40, 100_000))
    frames.extend(pack_and_compare(layout, draw_inputs(edit rng, layout, 30), first_tick).1)
  }

  end = first_tick + 60
  for loss in [0, 10, 40] {
    var with_records = List<List<u8>>(), without = List<List<u8>>()
    rarity = rng.between(2, 20)
    for frame in frames {
      if rng.below(100) < loss { continue }
      with_records.push(frame)
      without.push(frame)
      if rng.below(rarity) > 0 { continue }
      tick = end + u32(rng.below(1 << rng.between(1, 30)))
      with_records.push(stray(tick, layout, input: some([])))
      without.push(stray(tick, layout, input: none))
    }

    expect offered_by(layout, with_records).filter(tick => tick < end)
      == offered_by(layout, without)
  }
}

test "any number of strays in a row don't silence a sound link" {
  frames = status_frames(with_repair(), count: 200)
  strays = List.filled_by(each(2, 9, 100), k => stray(u32(1000 + k * k * 10_000)))
  offered = offered_by(with_repair(), frames[..100] + strays + frames[100..])
  expect offered.filter(tick => tick < 1000) == ticks(100, 199) + ticks(202, 299)
}
