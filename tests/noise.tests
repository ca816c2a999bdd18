// Noise often damages the ticks of two frames running. However much came before, the receiver has
// to recover from such a pair as it does when it's new.
import framepack { Layout }
import ./turbine { offered_by, play, send, ticks, times, with_repair, without_repair }

// Frames 100 to 10,099. Nine have a damaged tick each, and then 2,000 and 2,001 are a pair.
fn noisy_run(layout: Layout) -> List<List<u8>> {
  var frames = send(layout, count: 10_000)
  for k in 1..=9 { frames[10 * k].store_le32(0, u32(k * k * 1000)) }
  frames[1900].store_le32(0, 1_000_000)
  frames[1901].store_le32(0, 2_000_000)
  frames
}

// The records that come after this one, in a run where none comes twice.
fn offered_after(last: u32, layout: Layout, frames: [List<u8>]) -> List<u32> {
  offered = offered_by(layout, frames)
  expect Set.of(offered).size == offered.size
  offered.filter(tick => tick > last)
}

test "it recovers from a pair after nine damaged ticks" {
  frames = noisy_run(without_repair())
  expect offered_after(1997, without_repair(), frames) == ticks(2004, 10_097)
  expect play(without_repair(), frames)[1900..1907]
    == ["lost, missed 998000", "lost, missed 999999"]
      + times(2, "out_of_order")
      + times(2, "lost")
      + ["delivered 2004"]
}

test "it recovers from that pair with repair" {
  expect offered_after(1999, with_repair(), noisy_run(with_repair())) == ticks(2004, 10_099)
}

test "it recovers from that pair when each frame comes twice" {
  frames = noisy_run(without_repair()).flat_map(frame => [frame, frame])
  expect offered_after(1997, without_repair(), frames) == ticks(2004, 10_097)
}

test "each of a day's 863 pairs costs six records" {
  var frames = send(without_repair(), count: 86_400)
  for k in 1..=863 {
    frames[100 * k].store_le32(0, u32(100 + 100 * k + (1 << (10 + k % 10))))
    frames[100 * k + 1].store_le32(0, u32(101 + 100 * k + (1 << 24)))
  }

  offered = offered_by(without_repair(), frames)
  expect offered.size == 86_398 - 5178
  expect offered == ticks(100, 86_497).filter(tick => tick < 198 or 4 <= tick % 100 < 98)
}
