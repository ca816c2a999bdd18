// A stray is the first frame of another sender, which lands among the link's own.
import ./turbine { offered_by, send, ticks, with_repair }

fn stray(tick: u32) -> List<u8> { send(with_repair(), tick, count: 1)[0] }

test "eight strays from far ahead don't silence the link" {
  var frames = send(with_repair(), count: 20_000)
  for k in reverse 1..=8 { frames.insert(100 * k, stray(u32(k * k * 1_000_000 + k))) }
  offered = offered_by(with_repair(), frames)
  expect offered.last_items(19_199) == [64_000_008] + ticks(902, 20_099)
}

test "a stray after outages costs none of the records before it" {
  var frames = List<List<u8>>()
  for k in 0..7 {
    frames.extend(send(with_repair(), u32(100 + k * 100_000), count: 100))
  }

  last = send(with_repair(), 700_100, count: 3700)
  offered = offered_by(with_repair(), frames + last[..100] + [stray(703_800)] + last[100..])
  expect offered[800..] == [703_800] + ticks(700_202, 703_799)
}
