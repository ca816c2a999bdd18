// Ticks come around again after a lap of 2^32. Damage mustn't make the receiver take an old tick
// for the next lap's, or a new one for the last lap's.
import framepack { Layout, Packer, Section }
import ./turbine { offered_by, send, ticks, with_tick, without_repair }

fn with_top_bit_flipped(frame: [u8]) -> List<u8> {
  with_tick(copy frame, frame.load_le32(0) ^ 0x8000_0000)
}

// Frames 100 to 120. Record 102 has no sections, so its header alone can offer it.
fn with_empty_record(layout: Layout) -> List<List<u8>> {
  var packer = Packer.new(layout, 100)
  List.filled_by(21, n => {
    _ = packer.add([Section { tag: 1, need: :required, bytes: "T7 fine" }][..Int(n != 2)])
    copy packer.tick()
  })
}

test "two ticks that are far off don't make a record come twice" {
  layout = Layout.new(37, delay: 3, span: 2)
  var frames = with_empty_record(layout)
  frames[3] = with_tick(frames[3], 1_500_000_000)
  frames[4] = with_tick(frames[4], 3_000_000_000)
  expect offered_by(layout, frames) == ticks(100, 102) + ticks(105, 120)
}

test "three ticks with the top bit flipped don't make a record come twice" {
  layout = Layout.new(37, delay: 6, span: 2)
  var frames = with_empty_record(layout)
  for n in 3..=5 { frames[n] = with_top_bit_flipped(frames[n]) }
  expect offered_by(layout, frames) == ticks(100, 102) + ticks(108, 120)
}

test "a damaged copy among repeated frames doesn't make a record come twice" {
  frames = send(without_repair(), count: 21)
  arrivals = frames[..6] + [with_top_bit_flipped(frames[4])] + frames[1..]
  expect offered_by(without_repair(), arrivals) == ticks(100, 118)
}
