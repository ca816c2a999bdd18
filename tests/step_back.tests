// Short links in which the receiver steps back, worked by hand.
import framepack { Layout, Packer, Section }
import ./turbine {
  answers_to, delivered, status_frames, times, with_repair, with_tick, without_repair,
}

// Frame 103 arrives with a tick of 65,639.
fn damaged_frames(layout: Layout) -> List<List<u8>> {
  var frames = status_frames(layout)
  frames[3] = with_tick(frames[3], 65_639)
  frames
}

// Frames 100 to 103 of a damaged link without repair.
const jump: List<Text> = ["idle", "idle", "delivered 100", "lost, missed 65536"]

// A row of three without repair, and the frame after it.
const recovery: List<Text> = ["out_of_order", "out_of_order", "lost", "lost"]

test "it steps back to the third frame after a damaged tick" {
  expect answers_to(without_repair(), damaged_frames(without_repair()))
    == jump + recovery + delivered(106, 113)
}

test "a frame whose tick doesn't follow begins a new row" {
  frames = damaged_frames(without_repair())
  expect answers_to(without_repair(), frames[..5] + frames[6..])
    == jump + times(1, "out_of_order") + recovery + delivered(108, 113)
}

test "a frame that's refused for another reason breaks the row" {
  var frames = damaged_frames(without_repair()), other = copy frames[4]
  refusal: Text = each("wrong_size", "bad_header")
  if refusal == "wrong_size" { other.truncate(31) } else { other[8] = 3 }
  frames.insert(5, other)
  expect answers_to(without_repair(), frames)
    == jump + ["out_of_order", refusal] + recovery + delivered(107, 113)
}

test "it steps back a second time" {
  var frames = damaged_frames(without_repair())
  frames[9].store_le32(0, 65_645)
  expect answers_to(without_repair(), frames)
    == jump + recovery + ["delivered 106", "lost, missed 65536"] + recovery + delivered(112, 113)
}

test "a row goes on across the wrap of the tick" {
  var frames = status_frames(without_repair(), first_tick: 4_294_967_291)
  frames[3].store_le32(0, 1000)
  expect answers_to(without_repair(), frames)[3..]
    == times(1, "lost, missed 1002") + recovery + delivered(1, 8)
}

test "with repair, the frame that it steps back to offers its own record" {
  answers = answers_to(with_repair(), damaged_frames(with_repair()))
  expect answers[..4] == ["idle 100", "idle 101", "idle 102", "lost, missed 65536"]
  expect answers[4..9] == ["out_of_order", "out_of_order", "lost 106", "lost 107", "lost 108"]
  expect answers[9..] == delivered(109, 115)
}

test "it has stepped back even if the caller fails on that frame's record" {
  expect answers_to(with_repair(), damaged_frames(with_repair()), fails_on: 106)[6..]
    == ["failed 106", "lost 107", "lost 108"] + delivered(109, 115)
}

test "repeated frames are accepted after a step back, but no record comes twice" {
  frames = status_frames(without_repair(), first_tick: 96, count: 20)
  answers = answers_to(without_repair(), frames[4..14] + frames)
  expect answers[..10] == times(2, "lost") + delivered(100, 107)
  expect answers[10..16] == recovery + delivered(98, 99)

  // It no longer has the checksums up to 104, but it knows that 105 to 107 are what it offered.
  expect answers[16..] == times(5, "lost") + times(3, "delivered") + delivered(108, 113)
}

test "a restarted sender's records are lost at the ticks that were offered, and at no others" {
  layout = without_repair()
  frames = status_frames(layout)[..6] + status_frames(layout, first_tick: 94, "T9 fire")
  expect answers_to(layout, frames)[6..]
    == recovery + delivered(96, 99) + times(4, "lost") + delivered(104, 107)
}

test "with repair, a tick that was offered isn't offered again under a notice" {
  layout = with_repair()
  frames = status_frames(layout)[..4] + status_frames(layout, first_tick: 95, "T9 fire")[..13]
  expect answers_to(layout, frames)[6..]
    == ["idle 97", "lost 98", "lost 99"]
      + times(3, "delivered")
      + ["lost", "lost 104", "lost 105", "lost 106", "delivered 107"]
}

test "a sound frame from far ahead doesn't make it withhold the ticks in between" {
  layout = with_repair()
  var frames = status_frames(layout)
  frames[3] = status_frames(layout, first_tick: 65_639)[0]
  answers = answers_to(layout, frames)
  expect answers[3] == "idle 65639, missed 65536"
  expect answers[4..] == answers_to(layout, damaged_frames(layout))[4..]
}

test "an empty record isn't offered again at its header, and one that it overtook still comes" {
  // 100 fills frames 100 to 105, so 101 is all in frame 106.
  layout = Layout.new(37, delay: 6, span: 2)
  var packer = Packer.new(layout, 100), frames = List<List<u8>>()
  for n in 0..9 {
    if n < 2 {
      _ = packer.add([Section { tag: 1, need: :required, bytes: "x".repeat([57, 7][n]) }])
    }

    if n == 2 { _ = packer.add([]) }
    frames.push(copy packer.tick())
  }

  frames[3].store_le32(0, 65_639)
  answers = answers_to(layout, frames)
  expect answers[2] == "idle 102" and answers[6..] == ["lost", "delivered 101", "delivered"]
}

test "a reused tick breaks the row" {
  layout = without_repair()
  frames = status_frames(layout)[..8] + status_frames(layout, first_tick: 103, "T9 fire")[..4]
  expect answers_to(layout, frames)[8..]
    == ["out_of_order", "out_of_order", "reused_tick", "out_of_order"]
}

test "an accepted frame breaks the row" {
  frames = status_frames(without_repair())
  expect answers_to(without_repair(), [5, 0, 1, 6, 2].map(n => frames[n]))
    == ["lost", "out_of_order", "out_of_order", "lost", "out_of_order"]
}

test "frames that a failed call left uncounted are in the step back's receipt" {
  frames = status_frames(with_repair())
  expect answers_to(with_repair(), [0, 8, 4, 5, 6].map(n => frames[n]), fails_on: 108)
    == ["idle 100", "failed 108", "out_of_order", "out_of_order", "lost 106, missed 7"]
}

test "late frames can offer a record that never came, and the next fresh one counts a gap" {
  frames = status_frames(with_repair())
  expect answers_to(with_repair(), [0, 4, 5, 1, 2, 3, 6].map(n => frames[n]))[3..]
    == ["out_of_order", "out_of_order", "lost 103", "delivered 106, missed 2"]
}

test "it steps back on a link where each frame comes twice" {
  var frames = status_frames(without_repair(), count: 21).flat_map(frame => [frame, frame])
  frames[6] = with_tick(frames[6], 65_639)
  answers = answers_to(without_repair(), frames)
  expect answers[6..10] == times(1, "lost, missed 65536") + times(3, "out_of_order")
  expect answers[10..]
    == (times(2, "lost") + delivered(105, 118)).flat_map(first => [first, "out_of_order"])
}
