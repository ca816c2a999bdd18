// Short links at the edges of the rules, worked by hand. Ticks start at 100, and a frame or a
// record is named by its real tick.
import framepack { BadFrame, Fitted, Layout, Outcome, Packer, Receiver, Section }
import ./turbine {
  answers_to, offered_by, status_frames, ticks, times, with_repair, with_tick, without_repair,
}

fn layout_refusal(frame_size: Int, delay: Int, span: Int) -> Text {
  _ = Layout.new(frame_size, delay, span) catch refusal { return "{refusal}" }
  panic("the layout wasn't refused")
}

test layout_refusal {
  14, -1, 0     => "the delay can't be negative"
  14, 65_535, 0 => "the bodies of delay + 1 frames can't exceed 65535 bytes"
  37, 2, 3      => "the span has to be from 0 to the delay"
}

expect layout_refusal(13, 0, 0)
  == "a frame has to be larger than its header of 13 bytes, "
    + "or with repair, than 22 bytes plus the span"

fn frame_refusal(refusal: BadFrame) -> Text { "{refusal}" }

test frame_refusal {
  :wrong_size   => "the frame isn't the size that the layout gives"
  :bad_header   => "the frame's header is impossible in this layout"
  :out_of_order => "the frame's tick isn't later than the last one that was accepted"
  :reused_tick  => "a different frame with this tick has already been accepted"
}

// Adds one required section of this size, and says what came of it.
fn add_required(edit packer: Packer, size: Size) -> Text {
  _ = packer.add([Section { tag: 1, need: :required, bytes: "x".repeat(size) }]) catch refusal {
    return "{refusal}"
  }

  "taken"
}

test "a record that fills the window leaves one body for the next, whose refusals say why" {
  var packer = Packer.new(without_repair(), 100)
  expect packer.add([Section { tag: 1, need: :optional(0), bytes: "x".repeat(54) }])
    == Fitted { size: 57, is_trimmed: false }

  _ = packer.tick()
  expect add_required(edit packer, 17) == "the record's required sections don't fit in 19 bytes"
  expect add_required(edit packer, 16) == "taken"
  expect add_required(edit packer, 0) == "a record has already been added at this tick"
}

// Frames 110 to 112 are lost, and then there are this many more gaps of four frames. Returns the
// answers to those three when they come after frame 499, and to frames 500 to 502.
fn answers_to_late_frames(later_gaps: Int) -> List<Text> {
  frames = status_frames(without_repair(), count: 403)
  in_time = frames[..400].filter(frame => {
    tick = frame.load_le32(0)
    not (110 <= tick <= 112 or (120 <= tick < 120 + 10 * later_gaps and tick % 10 < 4))
  })

  answers_to(without_repair(), in_time + frames[10..13] + frames[400..])[in_time.size..]
}

test "late frames in the gap before the oldest of the last 32 runs cause a step back" {
  expect answers_to_late_frames(later_gaps: 31)
    == times(2, "out_of_order") + ["lost", "lost, missed 387", "lost", "delivered 500"]
}

test "late frames in an older gap are taken for repeats" {
  expect answers_to_late_frames(later_gaps: 32)[..4] == times(3, "out_of_order") + ["delivered 498"]
}

test "a link that loses every third frame is silent until it passes a damaged tick" {
  var sent = status_frames(without_repair(), count: 1000)
  sent[102] = with_tick(sent[102], 1000)
  arrived = ticks(100, 1099).filter(tick => tick % 3 != 2)
  frames = arrived.map(tick => sent[tick - 100])
  expect offered_by(without_repair(), frames)
    == (ticks(100, 199) + ticks(1000, 1096)).filter(tick => tick % 3 == 1)

  refused = arrived.count(tick => 204 <= tick <= 1000)
  expect answers_to(without_repair(), frames)[arrived.count(tick => tick < 202)..][..refused + 2]
    == times(1, "lost, missed 798") + times(refused, "out_of_order") + ["delivered 1000, missed 1"]
}

test "a restart can lose a record with no sign in any receipt" {
  var packer = Packer.new(with_repair(), 100)
  before = List.filled_by(6, n => {
    text = if n == 5 { "T7 on fire, stop" } else { "T7 fine" }
    _ = packer.add([Section { tag: 1, need: :required, bytes: text }])
    copy packer.tick()
  })

  answers =
    answers_to(with_repair(), before + status_frames(with_repair(), first_tick: 106, count: 6))
  expect answers[..3] == ["idle 100", "idle 101", "idle 102"]
  expect answers[3..6] == ["delivered 103", "delivered 104", "delivered"]
  expect answers[6..9] == ["idle 106", "idle 107", "idle 108"]
  expect answers[9..] == ["delivered 109", "delivered 110", "delivered 111"]
}

// A record's tick, whether it was trimmed, and how many sections it has.
type Outline = (u32, Bool, Size)

test "a record that's trimmed to nothing overtakes the one that took its room" {
  var packer = Packer.new(with_repair(), 100), receiver = Receiver.new(with_repair())
  answers: List<(Outcome, List<Outline>)> = List.filled_by(5, n => {
    if n == 0 {
      _ = packer.add([Section { tag: 1, need: :required, bytes: "x".repeat(37) }])
    }

    if n == 1 {
      _ = packer.add([Section { tag: 1, need: :optional(0), bytes: "x".repeat(8) }])
    }

    var offers = List<Outline>()
    receipt = receiver.receive(packer.tick(), (added_at, record) => {
      offers.push((added_at, record.is_trimmed, record.sections().count()))
    })

    (receipt.outcome, offers)
  })

  expect answers == [
    (:idle, []),
    (:idle, [(101, true, 0)]),
    (:idle, []),
    (:delivered, [(100, false, 1)]),
    (:delivered, []),
  ]
}
