// A turbine reports to the shore through a storm, over a radio that loses one frame.
import framepack { Layout, Packer, Receiver, Record, Section }

table Topic | need: framepack.Need {
  status    | :required
  alarms    | :optional(1)
  vibration | :optional(2)
}

// The size of each topic's reading at each tick. A real turbine would have the readings themselves.
const reports: List<List<(Topic, Size)>> = [
  [(:status, 8)],
  [(:status, 8)],
  [(:status, 8), (:vibration, 100)],
  [(:status, 8), (:alarms, 30), (:vibration, 100)],
  [(:status, 200)],
  [(:status, 8), (:alarms, 12)],
  [(:status, 8)],
  [(:status, 8), (:vibration, 60)],
]

const reading = [u8(0x55); 200]
const jammed_tick = 6

fn main() {
  layout = Layout.new(frame_size: 52, delay: 3)
  var packer = Packer.new(layout, first_tick: 0), receiver = Receiver.new(layout)

  // The extra ticks at the end let the last records leave.
  for tick in 0..reports.size + layout.delay {
    Console.print("tick {tick}")
    if reports.get(tick) is some(report) { add_report(edit packer, report) }
    frame = packer.tick()
    if tick == jammed_tick {
      Console.print("  radio:   the frame is lost")
      continue
    }

    receipt = receiver.receive(frame, (added_at, record) => {
      Console.print("  shore:   tick {added_at}'s record has {describe(record)}")
    })

    if receipt.missed_frames > 0 {
      Console.print("  shore:   missed {receipt.missed_frames.with_noun("frame", "frames")}")
    }

    if receipt.outcome is :lost {
      Console.print("  shore:   a record had bytes in a lost frame")
    }
  }
}

fn add_report(edit packer: Packer, report: [(Topic, Size)]) {
  sections = report.map(((topic, size)) => Section {
    tag: u8(Int(topic)),
    need: topic.need,
    bytes: reading[..size],
  })

  room = packer.room()
  fitted = packer.add(sections) catch refusal {
    Console.print("  turbine: {refusal}")
    return
  }

  note = if fitted.is_trimmed { ", after trimming" } else { "" }
  Console.print("  turbine: packed {fitted.size} bytes where there was room for {room}{note}")
}

fn describe(record: Record) -> Text {
  names = record.sections().map(((tag, bytes)) => {
    "{Topic.all.get(tag)?.name else "an unknown section"} ({bytes.size} bytes)"
  })

  names.join(", ") + if record.is_trimmed { ", and was trimmed" } else { "" }
}
