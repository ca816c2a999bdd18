// Times a tick at each end of a link, on records that vary greatly in size.
import framepack { Layout, Packer, Receiver, Section }
import random

const ticks = 10_000_000
const contents = [u8(0x55); 0xffff]

// Most records are small. One in eight also has two large sections, which don't always fit.
fn draw_records(layout: Layout) -> List<List<Section>> {
  var rng = random.new(1)
  List.filled_by(4096, _ => {
    var sections: List<Section> = [
      Section { tag: 0, need: :required, bytes: contents[..rng.below(layout.body_size / 4)] },
      Section { tag: 1, need: :optional(1), bytes: contents[..rng.below(layout.body_size / 2)] },
    ]

    if rng.below(8) == 0 {
      for rank in [u8(3), 2] {
        bytes = contents[..rng.below(layout.window() / 2)]
        sections.push(Section { tag: rank, need: :optional(rank), bytes })
      }
    }

    sections
  })
}

// Runs the sender for all the ticks, and hands each frame to `radio`.
fn run<E>(label: Str, layout: Layout, records: [List<Section>], radio: fn([u8]) -> Int fails E) {
  var packer = Packer.new(layout, first_tick: 0), trimmed = 0, total = 0
  start = Clock.monotonic()
  for tick in 0..ticks {
    trimmed += Int(packer.add(records[tick % records.size]).is_trimmed)
    total += radio(packer.tick())
  }

  nanos = (Clock.monotonic() - start).micros() * 1000 / ticks
  Console.print("  {label}: {nanos} ns a tick ({trimmed * 100 / ticks}% trimmed, check {total})")
}

// Hands each frame to a receiver.
fn run_both_ends(label: Str, layout: Layout, records: [List<Section>]) {
  var receiver = Receiver.new(layout)
  run(label, layout, records, frame => {
    var check = 0
    _ = receiver.receive(frame, (_, record) => {
      for (_, bytes) in record.sections() { check +%= bytes.size }
    })

    check
  })
}

// These keep the window nearly full, so that most of the last `delay` notices are waiting for their
// bytes. The empty record overtakes them all.
fn backlog(layout: Layout) -> List<List<Section>> {
  large = Section { tag: 0, need: :optional(0), bytes: contents[..2 * layout.body_size] }
  [[large], [large], []]
}

fn main() {
  for (frame_size, delay) in [(64, 4), (256, 8), (1500, 16)] {
    for span in [0, delay / 2] {
      layout = Layout.new(frame_size, delay, span)
      Console.print("frames of {frame_size} bytes, with a delay of {delay} and a span of {span}")
      run("packing", layout, draw_records(layout), frame => Int(frame[frame.size - 1]))
      run_both_ends("packing and receiving", layout, draw_records(layout))
    }
  }

  Console.print("a full window, in frames of 37 bytes with a span of 2")
  for delay in [6, 60, 600, 6000] {
    layout = Layout.new(37, delay, span: 2)
    run_both_ends("a delay of {delay}", layout, backlog(layout))
  }
}
