// Draws records and packs them, for the tests of a whole link.
import framepack { Layout, Packer, Section }
import random
import ./plain { Part, Placed }
import ./shore { contents_of, expected_contents }

pub type BodySize = Int where 1 <= it <= 40
pub type Delay = Int where 0 <= it <= 8
pub type Percent = Int where 0 <= it <= 100

// What the sender is given at each tick.
pub type Inputs = List<List<Part>?>

// It may have no repair, unless `least_span` is 1 or more.
pub fn draw_layout(edit rng: random.Rng, least_span: Int = 0) -> Layout {
  delay = rng.between(least_span, 9)
  span = rng.between(least_span, delay)
  Layout.new(22 + rng.between(span + 1, 60), delay, span)
}

// Quiet spells fill the reservoir, and bursts empty it.
pub fn draw_inputs(edit rng: random.Rng, layout: Layout, count: Size) -> Inputs {
  var inputs = Inputs(), largest = 0
  for _ in 0..count {
    if rng.below(4) == 0 {
      largest = [0, layout.body_size / 4, layout.body_size, layout.window() / 2][rng.below(4)]
    }

    parts = List.filled_by(rng.below(6), _ => Part {
      tag: u8(rng.below(256)),
      rank: [none, some(u8(0)), some(u8(1)), some(u8(255))][rng.below(4)],
      bytes: rng.bytes(rng.between(0, largest)),
    })

    inputs.push(if rng.below(8) == 0 { none } else { parts })
  }

  inputs
}

fn section_of(part: Part) -> Section {
  Section {
    tag: part.tag,
    need: if part.rank is some(rank) { :optional(rank) } else { :required },
    bytes: part.bytes,
  }
}

// Packs the inputs, and expects just the answers and the frames that the plain version gives.
pub fn pack_and_compare(
  layout: Layout,
  inputs: Inputs,
  first_tick: u32,
) -> (List<Placed?>, List<List<u8>>) {
  placed = plain.place(inputs, layout.body_size, layout.delay)
  var packer = Packer.new(layout, first_tick), frames = List<List<u8>>(), used_to = 0
  for tick in 0..inputs.size + layout.delay {
    room = layout.window() - max(used_to - tick * layout.body_size, 0)
    expect packer.room() == room and packer.record() is none

    if tick < inputs.size and inputs[tick] is some(parts) {
      sections = parts.map(part => section_of(part))
      if placed[tick] is some(record) {
        fitted = packer.add(sections)
        expect fitted.size == record.end - record.start and fitted.is_trimmed == record.is_trimmed
        expect packer.add(sections) fails :tick_has_record

        shown = packer.record() else panic("the packer doesn't show the record that it took")
        expect contents_of(packer.now, shown) == expected_contents(packer.now, record)
        used_to = record.end
      } else {
        expect packer.add(sections) fails :too_large(room)
        expect packer.record() is none
      }
    }

    frames.push(copy packer.tick())
  }

  expect frames.all(frame => frame.size == layout.frame_size())
  bare = plain.frames(placed, layout.body_size, layout.delay, first_tick)
  if layout.span == 0 {
    expect frames == bare
  } else {
    expect frames == plain.with_repair(bare, layout.frame_size(), layout.delay, layout.span)
  }

  (placed, frames)
}
