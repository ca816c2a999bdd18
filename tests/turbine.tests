// Sends the same status at each tick, for the links that are worked by hand.
import framepack { BadFrame, Layout, Packer, Receiver, Section }
import ./shore { ShoreBusy }

pub fn without_repair() -> Layout { Layout.new(frame_size: 32, delay: 2) }

pub fn with_repair() -> Layout { Layout.new(frame_size: 37, delay: 3, span: 2) }

pub fn status(text: Str = "T7 fine") -> Section { Section { tag: 1, need: :required, bytes: text } }

// The frames of a new sender, with a record at each tick.
pub fn status_frames(
  layout: Layout,
  first_tick: u32 = 100,
  text: Str = "T7 fine",
  count: Size = 16,
) -> List<List<u8>> {
  var packer = Packer.new(layout, first_tick)
  List.filled_by(count, _ => {
    _ = packer.add([status(text)])
    copy packer.tick()
  })
}

pub fn with_tick(take frame: List<u8>, tick: u32) -> List<u8> {
  frame.store_le32(0, tick)
  frame
}

// Says what came of each frame, and then which records it offered.
pub fn answers_to(layout: Layout, frames: [List<u8>], fails_on: u32? = none) -> List<Text> {
  var receiver = Receiver.new(layout)
  frames.map(frame => {
    var offers = ""
    receipt = receiver.receive(frame, (added_at, _) => {
      offers.add(" {added_at}")
      if added_at == fails_on { fail ShoreBusy { added_at } }
    }) catch failure {
      return "{if failure is BadFrame(refusal) { refusal.name } else { "failed" }}{offers}"
    }

    missed = if receipt.missed_frames > 0 { ", missed {receipt.missed_frames}" } else { "" }
    "{receipt.outcome.name}{offers}{missed}"
  })
}

pub fn delivered(first: Int, last: Int) -> List<Text> {
  List.filled_by(last + 1 - first, i => "delivered {first + i}")
}

pub fn times(count: Size, answer: Str) -> List<Text> { List.filled(count, copy answer) }

// The ticks of the records that a new receiver offers, in the order that they come.
pub fn offered_by(layout: Layout, frames: [List<u8>]) -> List<u32> {
  var receiver = Receiver.new(layout), offered = List<u32>()
  for frame in frames {
    _ = receiver.receive(frame, (added_at, _) => offered.push(added_at)) catch _ {}
  }

  offered
}

pub fn ticks(first: u32, last: u32) -> List<u32> {
  List.filled_by(last + 1 - first, i => first + u32(i))
}
