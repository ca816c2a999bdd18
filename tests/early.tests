// Short links with repair, worked by hand. Ticks start at 100, and a record is named by its tick.
import codec
import framepack { Layout, Outcome, Packer, Receipt, Receiver, Section }
import ./shore { ShoreBusy }

// The frames of one sender, and the text that it was given at each tick.
data Broadcast { layout: Layout, texts: Map<u32, Text>, frames: List<List<u8>> }

// A piece is 5 bytes, and a body is 10.
fn usual_layout() -> Layout { Layout.new(frame_size: 37, delay: 3, span: 2) }

// Sends each text at its tick, and goes on to frame 110.
fn Broadcast.new(
  texts: [(u32, Text)],
  layout: Layout = usual_layout(),
  first_tick: u32 = 100,
) -> Broadcast {
  var packer = Packer.new(layout, first_tick)
  var broadcast = Broadcast { layout, texts: Map.of_pairs(texts), frames: [] }
  while packer.now <= 110 {
    if broadcast.texts.get(packer.now) is some(text) {
      _ = packer.add([Section { tag: 1, need: :required, bytes: text }])
    }

    broadcast.frames.push(copy packer.tick())
  }

  broadcast
}

// `offers` has the tick of the frame, and then of the record that it offered.
data Shore { offers: List<(u32, u32)> = [], receipts: Map<u32, Receipt> = Map() }

fn Broadcast.pass_to(self, edit receiver: Receiver, ticks: [u32]) -> Shore {
  var shore = Shore {}
  for frame in @frames {
    tick = frame.load_le32(0)
    if not ticks.has(tick) { continue }
    receipt = receiver.receive(frame, (added_at, record) => {
      expect record.get(1) == @texts[added_at].bytes and not record.is_trimmed
      shore.offers.push((tick, added_at))
    })

    shore.receipts[tick] = receipt
  }

  shore
}

fn ticks_from(first: u32) -> List<u32> { List.filled_by(111 - Int(first), i => first + u32(i)) }

fn Broadcast.to_shore(self, lost: [u32] = []) -> Shore {
  var receiver = Receiver.new(@layout)
  @pass_to(edit receiver, ticks_from(100).filter(tick => not lost.has(tick)))
}

fn Shore.outcome(self, tick: u32) -> Outcome { @receipts[tick].outcome }

fn Shore.records(self) -> List<u32> { @offers.map(offer => offer.1).sorted() }

fn short_broadcast() -> Broadcast { Broadcast.new([(100, "ok")], Layout.new(32, 2, span: 2)) }

test "a record is offered by its own frame, and its header's frame reports that" {
  expect short_broadcast().frames[..3].map(frame => codec.hex(frame))
    == [
      "64000000 000000000000000000 0c000500015a31b65f 0102006f6b00 000000 00",
      "65000000 000000000000000000 000000000000000000 000000000000 010200 00",
      "66000000 0c000500015a31b65f 000000000000000000 000000000000 6f6b00 00",
    ].map(hex => hex.replace(" ", ""))

  shore = short_broadcast().to_shore()
  expect shore.offers == [(100, 100)]
  expect shore.outcome(100) == :idle and shore.outcome(102) == :delivered
}

test "a record whose notice is damaged is offered under its header" {
  var broadcast = short_broadcast()
  broadcast.frames[0][18] = 0x5b
  expect broadcast.to_shore().offers == [(102, 100)]
    and broadcast.to_shore().outcome(102) == :delivered
}

test "a record whose bytes are damaged is never offered" {
  var broadcast = short_broadcast()
  broadcast.frames[0][26] = 'j'
  expect broadcast.to_shore().offers == [] and broadcast.to_shore().outcome(102) == :garbled
}

test "a frame with an impossible notice is refused" {
  var broadcast = short_broadcast(), receiver = Receiver.new(broadcast.layout)
  broadcast.frames[1][21] = 1
  expect broadcast.pass_to(edit receiver, [100]).offers == [(100, 100)]
  expect broadcast.pass_to(edit receiver, [101]) fails :bad_header
  shore = broadcast.pass_to(edit receiver, [102])
  expect shore.offers == []
  expect shore.receipts[102] == Receipt { outcome: :delivered, missed_frames: 1 }
}

test "the zeros that fill a frame are ignored" {
  var broadcast = short_broadcast()
  for edit frame in broadcast.frames { frame[31] = 0xff }
  expect broadcast.to_shore() == short_broadcast().to_shore()
}

fn steady_broadcast() -> Broadcast {
  Broadcast.new(ticks_from(100)[..8].map(tick => (tick, copy "T7 fine")))
}

test "on a steady link, each record is offered at its own tick" {
  expect steady_broadcast().to_shore().offers == ticks_from(100)[..8].map(tick => (tick, tick))
}

test "a lost frame is repaired, and later records don't wait for it" {
  shore = steady_broadcast().to_shore(lost: [102])
  expect shore.receipts[103].missed_frames == 1
  expect shore.records() == ticks_from(100)[..8]
  expect shore.offers[2..6] == [(103, 103), (104, 104), (105, 102), (105, 105)]
}

test "two frames that are lost in a row cost just their own records" {
  shore = steady_broadcast().to_shore(lost: [102, 103])
  expect shore.records() == [100, 101, 104, 105, 106, 107]
  expect shore.outcome(105) == :lost and shore.outcome(106) == :lost
}

test "a record that loses both its notice and its header is never offered" {
  shore = steady_broadcast().to_shore(lost: [102, 105])
  expect shore.records() == [100, 101, 103, 104, 105, 106, 107] and shore.offers.has((108, 105))
}

fn busy_broadcast() -> Broadcast { Broadcast.new([(101, "x".repeat(22)), (102, "ok")]) }

test "a frame offers every record that it makes whole, oldest first" {
  expect busy_broadcast().to_shore().offers == [(103, 101), (103, 102)]
  expect busy_broadcast().to_shore(lost: [104]).offers == [(103, 101), (103, 102)]
  expect busy_broadcast().to_shore(lost: [each(102, 103)]).offers == [(104, 101), (105, 102)]
}

test "after the caller fails on a record, the next frame offers the rest" {
  broadcast = busy_broadcast()
  var receiver = Receiver.new(broadcast.layout)
  expect broadcast.pass_to(edit receiver, [100, 101, 102]).offers == []
  expect receiver.receive(broadcast.frames[3], (added_at, _) => fail ShoreBusy {
    added_at,
  }) fails ShoreBusy { added_at: 101 }

  shore = broadcast.pass_to(edit receiver, ticks_from(104))
  expect shore.offers == [(104, 102)]
  expect shore.outcome(104) == :delivered and shore.outcome(105) == :delivered
}

test "a piece that's rebuilt after the header's tick is too late" {
  broadcast = Broadcast.new([(101, "x".repeat(27))])
  expect broadcast.to_shore(lost: [102]).offers == [(104, 101)]

  shore = broadcast.to_shore(lost: [103])
  expect shore.offers == [] and shore.receipts[104] == Receipt { outcome: :lost, missed_frames: 1 }
}

test "a record that a stopped sender left unfinished doesn't hold up the next sender's" {
  var receiver = Receiver.new(usual_layout())
  expect Broadcast.new([(100, "T7 is running")]).pass_to(edit receiver, [100]).offers == []

  shore =
    Broadcast.new([(101, "T9 on fire")], first_tick: 101).pass_to(edit receiver, ticks_from(101))
  expect shore.offers == [(102, 101)] and shore.outcome(103) == :idle
}

// Returns what the first sender's one frame offered, and the outcome of the second's record.
fn reuse_tick(first: Str, second: Str) -> (List<u32>, Outcome) {
  var receiver = Receiver.new(usual_layout())
  before = Broadcast.new([(100, first)]).pass_to(edit receiver, [100])
  restarted = Broadcast.new([(100, second)])
  expect restarted.pass_to(edit receiver, [100]) fails :reused_tick

  after = restarted.pass_to(edit receiver, ticks_from(101))
  expect after.offers == []
  (before.records(), after.outcome(103))
}

test reuse_tick {
  "T7 is running", "T9 is burning" => ([], :lost)
  "T7 fine", "T9 fire"             => ([100], :garbled)
}

test "with a span of 1, a new receiver rebuilds the body before its first frame" {
  broadcast = Broadcast.new([(100, "ok")], Layout.new(37, 3, span: 1))
  expect broadcast.to_shore(lost: [100]).offers == [(103, 100)]

  // With a longer span, it also lacks a piece from before the sender started.
  expect Broadcast.new([(100, "ok")]).to_shore(lost: [100]).outcome(103) == :lost
}

test "a different frame for a tick whose body was rebuilt is only out of order" {
  var receiver = Receiver.new(usual_layout())
  _ = steady_broadcast().pass_to(edit receiver, [100, 101, 103, 104])
  expect Broadcast.new([(102, "T9 fire")]).pass_to(edit receiver, [102]) fails :out_of_order
  expect steady_broadcast().pass_to(edit receiver, [105]).offers == [(105, 102), (105, 105)]
}

test "a record that a failed call left over isn't offered after its header's tick" {
  broadcast = busy_broadcast()
  var receiver = Receiver.new(broadcast.layout)
  _ = broadcast.pass_to(edit receiver, [100, 101, 102])
  expect receiver.receive(broadcast.frames[3], (added_at, _) => fail ShoreBusy {
    added_at,
  }) fails ShoreBusy { added_at: 101 }

  expect broadcast.pass_to(edit receiver, ticks_from(106)).offers == []
}
