import codec
import ./layout { header_size }
import ./packer { Packer }
import ./record { Section }

// Each body has 6 bytes, and a record can begin up to three bodies back.
fn small_layout() -> Layout { Layout.new(header_size + 6, 3) }

// Sends each text as a record at a tick of its own, and returns all the frames that carry them.
fn pack_texts(edit packer: Packer, texts: [Str]) -> List<List<u8>> {
  var frames = List<List<u8>>()
  for tick in 0..texts.size + packer.layout.delay {
    if texts.get(tick) is some(text) {
      _ = packer.add([Section { tag: 1, need: :required, bytes: text }])
    }

    frames.push(copy packer.tick())
  }

  frames
}

fn frames_for(texts: [Str], first_tick: u32 = 0) -> List<List<u8>> {
  var packer = Packer.new(small_layout(), first_tick)
  pack_texts(edit packer, texts)
}

fn Receiver.texts_from(
  edit self,
  frames: [List<u8>],
  except: [Int] = [],
  refused: [Int] = [],
) -> List<Text> {
  var texts = List<Text>()
  for i, frame in frames {
    if except.has(i) { continue }
    if refused.has(i) {
      expect @receipt_for(frame) fails BadFrame(_)
      continue
    }

    _ = @receive(frame, (_, record) => {
      for (_, contents) in record.sections() { texts.push(contents.utf8_lossy()) }
    })
  }

  texts
}

fn Receiver.receipt_for(edit self, frame: [u8]) -> Receipt {
  @receive(frame, (_, _) => {})
}

// Takes in frames that have no gap. Returns their outcomes, and each delivery's tick and text.
fn Receiver.outcomes_and_texts(
  edit self,
  frames: [List<u8>],
) -> (List<Outcome>, List<(u32, Text)>) {
  var got = List<(u32, Text)>()
  receipts = frames.map(frame => @receive(frame, (added_at, record) => {
    got.push((added_at, record.sections().map(((_, text)) => text.utf8_lossy()).join("")))
  }))

  expect receipts.all(receipt => receipt.missed_frames == 0)
  (receipts.map(receipt => receipt.outcome), got)
}

fn survivors(texts: [Str], lost: [Int]) -> List<Text> {
  var receiver = Receiver.new(small_layout())
  receiver.texts_from(frames_for(texts), except: lost)
}

test "a record that fills the window is one slice, wherever the ring wraps" {
  before = List.filled(each(0..=4), "")
  texts = before + ["twenty-one letters ok", "abc"]
  expect survivors(texts, []).join("|") == texts.join("|")
}

test "a frame that's lost between a record and its header doesn't cost that record" {
  // The bytes are in frame 0, and the header is in frame 3.
  expect survivors(["abc"], [1, 2]) == ["abc"]
  expect survivors(["abc"], [0]) == [] and survivors(["abc"], [3]) == []
}

test "a record that ends at a body's edge doesn't need the next frame" {
  expect survivors(["abc"], [1]) == ["abc"] and survivors(["abcd"], [1]) == []
}

test "a body from before a gap isn't mistaken for a lost one" {
  // Record n is in frame n, and its header is in frame n + 3.
  texts = ["0", "1", "2", "3", "4", "5", "6", "7", "8", "9"]
  expect survivors(texts, [4, 5, 6, 7]) == ["0", "8", "9"]
  expect survivors(texts, [4]) == ["0", "2", "3", "5", "6", "7", "8", "9"]
}

test "a receiver that joins late gets the first record that it heard in full" {
  expect survivors(["0", "1", "2", "3"], [0, 1]) == ["2", "3"]
}

test "receipts report gaps and lost records, across the wrap of the tick" {
  frames = frames_for(["a", "b", "c"], 0xffff_ffff)
  var receiver = Receiver.new(small_layout()), ticks = List<u32>()
  receipts = [0, 2, 3, 4, 5].map(i => receiver.receive(frames[i], (tick, _) => ticks.push(tick)))
  expect receipts.map(it => it.outcome) == [:idle, :idle, :delivered, :lost, :delivered]
  expect receipts.map(it => it.missed_frames) == [0, 1, 0, 0, 0]
  expect ticks == [0xffff_ffff, 1]
}

test "a long gap is counted in full, up to the longest that's accepted" {
  gap: u32 = each(3, 4, 255, 256, 65_535, 65_536, 0x7fff_fffe)
  first_tick: u32 = each(0, 0xffff_fff0)
  var receiver = Receiver.new(small_layout())
  _ = receiver.receipt_for(frames_for([], first_tick)[0])
  expect receiver.receipt_for(frames_for([], first_tick +% gap +% 1)[0]).missed_frames == gap
}

test "a sender that restarts at a later tick is picked up at once" {
  var receiver = Receiver.new(small_layout())
  expect receiver.texts_from(frames_for(["old", "cut"])[..4]) == ["old"]
  expect receiver.texts_from(frames_for(["new"], each(4, 5, 1000, 0x8000_0002))) == ["new"]
}

test "a sender that reuses a tick doesn't get its record joined to the old sender's bytes" {
  var receiver = Receiver.new(small_layout())
  _ = receiver.texts_from(frames_for(["T7 is fine"])[..1])
  expect receiver.texts_from(frames_for(["T9 on fire", "next"]), refused: [0]) == ["next"]
}

test "a reused tick whose frame is lost garbles its record, and costs no other" {
  layout = Layout.new(header_size + 5, 2)
  var first = Packer.new(layout, 100), second = Packer.new(layout, 100)
  frames =
    pack_texts(edit first, ["T7 is fine"])[..1] + pack_texts(edit second, ["T9 on fire"])[1..]

  var receiver = Receiver.new(layout)
  expect receiver.outcomes_and_texts(frames) == ([:idle, :idle, :garbled], [])
  expect receiver.outcomes_and_texts(pack_texts(edit second, ["T9 is out"]))
    == ([:idle, :idle, :delivered], [(103, "T9 is out")])
}

test "the unused bodies of a sender that stopped aren't read as the next one's sections" {
  var receiver = Receiver.new(small_layout())
  expect receiver.texts_from(frames_for(["old"])) == ["old"]
  expect receiver.texts_from(frames_for(["new", "next"], 3), refused: [0]) == ["next"]
}

test "a reused tick is told from a repeated frame, anywhere in the ring" {
  sent = frames_for(["0", "1", "2", "3", "4", "5"], 0xffff_fffc)
  others = frames_for(["a", "b", "c", "d", "e", "f"], 0xffff_fffc)
  var receiver = Receiver.new(small_layout())
  _ = receiver.texts_from(sent[..6])
  expect receiver.receipt_for(others[1]) fails :out_of_order

  n = each(2..6)
  expect receiver.receipt_for(sent[n]) fails :out_of_order
  expect receiver.receipt_for(others[n]) fails :reused_tick
  expect others[6..].map(frame => receiver.receipt_for(frame).outcome) == [:lost, :lost, :lost]
}

test "any other frame that's refused changes nothing but the row" {
  frames = frames_for(["a", "b"])
  var receiver = Receiver.new(small_layout())
  _ = receiver.texts_from(frames[..3])
  before = receiver

  var unknown_kind = copy frames[3]
  unknown_kind[8] = 3
  expect receiver.receipt_for(unknown_kind) fails :bad_header
  expect receiver.receipt_for([]) fails :wrong_size
  expect receiver.receipt_for(frames[3] + [0]) fails :wrong_size
  expect receiver.receipt_for(frames[2]) fails :out_of_order
  expect receiver.receipt_for(frames[1]) fails :out_of_order
  expect receiver.receipt_for(frames_for([], 0x8000_0002)[0]) fails :out_of_order
  expect receiver == Receiver { ..before, row: Row { length: 1, last_tick: 0x8000_0002 } }
}

test "bytes that aren't a series of sections are reported, and cost no other record" {
  var frames = frames_for(["a", "b"]), receiver = Receiver.new(small_layout())
  frames[0][header_size + 1] = 2

  // A forger would make the checksum match.
  if each(false, true) { frames[3].store_le32(9, checksum(0, :whole, [1, 2, 0, 'a'])) }
  expect frames[..4].map(frame => receiver.receipt_for(frame).outcome).last() == :garbled
  expect receiver.texts_from(frames[4..]) == ["b"]
}

test "a receiver with too long a delay doesn't deliver a record under an earlier tick" {
  var packer = Packer.new(Layout.new(header_size + 5, 2), 100)
  var receiver = Receiver.new(Layout.new(header_size + 5, 4))
  expect receiver.outcomes_and_texts(pack_texts(edit packer, ["T9 on fire"]))
    == ([:idle, :idle, :garbled], [])
}

// These are frames of 20 bytes with a delay of 1, for "ok" at tick 100.
fn frames_for_ok() -> List<List<u8>> {
  [
    "64000000 0000 0000 00 00000000 0102006f6b0000",
    "65000000 0700 0500 01 5a31b65f 00000000000000",
  ].map(hex => codec.from_hex(hex.replace(" ", "")) else panic("it isn't hex"))
}

test "a record and its checksum, worked by hand" {
  layout = Layout.new(20, 1)
  var packer = Packer.new(layout, 100), receiver = Receiver.new(layout)
  expect pack_texts(edit packer, ["ok"]) == frames_for_ok()
  expect receiver.outcomes_and_texts(frames_for_ok()) == ([:idle, :delivered], [(100, "ok")])
}

test "a record is garbled if its bytes, its kind or its checksum change" {
  var frames = frames_for_ok(), receiver = Receiver.new(Layout.new(20, 1))
  (n, at, byte) = each((0, 17, u8('j')), (1, 8, 2), (1, 9, 0), (1, 12, 0))
  frames[n][at] = byte
  expect receiver.outcomes_and_texts(frames) == ([:idle, :garbled], [])
}

test "an idle frame with a checksum is refused, and the record that began in it is lost" {
  var frames = frames_for_ok(), receiver = Receiver.new(Layout.new(20, 1))
  frames[0][12] = 1
  expect receiver.receipt_for(frames[0]) fails :bad_header
  expect receiver.outcomes_and_texts(frames[1..]) == ([:lost], [])
}

test "the checksum doesn't cover a body's unused bytes" {
  var frames = frames_for_ok(), receiver = Receiver.new(Layout.new(20, 1))
  frames[0][19] = 1
  expect receiver.outcomes_and_texts(frames) == ([:idle, :delivered], [(100, "ok")])
}

data DiskFull {}

test "the caller's failure passes through, and its frame still counts as received" {
  frames = frames_for(["a", "b", "c", "d"])
  var receiver = Receiver.new(small_layout())
  _ = receiver.texts_from(frames[..3])
  expect receiver.receive(frames[3], (_, _) => fail DiskFull {}) fails DiskFull {}
  expect receiver.texts_from(frames[4..]) == ["b", "c", "d"]
}

// Each of these frames delivers a record.
fn steady_frames() -> List<List<u8>> {
  var packer = Packer.new(Layout.new(32, 0), 0)
  pack_texts(edit packer, List.filled(11, "ok"))
}

fn Receiver.fail_to_deliver(edit self, frame: [u8]) {
  expect @receive(frame, (_, _) => fail DiskFull {}) fails DiskFull {}
}

test "frames that were missed before a failed deliver are in the next receipt" {
  frames = steady_frames()
  var receiver = Receiver.new(Layout.new(32, 0))
  expect receiver.receipt_for(frames[0]) == Receipt { outcome: :delivered, missed_frames: 0 }
  receiver.fail_to_deliver(frames[4])
  expect receiver.receipt_for(frames[5]) == Receipt { outcome: :delivered, missed_frames: 3 }
  expect receiver.receipt_for(frames[6]) == Receipt { outcome: :delivered, missed_frames: 0 }
}

test "missed frames add up across failures and refusals" {
  frames = steady_frames()
  var receiver = Receiver.new(Layout.new(32, 0))
  expect receiver.receipt_for(frames[0]) == Receipt { outcome: :delivered, missed_frames: 0 }
  receiver.fail_to_deliver(frames[4])
  expect receiver.receipt_for(frames[4]) fails :out_of_order
  receiver.fail_to_deliver(frames[7])
  expect receiver.receipt_for(frames[9]) == Receipt { outcome: :delivered, missed_frames: 6 }
  expect receiver.receipt_for(frames[10]) == Receipt { outcome: :delivered, missed_frames: 0 }
}

test "the count is exact up to 2^62, and stops there" {
  frames = steady_frames()
  limit = 1 << 62
  (earlier, expected) = each((limit - 6, limit - 1), (limit - 5, limit), (limit - 1, limit))
  var receiver = Receiver.new(Layout.new(32, 0))
  receiver.fail_to_deliver(frames[0])
  receiver.uncounted = earlier
  receiver.fail_to_deliver(frames[4])
  expect receiver.receipt_for(frames[7]).missed_frames == expected
  expect receiver.receipt_for(frames[8]).missed_frames == 0
}
