// Each body has 6 bytes.
fn small_packer(delay: Int) -> Packer { Packer.new(Layout.new(header_size + 6, delay), 100) }

fn required(bytes: [u8]) -> Section { Section { tag: 1, need: :required, bytes } }

// The checksums that are passed to this came from zlib.
fn frame_of(header_start: [u8], sum: u32, body: [u8]) -> List<u8> {
  concat([header_start, sum.le_bytes(), body])
}

test "a large record starts in the room that a small one left, worked by hand" {
  var packer = small_packer(1)
  _ = packer.add([required("a")])
  expect packer.tick() == frame_of([100, 0, 0, 0, 0, 0, 0, 0, 0], 0, [1, 1, 0, 'a', 0, 0])
  _ = packer.add([required("bcdef")])
  expect packer.tick()
    == frame_of([101, 0, 0, 0, 6, 0, 4, 0, 1], 0x592d_b12a, [1, 5, 0, 'b', 'c', 'd'])
  _ = packer.add([required("ghijklm")])
  expect packer.tick()
    == frame_of([102, 0, 0, 0, 6, 0, 8, 0, 1], 0xaca5_5006, ['e', 'f', 1, 7, 0, 'g'])
  expect packer.tick()
    == frame_of([103, 0, 0, 0, 4, 0, 10, 0, 1], 0x29fc_ab49, ['h', 'i', 'j', 'k', 'l', 'm'])
  expect packer.tick() == frame_of([104, 0, 0, 0, 0, 0, 0, 0, 0], 0, [0, 0, 0, 0, 0, 0])
}

test "with no delay, a record leaves at its own tick and borrows nothing" {
  var packer = small_packer(0)
  expect packer.add([required("abcd")]) fails :too_large(6)
  _ = packer.add([required("abc")])
  expect packer.tick()
    == frame_of([100, 0, 0, 0, 0, 0, 6, 0, 1], 0x6b64_6e47, [1, 3, 0, 'a', 'b', 'c'])
}

test "the reservoir refills by a body at each tick, but not from frames that have left" {
  var packer = small_packer(2)
  _ = packer.add([required("fifteen letters")])
  expect packer.room() == 0
  for room in [6, 12, 18, 18] {
    _ = packer.tick()
    expect packer.room() == room
  }
}

test "the sender can see which sections were kept" {
  var packer = small_packer(1)
  expect packer.record() is none
  fitted = packer.add([Section { tag: 2, need: :optional(1), bytes: "too long" }, required("a")])
  expect fitted == Fitted { size: 4, is_trimmed: true }
  record = try packer.record()
  expect record.is_trimmed and record.get(1) == "a".bytes and record.get(2) is none
}

test "the sender sees a whole record as whole, behind one that has partly left" {
  var packer = small_packer(1)
  _ = packer.add([required("abcde")])
  _ = packer.tick()
  _ = packer.add([required("fg")])
  record = try packer.record()
  expect not record.is_trimmed and record.bytes == [1, 2, 0, 'f', 'g']
}

test "a refusal gives the room that's left, and a record of that size is taken" {
  var packer = small_packer(1)
  _ = packer.add([required("abcde")])
  _ = packer.tick()
  expect packer.add([required("12345678")]) fails :too_large(10)
  expect packer.add([required("1234567")]) == Fitted { size: 10, is_trimmed: false }
}

test "a refusal changes nothing" {
  var packer = small_packer(1)
  fresh = packer
  expect packer.add([required("a"), required("too long")]) fails :too_large(12)
  expect packer == fresh

  _ = packer.add([])
  with_record = packer
  expect packer.add([required("a")]) fails :tick_has_record
  expect packer == with_record
}

fn first_room(frame_size: Int, delay: Int, span: Int) -> Size {
  Packer.new(Layout.new(frame_size, delay, span), 100).room()
}

test first_room {
  25, 2, 2     => 6
  65_557, 1, 1 => 65_534
  128, 8, 4    => 756
}

test "a caller that writes over a lent frame doesn't change the next one's parity or zeros" {
  var packer = Packer.new(Layout.new(33, 2, span: 2), 100)
  _ = packer.add([required("fifteen letters")])
  var untouched = copy packer
  for _ in 0..6 {
    edit frame = packer.tick()
    expect frame == untouched.tick()
    frame.fill(0xff)
  }
}
