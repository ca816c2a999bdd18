test "a layout's sizes" {
  layout = Layout.new(64, 3)
  expect layout.frame_size() == 64 and layout.body_size == 55
  expect layout.max_back() == 165 and layout.window() == 220
}

test "a layout is refused just past each limit" {
  expect Layout.new(10, 0) succeeds
  expect Layout.new(9, 0) fails :frame_too_small
  expect Layout.new(Int.min_value(), 0) fails :frame_too_small
  expect Layout.new(10, -1) fails :negative_delay
  expect Layout.new(10, 65_534) succeeds
  expect Layout.new(10, 65_535) fails :window_too_large
  expect Layout.new(65_544, 0) succeeds
  expect Layout.new(65_545, 0) fails :window_too_large
  expect Layout.new(Int.max_value(), Int.max_value()) fails :window_too_large
}

test "a header, worked by hand" {
  header = Header { tick: 0x0403_0201, entry: Entry { kind: :trimmed, back: 0x105, size: 0x106 } }
  var frame = [u8(0); header_size]
  header.write(edit frame)
  expect frame == [1, 2, 3, 4, 5, 1, 6, 1, 2]
  expect Header.read(frame, Layout.new(200, 2)) == header
}

fn is_accepted(back: u8, size: u8, kind: u8) -> Bool {
  Header.read([0, 0, 0, 0, back, 0, size, 0, kind], Layout.new(header_size + 10, 2)) is not none
}

test is_accepted {
  0, 0, 0   => true
  1, 0, 0   => false
  0, 1, 0   => false
  0, 0, 3   => false
  20, 30, 1 => true
  21, 0, 1  => false
  5, 15, 2  => true
  5, 16, 2  => false
}
