test "a layout's sizes" {
  layout = Layout.new(64, 3)
  expect layout.frame_size() == 64 and layout.body_size == 51
  expect layout.max_back() == 153 and layout.window() == 204
}

test "a layout is refused just past each limit" {
  expect Layout.new(14, 0) succeeds
  expect Layout.new(13, 0) fails :frame_too_small
  expect Layout.new(Int.min_value(), 0) fails :frame_too_small
  expect Layout.new(14, -1) fails :negative_delay
  expect Layout.new(14, 65_534) succeeds
  expect Layout.new(14, 65_535) fails :window_too_large
  expect Layout.new(65_548, 0) succeeds
  expect Layout.new(65_549, 0) fails :window_too_large
  expect Layout.new(Int.max_value(), Int.max_value()) fails :window_too_large
}

test "a header, worked by hand" {
  entry = Entry { kind: :trimmed, back: 0x105, size: 0x106, checksum: 0x0a09_0807 }
  header = Header { tick: 0x0403_0201, entry }
  var frame = [u8(0); header_size]
  header.write(edit frame)
  expect frame == [1, 2, 3, 4, 5, 1, 6, 1, 2, 7, 8, 9, 10]
  expect Header.read(frame, Layout.new(200, 2)) == header
}

fn is_accepted(back: u8, size: u8, kind: u8) -> Bool {
  frame = [0, 0, 0, 0, back, 0, size, 0, kind, 0, 0, 0, 0]
  Header.read(frame, Layout.new(header_size + 10, 2)) is not none
}

test is_accepted {
  0, 0, 0   => true
  1, 0, 0   => false
  0, 1, 0   => false
  0, 0, 3   => false
  20, 30, 1 => true
  21, 0, 1  => false
  5, 15, 2  => true
  5, 16, 2  => false
}

test "an idle header's checksum has to be zero" {
  var frame = [u8(0); header_size]
  frame[each(9..13)] = each(1, 0x80)
  expect Header.read(frame, Layout.new(20, 1)) is none
}
