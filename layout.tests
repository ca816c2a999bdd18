test "a layout's sizes" {
  layout = Layout.new(64, 3)
  expect layout.frame_size() == 64 and layout.body_size == 51
  expect layout.max_back() == 153 and layout.window() == 204
}

test "a layout is refused just past each limit" {
  expect Layout.new(14, 0) succeeds
  expect Layout.new(13, 0) fails :frame_too_small
  expect Layout.new(Int.min_value(), 0) fails :frame_too_small
  expect Layout.new(14, -1) fails :negative_delay
  expect Layout.new(14, 65_534) succeeds
  expect Layout.new(14, 65_535) fails :window_too_large
  expect Layout.new(65_548, 0) succeeds
  expect Layout.new(65_549, 0) fails :window_too_large
  expect Layout.new(Int.max_value(), Int.max_value()) fails :window_too_large
}

test "with repair, a body is a whole number of pieces" {
  layout = Layout.new(each(37, 38, 39), 3, span: 2)
  expect layout.piece_size == 5 and layout.body_size == 10 and layout.window() == 40
  expect Layout.new(39, 3, span: 2).frame_size() == 39
  expect Layout.new(37, 3, span: 0) == Layout.new(37, 3)
}

test "a layout with repair is refused just past each limit" {
  expect Layout.new(37, 2, span: each(-1, 3, Int.min_value(), Int.max_value())) fails :bad_span
  expect Layout.new(25, 2, span: 2) succeeds
  expect Layout.new(24, 2, span: 2) fails :frame_too_small
  expect Layout.new(65_557, 1, span: 1) succeeds
  expect Layout.new(65_558, 1, span: 1) fails :window_too_large
}

test "a layout with several faults is refused for the first" {
  most = Int.max_value()
  expect Layout.new(13, -1, span: 1) fails :frame_too_small
  expect Layout.new(14, -1, span: 1) fails :negative_delay
  expect Layout.new(each(14, most), 2, span: 3) fails :bad_span
  expect Layout.new(each(14, most), most, span: most) fails :frame_too_small
  expect Layout.new(most, most, span: each(1, most - 23)) fails :window_too_large
}

test "a header, worked by hand" {
  entry = Entry { kind: :trimmed, back: 0x105, size: 0x106, checksum: 0x0a09_0807 }
  header = Header { tick: 0x0403_0201, entry }
  var frame = [u8(0); header_size]
  header.write(edit frame)
  expect frame == [1, 2, 3, 4, 5, 1, 6, 1, 2, 7, 8, 9, 10]
  expect Header.read(frame, Layout.new(200, 2)) == header
}

fn is_accepted(back: u8, size: u8, kind: u8) -> Bool {
  frame = [0, 0, 0, 0, back, 0, size, 0, kind, 0, 0, 0, 0]
  Header.read(frame, Layout.new(header_size + 10, 2)) is not none
}

test is_accepted {
  0, 0, 0   => true
  1, 0, 0   => false
  0, 1, 0   => false
  0, 0, 3   => false
  20, 30, 1 => true
  21, 0, 1  => false
  5, 15, 2  => true
  5, 16, 2  => false
}

test "an idle header's checksum has to be zero" {
  var frame = [u8(0); header_size]
  frame[each(9..13)] = each(1, 0x80)
  expect Header.read(frame, Layout.new(20, 1)) is none
}
