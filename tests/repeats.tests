// A repeat is an old frame at a tick that the receiver has already accepted.
import framepack { Layout }
import ./turbine { delivered, play, send, times, without_repair }

test "three repeats in a row cost nothing" {
  frames = send(without_repair(), count: 21)
  repeats = frames[each(1, 7)..][..3]
  expect play(without_repair(), frames[..10] + repeats + frames[10..])[10..]
    == times(3, "out_of_order") + delivered(108, 118)
}

test "a radio that sends every four frames twice costs nothing" {
  layout = Layout.new(frame_size: 128, delay: 8)
  frames = send(layout, count: 1000)
  expected = times(8, "idle") + delivered(100, 1091)
  expect play(layout, frames.chunks(4).list().flat_map(four => four + four))
    == expected.chunks(4).list().flat_map(four => four + times(4, "out_of_order"))
}
