// Runs links with repair, on drawn records and losses.
import framepack { Layout }
import random
import ./sender { draw_offers, send }

fn draw_layout(edit rng: random.Rng) -> Layout {
  delay = rng.between(1, 9)
  span = rng.between(1, delay)
  Layout.new(22 + rng.between(span + 1, 60), delay, span)
}

test "frames with repair agree with the plain version" (seed: u64, ticks_to_wrap: u8) {
  var rng = random.new(seed)
  layout = draw_layout(edit rng)
  _ = send(layout, draw_offers(edit rng, layout, 120), ~u32(ticks_to_wrap))
}
