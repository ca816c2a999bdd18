// Changes one frame's tick on a link that's otherwise sound, or on which each frame comes twice
// running, with and without repair.
import framepack { BadFrame, Layout, Receiver }
import random
import ./plain { Part, Placed }
import ./sender { Inputs, draw_inputs, draw_layout, pack_and_compare }
import ./shore { Ledger }
import ./turbine { with_tick }

// Each frame comes `copies` times running, and arrival `at` is damaged. Expects every record from
// four ticks after the damage, and no record that's wrong, late or a repeat. This knows nothing of
// rows or of stepping back.
fn expect_recovery(
  layout: Layout,
  placed: [Placed?],
  frames: [List<u8>],
  at: Size,
  error: u32,
  copies: Size = 1,
) {
  var receiver = Receiver.new(layout)
  var ledger = Ledger.new(frames[0].load_le32(0), layout.delay, placed)
  hit = at / copies
  damaged = with_tick(frames[hit], frames[hit].load_le32(0) +% error)
  for arrival in 0..frames.size * copies {
    n = arrival / copies
    frame = if arrival == at { damaged } else { frames[n] }
    receipt = receiver.receive(frame, (added_at, record) => {
      ledger.check_offer(n, added_at, record)
    }) catch BadFrame(_) {
      expect arrival % copies > 0 or hit <= n <= hit + 3
      continue
    }

    if n > hit + 3 { expect receipt.missed_frames == 0 }
  }

  for tick, sent in placed {
    if tick >= hit + 4 { expect ledger.is_offered[tick] == (sent is not none) }
  }
}

// Each error that lands near the ring or near halfway around, and each that one bit can make.
fn errors_for(layout: Layout) -> List<u32> {
  var errors = List<u32>()
  for size in 1..=layout.delay + 5 { errors.extend([u32(size), u32.wrap(-size)]) }
  for offset in -5..=5 { errors.push(u32((1 << 31) + offset)) }
  for bit in 0..32 { errors.extend([u32(1 << bit), u32.wrap(-(1 << bit))]) }
  errors
}

test "a damaged tick costs no record that was added four or more ticks after it" (
  seed: u64,
  ticks_to_wrap: u8,
) {
  var rng = random.new(seed)
  layout = draw_layout(edit rng)
  (placed, frames) =
    pack_and_compare(layout, draw_inputs(edit rng, layout, 50), ~u32(ticks_to_wrap))
  at = if rng.below(8) == 0 { 0 } else { rng.below(40) }
  for error in errors_for(layout) {
    expect_recovery(layout, placed, frames, at, error)
    expect_recovery(layout, placed, frames, 2 * at + rng.below(2), error, copies: 2)
  }
}

test "three ticks ahead is the worst case, since the third real frame looks like a reused tick" {
  layout = Layout.new(32, delay: 0)
  inputs: Inputs = List.filled_by(6, n => some([Part { tag: 1, rank: none, bytes: [u8(n)] }]))
  var (placed, frames) = pack_and_compare(layout, inputs, 100), receiver = Receiver.new(layout)
  expect_recovery(layout, placed, frames, at: 1, error: 3)

  frames[1].store_le32(0, 104)
  for frame in frames[..4] {
    _ = receiver.receive(frame, (_, _) => {}) catch _ {}
  }

  expect receiver.receive(frames[4], (_, _) => {}) fails :reused_tick
}

test "it recovers in the layouts with the largest frames and the longest delays" {
  set_time_limit(120s)
  (frame_size, delay, span) = each((65_548, 0, 0), (65_557, 1, 1), (14, 65_534, 0), (24, 65_534, 1))
  layout = Layout.new(frame_size, delay, span)
  inputs: Inputs = List.filled_by(12, n => {
    some(if n % 2 == 0 { [] } else { [Part { tag: 1, rank: none, bytes: [u8(n)] }] })
  })

  (placed, frames) = pack_and_compare(layout, inputs, 100)
  expect_recovery(layout, placed, frames, at: 3, error: 1 << 30)
}
