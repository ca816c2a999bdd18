// Restarts a sender at earlier and later ticks, on a link without repair. Ticks don't wrap here,
// and a frame has the low 32 bits of its own.
import framepack { BadFrame, Layout, Outcome, Receiver }
import random
import ./plain { Placed }
import ./plain_past { Past }
import ./sender { BodySize, Delay, Percent, draw_inputs, pack_and_compare }
import ./shore { Contents, contents_of, expected_contents, lost_a_byte }

// One sender, from its start until it stops. A frame is missing unless it has been accepted.
data Life { first_tick: Int, placed: List<Placed?>, frames: List<List<u8>>, is_missing: List<Bool> }

fn draw_life(edit rng: random.Rng, layout: Layout, first_tick: Int) -> Life {
  (placed, frames) =
    pack_and_compare(layout, draw_inputs(edit rng, layout, 20), u32.wrap(first_tick))
  lifetime = rng.between(1, frames.size)
  Life { first_tick, placed, frames: frames[..lifetime], is_missing: List.filled(lifetime, true) }
}

// Follows the receiver's row, to tell which frames it has to accept and which it has to refuse.
type RowWatcher { past: Past, newest: Int? = none, row: List<Int> = [] }

fn RowWatcher.is_old(self, tick: Int) -> Bool { @newest is some(newest) and tick <= newest }

fn RowWatcher.is_repeat(self, tick: Int) -> Bool {
  @is_old(tick) and @past.takes_for_repeat(u32.wrap(tick))
}

fn RowWatcher.ends_row(self, tick: Int) -> Bool {
  not @is_repeat(tick) and @row.last_items(2) == [tick - 2, tick - 1]
}

fn RowWatcher.check_refusal(edit self, tick: Int, refusal: BadFrame) {
  expect @is_old(tick)
  expect refusal == :reused_tick or (refusal == :out_of_order and not @ends_row(tick))
  if refusal is :reused_tick {
    @row.clear()
  } else if not @is_repeat(tick) and @row.last() != tick {
    @row.push(tick)
  }
}

fn RowWatcher.check_acceptance(edit self, tick: Int) {
  expect @ends_row(tick) or not @is_old(tick)
  step = if @newest is some(newest) { tick - newest } else { 1 }
  @past.move_to(u32.wrap(tick), step, row_end: @row.last().map(last => u32.wrap(last)))
  @row.clear()
  @newest = tick
}

// Expects each record to arrive as it was packed, unless it lost a byte or is withheld.
type Judge { layout: Layout, may_be_garbled: Bool, offered: Map<Int, Contents> = Map() }

// Checks what came of this sender's frame n, which was accepted.
fn Judge.check_answer(edit self, life: Life, n: Size, outcome: Outcome, got: [Contents]) {
  sent = if n >= @layout.delay { life.placed[n - @layout.delay] } else { none }
  record = sent else {
    expect outcome == :idle and got.is_empty()
    return
  }

  tick = life.first_tick + n - @layout.delay
  packed = expected_contents(u32.wrap(tick), record)
  if not got.is_empty() {
    expect outcome == :delivered and got == [packed] and not @offered.has(tick)
    @offered[tick] = packed
  } else if outcome is :delivered {
    expect @offered.get(tick) == packed
  } else if outcome is :lost {
    expect lost_a_byte(record, @layout, life.is_missing) or @may_withhold(tick)
  } else {
    expect outcome == :garbled and @may_be_garbled
    expect lost_a_byte(record, @layout, life.is_missing)
  }
}

// Only a tick among those that were offered can be withheld.
fn Judge.may_withhold(self, tick: Int) -> Bool {
  @offered.any((other, _) => other <= tick) and @offered.any((other, _) => other >= tick)
}

// A record may be garbled only if a frame with a reused tick can be lost.
fn check_restarts(
  seed: u64,
  layout: Layout,
  loss: Percent,
  reused_tick_loss: Percent,
  ticks_to_wrap: u8,
) {
  var rng = random.new(seed), first_tick = -Int(ticks_to_wrap), receiver = Receiver.new(layout)
  var watcher = RowWatcher { past: Past { delay: layout.delay } }
  var judge = Judge { layout, may_be_garbled: reused_tick_loss > 0 }
  for _ in 0..8 {
    var life = draw_life(edit rng, layout, first_tick)
    for n in 0..life.frames.size {
      tick = first_tick + n
      if rng.below(100) < (if watcher.is_old(tick) { reused_tick_loss } else { loss }) { continue }
      var got = List<Contents>()
      receipt = receiver.receive(life.frames[n], (added_at, record) => {
        got.push(contents_of(added_at, record))
      }) catch refusal {
        expect got.is_empty()
        watcher.check_refusal(tick, refusal)
        continue
      }

      watcher.check_acceptance(tick)
      life.is_missing[n] = false
      judge.check_answer(life, n, receipt.outcome, got)
    }

    first_tick += life.frames.size + rng.between(-12, 2)
  }
}

test "wherever its ticks restart, a sender's records arrive as packed or are reported lost" (
  seed: u64,
  body_size: BodySize,
  delay: Delay,
  loss: Percent,
  ticks_to_wrap: u8,
) {
  layout = Layout.new(13 + body_size, delay)
  check_restarts(seed, layout, loss, reused_tick_loss: 0, ticks_to_wrap)
}

test "no wrong record is delivered, even if the frames that show a restart are lost" (
  seed: u64,
  body_size: BodySize,
  delay: Delay,
  loss: Percent,
  ticks_to_wrap: u8,
) {
  layout = Layout.new(13 + body_size, delay)
  for reused_tick_loss in [50, 100] {
    check_restarts(seed, layout, loss, reused_tick_loss, ticks_to_wrap)
  }
}
