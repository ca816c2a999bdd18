// Runs a link for more than 2^32 real frames, and then damages its ticks. It has a record at every
// tick, or with any argument, is idle for nearly all of its first lap.
import framepack { Layout, Packer, Receiver, Section }

const lap = 1 << 32
const last_frame = lap + 1_000_000

// Three frames have the top bit flipped, and later one is far ahead.
fn error_at(n: Int) -> u32 {
  if lap + 1000 <= n < lap + 1003 { 1 << 31 } else if n == lap + 2000 { 1 << 30 } else { 0 }
}

// Returns how many records were added and never offered, of those whose headers were sent.
fn records_lost(is_idle: Bool) -> Int {
  layout = Layout.new(frame_size: 32, delay: 2)
  var packer = Packer.new(layout, 100), receiver = Receiver.new(layout), lost = 0
  var frame = List.filled(layout.frame_size(), u8(0))
  for n in 0..=last_frame {
    if (not is_idle or n < 10_000 or n >= lap) and n <= last_frame - layout.delay {
      _ = packer.add([Section { tag: 1, need: :required, bytes: "T7 fine" }])
      lost += 1
    }

    frame.copy_from(packer.tick())
    frame.store_le32(0, frame.load_le32(0) +% error_at(n))
    var has_offered = false
    _ = receiver.receive(frame, (_, _) => { has_offered = true }) catch _ {}
    if has_offered { lost -= 1 }
  }

  lost
}

fn main() {
  Console.print("{records_lost(is_idle: Env.args().size > 0)}")
}
