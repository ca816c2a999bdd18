// What the tests expect of the records that reach the shore, and how their `deliver` fails.
import framepack { Layout, Record }
import ./plain { Placed }

// `deliver` fails with this when it won't take the record of this tick.
pub data ShoreBusy { added_at: u32 }

// A record's tick, whether it was trimmed, and its sections.
pub type Contents = (u32, Bool, List<(u8, List<u8>)>)

pub fn contents_of(added_at: u32, record: Record) -> Contents {
  (added_at, record.is_trimmed, record.sections().map(((tag, bytes)) => (tag, copy bytes)))
}

// What a record that the plain version placed has to arrive as.
pub fn expected_contents(added_at: u32, record: Placed) -> Contents {
  (added_at, record.is_trimmed, record.parts.map(part => (part.tag, part.bytes)))
}

pub fn lost_a_byte(record: Placed, layout: Layout, is_lost: [Bool]) -> Bool {
  for at in record.start..record.end {
    if is_lost[at / layout.body_size] { return true }
  }

  false
}

// Which of one sender's records have been offered. Ticks and frames are numbered from its first.
pub type Ledger {
  first_tick: u32,
  delay: Int,
  placed: List<Placed?>,
  pub readonly is_offered: List<Bool>,
}

pub fn Ledger.new(first_tick: u32, delay: Int, placed: [Placed?]) -> Ledger {
  Ledger { first_tick, delay, placed: copy placed, is_offered: placed.map(_ => false) }
}

// Expects what frame n offers to be a record that was sent, in time and for the first time.
pub fn Ledger.check_offer(edit self, n: Int, added_at: u32, record: Record) {
  tick = Int(added_at -% @first_tick)
  sent = @placed[tick] else panic("nobody sent this record")
  expect tick <= n <= tick + @delay and not @is_offered[tick]
  expect contents_of(added_at, record) == expected_contents(added_at, sent)
  @is_offered[tick] = true
}
