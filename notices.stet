// What a receiver with repair knows of the records of its last `delay + 1` ticks. As in the ring, a
// tick's *age* is the number of ticks by which it came before the newest.
//
// A notice falls *due* with the frame that has its record's last byte. The receiver only looks at
// those that are due, so its time doesn't depend on how many are waiting. A queue wouldn't do for
// that, since an empty record, a restart or a damaged notice can fall due ahead of older ones.

must not panic

import hint
import ./layout { Entry, Layout, Span }
import ./slot_set { SlotSet }

// A tick is `blank` if it had no notice of a record, or that has been discarded.
pub type Status = blank | awaited(Entry) | offered(Entry)

pub type Notices {
  pub readonly layout: Layout,

  // A ring with a slot for each tick.
  statuses: List<Status>,
  newest: Span,
  due: SlotSet,

  // The notices that will fall due with the same frame form a list, from the newest to the oldest.
  // Each is named by the age that it will have then, and 0 ends the list. It starts in the slot of
  // the tick whose header is in that frame.
  first_due: List<Span>,
  next_due: List<Span>,
}
  where statuses.size == layout.delay + 1
    and newest <= layout.delay
    and due.capacity() > layout.delay
    and first_due.size == layout.delay + 1
    and next_due.size == layout.delay + 1

pub fn Notices.new(layout: Layout) -> Notices {
  Notices {
    layout,
    statuses: List.filled(layout.delay + 1, Status.blank),
    newest: 0,
    due: SlotSet.new(last_slot: layout.delay),
    first_due: List.filled(layout.delay + 1, 0),
    next_due: List.filled(layout.delay + 1, 0),
  }
}

pub fn Notices.status(self, age: Span) -> Status {
  require age <= @layout.delay

  @statuses[@layout.slot_before(@newest, age)]
}

// Takes in the notice of a frame that came after this many missed ones.
pub fn Notices.push(edit self, missed_frames: u32, notice: Entry) {
  proved require notice.is_possible_in(@layout)

  hint.no_inline()
  for _ in 0..=min(Int(missed_frames), @layout.delay) { @advance() }
  if notice.kind is not :idle { @add(notice) }
}

// Gives the oldest slot to the next tick, and marks the notices that fall due with its frame.
fn Notices.advance(edit self) {
  @newest = @layout.slot_after(@newest)
  @statuses[@newest] = :blank
  @due.remove(@newest)

  var age = replace(edit @first_due[@layout.slot_after(@newest)], 0)
  while age != 0 {
    slot = @layout.slot_before(@newest, age)
    @due.add(slot)
    age = @next_due[slot]
  }
}

fn Notices.add(edit self, notice: Entry) {
  proved require notice.is_possible_in(@layout)

  @statuses[@newest] = :awaited(notice)
  due_age = notice.due_age(@layout)
  if due_age == 0 {
    @due.add(@newest)
  } else {
    list = @layout.slot_before(@newest, @layout.delay - due_age)
    @next_due[@newest] = replace(edit @first_due[list], due_age)
  }
}

// The age of the oldest notice that's due, among those below this age.
pub fn Notices.oldest_due(self, below: Span) -> Span? {
  require below <= @layout.delay

  from = @layout.slot_after(@layout.slot_before(@newest, below))
  slot = try (@due.first_from(from) else @due.first_from(0))
  age = @layout.age_of(slot, @newest)
  if age < below { age } else { none }
}

pub fn Notices.mark_offered(edit self, age: Span, notice: Entry) {
  require age <= @layout.delay

  @close(age, :offered(notice))
}

// Stops waiting for a tick's record. One that has been offered is still remembered.
pub fn Notices.discard(edit self, age: Span) {
  require age <= @layout.delay

  if @status(age) is :awaited(_) { @close(age, :blank) }
}

pub fn Notices.discard_all(edit self) {
  hint.no_inline()
  for age in 0..=@layout.delay { @discard(age) }
  @first_due.fill(0)
}

fn Notices.close(edit self, age: Span, status: Status) {
  require age <= @layout.delay

  slot = @layout.slot_before(@newest, age)
  @statuses[slot] = status
  @due.remove(slot)
}
