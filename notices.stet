// What a receiver with repair knows of the records of its last `delay + 1` ticks. As in the ring, a
// tick's *age* is the number of ticks by which it came before the newest.
//
// A notice falls *due* with the frame that has its record's last byte. The receiver only looks at
// those that are due, so its time doesn't depend on how many are waiting. A queue wouldn't do for
// that, since an empty record, a restart or a damaged notice can fall due ahead of older ones.

must not panic

import ./layout { Entry, Layout, Span, max_window }
import ./slot_set { SlotSet }

part proofs/notices

// This is past every age.
const end_of_list = max_window

// A tick is `blank` if it had no notice of a record, or that has been discarded.
pub type Status = blank | awaited(Entry) | offered(Entry)

pub type Notices {
  pub readonly layout: Layout,

  // A ring with a slot for each tick.
  statuses: List<Status>,
  newest: Span,
  due: SlotSet,

  // The notices that will fall due with the same frame form a list, from the newest to the oldest.
  // Each is named by the age that it will have then. The list starts in the slot of
  // the tick whose header is in that frame.
  first_due: List<Span>,
  next_due: List<Span>,
}
  where statuses.size == layout.delay + 1
    and newest <= layout.delay
    and due.capacity() > layout.delay
    and first_due.size == layout.delay + 1
    and next_due.size == layout.delay + 1

pub fn Notices.new(layout: Layout) -> Notices {
  claim result.is_valid() and result.layout == layout
  claim every age: Int { result.at(age) is :blank }

  Notices {
    layout,
    statuses: List.filled(layout.delay + 1, Status.blank),
    newest: 0,
    due: SlotSet.new(last_slot: layout.delay),
    first_due: List.filled(layout.delay + 1, end_of_list),
    next_due: List.filled(layout.delay + 1, end_of_list),
  }
}

pub fn Notices.status(self, age: Span) -> Status {
  require age <= @layout.delay

  claim result == @at(age)

  @statuses[@layout.slot_before(@newest, age)]
}

// Takes in the notice of a frame that came after this many missed ones.
pub fn Notices.push(edit self, missed_frames: u32, notice: Entry) {
  require notice.fits(@layout)
  proved require @is_valid(), notice.is_possible_in(@layout)

  claim @is_valid() and @layout == old @layout
  claim @at(0) == if notice.kind is :idle { :blank } else { :awaited(notice) }
  claim every age in 1..=@layout.delay { @at(age) == (old self).at(age - missed_frames - 1) }

  for done in 0..min(Int(missed_frames), @layout.delay) + 1 {
    invariant every age in 0..=@layout.delay { @at(age) == (old self).at(age - done) }

    @advance()
  }

  if notice.kind is not :idle { @add(notice) }
}

// Gives the oldest slot to the next tick, and marks the notices that fall due with its frame.
fn Notices.advance(edit self) {
  proved require @is_valid()

  claim @is_valid() and @layout == old @layout
  claim every age in 0..=@layout.delay { @at(age) == (old self).at(age - 1) }
  claim terminates

  prove if @layout.delay > 0 { @leads_to(@first_link(1), 1, 0) }
  @newest = @layout.slot_after(@newest)
  @statuses[@newest] = :blank
  @due.remove(@newest)

  var age = replace(edit @first_due[@layout.slot_after(@newest)], end_of_list)
  prove age == (old self).first_link(min(@layout.delay, 1))
  for done in 0..@layout.delay {
    invariant age == end_of_list or (done < age <= @layout.delay and (old self).wait(age - 1) == 1)
    invariant every slot: Span {
      @due.has(slot)
        == (slot <= @layout.delay
          and slot != @newest
          and ((old self).due.has(slot)
            or ((old self).wait(@layout.age_of(slot, @newest) - 1) == 1
              and @layout.age_of(slot, @newest) < age)))
    }

    if age > @layout.delay { break }
    slot = @layout.slot_before(@newest, age)
    @due.add(slot)
    age = @next_due[slot]
  }

  prove every other: Int {
    @at(other) == if other <= @layout.delay { (old self).at(other - 1) } else { :blank }
  }

  prove every other: Int { @wait(other) == max((old self).wait(other - 1) - 1, 0) }
  prove every wait in 1..@layout.delay { @first_link(wait) == (old self).first_link(wait + 1) }
  prove @first_link(0) == end_of_list and @first_link(@layout.delay) == end_of_list
  prove every other in 1..=@layout.delay { @next_link(other) == (old self).next_link(other - 1) }
}

fn Notices.add(edit self, notice: Entry) {
  require notice.fits(@layout)
  proved require @is_valid(), notice.is_possible_in(@layout)
  proved require notice.kind is not :idle, @at(0) is :blank

  claim @is_valid() and @layout == old @layout and @at(0) == :awaited(notice)
  claim every age in 1..=@layout.delay { @at(age) == (old self).at(age) }

  @statuses[@newest] = :awaited(notice)
  due_age = notice.due_age(@layout)
  if due_age == 0 {
    @due.add(@newest)
  } else {
    list = @layout.slot_before(@newest, @layout.delay - due_age)
    @next_due[@newest] = replace(edit @first_due[list], due_age)
  }

  prove every age: Int {
    @at(age) == if age == 0 { :awaited(notice) } else { (old self).at(age) }
  }

  prove every age: Int {
    @wait(age) == if age == 0 { due_age } else { (old self).wait(age) }
  }

  prove every wait in 0..=@layout.delay {
    @first_link(wait)
      == if wait == due_age and wait > 0 { wait } else { (old self).first_link(wait) }
  }

  prove if due_age > 0 { @next_link(0) == (old self).first_link(due_age) }
}

// The age of the oldest notice that's due, among those below this age.
pub fn Notices.oldest_due(self, below: Span) -> Span? {
  require below <= @layout.delay
  proved require @is_valid()

  claim if result is some(age) { age < below }
  claim if result is some(age) { @is_due(age) }
  claim every age in (if result is some(found) { found + 1 } else { 0 })..below { not @is_due(age) }

  if below == 0 { return none }
  oldest = @layout.slot_before(@newest, below - 1)
  prove every age in 0..=@layout.delay {
    @is_due(age) == @due.has(@layout.slot_before(@newest, age))
  }

  slot = try if oldest <= @newest {
    @due.first_in(oldest, @newest)
  } else {
    @due.first_in(oldest, @layout.delay) else @due.first_in(0, @newest)
  }

  @layout.age_of(slot, @newest)
}

pub fn Notices.mark_offered(edit self, age: Span, notice: Entry) {
  require age <= @layout.delay
  proved require @is_valid(), @is_due(age)

  @close(age, :offered(notice))
}

pub fn Notices.discard(edit self, age: Span) {
  require age <= @layout.delay
  proved require @is_valid(), @is_due(age)

  @close(age, :blank)
}

fn Notices.close(edit self, age: Span, status: Status) {
  require age <= @layout.delay
  proved require @is_valid(), @is_due(age), status is not :awaited(_)

  claim @is_valid() and @layout == old @layout
  claim every other: Int {
    @at(other) == if other == age { status } else { (old self).at(other) }
  }

  slot = @layout.slot_before(@newest, age)
  @statuses[slot] = status
  @due.remove(slot)
}

// Stops waiting for every record. Those that have been offered are still remembered.
pub fn Notices.discard_all(edit self) {
  proved require @is_valid()

  claim @is_valid() and @layout == old @layout
  claim every age: Int {
    @at(age) == if (old self).at(age) is :awaited(_) { :blank } else { (old self).at(age) }
  }

  for slot in 0..@statuses.size {
    invariant every other, status in old @statuses {
      @statuses[other] == if other < slot and status is :awaited(_) { :blank } else { status }
    }

    invariant every other: Span { @due.has(other) == (other >= slot and (old @due).has(other)) }

    if @statuses[slot] is :awaited(_) { @statuses[slot] = :blank }
    @due.remove(slot)
  }

  @first_due.fill(end_of_list)
}

// ## What's known of each tick, as claims state it

pub spec fn Notices.at(self, age: Int) -> Status {
  opaque

  claim result is :blank or 0 <= age <= @layout.delay

  if 0 <= age <= @layout.delay { @statuses[@layout.slot_before(@newest, age)] } else { :blank }
}

pub spec fn Notices.is_due(self, age: Int) -> Bool {
  @at(age) is :awaited(notice) and notice.due_age(@layout) <= age
}

// The receiver's own claim keeps this true. It says that each awaited notice is either in the set
// of those that are due, or in the list for its last byte's frame.
pub spec fn Notices.is_valid(self) -> Bool {
  opaque

  claim if result { @are_possible() }

  @are_possible() and @due_set_is_right() and @lists_start_right() and @lists_go_on_right()
}
