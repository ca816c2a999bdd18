part of notices

// How many more ticks it will be until this tick's notice is due.
spec fn Notices.wait(self, age: Int) -> Int {
  opaque
  if @at(age) is :awaited(notice) { max(notice.due_age(@layout) - age, 0) } else { 0 }
}

spec fn Notices.are_possible(self) -> Bool {
  every age in 0..=@layout.delay {
    if @at(age) is :awaited(notice) { notice.kind is not :idle and notice.is_possible_in(@layout) }
  }
}

spec fn Notices.due_set_is_right(self) -> Bool {
  every slot: Span {
    @due.has(slot) == (slot <= @layout.delay and @is_due(@layout.age_of(slot, @newest)))
  }
}

// Whether the link names the newest notice that has this wait, and is at least this old.
spec fn Notices.leads_to(self, link: Int, wait: Int, from: Int) -> Bool {
  (link == end_of_list
      or (link - wait >= from and link <= @layout.delay and @wait(link - wait) == wait))
    and every age in from..=@layout.delay {
      if @wait(age) == wait { link != end_of_list and link - wait <= age }
    }
}

spec fn Notices.first_link(self, wait: Int) -> Int {
  opaque

  require 0 <= wait <= @layout.delay

  @first_due[@layout.slot_before(@newest, @layout.delay - wait)]
}

spec fn Notices.next_link(self, age: Int) -> Int {
  opaque

  require 0 <= age <= @layout.delay

  @next_due[@layout.slot_before(@newest, age)]
}

spec fn Notices.lists_start_right(self) -> Bool {
  @first_link(0) == end_of_list
    and every wait in 1..=@layout.delay { @leads_to(@first_link(wait), wait, 0) }
}

spec fn Notices.lists_go_on_right(self) -> Bool {
  every age in 0..=@layout.delay {
    if @wait(age) > 0 { @leads_to(@next_link(age), @wait(age), age + 1) }
  }
}
