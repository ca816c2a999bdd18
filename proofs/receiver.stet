part of receiver

// Until a notice is due, its record's last byte is past the end of the window.
proof fn only_due_notices_matter(notices: Notices, now: u32, held: Held) {
  require notices.is_valid(), notices.layout == held.layout

  claim every age: Int {
    status = notices.at(age)
    notices.is_due(age)
      or (settled(status, age, now, held) == status and early_offer(status, age, now, held) is none)
  } by {
    if notices.at(age) is :awaited(entry) and not notices.is_due(age) {
      not_whole_until_due(Sought { entry, age, now }, held)
    }
  }
}

proof fn not_whole_until_due(sought: Sought, held: Held) {
  require sought.entry.is_possible_in(held.layout),
    0 <= sought.age < sought.entry.due_age(held.layout)

  claim sought.bytes_in(held) is none
}
