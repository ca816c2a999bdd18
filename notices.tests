import ./layout { no_record }

// Each body has 1 byte, so a record that begins at its own tick is due after `size - 1` more.
fn five_ticks() -> Notices { Notices.new(Layout.new(24, 4, span: 1)) }

fn notice_of(size: Span) -> Entry { Entry { kind: :whole, back: 4, size, checksum: 0 } }

fn Notices.due_ages(self) -> List<Span> {
  var ages = List<Span>()
  while @oldest_due(below: ages.last() else @layout.delay) is some(age) { ages.push(age) }
  ages
}

test "a notice falls due with its last byte's frame, even if that's missed" {
  var notices = five_ticks()
  notices.push(missed_frames: 0, notice_of(3))
  expect notices.due_ages() == []
  notices.push(missed_frames: 0, notice_of(0))
  expect notices.due_ages() == [0]
  notices.push(missed_frames: 1, no_record)
  expect notices.due_ages() == [3, 2]
}

type Few = Int where 0 <= it <= 5
type Step = push(Few) | skip(Few) | offer_oldest | discard_oldest | discard_all

test "the notices that are due are those that a search of all of them finds" (steps: List<Step>) {
  var notices = five_ticks(), by_age = List.filled(5, Status.blank)
  for step in steps {
    match step {
      :push(size) => {
        notices.push(missed_frames: 0, notice_of(size))
        by_age.insert(0, :awaited(notice_of(size)))
      }
      :skip(missed) => {
        notices.push(u32(missed), no_record)
        by_age = List.filled(missed + 1, Status.blank) + by_age
      }
      :offer_oldest => if notices.oldest_due(below: 4) is some(age)
          and by_age[age] is :awaited(notice) {
        notices.mark_offered(age, notice)
        by_age[age] = :offered(notice)
      }
      :discard_oldest => if notices.oldest_due(below: 4) is some(age) {
        notices.discard(age)
        by_age[age] = :blank
      }
      :discard_all => {
        notices.discard_all()
        by_age = by_age.map(status => if status is :awaited(_) { :blank } else { status })
      }
    }

    for age in 0..=4 {
      expect notices.status(age) == by_age[age]
      is_due = age < 4 and by_age[age] is :awaited(notice) and notice.size - 1 <= age
      expect notices.due_ages().has(age) == is_due
    }
  }
}
