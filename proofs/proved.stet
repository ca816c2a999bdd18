part of proved

// Whether the record of the tick with this age has been offered, has had its last chance or is
// withheld, in a way that a step back can't undo.
spec fn is_closed(receiver: Receiver, age: Int) -> Bool {
  opaque

  status = receiver.status(age)
  receiver.past().has(age)
    and (age >= receiver.layout.delay
      or status is :offered(_)
      or (status is :blank and receiver.past().bars(age)))
}

// A frame offers only ticks that were open, closes them, and opens none that was closed.
spec fn closes_what_it_offers(before: Receiver, after: Receiver, now: u32) -> Bool {
  step = before.step_to(now)
  (every i, item in after.offered() {
    now -% item.added_at == item.age
      and item.age <= before.layout.delay
      and is_closed(after, item.age)
      and not is_closed(before, item.age - step)
      and every earlier in 0..i { after.offered()[earlier].age > item.age }
  })
    and every age: i128 {
      if is_closed(before, age - step) { is_closed(after, age) }
    }
}

proof fn offers_close_their_ticks(receiver: Receiver, arrival: Arrival, down_to: Int) {
  require receiver.layout == arrival.before.layout,
    arrival.frame.size == receiver.layout.frame_size()
  require Header.read(arrival.frame, receiver.layout) is not none
  require down_to >= 0, receiver.has_offered(arrival, down_to)
  require receiver.has_noted_offers(arrival.before, arrival.frame)

  spec now = arrival.frame.load_le32(0)

  claim closes_what_it_offers(arrival.before, receiver, now)

  step = arrival.before.step_to(now)
  prove arrival.header().tick == now
  prove every age: i128 {
    if is_closed(arrival.before, age - step) { is_closed(receiver, age) }
  } by {
    prove receiver.past().has(age) or not arrival.before.past().has(age - step)
    prove receiver.past().bars(age) or not arrival.before.withholds_at(now, age)
    prove age <= 0
      or arrival.status(age) == if step > 0 { arrival.before.status(age - step) } else { :blank }
  }

  prove every item in receiver.offered() {
    now -% item.added_at == item.age
      and is_closed(receiver, item.age)
      and not is_closed(arrival.before, item.age - step)
  } by {
    prove item.age == 0
      or arrival.status(item.age)
        == if step > 0 { arrival.before.status(item.age - step) } else { :blank }
  }
}
