part of proved

// Whether the record of the tick with this age has been offered, or has had its last chance.
spec fn is_closed(receiver: Receiver, age: Int) -> Bool {
  age >= receiver.layout.delay or receiver.status(age) is :offered(_)
}

// A frame offers only ticks that were open, closes them, and opens none that was closed.
spec fn closes_what_it_offers(before: Receiver, after: Receiver, now: u32) -> Bool {
  step = before.gap_before(now) + 1
  (every i, item in after.offered() {
    now -% item.added_at == item.age
      and item.age <= before.layout.delay
      and is_closed(after, item.age)
      and not is_closed(before, item.age - step)
      and every earlier in 0..i { after.offered()[earlier].age > item.age }
  })
    and every age in 0..before.layout.delay {
      if is_closed(before, age) { is_closed(after, age + step) }
    }
}

proof fn offers_close_their_ticks(receiver: Receiver, arrival: Arrival, down_to: Int) {
  require receiver.layout == arrival.before.layout,
    arrival.frame.size == receiver.layout.frame_size()
  require Header.read(arrival.frame, receiver.layout) is not none
  require down_to >= 0, receiver.has_offered(arrival, down_to)

  spec now = arrival.frame.load_le32(0)

  claim closes_what_it_offers(arrival.before, receiver, now)

  step = arrival.before.gap_before(now) + 1
  prove arrival.header().tick == now
  prove every item in receiver.offered() {
    now -% item.added_at == item.age
      and is_closed(receiver, item.age)
      and not is_closed(arrival.before, item.age - step)
  } by {
    prove item.age == 0 or arrival.status(item.age) == arrival.before.status(item.age - step)
  }
}
