part of receiver

// Where the buffer has the byte at this position of the window.
spec fn Receiver.index_of(self, at: Int) -> Int {
  index = @newest * @layout.body_size + @layout.body_size + at
  if index < @layout.window() { index } else { index - @layout.window() }
}

proof fn quotient_is(n: Int, divisor: Int, quotient: Int) {
  require divisor > 0, quotient >= 0, quotient * divisor <= n < quotient * divisor + divisor

  claim n / divisor == quotient and n % divisor == n - quotient * divisor
}

proof fn byte_in_ring(ring: Receiver, at: Int) {
  require 0 <= at < ring.layout.window()

  spec index = ring.index_of(at)
  spec body_size = ring.layout.body_size

  claim 0 <= index < ring.layout.window() and index / body_size <= ring.layout.delay
  claim if ring.has_arrived[index / body_size] {
    ring.byte(at) == ring.buffer[index]
  } else {
    ring.byte(at) is none
  }

  prove 0 <= at / body_size <= ring.layout.delay
  ahead = ring.newest + 1 + at / body_size
  slot = if ahead <= ring.layout.delay { ahead } else { ahead - ring.layout.delay - 1 }
  prove index == slot * body_size + at % body_size
  quotient_is(index, body_size, slot)
  age = ring.layout.delay - at / body_size
  prove slot * body_size + body_size <= ring.layout.window()
  prove (ring.body(age) is not none) == ring.has_arrived[slot]
  if ring.body(age) is some(body) {
    prove body == ring.buffer[slot * body_size..slot * body_size + body_size]
    prove body[at % body_size] == ring.buffer[index]
  }

  unfold ring.byte(at)
}

// The bytes of one slot have all arrived, or none has.
proof fn slot_has_bytes(ring: Receiver, slot: Int, first: Int, from: Int, start: Int) {
  require 0 <= slot <= ring.layout.delay, 0 <= from < ring.layout.window()
  require start == ring.index_of(from), from - ring.layout.body_size < first
  require first - from + start == slot * ring.layout.body_size
    or first - from + start == slot * ring.layout.body_size + ring.layout.window()

  claim every at in max(first, 0)..min(first + ring.layout.body_size, ring.layout.window()) {
    (ring.byte(at) is not none) == ring.has_arrived[slot]
  } by {
    byte_in_ring(ring, at)
    prove slot * ring.layout.body_size + ring.layout.body_size <= ring.layout.window()
    prove ring.index_of(at) == slot * ring.layout.body_size + at - first
    quotient_is(ring.index_of(at), ring.layout.body_size, slot)
  }
}

proof fn same_bodies_have_same_bytes(a: Receiver, b: Receiver) {
  require a.layout == b.layout, every age in 0..=a.layout.delay { a.body(age) == b.body(age) }

  claim every at in 0..a.layout.window() { a.byte(at) == b.byte(at) } by {
    unfold a.byte(at)
    unfold b.byte(at)
  }
}
