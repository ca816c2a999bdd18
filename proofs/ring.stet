part of ring

// Where the buffer has the byte at this position of the window.
spec fn Ring.index_of(self, at: Int) -> Int {
  index = @newest * @layout.body_size + @layout.body_size + at
  if index < @layout.window() { index } else { index - @layout.window() }
}

spec fn Ring.position_of(self, index: Int) -> Int {
  at = index - @newest * @layout.body_size - @layout.body_size
  if at < 0 { at + @layout.window() } else { at }
}

// The bytes of one slot have all arrived, or none has.
proof fn slot_has_bytes(ring: Ring, slot: Int, first: Int, from: Int, start: Int) {
  require 0 <= slot <= ring.layout.delay, 0 <= from < ring.layout.window()
  require start == ring.index_of(from), from - ring.layout.body_size < first
  require first - from + start == slot * ring.layout.body_size
    or first - from + start == slot * ring.layout.body_size + ring.layout.window()

  claim every at in max(first, 0)..min(first + ring.layout.body_size, ring.layout.window()) {
    (ring.byte(at) is not none) == ring.has_arrived[slot]
  }
}

proof fn same_bodies_have_same_bytes(a: Ring, b: Ring) {
  require a.layout == b.layout, every age in 0..=a.layout.delay { a.body(age) == b.body(age) }

  claim every at in 0..a.layout.window() { a.byte(at) == b.byte(at) }
}
