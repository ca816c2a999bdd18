part of link

// What the packer holds at the start of tick n.
spec fn Run.packer_is_at(self, packer: Packer, n: Int) -> Bool {
  n >= 0
    and packer.layout == @layout
    and packer.now == (@first_tick + n) % (1 << 32)
    and packer.waiting() == @stream(n)[n * @layout.body_size..]
    and packer.entry_due(@layout.delay).kind is :idle
    and every ticks in 0..@layout.delay {
      @points_at(packer.entry_due(ticks), n - @layout.delay + ticks)
    }
}

// What the receiver holds before frame n.
spec fn Run.receiver_is_at(self, receiver: Receiver, n: Int) -> Bool {
  if n < 0 or receiver.layout != @layout { return false }
  gap = @gap(n) else return receiver.newest_tick() is none
  newest = n - gap - 1
  newest >= 0
    and receiver.newest_tick() is some(tick)
    and tick == (@first_tick + newest) % (1 << 32)
    and every age in 0..=@layout.delay {
      if @has_arrived(newest - age) {
        receiver.ring.body(age) == @body(newest - age)
      } else {
        receiver.ring.body(age) is none
      }
    }
}

proof fn stream_only_grows(run: Run, earlier: Int, later: Int) {
  require 0 <= earlier <= later
  decreases later

  claim run.stream(earlier).is_prefix_of(run.stream(later))

  if earlier < later { stream_only_grows(run, earlier, later - 1) }
}

// When a record's header arrives, the ring has each byte of its window that wasn't lost.
proof fn ring_has_byte(run: Run, receiver: Receiver, tick: Int, at: Int) {
  spec last = tick + run.layout.delay
  spec position = tick * run.layout.body_size + at

  require tick >= 0, 0 <= at < run.layout.window()
  require run.has_arrived(last), run.receiver_is_at(receiver, last + 1)

  claim if run.has_arrived(position / run.layout.body_size) {
    receiver.ring.byte(at) == run.stream(last + 1)[position]
  } else {
    receiver.ring.byte(at) is none
  }

  body_size = run.layout.body_size
  n = tick + at / body_size
  prove position / body_size == n
  stream_only_grows(run, n + 1, last + 1)
}

proof fn ring_has_record(run: Run, receiver: Receiver, tick: Int) {
  spec last = tick + run.layout.delay
  spec base = tick * run.layout.body_size
  spec from = run.start(tick) - base
  spec bytes = run.bytes(tick)

  require tick >= 0, bytes.size <= run.room(tick)
  require run.has_arrived(last), run.receiver_is_at(receiver, last + 1)

  claim receiver.ring.has_all(from, bytes.size) == run.has_every_byte(tick)
  claim if receiver.ring.has_all(from, bytes.size) {
    receiver.ring.bytes(from, bytes.size) == bytes
  }

  stream_only_grows(run, tick + 1, last + 1)
  if run.has_every_byte(tick) {
    prove every at in from..from + bytes.size { receiver.ring.byte(at) == bytes[at - from] } by {
      ring_has_byte(run, receiver, tick, at)
    }
  }

  if receiver.ring.has_all(from, bytes.size) {
    prove every position in run.start(tick)..run.start(tick) + bytes.size {
      run.has_arrived(position / run.layout.body_size)
    } by {
      ring_has_byte(run, receiver, tick, position - base)
    }
  }
}

proof fn record_is_in_its_window(run: Run, tick: Int) {
  require tick >= 0
  decreases tick

  claim run.room(tick) >= run.layout.body_size and run.bytes(tick).size <= run.room(tick)

  if tick > 0 { record_is_in_its_window(run, tick - 1) }
  if run.sections(tick) is not none and run.ticks[tick].offer is some(offer) {
    fit.kept_sections_fit(offer, run.room(tick))
  }
}
