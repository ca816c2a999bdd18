part of link

// What the packer holds at the start of tick n.
spec fn Run.packer_is_at(self, packer: Packer, n: Int) -> Bool {
  n >= 0
    and packer.layout == @layout
    and packer.now == (@first_tick + n) % (1 << 32)
    and packer.waiting() == @stream(n)[n * @layout.body_size..]
    and packer.entry_due(@layout.delay).kind is :idle
    and every ticks in 0..@layout.delay {
      @points_at(packer.entry_due(ticks), n - @layout.delay + ticks)
    }
}
