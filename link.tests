import ./layout { header_size }

test "a link with a lost frame, worked by hand" {
  // Each body has 6 bytes. The records take 8, 4, 4 and 4, so the second shares frame 1 with the
  // first, and the others start frames 2 and 3. Each header is in the frame after its tick's.
  texts: List<Str> = ["abcde", "f", "g", "h"]
  ticks = List.filled_by(5, n => Tick {
    input: if n < texts.size {
      some([Section { tag: 1, need: :required, bytes: texts[n] }])
    } else {
      none
    },
    is_lost: n == 2,
  })

  arrivals = Link { layout: Layout.new(header_size + 6, 1), first_tick: 100, ticks }.arrivals()
  expect arrivals.filter_map(it => it?.receipt.outcome) == [:idle, :delivered, :lost, :delivered]

  got = arrivals.filter_map(it => it?.deliveries).flat_map(it => it)
  expect got.map(it => (it.added_at, it.sections[0].1.utf8_lossy())) == [(100, "abcde"), (103, "h")]
}
