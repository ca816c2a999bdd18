import random

test "a member is found across the edges of words and of groups" {
  slot = each(0, 1, 63, 64, 4095, 4096, 4097, 65_471, 65_472, 65_534)
  var set = SlotSet.new(last_slot: each(slot, 65_534))
  set.add(slot)
  expect set.first_from(0) == slot and set.first_from(slot) == slot
  expect set.first_from(slot + 1) is none
  set.remove(slot)
  expect set.first_from(0) is none
}

test "a set agrees with a plain list" (seed: u64, last_slot: Span) {
  var rng = random.new(seed), set = SlotSet.new(last_slot), members = List<Span>()
  for _ in 0..100 {
    slot = rng.between(0, last_slot)
    expect set.first_from(slot) == members.filter(member => member >= slot).min()
    if rng.below(2) == 0 {
      set.add(slot)
      members.push(slot)
    } else {
      removed = copy rng.choice(members) else slot
      set.remove(removed)
      members.retain(member => member != removed)
    }
  }
}
