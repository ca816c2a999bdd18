// A set of a ring's slots. It finds its next member in the same few steps, however large the ring
// is. The library's BitSet would search a word at a time, and may allocate.

must not panic

import ./layout { Span }

// `slots` has a bit for each slot. `words` has one for each word of `slots` that isn't zero, and
// `groups` does the same for `words`.
pub type SlotSet { slots: List<u64>, words: [u64; 16], groups: [u64; 1] } where slots.size <= 1024

pub fn SlotSet.new(last_slot: Span) -> SlotSet {
  claim result.capacity() > last_slot

  SlotSet { slots: List.filled(last_slot / 64 + 1, u64(0)), words: [0; 16], groups: [0] }
}

pub fn SlotSet.capacity(self) -> Size { @slots.size * 64 }

pub fn SlotSet.add(edit self, slot: Span) {
  require slot < @capacity()

  set_bit(edit @slots, slot, true)
  set_bit(edit @words, slot / 64, true)
  set_bit(edit @groups, slot / 4096, true)
}

pub fn SlotSet.remove(edit self, slot: Span) {
  require slot < @capacity()

  set_bit(edit @slots, slot, false)
  set_bit(edit @words, slot / 64, @slots[slot / 64] != 0)
  set_bit(edit @groups, slot / 4096, @words[slot / 4096] != 0)
}

// The least member that's at least `from`.
pub fn SlotSet.first_from(self, from: Span) -> Span? {
  first_in_word(@slots, from) else first_in_word(@slots, 64 * try @first_word_from(from / 64 + 1))
}

fn SlotSet.first_word_from(self, from: Span) -> Span? {
  first_in_word(@words, from)
    else first_in_word(@words, 64 * try first_in_word(@groups, from / 64 + 1))
}

fn set_bit(edit words: [u64], at: Span, is_set: Bool) {
  require at < words.size * 64

  mask = u64(1) << (at % 64)
  words[at / 64] = if is_set { words[at / 64] | mask } else { words[at / 64] & ~mask }
}

// The first bit that's set, from this one to the end of its word.
fn first_in_word(words: [u64], from: Size) -> Span? {
  require words.size <= 1024

  rest = (try words.get(from / 64)) >> (from % 64)
  if rest == 0 { none } else { from + rest.trailing_zeros() }
}
