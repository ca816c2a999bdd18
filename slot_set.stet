// A set of a ring's slots. It finds its next member in the same few steps, however large the ring
// is. The library's BitSet would search a word at a time, and may allocate.

must not panic

import ./layout { Span }

// `slots` has a bit for each slot. `words` has one for each word of `slots` that isn't zero, and
// `groups` does the same for `words`.
pub type SlotSet { slots: List<u64>, words: [u64; 16], groups: [u64; 1] } where slots.size <= 1024
  claim sums_up(@words, @slots) and sums_up(@groups, @words)

pub fn SlotSet.new(last_slot: Span) -> SlotSet {
  claim result.capacity() > last_slot and every slot: Span { not result.has(slot) }

  SlotSet { slots: List.filled(last_slot / 64 + 1, u64(0)), words: [0; 16], groups: [0] }
}

pub fn SlotSet.capacity(self) -> Size { @slots.size * 64 }

pub fn SlotSet.add(edit self, slot: Span) {
  require slot < @capacity()

  claim every other: Span { @has(other) == (other == slot or (old self).has(other)) }

  set_bit(edit @slots, slot, true)
  set_bit(edit @words, slot / 64, true)
  set_bit(edit @groups, slot / 4096, true)
}

pub fn SlotSet.remove(edit self, slot: Span) {
  require slot < @capacity()

  claim every other: Span { @has(other) == (other != slot and (old self).has(other)) }

  set_bit(edit @slots, slot, false)
  set_bit(edit @words, slot / 64, @slots[slot / 64] != 0)
  set_bit(edit @groups, slot / 4096, @words[slot / 4096] != 0)
}

// The least member from `first` through `last`.
pub fn SlotSet.first_in(self, first: Span, last: Span) -> Span? {
  claim if result is some(slot) { first <= slot <= last }
  claim if result is some(slot) { @has(slot) }
  claim every slot in first..(result else (last + 1)) { not @has(slot) }

  slot = try @first_from(first)
  if slot <= last { slot } else { none }
}

fn SlotSet.first_from(self, from: Span) -> Span? {
  claim if result is some(slot) { slot >= from and @has(slot) }
  claim every slot in from..(result else 65_536) { not @has(slot) }

  first_in_word(@slots, from) else first_in_word(@slots, 64 * try @first_word_from(from / 64 + 1))
}

fn SlotSet.first_word_from(self, from: Span) -> Span? {
  claim if result is some(word) { word >= from and is_set_in(@words, word) }
  claim every word in from..(result else 1024) { not is_set_in(@words, word) }

  first_in_word(@words, from)
    else first_in_word(@words, 64 * try first_in_word(@groups, from / 64 + 1))
}

fn set_bit(edit words: [u64], at: Span, is_set: Bool) {
  require at < words.size * 64

  claim every other: Int {
    is_set_in(words, other) == if other == at { is_set } else { is_set_in(old words, other) }
  }

  claim every i, word in words { i == at / 64 or word == (old words)[i] }

  mask = u64(1) << (at % 64)
  words[at / 64] = if is_set { words[at / 64] | mask } else { words[at / 64] & ~mask }
}

// The first bit that's set, from this one to the end of its word.
fn first_in_word(words: [u64], from: Size) -> Span? {
  require words.size <= 1024

  claim if result is some(at) { at >= from and at / 64 == from / 64 and is_set_in(words, at) }
  claim every at in from..(result else (from / 64 * 64 + 64)) { not is_set_in(words, at) }
  claim if from % 64 == 0 { (result is none) == ((words.get(from / 64) else 0) == 0) }

  rest = (try words.get(from / 64)) >> (from % 64)
  if rest == 0 { none } else { from + rest.trailing_zeros() }
}

// ## What the set holds, as claims state it

pub spec fn SlotSet.has(self, slot: Int) -> Bool {
  opaque

  is_set_in(@slots, slot)
}

spec fn is_set_in(words: [u64], at: Int) -> Bool {
  0 <= at < words.size * 64 and has_bit(words[at / 64], at % 64)
}

spec fn sums_up(summary: [u64], words: [u64]) -> Bool {
  every at in 0..summary.size * 64 {
    is_set_in(summary, at) == (at < words.size and words[at] != 0)
  }
}
