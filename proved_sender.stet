// What's proved of a packer in any state, whatever records it's given. This file is only here for
// its proofs, and the package's users can't import it.

import ./fit { kept_sections, whole_size }
import ./packer { Packer }
import ./record { Section, packed }

// `tick` lends its frame, so it can't have claims of its own.
pub fn size_of_next_frame(edit packer: Packer) -> Size {
  claim result == (old packer).layout.frame_size() and packer.layout == (old packer).layout
  claim never panics
  claim never allocates
  claim terminates

  packer.tick().size
}

// The sender is shown the sections that were kept of the record that it just added.
pub fn shows_what_was_added(edit packer: Packer, sections: [Section]) -> ProofOnly<Bool> {
  claim if succeeds { result }

  room = packer.room()
  _ = packer.add(sections)
  shown = packer.record() else return proof_only(false)
  proof_only(
    shown.bytes == packed(kept_sections(sections, room))
      and shown.is_trimmed == (whole_size(sections) > room)
  )
}

// Runs this tick and `delay` more, with any records at the later ones, and returns the bodies that
// were sent. Every byte that was waiting is among them, in order.
pub fn bodies_within_delay(edit packer: Packer, later: [List<Section>?]) -> List<u8> {
  require later.size == packer.layout.delay

  claim result.starts_with((old packer).waiting())

  spec due = packer.waiting()
  layout = packer.layout
  var sent = copy layout.body_in(packer.tick())
  for done, input in later {
    invariant sent.size == (done + 1) * packer.layout.body_size
    invariant (sent + packer.waiting()).starts_with(due)

    if input is some(sections) {
      _ = packer.add(sections) catch _ {}
    }

    sent.extend(layout.body_in(packer.tick()))
  }

  sent
}

// The same for the header of this tick's record, which is in the last of those frames.
pub fn frame_after_delay(edit packer: Packer, later: [List<Section>?]) -> List<u8> {
  require later.size == packer.layout.delay

  spec due = (old packer).entry_due(later.size)

  claim result.le16(4) == u16(due.back) and result.le16(6) == u16(due.size)
  claim result[8] == Int(due.kind) and result.le32(9) == due.checksum

  for done, input in later {
    invariant packer.entry_due(later.size - done) == due

    _ = packer.tick()
    if input is some(sections) {
      _ = packer.add(sections) catch _ {}
    }
  }

  copy packer.tick()
}
