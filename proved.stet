// This file is only here for its proofs, and the package's users can't import it.
import ./packer { Packer }

// `tick` lends its frame, so it can't have claims of its own.
pub fn size_of_next_frame(edit packer: Packer) -> Size {
  claim result == (old packer).layout.frame_size() and packer.layout == (old packer).layout
  claim never panics
  claim never allocates

  packer.tick().size
}
