// The claims that take more than one call to state, or that a function can't make of itself. Each
// is on a function that makes the real calls, and is only here for its proof. The package's users
// can't import them. The claims about a single call are on the function that's called.

// Any packer: each frame's size, and that a record and its header leave within the delay.
import ./proved_sender

// Any receiver, with any frames, even forged ones: what it delivers, and that nothing comes twice.
import ./proved_receiver

// A packer and a receiver together, on a link that only loses frames: just which records come.
import ./link
