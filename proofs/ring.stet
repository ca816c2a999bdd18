part of ring

// Where the buffer has the byte at this position of the window.
spec fn Held.index_of(self, at: Int) -> Int {
  index = @newest * @layout.body_size + @layout.body_size + at
  if index < @layout.window() { index } else { index - @layout.window() }
}

spec fn Held.position_of(self, index: Int) -> Int {
  at = index - @newest * @layout.body_size - @layout.body_size
  if at < 0 { at + @layout.window() } else { at }
}

proof fn byte_is_in_buffer(held: Held, at: Int) {
  require 0 <= at < held.layout.window()

  claim held.byte(at) == held.buffer[held.index_of(at)]
    or (held.byte(at) is none and held.has_arrived.has(false))
}

proof fn byte_is_cell(held: Held, age: Int, offset: Int) {
  require 0 <= age <= held.layout.delay, 0 <= offset < held.layout.body_size

  claim held.byte((held.layout.delay - age) * held.layout.body_size + offset)
    == held.cell(age, offset)
  claim (held.cell(age, offset) is not none) == (held.has_body(age) or held.is_rebuilt(age, offset))
}

proof fn body_has_bytes(held: Held, age: Int, first: Int, last: Int) {
  require 0 <= age <= held.layout.delay, 0 <= first <= last < held.layout.body_size

  spec base = (held.layout.delay - age) * held.layout.body_size
  spec has_them = held.has_body(age)
    or every offset in first..=last { held.is_rebuilt(age, offset) }

  claim held.has_all(base + first, last + 1 - first) == has_them
  claim held.has_body(age) == held.has_arrived[held.layout.slot_before(held.newest, age)]

  if held.has_all(base + first, last + 1 - first) and not held.has_body(age) {
    prove every offset in first..=last { held.is_rebuilt(age, offset) } by {
      byte_is_cell(held, age, offset)
    }
  }
}

// Whether `buffer` differs only in this piece's place, which has the XOR of the parity and its
// other pieces that come before `up_to`.
spec fn Held.is_solved_in(self, buffer: [u8], piece: Int, parity: [u8], up_to: Int) -> Bool {
  require 1 <= piece <= @layout.span

  to = @index(piece, (piece - 1) * @layout.piece_size)
  buffer.size >= @buffer.size and every at, byte in @buffer {
    buffer[at]
      == if to <= at < to + parity.size {
        parity[at - to] ^ @diagonal_before(up_to, at - to)
      } else {
        byte
      }
  }
}

spec fn Held.diagonal_before(self, piece: Int, i: Int) -> u8 {
  opaque

  claim if piece == 1 { result == 0 }
  claim if piece == @layout.span + 1 and i >= 0 { result == @diagonal(1, i) }

  @diagonal(1, i) ^ @diagonal(piece, (piece - 1) * @layout.piece_size + i)
}

proof fn parity_takes_piece(held: Held, piece: Int) {
  require 1 <= piece <= held.layout.span

  spec start = held.index(piece, (piece - 1) * held.layout.piece_size)

  claim 0 <= start and start + held.layout.piece_size <= held.buffer.size
  claim every i in 0..held.layout.piece_size {
    held.diagonal_before(piece + 1, i)
      == held.diagonal_before(piece, i)
        ^ (if held.has_body(piece) { held.buffer[start + i] } else { 0 })
  } by {
    offset = (piece - 1) * held.layout.piece_size + i
    byte = if held.has_body(piece) { held.buffer[start + i] } else { 0 }
    prove held.diagonal(piece, offset)
      == byte ^ held.diagonal(piece + 1, piece * held.layout.piece_size + i)
    xor_cancels(
      held.diagonal(1, i),
      byte,
      held.diagonal(piece + 1, piece * held.layout.piece_size + i),
    )
  }
}

internal proof fn xor_regroups(a: u8, b: u8, c: u8) {
  claim (a ^ b) ^ (a ^ c) == b ^ c and (a ^ b) ^ c == a ^ (b ^ c)
}

proof fn xor_cancels(a: u8, b: u8, c: u8) { claim a ^ c == (a ^ (b ^ c)) ^ b }

internal proof fn same_bodies_have_same_diagonal(a: Held, b: Held, age: Int, offset: Int) {
  require a.layout == b.layout, every other in 0..=a.layout.delay { a.body(other) == b.body(other) }
  decreases a.layout.body_size - offset

  claim a.diagonal(age, offset) == b.diagonal(age, offset)

  if a.layout.span > 0 and offset < a.layout.body_size {
    same_bodies_have_same_diagonal(a, b, age + 1, offset + a.layout.piece_size)
  }
}

spec fn Held.has_new_piece(self, before: Held, piece: Int, parity: [u8]) -> Bool {
  before.lacks_only(piece)
    and before.piece_rebuilt_by(0) == 0
    and parity.size == @layout.piece_size
    and @layout == before.layout
    and @newest == before.newest
    and @has_arrived == before.has_arrived
    and @rebuilt_piece == before.rebuilt_piece.with_item_at(@newest, u16(piece))
    and before.is_solved_in(@buffer, piece, parity, up_to: @layout.span + 1)
}

proof fn piece_is_rebuilt(before: Held, after: Held, piece: Int, parity: [u8]) {
  require after.has_new_piece(before, piece, parity)

  claim every age: Int { after.body(age) == before.body(age) }
  claim every age in 0..=after.layout.delay {
    every offset in 0..after.layout.body_size {
      after.cell(age, offset)
        == (after.rebuilt_from(parity, age, offset) else before.cell(age, offset))
    }
  }

  prove every age in 0..=after.layout.delay { after.body(age) == before.body(age) } by {
    piece_is_in_its_body(before, piece, age)
  }

  prove every age in 0..=after.layout.delay {
    every offset in 0..after.layout.body_size {
      after.cell(age, offset)
        == (after.rebuilt_from(parity, age, offset) else before.cell(age, offset))
    }
  } by {
    cell_is_rebuilt(before, after, piece, parity, age, offset)
  }
}

proof fn piece_is_in_its_body(held: Held, piece: Int, age: Int) {
  require 1 <= piece <= held.layout.span, 0 <= age <= held.layout.delay

  spec to = held.index(piece, (piece - 1) * held.layout.piece_size)

  claim age == piece
    or to + held.layout.piece_size <= held.index(age, 0)
    or held.index(age, held.layout.body_size) <= to
}

proof fn cell_is_rebuilt(
  before: Held,
  after: Held,
  piece: Int,
  parity: [u8],
  age: Int,
  offset: Int,
) {
  require after.has_new_piece(before, piece, parity)
  require every other in 0..=after.layout.delay { after.body(other) == before.body(other) }
  require 0 <= age <= after.layout.delay, 0 <= offset < after.layout.body_size

  claim after.cell(age, offset)
    == (after.rebuilt_from(parity, age, offset) else before.cell(age, offset))

  i = offset - (age - 1) * after.layout.piece_size
  is_new = age == piece and 0 <= i < parity.size
  piece_is_in_its_body(before, piece, age)
  same_bodies_have_same_diagonal(after, before, 1, i)
  prove (after.layout.piece_at(offset) == age) == (0 <= i < parity.size)
  prove after.lacks_only(age) == (age == piece)
  prove after.is_rebuilt(age, offset) == (is_new or before.is_rebuilt(age, offset))
  prove (after.rebuilt_from(parity, age, offset) is not none) == is_new
  at = before.index(age, offset)
  prove after.buffer[at] == (after.rebuilt_from(parity, age, offset) else before.buffer[at])
}
