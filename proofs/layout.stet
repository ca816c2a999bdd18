part of layout

const polynomial: u32 = 0xedb8_8320

spec fn shifted(register: u32, bits: Int) -> u32 { crc.Crc.shift_bits(register, polynomial, bits) }

proof fn shifts_keep_apart(a: u32, b: u32, bits: Int) {
  require a != b, bits >= 0
  decreases bits

  claim shifted(a, bits) != shifted(b, bits)

  if bits > 0 {
    shifts_keep_apart(a, b, bits - 1)
    one_shift_keeps_apart(shifted(a, bits - 1), shifted(b, bits - 1))
  }
}

proof fn one_shift_keeps_apart(a: u32, b: u32) {
  require a != b

  claim crc.Crc.shift_one_bit(a, polynomial) != crc.Crc.shift_one_bit(b, polynomial)
}

// Feeding in a word's low byte does to the register what shifting the whole word in would.
proof fn low_byte_is_fed(register: u32, word: u32) {
  claim shifted(register ^ u32(u8.wrap(word)), 8) ^ (word >> 8) == shifted(register ^ word, 8)
}

// What's left of the tick after its first n bytes.
spec fn unfed(tick: u32, n: Int) -> u32 {
  match n {
    0 => tick
    1 => tick >> 8
    2 => tick >> 16
    3 => tick >> 24
    else => 0
  }
}

spec fn register_after(tick: u32, rest: [u8], n: Int) -> u32 {
  require n <= 4 + rest.size

  crc.Crc.register_after(0xffff_ffff, polynomial, tick.le_bytes() + rest, n)
}

proof fn ticks_stay_apart(a: u32, b: u32, rest: [u8], n: Int) {
  require a != b, 0 <= n <= 4 + rest.size
  decreases n

  claim register_after(a, rest, n) ^ unfed(a, n) != register_after(b, rest, n) ^ unfed(b, n)

  if n == 0 { return }
  ticks_stay_apart(a, b, rest, n - 1)
  of_a = register_after(a, rest, n - 1)
  of_b = register_after(b, rest, n - 1)
  if n <= 4 {
    tick_byte_is_fed(a, rest, n - 1)
    tick_byte_is_fed(b, rest, n - 1)
    shifts_keep_apart(of_a ^ unfed(a, n - 1), of_b ^ unfed(b, n - 1), 8)
  } else {
    shifts_keep_apart(of_a ^ u32(rest[n - 5]), of_b ^ u32(rest[n - 5]), 8)
  }
}

proof fn tick_byte_is_fed(tick: u32, rest: [u8], n: Int) {
  require 0 <= n < 4

  claim register_after(tick, rest, n + 1) ^ unfed(tick, n + 1)
    == shifted(register_after(tick, rest, n) ^ unfed(tick, n), 8)

  low_byte_is_fed(register_after(tick, rest, n), unfed(tick, n))
}
