// Definitions and lemmas about offsets in a ring.
part of ring

// Whether a number is small enough that adding a Size to it can't overflow.
pub spec fn is_offset(number: Int) -> Bool { number.abs() <= 1 << 60 }

pub proof fn wrapped_sum(offset: Int, more: Int, size: Int) {
  require size > 0
  claim wrapped(offset + more, size) == wrapped(wrapped(offset, size) + more, size)

  rest = offset.floor_mod(size) + more
  scaling_keeps_order(
    (offset + more).floor_div(size),
    offset.floor_div(size) + rest.floor_div(size),
    size,
  )
}

proof fn mask_wraps(head: Size, offset: Int, bits: Int) {
  require 0 <= bits <= 56, Int.min_value() <= offset <= Int.max_value()
  claim (head +% offset) & ((1 << bits) - 1) == (head + offset).floor_mod(1 << bits)
}
