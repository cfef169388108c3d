// Chooses the ring size. An edit shifts a quarter of a ring on average, and visits half of the
// rings. Shifting a record is far cheaper than visiting a ring, so the best ring size is a few
// times the square root of the list's size.
import ./chain { RingBits }

pub const min_bits = 4

// Returns the ring size for a list that now has `size` records. It's the current one for as long as
// that's between 2 and 8 times the square root of the size.
pub fn ring_bits(current: RingBits, size: Size) -> RingBits {
  square = 1 << (2 * current)
  if size <= square / 4 and (size >= square / 64 or current == min_bits) { return current }

  // Aim for the middle of the new band, so that the list has to double or halve to leave it.
  var bits: RingBits = min_bits
  while size > (1 << (2 * bits)) / 8 { bits += 1 }
  bits
}
