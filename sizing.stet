// Chooses the ring size. An edit shifts a quarter of a ring on average, and visits half of the
// rings. Shifting a record is far cheaper than visiting a ring, so the best ring size is a few
// times the square root of the list's size.
part specs/sizing

import ./chain { RingBits }

pub const min_bits = 4

// Every edit asks this, so it's kept apart from the rare choice of a new size.
pub inline fn can_keep(bits: RingBits, size: Size) -> Bool {
  square = 1 << (2 * bits)
  size <= square / 4 and (size >= square / 64 or bits <= min_bits)
}

// Returns the ring size for a list that now has `size` records.
pub fn ring_bits(current: RingBits, size: Size) -> RingBits {
  claim suits(1 << result, size)
  claim (result == current) == suits(1 << current, size)

  // A new ring size lasts until the list has doubled or halved.
  claim if result != current {
    suits(1 << result, size / 2) and suits(1 << result, max(2 * size, 1))
  }

  if can_keep(current, size) { return current }

  // Aim for the middle of the new band, so that the list has to double or halve to leave it.
  var bits: RingBits = min_bits
  while size > (1 << (2 * bits)) / 8 { bits += 1 }
  bits
}
