// Definitions and lemmas about moving a run.
part of chain

// Like `has_copied`, except that the positions which the records left or crossed may hold anything.
spec fn Chain.has_carried(self, before: Chain<T>, start: Int, end: Int, distance: Int) -> Bool {
  @has_shape_of(before)
    and @has_moved(before, start, end, distance)
    and @has_moved(before, 0, min(start, start + distance), 0)
    and @has_moved(before, max(end, end + distance), @capacity(), 0)
}

// A ring's positions are side by side.
proof fn ring_is_whole(index: Int, bits: Int) {
  require index >= 0, 1 <= bits <= 30

  spec low = index << bits
  claim every position in low..low + (1 << bits) {
    ring_number(position, bits) == index and wrapped(position, 1 << bits) == position - low
  }
}

// Rings that change places take their records along.
proof fn rings_have_moved<T: Plain>(
  after: Chain<T>,
  before: Chain<T>,
  start: Int,
  end: Int,
  steps: Int,
) {
  require after.has_shape_of(before)
  require start >= end
    or (0 <= min(start, start + steps) and max(end, end + steps) <= before.rings.size)
  require every k in start..end { identical(after.rings[k + steps], before.rings[k]) }

  spec bits = before.bits
  spec gap = steps << bits
  claim after.has_moved(before, start << bits, end << bits, gap)

  prove every position in (start << bits) + gap..(end << bits) + gap {
    identical(after.cell(position), before.cell(position - gap))
  } by {
    long_step(min(position, position - gap), steps.abs(), bits)
  }
}
