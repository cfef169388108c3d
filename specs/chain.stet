// What a chain holds, and what an edit of a record or a range copies.
part of chain

pub spec fn Chain.capacity(self) -> Int { @rings.size << @bits }

// What's stored at a position, which is stale if it's past the end of the list.
pub spec fn Chain.cell(self, position: Int) -> T {
  require 0 <= position < @capacity()

  @rings[ring_number(position, @bits)].items()[wrapped(position, 1 << @bits)]
}

// The list's records, in order.
pub spec fn Chain.items(self) -> [T] {
  opaque

  claim result.size == @size
  claim every position in 0..@size { identical(result[position], @cell(position)) }

  range_list(0, @size).map(position => @cell(position))
}

// Where a position's record is in memory, as a ring and one of its slots.
pub spec fn Chain.address(self, position: Int) -> (Int, Int) {
  require 0 <= position < @capacity()

  index = ring_number(position, @bits)
  (index, @rings[index].slot_of(wrapped(position, 1 << @bits)))
}

// What inserting or removing the record at `at` should copy, if there are `others` besides it. A
// full ring's last record is passed on, so it's on neither side.
pub spec fn single_copies(others: Int, at: Int, ring_size: Int) -> (Int, Int) {
  require ring_size > 0

  front = at % ring_size
  back = min(others - at, ring_size - 1 - front)
  (min(front, back), others / ring_size - at / ring_size)
}

// Whether those are the very records that are somewhere else in memory, when a chain with the
// record at `at` is compared with one that lacks it.
pub spec fn moved_only_those<T: Plain>(shorter: Chain<T>, longer: Chain<T>, at: Int) -> Bool {
  ring_size = 1 << longer.bits
  front = wrapped(at, ring_size)
  back = min(shorter.size - at, ring_size - 1 - front)
  longer.size == shorter.size + 1 and every position in 0..shorter.size {
    is_shifted = if back <= front {
      at <= position < at + back
    } else {
      at - front <= position < at
    }

    is_passed = position >= at and wrapped(position, ring_size) == ring_size - 1
    has_moved = shorter.address(position) != longer.address(position + Int(position >= at))
    has_moved == (is_shifted or is_passed)
  }
}

// Whether an edit of `count` records at `at` shifted the shorter side of its ring, if there are
// `others` besides them. An edit of over half a ring may split or join rings, and then the back
// side is the rest of the ring. Otherwise it's just the records that stay in the ring.
pub spec fn is_shorter_side(
  shifted: Int,
  others: Int,
  at: Int,
  count: Int,
  ring_size: Int,
) -> Bool {
  require ring_size > 0

  front = wrapped(at, ring_size)
  back = min(others - at, ring_size - front)
  staying = min(back, max(ring_size - front - count, 0))
  (count == 0 and shifted == 0)
    or (0 < count < ring_size and shifted == min(front, staying))
    or (2 * count > ring_size and shifted == min(front, back))
}

// Whether an edit of `count` records at `at` passed on just those of the `others` that it left in a
// neighboring ring. They slide by what's left over from whole rings, or if that's over half a ring,
// they may slide the other way.
pub spec fn is_passed_on(passed: Int, others: Int, at: Int, count: Int, ring_size: Int) -> Bool {
  require ring_size > 0

  rest = wrapped(count, ring_size)
  passed == leaving(at, others, rest, ring_size)
    or (2 * rest > ring_size and passed == leaving(at, others, rest - ring_size, ring_size))
}

// How many records in all are copied by an insertion or a removal of `count` at `at`, if there are
// `others` besides them.
pub spec fn range_copies(others: Int, at: Int, count: Int, ring_size: Int) -> Int {
  require ring_size > 0

  if count == 0 { return 0 }
  distance = slide_distance(count, others - at, ring_size)
  front = wrapped(at, ring_size)
  back = if distance == count { max(ring_size - front - count, 0) } else { ring_size - front }
  min(front, min(back, others - at)) + leaving(at, others, distance, ring_size)
}

// How far the `back_size` records after a range slide, once whole rings have done the rest.
pub spec fn slide_distance(count: Int, back_size: Int, ring_size: Int) -> Int {
  opaque

  require ring_size > 0

  rest = wrapped(count, ring_size)
  is_rounded_up = (2 * rest - ring_size) * (back_size / ring_size) >= ring_size
  if is_rounded_up { rest - ring_size } else { rest }
}

// How many of the positions from `start` up to `end` leave their rings if they move by `distance`.
pub spec fn leaving(start: Int, end: Int, distance: Int, ring_size: Int) -> Int {
  opaque

  require ring_size > 0
  claim if distance == 0 { result == 0 }

  range_list(start, end)
    .count(position => not (0 <= wrapped(position, ring_size) + distance < ring_size))
}

// The most records that moving `back_size` of them by `distance` can pass from ring to ring.
pub spec fn most_passed(distance: Int, back_size: Int, ring_size: Int) -> Int {
  opaque

  require ring_size > 0

  distance * back_size.ceil_div(ring_size)
}

pub spec fn ring_number(position: Int, bits: Int) -> Int {
  opaque

  require position >= 0, 1 <= bits <= 30
  claim result >= 0 and position == (result << bits) + wrapped(position, 1 << bits)

  position / (1 << bits)
}

// The records that the slices still to come will hold.
pub spec fn Slices.unread(self) -> [T] { @chain.items()[@next_position..@end] }
