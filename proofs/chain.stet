// Definitions and lemmas about a chain's positions and its edits.
part of chain

pub spec fn Copies.add_up_to(self, total: Int) -> Bool {
  @shifted >= 0 and @passed >= 0 and @shifted + @passed == total
}

spec fn Chain.has_shape_of(self, before: Chain<T>) -> Bool {
  @size == before.size and @bits == before.bits and @rings.size == before.rings.size
}

// Whether what `before` had from `start` up to `end` is now `distance` further on.
spec fn Chain.has_moved(self, before: Chain<T>, start: Int, end: Int, distance: Int) -> Bool {
  start >= end
    or (0 <= start
      and end <= before.capacity()
      and 0 <= start + distance
      and end + distance <= @capacity()
      and every position in start + distance..end + distance {
        identical(@cell(position), before.cell(position - distance))
      })
}

// Whether what `before` had from `start` up to `end` was copied `distance` further on, and nothing
// else changed.
spec fn Chain.has_copied(self, before: Chain<T>, start: Int, end: Int, distance: Int) -> Bool {
  require start >= end or (0 <= start and end <= before.capacity())

  @has_shape_of(before) and every position in 0..@capacity() {
    is_target = start <= position - distance < end
    identical(@cell(position), before.cell(if is_target { position - distance } else { position }))
  }
}

spec fn Chain.has_kept_addresses(self, before: Chain<T>) -> Bool {
  @size == before.size
    and every position in 0..@size { @address(position) == before.address(position) }
}

spec fn Chain.has_written(self, before: Chain<T>, at: Int, records: [T]) -> Bool {
  @has_shape_of(before) and every position in 0..@size {
    identical(
      @cell(position),
      if at <= position < at + records.size {
        records[position - at]
      } else {
        before.cell(position)
      },
    )
  }
}

spec fn Chain.is_in_one_ring(self, start: Int, count: Int) -> Bool {
  0 <= start < @capacity() and wrapped(start, 1 << @bits) + count <= 1 << @bits
}

// The shorter side of a ring that's cut at `at`.
spec fn shorter_side(size: Int, at: Int, ring_size: Int) -> Int {
  require ring_size > 0

  front = wrapped(at, ring_size)
  min(front, min(size - at, ring_size - front))
}

// The shorter side in a slide's ring, whose first position is `low`.
spec fn shifted_in_ring(
  low: Int,
  ring_size: Int,
  front_end: Int,
  back_start: Int,
  size: Int,
  distance: Int,
) -> Int {
  high = low + ring_size
  staying = min(size, min(high, high - distance)) - max(back_start, max(low, low - distance))
  max(min(front_end - low, staying), 0)
}

// Positions are in order of their rings, and then of their offsets.
proof fn in_ring_order(a: Int, b: Int, bits: Int) {
  require a >= 0, b >= 0, 1 <= bits <= 30

  spec size = 1 << bits
  spec a_start = a - wrapped(a, size)
  spec b_start = b - wrapped(b, size)
  claim if ring_number(a, bits) < ring_number(b, bits) { a_start + size <= b_start }
  claim if ring_number(a, bits) == ring_number(b, bits) { a_start == b_start }
  claim if ring_number(a, bits) > ring_number(b, bits) { a_start >= b_start + size }
}

// Going less than a ring's length leads to the same ring or its neighbor.
proof fn short_step(from: Int, distance: Int, bits: Int) {
  require from >= 0, from + distance >= 0, 1 <= bits <= 30, distance.abs() < 1 << bits

  spec size = 1 << bits
  spec offset = wrapped(from, size) + distance
  spec rings = if offset < 0 { -1 } else if offset >= size { 1 } else { 0 }
  claim ring_number(from + distance, bits) == ring_number(from, bits) + rings
  claim wrapped(from + distance, size) == wrapped(offset, size)
}

// Going by whole rings leads to the same offset.
proof fn long_step(from: Int, rings: Int, bits: Int) {
  require from >= 0, rings >= 0, 1 <= bits <= 30

  spec to = from + (rings << bits)
  claim ring_number(to, bits) == ring_number(from, bits) + rings
  claim wrapped(to, 1 << bits) == wrapped(from, 1 << bits)
}

// Two chains differ by the record at `at` if their rings differ as a single edit leaves them. It
// serves an insertion, and with the two swapped, a removal.
proof fn one_apart<T: Plain>(shorter: Chain<T>, longer: Chain<T>, at: Int) {
  require longer.bits == shorter.bits, longer.size == shorter.size + 1, 0 <= at <= shorter.size

  spec bits = longer.bits
  spec size = 1 << bits
  spec first = ring_number(at, bits)
  spec last = ring_number(shorter.size, bits)
  spec offset = wrapped(at, size)
  spec end = if first == last { wrapped(shorter.size, size) } else { size - 1 }

  require first <= last, last < shorter.rings.size, last < longer.rings.size
  require every k in 0..first { identical(longer.rings[k], shorter.rings[k]) }
  require every i in 0..offset {
    identical(longer.rings[first].items()[i], shorter.rings[first].items()[i])
  }

  require every i in offset..end {
    identical(longer.rings[first].items()[i + 1], shorter.rings[first].items()[i])
  }

  require every k in first + 1..last + 1 {
    identical(longer.rings[k].items()[0], shorter.rings[k - 1].items()[size - 1])
  }

  require every k in first + 1..last + 1 {
    identical(longer.rings[k].items()[1..], shorter.rings[k].items()[..size - 1])
  }

  spec turn = if end - offset <= offset { 0 } else { 1 }

  require longer.rings[first].head == wrapped(shorter.rings[first].head - turn, size)
  require every k in first + 1..last + 1 {
    longer.rings[k].head == wrapped(shorter.rings[k].head - 1, size)
  }

  claim every position in 0..at { identical(longer.cell(position), shorter.cell(position)) } by {
    in_ring_order(position, at, bits)
  }

  claim every position in at..shorter.size {
    identical(longer.cell(position + 1), shorter.cell(position))
  } by {
    short_step(position, 1, bits)
    in_ring_order(position, at, bits)
    in_ring_order(position + 1, shorter.size, bits)
  }

  claim moved_only_those(shorter, longer, at) by {
    in_ring_order(at, shorter.size, bits)
    prove every position in 0..at {
      (shorter.address(position) != longer.address(position))
        == (turn == 1 and position >= at - offset)
    }

    prove every position in at..shorter.size {
      (shorter.address(position) != longer.address(position + 1))
        == (turn == 0 and position < at + end - offset or wrapped(position, size) == size - 1)
    } by {
      // Only a ring's last record goes to the next ring.
      short_step(position, 1, bits)
      in_ring_order(position, at, bits)
    }
  }
}

// The limit allows `distance` records for each ring between a range's first and last. Those two
// share one such allowance, unless they hold more than a ring's worth together.
proof fn most_passed_by_ring(distance: Int, start: Int, end: Int, bits: Int) {
  require 0 <= start < end, 1 <= bits <= 30

  spec size = 1 << bits
  spec between = ring_number(end - 1, bits) - ring_number(start, bits) - 1
  spec is_more = wrapped(end - 1, size) >= wrapped(start, size)
  claim most_passed(distance, end - start, size)
    == between * distance + if is_more { 2 * distance } else { distance }

  prove (end - start).ceil_div(size) == between + if is_more { 2 } else { 1 }
}

proof fn most_passed_grows(distance: Int, further: Int, back_size: Int, ring_size: Int) {
  require distance <= further, back_size >= 0, ring_size > 0
  claim most_passed(distance, back_size, ring_size) <= most_passed(further, back_size, ring_size)
}

// How many of a ring's first `count` records leave it if they move by `distance`.
spec fn leaving_ring(count: Int, distance: Int, ring_size: Int) -> Int {
  if distance > 0 { max(count + distance - ring_size, 0) } else { min(count, -distance) }
}

// The same for all the positions before `end`.
spec fn leaving_before(end: Int, distance: Int, bits: Int) -> Int {
  require end >= 0, 1 <= bits <= 30

  ring_number(end, bits) * distance.abs()
    + leaving_ring(wrapped(end, 1 << bits), distance, 1 << bits)
}

proof fn leaving_in_closed_form(start: Int, end: Int, distance: Int, bits: Int) {
  require 0 <= start <= end, 1 <= bits <= 30, distance.abs() < 1 << bits
  claim leaving(start, end, distance, 1 << bits)
    == leaving_before(end, distance, bits) - leaving_before(start, distance, bits)
  decreases end - start

  if start < end {
    leaving_in_closed_form(start, end - 1, distance, bits)
    short_step(end - 1, 1, bits)
  }
}

// Each ring between a range's first and last loses `distance` records.
proof fn leaving_by_ring(start: Int, end: Int, distance: Int, bits: Int) {
  require 0 <= start <= end, 1 <= bits <= 30, distance.abs() < 1 << bits

  spec size = 1 << bits
  claim leaving(start, end, distance, size)
    == if start == end {
      0
    } else {
      (ring_number(end - 1, bits) - ring_number(start, bits)) * distance.abs()
        + leaving_ring(wrapped(end - 1, size) + 1, distance, size)
        - leaving_ring(wrapped(start, size), distance, size)
    }

  leaving_in_closed_form(start, end, distance, bits)
  if start < end { short_step(end - 1, 1, bits) }
}

// Adding whole rings in front of a range doesn't change how many of its records leave theirs.
proof fn leaving_further_on(start: Int, end: Int, distance: Int, rings: Int, bits: Int) {
  require 0 <= start <= end, rings >= 0, 1 <= bits <= 30, distance.abs() < 1 << bits
  claim leaving(start + (rings << bits), end + (rings << bits), distance, 1 << bits)
    == leaving(start, end, distance, 1 << bits)

  leaving_in_closed_form(start, end, distance, bits)
  leaving_in_closed_form(start + (rings << bits), end + (rings << bits), distance, bits)
  long_step(start, rings, bits)
  long_step(end, rings, bits)
}

// The records that a slide takes to other rings are those that sliding back would return.
proof fn leaving_in_reverse(start: Int, end: Int, distance: Int, bits: Int) {
  require 0 <= start <= end, start + distance >= 0, 1 <= bits <= 30, distance.abs() < 1 << bits
  claim leaving(start + distance, end + distance, -distance, 1 << bits)
    == leaving(start, end, distance, 1 << bits)

  leaving_in_closed_form(start, end, distance, bits)
  leaving_in_closed_form(start + distance, end + distance, -distance, bits)
  short_step(start, distance, bits)
  short_step(end, distance, bits)
}
