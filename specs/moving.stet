// What a batch's pass copies to move one run.
part of chain

// What moving the records from `start` up to `end` copies.
pub spec fn run_copies(start: Int, end: Int, distance: Int, ring_size: Int) -> Int {
  require start <= end, ring_size > 0
  claim 0 <= result <= end - start

  if end - start < long_run or 2 * (end - start) <= ring_size { return end - start }
  carrying_copies(start, end, distance, ring_size)
}

// A long run goes a piece at a time, from the leading end.
pub spec fn carrying_copies(start: Int, end: Int, distance: Int, ring_size: Int) -> Int {
  require ring_size > 0
  claim 0 <= result <= max(end - start, 0)
  decreases end - start

  if start >= end { return 0 }
  count = piece_size(start, end, distance, ring_size)
  (from, rest_start, rest_end) = if distance > 0 {
    (end - count, start, end - count)
  } else {
    (start, start + count, end)
  }

  piece_copies(from, count, distance, ring_size)
    + carrying_copies(rest_start, rest_end, distance, ring_size)
}

// A piece is a row of whole rings, or else is in one ring and goes to one ring.
pub spec fn piece_size(start: Int, end: Int, distance: Int, ring_size: Int) -> Int {
  require start < end, ring_size > 0
  claim 0 < result <= end - start

  edge = if distance > 0 { end } else { start }
  in_whole_rings = end - start - wrapped(end - start, ring_size)
  if wrapped(edge, ring_size) == 0 and in_whole_rings > 0 { return in_whole_rings }
  room = if distance > 0 {
    min(wrapped(end - 1, ring_size), wrapped(end - 1 + distance, ring_size)) + 1
  } else {
    ring_size - max(wrapped(start, ring_size), wrapped(start + distance, ring_size))
  }

  min(end - start, room)
}

pub spec fn piece_copies(start: Int, count: Int, distance: Int, ring_size: Int) -> Int {
  require count > 0, ring_size > 0
  claim 0 <= result <= count

  if count < ring_size { return min(count, beside(start, count, distance, ring_size)) }
  rings_copies(count / ring_size, distance, ring_size)
}

pub spec fn rings_copies(rings: Int, distance: Int, ring_size: Int) -> Int {
  require rings >= 0, ring_size > 0
  claim 0 <= result <= rings * ring_size

  rest = wrapped(distance.abs(), ring_size)
  min(rest * rings, (ring_size - rest) * (rings + 1))
}

// How many slots of a piece's old and new rings are outside its path.
pub spec fn beside(start: Int, count: Int, distance: Int, ring_size: Int) -> Int {
  require ring_size > 0

  wrapped(min(start, start + distance), ring_size)
    + (ring_size - 1 - wrapped(max(start, start + distance) + count - 1, ring_size))
}
