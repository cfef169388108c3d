// The invariants of the loops in passing.stet. Each says how far a row has got from `before`.
part of passing

// A single record has gone forward through the rings up to `end`.
spec fn has_gone_forward<T: Plain>(
  rings: [Ring<T>],
  before: [Ring<T>],
  record: T,
  end: Int,
) -> Bool {
  rings.size == before.size and every k in 0..rings.size {
    if k < end {
      is_pushed_front(rings[k], before, record, k)
    } else {
      identical(rings[k], before[k])
    }
  }
}

// A single record has gone back through the rings from `start` on.
spec fn has_gone_back<T: Plain>(
  rings: [Ring<T>],
  before: [Ring<T>],
  record: T,
  start: Int,
) -> Bool {
  rings.size == before.size and every k in 0..rings.size {
    if k >= start {
      is_pushed_back(rings[k], before, record, k)
    } else {
      identical(rings[k], before[k])
    }
  }
}

// The rings at the places before `start` have finished. Those from there up to `end` have turned,
// and have each passed on `done` records.
spec fn has_reached<T: Plain>(
  rings: [Ring<T>],
  before: [Ring<T>],
  distance: Int,
  start: Int,
  end: Int,
  done: Int,
) -> Bool {
  is_in_tile(rings, before, distance, start, end, done, start, done)
}

// The same, except that the ones before `next` have got further, to `more` records.
spec fn is_in_tile<T: Plain>(
  rings: [Ring<T>],
  before: [Ring<T>],
  distance: Int,
  start: Int,
  end: Int,
  done: Int,
  next: Int,
  more: Int,
) -> Bool {
  is_row(before, distance) and rings.size == before.size and every k in 0..rings.size {
    place = place_of(k, rings.size, distance)
    arrived = if place + 1 < start {
      distance.abs()
    } else if place + 1 < next {
      more
    } else if place + 1 < end {
      done
    } else {
      0
    }

    is_at_stage(rings[k], before, k, distance, 0 < place < end, arrived)
  }
}

// The rings up to `end` have finished, but for those that wait for records from another part. The
// parts before `delivered` have handed theirs over.
spec fn are_parts_passed<T: Plain>(
  rings: [Ring<T>],
  before: [Ring<T>],
  distance: Int,
  part_size: Int,
  end: Int,
  delivered: Int,
) -> Bool {
  require part_size > 0

  is_row(before, distance) and rings.size == before.size and every k in 0..rings.size {
    giving_part = (if distance > 0 { k - 1 } else { k + 1 }) / part_size
    arrived = if giving_part != k / part_size and giving_part >= delivered {
      0
    } else {
      distance.abs()
    }

    if k < end {
      is_at_stage(rings[k], before, k, distance, place_of(k, rings.size, distance) > 0, arrived)
    } else {
      identical(rings[k], before[k])
    }
  }
}

// These are the records that leave a part's leading ring.
spec fn is_held<T: Plain>(
  records: [T],
  before: [Ring<T>],
  distance: Int,
  part_size: Int,
  part: Int,
) -> Bool {
  require is_row(before, distance)

  leader = if distance > 0 { (part + 1) * part_size - 1 } else { part * part_size }
  first = if distance > 0 { before[0].size() - distance } else { 0 }
  0 <= leader < before.size
    and identical(records, before[leader].items()[first..first + distance.abs()])
}
