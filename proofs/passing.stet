// What the passes in passing.stet do to a row, and then the invariants of their loops, which say
// how far it has got from `before`.
part of passing

// The record that a single record's pass brings to the front of the ring at `index`.
pub spec fn entering_front<T: Plain>(rings: [Ring<T>], record: T, index: Int) -> T {
  if 0 < index <= rings.size {
    rings[index - 1].items()[rings[index - 1].size() - 1]
  } else {
    record
  }
}

// The one that a pass in the other direction brings to its back.
pub spec fn entering_back<T: Plain>(rings: [Ring<T>], record: T, index: Int) -> T {
  if 0 <= index + 1 < rings.size { rings[index + 1].items()[0] } else { record }
}

// Whether `ring` is what each of those passes makes of `before[k]`. Its head moves by one slot, so
// that the records which stay in it needn't.
pub spec fn is_pushed_front<T: Plain>(ring: Ring<T>, before: [Ring<T>], record: T, k: Int) -> Bool {
  require 0 <= k < before.size

  size = before[k].size()
  identical(ring.items(), [entering_front(before, record, k)] + before[k].items()[..size - 1])
    and ring.head == wrapped(before[k].head - 1, size)
}

pub spec fn is_pushed_back<T: Plain>(ring: Ring<T>, before: [Ring<T>], record: T, k: Int) -> Bool {
  require 0 <= k < before.size

  identical(ring.items(), before[k].items()[1..] + [entering_back(before, record, k)])
    and ring.head == wrapped(before[k].head + 1, before[k].size())
}

// Whether the rings are of one size, and longer than the distance, and their slots can be counted.
pub spec fn is_row<T: Plain>(rings: [Ring<T>], distance: Int) -> Bool {
  rings.size > 0
    and 0 < distance.abs() < rings[0].size()
    and rings.size * rings[0].size() <= 1 << 56
    and every k in 0..rings.size { rings[k].size() == rings[0].size() }
}

// What every way of passing has to do: each ring has received all that left the one behind it, and
// each but the leading one has turned.
pub spec fn has_passed<T: Plain>(rings: [Ring<T>], before: [Ring<T>], distance: Int) -> Bool {
  is_row(before, distance) and rings.size == before.size and every k in 0..rings.size {
    is_turned = place_of(k, rings.size, distance) > 0
    is_at_stage(rings[k], before, k, distance, is_turned, distance.abs())
  }
}

// How many rings behind the leading one the ring at `index` is.
spec fn place_of(index: Int, ring_count: Int, distance: Int) -> Int {
  if distance > 0 { ring_count - 1 - index } else { index }
}

// Whether `ring` is `before[k]` partway through a pass, when it may have turned, and `arrived` of
// the records from the ring behind it have arrived.
spec fn is_at_stage<T: Plain>(
  ring: Ring<T>,
  before: [Ring<T>],
  k: Int,
  distance: Int,
  is_turned: Bool,
  arrived: Int,
) -> Bool {
  require is_row(before, distance), 0 <= k < before.size

  size = before[0].size()
  giver = if distance > 0 { k - 1 } else { k + 1 }
  first = if distance > 0 { 0 } else { size + distance }
  ring.size() == size and every offset in 0..size {
    from = wrapped(offset - distance, size)
    expected = if 0 <= giver < before.size and first <= offset < first + arrived {
      before[giver].items()[from]
    } else if is_turned {
      before[k].items()[from]
    } else {
      before[k].items()[offset]
    }

    identical(ring.items()[offset], expected)
  }
}

// A single record has gone forward through the rings up to `end`.
spec fn has_gone_forward<T: Plain>(
  rings: [Ring<T>],
  before: [Ring<T>],
  record: T,
  end: Int,
) -> Bool {
  rings.size == before.size and every k in 0..rings.size {
    if k < end {
      is_pushed_front(rings[k], before, record, k)
    } else {
      identical(rings[k], before[k])
    }
  }
}

// A single record has gone back through the rings from `start` on.
spec fn has_gone_back<T: Plain>(
  rings: [Ring<T>],
  before: [Ring<T>],
  record: T,
  start: Int,
) -> Bool {
  rings.size == before.size and every k in 0..rings.size {
    if k >= start {
      is_pushed_back(rings[k], before, record, k)
    } else {
      identical(rings[k], before[k])
    }
  }
}

// The rings at the places before `start` have finished. Those from there up to `end` have turned,
// and have each passed on `done` records.
spec fn has_reached<T: Plain>(
  rings: [Ring<T>],
  before: [Ring<T>],
  distance: Int,
  start: Int,
  end: Int,
  done: Int,
) -> Bool {
  is_in_tile(rings, before, distance, start, end, done, start, done)
}

// The same, except that the ones before `next` have got further, to `more` records.
spec fn is_in_tile<T: Plain>(
  rings: [Ring<T>],
  before: [Ring<T>],
  distance: Int,
  start: Int,
  end: Int,
  done: Int,
  next: Int,
  more: Int,
) -> Bool {
  is_row(before, distance) and rings.size == before.size and every k in 0..rings.size {
    place = place_of(k, rings.size, distance)
    arrived = if place + 1 < start {
      distance.abs()
    } else if place + 1 < next {
      more
    } else if place + 1 < end {
      done
    } else {
      0
    }

    is_at_stage(rings[k], before, k, distance, 0 < place < end, arrived)
  }
}

// The rings up to `end` have finished, but for those that wait for records from another part. The
// parts before `delivered` have handed theirs over.
spec fn are_parts_passed<T: Plain>(
  rings: [Ring<T>],
  before: [Ring<T>],
  distance: Int,
  part_size: Int,
  end: Int,
  delivered: Int,
) -> Bool {
  require part_size > 0

  is_row(before, distance) and rings.size == before.size and every k in 0..rings.size {
    giving_part = (if distance > 0 { k - 1 } else { k + 1 }) / part_size
    arrived = if giving_part != k / part_size and giving_part >= delivered {
      0
    } else {
      distance.abs()
    }

    if k < end {
      is_at_stage(rings[k], before, k, distance, place_of(k, rings.size, distance) > 0, arrived)
    } else {
      identical(rings[k], before[k])
    }
  }
}

// These are the records that leave a part's leading ring.
spec fn is_held<T: Plain>(
  records: [T],
  before: [Ring<T>],
  distance: Int,
  part_size: Int,
  part: Int,
) -> Bool {
  require is_row(before, distance)

  leader = if distance > 0 { (part + 1) * part_size - 1 } else { part * part_size }
  first = if distance > 0 { before[0].size() - distance } else { 0 }
  0 <= leader < before.size
    and identical(records, before[leader].items()[first..first + distance.abs()])
}
