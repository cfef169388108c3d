// Passes records along a row of full rings, which is where an edit spends most of its time.
// In a long list that's limited by how fast memory can be read, so the copies are ordered to keep
// several reads under way at once. The constants were chosen by timing bench/sessions.stet.
part proofs/passing

import parallel
import ./ring { Ring, wrapped }
import ./tuning { Tuning, line_bytes }

// A short pass asks for the first lines of a ring that it will soon reach.
const rings_ahead = 6
const lines_ahead = 16

// A long one works in tiles.
const long_pass_lines = 64
const tile_rings = 8
const tile_lines = 16

// A row that's shared among cores is cut into at most this many parts.
const max_parts = 8

// A single record's pass asks for the one that it will meet this many rings later. The slots that
// it visits in a shorter row stay in the cache from one edit to the next.
const single_rings_ahead = 24
const cached_rings = 512

// Adds a record at the front of the first ring, and what falls off each ring's back at the front of
// the next. Returns what falls off the last.
pub inline fn pass_one_forward<T: Plain>(edit rings: [Ring<T>], record: T) -> T {
  claim every k in 0..rings.size { is_pushed_front(rings[k], old rings, record, k) }

  claim identical(result, entering_front(old rings, record, rings.size))

  var carried = record
  prefetching = if rings.size > cached_rings { rings.size - single_rings_ahead } else { 0 }
  for index in 0..prefetching {
    invariant has_gone_forward(rings, old rings, record, index)
    invariant identical(carried, entering_front(old rings, record, index))

    rings[index + single_rings_ahead].prefetch_one(-1)
    carried = rings[index].push_front(carried)
  }

  for done, edit ring in rings[prefetching..] {
    invariant has_gone_forward(rings, old rings, record, prefetching + done)
    invariant identical(carried, entering_front(old rings, record, prefetching + done))

    carried = ring.push_front(carried)
  }

  carried
}

// The reverse of `pass_one_forward`, which starts at the back of the last ring.
pub inline fn pass_one_back<T: Plain>(edit rings: [Ring<T>], record: T) -> T {
  claim every k in 0..rings.size { is_pushed_back(rings[k], old rings, record, k) }

  claim identical(result, entering_back(old rings, record, -1))

  var carried = record
  rest = if rings.size > cached_rings { single_rings_ahead } else { rings.size }
  for index in reverse rest..rings.size {
    invariant has_gone_back(rings, old rings, record, index)
    invariant identical(carried, entering_back(old rings, record, index - 1))

    rings[index - single_rings_ahead].prefetch_one(0)
    carried = rings[index].push_back(carried)
  }

  for index, edit ring in reverse rings[..rest] {
    invariant has_gone_back(rings, old rings, record, index)
    invariant identical(carried, entering_back(old rings, record, index - 1))

    carried = ring.push_back(carried)
  }

  carried
}

// Moves each ring's records by `distance`, so that some go to its neighbor. The ring at the leading
// end only receives, and must have made room already. It isn't `pub`, since each user's release
// would then prove its `proved require` all over again.
internal fn pass_along<T: Plain>(edit rings: [Ring<T>], distance: Int, tuning: Tuning) {
  require not rings.is_empty(), 0 < distance.abs() < rings[0].size()
  proved require is_row(rings, distance)
  claim has_passed(rings, old rings, distance)
  claim never panics
  claim terminates

  if tuning.is_shared(rings.size, rings[0].size(), distance.abs()) {
    pass_in_parts(edit rings, distance, tuning)
  } else {
    pass_on_one_core(edit rings, distance, tuning)
  }
}

// Cuts the row into parts for several cores. A part can't write to the next one, so it holds back
// the records that leave it, and those are delivered once every part has made room.
fn pass_in_parts<T: Plain>(edit rings: [Ring<T>], distance: Int, tuning: Tuning) {
  proved require is_row(rings, distance)
  claim has_passed(rings, old rings, distance)
  claim never panics
  claim terminates

  count = distance.abs()
  leaving = first_leaving(distance)
  part_size = max(rings.size.ceil_div(max_parts), tuning.part_rings())
  parts = rings.size.ceil_div(part_size)
  leading_part = behind_leader(0, parts, distance)

  // The room is reserved here, since a core that allocates gets a heap of its own.
  var held = List.filled(parts, List<T>())
  for part, edit records in held {
    invariant held.size == parts and every each in held { each.size == 0 }

    if part != leading_part { records.reserve_exact(count) }
  }

  parallel.each_index(parts, part => {
    invariant are_parts_passed(rings, old rings, distance, part_size, part * part_size, 0)
    invariant held.size == parts and every j in 0..parts {
      if j < part and j != leading_part {
        is_held(held[j], old rings, distance, part_size, j)
      } else {
        held[j].size == 0
      }
    }

    prove every k in part * part_size..(part + 1) * part_size { k / part_size == part }
    spec low = part * part_size
    spec high = min(low + part_size, (old rings).size)
    edit row = rings.chunk_up_to(part, part_size)
    if part != leading_part {
      edit leader = row[behind_leader(0, row.size, distance)]
      leader.append_to(edit held[part], leaving, count)
      leader.turn(distance)
    }

    pass_on_one_core(edit row, distance, tuning)
    prove every k in low..high {
      is_trailing = if distance > 0 { k == low } else { k == high - 1 }
      is_turned = place_of(k, (old rings).size, distance) > 0
      is_at_stage(
        row[k - low],
        old rings,
        k,
        distance,
        is_turned,
        if is_trailing { 0 } else { count },
      )
    }
  })

  for part, records in held {
    invariant are_parts_passed(rings, old rings, distance, part_size, rings.size, part)

    prove every k in part * part_size..(part + 1) * part_size { k / part_size == part }
    if part != leading_part {
      receiver = if distance > 0 { (part + 1) * part_size } else { part * part_size - 1 }
      rings[receiver].write(leaving + distance, records)
    }
  }
}

fn pass_on_one_core<T: Plain>(edit rings: [Ring<T>], distance: Int, tuning: Tuning) {
  proved require is_row(rings, distance)
  claim has_passed(rings, old rings, distance)
  claim never panics
  claim terminates

  line = Int(tuning.line)
  if rings.size * rings[0].size() <= tuning.cached_row {
    pass_in_turn(edit rings, distance)
  } else if distance.abs() < long_pass_lines * line {
    pass_with_prefetch(edit rings, distance, line)
  } else {
    pass_in_tiles(edit rings, distance, tile_lines * line)
  }
}

// Returns the index of the ring that's `place` rings behind the leading one. A ring has to make
// room before its neighbor passes records to it, so they take their turns in this order.
inline fn behind_leader(place: Int, ring_count: Size, distance: Int) -> Int {
  if distance > 0 { ring_count - 1 - place } else { place }
}

// The offset of the first record that leaves a ring.
inline fn first_leaving(distance: Int) -> Int { min(-distance, 0) }

// Copies the records that leave a ring to its neighbor, and turns it.
inline fn hand_over<T: Plain>(edit rings: [Ring<T>], index: Int, distance: Int) {
  leaving = first_leaving(distance)
  rings.edit_two(index, index + distance.sign(), (edit ring, edit neighbor) => {
    neighbor.copy_from(leaving + distance, ring, leaving, distance.abs())
    ring.turn(distance)
  })
}

fn pass_in_turn<T: Plain>(edit rings: [Ring<T>], distance: Int) {
  proved require is_row(rings, distance)
  claim has_passed(rings, old rings, distance)
  claim never panics
  claim terminates

  for place in 1..rings.size {
    invariant has_reached(rings, old rings, distance, place, place, 0)

    hand_over(edit rings, behind_leader(place, rings.size, distance), distance)
  }
}

// The processor can't foresee where each ring's records start, so they're asked for in advance.
fn pass_with_prefetch<T: Plain>(edit rings: [Ring<T>], distance: Int, line: Size) {
  proved require is_row(rings, distance) and 0 < line <= line_bytes
  claim has_passed(rings, old rings, distance)
  claim never panics
  claim terminates

  wanted = min(distance.abs(), lines_ahead * line)
  for place in 1..rings.size {
    invariant has_reached(rings, old rings, distance, place, place, 0)

    if rings.get(behind_leader(place + rings_ahead, rings.size, distance)) is some(later) {
      later.prefetch(first_leaving(distance), wanted, line)
    }

    hand_over(edit rings, behind_leader(place, rings.size, distance), distance)
  }
}

// Takes a few rings at a time, and passes `width` records through all of them before the next
// `width`. The processor then reads ahead in each of those rings at once.
fn pass_in_tiles<T: Plain>(edit rings: [Ring<T>], distance: Int, width: Size) {
  require width > 0
  proved require is_row(rings, distance)
  claim has_passed(rings, old rings, distance)
  claim never panics
  claim terminates

  count = distance.abs()
  arriving = first_leaving(distance) + distance
  for start in 1..rings.size by tile_rings {
    invariant has_reached(rings, old rings, distance, start, start, 0)

    end = min(start + tile_rings, rings.size)

    // Once a ring has turned, its leaving records are in the very slots that the arrivals need.
    for place in start..end {
      invariant has_reached(rings, old rings, distance, start, place, 0)

      rings[behind_leader(place, rings.size, distance)].turn(distance)
    }

    for done in 0..count by width {
      invariant has_reached(rings, old rings, distance, start, end, done)

      for place in start..end {
        invariant is_in_tile(
          rings,
          old rings,
          distance,
          start,
          end,
          done,
          place,
          min(done + width, count),
        )

        index = behind_leader(place, rings.size, distance)
        rings.edit_two(index, index + distance.sign(), (edit ring, edit neighbor) => {
          neighbor.copy_from(arriving + done, ring, arriving + done, min(width, count - done))
        })
      }
    }
  }
}
