// What a batch copies, if it doesn't rebuild.
part of chain

// What separate calls copy for the changes from `index` on, in rings of one size. They go last
// change first, and each overwrites as many records as it can, and then inserts or removes the
// rest.
pub spec fn copies_in_turn<T: Plain>(
  changes: [Change<T>],
  index: Int,
  size: Int,
  ring_size: Int,
) -> Int {
  require fits(changes, size), 0 <= index <= changes.size, ring_size > 0
  decreases changes.size - index

  if index == changes.size { return 0 }
  change = changes[index]
  removed = change.end - change.start
  size_before = size + growth_of(changes, changes.size) - growth_of(changes, index + 1)
  replacing_copies(size_before, change.start, removed, change.records.size, ring_size)
    + copies_in_turn(changes, index + 1, size, ring_size)
}

pub spec fn replacing_copies(
  size: Int,
  start: Int,
  removed: Int,
  inserted: Int,
  ring_size: Int,
) -> Int {
  require ring_size > 0

  if inserted >= removed {
    range_copies(size, start + removed, inserted - removed, ring_size)
  } else {
    range_copies(size - (removed - inserted), start + inserted, removed - inserted, ring_size)
  }
}

// What the cheaper way of making a batch by hand copies.
pub spec fn copies_by_hand<T: Plain>(changes: [Change<T>], size: Int, ring_size: Int) -> Int {
  require fits(changes, size), ring_size > 0

  min(copies_in_one_pass(changes, size), copies_in_turn(changes, 0, size, ring_size))
}

// What a batch copies, if it doesn't rebuild.
pub spec fn batch_copies<T: Plain>(changes: [Change<T>], size: Int, ring_size: Int) -> Int {
  require fits(changes, size), ring_size > 0
  claim result <= copies_by_hand(changes, size, ring_size)

  in_turn = copies_in_turn(changes, 0, size, ring_size)
  if in_turn < copies_in_one_pass(changes, size) { return in_turn }
  copies_going(changes, changes.size, size, -1, ring_size)
    + copies_going(changes, changes.size, size, 1, ring_size)
}

// What a pass copies to move the runs up to `index` that go in one direction.
pub spec fn copies_going<T: Plain>(
  changes: [Change<T>],
  index: Int,
  size: Int,
  direction: Int,
  ring_size: Int,
) -> Int {
  require fits(changes, size), 0 <= index <= changes.size, ring_size > 0
  claim 0 <= result <= going(changes, index, size, direction)
  decreases index

  if index == 0 { return 0 }
  distance = growth_of(changes, index)
  own = if distance.sign() == direction {
    run_copies(run_start(changes, index), run_end(changes, index, size), distance, ring_size)
  } else {
    0
  }

  copies_going(changes, index - 1, size, direction, ring_size) + own
}
