// What a batch copies, if it doesn't rebuild.
part of chain

// The most that a batch may copy, which is what the cheaper way of making it by hand does: a pass
// over a plain list, or separate calls.
pub spec fn batch_limit<T: Plain>(changes: [Change<T>], size: Int, ring_size: Int) -> Int {
  require is_sorted_within(changes, size), ring_size > 0

  min(displaced_count(changes, size), in_turn_copies(changes, 0, size, ring_size))
}

// Exactly what a batch copies, by whichever of the two ways below it takes.
pub spec fn batch_copies<T: Plain>(changes: [Change<T>], size: Int, ring_size: Int) -> Int {
  require is_sorted_within(changes, size), ring_size > 0
  claim result <= batch_limit(changes, size, ring_size)

  in_turn = in_turn_copies(changes, 0, size, ring_size)
  if in_turn < displaced_count(changes, size) { return in_turn }
  one_pass_copies(changes, size, ring_size)
}

// What separate calls copy for the changes from `index` on, in rings of one size. They go last
// change first, and each overwrites as many records as it can, and then inserts or removes the
// rest.
pub spec fn in_turn_copies<T: Plain>(
  changes: [Change<T>],
  index: Int,
  size: Int,
  ring_size: Int,
) -> Int {
  require is_sorted_within(changes, size), 0 <= index <= changes.size, ring_size > 0
  decreases changes.size - index

  if index == changes.size { return 0 }
  change = changes[index]
  removed = change.end - change.start
  size_before = size + growth_of(changes, changes.size) - growth_of(changes, index + 1)
  replacing_copies(size_before, change.start, removed, change.records.size, ring_size)
    + in_turn_copies(changes, index + 1, size, ring_size)
}

pub spec fn replacing_copies(
  size: Int,
  start: Int,
  removed: Int,
  inserted: Int,
  ring_size: Int,
) -> Int {
  require ring_size > 0

  if inserted >= removed {
    range_copies(size, start + removed, inserted - removed, ring_size)
  } else {
    range_copies(size - (removed - inserted), start + inserted, removed - inserted, ring_size)
  }
}

// What a pass over the rings copies, which can be far less than the records that it displaces.
pub spec fn one_pass_copies<T: Plain>(changes: [Change<T>], size: Int, ring_size: Int) -> Int {
  require is_sorted_within(changes, size), ring_size > 0

  copies_toward(changes, changes.size, size, -1, ring_size)
    + copies_toward(changes, changes.size, size, 1, ring_size)
}

// The part of that for the runs up to `index` that go in one direction.
pub spec fn copies_toward<T: Plain>(
  changes: [Change<T>],
  index: Int,
  size: Int,
  direction: Int,
  ring_size: Int,
) -> Int {
  require is_sorted_within(changes, size), 0 <= index <= changes.size, ring_size > 0
  claim 0 <= result <= displaced_toward(changes, index, size, direction)
  decreases index

  if index == 0 { return 0 }
  distance = growth_of(changes, index)
  own = if distance.sign() == direction {
    run_copies(run_start(changes, index), run_end(changes, index, size), distance, ring_size)
  } else {
    0
  }

  copies_toward(changes, index - 1, size, direction, ring_size) + own
}
