// Definitions and lemmas about batches.
part of batch

// Whether `undo` has a change for each of the batch's, with its positions in the new list and the
// records that it removed.
pub spec fn is_undo<T: Plain>(undo: [Change<T>], items: [T], changes: [Change<T>]) -> Bool {
  require is_sorted_within(changes, items.size)

  undo.size == changes.size
    and every index in 0..changes.size { undoes_change(undo[index], items, changes, index) }
}

pub spec fn undoes_change<T: Plain>(
  undo: Change<T>,
  items: [T],
  changes: [Change<T>],
  index: Int,
) -> Bool {
  require is_sorted_within(changes, items.size), 0 <= index < changes.size

  change = changes[index]
  undo.start == change.start + growth_of(changes, index)
    and undo.end == undo.start + change.records.size
    and identical(undo.records, items[change.start..change.end])
}

// A run of kept records never moves to before the start of the list.
pub proof fn run_stays_inside<T: Plain>(changes: [Change<T>], index: Int, size: Int) {
  require is_sorted_within(changes, size), 0 <= index <= changes.size
  claim run_start(changes, index) + growth_of(changes, index) >= 0
  decreases index

  if index > 0 { run_stays_inside(changes, index - 1, size) }
}

// Nor does it move past the end.
pub proof fn run_fits_at_the_end<T: Plain>(changes: [Change<T>], index: Int, size: Int) {
  require is_sorted_within(changes, size), 0 <= index <= changes.size
  claim run_end(changes, index, size) + growth_of(changes, index)
    <= size + growth_of(changes, changes.size)
  decreases changes.size - index

  if index < changes.size { run_fits_at_the_end(changes, index + 1, size) }
}

// A later change starts and ends no sooner.
pub proof fn are_in_order<T: Plain>(changes: [Change<T>], size: Int, earlier: Int, later: Int) {
  require is_sorted_within(changes, size), 0 <= earlier <= later < changes.size
  claim changes[earlier].start <= changes[later].start
    and changes[earlier].end <= changes[later].end
  decreases later

  if earlier < later { are_in_order(changes, size, earlier, later - 1) }
}

// Applying an undo to what its batch gave brings back what the batch was given.
pub proof fn undo_restores<T: Plain>(undo: [Change<T>], items: [T], changes: [Change<T>]) {
  require is_sorted_within(changes, items.size), is_undo(undo, items, changes)

  spec after = patched(items, changes)
  claim is_sorted_within(undo, after.size) and identical(patched(after, undo), items)

  prove every index in 0..undo.size { is_in_place(undo, index, after.size) } by {
    prove patched_from(items, changes, index).size >= changes[index].records.size
  }

  undo_restores_from(undo, items, changes, after, 0)
}

proof fn undo_restores_from<T: Plain>(
  undo: [Change<T>],
  items: [T],
  changes: [Change<T>],
  after: [T],
  index: Int,
) {
  require is_sorted_within(changes, items.size),
    is_undo(undo, items, changes),
    is_sorted_within(undo, after.size)
  require 0 <= index <= changes.size, after.size == items.size + growth_of(changes, changes.size)
  require identical(after[run_end(undo, index, after.size)..], patched_from(items, changes, index))
  claim identical(patched_from(after, undo, index), items[run_end(changes, index, items.size)..])
  decreases changes.size - index

  if index < changes.size { undo_restores_from(undo, items, changes, after, index + 1) }
}
