// The work behind `apply` and `apply_with_undo`: checking a batch, making its undo, and choosing
// whether it rebuilds the list.
part of ringlist

// A batch that came in order is made as it stands, and any other through its sorted indexes. The
// undo is left empty unless it's wanted.
inline fn RingList.check_and_apply(edit self, changes: [Change<T>], wants_undo: Bool) -> Applied<T>
    fails WrongChange {
  var undo = List<Change<T>>()
  if batch.can_skip_sorting(changes, @size()) {
    proof ordering.needs_no_sorting(changes, @size())
    given = AsGiven { given: changes }
    size = given.size_after(@size())
    if wants_undo {
      undo = @undo_for(given)
      proof ordering.undo_in_order_is_right(undo, @items(), changes)
    }

    return Applied { undo, moved: @apply_checked(given, size) }
  }

  sorted = ordering.check(changes, @size())
  size = sorted.size_after(@size())
  if wants_undo { undo = @undo_in_given_order(sorted) }
  Applied { undo, moved: @apply_checked(sorted, size) }
}

fn RingList.apply_checked(edit self, sorted: any Sorted<T>, size: Size) -> Moved {
  spec changes = sorted.changes()
  proved require is_sorted_within(changes, @size())
  proved require size == @size() + growth_of(changes, changes.size) and size <= max_size
  claim identical(@items(), patched((old self).items(), changes))
  claim is_batch_edit(old self, self, changes, result)

  if sizing.can_keep(@chain.bits, size) { return @report(@chain.apply(sorted, size), 0) }
  rebuilt = @chain.apply_in_rebuild(sorted, sizing.ring_bits(@chain.bits, size))
  @report(Copies {}, rebuilt)
}

// Makes the undo for a batch that's about to be applied, in order of position.
fn RingList.undo_for(self, sorted: any Sorted<T>) -> List<Change<T>> {
  spec changes = sorted.changes()
  proved require is_sorted_within(changes, @size())
    and @size() + growth_of(changes, changes.size) <= max_size
  claim never panics
  claim is_undo(result, @items(), changes)

  var undo = List<Change<T>>(), distance = 0
  undo.reserve_exact(sorted.size())
  for index in 0..sorted.size() {
    invariant distance == growth_of(changes, index) and undo.size == index
    invariant every done in 0..index { undoes_change(undo[done], @items(), changes, done) }

    proof batch.run_stays_inside(changes, index, @size())
    proof batch.run_fits_at_the_end(changes, index, @size())
    change = sorted.at(index)
    start = change.start + distance
    records = @list_in(change.start, change.end)
    undo.push(Change { start, end: start + change.records.size, records })
    distance += change.growth()
  }

  undo
}

fn RingList.undo_in_given_order(self, sorted: Reordered<T>) -> List<Change<T>> {
  spec changes = sorted.changes()
  proved require has_no_wrong_change(sorted.given, @size()) and is_sorted_within(changes, @size())
  proved require @size() + growth_of(changes, changes.size) <= max_size
  claim matches_by_index(result, @items(), sorted.given)
  claim restores(result, patched(@items(), changes), @items())

  undo = @undo_for(sorted)
  spec sorted_undo = undo
  proof ordering.undo_is_apart(sorted_undo, @items(), changes)
  listed = sorted.in_given_order(undo)
  proof ordering.listed_undo_is_right(listed, sorted_undo, @items(), sorted.given)
  listed
}
