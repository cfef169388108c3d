// This file is only here for its proofs, so the package's users can't import it.
import ./batch
import ./ordering { by_position, is_shuffle, has_no_wrong_change }
import ./ringlist { Change, Moved, RingList }
import ./sizing

// Inserts and removes a record in turn, at any positions, and counts the edits that rebuilt the
// list.
pub fn alternate(edit list: RingList<Int>, positions: [Int], inserts_first: Bool) -> Int {
  claim result <= 1

  spec smaller = if inserts_first { list.size() } else { list.size() - 1 }
  var inserts = inserts_first, rebuilds = 0
  for at in positions {
    invariant list.size() == if inserts { smaller } else { smaller + 1 }
    invariant if rebuilds > 0 {
      sizing.suits(list.ring_size(), smaller) and sizing.suits(list.ring_size(), smaller + 1)
    }

    ring_size = list.ring_size()
    moved = if inserts { list.insert(at, 0) } else { list.remove(at).moved }
    if moved.rebuilt != 0 or list.ring_size() != ring_size { rebuilds += 1 }
    inserts = not inserts
  }

  rebuilds
}

// The same for a range, as long as it's no longer than the rest of the list.
pub fn alternate_range(
  edit list: RingList<Int>,
  records: [Int],
  positions: [Int],
  inserts_first: Bool,
) -> Int {
  spec smaller = (old list).size() - if inserts_first { 0 } else { records.size }
  claim if records.size <= max(smaller, 1) { result <= 1 }

  var inserts = inserts_first, rebuilds = 0
  for at in positions {
    invariant list.size() == if inserts { smaller } else { smaller + records.size }
    invariant if records.size <= max(smaller, 1) and rebuilds > 0 {
      rebuilds == 1
        and sizing.suits(list.ring_size(), smaller)
        and sizing.suits(list.ring_size(), smaller + records.size)
    }

    ring_size = list.ring_size()
    moved = if inserts {
      list.insert_all(at, records)
    } else {
      list.remove_range(at, at + records.size)
    }

    if moved.rebuilt != 0 or list.ring_size() != ring_size { rebuilds += 1 }
    inserts = not inserts
  }

  rebuilds
}

// Any position is safe to read, and gives what a plain list has there.
pub fn read_at(list: RingList<Int>, position: Int) -> Int? {
  claim (result is not none) == (0 <= position < list.size())
  claim result == list.items().get(position)
  claim never panics

  list.get(position)
}

// Changing a record in place changes that one and no other.
pub fn overwrite(edit list: RingList<Int>, position: Int, record: Int) {
  spec before = (old list).items()
  claim never panics
  claim list.items()
    == if 0 <= position < before.size { before.with_item_at(position, record) } else { before }

  if edit list.get(position) is some(place) { place = record }
}

// A loop over a range's slices meets exactly its records, in order.
pub fn read_range(list: RingList<Int>, start: Int, end: Int) -> List<Int> {
  require 0 <= start <= end <= list.size()
  claim result == list.items()[start..end]
  claim never panics
  claim terminates

  var records = List<Int>()
  for slice in list.slices_in(start, end) {
    invariant records + _rest.unread() == list.items()[start..end]

    records.extend(slice)
  }

  records
}

// A batch's undo is never refused, and brings back exactly what was there.
pub fn apply_and_undo(edit list: RingList<Int>, changes: [Change<Int>]) {
  claim fails == not has_no_wrong_change(changes, (old list).size())
  claim list.items() == (old list).items()

  undo = list.apply_with_undo(changes).undo
  list.apply(undo)
}

// Gives two equal lists the same changes in different orders. If one accepts them, so does the
// other, and they then hold the same records. Both rebuild or neither does, and they report the
// same sum of `shifted` and `passed`.
pub fn apply_in_two_orders(
  edit a: RingList<Int>,
  edit b: RingList<Int>,
  changes: [Change<Int>],
  shuffled: [Change<Int>],
  sources: [Int],
) -> (Moved?, Moved?) {
  proved require identical(a, b) and is_shuffle(shuffled, changes, sources)
  claim (result.0 is none) == not has_no_wrong_change(changes, (old a).size())
  claim (result.0 is none) == (result.1 is none) and a.items() == b.items()
  claim (a.ring_size() == (old a).ring_size()) == (b.ring_size() == (old b).ring_size())
  claim if result is (some(first), some(second)) {
    min(first.shifted + first.passed, Int.max_value())
      == min(second.shifted + second.passed, Int.max_value())
  }

  proof ordering.shuffle_is_ignored(shuffled, changes, sources, a.size())
  (a.apply(changes) catch _ { none }, b.apply(shuffled) catch _ { none })
}

// Applies a batch and its undo by turns, and counts the calls that rebuilt the list.
pub fn alternate_batch(edit list: RingList<Int>, changes: [Change<Int>], turns: Size) -> Int {
  spec first = (old list).size()
  spec second = first + batch.growth_of(by_position(changes), changes.size)
  spec is_near = max(first, second) <= 2 * min(first, second)
  claim fails == (turns > 0 and not has_no_wrong_change(changes, first))
  claim if succeeds and is_near { result <= 1 }

  var next = changes.list(), rebuilds = 0
  for turn in 0..turns {
    invariant if turn == 0 {
      identical(next, changes) and list.size() == first
    } else {
      has_no_wrong_change(changes, first) and has_no_wrong_change(next, list.size())
    }

    invariant (list.size() == first
        and list.size() + batch.growth_of(by_position(next), next.size) == second)
      or (list.size() == second
        and list.size() + batch.growth_of(by_position(next), next.size) == first)
    invariant rebuilds >= 0
      and if is_near and rebuilds > 0 {
        rebuilds == 1
          and sizing.suits(list.ring_size(), first)
          and sizing.suits(list.ring_size(), second)
      }

    ring_size = list.ring_size()
    applied = list.apply_with_undo(next)
    if applied.moved.rebuilt != 0 or list.ring_size() != ring_size { rebuilds += 1 }
    next = applied.undo
  }

  rebuilds
}
