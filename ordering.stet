// Puts a batch that came in any order into order of position, and finds its first wrong change.

import ./batch { Change, Sorted, WrongChange, fits, growth_of, patched }

pub spec fn overlap<T: Plain>(a: Change<T>, b: Change<T>) -> Bool {
  a.start < b.end and b.start < a.end
}

// Whether a change's range is outside the list, ends before it starts, or overlaps that of a change
// that was given before it.
pub spec fn is_wrong<T: Plain>(changes: [Change<T>], index: Int, size: Int) -> Bool {
  require 0 <= index < changes.size

  change = changes[index]
  change.start < 0
    or change.end > size
    or change.end < change.start
    or any earlier in 0..index { overlap(changes[earlier], change) }
}

pub spec fn is_valid<T: Plain>(changes: [Change<T>], size: Int) -> Bool {
  size >= 0 and every index in 0..changes.size { not is_wrong(changes, index, size) }
}

pub spec fn is_first_wrong<T: Plain>(changes: [Change<T>], index: Int, size: Int) -> Bool {
  0 <= index < changes.size
    and is_wrong(changes, index, size)
    and every earlier in 0..index { not is_wrong(changes, earlier, size) }
}

// The indexes of a batch's changes, sorted by start, then by end, and then in the order given.
pub spec fn order_of<T: Plain>(changes: [Change<T>]) -> [Int] {
  range_list(0, changes.size).sorted_by(index => (changes[index].start, changes[index].end, index))
}

pub spec fn in_order<T: Plain>(changes: [Change<T>]) -> [Change<T>] {
  order_of(changes).map(index => changes[index])
}

// Whether `undo` has a change for each of the batch's, at the same index, with its positions in the
// new list and the records that it removed. One that crosses another may have other records.
pub spec fn matches_by_index<T: Plain>(
  undo: [Change<T>],
  items: [T],
  changes: [Change<T>],
) -> Bool {
  require is_valid(changes, items.size)

  undo.size == changes.size and every rank, index in order_of(changes) {
    change = changes[index]
    undo[index].start == change.start + growth_of(in_order(changes), rank)
      and undo[index].end == undo[index].start + change.records.size
      and (identical(undo[index].records, items[change.start..change.end])
        or any other in 0..changes.size { cross(undo, changes, index, other) })
  }
}

// Whether two removals are undone by insertions at one position, and were given out of order.
pub spec fn cross<T: Plain>(undo: [Change<T>], changes: [Change<T>], a: Int, b: Int) -> Bool {
  require undo.size == changes.size, 0 <= a < changes.size, 0 <= b < changes.size

  changes[a].start < changes[a].end
    and changes[b].start < changes[b].end
    and undo[a].start == undo[a].end == undo[b].start == undo[b].end
    and (a < b) != (changes[a].start < changes[b].start)
}

// Whether a list that holds `after` accepts `undo`, and then holds `before`.
pub spec fn restores<T: Plain>(undo: [Change<T>], after: [T], before: [T]) -> Bool {
  is_valid(undo, after.size)
    and fits(in_order(undo), after.size)
    and identical(patched(after, in_order(undo)), before)
}

// A batch that didn't come in order. Only its indexes are sorted, since a sorted copy of the
// changes would copy all of their records too.
pub type Reordered<T: Plain> { given: [Change<T>], pub readonly order: List<Int> }

pub Reordered<T: Plain> is Sorted<T> {
  spec fn changes(self) -> [Change<T>] { @order.map(index => @given[index]) }
  fn size(self) -> Size { @order.size }
  fn at(self, index: Int) -> read Change<T> { @given[@order[index]] }
}

// Refuses a batch that has a wrong change for a list of `size` records, or else puts it in order.
// The positions may be any Ints, so they're only compared.
pub fn check<T: Plain>(changes: [Change<T>], size: Size) -> Reordered<T> fails WrongChange {
  claim fails == not is_valid(changes, size)
  claim if fails wrong { is_first_wrong(changes, wrong.index, size) }

  outside = changes.find_where(change => not (0 <= change.start <= change.end <= size))
  var order = List.filled_by(changes.size, index => index)
  order.sort_by(index => (changes[index].start, changes[index].end, index))
  index = first_overlapping(changes, order, count: outside else changes.size)
  if index < changes.size { fail WrongChange { index } }
  Reordered { given: changes, order }
}

// Finds the first of the first `count` changes that overlaps one given before it, or else returns
// `count`. It meets them in order of position, and drops those from the first wrong one that it has
// found so far. The rest don't overlap, so only the last of them can reach the next change.
fn first_overlapping<T: Plain>(changes: [Change<T>], order: [Int], count: Size) -> Size {
  var first_wrong = count, last: Int? = none
  for index in order {
    if index >= first_wrong { continue }
    if last is some(other) and changes[index].start < changes[other].end {
      first_wrong = max(index, other)
      last = min(index, other)
    } else {
      last = index
    }
  }

  first_wrong
}

// Takes the undo of the sorted changes, and lists it in the order that they were given.
pub fn Reordered.in_given_order(self, take undo: List<Change<T>>) -> List<Change<T>> {
  places = undo_places(undo, @order)
  var listed = List.filled(undo.size, Change<T> { start: 0, end: 0 })
  for rank, change in take undo { listed[places[rank]] = change }
  listed
}

// Says where each change of a sorted undo is listed, which is normally the index of the change that
// it undoes. But removals that touch are undone by insertions at one position, and those go in in
// the order listed. So they share out their indexes in the list's order, or the records would come
// back in another. An empty change puts nothing back, and keeps its own.
fn undo_places<T: Plain>(undo: [Change<T>], order: [Int]) -> List<Int> {
  ranks = List.filled_by(undo.size, rank => rank).filter(rank => not undo[rank].is_empty())
  var turns = copy ranks
  turns.sort_by(rank => (undo[rank].start, undo[rank].end, order[rank]))
  var places = copy order
  for at, rank in ranks { places[rank] = order[turns[at]] }
  places
}
