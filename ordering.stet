// Puts a batch that came in any order into order of position, and finds its first wrong change.
part proofs/ordering, proofs/undoing

import ./batch {
  Change, Sorted, WrongChange, fits, growth_of, is_undo, patched, patched_from, run_end,
}

pub spec fn overlap<T: Plain>(a: Change<T>, b: Change<T>) -> Bool {
  a.start < b.end and b.start < a.end
}

// Whether a change's range is outside the list, ends before it starts, or overlaps that of a change
// that was given before it.
pub spec fn is_wrong<T: Plain>(changes: [Change<T>], index: Int, size: Int) -> Bool {
  require 0 <= index < changes.size

  change = changes[index]
  change.start < 0
    or change.end > size
    or change.end < change.start
    or overlaps_earlier(changes, index)
}

pub spec fn overlaps_earlier<T: Plain>(changes: [Change<T>], index: Int) -> Bool {
  require 0 <= index < changes.size

  any earlier in 0..index { overlap(changes[earlier], changes[index]) }
}

pub spec fn is_valid<T: Plain>(changes: [Change<T>], size: Int) -> Bool {
  size >= 0 and every index in 0..changes.size { not is_wrong(changes, index, size) }
}

pub spec fn is_first_wrong<T: Plain>(changes: [Change<T>], index: Int, size: Int) -> Bool {
  0 <= index < changes.size
    and is_wrong(changes, index, size)
    and every earlier in 0..index { not is_wrong(changes, earlier, size) }
}

// Changes are sorted by start, then by end, and then in the order given.
pub spec fn goes_before<T: Plain>(changes: [Change<T>], a: Int, b: Int) -> Bool {
  0 <= a < changes.size
    and 0 <= b < changes.size
    and (changes[a].start < changes[b].start
      or (changes[a].start == changes[b].start
        and (changes[a].end < changes[b].end or (changes[a].end == changes[b].end and a < b))))
}

pub spec fn is_ascending<T: Plain>(indexes: [Int], changes: [Change<T>]) -> Bool {
  every later in 0..indexes.size {
    every earlier in 0..later { goes_before(changes, indexes[earlier], indexes[later]) }
  }
}

// The indexes of a batch's changes, in that order.
pub spec fn order_of<T: Plain>(changes: [Change<T>]) -> [Int] {
  opaque

  claim is_arrangement(result, changes.size) and is_ascending(result, changes)

  order_of_first(changes, changes.size)
}

pub spec fn order_of_first<T: Plain>(changes: [Change<T>], count: Int) -> [Int] {
  require 0 <= count <= changes.size
  claim is_arrangement(result, count) and is_ascending(result, changes)
  decreases count

  if count == 0 { return [] }
  others = order_of_first(changes, count - 1)
  at = others.find_where(other => goes_before(changes, count - 1, other)) else others.size
  others[..at] + [count - 1] + others[at..]
}

pub spec fn in_order<T: Plain>(changes: [Change<T>]) -> [Change<T>] {
  claim result.size == changes.size
  claim every rank in 0..changes.size { identical(result[rank], changes[order_of(changes)[rank]]) }

  order_of(changes).map(index => changes[index])
}

// Whether `order` has each index below `count` once.
pub spec fn is_arrangement(order: [Int], count: Int) -> Bool {
  order.size == count
    and (every index in order { 0 <= index < count })
    and order.all_distinct(index => index)
}

// Whether `shuffled` has the changes at the indexes in `sources`, which is each of them once, and
// keeps the order of the insertions at each position.
pub spec fn is_shuffle<T: Plain>(
  shuffled: [Change<T>],
  changes: [Change<T>],
  sources: [Int],
) -> Bool {
  is_arrangement(sources, changes.size)
    and shuffled.size == changes.size
    and (every index, change in shuffled { identical(change, changes[sources[index]]) })
    and every later, b in shuffled {
      every earlier, a in shuffled[..later] {
        if a.start == a.end == b.start == b.end { sources[earlier] < sources[later] }
      }
    }
}

// Whether `undo` has a change for each of the batch's, at the same index, with its positions in the
// new list and the records that it removed. One that crosses another may have other records.
pub spec fn matches_by_index<T: Plain>(
  undo: [Change<T>],
  items: [T],
  changes: [Change<T>],
) -> Bool {
  require is_valid(changes, items.size)

  undo.size == changes.size and every rank, index in order_of(changes) {
    change = changes[index]
    undo[index].start == change.start + growth_of(in_order(changes), rank)
      and undo[index].end == undo[index].start + change.records.size
      and (identical(undo[index].records, items[change.start..change.end])
        or any other in 0..changes.size { cross(undo, changes, index, other) })
  }
}

// Whether two removals are undone by insertions at one position, and were given out of order.
pub spec fn cross<T: Plain>(undo: [Change<T>], changes: [Change<T>], a: Int, b: Int) -> Bool {
  require undo.size == changes.size, 0 <= a < changes.size, 0 <= b < changes.size

  changes[a].start < changes[a].end
    and changes[b].start < changes[b].end
    and undo[a].start == undo[a].end == undo[b].start == undo[b].end
    and (a < b) != (changes[a].start < changes[b].start)
}

// Whether a list that holds `after` accepts `undo`, and then holds `before`.
pub spec fn restores<T: Plain>(undo: [Change<T>], after: [T], before: [T]) -> Bool {
  is_valid(undo, after.size)
    and fits(in_order(undo), after.size)
    and identical(patched(after, in_order(undo)), before)
}

// A batch that didn't come in order. Only its indexes are sorted, since a sorted copy of the
// changes would copy all of their records too.
pub type Reordered<T: Plain> { pub readonly given: [Change<T>], order: List<Int> }
  claim @order == order_of(@given)

pub Reordered<T: Plain> is Sorted<T> {
  spec fn changes(self) -> [Change<T>] { in_order(@given) }
  fn size(self) -> Size { @order.size }
  fn at(self, index: Int) -> read Change<T> { @given[@order[index]] }
}

// Refuses a batch that has a wrong change for a list of `size` records, or else puts it in order.
// The positions may be any Ints, so they're only compared.
pub fn check<T: Plain>(changes: [Change<T>], size: Size) -> Reordered<T> fails WrongChange {
  claim fails == not is_valid(changes, size)
  claim if fails wrong { is_first_wrong(changes, wrong.index, size) }
  claim if succeeds {
    identical(result.given, changes) and fits(in_order(changes), size)
  }

  outside = changes.find_where(change => not (0 <= change.start <= change.end <= size))
  var order = List.filled_by(changes.size, index => index)
  order.sort_by(index => (changes[index].start, changes[index].end, index))
  proof is_the_order(order, changes)
  index = first_overlapping(changes, order, count: outside else changes.size)
  if index < changes.size { fail WrongChange { index } }
  Reordered { given: changes, order }
}

// Finds the first of the first `count` changes that overlaps one given before it, or else returns
// `count`. It meets them in order of position, and drops those from the first wrong one that it has
// found so far. The rest don't overlap, so only the last of them can reach the next change.
fn first_overlapping<T: Plain>(changes: [Change<T>], order: [Int], count: Size) -> Size {
  proved require order == order_of(changes) and count <= changes.size
  proved require every change in changes[..count] { change.start <= change.end }
  claim never panics
  claim result == count or (result < count and overlaps_earlier(changes, result))
  claim every index in 0..result { not overlaps_earlier(changes, index) }

  proof has_every_index(order)
  var first_wrong = count, last: Int? = none
  for rank, index in order {
    // It only drops changes from one that really is wrong.
    invariant first_wrong == count
      or (first_wrong < count and overlaps_earlier(changes, first_wrong))
    invariant if last is some(other) { 0 <= other < first_wrong and order[..rank].has(other) }
    invariant is_swept(changes, order, rank, first_wrong, last)

    if index >= first_wrong { continue }
    if last is some(other) and changes[index].start < changes[other].end {
      first_wrong = max(index, other)
      last = min(index, other)
    } else {
      last = index
    }
  }

  first_wrong
}

// Takes the undo of the sorted changes, and lists it in the order that they were given. A change's
// rank is where it is among the sorted ones.
pub fn Reordered.in_given_order(self, take undo: List<Change<T>>) -> List<Change<T>> {
  proved require undo.size == @order.size and are_apart(undo)
  claim never panics
  claim any places: List<Int> { is_listed(result, old undo, @order, places) }

  places = undo_places(undo, @order)
  var listed = List.filled(undo.size, Change<T> { start: 0, end: 0 })
  for rank, change in take undo { listed[places[rank]] = change }
  listed
}

// Says where each change of a sorted undo is listed, which is normally the index of the change that
// it undoes. But removals that touch are undone by insertions at one position, and those go in in
// the order listed. So they share out their indexes in the list's order, or the records would come
// back in another. An empty change puts nothing back, and keeps its own.
fn undo_places<T: Plain>(undo: [Change<T>], order: [Int]) -> List<Int> {
  proved require is_arrangement(order, undo.size) and are_apart(undo)
  claim never panics
  claim are_undo_places(result, undo, order)

  var ranks = List<Int>()
  for rank, change in undo {
    invariant are_ranks(ranks, undo, rank)

    if not change.is_empty() { ranks.push(rank) }
  }

  // This is the order that they'd be made in, if each was listed at its own index.
  var turns = copy ranks
  turns.sort_by(rank => (undo[rank].start, undo[rank].end, order[rank]))

  var places = copy order
  for at, rank in ranks {
    invariant places.size == order.size

    places[rank] = order[turns[at]]
  }

  proof turns_give_places(places, turns, ranks, undo, order)
  places
}
