// Puts a batch that came in any order into order of position, and finds its first wrong change.
part specs/ordering, proofs/ordering, proofs/undoing

import ./batch {
  Change, Sorted, WrongChange, is_sorted_within, growth_of, is_undo, patched, patched_from, run_end,
}

// A batch that didn't come in order. Only its indexes are sorted, since a sorted copy of the
// changes would copy all of their records too.
pub type Reordered<T: Plain> { pub readonly given: [Change<T>], order: List<Int> }
  claim @order == order_of(@given)

pub Reordered<T: Plain> is Sorted<T> {
  spec fn changes(self) -> [Change<T>] { by_position(@given) }
  fn size(self) -> Size { @order.size }
  fn at(self, index: Int) -> read Change<T> { @given[@order[index]] }
}

// Refuses a batch that has a wrong change for a list of `size` records, or else puts it in order.
// The positions may be any Ints, so they're only compared.
pub fn check<T: Plain>(changes: [Change<T>], size: Size) -> Reordered<T> fails WrongChange {
  claim fails == not has_no_wrong_change(changes, size)
  claim if fails wrong { is_first_wrong(changes, wrong.index, size) }
  claim if succeeds {
    identical(result.given, changes) and is_sorted_within(by_position(changes), size)
  }

  outside = changes.find_where(change => not (0 <= change.start <= change.end <= size))
  var order = List.filled_by(changes.size, index => index)
  order.sort_by(index => (changes[index].start, changes[index].end, index))
  proof is_the_order(order, changes)
  index = first_overlapping(changes, order, count: outside else changes.size)
  if index < changes.size { fail WrongChange { index } }
  Reordered { given: changes, order }
}

// Finds the first of the first `count` changes that overlaps one given before it, or else returns
// `count`. It meets them in order of position, and drops those from the first wrong one that it has
// found so far. The rest don't overlap, so only the last of them can reach the next change.
fn first_overlapping<T: Plain>(changes: [Change<T>], order: [Int], count: Size) -> Size {
  proved require order == order_of(changes) and count <= changes.size
  proved require every change in changes[..count] { change.start <= change.end }
  claim never panics
  claim result == count or (result < count and overlaps_earlier(changes, result))
  claim every index in 0..result { not overlaps_earlier(changes, index) }

  proof has_every_index(order)
  var first_wrong = count, last: Int? = none
  for rank, index in order {
    // It only drops changes from one that really is wrong.
    invariant first_wrong == count
      or (first_wrong < count and overlaps_earlier(changes, first_wrong))
    invariant if last is some(other) { 0 <= other < first_wrong and order[..rank].has(other) }
    invariant is_swept(changes, order, rank, first_wrong, last)

    if index >= first_wrong { continue }
    if last is some(other) and changes[index].start < changes[other].end {
      first_wrong = max(index, other)
      last = min(index, other)
    } else {
      last = index
    }
  }

  first_wrong
}

// Takes the undo of the sorted changes, and lists it in the order that they were given. A change's
// rank is where it is among the sorted ones.
pub fn Reordered.in_given_order(self, take undo: List<Change<T>>) -> List<Change<T>> {
  proved require undo.size == @order.size and are_apart(undo)
  claim never panics
  claim any places: List<Int> { is_listed(result, old undo, @order, places) }

  places = undo_places(undo, @order)
  var listed = List.filled(undo.size, Change<T> { start: 0, end: 0 })
  for rank, change in take undo { listed[places[rank]] = change }
  listed
}

// Says where each change of a sorted undo is listed, which is normally the index of the change that
// it undoes. But removals that touch are undone by insertions at one position, and those go in in
// the order listed. So they share out their indexes in the list's order, or the records would come
// back in another. An empty change puts nothing back, and keeps its own.
fn undo_places<T: Plain>(undo: [Change<T>], order: [Int]) -> List<Int> {
  proved require is_arrangement(order, undo.size) and are_apart(undo)
  claim never panics
  claim are_undo_places(result, undo, order)

  var ranks = List<Int>()
  for rank, change in undo {
    invariant are_ranks(ranks, undo, rank)

    if not change.is_empty() { ranks.push(rank) }
  }

  // This is the order that they'd be made in, if each was listed at its own index.
  var turns = copy ranks
  turns.sort_by(rank => (undo[rank].start, undo[rank].end, order[rank]))

  var places = copy order
  for at, rank in ranks {
    invariant places.size == order.size

    places[rank] = order[turns[at]]
  }

  proof turns_give_places(places, turns, ranks, undo, order)
  places
}
