// Which batches are refused, the order that the others are made in, and what their undos hold.
part of ordering

pub spec fn overlap<T: Plain>(a: Change<T>, b: Change<T>) -> Bool {
  a.start < b.end and b.start < a.end
}

// Whether a change's range is outside the list, ends before it starts, or overlaps that of a change
// that was given before it.
pub spec fn is_wrong<T: Plain>(changes: [Change<T>], index: Int, size: Int) -> Bool {
  require 0 <= index < changes.size

  change = changes[index]
  change.start < 0
    or change.end > size
    or change.end < change.start
    or overlaps_earlier(changes, index)
}

pub spec fn overlaps_earlier<T: Plain>(changes: [Change<T>], index: Int) -> Bool {
  require 0 <= index < changes.size

  any earlier in 0..index { overlap(changes[earlier], changes[index]) }
}

// Whether a batch is accepted. Its changes may be in any order.
pub spec fn has_no_wrong_change<T: Plain>(changes: [Change<T>], size: Int) -> Bool {
  size >= 0 and every index in 0..changes.size { not is_wrong(changes, index, size) }
}

pub spec fn is_first_wrong<T: Plain>(changes: [Change<T>], index: Int, size: Int) -> Bool {
  0 <= index < changes.size
    and is_wrong(changes, index, size)
    and every earlier in 0..index { not is_wrong(changes, earlier, size) }
}

// Changes are sorted by start, then by end, and then in the order given.
pub spec fn goes_before<T: Plain>(changes: [Change<T>], a: Int, b: Int) -> Bool {
  0 <= a < changes.size
    and 0 <= b < changes.size
    and (changes[a].start < changes[b].start
      or (changes[a].start == changes[b].start
        and (changes[a].end < changes[b].end or (changes[a].end == changes[b].end and a < b))))
}

pub spec fn is_ascending<T: Plain>(indexes: [Int], changes: [Change<T>]) -> Bool {
  every later in 0..indexes.size {
    every earlier in 0..later { goes_before(changes, indexes[earlier], indexes[later]) }
  }
}

// The indexes of a batch's changes, in that order.
pub spec fn order_of<T: Plain>(changes: [Change<T>]) -> [Int] {
  opaque

  claim is_arrangement(result, changes.size) and is_ascending(result, changes)

  order_of_first(changes, changes.size)
}

pub spec fn order_of_first<T: Plain>(changes: [Change<T>], count: Int) -> [Int] {
  require 0 <= count <= changes.size
  claim is_arrangement(result, count) and is_ascending(result, changes)
  decreases count

  if count == 0 { return [] }
  others = order_of_first(changes, count - 1)
  at = others.find_where(other => goes_before(changes, count - 1, other)) else others.size
  others[..at] + [count - 1] + others[at..]
}

// The changes themselves, in that order.
pub spec fn by_position<T: Plain>(changes: [Change<T>]) -> [Change<T>] {
  claim result.size == changes.size
  claim every rank in 0..changes.size { identical(result[rank], changes[order_of(changes)[rank]]) }

  order_of(changes).map(index => changes[index])
}

// Whether `order` has each index below `count` once.
pub spec fn is_arrangement(order: [Int], count: Int) -> Bool {
  order.size == count
    and (every index in order { 0 <= index < count })
    and order.all_distinct(index => index)
}

// Whether `shuffled` has the changes at the indexes in `sources`, which is each of them once, and
// keeps the order of the insertions at each position.
pub spec fn is_shuffle<T: Plain>(
  shuffled: [Change<T>],
  changes: [Change<T>],
  sources: [Int],
) -> Bool {
  is_arrangement(sources, changes.size)
    and shuffled.size == changes.size
    and (every index, change in shuffled { identical(change, changes[sources[index]]) })
    and every later, b in shuffled {
      every earlier, a in shuffled[..later] {
        if a.start == a.end == b.start == b.end { sources[earlier] < sources[later] }
      }
    }
}

// Whether `undo` has a change for each of the batch's, at the same index, with its positions in the
// new list and the records that it removed. One that crosses another may have other records.
pub spec fn matches_by_index<T: Plain>(
  undo: [Change<T>],
  items: [T],
  changes: [Change<T>],
) -> Bool {
  require has_no_wrong_change(changes, items.size)

  undo.size == changes.size and every rank, index in order_of(changes) {
    change = changes[index]
    undo[index].start == change.start + growth_of(by_position(changes), rank)
      and undo[index].end == undo[index].start + change.records.size
      and (identical(undo[index].records, items[change.start..change.end])
        or any other in 0..changes.size { cross(undo, changes, index, other) })
  }
}

// Whether two removals are undone by insertions at one position, and were given out of order.
pub spec fn cross<T: Plain>(undo: [Change<T>], changes: [Change<T>], a: Int, b: Int) -> Bool {
  require undo.size == changes.size, 0 <= a < changes.size, 0 <= b < changes.size

  changes[a].start < changes[a].end
    and changes[b].start < changes[b].end
    and undo[a].start == undo[a].end == undo[b].start == undo[b].end
    and (a < b) != (changes[a].start < changes[b].start)
}

// Whether a list that holds `after` accepts `undo`, and then holds `before`.
pub spec fn restores<T: Plain>(undo: [Change<T>], after: [T], before: [T]) -> Bool {
  has_no_wrong_change(undo, after.size)
    and is_sorted_within(by_position(undo), after.size)
    and identical(patched(after, by_position(undo)), before)
}
