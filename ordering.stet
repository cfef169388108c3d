// Puts a batch that came in any order into order of position, and finds its first wrong change.

import ./batch { Change, Sorted, WrongChange }

pub spec fn overlap<T: Plain>(a: Change<T>, b: Change<T>) -> Bool {
  a.start < b.end and b.start < a.end
}

// Whether a change's range is outside the list, ends before it starts, or overlaps that of a change
// that was given before it.
pub spec fn is_wrong<T: Plain>(changes: [Change<T>], index: Int, size: Int) -> Bool {
  require 0 <= index < changes.size

  change = changes[index]
  change.start < 0
    or change.end > size
    or change.end < change.start
    or any earlier in 0..index { overlap(changes[earlier], change) }
}

pub spec fn is_valid<T: Plain>(changes: [Change<T>], size: Int) -> Bool {
  size >= 0 and every index in 0..changes.size { not is_wrong(changes, index, size) }
}

pub spec fn is_first_wrong<T: Plain>(changes: [Change<T>], index: Int, size: Int) -> Bool {
  0 <= index < changes.size
    and is_wrong(changes, index, size)
    and every earlier in 0..index { not is_wrong(changes, earlier, size) }
}

// A batch that didn't come in order. Only its indexes are sorted, since a sorted copy of the
// changes would copy all of their records too.
pub type Reordered<T: Plain> { given: [Change<T>], pub readonly order: List<Int> }

pub Reordered<T: Plain> is Sorted<T> {
  spec fn changes(self) -> [Change<T>] { @order.map(index => @given[index]) }
  fn size(self) -> Size { @order.size }
  fn at(self, index: Int) -> read Change<T> { @given[@order[index]] }
}

// Refuses a batch that has a wrong change for a list of `size` records, or else puts it in order.
// The positions may be any Ints, so they're only compared.
pub fn check<T: Plain>(changes: [Change<T>], size: Size) -> Reordered<T> fails WrongChange {
  claim fails == not is_valid(changes, size)
  claim if fails wrong { is_first_wrong(changes, wrong.index, size) }

  outside = changes.find_where(change => not (0 <= change.start <= change.end <= size))
  order = sort_indexes(List.filled_by(changes.size, index => index), changes)
  index = first_overlapping(changes, order, count: outside else changes.size)
  if index < changes.size { fail WrongChange { index } }
  Reordered { given: changes, order }
}

// Sorts indexes of changes by start, then by end, and then in the order given.
pub fn sort_indexes<T: Plain>(take indexes: List<Int>, changes: [Change<T>]) -> List<Int> {
  var sorted = indexes
  sorted.sort_by(index => (changes[index].start, changes[index].end, index))
  sorted
}

// Finds the first of the first `count` changes that overlaps one given before it, or else returns
// `count`. It meets them in order of position, and drops those from the first wrong one that it has
// found so far. The rest don't overlap, so only the last of them can reach the next change.
fn first_overlapping<T: Plain>(changes: [Change<T>], order: [Int], count: Size) -> Size {
  var first_wrong = count, last: Int? = none
  for index in order {
    if index >= first_wrong { continue }
    if last is some(other) and changes[index].start < changes[other].end {
      first_wrong = max(index, other)
      last = min(index, other)
    } else {
      last = index
    }
  }

  first_wrong
}
