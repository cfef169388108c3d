import ./helpers { removals }

test "changes are sorted by start, then by end, and then in the order given" {
  changes = removals([(6, 6), (4, 6), (4, 4), (0, 4), (4, 4)])
  sorted = check(changes, 10)
  expect sorted.order == [3, 2, 4, 1, 0]
  expect sorted.size() == 5 and sorted.at(0) == changes[3]
}

test "changes may touch, be empty and reach both ends of the list" {
  expect check(removals([(0, 0), (0, 3), (3, 3), (3, 3), (3, 10), (10, 10)]), 10) succeeds
  expect check(removals([(2, 5), (2, 2)]), 10) succeeds
  expect check(removals([]), 0) succeeds
  expect check(removals([(0, 0), (0, 0)]), 0) succeeds
}

test "the first wrong change is the one that's named" {
  expect check(removals([(0, 1), (3, 2), (11, 12)]), 10) fails WrongChange { index: 1 }
  expect check(removals([(2, 5), (4, 4)]), 10) fails WrongChange { index: 1 }
  expect check(removals([(11, 11)]), 10) fails WrongChange { index: 0 }
  expect "{WrongChange { index: 2 }}"
    == "change 2 of the batch is outside the list, is reversed or overlaps another"
}

test "a position at either end of the Ints is refused without a panic" {
  extreme = each(Int.min_value(), Int.max_value())
  other = each(Int.min_value(), 0, 10, Int.max_value())
  expect check(removals([(extreme, other)]), 10) fails WrongChange { index: 0 }
  expect check(removals([(0, 0), (other, extreme)]), 10) fails WrongChange { index: 1 }
}

test "the first wrong change needn't be the first in the list, nor next to the one it overlaps" {
  expect check(removals([(6, 9), (0, 2), (8, 10), (1, 3)]), 10) fails WrongChange { index: 2 }
  expect check(removals([(0, 9), (7, 8), (3, 4), (1, 2)]), 10) fails WrongChange { index: 1 }
  expect check(removals([(7, 8), (7, 9), (1, 2), (0, 9)]), 10) fails WrongChange { index: 1 }
}

// Compares each change with every one before it.
fn first_wrong_by_pairs(changes: [Change<Int>], size: Int) -> Int? {
  for index, change in changes {
    if change.start < 0 or change.end > size or change.end < change.start { return index }
    if changes[..index].any(other => other.start < change.end and change.start < other.end) {
      return index
    }
  }

  none
}

fn expect_same_verdict(changes: [Change<Int>], size: Size) {
  if first_wrong_by_pairs(changes, size) is some(index) {
    expect check(changes, size) fails WrongChange { index }
  } else {
    expect check(changes, size) succeeds
  }
}

test "every batch of four changes to a short list is refused at its first wrong one, if any" {
  var ranges: List<(Int, Int)> = [(-1, 1), (3, 5), (3, 1)]
  for start in 0..=4 {
    for end in start..=4 { ranges.push((start, end)) }
  }

  for a in ranges {
    for b in ranges {
      for c in ranges {
        for d in ranges { expect_same_verdict(removals([a, b, c, d]), 4) }
      }
    }
  }
}

test "a batch of many short ranges is refused at its first wrong one, if any" (
  picks: List<(u8, u8)>,
) {
  ranges = picks.map(((start, length)) => (Int(start), Int(start) + length % 4))
  expect_same_verdict(removals(ranges), 256)
}

fn insertion(at: Int, records: List<Int>) -> Change<Int> { Change { start: at, end: at, records } }

test "an undo is listed in the order that its batch was given" {
  changes = removals([(5, 6), (8, 9), (2, 3)])
  undo = [insertion(2, [2]), insertion(4, [5]), insertion(6, [8])]
  expect check(changes, 10).in_given_order(undo) == [undo[1], undo[2], undo[0]]
}

test "an undo's insertions at one position keep the list's order, around any empty change" {
  changes = removals([(3, 5), (7, 8), (2, 2), (2, 3)])
  undo = [insertion(2, []), insertion(2, [2]), insertion(2, [3, 4]), insertion(4, [7])]
  expect check(changes, 10).in_given_order(undo) == [undo[1], undo[3], undo[0], undo[2]]
}
