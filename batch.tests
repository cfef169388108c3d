fn removals(ranges: [(Int, Int)]) -> List<Change<Int>> {
  ranges.map(((start, end)) => Change<Int> { start, end })
}

test "changes may touch, be empty and reach both ends of the list" {
  expect check(removals([(0, 0), (0, 3), (3, 3), (3, 3), (3, 10), (10, 10)]), 10) succeeds
  expect check(removals([]), 0) succeeds
  expect check(removals([(0, 0), (0, 0)]), 0) succeeds
}

test "the first wrong change is the one that's named" {
  expect check(removals([(0, 1), (3, 2), (11, 12)]), 10) fails WrongChange { index: 1 }
  expect check(removals([(2, 5), (4, 4)]), 10) fails WrongChange { index: 1 }
  expect check(removals([(2, 5), (2, 2)]), 10) fails WrongChange { index: 1 }
  expect check(removals([(11, 11)]), 10) fails WrongChange { index: 0 }
  expect "{WrongChange { index: 2 }}"
    == "change 2 of the batch is outside the list, reversed or out of order"
}

test "a position at either end of the Ints is refused without a panic" {
  extreme = each(Int.min_value(), Int.max_value())
  other = each(Int.min_value(), 0, 10, Int.max_value())
  expect check(removals([(extreme, other)]), 10) fails WrongChange { index: 0 }
  expect check(removals([(0, 0), (other, extreme)]), 10) fails WrongChange { index: 1 }
}

test "a batch's final size counts what it removes and what it inserts" {
  changes = [Change { start: 1, end: 4, records: [7] }, Change { start: 5, end: 5, records: [8] }]
  expect check(changes, 10).size_after(10) == 9
  expect check(changes, 10).size_after(Size.max_items()) == Size.max_items() - 1
}
