import ./helpers { removals }

test "a batch is in order if each change is in the list, and starts no sooner than the last ends" {
  expect can_skip_sorting(removals([(0, 0), (0, 3), (3, 3), (3, 3), (3, 10), (10, 10)]), 10)
  expect can_skip_sorting(removals([]), 0)
  expect not can_skip_sorting(removals([(2, 5), (2, 2)]), 10)
  expect not can_skip_sorting(removals([each((-1, 0), (3, 2), (9, 11))]), 10)
}

test "a batch's final size counts what it removes and what it inserts" {
  changes = [Change { start: 1, end: 4, records: [7] }, Change { start: 5, end: 5, records: [8] }]
  expect AsGiven { given: changes }.size_after(10) == 9
  expect AsGiven { given: changes }.size_after(Size.max_items()) == Size.max_items() - 1
}
