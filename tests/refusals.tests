// Which batches are refused, and at which change.
import ringlist { Change, WrongChange }
import ../helpers { change, numbers, removals }
import ./lists { extended }
import ./samples { every_tenth_last_first }

test "a wrong batch is refused at its first wrong change, and changes nothing" {
  (ranges, index) = each<(List<(Int, Int)>, Int)>(
    ([(0, 1), (4, 6), (5, 7)], 2),
    ([(0, 1), (9, 11)], 1),
    ([(-1, 0)], 0),
    ([(4, 3)], 0),
    ([(6, 9), (0, 2), (8, 10), (1, 3)], 2),
    ([(2, 3), (7, 8), (2, 3)], 2),
    ([(7, 8), (9, 11), (-1, 0)], 1),
    ([(2, 3), (5, 6), (0, 9), (4, 3)], 2),
  )

  changes = removals(ranges)
  var list = extended(10)
  expect list.apply(changes) fails WrongChange { index }
  expect list.apply_with_undo(changes) fails WrongChange { index }
  expect list.list() == numbers(0, 10)
}

test "an insertion can't be inside a range that's given after it" {
  var list = extended(10)
  expect list.apply([change(5, 5, [1]), change(4, 6, [])]) fails WrongChange { index: 1 }
  expect list.list() == numbers(0, 10)
}

test "a refused batch doesn't rebuild the list" {
  var list = extended(10)
  expect list.apply([change(0, 0, numbers(0, 1000)), change(11, 11, [])]) fails WrongChange {
    index: 1,
  }

  expect list.ring_size() == 16 and list.slices().list() == extended(10).slices().list()
}

test "a long batch is refused at an overlap that's given last" {
  var list = extended(1_000_000)
  changes = every_tenth_last_first() + [change(499_995, 500_001, [])]
  expect list.apply(changes) fails WrongChange { index: 100_000 }
  expect list.list() == numbers(0, 1_000_000)
}

test "any positions are either applied or refused, without a panic" (changes: List<Change<Int>>) {
  var list = extended(10)
  _ = list.apply_with_undo(changes) catch wrong {
    expect list.slices().list() == extended(10).slices().list()
    expect list.apply(changes[..wrong.index + 1]) fails WrongChange { index: wrong.index }
    expect list.apply(changes[..wrong.index]) succeeds
  }
}
