// A batch's undo.
import ringlist { Applied, Moved, WrongChange }
import ../helpers { change, numbers }
import ./lists { extended, turned }
import ./samples { Sketches, patch, sketched }

test "an undo has a change for each of the batch's, and its own undo is that batch" {
  var list = extended(10)
  undo = list.apply_with_undo(patch).undo
  expect list.list() == [0, 100, 101, 102, 103, 3, 4, 5, 6, 7]
  expect undo == [change(1, 2, [1, 2]), change(2, 4, []), change(4, 5, []), change(10, 10, [8, 9])]
  expect list.apply_with_undo(undo).undo == patch
  expect list.list() == numbers(0, 10)
}

test "an empty change has its place in the undo" {
  var list = extended(0)
  expect list.apply_with_undo([]) == Applied { undo: [], moved: Moved {} }
  applied = list.apply_with_undo([change(0, 0, [7]), change(0, 0, []), change(0, 0, [8, 9])])
  expect list.list() == [7, 8, 9] and applied.moved == Moved {}
  expect applied.undo == [change(0, 1, []), change(1, 1, []), change(1, 3, [])]
}

test "touching removals that were given last first are put back as they were" {
  var list = extended(10)
  undo = list.apply_with_undo([change(3, 4, []), change(2, 3, [])]).undo
  expect undo == [change(2, 2, [2]), change(2, 2, [3])]
  list.apply(undo)
  expect list.list() == numbers(0, 10)
}

test "touching removals that were shuffled are undone with their records in the list's order" {
  var list = extended(10)
  undo = list.apply_with_undo([change(4, 7, []), change(1, 2, []), change(2, 4, [])]).undo
  expect list.list() == [0, 7, 8, 9]
  expect undo == [change(1, 1, [1]), change(1, 1, [2, 3]), change(1, 1, [4, 5, 6])]
  list.apply(undo)
  expect list.list() == numbers(0, 10)
}

test "a batch that doubles the list rebuilds it once, however often it's undone" {
  var list = extended(64)
  expect list.ring_size() == 16
  changes = List.filled_by(64, i => change(i, i, [100 + i]))
  Applied { undo, moved } = list.apply_with_undo(changes)
  doubled = numbers(0, 64).flat_map(n => [100 + n, n])
  expect list.list() == doubled and list.ring_size() == 32
  expect 0 < moved.rebuilt <= 512
  for _ in 0..10 {
    expect list.apply(undo).rebuilt == 0
    expect list.list() == numbers(0, 64) and list.ring_size() == 32
    expect list.apply(changes).rebuilt == 0
    expect list.list() == doubled and list.ring_size() == 32
  }
}

test "emptying the list and undoing that change the ring size, and report nothing" {
  var list = extended(1000)
  expect list.ring_size() == 128
  Applied { undo, moved } = list.apply_with_undo([change(0, 1000, [])])
  expect list.is_empty() and list.ring_size() == 16 and moved == Moved {}
  expect undo == [change(0, 0, numbers(0, 1000))]
  expect list.apply(undo) == Moved {}
  expect list.list() == numbers(0, 1000) and list.ring_size() == 128
}

test "a copy's batch leaves the original alone, which refuses an undo that doesn't fit it" {
  var original = extended(10), copied = copy original
  undo = copied.apply_with_undo([change(10, 10, [20, 21])]).undo
  expect undo == [change(10, 12, [])]
  expect original.apply(undo) fails WrongChange { index: 0 }
  expect original.list() == numbers(0, 10) and copied.list() == numbers(0, 10) + [20, 21]
  expect copied.apply(undo) succeeds
  expect copied.list() == numbers(0, 10)
}

test "an undo brings back what was there, and asking for it changes nothing" (sketches: Sketches) {
  before = turned(each(0, 70, 260, 1000))
  changes = sketched(sketches, before.size(), next: 0)
  var list = copy before, without_undo = copy before
  Applied { undo, moved } = list.apply_with_undo(changes)
  expect without_undo.apply(changes) == moved
  expect without_undo.slices().list() == list.slices().list()

  expect list.apply_with_undo(undo).undo == changes
  expect list.list() == before.list()
}
