// Batches whose changes aren't given in order of position.
import random
import ringlist { Applied, Change, Moved, RingList }
import ../helpers { change, numbers }
import ./lists { extended, turned }
import ./samples { Length, Sketch, Sketches, every_tenth_last_first, sketched }

test "changes may come in any order, and the undo lists them in the same one" {
  (changes, contents, undo) = each<(List<Change<Int>>, List<Int>, List<Change<Int>>)>(
    (
      [change(8, 10, []), change(3, 3, [101, 102]), change(1, 3, [100]), change(3, 3, [103])],
      [0, 100, 101, 102, 103, 3, 4, 5, 6, 7],
      [change(10, 10, [8, 9]), change(2, 4, []), change(1, 2, [1, 2]), change(4, 5, [])],
    ),
    (
      [change(5, 6, []), change(2, 3, [])],
      [0, 1, 3, 4, 6, 7, 8, 9],
      [change(4, 4, [5]), change(2, 2, [2])],
    ),
    (
      [change(6, 6, [300]), change(4, 6, [200]), change(4, 4, [100]), change(4, 4, [101])],
      [0, 1, 2, 3, 100, 101, 200, 300, 6, 7, 8, 9],
      [change(7, 8, []), change(6, 7, [4, 5]), change(4, 5, []), change(5, 6, [])],
    ),
  )

  var list = extended(10)
  expect list.apply_with_undo(changes).undo == undo and list.list() == contents
  list.apply(undo)
  expect list.list() == numbers(0, 10)
  list.apply(changes)
  expect list.list() == contents
}

test "a few changes to a long list report the same out of order" {
  var list = extended(1_000_000)
  moved = list.apply([
    change(900_000, 900_001, []),
    change(1000, 1000, [1]),
    change(500_000, 500_000, [2]),
  ])
  expect list.size() == 1_000_001 and list.get(1000) == 1 and list.get(500_001) == 2
  expect moved == Moved { shifted: 19_256, passed: 3128 }
}

test "removing every tenth record gives the same last first or shuffled" {
  var list = extended(1_000_000), changes = every_tenth_last_first(), rng = random.new(17)
  if each(false, true) { rng.shuffle(edit changes) }
  expect list.apply(changes) == Moved { shifted: 147_424, passed: 7_052_576 }
  expect list.list() == numbers(0, 1_000_000).filter(n => n % 10 != 0)
}

// Shuffles a sorted batch, apart from the insertions at each position, and returns the index that
// each change had.
fn shuffled_indexes(changes: [Change<Int>], seed: u32) -> List<Int> {
  var indexes = numbers(0, changes.size), rng = random.new(seed)
  rng.shuffle(edit indexes)
  for later in 0..indexes.size {
    for earlier in 0..later {
      (a, b) = (changes[indexes[earlier]], changes[indexes[later]])
      if a.start == b.start and a.end == b.end and indexes[earlier] > indexes[later] {
        indexes.swap(earlier, later)
      }
    }
  }

  indexes
}

fn puts_back_at(undo: Change<Int>, position: Int) -> Bool {
  undo.start == position == undo.end and not undo.records.is_empty()
}

// Compares a sorted batch with the same changes in the order of `indexes`.
fn expect_same_in_order(before: RingList<Int>, sorted: [Change<Int>], indexes: [Int]) {
  changes = indexes.map(index => sorted[index])
  var expected = copy before, list = copy before, without_undo = copy before
  applied = expected.apply_with_undo(sorted)
  Applied { undo, moved } = list.apply_with_undo(changes)
  expect moved == applied.moved and without_undo.apply(changes) == moved
  for edited in [list, without_undo] {
    expect edited.ring_size() == expected.ring_size()
    expect edited.slices().list() == expected.slices().list()
  }

  // The insertions at one position are listed as in the sorted undo, and the rest match by index.
  expect undo.size == changes.size
  for at, index in indexes {
    own = applied.undo[index]
    if puts_back_at(own, own.start) {
      expect puts_back_at(undo[at], own.start)
      expect undo.filter(other => puts_back_at(other, own.start))
        == applied.undo.filter(other => puts_back_at(other, own.start))
    } else {
      expect undo[at] == own
    }
  }

  redo = list.apply_with_undo(undo).undo
  expect list.list() == before.list()
  list.apply(redo)
  expect list.list() == expected.list()
}

test "a batch's order changes neither the list nor the report" (sketches: Sketches, seed: u32) {
  before = turned(each(0, 70, 260, 1000))
  sorted = sketched(sketches, before.size(), next: 0)
  expect_same_in_order(before, sorted, shuffled_indexes(sorted, seed))
}

test "four changes that touch or nearly do give the same in any order, and their undo works" {
  var kinds = List<Sketch>()
  for gap in [Length.nothing, :one] {
    for removed in [Length.nothing, :one] {
      for inserted in [Length.nothing, :one] { kinds.push(Sketch { gap, removed, inserted }) }
    }
  }

  before = extended(8)
  for pick in 0..8.pow(4) {
    sorted = sketched(List.filled_by(4, i => kinds[pick / 8.pow(i) % 8]), 8, next: 100)
    for seed in 0..8 {
      expect_same_in_order(before, sorted, shuffled_indexes(sorted, u32(8 * pick + seed)))
    }
  }
}
