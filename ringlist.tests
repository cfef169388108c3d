import random
import ./helpers { change, numbers, plain_result, removals }

fn numbered(size: Size) -> RingList<Int> {
  var list = RingList<Int>.new(record_bytes: 8)
  for n in 0..size { list.push(n) }
  list
}

data Point { x: F32, y: F32, is_visible: Bool }

test "a list holds its user's records, which can be changed in place" {
  var points = RingList<Point>.new(record_bytes: 12)
  expect points.is_empty() and points.get(0) is none
  points.push(Point { x: 1.0, y: 2.0, is_visible: true })
  points.insert(0, Point { x: 3.0, y: 4.0, is_visible: true })
  if edit points.get(1) is some(point) { point.is_visible = false }
  expect points.remove(1).record == Point { x: 1.0, y: 2.0, is_visible: false }
  expect points.size() == 1 and not points.is_empty()
}

test "an edit reports its bytes" {
  var list = numbered(40)
  expect list.ring_size() == 16
  expect list.insert(3, -1) == Moved { shifted: 3 * 8, passed: 2 * 8 }
  expect list.remove(30).moved == Moved { shifted: 1 * 8, passed: 1 * 8 }
  expect list.insert(3, -1).bytes() == 40
  expect list.push(-1).bytes() == 0
}

test "a range comes as slices" {
  list = numbered(40)
  expect list.slices_in(14, 18).map(slice => slice.list()) == [[14, 15], [16, 17]]
  expect list.slices_in(40, 40).count() == 0 and numbered(0).slices().count() == 0
  expect list.list() == numbers(0, 40)
}

test "a range is inserted in order" {
  var list = numbered(3)
  list.insert_all(1, [7, 8])
  list.insert_all(2, list.list())
  list.extend([9])
  expect list.insert_all(1, []) == Moved {}
  expect list.list() == [0, 7, 0, 7, 8, 1, 2, 8, 1, 2, 9]
}

test "a removed range leaves the records on both sides" {
  var list = numbered(40)
  expect list.remove_range(5, 5) == Moved {}
  list.remove_range(2, 37)
  expect list.list() == [0, 1, 37, 38, 39]
  expect list.remove_range(0, 5) == Moved {}
  expect list.is_empty()
}

test "the rings grow and shrink with the list, and a rebuild is reported" {
  var list = numbered(64)
  expect list.ring_size() == 16
  expect list.push(64) == Moved { rebuilt: 64 * 8 }
  expect list.ring_size() == 32
  expect list.extend(numbers(65, 5000)) == Moved { rebuilt: 65 * 8 }
  expect list.ring_size() == 256 and list.list() == numbers(0, 5000)
  expect list.remove_range(10, 5000) == Moved { rebuilt: 10 * 8 }
  expect list.ring_size() == 16 and list.list() == numbers(0, 10)
}

// Counts the rebuilds as one record is inserted and removed in turn.
fn rebuilds_when_alternating(list: RingList<Int>, inserts_first: Bool) -> Int {
  var edited = copy list, rebuilds = 0
  for step in 0..6 {
    is_insertion = (step % 2 == 0) == inserts_first
    moved = if is_insertion { edited.insert(0, -1) } else { edited.remove(0).moved }
    rebuilds += Int(moved.rebuilt > 0)
  }

  rebuilds
}

test "alternating an insertion and a removal rebuilds at most once, at any size" {
  inserts_first = each(true, false)
  var list = numbered(1), total = 0
  for step in 0..2200 {
    rebuilds = rebuilds_when_alternating(list, inserts_first)
    expect rebuilds <= 1
    total += rebuilds
    if step < 1100 { list.push(step) } else { list.remove(0) }
  }

  // Inserting first meets three limits as the list grows, and removing first three as it shrinks.
  expect total == 3
}

test "alternating a range only rebuilds again if that copies fewer records than the range has" {
  size = each(1, 15, 16, 63, 64, 65, 256, 1000)
  count = each(1, size, size + 1, 4 * size)
  var list = numbered(size), has_rebuilt = false
  for _ in 0..3 {
    inserted = list.insert_all(size / 2, numbers(0, count))
    removed = list.remove_range(size / 2, size / 2 + count)
    for moved in [inserted, removed] {
      if has_rebuilt { expect moved.rebuilt < count * 8 }
      has_rebuilt = has_rebuilt or moved.rebuilt > 0
    }
  }
}

// A u16 picks a position or a length, and is cut down to fit the list.
type Step =
  | push
  | insert(u16)
  | remove(u16)
  | overwrite(u16)
  | insert_few(u16, u8)
  | insert_many(u16, u16)
  | remove_few(u16, u8)
  | remove_many(u16, u16)
  | read_range(u16, u16)

// Takes the same step in both lists, and returns its report. Each new record is `next` or above, so
// no two are alike.
fn take_step(
  edit list: RingList<Int>,
  edit plain: List<Int>,
  step: Step,
  next: Int,
) -> ignorable Moved {
  match step {
    :push => {
      plain.push(next)
      list.push(next)
    }
    :insert(pick) => {
      at = pick % (plain.size + 1)
      plain.insert(at, next)
      list.insert(at, next)
    }
    :remove(pick) => {
      if plain.is_empty() { return Moved {} }
      at = pick % plain.size
      removed = list.remove(at)
      expect removed.record == plain.remove(at)
      removed.moved
    }
    :overwrite(at) => {
      if edit list.get(at) is some(record) { record = next }
      if at < plain.size { plain[at] = next }
      Moved {}
    }
    :insert_few(pick, count) =>
      insert_range(edit list, edit plain, pick, numbers(next, next + count))
    :insert_many(pick, count) =>
      insert_range(edit list, edit plain, pick, numbers(next, next + count % 2000))
    :remove_few(pick, count) => remove_range(edit list, edit plain, pick, count)
    :remove_many(pick, count) => remove_range(edit list, edit plain, pick, count)
    :read_range(pick, count) => {
      start = pick % (plain.size + 1)
      end = min(start + count, plain.size)
      expect list.slices_in(start, end).map(slice => slice.list()).flatten() == plain[start..end]
      Moved {}
    }
  }
}

fn insert_range(
  edit list: RingList<Int>,
  edit plain: List<Int>,
  pick: Int,
  records: List<Int>,
) -> Moved {
  at = pick % (plain.size + 1)
  plain.replace_range(at, at, records)
  list.insert_all(at, records)
}

fn remove_range(edit list: RingList<Int>, edit plain: List<Int>, pick: Int, count: Int) -> Moved {
  start = pick % (plain.size + 1)
  end = min(start + count, plain.size)
  plain.remove_range(start, end)
  list.remove_range(start, end)
}

test "after any edits, it holds what a plain list does" (steps: List<Step>) {
  var list = RingList<Int>.new(record_bytes: 8), plain = List<Int>()
  for index, step in steps {
    take_step(edit list, edit plain, step, index * 2000)
    expect list.size() == plain.size and list.list() == plain
  }

  for position, record in plain { expect list.get(position) == record }
}

// Finds which slot of its ring each record is in. A full ring's first slice ends at its last slot,
// so the last ring is filled up first, which moves nothing.
fn slots(list: RingList<Int>) -> Map<Int, Int> {
  ring_size = list.ring_size()
  var filled = copy list, found = Map<Int, Int>()
  while filled.size() % ring_size != 0 { expect filled.push(-1) == Moved {} }
  for position, record in list.list() {
    offset = position % ring_size
    start = position - offset
    slice = filled.slices_in(start, start + ring_size).first() else panic("the ring is full")
    found[record] = (offset - slice.size).floor_mod(ring_size)
  }

  found
}

type FewSteps = List<Step> where it.size <= 24

test "no edit moves more records than it reports" (steps: FewSteps) {
  var list = turned(500), plain = list.list(), before = slots(list)
  for index, step in steps {
    moved = take_step(edit list, edit plain, step, index * 2000)
    after = slots(list)
    expect relocated(before, after) * 8 <= moved.bytes()
    before = after
  }
}

// The size steers how records are passed on, so a wrong one takes the paths of a far longer list.
test "a wrong record size changes only the units of the reports" {
  record_bytes = each(0, 1 << 10, 1 << 15, 1 << 30)
  var list = RingList<Int>.new(record_bytes), right = numbered(15_000)
  for n in 0..15_000 { list.push(n) }
  for count in [2, 63, 64, 128, 200, 700] {
    records = numbers(-count, 0)
    expect list.insert_all(5, records).bytes() * 8
      == right.insert_all(5, records).bytes() * record_bytes
    expect list.remove_range(300, 300 + count).bytes() * 8
      == right.remove_range(300, 300 + count).bytes() * record_bytes
    expect list.slices().list() == right.slices().list()
  }
}

test "a record size that's far too large stops the reports at the largest Int" {
  var list = RingList<Int>.new(record_bytes: 1 << 56)
  list.extend(numbers(0, 1000))
  moved = list.insert_all(5, numbers(-40, 0))
  expect moved == Moved { shifted: 5 << 56, passed: Int.max_value() }
  expect moved.bytes() == Int.max_value()
  expect list.list() == numbers(0, 5) + numbers(-40, 0) + numbers(5, 1000)
}

// A fresh list that's given its records in one call.
fn extended(size: Size) -> RingList<Int> {
  var list = RingList<Int>.new(record_bytes: 8)
  list.extend(numbers(0, size))
  list
}

test "the side of a split ring that goes to a new ring is reported as shifted" {
  var list = extended(1_000_000)
  expect list.insert_all(3000, numbers(-4096, 0)) == Moved { shifted: 8768 }
}

const patch: List<Change<Int>> = [
  change(1, 3, [100]),
  change(3, 3, [101, 102]),
  change(3, 3, [103]),
  change(8, 10, []),
]

test "a batch's positions refer to the list before it, and its insertions keep their order" {
  var list = extended(10)
  list.apply(patch)
  expect list.list() == [0, 100, 101, 102, 103, 3, 4, 5, 6, 7]
}

test "a wrong batch is refused at its first wrong change, and changes nothing" {
  (ranges, index) = each<(List<(Int, Int)>, Int)>(
    ([(0, 1), (4, 6), (5, 7)], 2),
    ([(0, 1), (9, 11)], 1),
    ([(-1, 0)], 0),
    ([(4, 3)], 0),
    ([(6, 9), (0, 2), (8, 10), (1, 3)], 2),
    ([(2, 3), (7, 8), (2, 3)], 2),
    ([(7, 8), (9, 11), (-1, 0)], 1),
    ([(2, 3), (5, 6), (0, 9), (4, 3)], 2),
  )

  changes = removals(ranges)
  var list = extended(10)
  expect list.apply(changes) fails WrongChange { index }
  expect list.apply_with_undo(changes) fails WrongChange { index }
  expect list.list() == numbers(0, 10)
}

test "a refused batch doesn't rebuild the list" {
  var list = extended(10)
  expect list.apply([change(0, 0, numbers(0, 1000)), change(11, 11, [])]) fails WrongChange {
    index: 1,
  }

  expect list.ring_size() == 16 and list.slices().list() == extended(10).slices().list()
}

test "a batch, a change and the list may all be empty" {
  var list = extended(0)
  expect list.apply([]) == Moved {}
  expect list.apply([change(0, 0, [7]), change(0, 0, []), change(0, 0, [8, 9])]) == Moved {}
  expect list.list() == [7, 8, 9]
}

test "a few changes to a long list move no more than separate calls" {
  var list = extended(1_000_000)
  expect list.ring_size() == 4096
  moved = list.apply([
    change(1000, 1000, [1]),
    change(500_000, 500_000, [2]),
    change(900_000, 900_001, []),
  ])
  expect list.size() == 1_000_001 and list.get(1000) == 1 and list.get(500_001) == 2
  expect moved.bytes() <= 22_384
}

test "a change overwrites as many records as it can" {
  var list = extended(1_000_000)
  expect list.apply([change(1000, 2000, numbers(-1001, 0))]).bytes() <= 17_952
  expect list.list() == numbers(0, 1000) + numbers(-1001, 0) + numbers(2000, 1_000_000)

  list = extended(1_000_000)
  expect list.apply([change(500, 999_500, numbers(-999_000, 0))]) == Moved {}
  expect list.list() == numbers(0, 500) + numbers(-999_000, 0) + numbers(999_500, 1_000_000)
  expect list.ring_size() == 4096
}

test "a batch only rebuilds for its final size, and then copies just the kept records" {
  var list = extended(1000)
  expect list.ring_size() == 128

  // Last change first, these two take the list down to 10 records, and then up to 5,000.
  expect list.apply([change(0, 0, numbers(0, 3990)), change(10, 1000, [])]).rebuilt == 0
  expect list.apply([change(0, 4000, []), change(4000, 4000, numbers(0, 1000))]).rebuilt == 0
  expect list.ring_size() == 128 and list.list() == numbers(0, 1000)

  expect list.apply([change(3, 995, [-1]), change(1000, 1000, [-2])]) == Moved { rebuilt: 8 * 8 }
  expect list.ring_size() == 16 and list.list() == [0, 1, 2, -1, 995, 996, 997, 998, 999, -2]
}

test "removing every tenth record moves no more than one pass" {
  var list = extended(1_000_000)
  moved = list.apply(List.filled_by(100_000, i => change(10 * i, 10 * i + 1, [])))
  expect list.size() == 900_000 and list.list() == numbers(0, 1_000_000).filter(n => n % 10 != 0)
  expect moved.bytes() <= 7_200_000 and moved.rebuilt == 0 and list.ring_size() == 4096
}

test "moving a row down ten places moves only the rows between" {
  var list = extended(1_000_000)
  expect list.apply([change(1000, 1001, []), change(1011, 1011, [1000])]).bytes() <= 80
  expect list.list() == numbers(0, 1000) + numbers(1001, 1011) + [1000] + numbers(1011, 1_000_000)
}

test "a few long insertions in ten million records move no more than one pass" {
  (length, positions, record, position) = each<(Int, List<Int>, Int, Int)>(
    (4096, [1000, 2000, 3000, 4000], 4000, 20_384),
    (8192, [1000, 2000], 2000, 18_384),
    (8000, [1000, 1_001_000, 2_001_000], 2_001_000, 2_025_000),
    (1000, List.filled_by(20, i => 1000 * (i + 1)), 20_000, 40_000),
  )

  var list = extended(10_000_000)
  applied = list.apply_with_undo(positions.map(at => change(at, at, numbers(-length, 0))))
  expect list.ring_size() == 16_384 and list.size() == 10_000_000 + length * positions.size
  expect list.get(position) == record and applied.moved.bytes() <= 79_992_000
  expect list.apply(applied.undo).bytes() <= 79_992_000
  expect list.list() == numbers(0, 10_000_000)
}

// How far a change is from the one before, how many records it removes, and how many it inserts.
data Sketch { gap: Length, removed: Length, inserted: Length }
type Length = nothing | one | few(u8) | many(u16)
type Sketches = List<Sketch> where it.size <= 30

fn Length.count(self) -> Int {
  match self {
    :nothing => 0
    :one => 1
    :few(count) => count
    :many(count) => count % 1000
  }
}

// Cuts the sketches down to fit the list. Each new record is `next` or above, and no two are alike.
// The gaps are `spread` times as long.
fn sketched(sketches: [Sketch], size: Size, next: Int, spread: Int = 1) -> List<Change<Int>> {
  var changes = List<Change<Int>>(), end = 0
  for index, sketch in sketches {
    start = min(end + spread * sketch.gap.count(), size)
    end = min(start + sketch.removed.count(), size)
    first = next + index * 1000
    changes.push(change(start, end, numbers(first, first + sketch.inserted.count())))
  }

  changes
}

// The bytes that separate calls move, last change first, or none if one of them rebuilds the list.
fn bytes_by_hand(list: RingList<Int>, changes: [Change<Int>]) -> Int? {
  var edited = copy list, bytes = 0
  for each_change in reverse changes {
    Change { start, end, records } = each_change
    overwritten = min(end - start, records.size)
    bytes += edited.remove_range(start + overwritten, end).bytes()
    bytes += edited.insert_all(start + overwritten, records[overwritten..]).bytes()
    if edited.ring_size() != list.ring_size() { return none }
  }

  bytes
}

// Compares what a batch made of `before` with a plain list, and its report with both ways of making
// it by hand. No two records may be alike.
fn expect_no_worse_than_by_hand(
  before: RingList<Int>,
  changes: [Change<Int>],
  after: RingList<Int>,
  moved: Moved,
) {
  plain = plain_result(before.list(), changes)
  expect after.list() == plain

  new_records = Set.of(changes.flat_map(each_change => each_change.records))
  var displaced = 0
  for position, record in plain {
    displaced += Int(before.get(position) != record and not new_records.has(record))
  }

  expect moved.shifted + moved.passed <= displaced * 8
  if bytes_by_hand(before, changes) is some(bytes) { expect moved.bytes() <= bytes }
}

// How many of the records that are in both lists are in different slots.
fn relocated(before: Map<Int, Int>, after: Map<Int, Int>) -> Int {
  after.count((record, slot) => before.get(record) is some(was) and was != slot)
}

// A list whose rings have turned, so that copying one afresh would change its slots.
fn turned(size: Size) -> RingList<Int> {
  var list = RingList<Int>.new(record_bytes: 8)
  for n in 1..=size { list.insert(0, -n) }
  list
}

type FewBatches = List<Sketches> where it.size <= 4

test "a batch does what a plain list would, and moves no more than by hand" (batches: FewBatches) {
  // These sizes are near the limits of their rings, so that some batches rebuild.
  var list = turned(each(0, 70, 260, 1000))
  for index, sketches in batches {
    changes = sketched(sketches, list.size(), next: index * 30_000)
    before = copy list
    moved = list.apply(changes)
    expect_no_worse_than_by_hand(before, changes, list, moved)
    expect relocated(slots(before), slots(list)) * 8 <= moved.bytes()

    // Rings of r suit from r² / 64 to r² / 4 records, and those of 16 suit any fewer.
    square = before.ring_size() * before.ring_size()
    if list.size() <= square / 4 and (list.size() >= square / 64 or square == 16 * 16) {
      expect list.ring_size() == before.ring_size() and moved.rebuilt == 0
    } else {
      expect list.ring_size() != before.ring_size()
      expect moved.rebuilt <= min(before.size(), list.size()) * 8
    }
  }
}

// A batch that's made in turn takes as long as separate calls. Any other has to keep up with them,
// and they only pass on what's left over from whole rings, in whichever direction is shorter.
test "a batch copies no more of a run than one call would, but for its ends" (sketches: Sketches) {
  var list = extended(100_000), changes = sketched(sketches, 100_000, next: 100_000)
  ring_size = list.ring_size()
  var most = 0, distance = 0
  for index, each_change in changes {
    distance += each_change.records.size - (each_change.end - each_change.start)
    run = (changes.get(index + 1)?.start else list.size()) - each_change.end
    rest = distance.floor_mod(ring_size)
    most += min(run, run / ring_size * min(rest, ring_size - rest) + 3 * ring_size)
  }

  by_hand = bytes_by_hand(list, changes)
  bytes = list.apply(changes).bytes()
  expect bytes <= most * 8 or by_hand == bytes
}

test "a batch that moves long runs does what a plain list would" (sketches: Sketches, scale: u8) {
  // Only a run of 512 records or more is moved without copying all of it.
  var before = RingList<Int>.new(record_bytes: 8)
  before.extend(numbers(-33_000, 0))
  for at in 0..30_000 by 3000 { before.remove_range(at, at + 70) }  // This turns the rings.
  expect before.ring_size() == 1024

  changes = sketched(sketches, before.size(), next: 0, spread: 1 + scale % 16)
  var list = copy before
  Applied { undo, moved } = list.apply_with_undo(changes)
  expect_no_worse_than_by_hand(before, changes, list, moved)

  list.apply(undo)
  expect list.list() == before.list()
}

test "an undo has a change for each of the batch's, and its own undo is that batch" {
  var list = extended(10)
  undo = list.apply_with_undo(patch).undo
  expect list.list() == [0, 100, 101, 102, 103, 3, 4, 5, 6, 7]
  expect undo == [change(1, 2, [1, 2]), change(2, 4, []), change(4, 5, []), change(10, 10, [8, 9])]
  expect list.apply_with_undo(undo).undo == patch
  expect list.list() == numbers(0, 10)
}

test "an empty change has its place in the undo" {
  var list = extended(0)
  expect list.apply_with_undo([]) == Applied { undo: [], moved: Moved {} }
  applied = list.apply_with_undo([change(0, 0, [7]), change(0, 0, []), change(0, 0, [8, 9])])
  expect list.list() == [7, 8, 9] and applied.moved == Moved {}
  expect applied.undo == [change(0, 1, []), change(1, 1, []), change(1, 3, [])]
}

test "a batch that doubles the list rebuilds it once, however often it's undone" {
  var list = extended(64)
  expect list.ring_size() == 16
  changes = List.filled_by(64, i => change(i, i, [100 + i]))
  Applied { undo, moved } = list.apply_with_undo(changes)
  doubled = numbers(0, 64).flat_map(n => [100 + n, n])
  expect list.list() == doubled and list.ring_size() == 32
  expect 0 < moved.rebuilt <= 512
  for _ in 0..10 {
    expect list.apply(undo).rebuilt == 0
    expect list.list() == numbers(0, 64) and list.ring_size() == 32
    expect list.apply(changes).rebuilt == 0
    expect list.list() == doubled and list.ring_size() == 32
  }
}

test "an undo brings back what was there, and asking for it changes nothing" (sketches: Sketches) {
  before = turned(each(0, 70, 260, 1000))
  changes = sketched(sketches, before.size(), next: 0)
  var list = copy before, without_undo = copy before
  Applied { undo, moved } = list.apply_with_undo(changes)
  expect without_undo.apply(changes) == moved
  expect without_undo.slices().list() == list.slices().list()

  expect list.apply_with_undo(undo).undo == changes
  expect list.list() == before.list()
}

test "any positions are either applied or refused, without a panic" (changes: List<Change<Int>>) {
  var list = extended(10)
  _ = list.apply_with_undo(changes) catch wrong {
    expect list.slices().list() == extended(10).slices().list()
    expect list.apply(changes[..wrong.index + 1]) fails WrongChange { index: wrong.index }
    expect list.apply(changes[..wrong.index]) succeeds
  }
}

test "changes may come in any order, and the undo lists them in the same one" {
  (changes, contents, undo) = each<(List<Change<Int>>, List<Int>, List<Change<Int>>)>(
    (
      [change(8, 10, []), change(3, 3, [101, 102]), change(1, 3, [100]), change(3, 3, [103])],
      [0, 100, 101, 102, 103, 3, 4, 5, 6, 7],
      [change(10, 10, [8, 9]), change(2, 4, []), change(1, 2, [1, 2]), change(4, 5, [])],
    ),
    (
      [change(5, 6, []), change(2, 3, [])],
      [0, 1, 3, 4, 6, 7, 8, 9],
      [change(4, 4, [5]), change(2, 2, [2])],
    ),
    (
      [change(6, 6, [300]), change(4, 6, [200]), change(4, 4, [100]), change(4, 4, [101])],
      [0, 1, 2, 3, 100, 101, 200, 300, 6, 7, 8, 9],
      [change(7, 8, []), change(6, 7, [4, 5]), change(4, 5, []), change(5, 6, [])],
    ),
  )

  var list = extended(10)
  expect list.apply_with_undo(changes).undo == undo and list.list() == contents
  list.apply(undo)
  expect list.list() == numbers(0, 10)
  list.apply(changes)
  expect list.list() == contents
}

test "touching removals that were given last first are put back as they were" {
  var list = extended(10)
  undo = list.apply_with_undo([change(3, 4, []), change(2, 3, [])]).undo
  expect undo == [change(2, 2, [2]), change(2, 2, [3])]
  list.apply(undo)
  expect list.list() == numbers(0, 10)
}

test "touching removals that were shuffled are undone with their records in the list's order" {
  var list = extended(10)
  undo = list.apply_with_undo([change(4, 7, []), change(1, 2, []), change(2, 4, [])]).undo
  expect list.list() == [0, 7, 8, 9]
  expect undo == [change(1, 1, [1]), change(1, 1, [2, 3]), change(1, 1, [4, 5, 6])]
  list.apply(undo)
  expect list.list() == numbers(0, 10)
}

test "an insertion can't be inside a range that's given after it" {
  var list = extended(10)
  expect list.apply([change(5, 5, [1]), change(4, 6, [])]) fails WrongChange { index: 1 }
  expect list.list() == numbers(0, 10)
}

test "a few changes to a long list report the same out of order" {
  var list = extended(1_000_000)
  moved = list.apply([
    change(900_000, 900_001, []),
    change(1000, 1000, [1]),
    change(500_000, 500_000, [2]),
  ])
  expect list.size() == 1_000_001 and list.get(1000) == 1 and list.get(500_001) == 2
  expect moved == Moved { shifted: 19_256, passed: 3128 }
}

fn every_tenth_last_first() -> List<Change<Int>> {
  List.filled_by(100_000, i => change(999_990 - 10 * i, 999_991 - 10 * i, []))
}

test "removing every tenth record gives the same last first or shuffled" {
  var list = extended(1_000_000), changes = every_tenth_last_first(), rng = random.new(17)
  if each(false, true) { rng.shuffle(edit changes) }
  expect list.apply(changes) == Moved { shifted: 147_424, passed: 7_052_576 }
  expect list.list() == numbers(0, 1_000_000).filter(n => n % 10 != 0)
}

test "a long batch is refused at an overlap that's given last" {
  var list = extended(1_000_000)
  changes = every_tenth_last_first() + [change(499_995, 500_001, [])]
  expect list.apply(changes) fails WrongChange { index: 100_000 }
  expect list.list() == numbers(0, 1_000_000)
}

// Shuffles a sorted batch, apart from the insertions at each position, and returns the index that
// each change had.
fn shuffled_indexes(changes: [Change<Int>], seed: u32) -> List<Int> {
  var indexes = numbers(0, changes.size), rng = random.new(seed)
  rng.shuffle(edit indexes)
  for later in 0..indexes.size {
    for earlier in 0..later {
      (a, b) = (changes[indexes[earlier]], changes[indexes[later]])
      if a.start == b.start and a.end == b.end and indexes[earlier] > indexes[later] {
        indexes.swap(earlier, later)
      }
    }
  }

  indexes
}

fn puts_back_at(undo: Change<Int>, position: Int) -> Bool {
  undo.start == position == undo.end and not undo.records.is_empty()
}

// Compares a sorted batch with the same changes in the order of `indexes`.
fn expect_same_in_order(before: RingList<Int>, sorted: [Change<Int>], indexes: [Int]) {
  changes = indexes.map(index => sorted[index])
  var expected = copy before, list = copy before, without_undo = copy before
  applied = expected.apply_with_undo(sorted)
  Applied { undo, moved } = list.apply_with_undo(changes)
  expect moved == applied.moved and without_undo.apply(changes) == moved
  for edited in [list, without_undo] {
    expect edited.ring_size() == expected.ring_size()
    expect edited.slices().list() == expected.slices().list()
  }

  // The insertions at one position are listed as in the sorted undo, and the rest match by index.
  expect undo.size == changes.size
  for at, index in indexes {
    own = applied.undo[index]
    if puts_back_at(own, own.start) {
      expect puts_back_at(undo[at], own.start)
      expect undo.filter(other => puts_back_at(other, own.start))
        == applied.undo.filter(other => puts_back_at(other, own.start))
    } else {
      expect undo[at] == own
    }
  }

  redo = list.apply_with_undo(undo).undo
  expect list.list() == before.list()
  list.apply(redo)
  expect list.list() == expected.list()
}

test "a batch's order changes neither the list nor the report" (sketches: Sketches, seed: u32) {
  before = turned(each(0, 70, 260, 1000))
  sorted = sketched(sketches, before.size(), next: 0)
  expect_same_in_order(before, sorted, shuffled_indexes(sorted, seed))
}

test "nor does it for four changes that touch or nearly do, and their undo still works" {
  var kinds = List<Sketch>()
  for gap in [Length.nothing, :one] {
    for removed in [Length.nothing, :one] {
      for inserted in [Length.nothing, :one] { kinds.push(Sketch { gap, removed, inserted }) }
    }
  }

  before = extended(8)
  for pick in 0..8.pow(4) {
    sorted = sketched(List.filled_by(4, i => kinds[pick / 8.pow(i) % 8]), 8, next: 100)
    for seed in 0..8 {
      expect_same_in_order(before, sorted, shuffled_indexes(sorted, u32(8 * pick + seed)))
    }
  }
}
