// What a batch that's in order does to a list, and what it reports.
import ringlist { Applied, Change, Moved, RingList }
import ../helpers { change, numbers, plain_result }
import ./lists { extended, relocated, slots, turned }
import ./samples { Sketches, patch, sketched }

test "a batch's positions refer to the list before it, and its insertions keep their order" {
  var list = extended(10)
  list.apply(patch)
  expect list.list() == [0, 100, 101, 102, 103, 3, 4, 5, 6, 7]
}

test "a batch, a change and the list may all be empty" {
  var list = extended(0)
  expect list.apply([]) == Moved {}
  expect list.apply([change(0, 0, [7]), change(0, 0, []), change(0, 0, [8, 9])]) == Moved {}
  expect list.list() == [7, 8, 9]
}

test "a batch only rebuilds for its final size, and then copies just the kept records" {
  var list = extended(1000)
  expect list.ring_size() == 128

  // Last change first, these two take the list down to 10 records, and then up to 5,000.
  expect list.apply([change(0, 0, numbers(0, 3990)), change(10, 1000, [])]).rebuilt == 0
  expect list.apply([change(0, 4000, []), change(4000, 4000, numbers(0, 1000))]).rebuilt == 0
  expect list.ring_size() == 128 and list.list() == numbers(0, 1000)

  expect list.apply([change(3, 995, [-1]), change(1000, 1000, [-2])]) == Moved { rebuilt: 8 * 8 }
  expect list.ring_size() == 16 and list.list() == [0, 1, 2, -1, 995, 996, 997, 998, 999, -2]
}

test "a change overwrites as many records as it can" {
  var list = extended(1_000_000)
  expect list.apply([change(1000, 2000, numbers(-1001, 0))]).bytes() <= 17_952
  expect list.list() == numbers(0, 1000) + numbers(-1001, 0) + numbers(2000, 1_000_000)

  list = extended(1_000_000)
  expect list.apply([change(500, 999_500, numbers(-999_000, 0))]) == Moved {}
  expect list.list() == numbers(0, 500) + numbers(-999_000, 0) + numbers(999_500, 1_000_000)
  expect list.ring_size() == 4096
}

test "moving a row down ten places moves only the rows between" {
  var list = extended(1_000_000)
  expect list.apply([change(1000, 1001, []), change(1011, 1011, [1000])]).bytes() <= 80
  expect list.list() == numbers(0, 1000) + numbers(1001, 1011) + [1000] + numbers(1011, 1_000_000)
}

test "a few changes to a long list move no more than separate calls" {
  var list = extended(1_000_000)
  expect list.ring_size() == 4096
  moved = list.apply([
    change(1000, 1000, [1]),
    change(500_000, 500_000, [2]),
    change(900_000, 900_001, []),
  ])
  expect list.size() == 1_000_001 and list.get(1000) == 1 and list.get(500_001) == 2
  expect moved.bytes() <= 22_384
}

test "removing every tenth record moves no more than one pass" {
  var list = extended(1_000_000)
  moved = list.apply(List.filled_by(100_000, i => change(10 * i, 10 * i + 1, [])))
  expect list.size() == 900_000 and list.list() == numbers(0, 1_000_000).filter(n => n % 10 != 0)
  expect moved.bytes() <= 7_200_000 and moved.rebuilt == 0 and list.ring_size() == 4096
}

fn insertions(length: Size, positions: [Int]) -> List<Change<Int>> {
  positions.map(at => change(at, at, numbers(-length, 0)))
}

test "a few long insertions in ten million records move no more than one pass" {
  (length, positions, record, position) = each<(Int, List<Int>, Int, Int)>(
    (4096, [1000, 2000, 3000, 4000], 4000, 20_384),
    (8192, [1000, 2000], 2000, 18_384),
    (8000, [1000, 1_001_000, 2_001_000], 2_001_000, 2_025_000),
    (1000, List.filled_by(20, i => 1000 * (i + 1)), 20_000, 40_000),
  )

  var list = extended(10_000_000)
  applied = list.apply_with_undo(insertions(length, positions))
  expect list.ring_size() == 16_384 and list.size() == 10_000_000 + length * positions.size
  expect list.get(position) == record and applied.moved.bytes() <= 79_992_000
  expect list.apply(applied.undo).bytes() <= 79_992_000
  expect list.list() == numbers(0, 10_000_000)
}

test "long insertions that add up to a ring pass on nothing through the later rings" {
  (length, positions, moved) = each<(Int, List<Int>, Moved)>(
    (8192, [1000, 2000], Moved { shifted: 8000, passed: 62_080 }),
    (4096, [1000, 2000, 3000, 4000], Moved { shifted: 24_000, passed: 78_080 }),
  )

  var list = extended(10_000_000)
  expect list.ring_size() == 16_384
  expect list.apply(insertions(length, positions)) == moved
}

// The last run moves by a whole ring. At its ends, the pass copies the first ring's first 2,000
// slots and the last ring's 520 vacant ones.
test "a pass reports the vacant slots that it copies, in units of any record size" {
  (record_bytes, moved) = each<(Size, Moved)>(
    (8, Moved { shifted: 8000, passed: 20_160 }),
    (0, Moved {}),
    (1 << 52, Moved { shifted: 1000 << 52, passed: Int.max_value() }),
  )

  var list = extended(1_003_000, record_bytes)
  changes = insertions(2048, [1000, 2000])
  expect list.ring_size() == 4096
  expect list.apply(changes) == moved
  expect list.size() == 1_007_096 and list.list() == plain_result(numbers(0, 1_003_000), changes)
}

// The bytes that separate calls move, last change first, or none if one of them rebuilds the list.
fn bytes_by_hand(list: RingList<Int>, changes: [Change<Int>]) -> Int? {
  var edited = copy list, bytes = 0
  for each_change in reverse changes {
    Change { start, end, records } = each_change
    overwritten = min(end - start, records.size)
    bytes += edited.remove_range(start + overwritten, end).bytes()
    bytes += edited.insert_all(start + overwritten, records[overwritten..]).bytes()
    if edited.ring_size() != list.ring_size() { return none }
  }

  bytes
}

// Compares what a batch made of `before` with a plain list, and its report with both ways of making
// it by hand. No two records may be alike.
fn expect_no_worse_than_by_hand(
  before: RingList<Int>,
  changes: [Change<Int>],
  after: RingList<Int>,
  moved: Moved,
) {
  plain = plain_result(before.list(), changes)
  expect after.list() == plain

  new_records = Set.of(changes.flat_map(each_change => each_change.records))
  var displaced = 0
  for position, record in plain {
    displaced += Int(before.get(position) != record and not new_records.has(record))
  }

  expect moved.shifted + moved.passed <= displaced * 8
  if bytes_by_hand(before, changes) is some(bytes) { expect moved.bytes() <= bytes }
}

type FewBatches = List<Sketches> where it.size <= 4

test "a batch does what a plain list would, and moves no more than by hand" (batches: FewBatches) {
  // These sizes are near the limits of their rings, so that some batches rebuild.
  var list = turned(each(0, 70, 260, 1000))
  for index, sketches in batches {
    changes = sketched(sketches, list.size(), next: index * 30_000)
    before = copy list
    moved = list.apply(changes)
    expect_no_worse_than_by_hand(before, changes, list, moved)
    expect relocated(slots(before), slots(list)) * 8 <= moved.bytes()

    // Rings of r suit from r² / 64 to r² / 4 records, and those of 16 suit any fewer.
    square = before.ring_size() * before.ring_size()
    if list.size() <= square / 4 and (list.size() >= square / 64 or square == 16 * 16) {
      expect list.ring_size() == before.ring_size() and moved.rebuilt == 0
    } else {
      expect list.ring_size() != before.ring_size()
      expect moved.rebuilt <= min(before.size(), list.size()) * 8
    }
  }
}

test "a batch that moves long runs does what a plain list would" (sketches: Sketches, scale: u8) {
  // Only a run of 512 records or more is moved without copying all of it.
  var before = RingList<Int>.new(record_bytes: 8)
  before.extend(numbers(-33_000, 0))
  for at in 0..30_000 by 3000 { before.remove_range(at, at + 70) }  // This turns the rings.
  expect before.ring_size() == 1024

  changes = sketched(sketches, before.size(), next: 0, spread: 1 + scale % 16)
  var list = copy before
  Applied { undo, moved } = list.apply_with_undo(changes)
  expect_no_worse_than_by_hand(before, changes, list, moved)

  list.apply(undo)
  expect list.list() == before.list()
}

// A batch that's made in turn takes as long as separate calls. Any other has to keep up with them,
// and they only pass on what's left over from whole rings, in whichever direction is shorter.
test "a batch copies no more of a run than one call would, but for its ends" (sketches: Sketches) {
  var list = extended(100_000), changes = sketched(sketches, 100_000, next: 100_000)
  ring_size = list.ring_size()
  var most = 0, distance = 0
  for index, each_change in changes {
    distance += each_change.records.size - (each_change.end - each_change.start)
    run = (changes.get(index + 1)?.start else list.size()) - each_change.end
    rest = distance.floor_mod(ring_size)
    most += min(run, run / ring_size * min(rest, ring_size - rest) + 3 * ring_size)
  }

  by_hand = bytes_by_hand(list, changes)
  bytes = list.apply(changes).bytes()
  expect bytes <= most * 8 or by_hand == bytes
}
