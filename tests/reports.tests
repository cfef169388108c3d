// What an edit reports, and when it rebuilds the list.
import ringlist { Moved, Removed, RingList }
import ../helpers { numbers }
import ./lists { extended, pushed }

test "an edit reports its bytes" {
  var list = pushed(40)
  expect list.ring_size() == 16
  expect list.insert(3, -1) == Moved { shifted: 3 * 8, passed: 2 * 8 }
  expect list.remove(30).moved == Moved { shifted: 1 * 8, passed: 1 * 8 }
  expect list.insert(3, -1).bytes() == 40
  expect list.push(-1).bytes() == 0
}

test "an edit at the front of a long list passes one record through each later ring" {
  var list = extended(1_000_000)
  expect list.ring_size() == 4096
  expect list.insert(0, -1) == Moved { passed: 1952 }
  expect list.remove(0) == Removed { record: -1, moved: Moved { passed: 1952 } }
  expect list.remove(999_999) == Removed { record: 999_999, moved: Moved {} }
}

test "the side of a split ring that goes to a new ring is reported as shifted" {
  var list = extended(1_000_000)
  expect list.insert_all(3000, numbers(-4096, 0)) == Moved { shifted: 8768 }
}

// The size steers how records are passed on, so a wrong one takes the paths of a far longer list.
test "a wrong record size changes only the units of the reports" {
  record_bytes = each(0, 1 << 10, 1 << 15, 1 << 30)
  var list = RingList<Int>.new(record_bytes), right = pushed(15_000)
  for n in 0..15_000 { list.push(n) }
  for count in [2, 63, 64, 128, 200, 700] {
    records = numbers(-count, 0)
    expect list.insert_all(5, records).bytes() * 8
      == right.insert_all(5, records).bytes() * record_bytes
    expect list.remove_range(300, 300 + count).bytes() * 8
      == right.remove_range(300, 300 + count).bytes() * record_bytes
    expect list.slices().list() == right.slices().list()
  }
}

test "a record size that's far too large stops the reports at the largest Int" {
  var list = extended(1000, record_bytes: 1 << 56)
  moved = list.insert_all(5, numbers(-40, 0))
  expect moved == Moved { shifted: 5 << 56, passed: Int.max_value() }
  expect moved.bytes() == Int.max_value()
  expect list.list() == numbers(0, 5) + numbers(-40, 0) + numbers(5, 1000)
}

test "the rings grow and shrink with the list, and a rebuild is reported" {
  var list = pushed(64)
  expect list.ring_size() == 16
  expect list.push(64) == Moved { rebuilt: 64 * 8 }
  expect list.ring_size() == 32
  expect list.extend(numbers(65, 5000)) == Moved { rebuilt: 65 * 8 }
  expect list.ring_size() == 256 and list.list() == numbers(0, 5000)
  expect list.remove_range(10, 5000) == Moved { rebuilt: 10 * 8 }
  expect list.ring_size() == 16 and list.list() == numbers(0, 10)
}

// Counts the rebuilds as one record is inserted and removed in turn.
fn rebuilds_when_alternating(list: RingList<Int>, inserts_first: Bool) -> Int {
  var edited = copy list, rebuilds = 0
  for step in 0..6 {
    is_insertion = (step % 2 == 0) == inserts_first
    moved = if is_insertion { edited.insert(0, -1) } else { edited.remove(0).moved }
    rebuilds += Int(moved.rebuilt > 0)
  }

  rebuilds
}

test "alternating an insertion and a removal rebuilds at most once, at any size" {
  inserts_first = each(true, false)
  var list = pushed(1), total = 0
  for step in 0..2200 {
    rebuilds = rebuilds_when_alternating(list, inserts_first)
    expect rebuilds <= 1
    total += rebuilds
    if step < 1100 { list.push(step) } else { list.remove(0) }
  }

  // Inserting first meets three limits as the list grows, and removing first three as it shrinks.
  expect total == 3
}

test "alternating a range only rebuilds again if that copies fewer records than the range has" {
  size = each(1, 15, 16, 63, 64, 65, 256, 1000)
  count = each(1, size, size + 1, 4 * size)
  var list = pushed(size), has_rebuilt = false
  for _ in 0..3 {
    inserted = list.insert_all(size / 2, numbers(0, count))
    removed = list.remove_range(size / 2, size / 2 + count)
    for moved in [inserted, removed] {
      if has_rebuilt { expect moved.rebuilt < count * 8 }
      has_rebuilt = has_rebuilt or moved.rebuilt > 0
    }
  }
}
