const size = 8

// A ring in which each record is its own offset.
fn numbered(head: Size) -> Ring<Int> {
  Ring { slots: List.filled_by(size, slot => (slot - head).floor_mod(size)), head }
}

fn records(ring: Ring<Int>, start: Int, count: Int) -> List<Int> {
  List.filled_by(count, i => ring.at(start + i))
}

fn changed_slots(a: Ring<Int>, b: Ring<Int>) -> Int {
  List.filled_by(size, slot => Int(a.slots[slot] != b.slots[slot])).sum()
}

test "a run stops where the ring wraps around" {
  ring = numbered(5)
  expect ring.run(1, 1) == [1]
  expect ring.run(1, 7) == [1, 2]
  expect ring.run(3, 5) == [3, 4, 5, 6, 7]
}

test "a write wraps around, and leaves the other records alone" {
  var ring = numbered(each(0..size))
  ring.write(2, [20, 30, 40, 50])
  expect records(ring, 0, size) == [0, 1, 20, 30, 40, 50, 6, 7]
}

test "every slide keeps both sides, and copies only the shorter" {
  before = numbered(each(0..size))
  for front in 0..=size {
    for start in front..=size {
      for target in front..=size {
        for count in 0..=size - max(start, target) {
          var ring = copy before
          copied = ring.slide(front, start, count, target - start)
          expect records(ring, 0, front) == records(before, 0, front)
          expect records(ring, target, count) == records(before, start, count)
          expect copied == min(front, count)
          expect changed_slots(ring, before) <= copied
        }
      }
    }
  }
}
