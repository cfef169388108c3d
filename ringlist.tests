fn numbers(start: Int, end: Int) -> List<Int> { List.filled_by(end - start, i => start + i) }

fn numbered(size: Size) -> RingList<Int> {
  var list = RingList<Int>.new(record_bytes: 8)
  for n in 0..size { list.push(n) }
  list
}

data Point { x: F32, y: F32, is_visible: Bool }

test "a list holds its user's records, which can be changed in place" {
  var points = RingList<Point>.new(record_bytes: 12)
  expect points.is_empty() and points.get(0) is none
  points.push(Point { x: 1.0, y: 2.0, is_visible: true })
  points.insert(0, Point { x: 3.0, y: 4.0, is_visible: true })
  if edit points.get(1) is some(point) { point.is_visible = false }
  expect points.remove(1).record == Point { x: 1.0, y: 2.0, is_visible: false }
  expect points.size() == 1 and not points.is_empty()
}

test "an edit reports its bytes" {
  var list = numbered(40)
  expect list.ring_size() == 16
  expect list.insert(3, -1) == Moved { shifted: 3 * 8, passed: 2 * 8 }
  expect list.remove(30).moved == Moved { shifted: 1 * 8, passed: 1 * 8 }
  expect list.insert(3, -1).bytes() == 40
  expect list.push(-1).bytes() == 0
}

test "a range comes as slices" {
  list = numbered(40)
  expect list.slices_in(14, 18).map(slice => slice.list()) == [[14, 15], [16, 17]]
  expect list.slices_in(40, 40).count() == 0 and numbered(0).slices().count() == 0
  expect list.list() == numbers(0, 40)
}

test "a range is inserted in order" {
  var list = numbered(3)
  list.insert_all(1, [7, 8])
  list.insert_all(2, list.list())
  list.extend([9])
  expect list.insert_all(1, []) == Moved {}
  expect list.list() == [0, 7, 0, 7, 8, 1, 2, 8, 1, 2, 9]
}

test "a removed range leaves the records on both sides" {
  var list = numbered(40)
  expect list.remove_range(5, 5) == Moved {}
  list.remove_range(2, 37)
  expect list.list() == [0, 1, 37, 38, 39]
  expect list.remove_range(0, 5) == Moved {}
  expect list.is_empty()
}
