// What a list holds after its edits, and how it's read.
import ringlist { Moved, RingList }
import sim
import tasks
import ../helpers { numbers }
import ./lists { extended, pushed, relocated, slots, turned }

data Point { x: F32, y: F32, is_visible: Bool }

test "a list holds its user's records, which can be changed in place" {
  var points = RingList<Point>.new(record_bytes: 12)
  expect points.is_empty() and points.get(0) is none
  points.push(Point { x: 1.0, y: 2.0, is_visible: true })
  points.insert(0, Point { x: 3.0, y: 4.0, is_visible: true })
  if edit points.get(1) is some(point) { point.is_visible = false }
  expect points.remove(1).record == Point { x: 1.0, y: 2.0, is_visible: false }
  expect points.size() == 1 and not points.is_empty()
}

test "a range comes as slices" {
  list = pushed(40)
  expect list.slices_in(14, 18).map(slice => slice.list()) == [[14, 15], [16, 17]]
  expect list.slices_in(40, 40).count() == 0 and pushed(0).slices().count() == 0
  expect list.list() == numbers(0, 40)
}

test "a ring that an insertion turns comes as two slices" {
  var list = pushed(40)
  list.insert(3, 100)
  expect list.slices().map(slice => slice.list())
    == [[0], [1, 2, 100] + numbers(3, 15), [15], numbers(16, 31), [31], numbers(32, 40)]
}

test "a range is inserted in order" {
  var list = pushed(3)
  list.insert_all(1, [7, 8])
  list.insert_all(2, list.list())
  list.extend([9])
  expect list.insert_all(1, []) == Moved {}
  expect list.list() == [0, 7, 0, 7, 8, 1, 2, 8, 1, 2, 9]
}

test "a removed range leaves the records on both sides" {
  var list = pushed(40)
  expect list.remove_range(5, 5) == Moved {}
  list.remove_range(2, 37)
  expect list.list() == [0, 1, 37, 38, 39]
  expect list.remove_range(0, 5) == Moved {}
  expect list.is_empty()
}

fn expect_panic(call: concurrent fn(edit RingList<Int>)) {
  sim.allow_panics(1)
  expect tasks.isolated(() => {
    var list = extended(10)
    call(edit list)
  }) fails tasks.StopReport { reason: :panic, .. }
}

test "a position outside the list panics, and so does a range that ends before it starts" {
  expect_panic((edit list) => { list.insert(11, 100) })
  expect_panic((edit list) => { list.insert(-1, 100) })
  expect_panic((edit list) => { list.insert_all(11, []) })
  expect_panic((edit list) => { list.remove(10) })
  expect_panic((edit list) => { list.remove_range(5, 4) })
  expect_panic((edit list) => { _ = list.slices_in(3, 11) })
}

// A u16 picks a position or a length, and is cut down to fit the list.
type Step =
  | push
  | insert(u16)
  | remove(u16)
  | overwrite(u16)
  | insert_few(u16, u8)
  | insert_many(u16, u16)
  | remove_few(u16, u8)
  | remove_many(u16, u16)
  | read_range(u16, u16)

// Takes the same step in both lists, and returns its report. Each new record is `next` or above, so
// no two are alike.
fn take_step(
  edit list: RingList<Int>,
  edit plain: List<Int>,
  step: Step,
  next: Int,
) -> ignorable Moved {
  match step {
    :push => {
      plain.push(next)
      list.push(next)
    }
    :insert(pick) => {
      at = pick % (plain.size + 1)
      plain.insert(at, next)
      list.insert(at, next)
    }
    :remove(pick) => {
      if plain.is_empty() { return Moved {} }
      at = pick % plain.size
      removed = list.remove(at)
      expect removed.record == plain.remove(at)
      removed.moved
    }
    :overwrite(at) => {
      if edit list.get(at) is some(record) { record = next }
      if at < plain.size { plain[at] = next }
      Moved {}
    }
    :insert_few(pick, count) =>
      insert_range(edit list, edit plain, pick, numbers(next, next + count))
    :insert_many(pick, count) =>
      insert_range(edit list, edit plain, pick, numbers(next, next + count % 2000))
    :remove_few(pick, count) => remove_range(edit list, edit plain, pick, count)
    :remove_many(pick, count) => remove_range(edit list, edit plain, pick, count)
    :read_range(pick, count) => {
      start = pick % (plain.size + 1)
      end = min(start + count, plain.size)
      expect list.slices_in(start, end).map(slice => slice.list()).flatten() == plain[start..end]
      Moved {}
    }
  }
}

fn insert_range(
  edit list: RingList<Int>,
  edit plain: List<Int>,
  pick: Int,
  records: List<Int>,
) -> Moved {
  at = pick % (plain.size + 1)
  plain.replace_range(at, at, records)
  list.insert_all(at, records)
}

fn remove_range(edit list: RingList<Int>, edit plain: List<Int>, pick: Int, count: Int) -> Moved {
  start = pick % (plain.size + 1)
  end = min(start + count, plain.size)
  plain.remove_range(start, end)
  list.remove_range(start, end)
}

test "after any edits, the list holds what a plain list does" (steps: List<Step>) {
  var list = RingList<Int>.new(record_bytes: 8), plain = List<Int>()
  for index, step in steps {
    take_step(edit list, edit plain, step, index * 2000)
    expect list.size() == plain.size and list.list() == plain
  }

  for position, record in plain { expect list.get(position) == record }
}

type FewSteps = List<Step> where it.size <= 24

test "no edit moves more records than it reports" (steps: FewSteps) {
  var list = turned(500), plain = list.list(), before = slots(list)
  for index, step in steps {
    moved = take_step(edit list, edit plain, step, index * 2000)
    after = slots(list)
    expect relocated(before, after) * 8 <= moved.bytes()
    before = after
  }
}
