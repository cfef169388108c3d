// What a batch that's in order of position does to a plain list.
part of batch

// Whether a change's range is inside the list, isn't reversed, and starts no sooner than the
// previous change ends.
pub spec fn is_in_place<T: Plain>(changes: [Change<T>], index: Int, size: Int) -> Bool {
  require 0 <= index < changes.size

  change = changes[index]
  0 <= change.start <= change.end <= size and (index == 0 or changes[index - 1].end <= change.start)
}

// Whether a batch is in order of position as it stands, and every change is inside the list.
pub spec fn is_sorted_within<T: Plain>(changes: [Change<T>], size: Int) -> Bool {
  size >= 0 and every index in 0..changes.size { is_in_place(changes, index, size) }
}

// A batch keeps a run of records before each change, and one after the last. This is where the run
// with this index starts.
pub spec fn run_start<T: Plain>(changes: [Change<T>], index: Int) -> Int {
  require 0 <= index <= changes.size

  if index == 0 { 0 } else { changes[index - 1].end }
}

pub spec fn run_end<T: Plain>(changes: [Change<T>], index: Int, size: Int) -> Int {
  require 0 <= index <= changes.size

  if index == changes.size { size } else { changes[index].start }
}

// How much longer the first `count` changes make the list, which is how far the next run moves.
pub spec fn growth_of<T: Plain>(changes: [Change<T>], count: Int) -> Int {
  require 0 <= count <= changes.size
  decreases count

  if count == 0 { return 0 }
  change = changes[count - 1]
  growth_of(changes, count - 1) + change.records.size - (change.end - change.start)
}

// What a plain list holds after a batch: its first run, and then each change's records and the run
// that follows them.
pub spec fn patched<T: Plain>(items: [T], changes: [Change<T>]) -> [T] {
  require is_sorted_within(changes, items.size)
  claim result.size == items.size + growth_of(changes, changes.size)

  items[..run_end(changes, 0, items.size)] + patched_from(items, changes, 0)
}

// The part of that which begins with the records of the change at `index`.
pub spec fn patched_from<T: Plain>(items: [T], changes: [Change<T>], index: Int) -> [T] {
  require is_sorted_within(changes, items.size), 0 <= index <= changes.size
  claim run_end(changes, index, items.size) + growth_of(changes, index) + result.size
    == items.size + growth_of(changes, changes.size)
  decreases changes.size - index

  if index == changes.size { return [] }
  change = changes[index]
  change.records
    + items[change.end..run_end(changes, index + 1, items.size)]
    + patched_from(items, changes, index + 1)
}

// How many records there are in the runs up to `index` that move toward the back, if `direction` is
// 1, or toward the front, if it's -1.
pub spec fn displaced_toward<T: Plain>(
  changes: [Change<T>],
  index: Int,
  size: Int,
  direction: Int,
) -> Int {
  require is_sorted_within(changes, size), 0 <= index <= changes.size
  claim 0 <= result <= run_end(changes, index, size)
  decreases index

  if index == 0 { return 0 }
  run_size = run_end(changes, index, size) - run_start(changes, index)
  is_going = growth_of(changes, index).sign() == direction
  displaced_toward(changes, index - 1, size, direction) + if is_going { run_size } else { 0 }
}

// How many kept records change their positions, which is what one pass over a plain list moves.
pub spec fn displaced_count<T: Plain>(changes: [Change<T>], size: Int) -> Int {
  require is_sorted_within(changes, size)

  displaced_toward(changes, changes.size, size, -1)
    + displaced_toward(changes, changes.size, size, 1)
}
