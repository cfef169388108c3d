// A batch is a sequence of changes, whose positions all refer to the list as it was before them.
// This module has what's true of a batch that's in order of position, whatever the list is stored
// in.
part proofs/batch

// Replaces the records from `start` up to but not including `end`.
pub data Change<T: Plain> { start: Int, end: Int, records: List<T> = [] }

// Why a batch was refused. `index` is its first wrong change, counting from 0.
pub data WrongChange { index: Size }

pub WrongChange is Shown {
  fn text(self) -> LogLine {
    "change {@index} of the batch is outside the list, is reversed or overlaps another"
  }
}

// Whether a change's range is inside the list, isn't reversed, and starts no sooner than the
// previous change ends.
pub spec fn is_in_place<T: Plain>(changes: [Change<T>], index: Int, size: Int) -> Bool {
  require 0 <= index < changes.size

  change = changes[index]
  0 <= change.start <= change.end <= size and (index == 0 or changes[index - 1].end <= change.start)
}

pub spec fn fits<T: Plain>(changes: [Change<T>], size: Int) -> Bool {
  size >= 0 and every index in 0..changes.size { is_in_place(changes, index, size) }
}

// A batch keeps a run of records before each change, and one after the last. This is where the run
// with this index starts.
pub spec fn run_start<T: Plain>(changes: [Change<T>], index: Int) -> Int {
  require 0 <= index <= changes.size

  if index == 0 { 0 } else { changes[index - 1].end }
}

pub spec fn run_end<T: Plain>(changes: [Change<T>], index: Int, size: Int) -> Int {
  require 0 <= index <= changes.size

  if index == changes.size { size } else { changes[index].start }
}

// How much longer the first `count` changes make the list, which is how far the next run moves.
pub spec fn growth_of<T: Plain>(changes: [Change<T>], count: Int) -> Int {
  require 0 <= count <= changes.size
  decreases count

  if count == 0 { return 0 }
  change = changes[count - 1]
  growth_of(changes, count - 1) + change.records.size - (change.end - change.start)
}

// What a plain list holds after a batch: its first run, and then each change's records and the run
// that follows them.
pub spec fn patched<T: Plain>(items: [T], changes: [Change<T>]) -> [T] {
  require fits(changes, items.size)
  claim result.size == items.size + growth_of(changes, changes.size)

  items[..run_end(changes, 0, items.size)] + patched_from(items, changes, 0)
}

// The part of that which begins with the records of the change at `index`.
pub spec fn patched_from<T: Plain>(items: [T], changes: [Change<T>], index: Int) -> [T] {
  require fits(changes, items.size), 0 <= index <= changes.size
  claim run_end(changes, index, items.size) + growth_of(changes, index) + result.size
    == items.size + growth_of(changes, changes.size)
  decreases changes.size - index

  if index == changes.size { return [] }
  change = changes[index]
  change.records
    + items[change.end..run_end(changes, index + 1, items.size)]
    + patched_from(items, changes, index + 1)
}

// How many records there are in the runs up to `index` that move toward the back, if `direction` is
// 1, or toward the front, if it's -1.
pub spec fn going<T: Plain>(changes: [Change<T>], index: Int, size: Int, direction: Int) -> Int {
  require fits(changes, size), 0 <= index <= changes.size
  claim 0 <= result <= run_end(changes, index, size)
  decreases index

  if index == 0 { return 0 }
  run_size = run_end(changes, index, size) - run_start(changes, index)
  is_going = growth_of(changes, index).sign() == direction
  going(changes, index - 1, size, direction) + if is_going { run_size } else { 0 }
}

// What one pass over a plain list moves, which is each kept record whose position changes.
pub spec fn copies_in_one_pass<T: Plain>(changes: [Change<T>], size: Int) -> Int {
  require fits(changes, size)

  going(changes, changes.size, size, -1) + going(changes, changes.size, size, 1)
}

// Whether `undo` has a change for each of the batch's, with its positions in the new list and the
// records that it removed.
pub spec fn is_undo<T: Plain>(undo: [Change<T>], items: [T], changes: [Change<T>]) -> Bool {
  require fits(changes, items.size)

  undo.size == changes.size
    and every index in 0..changes.size { undoes_change(undo[index], items, changes, index) }
}

pub spec fn undoes_change<T: Plain>(
  undo: Change<T>,
  items: [T],
  changes: [Change<T>],
  index: Int,
) -> Bool {
  require fits(changes, items.size), 0 <= index < changes.size

  change = changes[index]
  undo.start == change.start + growth_of(changes, index)
    and undo.end == undo.start + change.records.size
    and identical(undo.records, items[change.start..change.end])
}

// How much longer a change makes the list, which is negative if it makes it shorter.
internal fn Change.growth(self) -> Int { @records.size - (@end - @start) }

internal fn Change.is_empty(self) -> Bool { @start == @end and @records.is_empty() }

// A batch whose changes can be read in order of position. It's a trait so that the code for a batch
// that came in order is built by itself, and pays nothing for those that didn't.
pub trait Sorted<T: Plain> {
  spec changes(self) -> [Change<T>]

  size(self) -> Size
    claim result == @changes().size

  at(self, index: Int) -> read Change<T>
    require 0 <= index < @size()
    claim identical(result, @changes()[index])
}

// A batch that came in order.
pub data AsGiven<T: Plain> { given: [Change<T>] }

pub AsGiven<T: Plain> is Sorted<T> {
  spec fn changes(self) -> [Change<T>] { @given }
  fn size(self) -> Size { @given.size }
  fn at(self, index: Int) -> read Change<T> { @given[index] }
}

// Whether a batch can be made as it stands. The positions may be any Ints, so they're only
// compared.
pub fn is_in_order<T: Plain>(changes: [Change<T>], size: Size) -> Bool {
  claim result == fits(changes, size)

  var previous_end = 0
  for change in changes {
    if not (previous_end <= change.start <= change.end <= size) { return false }
    previous_end = change.end
  }

  true
}

// How long a list of `size` records is after the batch.
pub fn Sorted.size_after(self, size: Size) -> Size {
  spec changes = @changes()
  proved require fits(changes, size)
  claim result == size + growth_of(changes, changes.size) and result <= Size.max_items()
  claim before list_is_too_long() { size + growth_of(changes, changes.size) > Size.max_items() }

  var total = i128(size)
  for index in 0..@size() {
    invariant total == size + growth_of(changes, index)

    total += @at(index).growth()
  }

  proof run_stays_inside(changes, changes.size, size)
  if total > Size.max_items() { list_is_too_long() }
  Size(total)
}

pub fn list_is_too_long() -> never { panic("a list can't hold more than 2^48 records") }

// Where the run of kept records before a change ends. The last run has no change after it.
pub fn Sorted.kept_end(self, index: Size, size: Size) -> Int {
  claim if index <= @size() { result == run_end(@changes(), index, size) }

  if index < @size() { @at(index).start } else { size }
}

// How many kept records change their positions, which is what one pass over a plain list moves.
internal fn Sorted.displaced(self, size: Size) -> Size {
  spec changes = @changes()
  proved require fits(changes, size) and size + growth_of(changes, changes.size) <= Size.max_items()
  claim never panics
  claim result == copies_in_one_pass(changes, size) and result <= size

  var count = 0, distance = 0
  for index in 0..@size() {
    invariant distance == growth_of(changes, index)
    invariant 0 <= count <= run_end(changes, index, size)

    // The claim counts the two directions apart, since a pass takes them in different orders.
    invariant count == going(changes, index, size, -1) + going(changes, index, size, 1)

    proof run_stays_inside(changes, index + 1, size)
    proof run_fits_at_the_end(changes, index + 1, size)
    change = @at(index)
    distance += change.growth()
    if distance != 0 { count += @kept_end(index + 1, size) - change.end }
  }

  count
}

// Returns the first of the batch's new records, if it has any.
internal fn Sorted.first_record(self) -> T? {
  spec changes = @changes()
  proved require every change in changes { change.start <= change.end }
  claim if result is none { growth_of(changes, changes.size) <= 0 }

  for index in 0..@size() {
    if @at(index).records.first() is some(record) { return record }
  }

  none
}
