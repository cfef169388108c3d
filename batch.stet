// A batch is a sequence of changes, whose positions all refer to the list as it was before them.
// This module has what's true of a batch that's in order of position, whatever the list is stored
// in.
part specs/batch, proofs/batch

// Replaces the records from `start` up to but not including `end`.
pub data Change<T: Plain> { start: Int, end: Int, records: List<T> = [] }

// Why a batch was refused. `index` is its first wrong change, counting from 0.
pub data WrongChange { index: Size }

pub WrongChange is Shown {
  fn text(self) -> LogLine {
    "change {@index} of the batch is outside the list, is reversed or overlaps another"
  }
}

// How much longer a change makes the list, which is negative if it makes it shorter.
internal fn Change.growth(self) -> Int { @records.size - (@end - @start) }

internal fn Change.is_empty(self) -> Bool { @start == @end and @records.is_empty() }

// A batch whose changes can be read in order of position. It's a trait so that the code for a batch
// that came in order is built by itself, and pays nothing for those that didn't.
pub trait Sorted<T: Plain> {
  spec changes(self) -> [Change<T>]

  size(self) -> Size
    claim result == @changes().size

  at(self, index: Int) -> read Change<T>
    require 0 <= index < @size()
    claim identical(result, @changes()[index])
}

// A batch that came in order.
pub data AsGiven<T: Plain> { given: [Change<T>] }

pub AsGiven<T: Plain> is Sorted<T> {
  spec fn changes(self) -> [Change<T>] { @given }
  fn size(self) -> Size { @given.size }
  fn at(self, index: Int) -> read Change<T> { @given[index] }
}

// Whether a batch can be made as it stands. The positions may be any Ints, so they're only
// compared.
pub fn can_skip_sorting<T: Plain>(changes: [Change<T>], size: Size) -> Bool {
  claim result == is_sorted_within(changes, size)

  var previous_end = 0
  for change in changes {
    if not (previous_end <= change.start <= change.end <= size) { return false }
    previous_end = change.end
  }

  true
}

// How long a list of `size` records is after the batch.
pub fn Sorted.size_after(self, size: Size) -> Size {
  spec changes = @changes()
  proved require is_sorted_within(changes, size)
  claim result == size + growth_of(changes, changes.size) and result <= Size.max_items()
  claim before list_is_too_long() { size + growth_of(changes, changes.size) > Size.max_items() }

  var total = i128(size)
  for index in 0..@size() {
    invariant total == size + growth_of(changes, index)

    total += @at(index).growth()
  }

  proof run_stays_inside(changes, changes.size, size)
  if total > Size.max_items() { list_is_too_long() }
  Size(total)
}

pub fn list_is_too_long() -> never { panic("a list can't hold more than 2^48 records") }

// Where the run of kept records before a change ends. The last run has no change after it.
pub fn Sorted.kept_end(self, index: Size, size: Size) -> Int {
  claim if index <= @size() { result == run_end(@changes(), index, size) }

  if index < @size() { @at(index).start } else { size }
}

// How many kept records change their positions, which is what one pass over a plain list moves.
internal fn Sorted.displaced(self, size: Size) -> Size {
  spec changes = @changes()
  proved require is_sorted_within(changes, size)
    and size + growth_of(changes, changes.size) <= Size.max_items()
  claim never panics
  claim result == displaced_count(changes, size) and result <= size

  var count = 0, distance = 0
  for index in 0..@size() {
    invariant distance == growth_of(changes, index)
    invariant 0 <= count <= run_end(changes, index, size)

    // The claim counts the two directions apart, since a pass takes them in different orders.
    invariant count
      == displaced_toward(changes, index, size, -1) + displaced_toward(changes, index, size, 1)

    proof run_stays_inside(changes, index + 1, size)
    proof run_fits_at_the_end(changes, index + 1, size)
    change = @at(index)
    distance += change.growth()
    if distance != 0 { count += @kept_end(index + 1, size) - change.end }
  }

  count
}

// Returns the first of the batch's new records, if it has any.
internal fn Sorted.first_record(self) -> T? {
  spec changes = @changes()
  proved require every change in changes { change.start <= change.end }
  claim if result is none { growth_of(changes, changes.size) <= 0 }

  for index in 0..@size() {
    if @at(index).records.first() is some(record) { return record }
  }

  none
}
