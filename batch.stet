// A batch is a sequence of changes, whose positions all refer to the list as it was before them.
// This module has what's true of a batch whatever the list is stored in.

// Replaces the records from `start` up to but not including `end`.
pub data Change<T: Plain> { start: Int, end: Int, records: List<T> = [] }

// Why a batch was refused. `index` is its first wrong change, counting from 0.
pub data WrongChange { index: Size }

pub WrongChange is Shown {
  fn text(self) -> LogLine {
    "change {@index} of the batch is outside the list, reversed or out of order"
  }
}

// How much longer a change makes the list, which is negative if it makes it shorter.
internal fn Change.growth(self) -> Int { @records.size - (@end - @start) }

// Refuses a batch that doesn't fit a list of `size` records. The positions may be any Ints, so
// they're only compared.
pub fn check<T: Plain>(changes: [Change<T>], size: Size) fails WrongChange {
  var previous_end = 0
  for index, change in changes {
    if not (previous_end <= change.start <= change.end <= size) { fail WrongChange { index } }
    previous_end = change.end
  }
}

// The size of a list after a batch that fits it.
internal fn size_after<T: Plain>(changes: [Change<T>], size: Size) -> Size {
  var total = i128(size)
  for change in changes { total += change.growth() }
  if total > Size.max_items() { list_is_too_long() }
  Size(total)
}

pub fn list_is_too_long() -> never { panic("a list can't hold more than 2^48 records") }

// Where the run of kept records before a change ends. The last run has no change after it.
pub fn kept_end<T: Plain>(changes: [Change<T>], index: Size, size: Size) -> Int {
  if index < changes.size { changes[index].start } else { size }
}

// How many kept records change their positions, which is what one pass over a plain list moves.
internal fn displaced<T: Plain>(changes: [Change<T>], size: Size) -> Size {
  var count = 0, distance = 0
  for index, change in changes {
    distance += change.growth()
    if distance != 0 { count += kept_end(changes, index + 1, size) - change.end }
  }

  count
}

pub fn first_record<T: Plain>(changes: [Change<T>]) -> T? {
  for change in changes {
    if change.records.first() is some(record) { return record }
  }

  none
}
