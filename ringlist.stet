// A list of fixed-size records with constant-time indexing and cheap edits in the middle, also
// known as a tiered vector.
//
// The records are stored in rings of equal size. An insertion shifts the shorter side of one ring,
// and passes a single record through each later ring. The ring size follows the square root of the
// list's size.

pub module

part batch_calls, specs/ringlist

import ./batch { AsGiven, Sorted, is_sorted_within, growth_of, is_undo, patched, undoes_change }
import ./chain {
  Chain, Copies, batch_copies, batch_limit, range_copies, is_passed_on, is_shorter_side, max_size,
  most_passed, moved_only_those, single_copies,
}
import ./ordering {
  Reordered, by_position, is_first_wrong, has_no_wrong_change, matches_by_index, restores,
}
import ./sizing
import ./tuning { Tuning }

pub type RingList<T: Plain> { chain: Chain<T>, pub readonly record_bytes: Size }
  claim @chain.size <= max_size
  claim every method except [get] { @record_bytes == old @record_bytes }

// The bytes of the slots that one edit or batch copied within or between the list's rings. Writing
// new records doesn't count. A batch may turn a ring and copy the rest of that ring instead of the
// records that move. Each slot then counts, even if it's vacant or its record keeps its position.
pub data Moved {
  // Copied within a ring. Where an edit adds or drops whole rings, this also counts the shorter
  // side of the ring that it splits or joins, though that goes to another ring.
  shifted: Int = 0,

  // Any other copies from one ring to another of the same size.
  passed: Int = 0,

  // Copied to rings of a new size.
  rebuilt: Int = 0,
}

pub fn Moved.bytes(self) -> Int { @shifted.saturating_add(@passed).saturating_add(@rebuilt) }

pub data Removed<T: Plain> { record: T, moved: Moved }

// One part of a batch. Its `records` replace those from `start` up to but not including `end`.
pub type Change<T: Plain> = batch.Change<T>

// The failure of a batch that's refused. Its `index` is the first wrong change, counting from 0.
pub type WrongChange = batch.WrongChange

// `undo` is the batch that takes the list back to what it was.
pub data Applied<T: Plain> { undo: List<Change<T>>, moved: Moved }

// An iterator whose items are slices of a list's own memory.
pub type Slices<T: Plain> = chain.Slices<T>

// `record_bytes` is the size of a T. It's used to report what each edit moved, and to plan long
// copies. A wrong one can't change what the list holds.
pub fn RingList.new(record_bytes: Size) -> RingList<T> {
  claim result.items().size == 0 and result.record_bytes == record_bytes

  RingList { chain: Chain.new(sizing.min_bits, Tuning.new(record_bytes)), record_bytes }
}

pub fn RingList.size(self) -> Size { @chain.size }

pub fn RingList.is_empty(self) -> Bool { @size() == 0 }

// How many records a ring holds at present.
pub fn RingList.ring_size(self) -> Size { @chain.ring_size() }

// Returns the record itself and not a copy, so "if edit list.get(i) is some(record)" can change it.
pub fn RingList.get(self, position: Int) -> edit T? { @chain.get(position) }

// Iterates over all the records in order, as slices, without copying them. No slice is empty.
pub fn RingList.slices(self) -> Slices<T> {
  claim identical(result.unread(), @items())

  @chain.slices(0, @size())
}

// Like `slices`, for the records from `start` up to but not including `end`.
pub fn RingList.slices_in(self, start: Int, end: Int) -> Slices<T> {
  require 0 <= start <= end <= @size()
  claim identical(result.unread(), @items()[start..end])

  @chain.slices(start, end)
}

// Copies the records to a plain list.
pub fn RingList.list(self) -> List<T> {
  claim never panics
  claim terminates
  claim identical(result, @items())

  @list_in(0, @size())
}

// Inserts a record, so that its position is `at`.
pub fn RingList.insert(edit self, at: Int, record: T) -> ignorable Moved {
  require 0 <= at <= @size(), @size() < max_size
  claim never panics
  claim terminates
  claim identical(@items(), (old self).items()[..at] + [record] + (old self).items()[at..])
  claim @size() == (old self).size() + 1
  claim @was_fitted(old self, result)
  claim is_single_edit(old self, self, at, result)

  rebuilt = @fit_rings(@size() + 1)
  copies = @chain.insert(at, record)
  @report(copies, rebuilt)
}

pub inline fn RingList.push(edit self, record: T) -> ignorable Moved {
  require @size() < max_size
  claim never panics
  claim terminates
  claim identical(@items(), (old self).items() + [record])
  claim @size() == (old self).size() + 1
  claim @was_fitted(old self, result)
  claim is_single_edit(old self, self, (old self).size(), result)

  rebuilt = @fit_rings(@size() + 1)
  @chain.push(record)
  @report(Copies {}, rebuilt)
}

// Inserts records in order, so that the first one's position is `at`.
pub fn RingList.insert_all(edit self, at: Int, records: [T]) -> ignorable Moved {
  require 0 <= at <= @size(), @size() + records.size <= max_size
  claim never panics
  claim terminates
  claim identical(@items(), (old self).items()[..at] + records + (old self).items()[at..])
  claim @size() == (old self).size() + records.size
  claim @was_fitted(old self, result)
  claim is_range_edit(old self, self, at, result)

  rebuilt = @fit_rings(@size() + records.size)
  copies = @chain.insert_all(at, records)
  @report(copies, rebuilt)
}

pub fn RingList.extend(edit self, records: [T]) -> ignorable Moved {
  require @size() + records.size <= max_size
  claim never panics
  claim terminates
  claim identical(@items(), (old self).items() + records)
  claim @was_fitted(old self, result)
  claim result.shifted == 0 and result.passed == 0

  @insert_all(@size(), records)
}

pub fn RingList.remove(edit self, at: Int) -> ignorable Removed<T> {
  require 0 <= at < @size()
  claim never panics
  claim terminates
  claim identical(@items(), (old self).items()[..at] + (old self).items()[at + 1..])
  claim identical(result.record, (old self).items()[at])
  claim @size() == (old self).size() - 1
  claim @was_fitted(old self, result.moved)
  claim is_single_edit(self, old self, at, result.moved)

  (record, copies) = @chain.remove(at)
  rebuilt = @fit_rings(@size())
  Removed { record, moved: @report(copies, rebuilt) }
}

// Removes the records from `start` up to but not including `end`.
pub fn RingList.remove_range(edit self, start: Int, end: Int) -> ignorable Moved {
  require 0 <= start <= end <= @size()
  claim never panics
  claim terminates
  claim identical(@items(), (old self).items()[..start] + (old self).items()[end..])
  claim @size() == (old self).size() - (end - start)
  claim @was_fitted(old self, result)
  claim is_range_edit(self, old self, start, result)

  copies = @chain.remove_range(start, end)
  rebuilt = @fit_rings(@size())
  @report(copies, rebuilt)
}

// Makes a batch of changes, in any order, whose positions all refer to the list as it is now.
// Insertions at one position go in in the order given. A change is wrong if its range is outside
// the list, ends before it starts, or overlaps that of one given before it. The call then fails,
// and changes nothing.
pub fn RingList.apply(edit self, changes: [Change<T>]) -> ignorable Moved fails WrongChange {
  spec before = (old self).items()
  claim never panics except [batch.list_is_too_long]
  claim terminates
  claim fails == not has_no_wrong_change(changes, before.size)
  claim if fails wrong { is_first_wrong(changes, wrong.index, before.size) }
  claim if fails { identical(self, old self) }
  claim if succeeds { identical(@items(), patched(before, by_position(changes))) }
  claim if succeeds { is_batch_edit(old self, self, by_position(changes), result) }

  @check_and_apply(changes, wants_undo: false).moved
}

// Like `apply`, and also returns the batch that undoes this one. That has a change for each of
// these, at the same index, with its positions in the new list and the records that it removed. But
// where touching removals are undone at one position, the records are listed in the list's order,
// so that they go back as they were.
pub fn RingList.apply_with_undo(edit self, changes: [Change<T>]) -> Applied<T> fails WrongChange {
  spec before = (old self).items()
  claim never panics except [batch.list_is_too_long]
  claim terminates
  claim fails == not has_no_wrong_change(changes, before.size)
  claim if fails wrong { is_first_wrong(changes, wrong.index, before.size) }
  claim if fails { identical(self, old self) }
  claim if succeeds { identical(@items(), patched(before, by_position(changes))) }
  claim if succeeds {
    is_batch_edit(old self, self, by_position(changes), result.moved)
  }

  claim if succeeds { matches_by_index(result.undo, before, changes) }
  claim if succeeds { restores(result.undo, @items(), before) }

  @check_and_apply(changes, wants_undo: true)
}

// Rebuilds the list if its rings don't suit `size` records, and returns how many records that
// copied. It's called before an insertion and after a removal, when there are fewer to copy.
inline fn RingList.fit_rings(edit self, size: Size) -> Size {
  if sizing.can_keep(@chain.bits, size) { return 0 }
  @chain.rebuild(sizing.ring_bits(@chain.bits, size))
  @size()
}

// Only a wrong `record_bytes` can make a count too large for an Int. The edit has been made by now,
// so that mustn't panic.
fn RingList.report(self, copies: Copies, rebuilt: Size) -> Moved {
  Moved {
    shifted: copies.shifted.saturating_mul(@record_bytes),
    passed: copies.passed.saturating_mul(@record_bytes),
    rebuilt: rebuilt.saturating_mul(@record_bytes),
  }
}

fn RingList.list_in(self, start: Size, end: Size) -> List<T> {
  require start <= end <= @size()
  claim identical(result, @items()[start..end])

  var records = List<T>()
  records.reserve_exact(end - start)
  for slice in @slices_in(start, end) {
    invariant identical(records + _rest.unread(), @items()[start..end])

    records.extend(slice)
  }

  records
}
