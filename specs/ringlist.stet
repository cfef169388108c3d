// The terms that the public calls' claims are written in. The other files in this folder define
// the terms that these use.
part of ringlist

// The list's records, in order. The claims on each call are written in terms of this plain list.
pub spec fn RingList.items(self) -> [T] {
  claim result.size == @size()

  @chain.items()
}

// Whether an edit left the list with rings that suit its size. It may only have changed them if the
// old ones no longer did, and then the new ones must last until the list has doubled or halved. A
// rebuild is reported as copying the list when it was shorter.
pub spec fn RingList.was_fitted(self, before: RingList<T>, moved: Moved) -> Bool {
  if sizing.suits(before.ring_size(), @size()) {
    @ring_size() == before.ring_size() and moved.rebuilt == 0
  } else {
    sizing.suits(@ring_size(), @size() / 2)
      and sizing.suits(@ring_size(), max(2 * @size(), 1))
      and moved.rebuilt == @in_bytes(min(before.size(), @size()))
  }
}

// Whether inserting or removing the record at `at` shifted the shorter side of its ring, and passed
// one record through each later ring. `longer` is the list with that record, whose rings are the
// ones that were edited. Unless the list was rebuilt, every other record is where it was in memory.
pub spec fn is_single_edit<T: Plain>(
  shorter: RingList<T>,
  longer: RingList<T>,
  at: Int,
  moved: Moved,
) -> Bool {
  (shifted, passed) = single_copies(shorter.size(), at, longer.ring_size())
  moved.shifted == longer.in_bytes(shifted)
    and moved.passed == longer.in_bytes(passed)
    and (shorter.ring_size() != longer.ring_size()
      or moved_only_those(shorter.chain, longer.chain, at))
}

// Whether inserting or removing a range at `at` reported the shorter side of its ring as shifted,
// and the records that went to a neighboring ring as passed. Those are no more than what's left
// over from whole rings, for each ring's worth of later records.
pub spec fn is_range_edit<T: Plain>(
  shorter: RingList<T>,
  longer: RingList<T>,
  at: Int,
  moved: Moved,
) -> Bool {
  count = longer.size() - shorter.size()
  ring_size = longer.ring_size()
  shifted_shorter_side = any shifted in 0..ring_size / 2 + 1 {
    is_shorter_side(shifted, shorter.size(), at, count, ring_size)
      and moved.shifted == longer.in_bytes(shifted)
  }

  limit = most_passed(count % ring_size, shorter.size() - at, ring_size)
  passed_leavers = any passed in 0..limit + 1 {
    is_passed_on(passed, shorter.size(), at, count, ring_size)
      and moved.passed == longer.in_bytes(passed)
  }

  shifted_shorter_side
    and passed_leavers
    and longer.reports(moved, range_copies(shorter.size(), at, count, ring_size))
}

// Whether a batch kept rings that suit its final size, and reported no more than the cheaper way of
// making it by hand would copy. If they don't suit, the new ones must last until the list has
// doubled or halved, and the report has only a rebuild, of no more than the shorter list.
pub spec fn is_batch_edit<T: Plain>(
  before: RingList<T>,
  after: RingList<T>,
  changes: [Change<T>],
  moved: Moved,
) -> Bool {
  require is_sorted_within(changes, before.size())

  if sizing.suits(before.ring_size(), after.size()) {
    copies = batch_copies(changes, before.size(), before.ring_size())
    after.ring_size() == before.ring_size()
      and moved.rebuilt == 0
      and after.reports(moved, copies)
      and copies <= batch_limit(changes, before.size(), before.ring_size())
  } else {
    sizing.suits(after.ring_size(), after.size() / 2)
      and sizing.suits(after.ring_size(), max(2 * after.size(), 1))
      and moved.rebuilt <= after.in_bytes(min(before.size(), after.size()))
      and after.reports(moved, 0)
  }
}

// Whether a report has this many records as shifted or passed.
pub spec fn RingList.reports(self, moved: Moved, records: Int) -> Bool {
  min(moved.shifted + moved.passed, Int.max_value()) == @in_bytes(records)
}

// What a report gives for this many records.
pub spec fn RingList.in_bytes(self, records: Int) -> Int {
  min(records * @record_bytes, Int.max_value())
}
