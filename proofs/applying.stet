// Definitions and lemmas about applying a batch, in any of the three ways.
part of chain

// Whether a batch fits the chain, and the chain is within its limit before and after.
spec fn Chain.can_apply(self, changes: [Change<T>]) -> Bool {
  is_sorted_within(changes, @size)
    and @size <= max_size
    and @size + growth_of(changes, changes.size) <= max_size
}

// Whether the runs up to and including `index` are as the first half of a pass leaves them: those
// that go toward the front have gone, and the others are where they were.
spec fn are_runs_lowered<T: Plain>(
  items: [T],
  before: [T],
  changes: [Change<T>],
  index: Int,
) -> Bool {
  require is_sorted_within(changes, before.size), 0 <= index <= changes.size
  decreases index

  start = run_start(changes, index)
  end = run_end(changes, index, before.size)
  distance = min(growth_of(changes, index), 0)
  0 <= start + distance
    and end + distance <= items.size
    and identical(items[start + distance..end + distance], before[start..end])
    and (index == 0 or are_runs_lowered(items, before, changes, index - 1))
}

// Nothing that's written after those runs disturbs them.
proof fn lowered_runs_stay<T: Plain>(
  earlier: [T],
  later: [T],
  before: [T],
  changes: [Change<T>],
  index: Int,
) {
  require is_sorted_within(changes, before.size), 0 <= index <= changes.size
  require are_runs_lowered(earlier, before, changes, index), later.size == earlier.size

  spec end = run_end(changes, index, before.size) + min(growth_of(changes, index), 0)

  require every position in 0..end { identical(later[position], earlier[position]) }

  claim are_runs_lowered(later, before, changes, index)

  decreases index

  if index > 0 {
    lowered_runs_stay(earlier, later, before, changes, index - 1)
  }
}

// Whether `items` is the batch's result as far as `position`, in the run before the change `next`.
spec fn is_rebuilt_up_to<T: Plain>(
  items: [T],
  before: [T],
  changes: [Change<T>],
  next: Int,
  position: Int,
) -> Bool {
  require is_sorted_within(changes, before.size)

  0 <= next <= changes.size
    and run_start(changes, next) <= position <= run_end(changes, next, before.size)
    and identical(
      items
        + before[position..run_end(changes, next, before.size)]
        + patched_from(before, changes, next),
      patched(before, changes),
    )
}

// How many rings are dropped from a change's range before the changes are made in turn.
spec fn rings_to_drop<T: Plain>(change: Change<T>, bits: Int) -> Int {
  require 1 <= bits <= 30

  surplus = change.end - change.start - change.records.size
  if surplus > 0 { max(ring_number(surplus, bits) - 1, 0) } else { 0 }
}

// The same for the first `count` changes together.
spec fn dropped_by<T: Plain>(changes: [Change<T>], count: Int, bits: Int) -> Int {
  require 0 <= count <= changes.size, 1 <= bits <= 30
  claim result >= 0
  decreases count

  if count == 0 { return 0 }
  dropped_by(changes, count - 1, bits) + rings_to_drop(changes[count - 1], bits)
}

// Where the first ring starts that's wholly after a change's start.
spec fn first_cut<T: Plain>(change: Change<T>, bits: Int) -> Int {
  require change.start >= 0, 1 <= bits <= 30
  claim change.start <= result < change.start + (1 << bits)

  ring_number(change.start + (1 << bits) - 1, bits) << bits
}

// What's left of the records before the change at `index`, once those rings have been dropped.
spec fn thinned<T: Plain>(items: [T], changes: [Change<T>], index: Int, bits: Int) -> [T] {
  require is_sorted_within(changes, items.size), 0 <= index <= changes.size, 1 <= bits <= 30
  claim result.size
    == run_end(changes, index, items.size) - (dropped_by(changes, index, bits) << bits)
  decreases index

  end = run_end(changes, index, items.size)
  if index == 0 { return items[..end] }
  change = changes[index - 1]
  count = rings_to_drop(change, bits)
  cut = if count > 0 { first_cut(change, bits) } else { change.start }
  thinned(items, changes, index - 1, bits)
    + items[change.start..cut]
    + items[cut + (count << bits)..end]
}

// Whether `rings` are a chain's, apart from some that are wholly inside a change's range.
spec fn has_kept_rings<T: Plain>(rings: [Ring<T>], chain: Chain<T>, changes: [Change<T>]) -> Bool {
  rings.size == chain.rings.size and every k in 0..rings.size {
    identical(rings[k], chain.rings[k])
      or is_removed(changes, k << chain.bits, (k + 1) << chain.bits)
  }
}

spec fn is_removed<T: Plain>(changes: [Change<T>], start: Int, end: Int) -> Bool {
  any index in 0..changes.size { changes[index].start <= start and end <= changes[index].end }
}

// A ring that holds one of a run's records isn't inside any change's range.
proof fn run_is_kept<T: Plain>(changes: [Change<T>], size: Int, next: Int, position: Int) {
  require is_sorted_within(changes, size), 0 <= next <= changes.size
  require run_start(changes, next) <= position < run_end(changes, next, size)
  claim every index in 0..changes.size {
    not (changes[index].start <= position < changes[index].end)
  } by {
    if index < next { batch.are_in_order(changes, size, index, next - 1) }
  }
}

// Removing fewer whole rings copies the same, as long as it's still one or more.
proof fn dropping_is_free(others: Int, at: Int, count: Int, own: Int, earlier: Int, bits: Int) {
  require 1 <= bits <= 30, earlier >= 0, own >= 0, 0 <= at <= others, count >= 0
  require own == 0 or count >= 1 << bits

  spec gap = earlier << bits
  claim range_copies(others + gap, at + gap, count + (own << bits), 1 << bits)
    == range_copies(others, at, count, 1 << bits)

  spec distance = slide_distance(count, others - at, 1 << bits)
  long_step(at, earlier, bits)
  long_step(count, own, bits)
  if count > 0 { leaving_further_on(at, others, distance, earlier, bits) }
}

// So a change copies as much in its turn as if nothing had been dropped.
proof fn turn_is_unchanged<T: Plain>(items: [T], changes: [Change<T>], index: Int, bits: Int) {
  require is_sorted_within(changes, items.size), 0 <= index < changes.size, 1 <= bits <= 30

  spec change = changes[index]
  spec size = items.size + growth_of(changes, changes.size) - growth_of(changes, index + 1)
  spec earlier = dropped_by(changes, index, bits)
  spec own = rings_to_drop(change, bits)
  spec removed = change.end - change.start
  spec inserted = change.records.size
  spec start = change.start - (earlier << bits)
  spec left = size - (dropped_by(changes, index + 1, bits) << bits)
  claim replacing_copies(left, start, removed - (own << bits), inserted, 1 << bits)
    == replacing_copies(size, change.start, removed, inserted, 1 << bits)

  batch.run_fits_at_the_end(changes, index + 1, items.size)
  prove thinned(items, changes, index, bits).size == start
  if inserted >= removed {
    dropping_is_free(left, start + removed, inserted - removed, 0, earlier, bits)
  } else {
    spec count = removed - inserted - (own << bits)
    dropping_is_free(left - count, start + inserted, count, own, earlier, bits)
  }
}

// No change takes away from what the later ones copy.
proof fn copies_only_grow<T: Plain>(changes: [Change<T>], index: Int, size: Int, ring_size: Int) {
  require is_sorted_within(changes, size), 0 <= index <= changes.size, ring_size > 0
  claim in_turn_copies(changes, index, size, ring_size)
    <= in_turn_copies(changes, 0, size, ring_size)
  decreases index

  if index > 0 {
    copies_only_grow(changes, index - 1, size, ring_size)
    batch.run_fits_at_the_end(changes, index, size)
  }
}

// An edit of a single record copies as many as an edit of a range of one.
proof fn single_is_a_range(others: Int, at: Int, bits: Int) {
  require 1 <= bits <= 30
  claim if 0 <= at <= others {
    (shifted, passed) = single_copies(others, at, 1 << bits)
    shifted >= 0 and passed >= 0 and shifted + passed == range_copies(others, at, 1, 1 << bits)
  }

  if 0 <= at <= others { leaving_in_closed_form(at, others, 1, bits) }
}
