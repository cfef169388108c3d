// Applies a batch in one pass over the list. moving.stet moves each run of kept records.
part of chain

// Moves each kept record straight to its new position, if that's not where it is. The runs that go
// toward the front go first, from the front, and then the others from the back, so that no record
// is overwritten before it's been read. `size` is the size after the batch.
fn Chain.apply_in_one_pass(edit self, sorted: any Sorted<T>, size: Size) -> Copies {
  spec changes = sorted.changes()
  spec before = (old self).items()
  spec ring_size = (old self).ring_size()
  spec all_copies = one_pass_copies(changes, before.size, ring_size)
  proved require @can_apply(changes) and size == @size + growth_of(changes, changes.size)
  claim never panics
  claim terminates
  claim @bits == old @bits and identical(@items(), patched(before, changes))
  claim result.add_up_to(all_copies)

  old_size = @size
  if size > old_size {
    @reserve(size, sorted.first_record() else panic("only new records make a list longer"))
    @size = size
  }

  // `distance` is how far the run of kept records after a change has to go.
  var copies = Copies {}, distance = 0
  for index in 0..sorted.size() {
    invariant @bits == old @bits and @size == max(size, old_size)
    invariant copies.add_up_to(copies_toward(changes, index, old_size, -1, ring_size))
    invariant distance == growth_of(changes, index)
    invariant are_runs_lowered(@items(), before, changes, index)
    invariant identical(
      @items()[run_end(changes, index, old_size)..old_size],
      before[run_end(changes, index, old_size)..],
    )

    spec earlier = @items()
    proof batch.run_stays_inside(changes, index, old_size)
    proof batch.run_fits_at_the_end(changes, index + 1, old_size)
    change = sorted.at(index)
    distance += change.growth()
    if distance < 0 {
      copies.add(@move_run(change.end, sorted.kept_end(index + 1, old_size), distance))
    }

    proof lowered_runs_stay(earlier, @items(), before, changes, index)
  }

  for index in reverse 0..sorted.size() {
    invariant @bits == old @bits and @size == max(size, old_size)
    invariant copies.add_up_to(all_copies - copies_toward(changes, index, old_size, 1, ring_size))
    invariant distance == growth_of(changes, index)
    invariant are_runs_lowered(@items(), before, changes, index)
    invariant identical(
      @items()[size - patched_from(before, changes, index).size..size],
      patched_from(before, changes, index),
    )

    spec earlier = @items()
    proof batch.run_stays_inside(changes, index, old_size)
    change = sorted.at(index)
    if distance > 0 {
      copies.add(@move_run(change.end, sorted.kept_end(index + 1, old_size), distance))
    }

    distance -= change.growth()
    @write_change(change.start + distance, change.records)
    proof lowered_runs_stay(earlier, @items(), before, changes, index)
  }

  @size = size
  @free_unused_rings()
  copies
}

// Like `write`, but a single record is stored about as quickly as through `get`.
inline fn Chain.write_change(edit self, at: Size, records: [T]) {
  proved require at + records.size <= @size
  claim @has_written(old self, at, records)

  if records is [record] { @rings[@ring_of(at)].set(at, record) } else { @write(at, records) }
}
