// Applies a batch of changes to a chain. The batch must have been checked against its size.
part of chain

// Makes the changes in turn if that copies fewer records than change their positions, and otherwise
// in one pass, which copies no more than those. `size` is the size after the batch.
internal fn Chain.apply(edit self, sorted: any Sorted<T>, size: Size) -> Copies {
  spec changes = sorted.changes()
  proved require @can_apply(changes) and size == @size + growth_of(changes, changes.size)
  claim @bits == old @bits and identical(@items(), patched((old self).items(), changes))
  claim result.add_up_to(batch_copies(changes, old @size, @ring_size()))

  displaced = sorted.displaced(@size)
  if @copies_fewer_in_turn(sorted, than: displaced) {
    @apply_in_turn(sorted)
  } else {
    @apply_in_one_pass(sorted, size, displaced)
  }
}

// Works out what `apply_in_turn` would copy, and stops as soon as that's too many.
fn Chain.copies_fewer_in_turn(self, sorted: any Sorted<T>, than: Size) -> Bool {
  spec changes = sorted.changes()
  proved require @can_apply(changes) and than <= max_size
  claim result == (in_turn_copies(changes, 0, @size, @ring_size()) < than)

  var size = Int(@size), copies = 0
  for index in reverse 0..sorted.size() {
    invariant size == @size + growth_of(changes, changes.size) - growth_of(changes, index)
    invariant copies == in_turn_copies(changes, index, @size, @ring_size())

    proof copies_only_grow(changes, index + 1, @size, @ring_size())
    proof batch.run_stays_inside(changes, index, @size)
    proof batch.run_fits_at_the_end(changes, index + 1, @size)
    if copies >= than { return false }
    change = sorted.at(index)
    growth = change.growth()
    at = min(change.end, change.end + growth)
    copies += @foresee_copies(others: min(size, size + growth), at, count: growth.abs())
    size += growth
  }

  copies < than
}

// How many records an insertion or a removal of `count` at `at` would copy, if there were `others`
// besides them. It has to follow `insert_all` and `remove_range` exactly.
fn Chain.foresee_copies(self, others: Size, at: Size, count: Size) -> Int {
  proved require at <= others
  claim result == range_copies(others, at, count, @ring_size())

  if count == 0 { return 0 }
  whole_rings = @whole_rings_for(count, back_size: others - at)
  distance = count - (whole_rings << @bits)
  proof leaving_in_closed_form(at, others, distance, @bits)
  front = @offset_of(at)
  room = if whole_rings > 0 { @ring_size() - front } else { max(@ring_size() - front - count, 0) }
  shifted = min(front, min(others - at, room))
  shifted + @count_leaving(others, distance) - @count_leaving(at, distance)
}

// How many of the positions before `end` leave their rings if they move by less than a ring.
fn Chain.count_leaving(self, end: Size, distance: Int) -> Int {
  claim result == leaving_before(end, distance, @bits)

  rest = @offset_of(end)
  in_last_ring = if distance > 0 {
    max(rest + distance - @ring_size(), 0)
  } else {
    min(rest, -distance)
  }

  @ring_of(end) * distance.abs() + in_last_ring
}

// Makes the changes one at a time. The last goes first, so that the others' positions stay right.
// Most of each long removal is dropped beforehand, or a later insertion would come on top of it.
fn Chain.apply_in_turn(edit self, sorted: any Sorted<T>) -> Copies {
  spec changes = sorted.changes()
  spec before = (old self).items()
  proved require @can_apply(changes) and in_turn_copies(changes, 0, @size, @ring_size()) <= max_size
  claim never panics
  claim terminates
  claim @bits == old @bits and identical(@items(), patched(before, changes))
  claim result.add_up_to(in_turn_copies(changes, 0, before.size, @ring_size()))

  // `dropped` is how many rings are missing before a position, because of the earlier changes.
  var copies = Copies {}, dropped = @drop_early(sorted)
  for index in reverse 0..sorted.size() {
    invariant @bits == old @bits and dropped == dropped_by(changes, index, @bits)
    invariant copies.add_up_to(in_turn_copies(changes, index, before.size, @ring_size()))
    invariant identical(
      @items(),
      thinned(before, changes, index, @bits) + patched_from(before, changes, index),
    )

    proof batch.run_stays_inside(changes, index, before.size)
    proof copies_only_grow(changes, index, before.size, @ring_size())
    proof turn_is_unchanged(before, changes, index, @bits)
    change = sorted.at(index)
    end = change.end - (dropped << @bits)
    if dropped > 0 { dropped -= @droppable_rings(change) }
    copies.add(@replace(change.start - (dropped << @bits), end, change.records))
  }

  copies
}

// Drops whole rings from inside the changes' ranges, which copies nothing, and returns how many.
inline fn Chain.drop_early(edit self, sorted: any Sorted<T>) -> Size {
  spec changes = sorted.changes()
  spec before = (old self).items()
  proved require @can_apply(changes)
  claim never panics
  claim @bits == old @bits and result == dropped_by(changes, changes.size, @bits)
  claim identical(@items(), thinned(before, changes, changes.size, @bits))

  var dropped = 0
  for index in 0..sorted.size() {
    invariant @bits == old @bits and dropped == dropped_by(changes, index, @bits)
    invariant identical(
      @items(),
      thinned(before, changes, index, @bits) + before[run_end(changes, index, before.size)..],
    )

    change = sorted.at(index)
    count = @droppable_rings(change)
    if count > 0 {
      cut = (@rings_for(change.start) - dropped) << @bits
      prove cut + (dropped << @bits) == first_cut(change, @bits)
      spec earlier = @items()
      _ = @close_rings(cut, count)
      prove identical(@items(), earlier[..cut] + earlier[cut + (count << @bits)..])
      dropped += count
    }
  }

  dropped
}

// How many whole rings can leave a change's range ahead of its turn. It's still left to remove a
// ring's worth or more than it inserts, so that it copies just what it would have.
inline fn Chain.droppable_rings(self, change: Change<T>) -> Size {
  proved require 0 <= change.start <= change.end <= max_size
  claim result == rings_to_drop(change, @bits)

  if (change.end - change.start) >> @bits < 2 { return 0 }
  max((-change.growth() >> @bits) - 1, 0)
}

// Overwrites as many records as it can, and then inserts or removes the rest. The edits of a single
// record copy the same records as those of a range, but more quickly.
fn Chain.replace(edit self, start: Size, end: Size, records: [T]) -> Copies {
  proved require start <= end <= @size <= max_working_size
  proved require @size + records.size - (end - start) <= max_working_size
  claim @bits == old @bits
  claim identical(@items(), (old self).items()[..start] + records + (old self).items()[end..])
  claim result.add_up_to(
    replacing_copies(old @size, start, end - start, records.size, @ring_size())
  )

  overwritten = min(end - start, records.size)
  @write(start, records[..overwritten])
  at = start + overwritten
  prove identical(
    @items(),
    (old self).items()[..start] + records[..overwritten] + (old self).items()[at..],
  )
  proof single_is_a_range(@size, at, @bits)
  proof single_is_a_range(@size - 1, at, @bits)
  match records.size - (end - start) {
    0 => Copies {}
    1 => @insert(at, records[overwritten])
    -1 => @remove(at).1
    growth if growth > 0 => @insert_all(at, records[overwritten..])
    else => @remove_range(at, end)
  }
}

// Moves each kept record straight to its new position, if that's not where it is. The runs that go
// toward the front go first, from the front, and then the others from the back, so that no record
// is overwritten before it's been read. `size` is the size after the batch, and `displaced` is how
// many records it moves, which only affects the speed.
fn Chain.apply_in_one_pass(
  edit self,
  sorted: any Sorted<T>,
  size: Size,
  displaced: Size,
) -> Copies {
  spec changes = sorted.changes()
  spec before = (old self).items()
  spec ring_size = (old self).ring_size()
  spec all_copies = one_pass_copies(changes, before.size, ring_size)
  proved require @can_apply(changes) and size == @size + growth_of(changes, changes.size)
  claim never panics
  claim terminates
  claim @bits == old @bits and identical(@items(), patched(before, changes))
  claim result.add_up_to(all_copies)

  old_size = @size
  if size > old_size {
    @reserve(size, sorted.first_record() else panic("only new records make a list longer"))
    @size = size
  }

  // `distance` is how far the run of kept records after a change has to go.
  var copies = Copies {}, distance = 0
  for index in 0..sorted.size() {
    invariant @bits == old @bits and @size == max(size, old_size)
    invariant copies.add_up_to(copies_toward(changes, index, old_size, -1, ring_size))
    invariant distance == growth_of(changes, index)
    invariant are_runs_lowered(@items(), before, changes, index)
    invariant identical(
      @items()[run_end(changes, index, old_size)..old_size],
      before[run_end(changes, index, old_size)..],
    )

    spec earlier = @items()
    proof batch.run_stays_inside(changes, index, old_size)
    proof batch.run_fits_at_the_end(changes, index + 1, old_size)
    change = sorted.at(index)
    distance += change.growth()
    if distance < 0 {
      copies.add(@move(change.end, sorted.kept_end(index + 1, old_size), distance, displaced))
    }

    proof lowered_runs_stay(earlier, @items(), before, changes, index)
  }

  for index in reverse 0..sorted.size() {
    invariant @bits == old @bits and @size == max(size, old_size)
    invariant copies.add_up_to(all_copies - copies_toward(changes, index, old_size, 1, ring_size))
    invariant distance == growth_of(changes, index)
    invariant are_runs_lowered(@items(), before, changes, index)
    invariant identical(
      @items()[size - patched_from(before, changes, index).size..size],
      patched_from(before, changes, index),
    )

    spec earlier = @items()
    proof batch.run_stays_inside(changes, index, old_size)
    change = sorted.at(index)
    if distance > 0 {
      copies.add(@move(change.end, sorted.kept_end(index + 1, old_size), distance, displaced))
    }

    distance -= change.growth()
    @write_change(change.start + distance, change.records)
    proof lowered_runs_stay(earlier, @items(), before, changes, index)
  }

  @size = size
  @free_unused_rings()
  copies
}

// Like `write`, but a single record is stored about as quickly as through `get`.
inline fn Chain.write_change(edit self, at: Size, records: [T]) {
  proved require at + records.size <= @size
  claim @has_written(old self, at, records)

  if records is [record] { @rings[@ring_of(at)].set(at, record) } else { @write(at, records) }
}

// Makes the changes on the way to rings of another size, so that each kept record is copied once
// and no removed one is. Returns how many were copied. It frees the rings that hold only removed
// records before it adds any, and each other old ring as soon as it's done with it.
internal fn Chain.apply_in_rebuild(edit self, sorted: any Sorted<T>, bits: RingBits) -> Size {
  spec changes = sorted.changes()
  spec before = (old self).items()
  proved require @can_apply(changes)
  claim never panics
  claim terminates
  claim @bits == bits and identical(@items(), patched(before, changes))
  claim result <= min(before.size, @size)

  old_ring_size = @ring_size()
  size = @size
  rings = replace(edit self, Chain.new(bits, @record_bytes)).into_kept_rings(sorted)

  // `next` is the first change that hasn't been made, and the positions are in the old list.
  var next = 0, position = 0, ring_end = 0, copied = 0
  for index, ring in take rings {
    invariant @bits == bits and is_rebuilt_up_to(@items(), before, changes, next, position)
    invariant ring_end == min(index * old_ring_size, size)
    invariant position >= ring_end and 0 <= copied <= min(position, @size)

    ring_end = min(ring_end + old_ring_size, size)
    while position < ring_end {
      invariant @bits == bits and is_rebuilt_up_to(@items(), before, changes, next, position)
      invariant position >= min(index * old_ring_size, size) and 0 <= copied <= min(position, @size)
      decreases size - position + changes.size - next

      kept_end = sorted.kept_end(next, size)
      if position < kept_end {
        run = ring.run(position, min(kept_end, ring_end) - position)
        proof run_is_kept(changes, size, next, position)
        prove identical(ring, (old self).rings[index])
        prove identical(run, before[position..position + run.size])
        @append(run)
        position += run.size
        copied += run.size
      } else {
        @append(sorted.at(next).records)
        position = sorted.at(next).end
        next += 1
      }
    }
  }

  // Any changes that are left are insertions at the very end.
  for index in next..sorted.size() {
    invariant @bits == bits and is_rebuilt_up_to(@items(), before, changes, index, size)
    invariant copied <= @size

    @append(sorted.at(index).records)
  }

  copied
}

// Returns the rings, without the memory of those that are wholly inside a change's range.
fn Chain.into_kept_rings(take self, sorted: any Sorted<T>) -> List<Ring<T>> {
  spec changes = sorted.changes()
  proved require is_sorted_within(changes, @size)
  claim never panics
  claim has_kept_rings(result, old self, changes)

  bits = @bits
  var rings = take @rings
  for index in 0..sorted.size() {
    invariant has_kept_rings(rings, old self, changes)

    change = sorted.at(index)
    for ring in (change.start + (1 << bits) - 1) >> bits..change.end >> bits {
      invariant has_kept_rings(rings, old self, changes)

      rings[ring].release()
    }
  }

  rings
}

fn Chain.append(edit self, records: [T]) {
  proved require @size + records.size <= max_size
  claim never panics
  claim @bits == old @bits and identical(@items(), (old self).items() + records)

  filler = records.first() else return
  at = @size
  @reserve(at + records.size, filler)
  @size += records.size
  @write(at, records)
}
