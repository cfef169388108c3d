// Applies a batch one change at a time, as separate calls would.
part of chain

// Makes the changes one at a time. The last goes first, so that the others' positions stay right.
// Most of each long removal is dropped beforehand, or a later insertion would come on top of it.
fn Chain.apply_in_turn(edit self, sorted: any Sorted<T>) -> Copies {
  spec changes = sorted.changes()
  spec before = (old self).items()
  proved require @can_apply(changes) and in_turn_copies(changes, 0, @size, @ring_size()) <= max_size
  claim never panics
  claim terminates
  claim @bits == old @bits and identical(@items(), patched(before, changes))
  claim result.add_up_to(in_turn_copies(changes, 0, before.size, @ring_size()))

  // `dropped` is how many rings are missing before a position, because of the earlier changes.
  var copies = Copies {}, dropped = @drop_early(sorted)
  for index in reverse 0..sorted.size() {
    invariant @bits == old @bits and dropped == dropped_by(changes, index, @bits)
    invariant copies.add_up_to(in_turn_copies(changes, index, before.size, @ring_size()))
    invariant identical(
      @items(),
      thinned(before, changes, index, @bits) + patched_from(before, changes, index),
    )

    proof batch.run_stays_inside(changes, index, before.size)
    proof copies_only_grow(changes, index, before.size, @ring_size())
    proof turn_is_unchanged(before, changes, index, @bits)
    change = sorted.at(index)
    end = change.end - (dropped << @bits)

    // Most batches drop nothing. This test is only for speed, since it would then take away 0.
    if dropped > 0 { dropped -= @droppable_rings(change) }
    copies.add(@replace(change.start - (dropped << @bits), end, change.records))
  }

  copies
}

// Drops whole rings from inside the changes' ranges, which copies nothing, and returns how many.
inline fn Chain.drop_early(edit self, sorted: any Sorted<T>) -> Size {
  spec changes = sorted.changes()
  spec before = (old self).items()
  proved require @can_apply(changes)
  claim never panics
  claim @bits == old @bits and result == dropped_by(changes, changes.size, @bits)
  claim identical(@items(), thinned(before, changes, changes.size, @bits))

  var dropped = 0
  for index in 0..sorted.size() {
    invariant @bits == old @bits and dropped == dropped_by(changes, index, @bits)
    invariant identical(
      @items(),
      thinned(before, changes, index, @bits) + before[run_end(changes, index, before.size)..],
    )

    change = sorted.at(index)
    count = @droppable_rings(change)
    if count > 0 {
      cut = (@rings_for(change.start) - dropped) << @bits
      prove cut + (dropped << @bits) == first_cut(change, @bits)
      spec earlier = @items()
      _ = @close_rings(cut, count)
      prove identical(@items(), earlier[..cut] + earlier[cut + (count << @bits)..])
      dropped += count
    }
  }

  dropped
}

// How many whole rings can leave a change's range ahead of its turn. It's still left to remove a
// ring's worth or more than it inserts, so that it copies just what it would have.
inline fn Chain.droppable_rings(self, change: Change<T>) -> Size {
  proved require 0 <= change.start <= change.end <= max_size
  claim result == rings_to_drop(change, @bits)

  // This is only for speed. Most ranges are under two rings long, and the last line gives 0 for
  // those too, but it has to work out the change's growth first.
  if (change.end - change.start) >> @bits < 2 { return 0 }
  max((-change.growth() >> @bits) - 1, 0)
}

// Overwrites as many records as it can, and then inserts or removes the rest. The edits of a single
// record copy the same records as those of a range, but more quickly.
fn Chain.replace(edit self, start: Size, end: Size, records: [T]) -> Copies {
  proved require start <= end <= @size <= max_working_size
  proved require @size + records.size - (end - start) <= max_working_size
  claim @bits == old @bits
  claim identical(@items(), (old self).items()[..start] + records + (old self).items()[end..])
  claim result.add_up_to(
    replacing_copies(old @size, start, end - start, records.size, @ring_size())
  )

  overwritten = min(end - start, records.size)
  @write(start, records[..overwritten])
  at = start + overwritten
  prove identical(
    @items(),
    (old self).items()[..start] + records[..overwritten] + (old self).items()[at..],
  )
  proof single_is_a_range(@size, at, @bits)
  proof single_is_a_range(@size - 1, at, @bits)
  match records.size - (end - start) {
    0 => Copies {}
    1 => @insert(at, records[overwritten])
    -1 => @remove(at).1
    growth if growth > 0 => @insert_all(at, records[overwritten..])
    else => @remove_range(at, end)
  }
}
