// Copies a chain to rings of another size, and can apply a batch on the way.
part of chain

// Copies every record to rings of another size.
internal fn Chain.rebuild(edit self, bits: RingBits) {
  proved require @size <= max_size
  claim never panics
  claim terminates
  claim @bits == bits and @size == old @size
  claim identical(@items(), (old self).items())

  _ = @apply_in_rebuild(batch.AsGiven<T> { given: [] }, bits)
}

// Makes the changes on the way to rings of another size, so that each kept record is copied once
// and no removed one is. Returns how many were copied. It frees the rings that hold only removed
// records before it adds any, and each other old ring as soon as it's done with it, so that the
// list is never in memory twice.
internal fn Chain.apply_in_rebuild(edit self, sorted: any Sorted<T>, bits: RingBits) -> Size {
  spec changes = sorted.changes()
  spec before = (old self).items()
  proved require @can_apply(changes)
  claim never panics
  claim terminates
  claim @bits == bits and identical(@items(), patched(before, changes))
  claim result <= min(before.size, @size)

  old_ring_size = @ring_size()
  size = @size
  rings = replace(edit self, Chain.new(bits, @tuning)).into_kept_rings(sorted)

  // `next` is the first change that hasn't been made, and the positions are in the old list.
  var next = 0, position = 0, ring_end = 0, copied = 0
  for index, ring in take rings {
    invariant @bits == bits and is_rebuilt_up_to(@items(), before, changes, next, position)
    invariant ring_end == min(index * old_ring_size, size)
    invariant position >= ring_end and 0 <= copied <= min(position, @size)

    ring_end = min(ring_end + old_ring_size, size)
    while position < ring_end {
      invariant @bits == bits and is_rebuilt_up_to(@items(), before, changes, next, position)
      invariant position >= min(index * old_ring_size, size) and 0 <= copied <= min(position, @size)
      decreases size - position + changes.size - next

      kept_end = sorted.kept_end(next, size)
      if position < kept_end {
        run = ring.run(position, min(kept_end, ring_end) - position)
        proof run_is_kept(changes, size, next, position)
        prove identical(ring, (old self).rings[index])
        prove identical(run, before[position..position + run.size])
        @append(run)
        position += run.size
        copied += run.size
      } else {
        @append(sorted.at(next).records)
        position = sorted.at(next).end
        next += 1
      }
    }
  }

  // Any changes that are left are insertions at the very end.
  for index in next..sorted.size() {
    invariant @bits == bits and is_rebuilt_up_to(@items(), before, changes, index, size)
    invariant copied <= @size

    @append(sorted.at(index).records)
  }

  copied
}

// Returns the rings, without the memory of those that are wholly inside a change's range.
fn Chain.into_kept_rings(take self, sorted: any Sorted<T>) -> List<Ring<T>> {
  spec changes = sorted.changes()
  proved require is_sorted_within(changes, @size)
  claim never panics
  claim has_kept_rings(result, old self, changes)

  bits = @bits
  var rings = take @rings
  for index in 0..sorted.size() {
    invariant has_kept_rings(rings, old self, changes)

    change = sorted.at(index)
    for ring in (change.start + (1 << bits) - 1) >> bits..change.end >> bits {
      invariant has_kept_rings(rings, old self, changes)

      rings[ring].release()
    }
  }

  rings
}

fn Chain.append(edit self, records: [T]) {
  proved require @size + records.size <= max_size
  claim never panics
  claim @bits == old @bits and identical(@items(), (old self).items() + records)

  filler = records.first() else return
  at = @size
  @reserve(at + records.size, filler)
  @size += records.size
  @write(at, records)
}
