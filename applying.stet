// Chooses how to apply a batch that keeps the ring size: as in_turn.stet does, or as
// in_one_pass.stet does. The batch must have been checked against the chain's size.
part of chain

// Makes the changes in turn if that copies fewer records than change their positions, and otherwise
// in one pass, which copies no more than those. `size` is the size after the batch.
internal fn Chain.apply(edit self, sorted: any Sorted<T>, size: Size) -> Copies {
  spec changes = sorted.changes()
  proved require @can_apply(changes) and size == @size + growth_of(changes, changes.size)
  claim @bits == old @bits and identical(@items(), patched((old self).items(), changes))
  claim result.add_up_to(batch_copies(changes, old @size, @ring_size()))

  displaced = sorted.displaced(@size)
  if @copies_fewer_in_turn(sorted, than: displaced) { return @apply_in_turn(sorted) }

  @tuning.begin_batch(displaced)
  copies = @apply_in_one_pass(sorted, size)
  @tuning.end_batch()
  copies
}

// Works out what `apply_in_turn` would copy, and stops as soon as that's too many.
fn Chain.copies_fewer_in_turn(self, sorted: any Sorted<T>, than: Size) -> Bool {
  spec changes = sorted.changes()
  proved require @can_apply(changes) and than <= max_size
  claim result == (in_turn_copies(changes, 0, @size, @ring_size()) < than)

  var size = Int(@size), copies = 0
  for index in reverse 0..sorted.size() {
    invariant size == @size + growth_of(changes, changes.size) - growth_of(changes, index)
    invariant copies == in_turn_copies(changes, index, @size, @ring_size())

    proof copies_only_grow(changes, index + 1, @size, @ring_size())
    proof batch.run_stays_inside(changes, index, @size)
    proof batch.run_fits_at_the_end(changes, index + 1, @size)
    if copies >= than { return false }
    change = sorted.at(index)
    growth = change.growth()
    at = min(change.end, change.end + growth)
    copies += @foresee_copies(others: min(size, size + growth), at, count: growth.abs())
    size += growth
  }

  copies < than
}

// How many records an insertion or a removal of `count` at `at` would copy, if there were `others`
// besides them. It has to follow `insert_all` and `remove_range` exactly.
fn Chain.foresee_copies(self, others: Size, at: Size, count: Size) -> Int {
  proved require at <= others
  claim result == range_copies(others, at, count, @ring_size())

  if count == 0 { return 0 }
  whole_rings = @whole_rings_for(count, back_size: others - at)
  distance = count - (whole_rings << @bits)
  proof leaving_in_closed_form(at, others, distance, @bits)
  front = @offset_of(at)
  room = if whole_rings > 0 { @ring_size() - front } else { max(@ring_size() - front - count, 0) }
  shifted = min(front, min(others - at, room))
  shifted + @count_leaving(others, distance) - @count_leaving(at, distance)
}

// How many of the positions before `end` leave their rings if they move by less than a ring.
fn Chain.count_leaving(self, end: Size, distance: Int) -> Int {
  claim result == leaving_before(end, distance, @bits)

  rest = @offset_of(end)
  in_last_ring = if distance > 0 {
    max(rest + distance - @ring_size(), 0)
  } else {
    min(rest, -distance)
  }

  @ring_of(end) * distance.abs() + in_last_ring
}
