// Moves one run of kept records to its new position, as a batch's pass does for each. `move_run`
// chooses between two ways, which both go a piece at a time:
// - A short run is *copied*. Each of its records is written to its new position, and nothing else
//   changes.
// - A long run is *carried*. Its rings turn and change places, so that most of its records stay
//   where they are in memory. The positions that it leaves or crosses may then hold anything.
//
//   What moves                          Copied          Carried
//   A run                               copy_run        carry_run
//   A piece that stays in its ring      copy_in_ring    carry_in_ring
//   A piece that goes to another ring   copy_across     carry_across
//   A row of whole rings                                carry_rings
//
// `Chain.slide` is for range edits, and a pass doesn't use it. It moves the whole back of the list
// by less than a ring, and changes the list's size. Inside one ring, `Ring.shift` does the copying,
// and `Ring.slide` may turn the ring and copy the other side instead.
part of chain

// A shorter run is quicker to copy than to move in any other way, and so is one of up to half a
// ring. It isn't in bytes, since `record_bytes` mustn't change what's copied.
const long_run = 512

// Moves the records from `start` up to `end` by any distance but 0. The positions that they leave
// or cross may then hold anything.
inline fn Chain.move_run(edit self, start: Size, end: Size, distance: Int) -> Copies {
  proved require distance != 0 and start <= end <= @size <= max_size
  proved require 0 <= start + distance and end + distance <= @size
  claim never panics
  claim terminates
  claim @has_carried(old self, start, end, distance)
  claim result.add_up_to(run_copies(start, end, distance, 1 << @bits))

  if end - start < long_run or 2 * (end - start) <= @ring_size() {
    @copy_run(start, end, distance)
  } else {
    @carry_run(start, end, distance)
  }
}

// Copies the records from `start` up to `end` by any distance but 0, beginning at the leading end.
// Each piece is in one ring, and goes to one ring.
fn Chain.copy_run(edit self, start: Size, end: Size, distance: Int) -> Copies {
  proved require distance != 0 and start <= end <= @size
  proved require 0 <= start + distance and end + distance <= @size
  claim never panics
  claim terminates
  claim @has_copied(old self, start, end, distance) and result.add_up_to(end - start)

  var copies = Copies {}, left = end - start
  while left > 0 {
    invariant 0 <= left <= end - start and copies.add_up_to(end - start - left)
    invariant if distance > 0 {
      @has_copied(old self, start + left, end, distance)
    } else {
      @has_copied(old self, start, end - left, distance)
    }

    decreases left

    (low, high) = if distance > 0 { (start, start + left) } else { (end - left, end) }
    count = @leading_in_one_ring(low, high, distance)
    from = if distance > 0 { high - count } else { low }
    if @ring_of(from) == @ring_of(from + distance) {
      copies.shifted += @copy_in_ring(from, count, distance)
    } else {
      copies.passed += @copy_across(from, count, distance)
    }

    left -= count
  }

  copies
}

// Copies `count` records that stay in their ring, and returns `count`.
fn Chain.copy_in_ring(edit self, start: Size, count: Size, distance: Int) -> Size {
  proved require @is_in_one_ring(start, count)
    and @is_in_one_ring(start + distance, count)
    and ring_number(start, @bits) == ring_number(start + distance, @bits)
  claim result == count and @has_copied(old self, start, start + count, distance)

  @rings[@ring_of(start)].shift(@offset_of(start), count, distance)
}

// Copies `count` records of one ring by a distance that takes them all to one other ring, and
// returns `count`.
fn Chain.copy_across(edit self, start: Size, count: Size, distance: Int) -> Size {
  proved require count == 0
    or (@is_in_one_ring(start, count)
      and @is_in_one_ring(start + distance, count)
      and ring_number(start, @bits) != ring_number(start + distance, @bits))
  claim result == count and @has_copied(old self, start, start + count, distance)

  if count == 0 { return 0 }
  target = start + distance
  @rings.edit_two(@ring_of(start), @ring_of(target), (edit source, edit destination) => {
    destination.copy_from(target, source, start, count)
  })

  count
}

// How many records at the leading end of a range are in one ring, and go to one ring.
inline fn Chain.leading_in_one_ring(self, start: Size, end: Size, distance: Int) -> Size {
  room = if distance > 0 {
    min(@offset_of(end - 1), @offset_of(end - 1 + distance)) + 1
  } else {
    @ring_size() - max(@offset_of(start), @offset_of(start + distance))
  }

  min(end - start, room)
}

// Moves a run a piece at a time, beginning at the leading end, with as few copies as each needs.
fn Chain.carry_run(edit self, start: Size, end: Size, distance: Int) -> Copies {
  proved require distance != 0 and start <= end <= @size <= max_size
  proved require 0 <= start + distance and end + distance <= @size
  claim never panics
  claim terminates
  claim @has_carried(old self, start, end, distance)
  claim result.add_up_to(carrying_copies(start, end, distance, 1 << @bits))

  // The records from `low` up to `high` have yet to move.
  var copies = Copies {}, low = start, high = end
  while low < high {
    invariant start <= low <= high <= end
    invariant if distance > 0 {
      low == start and @has_carried(old self, high, end, distance)
    } else {
      high == end and @has_carried(old self, start, low, distance)
    }

    invariant copies.add_up_to(
      carrying_copies(start, end, distance, 1 << @bits)
        - carrying_copies(low, high, distance, 1 << @bits)
    )
    decreases high - low

    count = @leading_piece(low, high, distance)
    from = if distance > 0 { high - count } else { low }
    copies.add(@carry_piece(from, count, distance))
    if distance > 0 { high -= count } else { low += count }
  }

  copies
}

// How many records at the leading end of a range can be carried together.
fn Chain.leading_piece(self, start: Size, end: Size, distance: Int) -> Size {
  proved require start < end <= max_size and 0 <= start + distance <= max_size
  claim result == piece_size(start, end, distance, 1 << @bits)

  in_whole_rings = @ring_of(end - start) << @bits
  if in_whole_rings > 0 and @offset_of(if distance > 0 { end } else { start }) == 0 {
    in_whole_rings
  } else {
    @leading_in_one_ring(start, end, distance)
  }
}

// Moves a row of whole rings, or records that are in one ring and go to one ring.
fn Chain.carry_piece(edit self, start: Size, count: Size, distance: Int) -> Copies {
  proved require count > 0 and distance != 0 and start + count <= @size <= max_size
  proved require 0 <= start + distance and start + count + distance <= @size
  proved require (@is_in_one_ring(start, count) and @is_in_one_ring(start + distance, count))
    or wrapped(start, 1 << @bits) == 0 == wrapped(count, 1 << @bits)
  claim @has_carried(old self, start, start + count, distance)
  claim result.add_up_to(piece_copies(start, count, distance, 1 << @bits))

  if count >= @ring_size() {
    Copies { passed: @carry_rings(@ring_of(start), @ring_of(count), distance) }
  } else if @ring_of(start) == @ring_of(start + distance) {
    Copies { shifted: @carry_in_ring(start, count, distance) }
  } else {
    Copies { passed: @carry_across(start, count, distance) }
  }
}

// Like `copy_in_ring`, but it copies the rest of the ring the other way if that's shorter.
fn Chain.carry_in_ring(edit self, start: Size, count: Size, distance: Int) -> Size {
  proved require @is_in_one_ring(start, count)
    and @is_in_one_ring(start + distance, count)
    and ring_number(start, @bits) == ring_number(start + distance, @bits)
    and count > 0
  claim @has_carried(old self, start, start + count, distance)
  claim result == min(count, beside(start, count, distance, 1 << @bits))

  @rings[@ring_of(start)].slide_between(@offset_of(start), count, distance)
}

// Like `copy_across`, but a piece may take its ring along. The two rings then change places, and
// exchange what they hold outside the piece's path. That's done if it copies less.
fn Chain.carry_across(edit self, start: Size, count: Size, distance: Int) -> Size {
  proved require @is_in_one_ring(start, count)
    and @is_in_one_ring(start + distance, count)
    and ring_number(start, @bits) != ring_number(start + distance, @bits)
  proved require count > 0 and max(start, start + distance) + count <= max_size
  claim never panics
  claim @has_carried(old self, start, start + count, distance)
  claim result == min(count, beside(start, count, distance, 1 << @bits))

  low = min(start, start + distance)
  high = max(start, start + distance) + count
  front = @offset_of(low)
  back = @ring_size() - 1 - @offset_of(high - 1)
  if count <= front + back { return @copy_across(start, count, distance) }

  source = @ring_of(start)
  target = @ring_of(start + distance)
  gap = (target - source) << @bits
  proof in_ring_order(start, start + distance, @bits)
  prove back == (1 << @bits) - wrapped(high - count, 1 << @bits) - count
  proof ring_is_whole(source, @bits)
  proof ring_is_whole(target, @bits)

  // The piece's ring gives up what's behind the piece, and turns to take what's ahead of it.
  (behind, behind_count, ahead, ahead_count) = if distance > 0 {
    (low - front, front, high, back)
  } else {
    (high, back, low - front, front)
  }

  _ = @copy_across(behind, behind_count, gap)
  prove @has_moved(old self, ahead, ahead + ahead_count, 0)
  @turn_ring(source, distance - gap)
  prove @has_moved(old self, ahead, ahead + ahead_count, 0)
  _ = @copy_across(ahead, ahead_count, -gap)
  prove @has_moved(old self, behind, behind + behind_count, gap)
  prove @has_moved(old self, start, start + count, distance - gap)
  prove @has_moved(old self, high + back, @capacity(), 0)
  @swap_rings(source, target)
  front + back
}

// Moves the records of `count` whole rings, and returns how many were copied. As in a range edit,
// the rings cover most of the distance by changing places, and only the rest is passed along.
fn Chain.carry_rings(edit self, first: Size, count: Size, distance: Int) -> Size {
  spec start = first << old @bits
  spec end = start + (count << old @bits)
  proved require count > 0 and end <= @size <= max_size
  proved require 0 <= start + distance and end + distance <= @size
  claim never panics
  claim @has_carried(old self, start, end, distance)
  claim result == rings_copies(count, distance, 1 << @bits)

  steps = if distance > 0 { @ring_of(distance) } else { -@ring_of(-distance) }
  rest = distance - (steps << @bits)
  @step_rings(first, count, steps)
  if rest == 0 { return 0 }

  excess = @ring_size() - rest.abs()
  if excess * (count + 1) < rest.abs() * count {
    @carry_rings_by_excess(first + steps, count, rest)
    return excess * (count + 1)
  }

  row = first + steps - Int(rest < 0)
  @pass_along(row, row + count + 1, rest)
  rest.abs() * count
}

// Moves the records of `count` whole rings by most of a ring. They go a whole step, and pass the
// excess back. That step takes the ring that they'll only partly fill to the trailing end, where it
// turns to make room for the excess, and then gives its own records back.
fn Chain.carry_rings_by_excess(edit self, first: Size, count: Size, distance: Int) {
  spec start = first << old @bits
  spec end = start + (count << old @bits)
  proved require count > 0 and 1 << @bits < 2 * distance.abs() and distance.abs() < 1 << @bits
  proved require end <= @size <= max_size and 0 <= start + distance and end + distance <= @size
  claim never panics
  claim @has_carried(old self, start, end, distance)

  excess = @ring_size() - distance.abs()
  across = (count << @bits) + distance.abs()
  if distance > 0 {
    proof ring_is_whole(first, @bits)
    proof ring_is_whole(first + count, @bits)
    @step_rings(first, count, 1)
    @turn_ring(first, -distance)
    @pass_along(first, first + count + 1, -excess)
    _ = @copy_across(first << @bits, excess, across)
  } else {
    last = first + count - 1
    proof ring_is_whole(first - 1, @bits)
    proof ring_is_whole(last, @bits)
    @step_rings(first, count, -1)
    @turn_ring(last, -distance)
    @pass_along(first - 1, last + 1, excess)
    _ = @copy_across((last << @bits) - distance, excess, -across)
  }
}

// Moves `count` rings by `steps` places. Those that were in the way go to the trailing end.
fn Chain.step_rings(edit self, first: Size, count: Size, steps: Int) {
  spec start = first << old @bits
  spec end = start + (count << old @bits)
  spec gap = steps << old @bits
  proved require 0 <= first + steps and first + count + max(steps, 0) <= @rings.size
  claim @has_carried(old self, start, end, gap)
  claim @has_moved(old self, end, end + gap, start - end)
  claim @has_moved(old self, start + gap, start, end - start)

  if steps > 0 {
    @rings[first..first + count + steps].rotate_right(steps)
  } else {
    @rings[first + steps..first + count].rotate_left(-steps)
  }

  proof rings_have_moved(self, old self, first, first + count, steps)
  proof rings_have_moved(self, old self, first + count, first + count + steps, -count)
  proof rings_have_moved(self, old self, first + steps, first, count)
}

fn Chain.swap_rings(edit self, a: Size, b: Size) {
  spec size = 1 << old @bits
  spec low = min(a, b) << old @bits
  spec high = max(a, b) << old @bits
  proved require a < @rings.size and b < @rings.size
  claim @has_shape_of(old self)
  claim @has_moved(old self, low, low + size, high - low)
  claim @has_moved(old self, high, high + size, low - high)
  claim @has_moved(old self, 0, low, 0) and @has_moved(old self, high + size, @capacity(), 0)

  @rings.swap(a, b)
  proof rings_have_moved(self, old self, a, a + 1, b - a)
  proof rings_have_moved(self, old self, b, b + 1, a - b)
}

fn Chain.turn_ring(edit self, index: Size, distance: Int) {
  spec low = index << old @bits
  spec high = low + (1 << old @bits)
  proved require index < @rings.size and distance.abs() < 1 << @bits
  claim @has_shape_of(old self)
  claim @has_moved(old self, max(low, low - distance), min(high, high - distance), distance)
  claim @has_moved(old self, 0, low, 0) and @has_moved(old self, high, @capacity(), 0)

  @rings[index].turn(distance)
}
