// A list that's stored in rings of one size. Every ring before the last record's is full, so a
// position's high bits pick the ring and its low bits are the offset. Only a rebuild changes
// the ring size.
part applying, in_one_pass, in_turn, moving, rebuilding
part specs/applying, specs/chain, specs/moving
part proofs/applying, proofs/chain, proofs/moving

import ./batch {
  Change, Sorted, displaced_count, is_sorted_within, displaced_toward, growth_of, patched,
  patched_from, run_end, run_start,
}
import ./passing
import ./ring { Ring, wrapped }
import ./tuning { Tuning }

// Rings hold 2^bits records. The upper limit is what a list of the largest Size needs.
pub type RingBits = Int where 1 <= it <= 30

// A list holds no more records than a plain List can, which keeps the sums of positions in range.
pub const max_size = Size.max_items()

// Partway through a batch, it may hold both the records that it had and those that it will have.
const max_working_size = 2 * max_size

// Partway through a range edit that's rounded up to whole rings, it may be nearly a ring longer
// still. The proofs only need a limit under which nothing overflows, so this one is generous.
const max_rounded_size = max_working_size + max_size

// How many records an edit copied within a ring or to split or join rings, and how many others it
// copied from ring to ring.
pub data Copies { shifted: Int = 0, passed: Int = 0 }

inline fn Copies.add(edit self, more: Copies) {
  @shifted += more.shifted
  @passed += more.passed
}

pub type Chain<T: Plain> {
  rings: List<Ring<T>>,
  pub readonly bits: RingBits,
  pub readonly size: Size,
  tuning: Tuning,  // It only affects the speed. `apply` tells it when a batch's pass is under way.
}
  claim @size <= @rings.size << @bits
  claim every ring in @rings { ring.size() == 1 << @bits }

pub fn Chain.new(bits: RingBits, tuning: Tuning) -> Chain<T> {
  Chain { rings: [], bits, size: 0, tuning }
}

pub fn Chain.ring_size(self) -> Size { 1 << @bits }

fn Chain.ring_of(self, position: Size) -> Size {
  claim result == ring_number(position, @bits)

  position >> @bits
}

fn Chain.offset_of(self, position: Size) -> Size {
  claim result == wrapped(position, 1 << @bits)

  position & (@ring_size() - 1)
}

fn Chain.rings_for(self, size: Size) -> Size { (size + @ring_size() - 1) >> @bits }

// A ring wraps an offset around, so it can be given the whole position.
pub fn Chain.get(self, position: Int) -> edit T? {
  if 0 <= position < @size { @rings[@ring_of(position)].at(position) } else { none }
}

// Walks over a range as contiguous slices. None is empty, and a ring gives at most two.
pub type Slices<T: Plain> { chain: read Chain<T>, next_position: Size, end: Size }
  claim @next_position <= @end <= @chain.size

pub fn Chain.slices(self, start: Size, end: Size) -> Slices<T> {
  require start <= end <= @size

  Slices { chain: self, next_position: start, end }
}

pub Slices<T: Plain> is Iterator {
  fn next(edit self) -> [T]? {
    claim result is none or (old @next_position < @next_position <= @end and @end == old @end)
    claim if result is some(slice) {
      slice.size > 0 and identical((old self).unread(), slice + @unread())
    } else {
      (old self).unread().size == 0 and @unread().size == 0
    }

    if @next_position >= @end { return none }
    run = @chain.run(@next_position, @end)
    @next_position += run.size
    run
  }
}

// Returns the records from `start` on that are side by side in memory, stopping at `end`.
fn Chain.run(self, start: Size, end: Size) -> [T] {
  claim if start < end <= @size {
    0 < result.size <= end - start and identical(result, @items()[start..start + result.size])
  }

  offset = @offset_of(start)
  @rings[@ring_of(start)].run(offset, min(end - start, @ring_size() - offset))
}

internal fn Chain.insert(edit self, at: Size, record: T) -> Copies {
  require at <= @size
  proved require @size < max_working_size
  claim never panics
  claim terminates
  claim @bits == old @bits
  claim identical(@items(), (old self).items()[..at] + [record] + (old self).items()[at..])
  claim (result.shifted, result.passed) == single_copies(old @size, at, @ring_size())
  claim moved_only_those(old self, self, at)

  if @ring_of(@size) == @rings.size { @reserve(@size + 1, record) }
  spec reserved = self
  first = @ring_of(at)
  last = @ring_of(@size)
  offset = @offset_of(at)
  end = if first == last { @offset_of(@size) } else { @ring_size() - 1 }

  // The last ring has room, so what falls off its back is only a stale record.
  carried = @rings[first].at(-1)
  _ = passing.pass_one_forward(edit @rings[first + 1..last + 1], carried)

  edit ring = @rings[first]
  shifted = ring.slide(front: offset, start: offset, count: end - offset, distance: 1)
  ring.set(offset, record)
  @size += 1
  proof one_apart(reserved, self, at)
  Copies { shifted, passed: last - first }
}

internal inline fn Chain.push(edit self, record: T) {
  proved require @size < max_size
  claim @bits == old @bits
  claim identical(@items(), (old self).items() + [record])
  claim moved_only_those(old self, self, old @size)

  if @ring_of(@size) == @rings.size { @reserve(@size + 1, record) }
  @rings[@ring_of(@size)].set(@size, record)
  @size += 1
}

pub fn Chain.remove(edit self, at: Size) -> (T, Copies) {
  require at < @size
  claim never panics
  claim terminates
  claim @bits == old @bits
  claim identical(@items(), (old self).items()[..at] + (old self).items()[at + 1..])
  claim identical(result.0, (old self).items()[at])
  claim (result.1.shifted, result.1.passed) == single_copies(@size, at, @ring_size())
  claim moved_only_those(self, old self, at)

  first = @ring_of(at)
  last = @ring_of(@size - 1)
  offset = @offset_of(at)
  end = if first == last { @offset_of(@size - 1) } else { @ring_size() - 1 }
  record = @rings[first].at(offset)

  // The last ring's back is left vacant, so any record will do for it.
  carried = passing.pass_one_back(edit @rings[first + 1..last + 1], record)

  edit ring = @rings[first]
  shifted = ring.slide(front: offset, start: offset + 1, count: end - offset, distance: -1)
  ring.set(-1, carried)
  @size -= 1
  proof one_apart(self, old self, at)
  @free_unused_rings()
  (record, Copies { shifted, passed: last - first })
}

// Makes most of the room by adding whole rings, which leaves the later rings' records alone, and
// the rest by sliding.
internal fn Chain.insert_all(edit self, at: Size, records: [T]) -> Copies {
  require at <= @size
  proved require @size + records.size <= max_working_size
  claim never panics
  claim terminates
  claim @size == old @size + records.size and @bits == old @bits
  claim identical(@items(), (old self).items()[..at] + records + (old self).items()[at..])
  claim is_shorter_side(result.shifted, old @size, at, records.size, @ring_size())
  claim is_passed_on(result.passed, old @size, at, records.size, @ring_size())
  claim result.add_up_to(range_copies(old @size, at, records.size, @ring_size()))
  claim 0
    <= result.passed
    <= most_passed(wrapped(records.size, @ring_size()), old @size - at, @ring_size())

  filler = records.first() else return Copies {}
  whole_rings = @whole_rings_for(records.size, back_size: @size - at)
  in_whole_rings = whole_rings << @bits
  distance = records.size - in_whole_rings
  proof leaving_further_on(at, @size, distance, whole_rings, @bits)

  var copies = Copies { shifted: @open_rings(at, whole_rings, filler) }
  @reserve(@size + distance, filler)
  copies.add(@slide(front_end: at, back_start: at + in_whole_rings, distance))

  // A range that's rounded up slides by less than its remainder.
  spec rest = wrapped(records.size, 1 << @bits)
  prove 0 <= copies.passed <= most_passed(rest, old @size - at, 1 << @bits) by {
    most_passed_grows(distance.abs(), rest, old @size - at, 1 << @bits)
  }

  @write(at, records)
  @free_unused_rings()
  copies
}

// The reverse of `insert_all`: it slides until the gap is a whole number of rings, and drops those.
internal fn Chain.remove_range(edit self, start: Size, end: Size) -> Copies {
  require start <= end <= @size
  proved require @size <= max_working_size
  claim never panics
  claim terminates
  claim @size == old @size - (end - start) and @bits == old @bits
  claim identical(@items(), (old self).items()[..start] + (old self).items()[end..])
  claim is_shorter_side(result.shifted, @size, start, end - start, @ring_size())
  claim is_passed_on(result.passed, @size, start, end - start, @ring_size())
  claim result.add_up_to(range_copies(@size, start, end - start, @ring_size()))
  claim 0
    <= result.passed
    <= most_passed(wrapped(end - start, @ring_size()), @size - start, @ring_size())

  if start == end { return Copies {} }
  whole_rings = @whole_rings_for(end - start, back_size: @size - end)
  distance = (whole_rings << @bits) - (end - start)
  proof leaving_in_reverse(end, @size, distance, @bits)
  proof leaving_further_on(start, @size - (end - start), -distance, whole_rings, @bits)

  filler = @rings[0].at(0)
  @reserve(@size + distance, filler)
  var copies = @slide(front_end: start, back_start: end, distance)
  spec rest = wrapped(end - start, 1 << @bits)
  prove 0 <= copies.passed <= most_passed(rest, old @size - end, 1 << @bits) by {
    most_passed_grows(distance.abs(), rest, old @size - end, 1 << @bits)
  }

  copies.shifted += @close_rings(start, whole_rings)
  @free_unused_rings()
  copies
}

// Returns how many whole rings to add or drop for a range of `count` records that has `back_size`
// records after it. The difference is passed through every later ring, so for a range that nearly
// fills its last ring, it's cheaper to round up and pass the rest the other way. That can cost up
// to a ring's worth of extra copies at the edit, so it's only done if it saves as many.
fn Chain.whole_rings_for(self, count: Size, back_size: Size) -> Size {
  spec distance = count - (result << @bits)
  spec rest = wrapped(count, 1 << @bits)
  claim distance == rest or (2 * rest > 1 << @bits and distance == rest - (1 << @bits))
  claim distance == slide_distance(count, back_size, 1 << @bits)

  saved_in_each_ring = 2 * @offset_of(count) - @ring_size()
  (count >> @bits) + Int(saved_in_each_ring * (back_size >> @bits) >= @ring_size())
}

// Opens a gap of `count` rings at a position, by splitting its ring in two. The longer side keeps
// the ring, and the shorter side is copied to a new one. Returns how many records were copied.
fn Chain.open_rings(edit self, at: Size, count: Size, filler: T) -> Size {
  proved require at <= @size and @size + (count << @bits) <= max_rounded_size
  claim @size == old @size + (count << @bits) and @bits == old @bits
  claim @has_moved(old self, 0, at, 0) and @has_moved(old self, at, old @size, count << @bits)
  claim result == if count == 0 { 0 } else { shorter_side(old @size, at, 1 << @bits) }

  if count == 0 { return 0 }
  gap = count << @bits
  front = @offset_of(at)
  back = min(@size - at, @ring_size() - front)
  place = @ring_of(at) + Int(front > back)
  @rings.replace_range(place, place, List.filled_by(count, _ => Ring.new(@ring_size(), filler)))
  @size += gap
  if front > back {
    @copy_across(at, back, gap)
  } else {
    @copy_across(at - front + gap, front, -gap)
  }
}

// Closes a gap of `count` rings at a position, by joining the rings at its two ends. The shorter
// side is copied to the longer side's ring. Returns how many records were copied.
fn Chain.close_rings(edit self, at: Size, count: Size) -> Size {
  proved require at + (count << @bits) <= @size
  claim @size == old @size - (count << @bits) and @bits == old @bits
  claim @has_moved(old self, 0, at, 0)
    and @has_moved(old self, at + (count << @bits), old @size, -(count << @bits))
  claim result == if count == 0 { 0 } else { shorter_side(@size, at, 1 << @bits) }

  if count == 0 { return 0 }
  gap = count << @bits
  front = @offset_of(at)
  back = min(@size - gap - at, @ring_size() - front)
  copied = if front > back {
    @copy_across(at + gap, back, -gap)
  } else {
    @copy_across(at - front, front, gap)
  }

  place = @ring_of(at) + Int(front > back)
  spec joined = self
  proof long_step(at, count, @bits)
  @rings.remove_range(place, place + count)
  @size -= gap
  prove every position in 0..@size {
    identical(
      @cell(position),
      joined.cell(if ring_number(position, @bits) < place { position } else { position + gap }),
    )
  } by {
    long_step(position, count, @bits)
  }

  prove every position in 0..@size {
    identical(
      @cell(position),
      (old self).cell(if position < at { position } else { position + gap }),
    )
  } by {
    in_ring_order(position, at, @bits)
  }

  copied
}

// Moves the back of the list, from `back_start` on, by less than a ring, and changes the size to
// match. The records before `front_end` keep their positions. Those in between are a gap.
fn Chain.slide(edit self, front_end: Size, back_start: Size, distance: Int) -> Copies {
  require @size + distance <= @rings.size << @bits
  proved require distance.abs() < 1 << @bits and back_start <= @size <= max_rounded_size
  proved require front_end <= back_start and front_end <= back_start + distance
  claim never panics
  claim terminates
  claim @size == old @size + distance and @bits == old @bits
  claim @has_moved(old self, 0, front_end, 0)
    and @has_moved(old self, back_start, old @size, distance)
  claim result.shifted
    == if distance == 0 or back_start == old @size {
      0
    } else {
      shifted_in_ring(
        back_start - wrapped(back_start, 1 << @bits),
        1 << @bits,
        front_end,
        back_start,
        old @size,
        distance,
      )
    }

  claim result.passed == leaving(back_start, old @size, distance, 1 << @bits)
  claim 0 <= result.passed <= most_passed(distance.abs(), old @size - back_start, 1 << @bits)

  proof leaving_by_ring(back_start, @size, distance, @bits)
  var copies = Copies {}
  if distance != 0 and back_start < @size {
    first = @ring_of(back_start)
    last = @ring_of(@size - 1)
    proof most_passed_by_ring(distance.abs(), back_start, @size, @bits)

    // A ring has to make room before its neighbor passes records to it.
    (leading, trailing) = if distance > 0 { (last, first) } else { (first, last) }
    copies = @slide_ring(leading, front_end, back_start, distance)
    if first < last {
      row = min(leading, trailing + 1)
      @pass_along(row, row + last - first, distance)
      copies.passed += (last - first - 1) * distance.abs()
      copies.add(@slide_ring(trailing, front_end, back_start, distance))
    }
  }

  @size += distance
  copies
}

// Slides the records of the rings from `start` up to `end`, apart from the leading one's.
inline fn Chain.pass_along(edit self, start: Size, end: Size, distance: Int) {
  spec from = (if distance > 0 { start } else { start + 1 }) << old @bits
  spec to = (if distance > 0 { end - 1 } else { end }) << old @bits
  proved require start < end <= @rings.size
    and (end - start) << @bits <= max_rounded_size
    and 0 < distance.abs() < 1 << @bits
  claim @has_shape_of(old self)
  claim @has_moved(old self, from, to, distance)
  claim @has_moved(old self, 0, if from < to { min(from, from + distance) } else { @capacity() }, 0)
  claim @has_moved(old self, max(to, to + distance), @capacity(), 0)

  passing.pass_along(edit @rings[start..end], distance, @tuning)
  prove every position in from..to {
    identical(@cell(position + distance), (old self).cell(position))
  } by {
    short_step(position, distance, @bits)
  }
}

// Does the part of a slide for the back's first or last ring, which may be only partly in it.
fn Chain.slide_ring(
  edit self,
  index: Size,
  front_end: Size,
  back_start: Size,
  distance: Int,
) -> Copies {
  spec low = index << old @bits
  spec high = low + (1 << old @bits)
  spec from = max(back_start, low)
  spec to = min(old @size, high)
  proved require 0 < distance.abs() < 1 << @bits and from < to and @size + distance <= @capacity()
  proved require front_end <= back_start and front_end <= back_start + distance
  claim @has_shape_of(old self)
  claim @has_moved(old self, from, to, distance) and @has_moved(old self, 0, front_end, 0)
  claim @has_moved(old self, 0, min(low, from + distance), 0)
  claim @has_moved(old self, max(high, to + distance), @capacity(), 0)
  claim result.shifted == shifted_in_ring(low, 1 << @bits, front_end, back_start, @size, distance)
  claim result.passed == max(
    if distance > 0 { to - max(from, high - distance) } else { min(to, low - distance) - from },
    0,
  )

  ring_start = index << @bits
  ring_end = ring_start + @ring_size()
  start = max(back_start, ring_start)
  end = min(@size, ring_end)

  // These records stay in the ring, and those on either side of them leave it.
  stay_start = (ring_start - distance).clamp(start, end)
  stay_end = (ring_end - distance).clamp(start, end)
  passed = if distance > 0 {
    @copy_across(stay_end, end - stay_end, distance)
  } else {
    @copy_across(start, stay_start - start, distance)
  }

  front = max(front_end - ring_start, 0)
  shifted = @rings[index].slide(front, stay_start - ring_start, stay_end - stay_start, distance)
  Copies { shifted, passed }
}

fn Chain.write(edit self, at: Size, records: [T]) {
  proved require at + records.size <= @size
  claim @has_written(old self, at, records)

  var done = 0
  while done < records.size {
    invariant 0 <= done <= records.size and @has_written(old self, at, records[..done])
    decreases records.size - done

    position = at + done
    count = min(records.size - done, @ring_size() - @offset_of(position))
    @rings[@ring_of(position)].write(position, records[done..done + count])
    done += count
  }
}

// Adds rings until there's room for `size` records.
fn Chain.reserve(edit self, size: Size, filler: T) {
  claim size <= @rings.size << @bits
  claim @size == old @size and @bits == old @bits and @has_moved(old self, 0, @size, 0)
  claim @has_kept_addresses(old self)

  while @rings.size < @rings_for(size) {
    invariant @rings.size >= old @rings.size and identical(@rings[..old @rings.size], old @rings)
    decreases @rings_for(size) - @rings.size

    @rings.push(Ring.new(@ring_size(), filler))
  }
}

// Keeps one empty ring, or edits at a ring's edge would allocate and free one each time.
fn Chain.free_unused_rings(edit self) {
  claim @size == old @size and @bits == old @bits and @has_moved(old self, 0, @size, 0)
  claim @has_kept_addresses(old self)

  @rings.truncate(@rings_for(@size) + 1)
}
