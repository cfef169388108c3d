// A list that's stored in rings of one size. Every ring before the last record's is full, so a
// position's high bits pick the ring and its low bits are the offset. Only `rebuild` changes
// the ring size.
import ./passing
import ./ring { Ring }

// Rings hold 2^bits records. The upper limit is what a list of the largest Size needs.
pub type RingBits = Int where 1 <= it <= 30

// How many records an edit copied within the ring where it happened, and from ring to ring.
pub data Copies { shifted: Int = 0, passed: Int = 0 }

fn Copies.add(edit self, more: Copies) {
  @shifted += more.shifted
  @passed += more.passed
}

pub type Chain<T: Plain> {
  rings: List<Ring<T>>,
  pub readonly bits: RingBits,
  pub readonly size: Size,
  pub readonly record_bytes: Size,  // The size of a T, which only affects the speed.
}
  claim @size <= @rings.size << @bits
  claim every ring in @rings { ring.size() == 1 << @bits }

pub fn Chain.new(bits: RingBits, record_bytes: Size) -> Chain<T> {
  Chain { rings: [], bits, size: 0, record_bytes }
}

pub fn Chain.ring_size(self) -> Size { 1 << @bits }

fn Chain.ring_of(self, position: Size) -> Size { position >> @bits }

fn Chain.offset_of(self, position: Size) -> Size { position & (@ring_size() - 1) }

fn Chain.rings_for(self, size: Size) -> Size { (size + @ring_size() - 1) >> @bits }

// A ring wraps an offset around, so it can be given the whole position.
pub fn Chain.get(self, position: Int) -> edit T? {
  if 0 <= position < @size { @rings[@ring_of(position)].at(position) } else { none }
}

// Walks over a range as contiguous slices. None is empty, and a ring gives at most two.
pub type Slices<T: Plain> { chain: read Chain<T>, next_position: Size, end: Size }

pub fn Chain.slices(self, start: Size, end: Size) -> Slices<T> {
  require start <= end <= @size

  Slices { chain: self, next_position: start, end }
}

pub Slices<T: Plain> is Iterator {
  fn next(edit self) -> [T]? {
    claim result is none or (old @next_position < @next_position <= @end and @end == old @end)

    if @next_position >= @end { return none }
    run = @chain.run(@next_position, @end)
    @next_position += run.size
    run
  }
}

// Returns the records from `start` on that are side by side in memory, stopping at `end`.
fn Chain.run(self, start: Size, end: Size) -> [T] {
  offset = @offset_of(start)
  @rings[@ring_of(start)].run(offset, min(end - start, @ring_size() - offset))
}

pub fn Chain.insert(edit self, at: Size, record: T) -> Copies {
  require at <= @size

  if @ring_of(@size) == @rings.size { @reserve(@size + 1, record) }
  first = @ring_of(at)
  last = @ring_of(@size)
  offset = @offset_of(at)
  end = if first == last { @offset_of(@size) } else { @ring_size() - 1 }

  // The last ring has room, so what falls off its back is only a stale record.
  carried = @rings[first].at(-1)
  _ = passing.pass_one_forward(edit @rings[first + 1..last + 1], carried)

  edit ring = @rings[first]
  shifted = ring.slide(front: offset, start: offset, count: end - offset, distance: 1)
  ring.at(offset) = record
  @size += 1
  Copies { shifted, passed: last - first }
}

pub inline fn Chain.push(edit self, record: T) {
  if @ring_of(@size) == @rings.size { @reserve(@size + 1, record) }
  @rings[@ring_of(@size)].at(@size) = record
  @size += 1
}

pub fn Chain.remove(edit self, at: Size) -> (T, Copies) {
  require at < @size

  first = @ring_of(at)
  last = @ring_of(@size - 1)
  offset = @offset_of(at)
  end = if first == last { @offset_of(@size - 1) } else { @ring_size() - 1 }
  record = @rings[first].at(offset)

  // The last ring's back is left vacant, so any record will do for it.
  carried = passing.pass_one_back(edit @rings[first + 1..last + 1], record)

  edit ring = @rings[first]
  shifted = ring.slide(front: offset, start: offset + 1, count: end - offset, distance: -1)
  ring.at(-1) = carried
  @size -= 1
  @free_unused_rings()
  (record, Copies { shifted, passed: last - first })
}

// Makes most of the room by adding whole rings, which leaves the later rings' records alone, and
// the rest by sliding.
pub fn Chain.insert_all(edit self, at: Size, records: [T]) -> Copies {
  require at <= @size
  claim @size == old @size + records.size and @bits == old @bits

  filler = records.first() else return Copies {}
  whole_rings = @whole_rings_for(records.size, back_size: @size - at)
  in_whole_rings = whole_rings << @bits
  distance = records.size - in_whole_rings

  var copies = Copies { shifted: @open_rings(at, whole_rings, filler) }
  @reserve(@size + distance, filler)
  copies.add(@slide(front_end: at, back_start: at + in_whole_rings, distance))
  @write(at, records)
  @free_unused_rings()
  copies
}

// The reverse of `insert_all`: it slides until the gap is a whole number of rings, and drops those.
pub fn Chain.remove_range(edit self, start: Size, end: Size) -> Copies {
  require start <= end <= @size
  claim @size == old @size - (end - start) and @bits == old @bits

  if start == end { return Copies {} }
  whole_rings = @whole_rings_for(end - start, back_size: @size - end)
  distance = (whole_rings << @bits) - (end - start)

  filler = @rings[0].at(0)
  @reserve(@size + distance, filler)
  var copies = @slide(front_end: start, back_start: end, distance)
  copies.shifted += @close_rings(start, whole_rings)
  @free_unused_rings()
  copies
}

// Returns how many whole rings to add or drop for a range of `count` records that has `back_size`
// records after it. The difference is passed through every later ring, so for a range that nearly
// fills its last ring, it's cheaper to round up and pass the rest the other way. That can cost up
// to a ring's worth of extra copies at the edit, so it's only done if it saves as many.
fn Chain.whole_rings_for(self, count: Size, back_size: Size) -> Size {
  saved_in_each_ring = 2 * @offset_of(count) - @ring_size()
  (count >> @bits) + Int(saved_in_each_ring * (back_size >> @bits) >= @ring_size())
}

// Copies every record to rings of another size. Each old ring is freed as soon as it's been
// copied, so that the list is never in memory twice.
pub fn Chain.rebuild(edit self, bits: RingBits) {
  claim @bits == bits and @size == old @size

  old_ring_size = @ring_size()
  size = @size
  Chain { rings, .. } = replace(edit self, Chain.new(bits, @record_bytes))
  for index, ring in take rings {
    invariant @bits == bits and @size == min(index * old_ring_size, size)

    count = min(old_ring_size, size - @size)
    unwrapped = ring.run(0, count)
    _ = @insert_all(@size, unwrapped)
    _ = @insert_all(@size, ring.run(unwrapped.size, count - unwrapped.size))
  }
}

// Opens a gap of `count` rings at a position, by splitting its ring in two. The longer side keeps
// the ring, and the shorter side is copied to a new one. Returns how many records were copied.
fn Chain.open_rings(edit self, at: Size, count: Size, filler: T) -> Size {
  if count == 0 { return 0 }
  gap = count << @bits
  front = @offset_of(at)
  back = min(@size - at, @ring_size() - front)
  place = @ring_of(at) + Int(front > back)
  @rings.replace_range(place, place, List.filled_by(count, _ => Ring.new(@ring_size(), filler)))
  @size += gap
  if front > back { @transfer(at, back, gap) } else { @transfer(at - front + gap, front, -gap) }
}

// Closes a gap of `count` rings at a position, by joining the rings at its two ends. The shorter
// side is copied to the longer side's ring. Returns how many records were copied.
fn Chain.close_rings(edit self, at: Size, count: Size) -> Size {
  if count == 0 { return 0 }
  gap = count << @bits
  front = @offset_of(at)
  back = min(@size - gap - at, @ring_size() - front)
  copied = if front > back {
    @transfer(at + gap, back, -gap)
  } else {
    @transfer(at - front, front, gap)
  }

  place = @ring_of(at) + Int(front > back)
  @rings.remove_range(place, place + count)
  @size -= gap
  copied
}

// Moves the back of the list, from `back_start` on, by less than a ring, and changes the size to
// match. The records before `front_end` keep their positions. Those in between are a gap.
fn Chain.slide(edit self, front_end: Size, back_start: Size, distance: Int) -> Copies {
  require @size + distance <= @rings.size << @bits
  claim @size == old @size + distance and @bits == old @bits

  var copies = Copies {}
  if distance != 0 and back_start < @size {
    first = @ring_of(back_start)
    last = @ring_of(@size - 1)

    // A ring has to make room before its neighbor passes records to it.
    (leading, trailing) = if distance > 0 { (last, first) } else { (first, last) }
    copies = @slide_ring(leading, front_end, back_start, distance)
    if first < last {
      row = min(leading, trailing + 1)
      passing.pass_along(edit @rings[row..row + last - first], distance, @record_bytes)
      copies.passed += (last - first - 1) * distance.abs()
      copies.add(@slide_ring(trailing, front_end, back_start, distance))
    }
  }

  @size += distance
  copies
}

// Does the part of a slide for the back's first or last ring, which may be only partly in it.
fn Chain.slide_ring(
  edit self,
  index: Size,
  front_end: Size,
  back_start: Size,
  distance: Int,
) -> Copies {
  ring_start = index << @bits
  ring_end = ring_start + @ring_size()
  start = max(back_start, ring_start)
  end = min(@size, ring_end)

  // These records stay in the ring, and those on either side of them leave it.
  stay_start = (ring_start - distance).clamp(start, end)
  stay_end = (ring_end - distance).clamp(start, end)
  passed = if distance > 0 {
    @transfer(stay_end, end - stay_end, distance)
  } else {
    @transfer(start, stay_start - start, distance)
  }

  front = max(front_end - ring_start, 0)
  shifted = @rings[index].slide(front, stay_start - ring_start, stay_end - stay_start, distance)
  Copies { shifted, passed }
}

// Copies `count` records of one ring by a distance that takes them all to one other ring, and
// returns `count`.
fn Chain.transfer(edit self, start: Size, count: Size, distance: Int) -> Size {
  if count == 0 { return 0 }
  target = start + distance
  @rings.edit_two(@ring_of(start), @ring_of(target), (edit source, edit destination) => {
    destination.copy_from(target, source, start, count)
  })

  count
}

fn Chain.write(edit self, at: Size, records: [T]) {
  var done = 0
  while done < records.size {
    decreases records.size - done

    position = at + done
    count = min(records.size - done, @ring_size() - @offset_of(position))
    @rings[@ring_of(position)].write(position, records[done..done + count])
    done += count
  }
}

// Adds rings until there's room for `size` records.
fn Chain.reserve(edit self, size: Size, filler: T) {
  claim size <= @rings.size << @bits

  while @rings.size < @rings_for(size) {
    decreases @rings_for(size) - @rings.size

    @rings.push(Ring.new(@ring_size(), filler))
  }
}

// Keeps one empty ring, or edits at a ring's edge would allocate and free one each time.
fn Chain.free_unused_rings(edit self) { @rings.truncate(@rings_for(@size) + 1) }
