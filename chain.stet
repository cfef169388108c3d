// A list that's stored in rings of one size. Every ring before the last record's is full, so a
// position's high bits pick the ring and its low bits are the offset. Nothing here changes the
// ring size.
import ./ring { Ring }

// Rings hold 2^bits records. The upper limit is what a list of the largest Size needs.
pub type RingBits = Int where 1 <= it <= 30

// How many records an edit copied within the ring where it happened, and from ring to ring.
pub data Copies { shifted: Int = 0, passed: Int = 0 }

pub type Chain<T: Plain> {
  rings: List<Ring<T>>,
  pub readonly bits: RingBits,
  pub readonly size: Size,
}

pub fn Chain.new(bits: RingBits) -> Chain<T> { Chain { rings: [], bits, size: 0 } }

pub fn Chain.ring_size(self) -> Size { 1 << @bits }

fn Chain.ring_of(self, position: Size) -> Size { position >> @bits }

fn Chain.offset_of(self, position: Size) -> Size { position & (@ring_size() - 1) }

fn Chain.rings_for(self, size: Size) -> Size { (size + @ring_size() - 1) >> @bits }

// A ring wraps an offset around, so it can be given the whole position.
pub fn Chain.get(self, position: Int) -> edit T? {
  if 0 <= position < @size { @rings[@ring_of(position)].at(position) } else { none }
}

// Walks over a range as contiguous slices. None is empty, and a ring gives at most two.
pub type Slices<T: Plain> { chain: read Chain<T>, next_position: Size, end: Size }

pub fn Chain.slices(self, start: Size, end: Size) -> Slices<T> {
  require start <= end <= @size

  Slices { chain: self, next_position: start, end }
}

pub Slices<T: Plain> is Iterator {
  fn next(edit self) -> [T]? {
    if @next_position >= @end { return none }
    run = @chain.run(@next_position, @end)
    @next_position += run.size
    run
  }
}

// Returns the records from `start` on that are side by side in memory, stopping at `end`.
fn Chain.run(self, start: Size, end: Size) -> [T] {
  offset = @offset_of(start)
  @rings[@ring_of(start)].run(offset, min(end - start, @ring_size() - offset))
}

pub fn Chain.insert(edit self, at: Size, record: T) -> Copies {
  require at <= @size

  @reserve(@size + 1, record)
  first = @ring_of(at)
  last = @ring_of(@size)
  offset = @offset_of(at)
  end = if first == last { @offset_of(@size) } else { @ring_size() - 1 }

  // The last ring has room, so what falls off its back is only a stale record.
  var carried = @rings[first].at(-1)
  for edit ring in @rings[first + 1..last + 1] { carried = ring.push_front(carried) }

  edit ring = @rings[first]
  shifted = ring.slide(front: offset, start: offset, count: end - offset, distance: 1)
  ring.at(offset) = record
  @size += 1
  Copies { shifted, passed: last - first }
}

pub fn Chain.remove(edit self, at: Size) -> (T, Copies) {
  require at < @size

  first = @ring_of(at)
  last = @ring_of(@size - 1)
  offset = @offset_of(at)
  end = if first == last { @offset_of(@size - 1) } else { @ring_size() - 1 }
  record = @rings[first].at(offset)

  // The last ring's back is left vacant, so any record will do for it.
  var carried = record
  for edit ring in reverse @rings[first + 1..last + 1] { carried = ring.push_back(carried) }

  edit ring = @rings[first]
  shifted = ring.slide(front: offset, start: offset + 1, count: end - offset, distance: -1)
  ring.at(-1) = carried
  @truncate(@size - 1)
  (record, Copies { shifted, passed: last - first })
}

// Adds rings until there's room for `size` records.
fn Chain.reserve(edit self, size: Size, filler: T) {
  while @rings.size < @rings_for(size) { @rings.push(Ring.new(@ring_size(), filler)) }
}

// Keeps one empty ring, or edits at a ring's edge would allocate and free one each time.
fn Chain.truncate(edit self, size: Size) {
  @size = size
  @rings.truncate(@rings_for(size) + 1)
}
