// A circular buffer whose size is a power of two. A ring doesn't know which of its slots are in
// use, so a vacant slot holds a stale record. An offset counts slots from the ring's head.

pub type Ring<T: Plain> { slots: List<T>, head: Size }
  where slots.size.is_power_of_two() and head < slots.size

// Every slot needs a value, so a new ring starts out full of `filler`.
pub fn Ring.new(size: Size, filler: T) -> Ring<T> {
  require size.is_power_of_two()

  Ring { slots: List.filled(size, filler), head: 0 }
}

pub fn Ring.size(self) -> Size { @slots.size }

// Returns where an offset is in memory. Offsets wrap around, in both directions.
fn Ring.slot(self, offset: Int) -> Size { (@head +% offset) & (@slots.size - 1) }

pub fn Ring.at(self, offset: Int) -> edit T { @slots[@slot(offset)] }

// Returns up to `count` records from `offset` on, stopping where the ring wraps around in memory.
pub fn Ring.run(self, offset: Int, count: Size) -> [T] {
  @slots[@slot(offset)..].first_items(count)
}

// Copies `count` records from `offset` on to the end of a list.
pub fn Ring.append_to(self, edit list: List<T>, offset: Int, count: Size) {
  unwrapped = @run(offset, count)
  list.extend(unwrapped)
  list.extend(@run(offset + unwrapped.size, count - unwrapped.size))
}

pub inline fn Ring.prefetch_one(self, offset: Int) { @slots.prefetch(@slot(offset)) }

// Asks for `count` records from `offset` on to be cached. A cache line holds `line` of them.
pub inline fn Ring.prefetch(self, offset: Int, count: Size, line: Size) {
  require line > 0

  start = @slot(offset)
  for slot in start..start + count by line { @slots.prefetch(slot) }
  @slots.prefetch(start + count - 1)
}

pub fn Ring.write(edit self, offset: Int, records: [T]) {
  require records.size <= @size()

  start = @slot(offset)
  unwrapped = min(records.size, @size() - start)
  @slots[start..start + unwrapped].copy_from(records[..unwrapped])
  @slots[..records.size - unwrapped].copy_from(records[unwrapped..])
}

pub inline fn Ring.copy_from(
  edit self,
  offset: Int,
  source: Ring<T>,
  source_offset: Int,
  count: Size,
) {
  // Usually neither side wraps around.
  to = @slot(offset)
  from = source.slot(source_offset)
  if count <= @size() - to and count <= source.size() - from {
    return @slots[to..to + count].copy_from(source.slots[from..from + count])
  }

  var done = 0
  while done < count {
    decreases count - done

    target = @slot(offset + done)
    piece = source.run(source_offset + done, min(count - done, @size() - target))
    @slots[target..target + piece.size].copy_from(piece)
    done += piece.size
  }
}

// Adds `distance` to every record's offset, without copying any.
pub fn Ring.turn(edit self, distance: Int) { @head = @slot(-distance) }

// Adds a record at the front of a full ring, and returns the one that falls off its back.
pub fn Ring.push_front(edit self, record: T) -> T {
  @turn(1)
  replace(edit @slots[@head], record)
}

// Adds a record at the back of a full ring, and returns the one that falls off its front.
pub fn Ring.push_back(edit self, record: T) -> T {
  first = replace(edit @slots[@head], record)
  @turn(-1)
  first
}

// Moves the `count` records at `start` by `distance`, and keeps the first `front` records at their
// offsets. Only the shorter of those two sides is copied: moving the front the other way, and the
// head with it, has the same effect as moving the back. Returns how many records were copied.
pub fn Ring.slide(edit self, front: Size, start: Size, count: Size, distance: Int) -> Size {
  require front <= start, start + count <= @size()
  require count == 0 or (front <= start + distance and start + distance + count <= @size())
  claim result == min(front, count)

  if count <= front { return @shift(start, count, distance) }
  copied = @shift(0, front, -distance)
  @turn(distance)
  copied
}

// Copies `count` records by `distance`, a contiguous piece at a time, and returns `count`. It
// begins at the leading end, so that no record is overwritten before it's been read.
fn Ring.shift(edit self, start: Size, count: Size, distance: Int) -> Size {
  var left = count
  while left > 0 {
    decreases left

    if distance > 0 {
      source = @slot(start + left - 1) + 1
      target = @slot(start + left - 1 + distance) + 1
      piece = min(left, min(source, target))
      @slots.copy_items(source - piece, target - piece, piece)
      left -= piece
    } else {
      source = @slot(start + count - left)
      target = @slot(start + count - left + distance)
      piece = min(left, @size() - max(source, target))
      @slots.copy_items(source, target, piece)
      left -= piece
    }
  }

  count
}
