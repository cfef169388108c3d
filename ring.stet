// A circular buffer whose size is a power of two. A ring doesn't know which of its slots are in
// use, so a vacant slot holds a stale record. An offset counts slots from the ring's head.
part specs/ring, proofs/ring

pub type Ring<T: Plain> { slots: List<T>, pub readonly head: Size }
  where slots.size.is_power_of_two() and head < slots.size

// Every slot needs a value, so a new ring starts out full of `filler`.
pub fn Ring.new(size: Size, filler: T) -> Ring<T> {
  require size.is_power_of_two()

  Ring { slots: List.filled(size, filler), head: 0 }
}

// Frees all but one slot of a ring that won't be read again.
pub fn Ring.release(edit self) { self = Ring.new(1, @at(0)) }

pub fn Ring.size(self) -> Size { @slots.size }

// Returns where an offset is in memory. Offsets wrap around, in both directions.
fn Ring.slot(self, offset: Int) -> Size {
  claim result == wrapped(@head + wrapped(offset, @size()), @size())

  proof wrapped_sum(offset, @head, @size())
  proof mask_wraps(@head, offset, @slots.size.trailing_zeros())
  (@head +% offset) & (@slots.size - 1)
}

pub fn Ring.at(self, offset: Int) -> edit T { @slots[@slot(offset)] }

pub inline fn Ring.set(edit self, offset: Int, record: T) {
  spec before = (old self).items()
  claim identical(@items(), before.with_item_at(wrapped(offset, before.size), record))
  claim @head == old @head

  @at(offset) = record
}

// Returns up to `count` records from `offset` on, stopping where the ring wraps around in memory.
pub fn Ring.run(self, offset: Int, count: Size) -> [T] {
  spec start = wrapped(offset, @size())
  claim result.size == min(count, @size() - @slot_of(start))
  claim if start + count <= @size() { identical(result, @items()[start..start + result.size]) }

  @slots[@slot(offset)..].first_items(count)
}

// Copies `count` records from `offset` on to the end of a list.
internal fn Ring.append_to(self, edit list: List<T>, offset: Int, count: Size) {
  proved require is_offset(offset)
  spec start = wrapped(offset, @size())
  claim if start + count <= @size() { identical(list, old list + @items()[start..start + count]) }

  unwrapped = @run(offset, count)
  list.extend(unwrapped)
  list.extend(@run(offset + unwrapped.size, count - unwrapped.size))
}

pub inline fn Ring.prefetch_one(self, offset: Int) { @slots.prefetch(@slot(offset)) }

// Asks for `count` records from `offset` on to be cached. A cache line holds `line` of them.
pub inline fn Ring.prefetch(self, offset: Int, count: Size, line: Size) {
  require line > 0

  start = @slot(offset)
  for slot in start..start + count by line { @slots.prefetch(slot) }
  @slots.prefetch(start + count - 1)
}

pub fn Ring.write(edit self, offset: Int, records: [T]) {
  require records.size <= @size()
  spec first = wrapped(offset, (old self).size())
  spec before = (old self).items()
  claim @size() == before.size
  claim if first + records.size <= @size() {
    identical(@items(), before[..first] + records + before[first + records.size..])
  }

  start = @slot(offset)
  unwrapped = min(records.size, @size() - start)
  @slots[start..start + unwrapped].copy_from(records[..unwrapped])
  @slots[..records.size - unwrapped].copy_from(records[unwrapped..])
}

internal inline fn Ring.copy_from(
  edit self,
  offset: Int,
  source: Ring<T>,
  source_offset: Int,
  count: Size,
) {
  proved require is_offset(offset) and is_offset(source_offset)
  spec first = wrapped(offset, (old self).size())
  spec source_first = wrapped(source_offset, source.size())
  spec before = (old self).items()
  spec fits = first + count <= before.size and source_first + count <= source.size()
  claim @size() == before.size
  claim if fits {
    identical(
      @items(),
      before[..first]
        + source.items()[source_first..source_first + count]
        + before[first + count..],
    )
  }

  // Usually neither side wraps around.
  to = @slot(offset)
  from = source.slot(source_offset)
  if count <= @size() - to and count <= source.size() - from {
    return @slots[to..to + count].copy_from(source.slots[from..from + count])
  }

  var done = 0
  while done < count {
    invariant if fits {
      identical(
        @items(),
        before[..first]
          + source.items()[source_first..source_first + done]
          + before[first + done..],
      )
    }

    decreases count - done

    proof wrapped_sum(offset, done, @size())
    target = @slot(offset + done)
    piece = source.run(source_offset + done, min(count - done, @size() - target))
    @slots[target..target + piece.size].copy_from(piece)
    done += piece.size
  }
}

// Adds `distance` to every record's offset, without copying any.
internal fn Ring.turn(edit self, distance: Int) {
  proved require is_offset(distance)
  spec before = (old self).items()
  spec first = wrapped(-distance, before.size)
  claim identical(@items(), before[first..] + before[..first])
  claim @head == wrapped(old @head + first, before.size)

  @head = @slot(-distance)
}

// Adds a record at the front of a full ring, and returns the one that falls off its back.
pub fn Ring.push_front(edit self, record: T) -> T {
  spec before = (old self).items()
  claim identical(@items(), [record] + before[..before.size - 1])
  claim identical(result, before[before.size - 1])
  claim @head == wrapped(old @head - 1, before.size)

  @turn(1)
  replace(edit @slots[@head], record)
}

// Adds a record at the back of a full ring, and returns the one that falls off its front.
pub fn Ring.push_back(edit self, record: T) -> T {
  spec before = (old self).items()
  claim identical(@items(), before[1..] + [record])
  claim identical(result, before[0])
  claim @head == wrapped(old @head + 1, before.size)

  first = replace(edit @slots[@head], record)
  @turn(-1)
  first
}

// Moves the `count` records at `start` by `distance`, and keeps the first `front` records at their
// offsets. Only the shorter of those two sides is copied: moving the front the other way, and the
// head with it, has the same effect as moving the back. Returns how many records were copied.
internal fn Ring.slide(edit self, front: Size, start: Size, count: Size, distance: Int) -> Size {
  require front <= start, start + count <= @size()
  require count == 0 or (front <= start + distance and start + distance + count <= @size())
  proved require is_offset(distance)
  claim never panics
  claim terminates
  claim result == min(front, count)
  claim @head == if count <= front { old @head } else { wrapped(old @head - distance, @size()) }
  claim @size() == (old self).size()
  claim every i in 0..front { identical(@items()[i], (old self).items()[i]) }
  claim every i in start + distance..start + distance + count {
    identical(@items()[i], (old self).items()[i - distance])
  }

  if count <= front { return @shift(start, count, distance) }
  copied = @shift(0, front, -distance)
  @turn(distance)
  copied
}

// Like `slide`, but keeps the records on both sides of the path. Those are next to each other,
// going around the ring, so together they're one side.
internal fn Ring.slide_between(edit self, start: Size, count: Size, distance: Int) -> Size {
  spec before = (old self).items()
  spec low = min(start, start + distance)
  spec high = max(start, start + distance) + count
  proved require 0 <= low and high <= @size()
  claim result == min(count, before.size - (high - low)) and @size() == before.size
  claim every i in 0..before.size { low <= i < high or identical(@items()[i], before[i]) }
  claim every i in start + distance..start + distance + count {
    identical(@items()[i], before[i - distance])
  }

  front = min(start, start + distance)
  back = @size() - max(start, start + distance) - count
  @turn(back)
  copied = @slide(back + front, back + start, count, distance)
  @turn(-back)
  copied
}

// Copies `count` records by `distance`, a contiguous piece at a time, and returns `count`. It
// begins at the leading end, so that no record is overwritten before it's been read.
internal fn Ring.shift(edit self, start: Size, count: Size, distance: Int) -> Size {
  spec before = (old self).items()
  spec size = before.size
  proved require start + count <= size
  proved require count == 0 or (count + distance.abs() <= size)
  claim result == count and @size() == size and @head == old @head
  claim every i in 0..size {
    spec from = wrapped(i - distance, size)
    identical(@items()[i], if start <= from < start + count { before[from] } else { before[i] })
  }

  var left = count
  while left > 0 {
    invariant 0 <= left <= count and @size() == size and @head == old @head
    invariant every i in 0..size {
      spec from = wrapped(i - distance, size)
      spec low = if distance > 0 { start + left } else { start }
      identical(
        @items()[i],
        if low <= from < low + count - left { before[from] } else { before[i] },
      )
    }

    decreases left

    if distance > 0 {
      source = @slot(start + left - 1) + 1
      target = @slot(start + left - 1 + distance) + 1
      piece = min(left, min(source, target))
      @slots.copy_items(source - piece, target - piece, piece)
      left -= piece
    } else {
      source = @slot(start + count - left)
      target = @slot(start + count - left + distance)
      piece = min(left, @size() - max(source, target))
      @slots.copy_items(source, target, piece)
      left -= piece
    }
  }

  count
}
