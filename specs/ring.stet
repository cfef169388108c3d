// What a ring holds, and where it is in memory.
part of ring

// What the ring holds, in order of offset.
pub spec fn Ring.items(self) -> [T] {
  opaque

  claim result.size == @slots.size

  @slots[@head..] + @slots[..@head]
}

// Which slot of the ring's memory holds the record at an offset.
pub spec fn Ring.slot_of(self, offset: Int) -> Int {
  require 0 <= offset < @slots.size
  claim 0 <= result < @slots.size and identical(@slots[result], @items()[offset])

  wrapped(@head + offset, @slots.size)
}

// The offset from 0 up to a ring's size that's the same as `offset`.
pub spec fn wrapped(offset: Int, size: Int) -> Int {
  opaque

  require size > 0
  claim 0 <= result < size
  claim if 0 <= offset < size { result == offset }
  claim if -size <= offset < 0 { result == offset + size }
  claim if size <= offset < 2 * size { result == offset - size }

  offset.floor_mod(size)
}
