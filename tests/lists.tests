// The lists that the tests start from, and a way to see where their records are in memory.
import ringlist { Moved, RingList }
import ../helpers { numbers }

// A list of the numbers from 0 up, added one at a time.
pub fn pushed(size: Size) -> RingList<Int> {
  var list = RingList<Int>.new(record_bytes: 8)
  for n in 0..size { list.push(n) }
  list
}

// The same numbers given in one call, which can make the rings larger.
pub fn extended(size: Size, record_bytes: Size = 8) -> RingList<Int> {
  var list = RingList<Int>.new(record_bytes)
  list.extend(numbers(0, size))
  list
}

// A list whose rings have turned, so that copying one afresh would change its slots.
pub fn turned(size: Size) -> RingList<Int> {
  var list = RingList<Int>.new(record_bytes: 8)
  for n in 1..=size { list.insert(0, -n) }
  list
}

// Finds which slot of its ring each record is in. A full ring's first slice ends at its last slot,
// so the last ring is filled up first, which moves nothing.
pub fn slots(list: RingList<Int>) -> Map<Int, Int> {
  ring_size = list.ring_size()
  var filled = copy list, found = Map<Int, Int>()
  while filled.size() % ring_size != 0 { expect filled.push(-1) == Moved {} }
  for position, record in list.list() {
    offset = position % ring_size
    start = position - offset
    slice = filled.slices_in(start, start + ring_size).first() else panic("the ring is full")
    found[record] = (offset - slice.size).floor_mod(ring_size)
  }

  found
}

// How many of the records that are in both lists are in different slots.
pub fn relocated(before: Map<Int, Int>, after: Map<Int, Int>) -> Int {
  after.count((record, slot) => before.get(record) is some(was) and was != slot)
}
