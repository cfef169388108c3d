// These tests use tiny rings, so that they can try every position in every shape of chain. The
// tests of the module's other parts do too, and use the helpers here.
import ./helpers { numbers }

// A chain in which each record is its own position. Each ring's head is `turn` slots past the
// previous one's, and a vacant slot holds -1.
fn numbered(bits: RingBits, size: Size, turn: Size) -> Chain<Int> {
  var chain = Chain<Int>.new(bits, Tuning.new(record_bytes: 8))
  chain.reserve(size, -1)
  for index, edit ring in chain.rings {
    for _ in 0..(index + 1) * turn { _ = ring.push_back(-1) }
  }

  for position in 0..size {
    chain.rings[position / chain.ring_size()].at(position) = position
  }

  chain.size = size
  chain
}

fn contents(chain: Chain<Int>) -> List<Int> {
  List.filled_by(chain.size, position => chain.get(position) else panic("a record is missing"))
}

// Tells apart the slots of a position's ring. A run from a record goes to the end of its ring's
// memory, so the run's length tells the slot.
fn slot_at(chain: Chain<Int>, position: Int) -> Int {
  chain.rings[position / chain.ring_size()].run(position, chain.ring_size()).size
}

// Finds where each record is in memory, as a ring and a slot.
fn addresses(chain: Chain<Int>) -> Map<Int, (Int, Int)> {
  var found = Map<Int, (Int, Int)>()
  for position, record in contents(chain) {
    found[record] = (position / chain.ring_size(), slot_at(chain, position))
  }

  found
}

// Works out what an edit copied by comparing memory, without asking the edit.
fn observed(before: Chain<Int>, after: Chain<Int>) -> Copies {
  old_addresses = addresses(before)
  var copies = Copies {}
  for record, (ring, slot) in addresses(after) {
    (old_ring, old_slot) = old_addresses.get(record) else continue
    if ring != old_ring { copies.passed += 1 } else if slot != old_slot { copies.shifted += 1 }
  }

  copies
}

test "get finds nothing outside the list, even in a vacant slot" {
  chain = numbered(2, 6, 1)
  expect chain.get(0) == 0 and chain.get(5) == 5
  expect chain.get(each(-1, 6, 8, Int.min_value(), Int.max_value())) is none
}

test "an insertion shifts the shorter side, and passes one record to each later ring" {
  size = each(0..=33)
  before = numbered(3, size, each(0, 1, 3))
  for at in 0..=size {
    var chain = copy before
    copies = chain.insert(at, 100)
    expect contents(chain) == numbers(0, at) + [100] + numbers(at, size)
    expect copies == observed(before, chain)

    // A full ring's last record is passed on, so it's on neither side.
    expect copies.shifted == min(at % 8, min(size - at, 7 - at % 8))
    expect copies.passed == size / 8 - at / 8
  }
}

test "a removal shifts the shorter side, and takes one record from each later ring" {
  size = each(1..=33)
  before = numbered(3, size, each(0, 1, 3))
  for at in 0..size {
    var chain = copy before
    (record, copies) = chain.remove(at)
    expect record == at
    expect contents(chain) == numbers(0, at) + numbers(at + 1, size)
    expect copies == observed(before, chain)
    expect copies.shifted == min(at % 8, min(size - at - 1, 7 - at % 8))
    expect copies.passed == (size - 1) / 8 - at / 8
  }
}

test "a shrinking chain frees its rings, apart from one spare" {
  var chain = numbered(2, 17, 1)
  _ = chain.remove(0)
  expect chain.rings.size == 5
  for _ in 0..12 { _ = chain.remove(0) }
  expect chain.rings.size == 2
}

test "the slices of every range hold its records, in at most two pieces for each ring" {
  chain = numbered(2, 14, each(0..4))
  for start in 0..=14 {
    for end in start..=14 {
      slices = chain.slices(start, end).list()
      expect slices.flat_map(slice => slice.list()) == numbers(start, end)
      expect slices.all(slice => not slice.is_empty())
      expect slices.size <= 2 * (end.ceil_div(4) - start / 4)
    }
  }
}

// How far the records after a range slide, with rings of 8. It's negative if the range is rounded
// up to whole rings.
fn remainder(count: Int, back_size: Int) -> Int {
  is_rounded_up = match count % 8 {
    5 => back_size >= 32
    6 | 7 => back_size >= 16
    else => false
  }

  if is_rounded_up { count % 8 - 8 } else { count % 8 }
}

// The positions from `start` to `end` that are in another ring after moving by `distance`.
fn crossers(start: Int, end: Int, distance: Int) -> List<Int> {
  numbers(start, end).filter(position => (position + distance).floor_div(8) != position / 8)
}

fn crossings(start: Int, end: Int, distance: Int) -> Int { crossers(start, end, distance).size }

test "every range insertion gives what a plain list would" {
  size = each(0..=42)
  before = numbered(3, size, each(0, 3))
  for at in 0..=size {
    for count in 0..=18 {
      var chain = copy before
      records = numbers(100, 100 + count)
      copies = chain.insert_all(at, records)
      expect contents(chain) == numbers(0, at) + records + numbers(at, size)

      // Rounding up adds a ring that the slide may empty again, and that one is kept as the spare.
      distance = remainder(count, size - at)
      expect chain.rings.size == (size + count + max(-distance, 0)).ceil_div(8)
      expect copies.passed == crossings(at, size, distance)
      if distance != count {
        expect copies.shifted == min(at % 8, min(size - at, 8 - at % 8))
      } else if count == 0 {
        expect copies == Copies {}
      } else {
        // The records that are pushed out of the ring are on neither side.
        expect copies.shifted == min(at % 8, min(size - at, max(8 - count - at % 8, 0)))
        expect copies == observed(before, chain)
      }

      // Rounding up never costs more than it saves.
      if distance < 0 {
        expect copies.shifted + copies.passed <= crossings(at, size, count % 8)
      }
    }
  }
}

test "every range removal gives what a plain list would" {
  size = each(0..=42)
  before = numbered(3, size, each(0, 3))
  for start in 0..=size {
    for end in start..=size {
      var chain = copy before
      copies = chain.remove_range(start, end)
      expect contents(chain) == numbers(0, start) + numbers(end, size)
      expect chain.rings.size <= chain.size.ceil_div(8) + 1

      count = end - start
      distance = remainder(count, size - end)
      expect copies.passed == crossings(end, size, -distance)
      if distance != count {
        expect copies.shifted == min(start % 8, min(size - end, 8 - start % 8))
      } else if count == 0 {
        expect copies == Copies {}
      } else {
        // A range that reaches the end of its ring leaves no back side there.
        expect copies.shifted == min(start % 8, min(size - end, max(8 - start % 8 - count, 0)))
        expect copies == observed(before, chain)
      }

      if distance < 0 {
        expect copies.shifted + copies.passed <= crossings(end, size, -(count % 8))
      }
    }
  }
}

// Adding or dropping rings renumbers the later ones, so only a record's slot can show that it was
// copied. A copy may land in the same slot of another ring, but not in both of these layouts.
fn two_layouts(size: Size) -> List<Chain<Int>> { [numbered(3, size, 0), numbered(3, size, 3)] }

// The records that an edit left in other slots, in any of the layouts.
fn copied_by(layouts: [Chain<Int>], change: fn(edit Chain<Int>) -> Copies) -> (Set<Int>, Copies) {
  var copied = Set<Int>(), reported = Copies {}
  for before in layouts {
    var chain = copy before
    reported = change(edit chain)
    old_addresses = addresses(before)
    for record, (_, slot) in addresses(chain) {
      if old_addresses.get(record) is some((_, old_slot)) and slot != old_slot {
        copied.add(record)
      }
    }
  }

  (copied, reported)
}

// An edit cuts a ring at `at`, and slides the records from `back_start` on by `distance`. It may
// copy one side of that ring and the records that change rings, and must report just those.
fn expect_honest_report(
  size: Size,
  at: Int,
  back_start: Int,
  distance: Int,
  copied: Set<Int>,
  reported: Copies,
) {
  front = numbers(at - at % 8, at)
  back = numbers(back_start, min(back_start + 8 - at % 8, size))
  passed = crossers(back_start, size, distance)
  expect reported == Copies { shifted: min(front.size, back.size), passed: passed.size }
  expect [front, back].any(
    side => side.size == reported.shifted and copied == Set.of(side + passed)
  )
}

test "an insertion that adds whole rings copies only the records that it reports" {
  size = each(0..=42)
  layouts = two_layouts(size)
  for at in 0..=size {
    for count in 1..=18 {
      distance = remainder(count, size - at)
      if distance == count { continue }
      records = numbers(100, 100 + count)
      (copied, reported) = copied_by(layouts, (edit chain) => chain.insert_all(at, records))
      expect_honest_report(size, at, back_start: at, distance, copied, reported)
    }
  }
}

test "a removal that drops whole rings copies only the records that it reports" {
  size = each(0..=42)
  layouts = two_layouts(size)
  for start in 0..=size {
    for end in start..=size {
      distance = remainder(end - start, size - end)
      if distance == end - start { continue }
      (copied, reported) = copied_by(layouts, (edit chain) => chain.remove_range(start, end))
      expect_honest_report(size, start, back_start: end, -distance, copied, reported)
    }
  }
}
