// These tests use tiny rings, so that they can try every position in every shape of chain.
import ./helpers { numbers, plain_result }

// A chain in which each record is its own position. Each ring's head is `turn` slots past the
// previous one's, and a vacant slot holds -1.
fn numbered(bits: RingBits, size: Size, turn: Size) -> Chain<Int> {
  var chain = Chain<Int>.new(bits, record_bytes: 8)
  chain.reserve(size, -1)
  for index, edit ring in chain.rings {
    for _ in 0..(index + 1) * turn { _ = ring.push_back(-1) }
  }

  for position in 0..size {
    chain.rings[position / chain.ring_size()].at(position) = position
  }

  chain.size = size
  chain
}

fn contents(chain: Chain<Int>) -> List<Int> {
  List.filled_by(chain.size, position => chain.get(position) else panic("a record is missing"))
}

// Tells apart the slots of a position's ring. A run from a record goes to the end of its ring's
// memory, so the run's length tells the slot.
fn slot_at(chain: Chain<Int>, position: Int) -> Int {
  chain.rings[position / chain.ring_size()].run(position, chain.ring_size()).size
}

// Finds where each record is in memory, as a ring and a slot.
fn addresses(chain: Chain<Int>) -> Map<Int, (Int, Int)> {
  var found = Map<Int, (Int, Int)>()
  for position, record in contents(chain) {
    found[record] = (position / chain.ring_size(), slot_at(chain, position))
  }

  found
}

// Works out what an edit copied by comparing memory, without asking the edit.
fn observed(before: Chain<Int>, after: Chain<Int>) -> Copies {
  old_addresses = addresses(before)
  var copies = Copies {}
  for record, (ring, slot) in addresses(after) {
    (old_ring, old_slot) = old_addresses.get(record) else continue
    if ring != old_ring { copies.passed += 1 } else if slot != old_slot { copies.shifted += 1 }
  }

  copies
}

test "get finds nothing outside the list, even in a vacant slot" {
  chain = numbered(2, 6, 1)
  expect chain.get(0) == 0 and chain.get(5) == 5
  expect chain.get(each(-1, 6, 8, Int.min_value(), Int.max_value())) is none
}

test "an insertion shifts the shorter side, and passes one record to each later ring" {
  size = each(0..=33)
  before = numbered(3, size, each(0, 1, 3))
  for at in 0..=size {
    var chain = copy before
    copies = chain.insert(at, 100)
    expect contents(chain) == numbers(0, at) + [100] + numbers(at, size)
    expect copies == observed(before, chain)

    // A full ring's last record is passed on, so it's on neither side.
    expect copies.shifted == min(at % 8, min(size - at, 7 - at % 8))
    expect copies.passed == size / 8 - at / 8
  }
}

test "a removal shifts the shorter side, and takes one record from each later ring" {
  size = each(1..=33)
  before = numbered(3, size, each(0, 1, 3))
  for at in 0..size {
    var chain = copy before
    (record, copies) = chain.remove(at)
    expect record == at
    expect contents(chain) == numbers(0, at) + numbers(at + 1, size)
    expect copies == observed(before, chain)
    expect copies.shifted == min(at % 8, min(size - at - 1, 7 - at % 8))
    expect copies.passed == (size - 1) / 8 - at / 8
  }
}

test "a shrinking chain frees its rings, apart from one spare" {
  var chain = numbered(2, 17, 1)
  _ = chain.remove(0)
  expect chain.rings.size == 5
  for _ in 0..12 { _ = chain.remove(0) }
  expect chain.rings.size == 2
}

test "the slices of every range hold its records, in at most two pieces for each ring" {
  chain = numbered(2, 14, each(0..4))
  for start in 0..=14 {
    for end in start..=14 {
      slices = chain.slices(start, end).list()
      expect slices.flat_map(slice => slice.list()) == numbers(start, end)
      expect slices.all(slice => not slice.is_empty())
      expect slices.size <= 2 * (end.ceil_div(4) - start / 4)
    }
  }
}

// How far the records after a range slide, with rings of 8. It's negative if the range is rounded
// up to whole rings.
fn remainder(count: Int, back_size: Int) -> Int {
  is_rounded_up = match count % 8 {
    5 => back_size >= 32
    6 | 7 => back_size >= 16
    else => false
  }

  if is_rounded_up { count % 8 - 8 } else { count % 8 }
}

// The positions from `start` to `end` that are in another ring after moving by `distance`.
fn crossers(start: Int, end: Int, distance: Int) -> List<Int> {
  numbers(start, end).filter(position => (position + distance).floor_div(8) != position / 8)
}

fn crossings(start: Int, end: Int, distance: Int) -> Int { crossers(start, end, distance).size }

test "every range insertion gives what a plain list would" {
  size = each(0..=42)
  before = numbered(3, size, each(0, 3))
  for at in 0..=size {
    for count in 0..=18 {
      var chain = copy before
      records = numbers(100, 100 + count)
      copies = chain.insert_all(at, records)
      expect contents(chain) == numbers(0, at) + records + numbers(at, size)

      // Rounding up adds a ring that the slide may empty again, and that one is kept as the spare.
      distance = remainder(count, size - at)
      expect chain.rings.size == (size + count + max(-distance, 0)).ceil_div(8)
      expect copies.passed == crossings(at, size, distance)
      if distance != count {
        expect copies.shifted == min(at % 8, min(size - at, 8 - at % 8))
      } else if count == 0 {
        expect copies == Copies {}
      } else {
        // The records that are pushed out of the ring are on neither side.
        expect copies.shifted == min(at % 8, min(size - at, max(8 - count - at % 8, 0)))
        expect copies == observed(before, chain)
      }

      // Rounding up never costs more than it saves.
      if distance < 0 {
        expect copies.shifted + copies.passed <= crossings(at, size, count % 8)
      }
    }
  }
}

test "every range removal gives what a plain list would" {
  size = each(0..=42)
  before = numbered(3, size, each(0, 3))
  for start in 0..=size {
    for end in start..=size {
      var chain = copy before
      copies = chain.remove_range(start, end)
      expect contents(chain) == numbers(0, start) + numbers(end, size)
      expect chain.rings.size <= chain.size.ceil_div(8) + 1

      count = end - start
      distance = remainder(count, size - end)
      expect copies.passed == crossings(end, size, -distance)
      if distance != count {
        expect copies.shifted == min(start % 8, min(size - end, 8 - start % 8))
      } else if count == 0 {
        expect copies == Copies {}
      } else {
        // A range that reaches the end of its ring leaves no back side there.
        expect copies.shifted == min(start % 8, min(size - end, max(8 - start % 8 - count, 0)))
        expect copies == observed(before, chain)
      }

      if distance < 0 {
        expect copies.shifted + copies.passed <= crossings(end, size, -(count % 8))
      }
    }
  }
}

// Adding or dropping rings renumbers the later ones, so only a record's slot can show that it was
// copied. A copy may land in the same slot of another ring, but not in both of these layouts.
fn two_layouts(size: Size) -> List<Chain<Int>> { [numbered(3, size, 0), numbered(3, size, 3)] }

// The records that an edit left in other slots, in any of the layouts.
fn copied_by(layouts: [Chain<Int>], change: fn(edit Chain<Int>) -> Copies) -> (Set<Int>, Copies) {
  var copied = Set<Int>(), reported = Copies {}
  for before in layouts {
    var chain = copy before
    reported = change(edit chain)
    old_addresses = addresses(before)
    for record, (_, slot) in addresses(chain) {
      if old_addresses.get(record) is some((_, old_slot)) and slot != old_slot {
        copied.add(record)
      }
    }
  }

  (copied, reported)
}

// An edit cuts a ring at `at`, and slides the records from `back_start` on by `distance`. It may
// copy one side of that ring and the records that change rings, and must report just those.
fn expect_honest_report(
  size: Size,
  at: Int,
  back_start: Int,
  distance: Int,
  copied: Set<Int>,
  reported: Copies,
) {
  front = numbers(at - at % 8, at)
  back = numbers(back_start, min(back_start + 8 - at % 8, size))
  passed = crossers(back_start, size, distance)
  expect reported == Copies { shifted: min(front.size, back.size), passed: passed.size }
  expect [front, back].any(
    side => side.size == reported.shifted and copied == Set.of(side + passed)
  )
}

test "an insertion that adds whole rings copies only the records that it reports" {
  size = each(0..=42)
  layouts = two_layouts(size)
  for at in 0..=size {
    for count in 1..=18 {
      distance = remainder(count, size - at)
      if distance == count { continue }
      records = numbers(100, 100 + count)
      (copied, reported) = copied_by(layouts, (edit chain) => chain.insert_all(at, records))
      expect_honest_report(size, at, back_start: at, distance, copied, reported)
    }
  }
}

test "a removal that drops whole rings copies only the records that it reports" {
  size = each(0..=42)
  layouts = two_layouts(size)
  for start in 0..=size {
    for end in start..=size {
      distance = remainder(end - start, size - end)
      if distance == end - start { continue }
      (copied, reported) = copied_by(layouts, (edit chain) => chain.remove_range(start, end))
      expect_honest_report(size, start, back_start: end, -distance, copied, reported)
    }
  }
}

test "a rebuild keeps the records, whether the rings grow or shrink" {
  size = each(0..=34)
  var chain = numbered(3, size, 3)
  bits = each(1, 2, 4, 6)
  chain.rebuild(bits)
  expect contents(chain) == numbers(0, size)
  expect chain.ring_size() == 1 << bits and chain.rings.size == size.ceil_div(1 << bits)
}

// Every batch of two changes, where each has one of these numbers of new records.
fn pairs_of_changes(size: Size, counts: [Int]) -> List<List<Change<Int>>> {
  var batches = List<List<Change<Int>>>()
  for first in changes_from(0, size, counts, first_record: 100) {
    for second in changes_from(first.end, size, counts, first_record: 200) {
      batches.push([first, second])
    }
  }

  batches
}

fn changes_from(from: Int, size: Size, counts: [Int], first_record: Int) -> List<Change<Int>> {
  var changes = List<Change<Int>>()
  for start in from..=size {
    for end in start..=size {
      for count in counts {
        changes.push(Change { start, end, records: numbers(first_record, first_record + count) })
      }
    }
  }

  changes
}

test "changes that are made in turn give what a plain list would" {
  size = each(0, 1, 4, 11)
  before = numbered(2, size, 1)
  for changes in pairs_of_changes(size, [0, 1, 6]) {
    var chain = copy before
    _ = chain.apply_in_turn(batch.AsGiven { given: changes })
    expect contents(chain) == plain_result(numbers(0, size), changes)
    expect chain.rings.size <= chain.size.ceil_div(4) + 1
  }
}

test "dropping rings early changes neither the result nor what's copied" {
  before = numbered(each(1, 2), 22, 1)
  for changes in pairs_of_changes(22, [0, 3]) {
    var chain = copy before, by_hand = copy before, copies = Copies {}
    for change in reverse changes {
      copies.add(by_hand.replace(change.start, change.end, change.records))
    }

    expect chain.apply_in_turn(batch.AsGiven { given: changes }) == copies
    expect contents(chain) == plain_result(numbers(0, 22), changes)
  }
}

test "changes that are made in a rebuild give what a plain list would, and copy the kept records" {
  size = each(0, 1, 4, 11)
  bits = each(1, 3)
  before = numbered(2, size, 1)
  for changes in pairs_of_changes(size, [0, 3]) {
    var chain = copy before
    copied = chain.apply_in_rebuild(batch.AsGiven { given: changes }, bits)
    expect contents(chain) == plain_result(numbers(0, size), changes)
    expect copied == contents(chain).count(record => record < size)
    expect chain.ring_size() == 1 << bits and chain.rings.size == chain.size.ceil_div(1 << bits)
  }
}

test "a rebuild first frees just the rings that are wholly inside a change's range" {
  changes = [Change<Int> { start: 3, end: 12 }, Change { start: 16, end: 23, records: [100] }]
  rings = numbered(2, 26, 1).into_kept_rings(batch.AsGiven { given: changes })
  expect rings.map(ring => ring.size()) == [4, 1, 1, 4, 1, 4, 4]
}

test "one pass gives what a plain list would, and copies just the records that it reports" {
  size = each(0, 1, 4, 11)
  before = numbered(2, size, each(0, 1))
  for changes in pairs_of_changes(size, [0, 1, 6]) {
    var chain = copy before
    plain = plain_result(numbers(0, size), changes)
    copies = chain.apply_in_one_pass(batch.AsGiven { given: changes }, plain.size, displaced: 0)
    expect contents(chain) == plain
    expect copies == observed(before, chain)
    expect chain.rings.size <= chain.size.ceil_div(4) + 1
  }
}

test "what a range edit will copy is foreseen exactly" {
  others = each(0..=42)
  before = numbered(3, others, 3)
  for at in 0..=others {
    for count in 0..=18 {
      var chain = copy before
      inserted = chain.insert_all(at, numbers(100, 100 + count))
      removed = chain.remove_range(at, at + count)
      expect before.foresee_copies(others, at, count) == inserted.shifted + inserted.passed
      expect before.foresee_copies(others, at, count) == removed.shifted + removed.passed
    }
  }
}

// What the edits of a range copy if they're called last change first, each after overwriting.
fn copies_of_separate_calls(before: Chain<Int>, changes: [Change<Int>]) -> Int {
  var chain = copy before, copies = Copies {}
  for change in reverse changes {
    overwritten = min(change.end - change.start, change.records.size)
    copies.add(chain.remove_range(change.start + overwritten, change.end))
    copies.add(chain.insert_all(change.start + overwritten, change.records[overwritten..]))
  }

  copies.shifted + copies.passed
}

test "a batch whose runs are all short copies exactly what the cheaper way by hand does" {
  size = each(0, 5, 14)
  before = numbered(2, size, 1)
  for changes in pairs_of_changes(size, [0, 1, 3, 6]) {
    var chain = copy before
    plain = plain_result(numbers(0, size), changes)
    copies = chain.apply(batch.AsGiven { given: changes }, plain.size)
    expect contents(chain) == plain

    var displaced = 0
    for position, record in plain { displaced += Int(record < size and record != position) }
    expect copies.shifted + copies.passed
      == min(displaced, copies_of_separate_calls(before, changes))
  }
}

// Moves a run in chains whose every slot holds a record, and checks that it and all the records
// outside its path are where they belong. Returns how many of those are in other slots, in either
// layout, and how many copies were reported.
fn carried(
  layouts: [Chain<Int>],
  start: Int,
  end: Int,
  distance: Int,
  carry: fn(edit Chain<Int>) -> Int,
) -> (Int, Int) {
  var copied = Set<Int>(), reported = 0
  for before in layouts {
    var chain = copy before
    reported = carry(edit chain)
    for record in 0..before.size {
      is_in_run = start <= record < end
      if not is_in_run and min(start, start + distance) <= record < max(end, end + distance) {
        continue
      }

      position = if is_in_run { record + distance } else { record }
      expect chain.get(position) == record
      if slot_at(chain, position) != slot_at(before, record) { copied.add(record) }
    }
  }

  (copied.size, reported)
}

test "whole rings move any distance by passing on the rest, and copy just what they report" {
  layouts = two_layouts(56)
  first = each(0..7)
  for count in 1..=7 - first {
    (start, end) = (8 * first, 8 * (first + count))
    for distance in numbers(-start, 0) + numbers(1, 57 - end) {
      (copied, reported) = carried(layouts, start, end, distance, (edit chain) => {
        chain.carry_rings(first, count, distance, in_batch: 0)
      })

      expect copied == reported
      expect reported <= 4 * (count + 1) and reported <= distance.abs() % 8 * count
    }
  }
}

test "a piece of a ring copies itself or what's beside its path, whichever is less" {
  layouts = two_layouts(32)
  start = each(0..32)
  for to in numbers(0, start) + numbers(start + 1, 32) {
    for count in 1..=8 - max(start % 8, to % 8) {
      (copied, reported) = carried(layouts, start, start + count, to - start, (edit chain) => {
        if start / 8 == to / 8 { return chain.carry_in_ring(start, count, to - start) }
        chain.carry_across(start, count, to - start)
      })

      expect copied == reported
      expect reported == min(count, min(start, to) % 8 + 8 - max(start, to) % 8 - count)
    }
  }
}

test "every run that's carried copies no more records than it has, and none unreported" {
  layouts = two_layouts(40)
  start = each(0..40)
  for end in start..=40 {
    for distance in numbers(-start, 0) + numbers(1, 41 - end) {
      (copied, reported) = carried(layouts, start, end, distance, (edit chain) => {
        copies = chain.carry_run(start, end, distance, in_batch: 0)
        copies.shifted + copies.passed
      })

      expect copied <= reported <= end - start
    }
  }
}

test "a run of any length moves with no more copies than it has records" (picks: [u16; 3]) {
  bits = each(6, 9, 10)
  layouts = [numbered(bits, 8192, 0), numbered(bits, 8192, 77)]
  start = Int(picks[0]) % 8192
  end = start + picks[1] % (8192 - start)
  distance = picks[2] % (8193 - (end - start)) - start
  if distance == 0 { return }
  (copied, reported) = carried(layouts, start, end, distance, (edit chain) => {
    copies = chain.move(start, end, distance, in_batch: 0)
    copies.shifted + copies.passed
  })

  expect copied <= reported <= end - start
}
