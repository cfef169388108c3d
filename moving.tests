import ./helpers { numbers }

// Moves a run in chains whose every slot holds a record, and checks that it and all the records
// outside its path are where they belong. Returns how many of those are in other slots, in either
// layout, and how many copies were reported.
fn carried(
  layouts: [Chain<Int>],
  start: Int,
  end: Int,
  distance: Int,
  carry: fn(edit Chain<Int>) -> Int,
) -> (Int, Int) {
  var copied = Set<Int>(), reported = 0
  for before in layouts {
    var chain = copy before
    reported = carry(edit chain)
    for record in 0..before.size {
      is_in_run = start <= record < end
      if not is_in_run and min(start, start + distance) <= record < max(end, end + distance) {
        continue
      }

      position = if is_in_run { record + distance } else { record }
      expect chain.get(position) == record
      if slot_at(chain, position) != slot_at(before, record) { copied.add(record) }
    }
  }

  (copied.size, reported)
}

test "whole rings move any distance by passing on the rest, and copy just what they report" {
  layouts = two_layouts(56)
  first = each(0..7)
  for count in 1..=7 - first {
    (start, end) = (8 * first, 8 * (first + count))
    for distance in numbers(-start, 0) + numbers(1, 57 - end) {
      (copied, reported) = carried(layouts, start, end, distance, (edit chain) => {
        chain.carry_rings(first, count, distance)
      })

      expect copied == reported
      expect reported <= 4 * (count + 1) and reported <= distance.abs() % 8 * count
    }
  }
}

test "a piece of a ring copies itself or what's beside its path, whichever is less" {
  layouts = two_layouts(32)
  start = each(0..32)
  for to in numbers(0, start) + numbers(start + 1, 32) {
    for count in 1..=8 - max(start % 8, to % 8) {
      (copied, reported) = carried(layouts, start, start + count, to - start, (edit chain) => {
        if start / 8 == to / 8 { return chain.carry_in_ring(start, count, to - start) }
        chain.carry_across(start, count, to - start)
      })

      expect copied == reported
      expect reported == min(count, min(start, to) % 8 + 8 - max(start, to) % 8 - count)
    }
  }
}

test "every run that's carried copies no more records than it has, and none unreported" {
  layouts = two_layouts(40)
  start = each(0..40)
  for end in start..=40 {
    for distance in numbers(-start, 0) + numbers(1, 41 - end) {
      (copied, reported) = carried(layouts, start, end, distance, (edit chain) => {
        copies = chain.carry_run(start, end, distance)
        copies.shifted + copies.passed
      })

      expect copied <= reported <= end - start
    }
  }
}

test "a run of any length moves with no more copies than it has records" (picks: [u16; 3]) {
  bits = each(6, 9, 10)
  layouts = [numbered(bits, 8192, 0), numbered(bits, 8192, 77)]
  start = Int(picks[0]) % 8192
  end = start + picks[1] % (8192 - start)
  distance = picks[2] % (8193 - (end - start)) - start
  if distance == 0 { return }
  (copied, reported) = carried(layouts, start, end, distance, (edit chain) => {
    copies = chain.move_run(start, end, distance)
    copies.shifted + copies.passed
  })

  expect copied <= reported <= end - start
}
