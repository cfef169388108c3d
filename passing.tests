// The plain version, which passes one record at a time.
fn plain_pass_along(edit rings: [Ring<Int>], distance: Int) {
  size = rings[0].size()
  if distance > 0 {
    for index in reverse 0..rings.size - 1 {
      for k in 0..distance {
        rings[index + 1].at(k) = rings[index].at(size - distance + k)
      }

      rings[index].turn(distance)
    }
  } else {
    for index in 1..rings.size {
      for k in 0..-distance {
        rings[index - 1].at(size + distance + k) = rings[index].at(k)
      }

      rings[index].turn(distance)
    }
  }
}

// Rings in which no two records are alike. Each one's head is `turn` slots from the one before's.
fn numbered(ring_count: Size, ring_size: Size, turn: Int) -> List<Ring<Int>> {
  List.filled_by(ring_count, index => {
    var ring = Ring.new(ring_size, 0)
    ring.turn(index * turn)
    for offset in 0..ring_size { ring.at(offset) = index * ring_size + offset }
    ring
  })
}

// Rings are equal only if their heads and all their slots are.
fn expect_same_as_plain(before: List<Ring<Int>>, distance: Int, tuning: Tuning) {
  var fast = copy before, plain = copy before
  pass_along(edit fast, distance, tuning)
  plain_pass_along(edit plain, distance)
  expect fast == plain
}

// A large `record_bytes` makes a small row take the paths that are meant for a large one.
test "every distance gives the plain version's rings, whatever size the records are said to be" {
  before = numbered(each(1, 2, 8, 9, 10, 19), 128, each(0, 37))
  tuning = Tuning.new(record_bytes: each(0, 8, 1 << 14, 1 << 56))
  for count in 1..128 {
    expect_same_as_plain(before, count, tuning)
    expect_same_as_plain(before, -count, tuning)
  }
}

test "a row that's too large for the cache gives the plain version's rings" {
  before = numbered(130, 1024, 777)
  distance = each(1, -1) * each(1, 50, 511, 512, 1023)
  expect_same_as_plain(before, distance, Tuning.new(record_bytes: 8))
}

// The rows are just too short to share, and then have a full last part, one of a single ring, and
// as many parts as there can be. test/large.stet runs the parts on real threads.
test "a row that's shared among cores gives the plain version's rings" {
  before = numbered(each(47, 48, 49, 72, 192, 193, 250), 128, each(0, 37))
  distance = each(1, -1) * each(1, 63, 64, 127)
  expect_same_as_plain(before, distance, Tuning.new(record_bytes: 1 << 20))
}

test "a short row that's shared because its batch is long gives the plain version's rings" {
  before = numbered(each(7, 8, 9, 32, 33, 47), 128, each(0, 37))
  distance = each(1, -1) * each(1, 63, 64, 127)
  var tuning = Tuning.new(record_bytes: 1 << 17)
  tuning.begin_batch(displaced: 1000)
  expect_same_as_plain(before, distance, tuning)
}

test "generated rows give the plain version's rings" (rings: u8, turn: u8, pick: i8, scale: u8) {
  distance = if pick == 0 { 255 } else { Int(pick) }
  tuning = Tuning.new(record_bytes: 1 << (scale % 24))
  expect_same_as_plain(numbered(1 + rings % 100, 256, turn), distance, tuning)
}

test "a single record passes through a row of any length as it would through a plain list" {
  count = each(0, 1, 2, 24, 25, 512, 513, 514, 700)
  var rings = numbered(count, 4, 1)
  expect pass_one_forward(edit rings, -1) == 4 * count - 1
  for position in 0..4 * count { expect rings[position / 4].at(position) == position - 1 }
  expect pass_one_back(edit rings, 4 * count - 1) == -1
  expect rings == numbered(count, 4, 1)
}
