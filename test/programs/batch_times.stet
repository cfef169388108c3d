// Times batches on ten million records against the same changes made by separate calls. With the
// argument "drawn", it times drawn batches and not the examples.
import random
import ringlist { Change, RingList }

type Batch = List<Change<Int>>

const size = 10_000_000

// The slowest drawn batches take about 1.5 times as long, and so come out on either side of that.
const most_example_ratio = 1.5
const most_drawn_ratio = 1.75

data TooSlow { batches: Int }

// Each change here only inserts or only removes.
fn apply_by_hand(edit list: RingList<Int>, changes: Batch) {
  for change in reverse changes {
    list.remove_range(change.start, change.end)
    list.insert_all(change.start, change.records)
  }
}

fn seconds<E>(work: fn() fails E) -> F64 {
  start = Clock.monotonic()
  work()
  (Clock.monotonic() - start).float_seconds()
}

// Whether a batch and its undo are each quick enough. Other work on the machine only adds time, so
// this compares the best times, and takes more rounds while they're too far apart.
fn is_quick(edit list: RingList<Int>, name: Str, changes: Batch, most_ratio: F64) -> Bool {
  batches = [changes, list.apply_with_undo(changes).undo]
  list.apply(batches[1])
  var together = [F64.infinity(); 2], apart = [F64.infinity(); 2], ratio = 0.0
  for round in 1..=40 {
    for i, batch in batches {
      together[i] = min(together[i], seconds(() => { list.apply(batch) }))
    }

    for i, batch in batches {
      apart[i] = min(apart[i], seconds(() => apply_by_hand(edit list, batch)))
    }

    ratio = max(together[0] / apart[0], together[1] / apart[1])
    if round >= 5 and ratio <= most_ratio { break }
  }

  Console.print("{ratio.to_fixed(2)} times as long as separate calls: {name}")
  ratio <= most_ratio
}

fn insertions(length: Size, positions: [Int]) -> Batch {
  positions.map(at => Change { start: at, end: at, records: List.filled(length, -1) })
}

fn examples() -> List<(Text, Batch)> {
  [
    ("four of 4,096", insertions(4096, [1000, 2000, 3000, 4000])),
    ("two of 8,192", insertions(8192, [1000, 2000])),
    ("three of 8,000", insertions(8000, [1000, 1_001_000, 2_001_000])),
    ("twenty of 1,000", insertions(1000, List.filled_by(20, i => 1000 * (i + 1)))),
  ]
}

// Up to 2,048 changes, after one that may set all the records off by part of a ring. Their length
// makes separate calls copy about as much as the list has, where the choice of a way is hardest.
fn drawn(seed: u32, ring_size: Size) -> (Text, Batch) {
  var rng = random.new(seed)
  count = 2 + rng.below(2 << rng.below(11))
  step = (size >> (2 * rng.below(3))) / count
  length = (ring_size * (2 + rng.below(5)) / (2 * count)).clamp(1, step - 1)
  first = [0, 1, ring_size / 2, rng.below(6 * ring_size)][rng.below(4)]
  alternates = rng.below(3) > 0
  var changes = insertions(first, [0])
  for index in 0..count {
    start = index * step + rng.below(step - length)
    changes += if alternates and index % 2 == 1 {
      [Change<Int> { start, end: start + length }]
    } else {
      insertions(length, [start])
    }
  }

  ("seed {seed}, {count} of {length} after one of {first}, every {step}", changes)
}

fn main() {
  var list = RingList<Int>.new(record_bytes: 8), slow = 0
  list.extend(List.filled_by(size, n => n))
  (batches, most_ratio) = if Env.args() is ["drawn"] {
    (List.filled_by(400, seed => drawn(u32(seed), list.ring_size())), most_drawn_ratio)
  } else {
    (examples(), most_example_ratio)
  }

  for (name, changes) in batches {
    slow += Int(not is_quick(edit list, name, changes, most_ratio))
  }

  if slow > 0 { fail TooSlow { batches: slow } }
}
