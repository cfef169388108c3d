// Applies one batch to a long list, and checks its result and how far it raised the process's peak
// memory. That peak never falls, so test/batch_memory.sh starts a process for each batch.
import random
import ringlist { Applied, Change, Moved, RingList }
import ./support {
  Mismatch, Record, check, numbered, peak_bytes, push_up_to, record_bytes, record_of,
}

type Batch = List<Change<Record>>

fn pushed(size: Size) -> RingList<Record> {
  var list = RingList<Record>.new(record_bytes)
  push_up_to(edit list, size)
  list
}

// Checks a list whose `size` records were numbered by their positions before a batch.
fn check_contents(list: RingList<Record>, size: Size, changes: Batch) {
  var position = 0, kept = 0
  sorted = changes.sorted_by(change => (change.start, change.end))
  for change in sorted + [Change { start: size, end: size }] {
    for n in kept..change.start {
      check(list.get(position) == record_of(n), "a kept record is wrong")
      position += 1
    }

    for record in change.records {
      check(list.get(position) == record, "a new record is wrong")
      position += 1
    }

    kept = change.end
  }

  check(list.size() == position, "the size is wrong")
}

// Returns the report, and the rise in the peak apart from the records of any undo.
fn measure(edit list: RingList<Record>, changes: Batch, wants_undo: Bool = false) -> (Moved, Int) {
  size = list.size()
  peak = peak_bytes()
  Applied { undo, moved } = if wants_undo {
    list.apply_with_undo(changes)
  } else {
    Applied<Record> { undo: [], moved: list.apply(changes) }
  }

  rise = peak_bytes() - peak - undo.sum(change => change.records.size) * record_bytes
  check_contents(list, size, changes)
  (moved, rise)
}

data Example { changes: Batch, ring_size: Size, most_moved: Moved = Moved {}, most_megabytes: Int }

// Each is for a list of 4 million records.
fn example(name: Str) -> Example? {
  match name {
    "reload" => Example {
      changes: [Change { start: 0, end: 4_000_000, records: numbered(4_000_000, 8_200_000) }],
      ring_size: 8192,
      most_megabytes: 105,
    }
    "prepend" => Example {
      changes: [
        Change { start: 0, end: 0, records: numbered(4_000_000, 7_900_000) },
        Change { start: 400_000, end: 4_000_000 },
      ],
      ring_size: 8192,
      most_moved: Moved { rebuilt: 25_600_000 },
      most_megabytes: 115,
    }
    "roll_most" => Example {
      changes: [
        Change { start: 0, end: 3_686_400 },
        Change { start: 4_000_000, end: 4_000_000, records: numbered(4_000_000, 7_686_400) },
      ],
      ring_size: 4096,
      most_megabytes: 90,
    }
    "roll_half" => Example {
      changes: [
        Change { start: 4_000_000, end: 4_000_000, records: numbered(4_000_000, 6_000_000) },
        Change { start: 0, end: 2_000_000 },
      ],
      ring_size: 4096,
      most_moved: Moved { passed: 71_958_528 },
      most_megabytes: 90,
    }
    else => none
  }
}

fn run_example(name: Str) {
  var list = pushed(4_000_000)
  Example { changes, ring_size, most_moved, most_megabytes } = example(name)
    else fail Mismatch { what: "there's no such example" }

  (moved, rise) = measure(edit list, changes)
  check(list.ring_size() == ring_size, "the rings hold {list.ring_size()}")
  check(moved.rebuilt == most_moved.rebuilt and moved.bytes() <= most_moved.bytes(), "{moved}")
  check(rise <= most_megabytes * 1_000_000, "{name} raised the peak by {rise / 1_000_000} MB")
}

// A list whose rings are in no order in memory, as after long use.
fn scattered(size: Size, edit rng: random.Rng) -> RingList<Record> {
  var list = pushed(min(size, 1_100_000))
  ring = numbered(0, list.ring_size())
  while list.size() + ring.size <= size {
    list.insert_all(rng.below(list.size() / ring.size) * ring.size, ring)
  }

  while list.size() < size { list.push(ring[0]) }
  for n in 0..size {
    if edit list.get(n) is some(record) { record = record_of(n) }
  }

  list
}

// Up to 128 removals, anywhere in the list, which take most of it. A few insertions or replacements
// then bring it to about `final_size` records, if it hasn't more. Each length is in whole `unit`s.
fn drawn_batch(size: Size, final_size: Size, unit: Size, edit rng: random.Rng) -> Batch {
  count = 1 + rng.below(1 << rng.below(8))
  edges = ([0, size] + List.filled_by(count - 1, _ => rng.below(size))).sorted()
  var changes: Batch = List.filled_by(count, i => {
    room = edges[i + 1] - edges[i]
    removed = (room - (room >> (1 + rng.below(7)))) / unit * unit
    start = edges[i] + rng.below(room - removed + 1)
    Change<Record> { start, end: start + removed }
  })

  missing = final_size - size + changes.sum(change => change.end - change.start)
  shares = 1 + rng.below(2)
  for _ in 0..shares {
    inserted = max(missing, 0) / shares / unit * unit
    at = [0, size, edges[rng.below(count)]][rng.below(3)]
    changes.push(Change { start: at, end: at, records: numbered(-inserted, 0) })
  }

  if rng.below(3) == 0 {
    replacing = changes.pop() else panic("an insertion was just added")
    changes[rng.below(count)].records = take replacing.records
  }

  changes.sort_by(change => (change.start, change.end))
  if rng.below(2) == 0 { changes.reverse() }
  changes
}

// Rings of r suit from r² / 64 to r² / 4 records, so the seed picks whether they stay or change.
fn run_drawn(seed: u32) {
  var rng = random.new(seed)
  size = 1_000_000 + rng.below(3_000_000)

  // One call gives a list larger rings. Its records are kept, so the process stays at its peak.
  given = if seed % 4 == 3 { numbered(0, max(size, 2_100_000)) } else { [] }
  var list = if not given.is_empty() {
    RingList<Record>.new(record_bytes)
  } else if rng.below(2) == 0 {
    pushed(size)
  } else {
    scattered(size, edit rng)
  }

  list.extend(given)
  before = list.size()
  square = list.ring_size() * list.ring_size()
  final_size = match seed % 4 {
    0 | 1 => min(before / 2 + rng.below(before), square / 4)
    2 => square / 4 + 1 + rng.below(before / 8)
    else => square / 64 - 1 - rng.below(before / 8)
  }

  // Changes of whole rings are made one at a time, and most others in one pass.
  old_ring_size = list.ring_size()
  changes = drawn_batch(before, final_size, if seed % 4 == 0 { old_ring_size } else { 1 }, edit rng)
  (_, rise) = measure(edit list, changes, wants_undo: rng.below(4) == 0)
  rings = 2 * changes.size * min(old_ring_size, list.ring_size())
  limit = (max(before, list.size()) * 4 / 3 + rings - before) * record_bytes
  check(rise <= limit, "seed {seed} raised the peak by {rise} bytes, and the limit is {limit}")
  check(given.is_empty() or given == numbered(0, before), "the caller's records changed")
}

fn main() {
  [name] = Env.args() else fail Mismatch { what: "usage: batch_memory EXAMPLE|SEED" }
  if name.to_int() is some(seed) { run_drawn(u32(seed)) } else { run_example(name) }
}
