// Applies one batch to a long list, and checks its result and how far it raised the process's peak
// memory. That peak never falls, so test/batch_memory.sh starts a process for each batch.
import ringlist { Change, Moved, RingList }
import unix { Process }

type Record = [Int; 8]
type Batch = List<Change<Record>>

const record_bytes = 64

data Mismatch { what: Text }

fn check(is_right: Bool, what: Str) {
  if not is_right { fail Mismatch { what } }
}

fn peak_bytes() -> Int {
  :ok(_, _, peak) = Process.resource_usage() else panic("a process can read its own usage")
  peak
}

fn numbered(start: Int, end: Int) -> List<Record> {
  List.filled_by(end - start, i => [start + i; 8])
}

fn pushed(size: Size) -> RingList<Record> {
  var list = RingList<Record>.new(record_bytes)
  for n in 0..size { list.push([n; 8]) }
  list
}

// Checks a list whose `size` records were numbered by their positions before a batch.
fn check_contents(list: RingList<Record>, size: Size, changes: Batch) {
  var position = 0, kept = 0
  sorted = changes.sorted_by(change => (change.start, change.end))
  for change in sorted + [Change { start: size, end: size }] {
    for n in kept..change.start {
      check(list.get(position) == [n; 8], "a kept record is wrong")
      position += 1
    }

    for record in change.records {
      check(list.get(position) == record, "a new record is wrong")
      position += 1
    }

    kept = change.end
  }

  check(list.size() == position, "the size is wrong")
}

// Returns the report, and the rise in the peak.
fn measure(edit list: RingList<Record>, changes: Batch) -> (Moved, Int) {
  size = list.size()
  peak = peak_bytes()
  moved = list.apply(changes)
  rise = peak_bytes() - peak
  check_contents(list, size, changes)
  (moved, rise)
}

data Example { changes: Batch, ring_size: Size, most_moved: Moved = Moved {}, most_megabytes: Int }

// Each is for a list of 4 million records.
fn example(name: Str) -> Example? {
  match name {
    "reload" => Example {
      changes: [Change { start: 0, end: 4_000_000, records: numbered(4_000_000, 8_200_000) }],
      ring_size: 8192,
      most_megabytes: 105,
    }
    "prepend" => Example {
      changes: [
        Change { start: 0, end: 0, records: numbered(4_000_000, 7_900_000) },
        Change { start: 400_000, end: 4_000_000 },
      ],
      ring_size: 8192,
      most_moved: Moved { rebuilt: 25_600_000 },
      most_megabytes: 115,
    }
    "roll_most" => Example {
      changes: [
        Change { start: 0, end: 3_686_400 },
        Change { start: 4_000_000, end: 4_000_000, records: numbered(4_000_000, 7_686_400) },
      ],
      ring_size: 4096,
      most_megabytes: 90,
    }
    "roll_half" => Example {
      changes: [
        Change { start: 4_000_000, end: 4_000_000, records: numbered(4_000_000, 6_000_000) },
        Change { start: 0, end: 2_000_000 },
      ],
      ring_size: 4096,
      most_moved: Moved { passed: 71_958_528 },
      most_megabytes: 90,
    }
    else => none
  }
}

fn run_example(name: Str) {
  var list = pushed(4_000_000)
  Example { changes, ring_size, most_moved, most_megabytes } = example(name)
    else fail Mismatch { what: "there's no such example" }

  (moved, rise) = measure(edit list, changes)
  check(list.ring_size() == ring_size, "the rings hold {list.ring_size()}")
  check(moved.rebuilt == most_moved.rebuilt and moved.bytes() <= most_moved.bytes(), "{moved}")
  check(rise <= most_megabytes * 1_000_000, "{name} raised the peak by {rise / 1_000_000} MB")
}

fn main() {
  [name] = Env.args() else fail Mismatch { what: "usage: batch_memory EXAMPLE" }
  run_example(name)
}
