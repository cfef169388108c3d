// Times batches against the same changes made by separate calls, and then in other orders. The
// argument is the number of records, apart from in the last part, which has ten million.
import random
import ringlist { Change, RingList }

type Batch = List<Change<Int>>

// Makes the changes last first, each by the quickest call that there is for it.
fn apply_by_hand(edit list: RingList<Int>, changes: [Change<Int>]) {
  for change in reverse changes {
    overwritten = min(change.end - change.start, change.records.size)
    for offset, record in change.records[..overwritten] {
      if edit list.get(change.start + offset) is some(place) { place = record }
    }

    at = change.start + overwritten
    match change.records.size - (change.end - change.start) {
      0 => {}
      1 => { list.insert(at, change.records[overwritten]) }
      -1 => { list.remove(at) }
      growth if growth > 0 => { list.insert_all(at, change.records[overwritten..]) }
      else => { list.remove_range(at, change.end) }
    }
  }
}

// Applies a batch and its undo by turns for a fifth of a second, and returns the mean time of one
// in microseconds.
fn time_batch<E>(
  size: Size,
  changes: Batch,
  apply: fn(edit RingList<Int>, [Change<Int>]) fails E,
) -> F64 {
  var list = RingList<Int>.new(record_bytes: 8)
  list.extend(List.filled_by(size, n => n))
  undo = list.apply_with_undo(changes).undo
  start = Clock.monotonic()
  var rounds = 0
  while Clock.monotonic() - start < 200ms {
    // A longer run has fewer readings of the clock.
    for _ in 0..=rounds / 8 {
      apply(edit list, undo)
      apply(edit list, changes)
      rounds += 1
    }
  }

  (Clock.monotonic() - start).float_seconds() * 1e6 / F64(2 * rounds)
}

fn compare(name: Str, size: Size, changes: Batch) {
  times = [
    time_batch(size, changes, (edit list, batch) => { list.apply(batch) }),
    time_batch(size, changes, (edit list, batch) => { _ = list.apply_with_undo(batch) }),
    time_batch(size, changes, apply_by_hand),
  ]

  print_row(name, times)
}

// Also times a refusal at the very last change, and one sort of the changes for comparison.
fn compare_order(name: Str, size: Size, changes: Batch) {
  wrong = changes + [changes[0]]
  times = [
    time_batch(size, changes, (edit list, batch) => { list.apply(batch) }),
    time_batch(size, changes, (edit list, batch) => { _ = list.apply_with_undo(batch) }),
    time_batch(size, changes, (edit list, _) => {
      _ = list.apply(wrong) catch _ {}
    }),
    time_batch(size, changes, (edit _list, _) => {
      _ = changes.sorted_by(change => (change.start, change.end))
    }),
  ]

  print_row(name, times)
}

fn print_row(name: Str, times: [F64]) {
  Console.print("{name.pad_end(36)}{times.map(time => time.to_fixed(1).pad_start(12)).join("")}")
}

// Removes `count` ranges of `length` records, at even steps through the first `span` records.
fn removals(count: Size, length: Size, span: Size) -> Batch {
  List.filled_by(count, i => {
    start = (2 * i + 1) * (span - length) / (2 * count)
    Change<Int> { start, end: start + length }
  })
}

// Inserts `count` ranges of `length` records, `step` apart from position 1,000 on.
fn insertions(count: Size, length: Size, step: Size) -> Batch {
  List.filled_by(count, i => {
    Change { start: 1000 + i * step, end: 1000 + i * step, records: List.filled(length, -1) }
  })
}

fn compare_long_changes() {
  size = 10_000_000
  Console.print("{size.with_commas()} records, in µs: apply, with undo, separate calls")
  compare("4 insertions of 4,096", size, insertions(4, 4096, 1000))
  compare("2 insertions of 8,192", size, insertions(2, 8192, 1000))
  compare("3 insertions of 8,000", size, insertions(3, 8000, 1_000_000))
  compare("20 insertions of 1,000", size, insertions(20, 1000, 1000))
  compare("100,000 records overwritten", size, List.filled_by(100_000, i => {
    Change { start: 100 * i, end: 100 * i + 1, records: [-1] }
  }))

  // The slowest shape known: every run moves by half a ring, and is too short to share well.
  var changes = insertions(100, 200, size / 100)
  for index in 1..100 by 2 {
    changes[index] = Change { start: changes[index].start, end: changes[index].start + 200 }
  }

  compare("1 of 8,192, and 100 of 200 by turns", size, insertions(1, 8192, 0) + changes)
}

fn main() -> u8 {
  if Env.args() is [arg] and arg.to_int() is some(size) and size >= 1_000_000 {
    Console.print(
      "{size.with_commas()} records of 8 bytes, in µs: apply, with undo, separate calls"
    )
    for count in [1, 3, 10, 100, 1000, 10_000, 100_000] {
      compare("{count.with_commas()} of one record", size, removals(count, 1, size))
    }

    for count in [3, 100, 1000] {
      compare("{count.with_commas()} of 100 records", size, removals(count, 100, size))
    }

    compare("10,000 of one record, near the front", size, removals(10_000, 1, 50_000))

    Console.print("In other orders, in µs: apply, with undo, refused, one sort")
    var changes = removals(100_000, 1, size), rng = random.new(2027)
    compare_order("100,000 of one record, in order", size, changes)
    changes.reverse()
    compare_order("100,000 of one record, last first", size, changes)
    rng.shuffle(edit changes)
    compare_order("100,000 of one record, shuffled", size, changes)
    compare_long_changes()
    return 0
  }

  Log.line("usage: batches RECORDS, with a million or more")
  2
}
