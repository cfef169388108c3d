// The batches that several files of tests use, and a way to generate more.
import ringlist { Change }
import ../helpers { change, numbers }

// A batch for a list of ten records.
pub const patch: List<Change<Int>> = [
  change(1, 3, [100]),
  change(3, 3, [101, 102]),
  change(3, 3, [103]),
  change(8, 10, []),
]

// Removes every tenth of a million records.
pub fn every_tenth_last_first() -> List<Change<Int>> {
  List.filled_by(100_000, i => change(999_990 - 10 * i, 999_991 - 10 * i, []))
}

// How far a change is from the one before, how many records it removes, and how many it inserts.
pub data Sketch { gap: Length, removed: Length, inserted: Length }
pub type Length = nothing | one | few(u8) | many(u16)
pub type Sketches = List<Sketch> where it.size <= 30

fn Length.count(self) -> Int {
  match self {
    :nothing => 0
    :one => 1
    :few(count) => count
    :many(count) => count % 1000
  }
}

// Cuts the sketches down to fit the list. Each new record is `next` or above, and no two are alike.
// The gaps are `spread` times as long.
pub fn sketched(sketches: [Sketch], size: Size, next: Int, spread: Int = 1) -> List<Change<Int>> {
  var changes = List<Change<Int>>(), end = 0
  for index, sketch in sketches {
    start = min(end + spread * sketch.gap.count(), size)
    end = min(start + sketch.removed.count(), size)
    first = next + index * 1000
    changes.push(change(start, end, numbers(first, first + sketch.inserted.count())))
  }

  changes
}
