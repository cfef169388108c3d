// Makes range edits and batches in a list that's long enough for them to use several cores, and
// prints all that a caller can see of them. test/cores.sh compares what it prints on different
// numbers.
import random
import ringlist { Change, Moved, RingList }
import ./support { Record, numbered, record_bytes }

const size = 600_000
const rounds = 60

// The README says that an edit may use several cores from these sizes on.
const shared_row_bytes = 16 << 20
const shared_pass_bytes = 512 << 10

data TooFewShared { edits: Int }

fn mix(digest: Int, number: Int) -> Int { (digest *% 1_000_003) +% number }

// The digest depends on every record, and on where each slice ends.
fn print_edit(list: RingList<Record>, moved: Moved) {
  var digest = 0
  for slice in list.slices() {
    digest = mix(digest, slice.size)
    for record in slice {
      for word in record { digest = mix(digest, word) }
    }
  }

  Console.print("{moved}, {list.size()} records in rings of {list.ring_size()}, digest {digest}")
}

fn main() {
  var list = RingList<Record>.new(record_bytes), rng = random.new(2027), shared_edits = 0
  list.extend(numbered(0, size))
  for round in 1..=rounds {
    // Ranges of up to two rings are passed in both directions, with and without tiles.
    count = 1 + rng.below(2 * list.ring_size())
    last_start = size - shared_row_bytes / record_bytes - 4 * list.ring_size()
    records = numbered(round * size, round * size + count)
    inserted = list.insert_all(rng.below(last_start), records)
    print_edit(list, inserted)

    start = rng.below(last_start)
    removed = list.remove_range(start, start + count)
    print_edit(list, removed)
    shared_edits += [inserted, removed].count(moved => moved.passed >= shared_pass_bytes)
  }

  // The runs between these changes go from about 50 rings down to about 4.
  for count in 3..=36 by 3 {
    changes = List.filled_by(count, i => {
      start = i * size / count + rng.below(1000)
      end = start + rng.below(4096)
      Change { start, end, records: numbered(-size, -size + rng.below(8192)) }
    })

    applied = list.apply_with_undo(changes)
    print_edit(list, applied.moved)
    undone = list.apply(applied.undo)
    print_edit(list, undone)
  }

  if shared_edits < rounds { fail TooFewShared { edits: shared_edits } }
}
