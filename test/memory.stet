// Checks that a rebuild doesn't hold the list in memory twice, whether its rings grow or shrink.
// The process's peak memory never falls, so each rebuild is made while the process is at its peak.
import ringlist { Change, Moved, RingList }
import ./programs/support { Record, peak_bytes, push_up_to, record_bytes, record_of }

const record = record_of(1)

data NotRebuilt { edit_name: Text }
data HeldTwice { edit_name: Text, list_bytes: Int, extra_bytes: Int }

// A rebuild needs a few spare rings. A quarter of the list also leaves room for the allocator.
fn check_rebuild<E>(edit_name: Str, rebuilding_edit: fn() -> Moved fails E) {
  before = peak_bytes()
  list_bytes = rebuilding_edit().rebuilt
  extra_bytes = peak_bytes() - before
  if list_bytes == 0 { fail NotRebuilt { edit_name } }
  if extra_bytes > list_bytes / 4 { fail HeldTwice { edit_name, list_bytes, extra_bytes } }
  Console.print("{edit_name} rebuilt {list_bytes >> 20} MB with {extra_bytes >> 20} MB more.")
}

fn main() {
  // Rings of r suit from r² / 64 to r² / 4 records.
  var list = RingList<Record>.new(record_bytes)
  push_up_to(edit list, 2048 * 2048 / 4)
  check_rebuild("push", () => list.push(record))

  push_up_to(edit list, 4096 * 4096 / 4)
  check_rebuild("insert_all", () => list.insert_all(1000, [record; 10]))

  // The ballast takes up what the removal freed, or a second copy could hide there.
  kept = 8192 * 8192 / 64
  freed_rings = (list.size() - kept) / list.ring_size()
  list.remove_range(kept, list.size())
  ballast = List.filled_by(freed_rings, _ => List.filled(list.ring_size(), record))
  check_rebuild("remove", () => list.remove(1000).moved)

  // Filling the new rings to their limit takes the process to a new peak.
  push_up_to(edit list, 4096 * 4096 / 4)
  changes = List.filled_by(1000, i => Change { start: 4000 * i, end: 4000 * i, records: [record] })
  check_rebuild("apply", () => list.apply(changes))
  Console.print("The ballast had {ballast.sum(ring => ring.size).with_commas()} records.")
}
