// What the test programs share. Those in this folder are built and driven by the scripts in test/,
// and those in test/ run by themselves.
import ringlist { RingList }
import unix { Process }

pub data Mismatch { what: Text }

pub fn check(is_right: Bool, what: Str) {
  if not is_right { fail Mismatch { what } }
}

// The most memory that the process has used so far.
pub fn peak_bytes() -> Int {
  :ok(_, _, peak) = Process.resource_usage() else panic("a process can read its own usage")
  peak
}

// A record that's large enough for a list of a few million to take hundreds of megabytes.
pub type Record = [Int; 8]

pub const record_bytes = 64

pub fn record_of(number: Int) -> Record { [number; 8] }

pub fn numbered(start: Int, end: Int) -> List<Record> {
  List.filled_by(end - start, i => record_of(start + i))
}

// Pushes records that are numbered by their positions, until the list has `size` of them.
pub fn push_up_to(edit list: RingList<Record>, size: Size) {
  while list.size() < size { list.push(record_of(list.size())) }
}
