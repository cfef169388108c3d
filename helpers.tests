// What the tests of several modules share.
import ./batch { Change }

pub fn numbers(start: Int, end: Int) -> List<Int> { List.filled_by(end - start, i => start + i) }

pub fn change(start: Int, end: Int, records: List<Int>) -> Change<Int> {
  Change { start, end, records }
}

pub fn removals(ranges: [(Int, Int)]) -> List<Change<Int>> {
  ranges.map(((start, end)) => change(start, end, []))
}

// The plain model of a batch that's in order.
pub fn plain_result(take plain: List<Int>, changes: [Change<Int>]) -> List<Int> {
  for each_change in reverse changes {
    plain.replace_range(each_change.start, each_change.end, each_change.records)
  }

  plain
}

// Every batch of two changes, where each has one of these numbers of new records.
pub fn pairs_of_changes(size: Size, counts: [Int]) -> List<List<Change<Int>>> {
  var batches = List<List<Change<Int>>>()
  for first in changes_from(0, size, counts, first_record: 100) {
    for second in changes_from(first.end, size, counts, first_record: 200) {
      batches.push([first, second])
    }
  }

  batches
}

fn changes_from(from: Int, size: Size, counts: [Int], first_record: Int) -> List<Change<Int>> {
  var changes = List<Change<Int>>()
  for start in from..=size {
    for end in start..=size {
      for count in counts {
        changes.push(change(start, end, numbers(first_record, first_record + count)))
      }
    }
  }

  changes
}
