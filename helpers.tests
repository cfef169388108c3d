// What the tests of several modules share.
import ./batch { Change }

pub fn numbers(start: Int, end: Int) -> List<Int> { List.filled_by(end - start, i => start + i) }

pub fn change(start: Int, end: Int, records: List<Int>) -> Change<Int> {
  Change { start, end, records }
}

pub fn removals(ranges: [(Int, Int)]) -> List<Change<Int>> {
  ranges.map(((start, end)) => change(start, end, []))
}

// The plain model of a batch that's in order.
pub fn plain_result(take plain: List<Int>, changes: [Change<Int>]) -> List<Int> {
  for each_change in reverse changes {
    plain.replace_range(each_change.start, each_change.end, each_change.records)
  }

  plain
}
