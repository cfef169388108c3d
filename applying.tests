import ./helpers { change, numbers, pairs_of_changes, plain_result }

test "what a range edit will copy is foreseen exactly" {
  others = each(0..=42)
  before = numbered(3, others, 3)
  for at in 0..=others {
    for count in 0..=18 {
      var chain = copy before
      inserted = chain.insert_all(at, numbers(100, 100 + count))
      removed = chain.remove_range(at, at + count)
      expect before.foresee_copies(others, at, count) == inserted.shifted + inserted.passed
      expect before.foresee_copies(others, at, count) == removed.shifted + removed.passed
    }
  }
}

// What the edits of a range copy if they're called last change first, each after overwriting.
fn copies_of_separate_calls(before: Chain<Int>, changes: [Change<Int>]) -> Int {
  var chain = copy before, copies = Copies {}
  for change in reverse changes {
    overwritten = min(change.end - change.start, change.records.size)
    copies.add(chain.remove_range(change.start + overwritten, change.end))
    copies.add(chain.insert_all(change.start + overwritten, change.records[overwritten..]))
  }

  copies.shifted + copies.passed
}

test "a batch whose runs are all short copies exactly what the cheaper way by hand does" {
  size = each(0, 5, 14)
  before = numbered(2, size, 1)
  for changes in pairs_of_changes(size, [0, 1, 3, 6]) {
    var chain = copy before
    plain = plain_result(numbers(0, size), changes)
    copies = chain.apply(batch.AsGiven { given: changes }, plain.size)
    expect contents(chain) == plain

    var displaced = 0
    for position, record in plain { displaced += Int(record < size and record != position) }
    expect copies.shifted + copies.passed
      == min(displaced, copies_of_separate_calls(before, changes))
  }
}

test "a long batch leaves the chain's tuning as it was" {
  // With records of this size, displacing one makes a batch long.
  tuning = Tuning.new(record_bytes: 16 << 20)
  var chain = Chain { ..numbered(2, 14, 1), tuning }
  changes = [change(1, 2, []), change(3, 3, [1])]
  expect chain.apply(batch.AsGiven { given: changes }, 14) == Copies { shifted: 1 }
  expect chain.tuning == tuning
}
