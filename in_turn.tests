import ./helpers { numbers, pairs_of_changes, plain_result }

test "changes that are made in turn give what a plain list would" {
  size = each(0, 1, 4, 11)
  before = numbered(2, size, 1)
  for changes in pairs_of_changes(size, [0, 1, 6]) {
    var chain = copy before
    _ = chain.apply_in_turn(batch.AsGiven { given: changes })
    expect contents(chain) == plain_result(numbers(0, size), changes)
    expect chain.rings.size <= chain.size.ceil_div(4) + 1
  }
}

test "dropping rings early changes neither the result nor what's copied" {
  before = numbered(each(1, 2), 22, 1)
  for changes in pairs_of_changes(22, [0, 3]) {
    var chain = copy before, by_hand = copy before, copies = Copies {}
    for change in reverse changes {
      copies.add(by_hand.replace(change.start, change.end, change.records))
    }

    expect chain.apply_in_turn(batch.AsGiven { given: changes }) == copies
    expect contents(chain) == plain_result(numbers(0, 22), changes)
  }
}
