import ./helpers { numbers, pairs_of_changes, plain_result }

test "one pass gives what a plain list would, and copies just the records that it reports" {
  size = each(0, 1, 4, 11)
  before = numbered(2, size, each(0, 1))
  for changes in pairs_of_changes(size, [0, 1, 6]) {
    var chain = copy before
    plain = plain_result(numbers(0, size), changes)
    copies = chain.apply_in_one_pass(batch.AsGiven { given: changes }, plain.size)
    expect contents(chain) == plain
    expect copies == observed(before, chain)
    expect chain.rings.size <= chain.size.ceil_div(4) + 1
  }
}
