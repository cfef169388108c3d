import ./helpers { numbers, pairs_of_changes, plain_result }

test "a rebuild keeps the records, whether the rings grow or shrink" {
  size = each(0..=34)
  var chain = numbered(3, size, 3)
  bits = each(1, 2, 4, 6)
  chain.rebuild(bits)
  expect contents(chain) == numbers(0, size)
  expect chain.ring_size() == 1 << bits and chain.rings.size == size.ceil_div(1 << bits)
}

test "changes that are made in a rebuild give what a plain list would, and copy the kept records" {
  size = each(0, 1, 4, 11)
  bits = each(1, 3)
  before = numbered(2, size, 1)
  for changes in pairs_of_changes(size, [0, 3]) {
    var chain = copy before
    copied = chain.apply_in_rebuild(batch.AsGiven { given: changes }, bits)
    expect contents(chain) == plain_result(numbers(0, size), changes)
    expect copied == contents(chain).count(record => record < size)
    expect chain.ring_size() == 1 << bits and chain.rings.size == chain.size.ceil_div(1 << bits)
  }
}

test "a rebuild first frees just the rings that are wholly inside a change's range" {
  changes = [Change<Int> { start: 3, end: 12 }, Change { start: 16, end: 23, records: [100] }]
  rings = numbered(2, 26, 1).into_kept_rings(batch.AsGiven { given: changes })
  expect rings.map(ring => ring.size()) == [4, 1, 1, 4, 1, 4, 4]
}
