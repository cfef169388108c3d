// Definitions and lemmas about the order of a batch's changes.
part of ordering

// Indexes that are all in range and all different, and so have every one.
proof fn has_every_index(order: [Int]) {
  require is_arrangement(order, order.size)
  claim every index in 0..order.size { order.has(index) }

  pigeonhole_in_range(order, index => index, 0, order.size)
}

// Only one order is ascending.
proof fn is_the_order<T: Plain>(order: [Int], changes: [Change<T>]) {
  require is_arrangement(order, changes.size), is_ascending(order, changes)
  claim order == order_of(changes)

  has_every_index(order)
  has_every_index(order_of(changes))
  prove every index in order { order_of(changes).has(index) }
  prove every index in order_of(changes) { order.has(index) }
  same_members_sorted(order, order_of(changes), (a, b) => goes_before(changes, a, b))
}

pub spec fn are_apart<T: Plain>(changes: [Change<T>]) -> Bool {
  (every change in changes { change.start <= change.end }) and every later in 0..changes.size {
    every earlier in 0..later { changes[earlier].end <= changes[later].start }
  }
}

proof fn all_stay_apart<T: Plain>(changes: [Change<T>], size: Int) {
  require is_sorted_within(changes, size)
  claim are_apart(changes)
}

// A batch that came in order has no wrong change, and sorting leaves it as it is.
pub proof fn needs_no_sorting<T: Plain>(changes: [Change<T>], size: Int) {
  require is_sorted_within(changes, size)
  claim has_no_wrong_change(changes, size) and order_of(changes) == range_list(0, changes.size)
  claim identical(by_position(changes), changes)

  is_the_order(range_list(0, changes.size), changes)
}

// A shuffled batch is valid just when the original is, and is then sorted into the same one.
pub proof fn shuffle_is_ignored<T: Plain>(
  shuffled: [Change<T>],
  changes: [Change<T>],
  sources: [Int],
  size: Int,
) {
  require is_shuffle(shuffled, changes, sources)
  claim has_no_wrong_change(shuffled, size) == has_no_wrong_change(changes, size)
  claim if has_no_wrong_change(changes, size) {
    identical(by_position(shuffled), by_position(changes))
  }

  has_every_index(sources)

  if has_no_wrong_change(shuffled, size) {
    prove every index in 0..changes.size { not is_wrong(changes, index, size) }

    is_the_order(order_of(shuffled).map(index => sources[index]), changes)
  }
}

// Whether each kept change among the first `count` in `order` ends before the later ones start.
// Those from `first_wrong` on aren't kept, and `last` may reach one that hasn't been met yet.
spec fn is_swept<T: Plain>(
  changes: [Change<T>],
  order: [Int],
  count: Int,
  first_wrong: Int,
  last: Int?,
) -> Bool {
  require is_arrangement(order, changes.size), 0 <= count <= order.size

  every earlier in 0..count {
    every later in earlier + 1..order.size {
      changes[order[earlier]].end <= changes[order[later]].start
        or max(order[earlier], order[later]) >= first_wrong
        or (last == order[earlier] and later >= count)
    }
  }
}

// Whether `sorted` has the changes at the indexes in `order`, and those that aren't empty are in
// ascending order.
spec fn is_sorted_but_for_empties<T: Plain>(
  sorted: [Change<T>],
  changes: [Change<T>],
  order: [Int],
) -> Bool {
  is_arrangement(order, changes.size)
    and sorted.size == changes.size
    and (every rank in 0..sorted.size { identical(sorted[rank], changes[order[rank]]) })
    and every later in 0..sorted.size {
      every earlier in 0..later {
        sorted[earlier].is_empty()
          or sorted[later].is_empty()
          or goes_before(changes, order[earlier], order[later])
      }
    }
}

// It makes no difference where a batch's empty changes are sorted to.
proof fn empties_may_go_anywhere<T: Plain>(
  items: [T],
  sorted: [Change<T>],
  changes: [Change<T>],
  order: [Int],
) {
  require is_sorted_within(sorted, items.size), is_sorted_but_for_empties(sorted, changes, order)
  claim restores(changes, items, patched(items, sorted))

  has_every_index(order)
  prove every index in 0..changes.size { not is_wrong(changes, index, items.size) }

  same_from(items, changes, sorted, order, by_position(changes), order_of(changes), 0, 0, 0)
}

// Whether the first `done` changes in the order `a` go before those from `next` on in the order
// `b`, apart from empty ones.
spec fn all_go_before<T: Plain>(
  changes: [Change<T>],
  a: [Int],
  done: Int,
  b: [Int],
  next: Int,
) -> Bool {
  require is_arrangement(a, changes.size),
    is_arrangement(b, changes.size),
    0 <= done <= a.size,
    0 <= next

  every earlier in 0..done {
    every later in next..b.size {
      changes[a[earlier]].is_empty()
        or changes[b[later]].is_empty()
        or goes_before(changes, a[earlier], b[later])
    }
  }
}

// Two such orders of a batch give the same records from `position` on, once they've reached the
// changes `i` and `j`. Each skips its empty changes, and they meet the others together.
proof fn same_from<T: Plain>(
  items: [T],
  changes: [Change<T>],
  a: [Change<T>],
  a_order: [Int],
  b: [Change<T>],
  b_order: [Int],
  i: Int,
  j: Int,
  position: Int,
) {
  require is_sorted_within(a, items.size),
    is_sorted_but_for_empties(a, changes, a_order),
    0 <= i <= a.size
  require is_sorted_within(b, items.size),
    is_sorted_but_for_empties(b, changes, b_order),
    0 <= j <= b.size
  require 0 <= position <= min(run_end(a, i, items.size), run_end(b, j, items.size))
  require all_go_before(changes, a_order, i, b_order, j),
    all_go_before(changes, b_order, j, a_order, i)
  claim identical(
    items[position..run_end(a, i, items.size)] + patched_from(items, a, i),
    items[position..run_end(b, j, items.size)] + patched_from(items, b, j),
  )
  decreases 2 * changes.size - i - j

  if i < a.size and a[i].is_empty() {
    same_from(items, changes, a, a_order, b, b_order, i + 1, j, position)
  } else if j < b.size and b[j].is_empty() {
    same_from(items, changes, a, a_order, b, b_order, i, j + 1, position)
  } else if i < a.size or j < b.size {
    prove i < a.size and j < b.size and a_order[i] == b_order[j] by {
      has_every_index(a_order)
      has_every_index(b_order)
      prove if i < a.size { b_order.has(a_order[i]) }
      prove if j < b.size { a_order.has(b_order[j]) }
    }

    same_from(items, changes, a, a_order, b, b_order, i + 1, j + 1, a[i].end)
  }
}
