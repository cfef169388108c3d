// Definitions and lemmas about listing an undo in the order given. A change's rank is where it is
// in the sorted batch, and `order` has the index that each rank was given at.
part of ordering

// Whether two changes are insertions at one position, and neither is empty.
spec fn are_tied_at<T: Plain>(undo: [Change<T>], a: Int, b: Int) -> Bool {
  require 0 <= a < undo.size, 0 <= b < undo.size

  undo[a].start == undo[a].end == undo[b].start == undo[b].end
    and not undo[a].is_empty()
    and not undo[b].is_empty()
}

spec fn is_crossed<T: Plain>(undo: [Change<T>], order: [Int], rank: Int) -> Bool {
  require 0 <= rank < undo.size, order.size == undo.size

  any other in 0..undo.size {
    are_tied_at(undo, rank, other) and (rank < other) != (order[rank] < order[other])
  }
}

// Tied changes are listed in order of rank. A change only takes another's place if they're tied,
// and the other was given out of order.
pub spec fn are_undo_places<T: Plain>(places: [Int], undo: [Change<T>], order: [Int]) -> Bool {
  order.size == undo.size
    and is_arrangement(places, undo.size)
    and (every later in 0..undo.size {
      every earlier in 0..later {
        if are_tied_at(undo, earlier, later) { places[earlier] < places[later] }
      }
    })
    and every rank in 0..undo.size {
      every other in 0..undo.size {
        if rank != other and places[rank] == order[other] {
          are_tied_at(undo, rank, other) and is_crossed(undo, order, other)
        }
      }
    }
}

pub spec fn is_listed<T: Plain>(
  listed: [Change<T>],
  undo: [Change<T>],
  order: [Int],
  places: [Int],
) -> Bool {
  are_undo_places(places, undo, order)
    and listed.size == undo.size
    and every rank in 0..undo.size { identical(listed[places[rank]], undo[rank]) }
}

// Whether these are the ranks below `count` of the changes that aren't empty, in ascending order.
spec fn are_ranks<T: Plain>(ranks: [Int], undo: [Change<T>], count: Int) -> Bool {
  require 0 <= count <= undo.size

  (every rank in ranks { 0 <= rank < count and not undo[rank].is_empty() })
    and (every later in 0..ranks.size {
      every earlier in 0..later { ranks[earlier] < ranks[later] }
    })
    and every rank in 0..count { undo[rank].is_empty() or ranks.has(rank) }
}

spec fn is_made_before<T: Plain>(undo: [Change<T>], order: [Int], a: Int, b: Int) -> Bool {
  require 0 <= a < undo.size, 0 <= b < undo.size, order.size == undo.size

  undo[a].start < undo[b].start
    or (undo[a].start == undo[b].start
      and (undo[a].end < undo[b].end or (undo[a].end == undo[b].end and order[a] < order[b])))
}

// Whether these are the same ranks, in the order that they'd be made in if each kept its own index.
spec fn are_turns<T: Plain>(turns: [Int], ranks: [Int], undo: [Change<T>], order: [Int]) -> Bool {
  require order.size == undo.size

  is_permutation(turns, ranks)
    and turns.size == ranks.size
    and (every rank in turns { 0 <= rank < undo.size and not undo[rank].is_empty() })
    and every later in 0..turns.size {
      every earlier in 0..later { is_made_before(undo, order, turns[earlier], turns[later]) }
    }
}

// The first `at + 1` items of a list can't all be among the first `at` of a permutation.
proof fn one_comes_no_sooner(a: [Int], b: [Int], at: Int) {
  require is_permutation(a, b), a.size == b.size, 0 <= at < a.size
  claim any i in 0..at + 1 {
    any j in at..b.size { a[i] == b[j] }
  }

  spec first = a[..at + 1]
  permutation_filter(a, b, x => first.has(x))
  permutation_size(a.filter(x => first.has(x)), b.filter(x => first.has(x)))
  count_join(first, a[at + 1..], x => first.has(x))
  count_join(b[..at], b[at..], x => first.has(x))
  filter_all(first, x => first.has(x))
  prove a.count(x => first.has(x)) >= at + 1
  prove b[at..].count(x => first.has(x)) > 0
}

proof fn only_crossed_ranks_move<T: Plain>(
  turns: [Int],
  ranks: [Int],
  undo: [Change<T>],
  order: [Int],
  at: Int,
) {
  require order.size == undo.size, are_apart(undo), are_ranks(ranks, undo, undo.size)
  require are_turns(turns, ranks, undo, order), 0 <= at < ranks.size
  claim turns[at] == ranks[at]
    or (are_tied_at(undo, ranks[at], turns[at]) and is_crossed(undo, order, turns[at]))

  if ranks[at] < turns[at] {
    one_comes_no_sooner(ranks, turns, at)
  } else if ranks[at] > turns[at] {
    one_comes_no_sooner(turns, ranks, at)
  }
}

proof fn turns_give_places<T: Plain>(
  places: [Int],
  turns: [Int],
  ranks: [Int],
  undo: [Change<T>],
  order: [Int],
) {
  require is_arrangement(order, undo.size), are_apart(undo), are_ranks(ranks, undo, undo.size)
  require are_turns(turns, ranks, undo, order), places.size == undo.size
  require every at in 0..ranks.size { places[ranks[at]] == order[turns[at]] }
  require every rank in 0..undo.size { not undo[rank].is_empty() or places[rank] == order[rank] }
  claim are_undo_places(places, undo, order)

  prove every at in 0..ranks.size {
    turns[at] == ranks[at]
      or (are_tied_at(undo, ranks[at], turns[at]) and is_crossed(undo, order, turns[at]))
  } by {
    only_crossed_ranks_move(turns, ranks, undo, order, at)
  }
}

pub proof fn undo_is_apart<T: Plain>(undo: [Change<T>], items: [T], changes: [Change<T>]) {
  require is_sorted_within(changes, items.size), is_undo(undo, items, changes)
  claim are_apart(undo)

  batch.undo_restores(undo, items, changes)
}

// The undo of a batch that came in order is already listed as it should be.
pub proof fn undo_in_order_is_right<T: Plain>(undo: [Change<T>], items: [T], changes: [Change<T>]) {
  require is_sorted_within(changes, items.size), is_undo(undo, items, changes)
  claim has_no_wrong_change(changes, items.size) and matches_by_index(undo, items, changes)
  claim restores(undo, patched(items, changes), items)

  needs_no_sorting(changes, items.size)
  batch.undo_restores(undo, items, changes)
  needs_no_sorting(undo, patched(items, changes).size)
}

pub proof fn listed_undo_is_right<T: Plain>(
  listed: [Change<T>],
  undo: [Change<T>],
  items: [T],
  changes: [Change<T>],
) {
  spec sorted = by_position(changes)

  require has_no_wrong_change(changes, items.size),
    is_sorted_within(sorted, items.size),
    is_undo(undo, items, sorted)
  require any places: List<Int> { is_listed(listed, undo, order_of(changes), places) }

  claim matches_by_index(listed, items, changes) and restores(listed, patched(items, sorted), items)

  prove every places: List<Int> {
    if is_listed(listed, undo, order_of(changes), places) {
      matches_by_index(listed, items, changes) and restores(listed, patched(items, sorted), items)
    }
  } by {
    listed_undo_matches(listed, undo, items, changes, places)
    listed_undo_restores(listed, undo, items, sorted, order_of(changes), places)
  }
}

proof fn listed_undo_restores<T: Plain>(
  listed: [Change<T>],
  undo: [Change<T>],
  items: [T],
  sorted: [Change<T>],
  order: [Int],
  places: [Int],
) {
  require is_sorted_within(sorted, items.size),
    is_undo(undo, items, sorted),
    is_listed(listed, undo, order, places)
  claim restores(listed, patched(items, sorted), items)

  batch.undo_restores(undo, items, sorted)
  empties_may_go_anywhere(patched(items, sorted), undo, listed, places)
}

proof fn listed_undo_matches<T: Plain>(
  listed: [Change<T>],
  undo: [Change<T>],
  items: [T],
  changes: [Change<T>],
  places: [Int],
) {
  spec sorted = by_position(changes)
  spec order = order_of(changes)

  require has_no_wrong_change(changes, items.size),
    is_sorted_within(sorted, items.size),
    is_undo(undo, items, sorted)
  require is_listed(listed, undo, order, places)

  claim matches_by_index(listed, items, changes)

  all_stay_apart(sorted, items.size)
  prove every rank in 0..undo.size {
    listed[order[rank]].start == undo[rank].start
      and listed[order[rank]].end == undo[rank].end
      and (identical(listed[order[rank]], undo[rank]) or is_crossed(undo, order, rank))
  } by {
    has_every_index(places)
    prove places.has(order[rank])
  }
}
