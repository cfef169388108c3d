// Takes a list up to ten million records and back down to none, by random edits of every kind and
// scale. It must match a plain list throughout, and no edit may move more than the README says.
import random
import ringlist { Change, Moved, RingList }
import ./programs/support { check }

const peak_size = 10_000_000
const record_bytes = 8

type Lists { rings: RingList<Int>, plain: List<Int>, rng: random.Rng, next_record: Int = 0 }

// Picks a length of up to `limit`, with every order of magnitude equally likely.
fn Lists.pick_length(edit self, limit: Size) -> Size {
  scale = 1 << @rng.below(u64(limit).bit_width() + 1)
  @rng.below(min(scale, limit) + 1)
}

fn Lists.insert(edit self, count: Size) {
  at = @rng.below(@plain.size + 1)
  records = List.filled_by(count, i => @next_record + i)
  @next_record += count
  moved = if count == 1 { @rings.insert(at, records[0]) } else { @rings.insert_all(at, records) }
  @check_cost(moved, count, back_size: @plain.size - at, ring_size: @rings.ring_size())
  @plain.replace_range(at, at, records)
}

fn Lists.remove(edit self, count: Size) {
  start = @rng.below(@plain.size - count + 1)
  end = start + count
  ring_size = @rings.ring_size()  // A removal is made before any rebuild.
  moved = if count == 1 { @rings.remove(start).moved } else { @rings.remove_range(start, end) }
  @check_cost(moved, count, back_size: @plain.size - end, ring_size)
  @plain.remove_range(start, end)
}

// Picks up to a million changes, all over the list. Together they may remove any part of it, and
// may insert as much as it has.
fn Lists.pick_batch(edit self) -> List<Change<Int>> {
  count = @pick_length(1_000_000)
  step = @plain.size / (count + 1)
  most_removed = @rng.below(step + 1)
  most_inserted = @rng.below(step + 2)
  var changes = List<Change<Int>>()
  for index in 0..count {
    removed = @rng.below(most_removed + 1)
    start = index * step + @rng.below(step - removed + 1)
    records = List.filled_by(@rng.below(most_inserted + 1), i => @next_record + i)
    @next_record += records.size
    changes.push(Change { start, end: start + removed, records })
  }

  changes
}

// Changes that start at one position stay together, since the order of insertions there matters.
fn Lists.shuffle(edit self, edit changes: List<Change<Int>>) {
  var groups = changes.chunks_by(change => change.start).map(group => group.list())
  @rng.shuffle(edit groups)
  changes = groups.flatten()
}

// Applies a batch, and then its undo. Half of the batches are given in another order.
fn Lists.patch_and_undo(edit self) {
  var changes = @pick_batch()
  before = replace(edit @plain, [])
  var kept_start = 0, displaced = 0
  for change in changes + [Change { start: before.size, end: before.size }] {
    if @plain.size != kept_start { displaced += change.start - kept_start }
    @plain.extend(before[kept_start..change.start])
    @plain.extend(change.records)
    kept_start = change.end
  }

  if @rng.below(2) == 0 { @shuffle(edit changes) }
  most_rebuilt = min(before.size, @plain.size)
  applied = @rings.apply_with_undo(changes)
  @check_contents()
  @plain = before
  undone = @rings.apply(applied.undo)
  @check_contents()
  for moved in [applied.moved, undone] {
    check(moved.shifted + moved.passed <= displaced * record_bytes, "a batch moved too much")
    check(moved.rebuilt <= most_rebuilt * record_bytes, "a batch's rebuild copied too much")
  }
}

fn Lists.check_cost(self, moved: Moved, count: Size, back_size: Size, ring_size: Size) {
  most_passed = count % ring_size * back_size.ceil_div(ring_size)
  check(moved.shifted <= ring_size / 2 * record_bytes, "over half of a ring was shifted")
  check(moved.passed <= most_passed * record_bytes, "too many records were passed on")
  check(moved.rebuilt <= @plain.size * record_bytes, "a rebuild copied too much")
}

fn Lists.check_contents(edit self) {
  check(@rings.size() == @plain.size, "the sizes differ")
  var at = 0
  for slice in @rings.slices() {
    check(slice == @plain[at..at + slice.size], "the slice at {at} differs")
    at += slice.size
  }

  check(at == @plain.size, "the slices end early")
  position = @rng.below(@plain.size + 1)
  check(@rings.get(position) == @plain.get(position), "the record at {position} differs")
}

// Makes a few edits that leave the size as it was.
fn Lists.churn(edit self) {
  for count in [1, @pick_length(3 * @rings.ring_size()), @rings.ring_size() - 1] {
    @insert(count)
    @remove(count)
  }

  @check_contents()
  if @rng.below(4) == 0 { @patch_and_undo() }
}

fn main() {
  var lists = Lists { rings: RingList.new(record_bytes), plain: [], rng: random.new(2027) }
  while lists.plain.size < peak_size {
    count = lists.pick_length(lists.plain.size / 2 + 1)
    lists.insert(count)
    lists.churn()
  }

  while not lists.plain.is_empty() {
    count = lists.pick_length(lists.plain.size / 2 + 1)
    lists.remove(count)
    lists.churn()
  }

  Console.print("{lists.next_record.with_commas()} records were inserted and removed.")
}
