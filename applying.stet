// Applies a batch of changes to a chain. The batch must have been checked against its size.
part of chain

// Makes the changes one at a time. The last goes first, so that the others' positions stay right.
internal fn Chain.apply_in_turn(edit self, changes: [Change<T>]) -> Copies {
  var copies = Copies {}
  for change in reverse changes {
    copies.add(@replace(change.start, change.end, change.records))
  }

  copies
}

// Overwrites as many records as it can, and then inserts or removes the rest. The edits of a single
// record copy the same records as those of a range, but more quickly.
fn Chain.replace(edit self, start: Size, end: Size, records: [T]) -> Copies {
  overwritten = min(end - start, records.size)
  @write(start, records[..overwritten])
  at = start + overwritten
  match records.size - (end - start) {
    0 => Copies {}
    1 => @insert(at, records[overwritten])
    -1 => @remove(at).1
    growth if growth > 0 => @insert_all(at, records[overwritten..])
    else => @remove_range(at, end)
  }
}

// Makes the changes on the way to rings of another size, so that each kept record is copied once
// and no removed one is. Returns how many were copied. Like `rebuild`, it frees each old ring as
// soon as it's done with it.
internal fn Chain.apply_in_rebuild(edit self, changes: [Change<T>], bits: RingBits) -> Size {
  old_ring_size = @ring_size()
  Chain { rings, size, .. } = replace(edit self, Chain.new(bits, @record_bytes))
  var next = 0, position = 0, copied = 0
  for index, ring in take rings {
    ring_end = min((index + 1) * old_ring_size, size)
    while position < ring_end {
      kept_end = if next < changes.size { changes[next].start } else { size }
      if position < kept_end {
        run = ring.run(position, min(kept_end, ring_end) - position)
        @append(run)
        position += run.size
        copied += run.size
      } else {
        @append(changes[next].records)
        position = changes[next].end
        next += 1
      }
    }
  }

  // Any changes that are left are insertions at the very end.
  for change in changes[next..] { @append(change.records) }
  copied
}

fn Chain.append(edit self, records: [T]) {
  filler = records.first() else return
  at = @size
  @reserve(at + records.size, filler)
  @size += records.size
  @write(at, records)
}
