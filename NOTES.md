# Notes

## What must always hold
1. After any edits, the list holds what a plain list would, given the same edits, and the slices of a
   range hold exactly that range's records, in order. That includes a batch, and a batch's undo brings
   back exactly what was there.
2. Reading by position takes the same few steps, however long the list is.
3. Inserting or removing a record shifts the shorter side of one ring, and passes one record through
   each later ring.
4. Alternating one insertion and one deletion never rebuilds the list again and again. That covers
   single records, and ranges that are no longer than the rest of the list. It also covers a batch
   and its undo, if the longer list is at most twice the shorter. A longer range can rebuild on every
   edit, but each such rebuild copies fewer records than the range has.
5. An edit or a batch reports the bytes that it really moved, which may include vacant slots that it
   copied.
6. An edit at a valid position doesn't panic, whatever `record_bytes` is. A count of bytes that's too
   large for an Int is reported as the largest Int.
7. A batch is refused just when it has a wrong change, at the first one given. It doesn't panic, and
   changes nothing. A change is wrong if its range is outside the list, ends before it starts, or
   overlaps that of any change given before it.
8. Apart from a rebuild, a batch never moves more than one pass over a plain list would, or than
   separate calls would in the same rings, from the back of the list to the front.
9. A batch rebuilds at most once, and only if the rings don't suit its final size. That copies just
   the kept records, so no more than the list has before or after, and nothing else moves.
10. The order of a batch's changes makes no difference to the list or the report, except among
    insertions at one position.
11. While a batch runs on a list of 64 MB or more, the list takes no more memory than it does before
    or after, whichever is more, plus a third of that, plus two rings for each change. The batch's own
    records, and those of an undo, come on top. Freed rings that the allocator can't reuse yet may add
    to the process's peak.
12. On a long list, and apart from a rebuild, a batch that's in order takes at most about one and a
    half times as long as separate calls, last change first, on the same cores. The timings of drawn
    batches allow 1.75 times. Two shapes may take longer, and have taken up to 2.5 times: 50 to 110
    changes that leave every run half a ring from its place, on several cores, and a batch that only
    overwrites single records, compared with `get`.

## Other rules
- A report counts each copy of a slot, so a record that's copied twice counts twice, but one that's
  held aside on its way to the next ring counts once. Where a batch makes its changes one at a time, a
  new record counts if another of the changes then copies it, as with separate calls. Handing removed
  records back, filling a new ring and rearranging the table of rings don't count.
- An edit of an empty range changes nothing and moves nothing, and an empty change stays empty in an
  undo.
- A removed record isn't wiped from memory, though no call can read it.
