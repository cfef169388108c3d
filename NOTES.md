# Notes

## What must always hold
1. After any edits, the list holds what a plain list would, given the same edits. That includes a
   batch, and a batch's undo brings back exactly what was there.
2. Reading by position takes the same few steps, however long the list is.
3. Inserting or removing a record shifts part of one ring, and passes one record through each later
   ring. The part that's shifted is the shorter side.
4. Alternating one insertion and one deletion never rebuilds the list again and again. That covers
   single records, and ranges that are no longer than the rest of the list. It also covers a batch
   and its undo, if the longer list is at most twice the shorter.
5. An edit or a batch reports the bytes that it really moved.
6. The slices of a range hold exactly that range's records, in order.
7. An edit at a valid position doesn't panic, whatever `record_bytes` is.
8. A batch is refused just when it has a wrong change, at the first one given. It doesn't panic, and
   changes nothing. A change is wrong if its range is outside the list, ends before it starts, or
   overlaps that of any change given before it.
9. Apart from a rebuild, a batch never moves more than one pass over a plain list would, or than
   separate calls would in the same rings, from the back of the list to the front.
10. A batch rebuilds at most once, and only if the rings don't suit its final size. That copies no
    more records than the list has before or after, whichever is fewer.
11. The order of a batch's changes makes no difference to the list or the report, except among
    insertions at one position.
12. While a batch runs on a list of 64 MB or more, the list takes no more memory than it does before
    or after, whichever is more, plus a third of that, plus two rings for each change. The batch's own
    records, and those of an undo, come on top.
13. On a long list, and apart from a rebuild, a batch that's in order takes at most about one and a
    half times as long as separate calls, last change first, on the same cores.

## Other rules
- Only copies of what's already in the list's rings count as moved. Writing new records, handing
  removed ones back, filling a new ring and rearranging the table of rings don't, and a record
  that's held aside on its way to the next ring counts once.
- Where a batch makes its changes one at a time, a new record is in the list once it's written. So
  it counts as moved if another of the batch's changes then copies it, as with separate calls.
- A batch's pass may move part of a run by turning its ring, and copy what's beside it instead, if
  that's less. Each slot that it copies then counts, even if it's vacant or its record's position
  doesn't change, and a record that's copied twice counts twice.
- An undo lists its changes in the order that the batch's were given. Where several of them put
  records back at one position, they hold the removed ranges in the list's order, so one may hold
  what another change removed. Their positions still match by index, and an empty change stays empty.
- A batch that's already in order isn't sorted. Any other may take as much longer as a few sorts of
  its changes would, whether it's accepted or refused, and however many records they hold.
- The caller gives the size of a record, since a package can't measure its user's type.
- Tuning keeps the reports and `ring_size()` as they are.
- Alternating a range that's longer than the rest of the list can rebuild on every edit. Each such
  rebuild copies fewer records than the range has.
- An edit of an empty range changes nothing and moves nothing.
- A count of bytes that's too large for an Int, as only a wrong `record_bytes` can make it, is
  reported as the largest Int.
- A rebuild comes before an insertion and after a removal, when there's less to copy. A batch
  makes its changes during its rebuild, which copies just the kept records, and nothing else moves.
- The list keeps at most one empty ring, and frees the rest as it shrinks. A rebuild frees each old
  ring as it goes, and a batch's first frees those that hold only removed records, so a long list
  doesn't need its memory twice.
- A list's contents, slices and reports don't depend on how many cores there are.
- A removed record isn't wiped from memory, though no call can read it.
