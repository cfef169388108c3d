# Notes

## Open questions
- **Does "one insertion and one deletion" cover ranges of any length?** We take it to mean single
  records, and keep it for any range that's no longer than the rest of the list. A longer one can
  rebuild on every edit: pasting 3,100 records into 1,000 and cutting them out again copies those
  1,000 each time. Such a rebuild always copies fewer records than the range has. The alternative
  is to fit the rings to the list's size before a removal, and not after it. No range would then
  rebuild repeatedly, but a list that's just been cut down would keep its large rings until a later
  edit, which would also get the report of that rebuild.
- **May tuning change how many bytes an edit moves?** We took the reports and `ring_size()` to be
  answers that tuning has to keep, so each edit still moves the same records. That limits the speed:
  in a session on ten million records, 86% of the bytes moved are passed from ring to ring, nearly
  all by range edits. Passing a range toward the nearer end would halve those, and letting a few
  rings be partly empty would avoid most of them, but both would change the reports.
- **Which bytes count as moved?** SPEC.md doesn't say. We count each copy of a record that was
  already in the list. Writing the new records, filling a new ring and rearranging the table of
  rings aren't counted, and a record that's held aside on its way to the next ring counts once.
- **Who says how large a record is?** A package can't measure its user's type, so the user gives
  the size when making a list. It's used in the reports, and to plan long copies.

## What must always hold
1. After any edits, the list holds what a plain list would, given the same edits.
2. Reading by position takes the same few steps, however long the list is.
3. Inserting or removing a record shifts part of one ring, and passes one record through each later
   ring. The part that's shifted is the shorter side.
4. Alternating one insertion and one deletion never rebuilds the list again and again. That includes
   a range that's no longer than the rest of the list.
5. An edit reports the bytes that it really moved.
6. The slices of a range hold exactly that range's records, in order.
7. An edit at a valid position doesn't panic, whatever `record_bytes` is.

## Other rules
- An edit of an empty range changes nothing and moves nothing.
- A count of bytes that's too large for an Int, as only a wrong `record_bytes` can make it, is
  reported as the largest Int.
- A rebuild comes before an insertion and after a removal, when there's less to copy.
- The list keeps at most one empty ring, and frees the rest as it shrinks. A rebuild frees each old
  ring as it goes, so a long list doesn't need its memory twice.
- A list's contents, slices and reports don't depend on how many cores there are.
- A removed record isn't wiped from memory, though no call can read it.
