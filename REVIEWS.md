# Reviews

## 2027-01-07, at 5f4533b
**No bug found.**

What I tried, from callers that aren't committed:
- About 840,000 random edits and shuffled batches against a plain list, aimed at the edges of rings
  and at the sizes that rebuild. I compared contents, slices, undos, the limits on reports, and
  refusals, with positions out to both ends of the Ints. The lists had up to about 4 million records,
  of ten types, including Bool, an optional, a variant and an empty record, and some had a wrong
  `record_bytes`.
- Records of up to 1 MB, positions outside the list, inserting the list's own records, and six long
  lists edited at once from a parallel loop.
- Batches of a million changes that tie, touch, nest, repeat or are empty. None took a second.
- Peak memory as a rebuild grows the rings of lists of 32 to 512 MB, including ones filled at random
  positions. It rose by less than a quarter of the list.
- The README's examples, the demo, two benchmarks, and a user's release with their own record types.

For the owner to decide:
1. **An undo's change can hold another change's records, with no warning.** This is the open question
   in NOTES.md. On 0 to 9, the batch (4, 7, []), (1, 2, []), (2, 4, []) has the undo (1, 1, [1]),
   (1, 1, [2, 3]), (1, 1, [4, 5, 6]). The whole undo restores the list. But a caller who matches by
   index, as the ticket offers, is told that change 0 removed [1], where it removed [4, 5, 6].
   Applying just that part of the undo brings back the wrong row. Deleting neighboring rows in the
   order that they were clicked is enough to meet this.
2. **Some copies to another ring are reported as `shifted`.** On 0 to 999,999 in rings of 4,096, a
   batch that inserts 4,096 records at 3,000 copies 1,096 records to a new ring, and reports 8,768
   bytes as shifted and none as passed. `insert_all` reports the same, and the total is right, so I
   took it as meant. README.md said that a batch counts those as `passed`, and I'm correcting that.
   The comments on `Moved` still say so.
3. **Alternating a long range rebuilds on every edit,** though SPEC.md says never. Inserting 4,000
   records into 1,000 and removing them again did so ten times in ten. NOTES.md has this as a settled
   rule, and it did no harm, since each rebuild copies less than the range.
