# Reviews

## 2027-01-07, at 5f4533b
**No bug found.**

What I tried, from callers that aren't committed:
- About 840,000 random edits and shuffled batches against a plain list, aimed at the edges of rings
  and at the sizes that rebuild. I compared contents, slices, undos, the limits on reports, and
  refusals, with positions out to both ends of the Ints. The lists had up to about 4 million records,
  of ten types, including Bool, an optional, a variant and an empty record, and some had a wrong
  `record_bytes`.
- Records of up to 1 MB, positions outside the list, inserting the list's own records, and six long
  lists edited at once from a parallel loop.
- Batches of a million changes that tie, touch, nest, repeat or are empty. None took a second.
- Peak memory as a rebuild grows the rings of lists of 32 to 512 MB, including ones filled at random
  positions. It rose by less than a quarter of the list.
- The README's examples, the demo, two benchmarks, and a user's release with their own record types.

For the owner to decide:
1. **An undo's change can hold another change's records, with no warning.** This is the open question
   in NOTES.md. On 0 to 9, the batch (4, 7, []), (1, 2, []), (2, 4, []) has the undo (1, 1, [1]),
   (1, 1, [2, 3]), (1, 1, [4, 5, 6]). The whole undo restores the list. But a caller who matches by
   index, as the ticket offers, is told that change 0 removed [1], where it removed [4, 5, 6].
   Applying just that part of the undo brings back the wrong row. Deleting neighboring rows in the
   order that they were clicked is enough to meet this.
2. **Some copies to another ring are reported as `shifted`.** On 0 to 999,999 in rings of 4,096, a
   batch that inserts 4,096 records at 3,000 copies 1,096 records to a new ring, and reports 8,768
   bytes as shifted and none as passed. `insert_all` reports the same, and the total is right, so I
   took it as meant. README.md said that a batch counts those as `passed`, and I'm correcting that.
   The comments on `Moved` still say so.
3. **Alternating a long range rebuilds on every edit,** though SPEC.md says never. Inserting 4,000
   records into 1,000 and removing them again did so ten times in ten. NOTES.md has this as a settled
   rule, and it did no harm, since each rebuild copies less than the range.

## 2027-01-07, at 9251c89
**No bug found.** This review looked where the one above didn't.

What I tried, from callers that aren't committed:
- **Whether a report is what was really copied,** which README.md says is only tested. In a scratch
  copy, I counted every copy that a ring makes. The counts matched the reports in all of 90,000 edits
  and batches, of which 2,000 rebuilt the list and 2,100 cut their pass into parts, run on one core.
- **Other targets.** The same edits, batches and undos, on up to 3 million records, built for
  JavaScript, Wasm and Python, and run in a forked Python process too. Each matched a plain list, and
  they agreed on the ring size, the total bytes moved and the number of slices.
- **Tasks.** Long edits in a canceled task, in four `cores.compute` jobs at once, from eight tasks that
  share one list, and after other work was stopped partway by a limit on time or memory. I also edited
  copies of a `const` list and of a `Frozen` one, and the originals didn't change.
- **Extremes.** A list of 4.4 billion bytes, with edits and a batch around positions 2^31 and 2^32, and
  records of 8 MB.
- **Memory over time.** Filling and emptying 320 MB twelve times raised the peak by 1%, and 200,000
  cuts and pastes of whole rings raised it by 9%. A batch whose rebuild shrinks the rings didn't raise
  it. An emptied list's memory wasn't back with the system at once, but was after a wait of 15 s.
- **Speed.** A batch in order is as fast as it was before the ticket (b3d7ff4), within this machine's
  noise. I also timed about 90 shapes of batch against separate calls, on ten million records.
- `stet prove deps` in a user's project, which gets none of the saved proofs. It passed in 52 s.

For the owner to decide, besides the three above:
1. **A few long changes can be slower as a batch than as separate calls.** The ticket that added
   batches asked for "about as long". On 0 to 9,999,999 in rings of 16,384, inserting 8,000 records at
   each of 1,000, 2,000 and 3,000 took 3.6 ms as a batch, and 1.7 ms by `insert_all`, on four cores.
   The batch moved less (80 MB against 117 MB), and was the quicker on one core. I only saw this with
   two to five changes of a quarter or half of a ring, and the worst took 3.5 times as long.
2. **A batch that keeps the list's length can briefly need nearly twice its memory.** On 4 million
   records of 64 bytes (256 MB), one that removes the first 3,686,400 and adds as many at the end
   raised the peak by 240 MB, over the list and the batch's own records. NOTES.md only promises to
   avoid that in a rebuild, and this batch has none.
