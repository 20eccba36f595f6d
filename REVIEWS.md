# Reviews

## 2027-01-06, at 8ee180c (stand-ins)
**No bug found.**

### What I tried
All from a separate project, which installed the package with `stet add`.
- 200,000 random batches of up to 30 rows, against a model written for this review. They mixed every
  kind of link, shared, empty and existing keys, and both choices for duplicates. Every explanation,
  chain, listed link and call of `clear` agreed. So did about 9,400 refusals of a `clear` that
  slipped, which covered all six faults.
- Odd keys: brackets, quotes, control characters, a megabyte of text, types with their own text,
  records, lists, decimals and the smallest Int.
- Sixteen shapes at 250,000 and a million rows, among them keys that might hash alike, one key on
  every row, and a chain of overlapping documents. Time grew in step, and no `split` took much over
  2 s. 100,000 one-row batches beside a million existing keys took 0.1 s.
- README.md's three examples print what it shows, and `stet release` passes on the last of them.

### For the owner to decide
Each of these follows from README.md or NOTES.md, so none is a bug, but each could hurt a user. I
saw them all. The customers walk-in and c1 exist, and c9 doesn't.
1. **A sale can go to the wrong customer if `clear` slips.** Order o1 requires c9, with the stand-in
   walk-in, and `clear` points it at c1. `split` succeeds, the row has c1, and the report still
   gives walk-in as the stand-in. A `clear` that adds a new link to c1 passes too. Should a moved
   link have to end up at its stand-in?
2. **A corrected row loses to the one that it corrects.** Line 1 is o1 for c9, and line 2 is o1 for
   c1, each with the stand-in. Under `:keep_first`, o1 is booked to walk-in and line 2 is held back
   as a duplicate. Without stand-ins the key would pass to line 2. Should a row that needs no link
   moved come first?
3. **Rows without keys can get in twice.** If o1 exists, and a line of it with no key is sent again
   without its order, the line is accepted. So are two updates of o1 in one batch, described as
   README.md advises, even under `:hold_all`. Nothing warns of either.
4. **Merging two moved links fails the whole call.** A product requires two missing categories, each
   with the stand-in misc. A `clear` that lists misc just once, as it must if the row keeps a set,
   gets `has lost a required category`, and no rows come back. Should one link be enough?
5. **A batch with its own walk-in gets no link moved there under `:hold_all`.** NOTES.md already
   asks about that. The order reads `line 2 requires "c9" as its customer, which doesn't exist`,
   which doesn't say why its stand-in wasn't used.
6. **One very wide row takes longer than README.md says.** It gives about 7 s for clearing 100,000
   of a row's 200,000 links with a `clear` that searches a list. I saw 9 s with Int keys, but 50 s
   with text keys. `check`, which README.md advises for such rows, took 0.06 s.
