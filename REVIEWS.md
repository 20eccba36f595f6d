# Reviews

## 2027-01-06, at 8ee180c (stand-ins)
**No bug found.**

### What I tried
All from a separate project, which installed the package with `stet add`.
- 200,000 random batches of up to 30 rows, against a model written for this review. They mixed every
  kind of link, shared, empty and existing keys, and both choices for duplicates. Every explanation,
  chain, listed link and call of `clear` agreed. So did about 9,400 refusals of a `clear` that
  slipped, which covered all six faults.
- Odd keys: brackets, quotes, control characters, a megabyte of text, types with their own text,
  records, lists, decimals and the smallest Int.
- Sixteen shapes at 250,000 and a million rows, among them keys that might hash alike, one key on
  every row, and a chain of overlapping documents. Time grew in step, and no `split` took much over
  2 s. 100,000 one-row batches beside a million existing keys took 0.1 s.
- README.md's three examples print what it shows, and `stet release` passes on the last of them.

### For the owner to decide
Each of these follows from README.md or NOTES.md, so none is a bug, but each could hurt a user. I
saw them all. The customers walk-in and c1 exist, and c9 doesn't.
1. **A sale can go to the wrong customer if `clear` slips.** Order o1 requires c9, with the stand-in
   walk-in, and `clear` points it at c1. `split` succeeds, the row has c1, and the report still
   gives walk-in as the stand-in. A `clear` that adds a new link to c1 passes too. Should a moved
   link have to end up at its stand-in?
2. **A corrected row loses to the one that it corrects.** Line 1 is o1 for c9, and line 2 is o1 for
   c1, each with the stand-in. Under `:keep_first`, o1 is booked to walk-in and line 2 is held back
   as a duplicate. Without stand-ins the key would pass to line 2. Should a row that needs no link
   moved come first?
3. **Rows without keys can get in twice.** If o1 exists, and a line of it with no key is sent again
   without its order, the line is accepted. So are two updates of o1 in one batch, described as
   README.md advises, even under `:hold_all`. Nothing warns of either.
4. **Merging two moved links fails the whole call.** A product requires two missing categories, each
   with the stand-in misc. A `clear` that lists misc just once, as it must if the row keeps a set,
   gets `has lost a required category`, and no rows come back. Should one link be enough?
5. **A batch with its own walk-in gets no link moved there under `:hold_all`.** NOTES.md already
   asks about that. The order reads `line 2 requires "c9" as its customer, which doesn't exist`,
   which doesn't say why its stand-in wasn't used.
6. **One very wide row takes longer than README.md says.** It gives about 7 s for clearing 100,000
   of a row's 200,000 links with a `clear` that searches a list. I saw 9 s with Int keys, but 50 s
   with text keys. `check`, which README.md advises for such rows, took 0.06 s.

## 2027-01-06, at a8efbd5 (a second look)
**No bug found.** As the issue asked, I didn't check what README.md calls proved.

### What I tried
I looked where the review above didn't, from separate projects that installed the package.
- **Imports that follow one another.** 5,000 CSV batches went into SQLite, five to a database, with
  foreign and unique keys enforced. Each took its existing keys from the database. Every import
  committed, held rows came back untouched, and accepted rows changed only in their broken links.
- **Other builds.** That importer gave the same output as a Python, a JavaScript and a Wasm library.
  A million rows took 1 s, 5 s and 2 s.
- **Changing a batch and comparing answers.** I ran 20,000 batches of up to 600 rows, in eight
  tasks, under both choices for duplicates. The accepted rows passed a second `split` unchanged, and
  shuffling a batch let the same keys in. Sending it again, or twice in one batch, let no new key in.
- **The caller's types.** Twenty kinds of key, among them UUIDs, dates, bytes, optionals, ranged
  numbers and a recursive variant, and rows that are optional or can't be copied. All worked, though
  `explain` doesn't compile for a key that can't be printed, such as bytes.
- **The caller's functions.** `split` works inside another's `describe` and `clear`, and with a
  `clear` that counts and prints. A `describe` that remembers rows through a port or a shared value
  doesn't compile. `stet release` passed on eleven callers, one of them under `must not panic`.
- **Memory.** Rows with text keys and two links took 0.8 GB a million, in step up to four million.
  Forty calls took about as much as one, and a gigabyte of rows wasn't copied.

### For the owner to decide
These come on top of the six above. Each follows from README.md or NOTES.md, and I saw them all.

7. **An order can get in without one of its lines.** Line 1 is the order o1, line 2 is part of it,
   and line 3 is part of `"o1 "`, with a stray space. Lines 1 and 2 are accepted. The same happens
   if line 3 is invalid, and `describe` returns early with its problem and no references. Sending
   the mended order again doesn't help, since o1 now exists and holds line 3 back. Should README.md
   warn of that, and say that an invalid row still needs its key and its `part_of` links?
8. **Deleting a bad row can give its orders to a stranger.** Under `:hold_all`, c7 exists, line 1 is
   another c7 with a blank name, and line 2 is its order. That reads `line 2 requires line 1 as its
   customer, which is invalid: the name is blank`, and nothing in the report says that c7 is
   disputed. If line 1 is deleted, or described with no key, the order is accepted for the existing
   c7. Should the report show a dispute even when the row is invalid?
9. **With links like the demo's, an order that's sent twice gets both sets of items.** Lines 1 and 3
   are o1, line 1 is invalid, and each is followed by an item that has no key and requires o1. Under
   `:keep_first`, line 3 gets in with both items. `part_of` guards against that, but demo/main.stet
   ties its items to their orders with `required`. Should the demo, which callers may copy, change?
10. **A moved link fails the whole call if it's part of the row's key.** Two orders have the keys
    c1/1 and c9/1, made of the customer and a number. c1 and walk-in exist. Moving the second to
    walk-in gets `the row at index 1 has another key`, and no rows come back. Should README.md say
    that such a link can't use a stand-in?
11. **A `describe` that makes up keys fails at a row with a broken link.** One that gives a row
    without an id a random UUID compiles, though it's `readonly`. If such a row has a link to clear,
    the call fails with `has another key`, although `clear` did nothing wrong. README.md warns of the
    clock and of files, but only under "What's proved". Should "Describing" say it too?

## 2027-01-07, at e0450a0 (a third look)
**No bug found.** As the issue asked, I didn't check what README.md calls proved.

### What I tried
I looked where the two reviews above didn't, again from separate projects.
- **Mending a batch.** I took all 18 million cases of three rows, with three keys and at most one
  link a row, under every set of existing keys and both choices for duplicates. Then I mended one
  thing: a problem, a missing key, or a required link that I made optional or gave a stand-in. None
  of those 76 million changes shut out a key, or a row without one, that had got in before.
- **One package inside another.** A program can use a library that wraps this package, and call this
  package directly too. It runs and releases, but see 15 below.
- **The caller's tools.** `stet prove deps` proves all 88 claims without proofs/, which isn't
  installed. Programs under `must not panic` released with ten kinds of key. A caller's generated,
  simulated and 200,000-row tests passed in 5 s, and an unoptimized run of a million rows took 4 s.
- **Keys that could be confused.** I tried seventeen pairs, such as `("ab", "c")` and `("a", "bc")`,
  or `[]` and `[""]`. None was mixed up, and a key whose own text hides it stayed hidden. A million
  explanations that aren't ASCII, or need escapes, took under 2 s.
- **A batch cut into pieces,** and README.md's stand-in example with other data. See 12 and 13.

### For the owner to decide
These come on top of the eleven above, and I saw them all. The package keeps its rules in each.

12. **README.md's stand-in example lets a missing customer in, if ids are plain numbers.** It uses
    Text for the keys of both orders and customers. Let the customers "7" and "walk-in" exist, and
    give it order "1" for "7", order "2" for "1", and order "7" for "7". Order 2 is imported for
    customer 1, who doesn't exist, because its link leads to order 1. Order 7 is held back as if it
    existed, and the example doesn't print that. The next paragraph advises a variant, but callers
    copy the example. Should it use one?
13. **A batch that's checked in pieces loses its guarantees.** I gave each piece the keys that had
    got in so far. Order o1 and its good line are accepted if its bad line is in the next piece. An
    order is moved to walk-in if its customer is in the next piece. Under `:hold_all`, an order goes
    to the existing c7 if the batch's own c7 was held back in the piece before. Should README.md say
    that related rows have to be in one call?
14. **A customer with a blank id gets the orders that have no customer.** Line 1 has the key `""`,
    and line 2 requires `""`, with the stand-in walk-in. Both are accepted, and nothing is listed.
    Without line 1, the order is moved. Should README.md say to mark a blank id as invalid?
15. **A library that wraps this package is told that the package may panic.** Take a `pub module`
    that calls `check` with Text keys, and says `must not panic`. `stet release` refuses it for 26
    guards in this package: `Its author needs to fix it`. A wrapper without that line releases, but
    `stet add` of it prints such errors too and exits with 3, though the program that added it runs
    and releases. I saw no panic. An unrelated 20-line package whose guard rests on a claim got both
    refusals too, so this looks like the toolchain's. Should README.md mention it?
16. **Counting held rows by their root cause can take minutes.** Each of 100,000 ledger entries
    requires the one before, and the first dangles. `check` took 0.04 s, and asking `chain` for each
    row's root took 164 s. README.md warns of that, but `explain` only gives the root in words, so a
    caller has to follow the verdicts and remember the roots. Should the report offer them?

## The owner's answers, 2027-01-07
Cases 1, 4, 8, 9 and 12 were faults, and are mended. The others stand as built.
