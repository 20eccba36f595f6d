# Notes

## Open questions
- **Which of two records with the same key gets in?** The spec says to hold back "just enough", so
  the first one that has nothing else wrong with it is accepted, and references go to that one. If
  they are really two different things, that is a guess, so a caller can ask for all of them to be
  held back.
- **Is a record whose key already exists an update or a duplicate?** It is held back as a duplicate,
  and a caller who means an update leaves its key out.
- **Can a record have a second unique key, such as an e-mail address?** No, it has at most one key,
  which may be made of several parts. With two, finding the fewest records to hold back is NP-hard.
  A caller finds such a clash beforehand, and marks the record as invalid.
- **May `clear` move a sound link to another field?** No, `split` fails, since it can't tell that
  from losing the link. That also refuses fields such as "friends[2]" when clearing renumbers them.
  A caller who needs either can use `check`, and do the clearing.
- **Should one row that can't be cleared fail the whole batch?** It does, as a slip in `clear`. But
  a correct `clear` gets there too, if a row needs one of two links and both are broken, or if two
  links can only be cleared together. The alternative is to hold that row back, which needs a new
  cause and another round of spreading.
- **Should `clear` be given all of a row's broken links at once?** It's given one at a time, which
  is simpler to write, but quadratic for a row with a very long list. Changing that breaks every
  caller.

## Rules that must always hold
1. No reference in my import dangles: each one that an accepted record keeps leads to an accepted
   or an existing record.
2. Nothing that I marked as invalid gets in, and no key ends up on two records.
3. Every record that I supply comes back exactly once, as accepted or as held back.
4. No more is held back than has to be. In particular, a sound loop gets in whole. Under
   `:hold_all`, an import that breaks rule 7 doesn't count as consistent.
5. A link is cleared only if I made it optional and it leads nowhere, and I am told which. That
   holds of the rows that `split` returns too, even if my own `clear` slips.
6. Every record that is held back has a true chain of causes, which ends at something I can mend.
7. Under `:hold_all`, no accepted record keeps a reference to a key that both an existing record and
   a record of the batch have. Such a key is *disputed*, and a reference to it leads nowhere.
8. Each explanation, and the text of each `BadClear`, is one line, whatever is in my data.

## Other rules
- A record has one cause, even if it has several faults. It's the first that applies of: invalid,
  an existing key, a dangling reference (the first listed), a shared key under `:hold_all`, a
  required record that's held back, and a key that an earlier record keeps.
- If a record requires several that are held back, its chain goes through the one that rejection
  reached first. If that key has several records, the chain goes through the first of them.
- Rejection starts from the keys whose records all have faults of their own, in the order of their
  first records. It takes one lost key at a time, and holds back the records that require it in the
  batch's order. A key joins the end of that queue when its last record is held back. A disputed key
  is among those that it starts from.
- If a record requires the same lost key twice, its cause names the first of those references.
- Under `:hold_all`, a duplicate's cause names the first other record with its key.
- A record may refer to itself.
- A line feed's escape is `\n`. The other ASCII controls are written like `\x0d`, and U+0080 to
  U+009F, U+2028 and U+2029 like `\u{85}`.
- A distinct Text is a text key. A key whose type has its own `text` isn't, so it gets no quotes.
