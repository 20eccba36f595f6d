# Notes

## Open questions
- **Should `explain` escape invisible characters that aren't controls?** It leaves a no-break space,
  a zero-width space and a mark of text direction as they are, as Stet does inside a tuple. None
  breaks the line, but "Ann" with a zero-width space still looks like "Ann". Escaping them would
  show that, and would clutter names in scripts that need them.

## Rules that must always hold
1. No reference in my import dangles: each one that an accepted record keeps leads to an accepted
   or an existing record.
2. Nothing that I marked as invalid gets in, and no key ends up on two records.
3. Every record that I supply comes back exactly once, as accepted or as held back.
4. No more is held back than has to be. In particular, a sound loop gets in whole. Under
   `:hold_all`, an import that breaks rule 7 doesn't count as consistent.
5. A link is cleared only if I made it optional and it leads nowhere, and I am told which. That
   holds of the rows that `split` returns too, even if my own `clear` slips.
6. Every record that is held back has a true chain of causes, which ends at something I can mend.
7. Under `:hold_all`, no accepted record keeps a reference to a key that both an existing record and
   a record of the batch have. Such a key is *disputed*, and a reference to it leads nowhere.
8. Each explanation, and the text of each `BadClear`, is one line, whatever is in my data.

## Other rules
- A record has one cause, even if it has several faults. It's the first that applies of: invalid,
  an existing key, a dangling reference (the first listed), a shared key under `:hold_all`, a
  required record that's held back, and a key that an earlier record keeps.
- If a record requires several that are held back, its chain goes through the one that rejection
  reached first. If that key has several records, the chain goes through the first of them.
- Rejection starts from the keys whose records all have faults of their own, in the order of their
  first records. It takes one lost key at a time, and holds back the records that require it in the
  batch's order. A key joins the end of that queue when its last record is held back. A disputed key
  is among those that it starts from.
- If a record requires the same lost key twice, its cause names the first of those references.
- Under `:hold_all`, a duplicate's cause names the first other record with its key.
- A record may refer to itself.
- A line feed's escape is `\n`. The other ASCII controls are written like `\x0d`, and U+0080 to
  U+009F, U+2028 and U+2029 like `\u{85}`.
- A distinct Text is a text key. A key whose type has its own `text` isn't, so it gets no quotes.
