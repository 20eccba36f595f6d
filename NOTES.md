# Notes

## Rules that must always hold
1. No reference in my import dangles: each one that an accepted record keeps leads to an accepted
   or an existing record.
2. Nothing that I marked as invalid gets in, and no key ends up on two records.
3. Every record that I supply comes back exactly once, as accepted or as held back.
4. No more is held back than has to be. In particular, a sound loop gets in whole, and a link that
   can be moved holds nothing back. An import that breaks rule 7, 9 or 10 doesn't count as
   consistent.
5. A link is cleared only if I made it optional and it leads nowhere, and I am told which. That
   holds of the rows that `split` returns too, even if my own `clear` slips. But a field's links
   that move to one stand-in may merge, with each other or with a link that's there already.
6. Every record that is held back has a true chain of causes, which never circles and ends at
   something I can mend.
7. Under `:hold_all`, no accepted record keeps a reference to a key that both an existing record and
   a record of the batch have. Such a key is *disputed*, and a reference to it leads nowhere.
8. Each explanation, and the text of each `BadClear`, is one line, whatever is in my data.
9. The records of a document are all accepted or all held back, also in the rows that come back
   after clearing. Each key that a *part of* reference names has a *document*: the batch's parts of
   that key, and any records of the batch with that key, which are its *whole*.
10. If several records share a key and any of them is in a document, none of them gets in, even
    under `:keep_first`.
11. A required link is moved only if I gave it a stand-in and its target leads nowhere, and I am
    told which. The stand-in has to be an existing key that isn't disputed. An optional link or a
    *part of* reference can't have one.
12. In the rows that come back, every moved link is at the stand-in that the report gives, even if
    my `clear` slips.
13. Under `:hold_all`, every record with a disputed key says so in its cause.

## Other rules
- A record has one cause, even if it has several faults. It's the first that applies of: a disputed
  key, invalid, an existing key, a dangling reference (the first listed), a shared key under
  `:hold_all` or rule 10, falling with another record, and a key that an earlier record keeps. The
  first five are faults of its own.
- A record falls with one that it requires or is part of (`:depends`), with one of its parts
  (`:includes`), or with another part of a key that has no whole (`:goes_with`). If several of those
  apply, it's given the one that rejection reaches first, in this order:
  - Rejection works through a queue. That starts with the records that have faults of their own, in
    the batch's order, but for any that shares its key with a record that has none.
  - A record that falls joins the end of the queue. If it shares its key, the first record with that
    key joins in its place, and only once they're all held back.
  - At its turn, the first record with a key holds back those that require the key or are part of
    it, in the batch's order. If the key exists and isn't disputed, that's just its parts.
  - In the same turn, a part then goes through the keys that it's part of, in the order of its
    references. For each it holds back the whole, or if there's none, the other parts in the batch's
    order. So of a document's parts that have faults of their own, only the first is ever named.
- If a lost key holds a record back by two of its references, its cause names the first of them.
- Under `:hold_all` or rule 10, a duplicate's cause names the first other record with its key.
- If `clear` changes which keys a row is part of, the `BadClear` names the first field with a new
  key, or else the first whose key is gone. Only a changed key or an invalid row ranks above that.
- `:moved_to_wrong_key` and then `:dropped_moved_link` rank below every other `BadClear`. Each names
  the field of the first moved link that it applies to.
- A record may refer to itself, or be part of itself.
- A line feed's escape is `\n`. The other ASCII controls are written like `\x0d`, and U+0080 to
  U+009F, U+2028 and U+2029 like `\u{85}`.
- A distinct Text is a text key. A key whose type has its own `text` isn't, so it gets no quotes.
- In the demo, an order and its items get in together or not at all.
