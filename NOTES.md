# Notes

## Rules that must always hold
1. No reference in my import dangles: each one that an accepted record keeps leads to an accepted
   or an existing record.
2. Nothing that I marked as invalid gets in, and no key ends up on two records. If several records
   share a key and any of them is in a document, none of them gets in, even under `:keep_first`.
3. Every record that I supply comes back exactly once, as accepted or as held back.
4. No more is held back than has to be. In particular, a sound loop gets in whole, and a link that
   can be moved holds nothing back. An import that breaks rule 2, 7 or 9 doesn't count as
   consistent.
5. A link is cleared or moved only if it leads nowhere, and I am told which.
   - To be cleared, it has to be optional.
   - To be moved, it has to be required, and have a stand-in from me that exists and isn't disputed.
     An optional link or a *part of* reference can't have one.
   - That holds of the rows that `split` returns too, even if my own `clear` slips, and there every
     moved link is at the stand-in that the report gives. But a field's links that move to one
     stand-in may merge, with each other or with a link that's there already.
6. Every record that is held back has a true chain of causes, which never circles and ends at
   something I can mend.
7. Under `:hold_all`, a key that both an existing record and a record of the batch have is
   *disputed*. A reference to it leads nowhere, so no accepted record keeps one. Every record with
   that key says so in its cause.
8. Each explanation, and the text of each `BadClear`, is one line, whatever is in my data.
9. The records of a document are all accepted or all held back, also in the rows that come back
   after clearing. Each key that a *part of* reference names has a *document*: the batch's parts of
   that key, and any records of the batch with that key, which are its *whole*.

## Other rules
- A record has one cause, even if it has several faults. It's the first that applies of: a disputed
  key, invalid, an existing key, a dangling reference (the first listed), a shared key under
  `:hold_all` or in a document, falling with another record, and a key that an earlier record keeps.
  The first five are faults of its own.
- A record falls with one that it requires or is part of (`:depends`), with one of its parts
  (`:includes`), or with another part of a key that has no whole (`:goes_with`). If several of those
  apply, it's given the one that rejection reaches first, in this order:
  - Rejection works through a queue. That starts with the records that have faults of their own, in
    the batch's order, but for any that shares its key with a record that has none.
  - A record that falls joins the end of the queue. If it shares its key, the first record with that
    key joins in its place, and only once they're all held back.
  - At its turn, the first record with a key holds back those that require the key or are part of
    it, in the batch's order. If the key exists and isn't disputed, that's just its parts.
  - In the same turn, a part then goes through the keys that it's part of, in the order of its
    references. For each it holds back the whole, or if there's none, the other parts in the batch's
    order. So of a document's parts that have faults of their own, only the first is ever named.
- If a lost key holds a record back by two of its references, its cause names the first of them.
- Under `:hold_all` or in a document, a duplicate's cause names the first other record with its key.
- A `BadClear` names the first row that `clear` left unfit, and the first of its faults in this
  order: `:changed_key`, `:made_invalid`, `:changed_part_of`, `:left_dangling`,
  `:dropped_sound_link`, `:moved_to_wrong_key` and `:dropped_moved_link`.
  - `:changed_part_of` names the first field with a new key, or else the first whose key is gone.
  - The last two name the field of the first moved link that they apply to.
- A record may refer to itself.
- A line feed's escape is `\n`. The other ASCII controls are written like `\x0d`, and U+0080 to
  U+009F, U+2028 and U+2029 like `\u{85}`.
- A distinct Text is a text key. A key whose type has its own `text` isn't, so it gets no quotes.
