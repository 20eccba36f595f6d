part of quarantine

// What became of a batch. It has a verdict for each record, at the same index.
pub type Report<K: Key + Copy + Owned> { pub readonly verdicts: List<Verdict<K>> }

pub type Verdict<K: Key + Copy + Owned> = accepted | held(Cause<K>)

// Why a record is held back. If several causes apply, it's given the first of them.
pub type Cause<K: Key + Copy + Owned> =
  // The caller said so.
  | invalid(problem: Text)
  // An existing record has its key.
  | exists(key: K)
  // The record at the index `other` has its key.
  | duplicate(key: K, other: Size)
