part of quarantine

// What became of a batch. It has a verdict for each record, at the same index.
pub type Report<K: Key + Copy + Owned> { pub readonly verdicts: List<Verdict<K>> }

// An accepted record may only be imported without its `cleared` links.
pub type Verdict<K: Key + Copy + Owned> = accepted(cleared: List<Cleared<K>>) | held(Cause<K>)

// An optional link that leads nowhere. If its target is in the batch but held back, `held` is the
// index of the first record with that key.
pub data Cleared<K: Key + Copy + Owned> { reference: Reference<K>, held: Size? }

// Why a record is held back.
pub type Cause<K: Key + Copy + Owned> =
  // The caller said so.
  | invalid(problem: Text)
  // An existing record has its key.
  | exists(key: K)
  // The record at the index `other` has its key.
  | duplicate(key: K, other: Size)
  // It requires a key that's neither in the batch nor existing.
  | dangling(reference: Reference<K>)
  // It requires a key whose records are all held back. The first of them is at the index `other`.
  | depends(reference: Reference<K>, other: Size)
