part of quarantine

// The words that the claims of `check` are written in. None of them is compiled, and none calls the
// code that it judges.

// Whether an accepted or an existing record has the key.
pub spec fn resolves<K: Key + Copy + Owned>(
  records: [Record<K>],
  existing: Set<K>,
  verdicts: [Verdict<K>],
  key: K,
) -> Bool {
  existing.has(key) or any index in 0..min(records.size, verdicts.size) {
    records[index].key == key and verdicts[index] is :accepted(_)
  }
}

// Whether a record is valid, and its key is new.
pub spec fn is_admissible<K: Key + Copy + Owned>(record: Record<K>, existing: Set<K>) -> Bool {
  record.problem is none and not (record.key is some(key) and existing.has(key))
}

// Whether these are two records with the same key.
pub spec fn are_rivals<K: Key + Copy + Owned>(records: [Record<K>], a: Int, b: Int) -> Bool {
  0 <= a < records.size
    and 0 <= b < records.size
    and a != b
    and records[a].key is not none
    and records[a].key == records[b].key
}
