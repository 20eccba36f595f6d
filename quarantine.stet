// Checks keys and references across a batch of related records, and holds back just enough of them
// to leave a consistent import.

pub module

part src/groups, src/report, src/spread

// What the package needs to know of one record. For several kinds of record, make K a variant with
// a case for each, so that customer 7 isn't taken for order 7.
pub data Record<K: Key + Copy + Owned> {
  // A record without a key can't be referred to, and is never a duplicate.
  key: K?,
  references: List<Reference<K>> = [],
  // Why the record is already known to be invalid, if it is.
  problem: Text? = none,
}

// A link to the record whose key is `target`. The `field` is the caller's own name for the link.
pub data Reference<K: Key + Copy + Owned> { field: Text, target: K }

// A link that its record can't be imported without.
pub fn required<K: Key + Copy + Owned>(take field: Text, take target: K) -> Reference<K> {
  Reference { field, target }
}

// Decides which records can be imported beside those that have the `existing` keys.
pub fn check<K: Key + Copy + Owned>(records: [Record<K>], existing: Set<K>) -> Report<K> {
  groups = Groups.of(records)
  var causes = records.map(record => own_fault(record, existing, groups))
  spread(records, existing, groups, edit causes)

  // This comes last, so that a key isn't given to a record that then has to be held back.
  hold_later_duplicates(records, groups, edit causes)

  var verdicts = List<Verdict<K>>()
  for cause in take causes {
    verdicts.push(if cause is some(found) { :held(found) } else { :accepted })
  }

  Report { verdicts }
}

// Finds what's wrong with a record whatever becomes of the others.
fn own_fault<K: Key + Copy + Owned>(
  record: Record<K>,
  existing: Set<K>,
  groups: Groups<K>,
) -> Cause<K>? {
  if record.problem is some(problem) { return :invalid(problem) }
  if record.key is some(key) and existing.has(key) { return :exists(key) }
  for reference in record.references {
    if not groups.of_key.has(reference.target) and not existing.has(reference.target) {
      return :dangling(reference)
    }
  }

  none
}

// Gives each key to the first record that has it and isn't held back.
fn hold_later_duplicates<K: Key + Copy + Owned>(
  records: [Record<K>],
  groups: Groups<K>,
  edit causes: [Cause<K>?],
) {
  var keepers = List<Size?>.filled(records.size, none)
  for index, record in records {
    key = record.key else continue
    if causes[index] is not none { continue }
    group = groups.of_record[index]
    if keepers[group] is some(keeper) {
      causes[index] = :duplicate(key, keeper)
    } else {
      keepers[group] = index
    }
  }
}
