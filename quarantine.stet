// Checks keys and references across a batch of related records, and holds back just enough of them
// to leave a consistent import.

pub module

part src/groups, src/report, src/split, src/spread

// What the package needs to know of one record. For several kinds of record, make K a variant with
// a case for each, so that customer 7 isn't taken for order 7.
pub data Record<K: Key + Copy + Owned> {
  // A record without a key can't be referred to, and is never a duplicate.
  key: K?,
  references: List<Reference<K>> = [],
  // Why the record is already known to be invalid, if it is.
  problem: Text? = none,
}

// A link to the record whose key is `target`. The `field` is the caller's own name for the link.
pub data Reference<K: Key + Copy + Owned> { field: Text, target: K, is_required: Bool }

// A link that its record can't be imported without.
pub fn required<K: Key + Copy + Owned>(take field: Text, take target: K) -> Reference<K> {
  Reference { field, target, is_required: true }
}

// A link that may be cleared if it leads nowhere.
pub fn optional<K: Key + Copy + Owned>(take field: Text, take target: K) -> Reference<K> {
  Reference { field, target, is_required: false }
}

// What to do when several records of the batch have the same key.
pub type Duplicates =
  // Accept the first that has nothing else wrong with it, and let references lead to that one.
  | keep_first
  // Hold them all back, even if only one is sound, since a reference could mean any of them.
  | hold_all

// Decides which records can be imported beside those that have the `existing` keys.
pub fn check<K: Key + Copy + Owned>(
  records: [Record<K>],
  existing: Set<K>,
  duplicates: Duplicates = :keep_first,
) -> Report<K> {
  groups = Groups.of(records)
  var causes = records.map(record => own_fault(record, existing, groups))
  if duplicates is :hold_all { hold_all_duplicates(records, groups, edit causes) }
  spread(records, existing, groups, edit causes)

  // This comes last, so that a key isn't given to a record that then has to be held back.
  keepers = choose_keepers(records, groups, edit causes)

  var verdicts = List<Verdict<K>>()
  for index, record in records {
    verdicts.push(match causes[index] {
      some(cause) => :held(cause)
      none => :accepted(links_to_clear(record, existing, groups, keepers))
    })
  }

  Report { verdicts }
}

// Finds what's wrong with a record whatever becomes of the others.
fn own_fault<K: Key + Copy + Owned>(
  record: Record<K>,
  existing: Set<K>,
  groups: Groups<K>,
) -> Cause<K>? {
  if record.problem is some(problem) { return :invalid(problem) }
  if record.key is some(key) and existing.has(key) { return :exists(key) }
  for reference in record.references {
    if not reference.is_required { continue }
    if not groups.of_key.has(reference.target) and not existing.has(reference.target) {
      return :dangling(reference)
    }
  }

  none
}

// Holds back every record that shares its key. The first of a group names the second as the other
// record, and the rest name the first.
fn hold_all_duplicates<K: Key + Copy + Owned>(
  records: [Record<K>],
  groups: Groups<K>,
  edit causes: [Cause<K>?],
) {
  for index, record in records {
    key = record.key else continue
    first = groups.of_record[index]
    if first == index { continue }
    if causes[first] is none { causes[first] = :duplicate(key, index) }
    if causes[index] is none { causes[index] = :duplicate(key, first) }
  }
}

// Gives each key to the first of its records that still stands, and holds back the later ones.
// Returns the record that keeps each group's key.
fn choose_keepers<K: Key + Copy + Owned>(
  records: [Record<K>],
  groups: Groups<K>,
  edit causes: [Cause<K>?],
) -> List<Size?> {
  var keepers = List<Size?>.filled(records.size, none)
  for index, record in records {
    key = record.key else continue
    if causes[index] is not none { continue }
    group = groups.of_record[index]
    if keepers[group] is some(keeper) {
      causes[index] = :duplicate(key, keeper)
    } else {
      keepers[group] = index
    }
  }

  keepers
}

fn links_to_clear<K: Key + Copy + Owned>(
  record: Record<K>,
  existing: Set<K>,
  groups: Groups<K>,
  keepers: [Size?],
) -> List<Cleared<K>> {
  var cleared = List<Cleared<K>>()
  for reference in record.references {
    if reference.is_required or existing.has(reference.target) { continue }
    match groups.of_key.get(reference.target) {
      none => cleared.push(Cleared { reference, held: none })
      some(group) => if keepers[group] is none { cleared.push(Cleared { reference, held: group }) }
    }
  }

  cleared
}
