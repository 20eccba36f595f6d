part of quarantine

// The stages of `check`, in the order that it runs them. Spreading rejection, which comes before
// `choose_keepers`, is in spread.stet.

// Finds what's wrong with a record whatever becomes of the others. The order of the tests is the
// causes' ranking in NOTES.md.
fn own_fault<K: Key + Copy + Owned>(
  record: Record<K>,
  existing: Set<K>,
  duplicates: Duplicates,
  groups: Groups<K>,
) -> Cause<K>? {
  claim if result is some(cause) {
    match cause {
      :invalid(problem) => record.problem == problem and not disputes(record, existing, duplicates)
      :exists(key) => record.key == key
        and existing.has(key)
        and (duplicates is :hold_all or record.problem is none)
      :dangling(link) => is_admissible(record, existing)
        and link == record.references.first_where(
          each => needs_unknown_key(each, existing, duplicates, groups)
        )
      :duplicate(_, _) | :depends(_, _) | :includes(_, _) | :goes_with(_, _) => false
    }
  }

  claim if result is none {
    is_admissible(record, existing) and every reference in record.references {
      not needs_unknown_key(reference, existing, duplicates, groups)
    }
  }

  existing_key: read K? = if record.key is some(key) and existing.has(key) { key } else { none }

  // A dispute outranks a problem. Whoever deleted the record for its problem alone would send its
  // references to the existing one.
  if duplicates is :hold_all and existing_key is some(key) { return :exists(key) }
  if record.problem is some(problem) { return :invalid(problem) }
  if existing_key is some(key) { return :exists(key) }
  for reference in record.references {
    if not needs_target(reference, existing, duplicates, groups) { continue }
    if not groups.of_key.has(reference.target) and not existing.has(reference.target) {
      return :dangling(reference)
    }
  }

  none
}

// Holds back every record that shares its key, or with `:keep_first`, just where one of them is in
// a document. The first of a group names the second as the other record, and the rest name the
// first.
fn hold_ambiguous_duplicates<K: Key + Copy + Owned>(
  records: [Record<K>],
  duplicates: Duplicates,
  groups: Groups<K>,
  in_document: [Bool],
  edit causes: [Cause<K>?],
) {
  proved require groups.fit(records), causes.size == records.size
  proved require marks_documents(records, groups, in_document)
  claim only_adds(old causes, causes)
  claim only_adds_duplicates(records, duplicates, old causes, causes)
  claim every a in 0..records.size {
    every b in 0..records.size {
      if are_rivals(records, a, b) and holds_all(records, duplicates, records[a]) {
        causes[a] is not none
      }
    }
  }

  for index, record in records {
    invariant every at in 0..index {
      if groups.of_record[at] != at and holds_all(records, duplicates, records[at]) {
        causes[at] is not none and causes[groups.of_record[at]] is not none
      }
    }

    key = record.key else continue
    first = groups.of_record[index]
    if first == index or (duplicates is :keep_first and not in_document[first]) { continue }
    if causes[first] is none { causes[first] = :duplicate(key, index) }
    if causes[index] is none { causes[index] = :duplicate(key, first) }
  }
}

// Gives each key to the first of its records that still stands, and holds back the later ones.
// Returns the record that keeps each group's key.
fn choose_keepers<K: Key + Copy + Owned>(
  records: [Record<K>],
  groups: Groups<K>,
  edit causes: [Cause<K>?],
) -> List<Size?> {
  proved require groups.fit(records), causes.size == records.size
  claim only_adds(old causes, causes)
  claim are_keepers(records, groups, old causes, causes, result, records.size)

  var keepers = List<Size?>.filled(records.size, none)
  for index, record in records {
    key = record.key else continue
    if causes[index] is not none { continue }
    group = groups.of_record[index]
    if keepers[group] is some(keeper) {
      causes[index] = :duplicate(key, keeper)
    } else {
      keepers[group] = index
    }
  }

  keepers
}

// Lists an accepted record's links that lead nowhere.
fn links_to_clear_or_move<K: Key + Copy + Owned>(
  record: Record<K>,
  existing: Set<K>,
  duplicates: Duplicates,
  groups: Groups<K>,
  keepers: [Size?],
) -> List<Cleared<K>> {
  proved require every _, group in groups.of_key { group < keepers.size }
  claim clears_just_broken_links(record, existing, duplicates, groups, keepers, result)

  var cleared = List<Cleared<K>>()
  for position, reference in record.references {
    invariant references_of(cleared)
      == unkept_links(existing, duplicates, groups, keepers, record.references[..position])

    if needs_target(reference, existing, duplicates, groups) { continue }
    if leads_to_existing(existing, duplicates, groups, reference.target) { continue }
    match groups.of_key.get(reference.target) {
      none => cleared.push(Cleared { reference, held: none })
      some(group) => if keepers[group] is none { cleared.push(Cleared { reference, held: group }) }
    }
  }

  cleared
}

// Whether a link can be neither cleared nor moved, so that its record falls if it leads nowhere.
fn needs_target<K: Key + Copy + Owned>(
  reference: Reference<K>,
  existing: Set<K>,
  duplicates: Duplicates,
  groups: Groups<K>,
) -> Bool {
  reference.is_required
    and not (reference.stand_in is some(key)
      and leads_to_existing(existing, duplicates, groups, key))
}

// Whether the key exists and isn't disputed, so that a reference to it needs nothing of the batch.
// Each record with a disputed key has a fault of its own, so that key is lost like any other.
fn leads_to_existing<K: Key + Copy + Owned>(
  existing: Set<K>,
  duplicates: Duplicates,
  groups: Groups<K>,
  key: K,
) -> Bool {
  existing.has(key) and not (duplicates is :hold_all and groups.of_key.has(key))
}

// The rest of this file says what each stage promises the next, and isn't compiled.

// Whether every record that was held back still is, for the same cause.
spec fn only_adds<K: Key + Copy + Owned>(before: [Cause<K>?], after: [Cause<K>?]) -> Bool {
  after.size == before.size
    and every index, cause in before { cause is none or after[index] == cause }
}

// Whether a reference needs a key that neither exists nor has a group.
spec fn needs_unknown_key<K: Key + Copy + Owned>(
  reference: Reference<K>,
  existing: Set<K>,
  duplicates: Duplicates,
  groups: Groups<K>,
) -> Bool {
  needs_target(reference, existing, duplicates, groups)
    and not existing.has(reference.target)
    and not groups.of_key.has(reference.target)
}

spec fn only_adds_duplicates<K: Key + Copy + Owned>(
  records: [Record<K>],
  duplicates: Duplicates,
  before: [Cause<K>?],
  after: [Cause<K>?],
) -> Bool {
  before.size == records.size and after.size == records.size and every index, found in after {
    if before[index] is none and found is some(cause) {
      cause is :duplicate(key, other)
        and records[index].key == key
        and are_rivals(records, index, other)
        and holds_all(records, duplicates, records[index])
        and not has_rival_before(records, index, other)
    }
  }
}

// Whether each cause is true, and doesn't rest on another record's verdict.
spec fn are_true_own_faults<K: Key + Copy + Owned>(
  records: [Record<K>],
  existing: Set<K>,
  duplicates: Duplicates,
  causes: [Cause<K>?],
) -> Bool {
  every index, found in causes {
    if found is some(cause) {
      is_true_of_batch(records, existing, duplicates, index, cause)
        and named_by(cause) is none
        and (holds_all(records, duplicates, records[index]) or cause is not :duplicate(_, _))
    }
  }
}

// Whether each key that stood among the first `count` records is left with just one, its keeper.
spec fn are_keepers<K: Key + Copy + Owned>(
  records: [Record<K>],
  groups: Groups<K>,
  before: [Cause<K>?],
  after: [Cause<K>?],
  keepers: [Size?],
  count: Int,
) -> Bool {
  count <= records.size
    and before.size == records.size
    and after.size == records.size
    and keepers.size == records.size
    and groups.fit(records)
    and (every group, chosen in keepers {
      if chosen is some(keeper) {
        keeper < count and groups.of_record[keeper] == group and after[keeper] is none
      }
    })
    and every index in 0..count {
      if before[index] is none {
        if records[index].key is some(key) {
          keepers[groups.of_record[index]] is some(keeper)
            and keeper <= index
            and if keeper != index { after[index] == :duplicate(key, keeper) }
        } else {
          after[index] is none
        }
      }
    }
}

// Whether each cause ranks first, and no record still stands that has a fault of its own.
spec fn are_ranked<K: Key + Copy + Owned>(
  records: [Record<K>],
  existing: Set<K>,
  duplicates: Duplicates,
  causes: [Cause<K>?],
) -> Bool {
  causes.size == records.size and every index, found in causes {
    match found {
      some(cause) => ranks_first(records, existing, duplicates, index, cause)
      none => is_faultless(records, existing, duplicates, records[index])
        and not is_ambiguous(records, duplicates, index)
    }
  }
}

// Whether a key leads to an existing record or has a keeper.
spec fn is_kept<K: Key + Copy + Owned>(
  existing: Set<K>,
  duplicates: Duplicates,
  groups: Groups<K>,
  keepers: [Size?],
  key: K,
) -> Bool {
  leads_to_existing(existing, duplicates, groups, key)
    or (groups.of_key.get(key) is some(group)
      and group < keepers.size
      and keepers[group] is not none)
}

spec fn unkept_links<K: Key + Copy + Owned>(
  existing: Set<K>,
  duplicates: Duplicates,
  groups: Groups<K>,
  keepers: [Size?],
  links: [Reference<K>],
) -> [Reference<K>] {
  links.filter(
    link => not needs_target(link, existing, duplicates, groups)
      and not is_kept(existing, duplicates, groups, keepers, link.target)
  )
}

// Whether `cleared` has just the record's unkept links, in its order, and each names the first
// record with its target.
spec fn clears_just_broken_links<K: Key + Copy + Owned>(
  record: Record<K>,
  existing: Set<K>,
  duplicates: Duplicates,
  groups: Groups<K>,
  keepers: [Size?],
  cleared: [Cleared<K>],
) -> Bool {
  references_of(cleared) == unkept_links(existing, duplicates, groups, keepers, record.references)
    and (every link in cleared {
      record.references.has(link.reference)
        and link.held == groups.of_key.get(link.reference.target)
        and not needs_target(link.reference, existing, duplicates, groups)
        and not is_kept(existing, duplicates, groups, keepers, link.reference.target)
    })
}

// By induction on the order in which rejection spread. If a chosen record depended on a key, a
// chosen record with that key would have been held back before it, and so would a chosen part if it
// fell with one.
proof fn chosen_gets_in<K: Key + Copy + Owned>(
  records: [Record<K>],
  existing: Set<K>,
  duplicates: Duplicates,
  chosen: [Bool],
  report: Report<K>,
  index: Int,
) {
  require is_consistent(records, existing, duplicates, chosen)
  require report.is_justified(records, existing, duplicates)
  require 0 <= index < records.size, chosen[index]
  claim gets_in(records, report, index)
  decreases report.turn_of(index)

  if report.verdicts[index] is :held(:depends(link, _)) {
    prove every other in 0..records.size {
      if records[other].key == link.target { not chosen[other] }
    } by {
      if chosen[other] {
        chosen_gets_in(records, existing, duplicates, chosen, report, other)
      }
    }
  } else if report.verdicts[index] is :held(:includes(_, part) | :goes_with(_, part)) {
    chosen_gets_in(records, existing, duplicates, chosen, report, part)
  }
}
