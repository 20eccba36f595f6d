part of quarantine

// What each stage of `check` promises the next. None of this is compiled.

// Whether every record that was held back still is, for the same cause.
spec fn only_adds<K: Key + Copy + Owned>(before: [Cause<K>?], after: [Cause<K>?]) -> Bool {
  after.size == before.size
    and every index, cause in before { cause is none or after[index] == cause }
}

// Whether each cause is true, and doesn't rest on another record's verdict.
spec fn are_roots<K: Key + Copy + Owned>(
  records: [Record<K>],
  existing: Set<K>,
  duplicates: Duplicates,
  causes: [Cause<K>?],
) -> Bool {
  every index, found in causes {
    if found is some(cause) {
      is_true_of_batch(records, existing, duplicates, index, cause)
        and named_by(cause) is none
        and (holds_all(records, duplicates, records[index]) or cause is not :duplicate(_, _))
    }
  }
}

// Whether each cause ranks first, and no record still stands that has a fault of its own.
spec fn are_ranked<K: Key + Copy + Owned>(
  records: [Record<K>],
  existing: Set<K>,
  duplicates: Duplicates,
  causes: [Cause<K>?],
) -> Bool {
  causes.size == records.size and every index, found in causes {
    match found {
      some(cause) => ranks_first(records, existing, duplicates, index, cause)
      none => is_faultless(records, existing, duplicates, records[index])
        and not is_ambiguous(records, duplicates, index)
    }
  }
}

spec fn only_adds_duplicates<K: Key + Copy + Owned>(
  records: [Record<K>],
  duplicates: Duplicates,
  before: [Cause<K>?],
  after: [Cause<K>?],
) -> Bool {
  before.size == records.size and after.size == records.size and every index, found in after {
    if before[index] is none and found is some(cause) {
      cause is :duplicate(key, other)
        and records[index].key == key
        and are_rivals(records, index, other)
        and holds_all(records, duplicates, records[index])
        and not has_rival_before(records, index, other)
    }
  }
}

// Whether a reference needs a key that neither exists nor has a group.
spec fn needs_unknown_key<K: Key + Copy + Owned>(
  reference: Reference<K>,
  existing: Set<K>,
  duplicates: Duplicates,
  groups: Groups<K>,
) -> Bool {
  needs_target(reference, existing, duplicates, groups)
    and not existing.has(reference.target)
    and not groups.of_key.has(reference.target)
}

// Whether each key that stood among the first `count` records is left with just one, its keeper.
spec fn are_keepers<K: Key + Copy + Owned>(
  records: [Record<K>],
  groups: Groups<K>,
  before: [Cause<K>?],
  after: [Cause<K>?],
  keepers: [Size?],
  count: Int,
) -> Bool {
  count <= records.size
    and before.size == records.size
    and after.size == records.size
    and keepers.size == records.size
    and groups.fit(records)
    and (every group, chosen in keepers {
      if chosen is some(keeper) {
        keeper < count and groups.of_record[keeper] == group and after[keeper] is none
      }
    })
    and every index in 0..count {
      if before[index] is none {
        if records[index].key is some(key) {
          keepers[groups.of_record[index]] is some(keeper)
            and keeper <= index
            and if keeper != index { after[index] == :duplicate(key, keeper) }
        } else {
          after[index] is none
        }
      }
    }
}

// Whether a key leads to an existing record or has a keeper.
spec fn is_kept<K: Key + Copy + Owned>(
  existing: Set<K>,
  duplicates: Duplicates,
  groups: Groups<K>,
  keepers: [Size?],
  key: K,
) -> Bool {
  leads_to_existing(existing, duplicates, groups, key)
    or (groups.of_key.get(key) is some(group)
      and group < keepers.size
      and keepers[group] is not none)
}

spec fn unkept_links<K: Key + Copy + Owned>(
  existing: Set<K>,
  duplicates: Duplicates,
  groups: Groups<K>,
  keepers: [Size?],
  links: [Reference<K>],
) -> [Reference<K>] {
  links.filter(
    link => not needs_target(link, existing, duplicates, groups)
      and not is_kept(existing, duplicates, groups, keepers, link.target)
  )
}

spec fn clears_just_broken_links<K: Key + Copy + Owned>(
  record: Record<K>,
  existing: Set<K>,
  duplicates: Duplicates,
  groups: Groups<K>,
  keepers: [Size?],
  cleared: [Cleared<K>],
) -> Bool {
  references_of(cleared) == unkept_links(existing, duplicates, groups, keepers, record.references)
    and (every link in cleared {
      record.references.has(link.reference)
        and link.held == groups.of_key.get(link.reference.target)
        and not needs_target(link.reference, existing, duplicates, groups)
        and not is_kept(existing, duplicates, groups, keepers, link.reference.target)
    })
    and every reference in record.references {
      needs_target(reference, existing, duplicates, groups)
        or is_kept(existing, duplicates, groups, keepers, reference.target)
        or any link in cleared { link.reference == reference }
    }
}

// By induction on the order in which rejection spread. If a chosen record depended on a key, a
// chosen record with that key would have been held back before it, and so would a chosen part if it
// fell with one.
proof fn chosen_gets_in<K: Key + Copy + Owned>(
  records: [Record<K>],
  existing: Set<K>,
  duplicates: Duplicates,
  chosen: [Bool],
  report: Report<K>,
  index: Int,
) {
  require is_consistent(records, existing, duplicates, chosen)
  require report.is_justified(records, existing, duplicates)
  require 0 <= index < records.size, chosen[index]
  claim gets_in(records, report, index)
  decreases report.turn_of(index)

  if report.verdicts[index] is :held(:depends(link, _)) {
    prove every other in 0..records.size {
      if records[other].key == link.target { not chosen[other] }
    } by {
      if chosen[other] {
        chosen_gets_in(records, existing, duplicates, chosen, report, other)
      }
    }
  } else if report.verdicts[index] is :held(:includes(_, part) | :goes_with(_, part)) {
    chosen_gets_in(records, existing, duplicates, chosen, report, part)
  }
}
