part of quarantine

// What each stage of `check` promises the next. None of this is compiled.

// Whether every record that was held back still is, for the same cause.
spec fn only_adds<K: Key + Copy + Owned>(before: [Cause<K>?], after: [Cause<K>?]) -> Bool {
  after.size == before.size
    and every index, cause in before { cause is none or after[index] == cause }
}

// Whether each cause is true, and doesn't rest on another record's verdict.
spec fn are_roots<K: Key + Copy + Owned>(
  records: [Record<K>],
  existing: Set<K>,
  duplicates: Duplicates,
  causes: [Cause<K>?],
) -> Bool {
  every index, found in causes {
    if found is some(cause) {
      is_true_of_batch(records, existing, duplicates, index, cause)
        and named_by(cause) is none
        and (holds_all(records, duplicates, records[index]) or cause is not :duplicate(_, _))
    }
  }
}

// Whether each cause ranks first, and no record still stands that has a fault of its own.
spec fn are_ranked<K: Key + Copy + Owned>(
  records: [Record<K>],
  existing: Set<K>,
  duplicates: Duplicates,
  causes: [Cause<K>?],
) -> Bool {
  causes.size == records.size and every index, found in causes {
    match found {
      some(cause) => ranks_first(records, existing, duplicates, index, cause)
      none => is_faultless(records, existing, duplicates, records[index])
        and not is_ambiguous(records, duplicates, index)
    }
  }
}

spec fn only_adds_duplicates<K: Key + Copy + Owned>(
  records: [Record<K>],
  duplicates: Duplicates,
  before: [Cause<K>?],
  after: [Cause<K>?],
) -> Bool {
  before.size == records.size and after.size == records.size and every index, found in after {
    if before[index] is none and found is some(cause) {
      cause is :duplicate(key, other)
        and records[index].key == key
        and are_rivals(records, index, other)
        and holds_all(records, duplicates, records[index])
        and not has_rival_before(records, index, other)
    }
  }
}

// Whether the old causes stay, and each new one is true and names a record that it fell with.
spec fn only_adds_dependents<K: Key + Copy + Owned>(
  records: [Record<K>],
  existing: Set<K>,
  duplicates: Duplicates,
  before: [Cause<K>?],
  after: [Cause<K>?],
) -> Bool {
  only_adds(before, after) and every index, found in after {
    if before[index] is none and found is some(cause) {
      is_true_of_batch(records, existing, duplicates, index, cause) and named_by(cause) is not none
    }
  }
}

// What holds of a Rejection after each of its steps.
spec fn Rejection.is_valid(self, group_of: [Size]) -> Bool {
  are_counts(group_of, @causes, @standing, @causes.size)
    and are_chain_ends(@causes, @roots)
    and fell_in_order(group_of, @causes, @order)
    and is_queue(group_of, @standing, @queue)
}

// The most turns that there can be in the queue.
spec fn Rejection.work(self) -> Int { @queue.size + @causes.count(cause => cause is none) }

// Whether this came of `earlier` by holding more records back.
spec fn Rejection.follows(self, earlier: Rejection<K>) -> Bool {
  only_adds(earlier.causes, @causes)
    and @work() <= earlier.work()
    and earlier.queue.size <= @queue.size
    and every at, index in earlier.queue { @queue[at] == index }
}

// Whether the cause names `other`, and rejection may spread from that one.
spec fn Rejection.can_name(self, group_of: [Size], cause: Cause<K>, other: Size) -> Bool {
  named_by(cause) == other
    and @queue.has(other)
    and other < group_of.size
    and if cause is :depends(_, _) { group_of[other] == other }
}

// Whether no cause names a record that its own fell with.
spec fn are_faults<K: Key + Copy + Owned>(causes: [Cause<K>?]) -> Bool {
  every found in causes {
    if found is some(cause) { named_by(cause) is none }
  }
}

// Whether each new cause is that one of these needs of the group isn't met.
spec fn only_adds_needs<K: Key + Copy + Owned>(
  records: [Record<K>],
  needs: [Need],
  group: Size,
  before: [Cause<K>?],
  after: [Cause<K>?],
) -> Bool {
  before.size == records.size and after.size == records.size and every index, found in after {
    if before[index] is none and found is some(cause) {
      cause is :depends(link, other) and other == group and any need in needs {
        need.index == index and records[index].references.get(need.position) == link
      }
    }
  }
}

// Whether each new cause is a true `includes` or `goes_with`.
spec fn only_adds_members<K: Key + Copy + Owned>(
  records: [Record<K>],
  before: [Cause<K>?],
  after: [Cause<K>?],
) -> Bool {
  before.size == records.size and after.size == records.size and every index, found in after {
    if before[index] is none and found is some(cause) {
      match cause {
        :includes(key, other) =>
          records[index].key == key and other < records.size and is_part_of(records[other], key)
        :goes_with(key, other) => is_part_of(records[index], key)
          and other < records.size
          and is_part_of(records[other], key)
          and every each in records { each.key != key }
        else => false
      }
    }
  }
}

spec fn FallOrder.followed_by(self, index: Int) -> FallOrder {
  require 0 <= index < @turns.size

  FallOrder { turns: @turns.with_item_at(index, @last + 1), last: @last + 1 }
}

// Whether each record fell after the one that its cause names, and all others with that one's key.
spec fn fell_in_order<K: Key + Copy + Owned>(
  group_of: [Size],
  causes: [Cause<K>?],
  order: FallOrder,
) -> Bool {
  group_of.size == causes.size
    and order.turns.size == causes.size
    and (every turn in order.turns { 0 <= turn <= order.last })
    and every index, found in causes {
      if found is some(cause) and named_by(cause) is some(named) {
        named < causes.size
          and (if cause is :depends(_, _) { group_of[named] == named })
          and every other in 0..causes.size {
            if group_of[other] == group_of[named] {
              causes[other] is not none and order.is_before(other, index)
            }
          }
      }
    }
}

// Whether each root is the record at which that one's chain of causes ends.
spec fn are_chain_ends<K: Key + Copy + Owned>(causes: [Cause<K>?], roots: [Size]) -> Bool {
  roots.size == causes.size and every index, root in roots {
    if causes[index] is some(own) and named_by(own) is some(other) {
      other < causes.size
        and causes[other] is not none
        and root == roots[other]
        and root < causes.size
        and causes[root] is some(cause)
        and named_by(cause) is none
    } else {
      root == index
    }
  }
}

// Whether a reference needs a key that neither exists nor has a group.
spec fn needs_unknown_key<K: Key + Copy + Owned>(
  reference: Reference<K>,
  existing: Set<K>,
  duplicates: Duplicates,
  groups: Groups<K>,
) -> Bool {
  needs_target(reference, existing, duplicates, groups)
    and not existing.has(reference.target)
    and not groups.of_key.has(reference.target)
}

// Whether a reference has to be met by a record of the batch.
spec fn needs_batch<K: Key + Copy + Owned>(
  reference: Reference<K>,
  existing: Set<K>,
  duplicates: Duplicates,
  groups: Groups<K>,
) -> Bool {
  needs_target(reference, existing, duplicates, groups)
    and (reference.is_part or not leads_to_existing(existing, duplicates, groups, reference.target))
}

// Whether each need is a real one, and is listed under the group that it needs.
spec fn are_needs<K: Key + Copy + Owned>(
  records: [Record<K>],
  existing: Set<K>,
  duplicates: Duplicates,
  groups: Groups<K>,
  needs: [List<Need>],
) -> Bool {
  needs.size == records.size and every group, listed in needs {
    every need in listed {
      need.index < records.size
        and need.position < records[need.index].references.size
        and needs_batch(records[need.index].references[need.position], existing, duplicates, groups)
        and groups.of_key.get(records[need.index].references[need.position].target) == group
    }
  }
}

// Whether the needs among a record's first `count` references are all listed.
spec fn lists_needs<K: Key + Copy + Owned>(
  record: Record<K>,
  index: Int,
  existing: Set<K>,
  duplicates: Duplicates,
  groups: Groups<K>,
  needs: [List<Need>],
  count: Int,
) -> Bool {
  every position, reference in record.references {
    if position < count
        and needs_batch(reference, existing, duplicates, groups)
        and groups.of_key.get(reference.target) is some(group) {
      group < needs.size
        and any need in needs[group] { need.index == index and need.position == position }
    }
  }
}

spec fn all_held<K: Key + Copy + Owned>(needs: [Need], causes: [Cause<K>?]) -> Bool {
  every need in needs { need.index < causes.size and causes[need.index] is not none }
}

// How many of the first `count` records are in the group and aren't held back.
spec fn standing_in<K: Key + Copy + Owned>(
  group_of: [Size],
  causes: [Cause<K>?],
  group: Int,
  count: Int,
) -> Int {
  require 0 <= count <= group_of.size, count <= causes.size
  claim 0 <= result <= count
  claim (result > 0) == any index in 0..count { group_of[index] == group and causes[index] is none }

  if count == 0 { return 0 }
  last = count - 1
  standing_in(group_of, causes, group, last) + Int(group_of[last] == group and causes[last] is none)
}

spec fn are_counts<K: Key + Copy + Owned>(
  group_of: [Size],
  causes: [Cause<K>?],
  standing: [Int],
  count: Int,
) -> Bool {
  0 <= count <= causes.size
    and group_of.size == causes.size
    and standing.size == causes.size
    and every group in 0..standing.size {
      standing[group] == standing_in(group_of, causes, group, count)
    }
}

// Holding a record back takes one from its own group's count, and leaves the others alone.
proof fn one_falls<K: Key + Copy + Owned>(
  group_of: [Size],
  before: [Cause<K>?],
  after: [Cause<K>?],
  fallen: Int,
  count: Int,
) {
  require 0 <= count <= before.size, group_of.size == before.size, after.size == before.size
  require 0 <= fallen < before.size, before[fallen] is none, after[fallen] is not none
  require every index in 0..before.size { index == fallen or after[index] == before[index] }
  claim every group in 0..before.size {
    standing_in(group_of, after, group, count)
      == standing_in(group_of, before, group, count)
        - Int(fallen < count and group == group_of[fallen])
  }

  if count > 0 { one_falls(group_of, before, after, fallen, count - 1) }
}

// Whether the queue has each group with no record left standing, and only records of such groups.
spec fn is_queue(group_of: [Size], standing: [Int], queue: [Size]) -> Bool {
  group_of.size == standing.size
    and are_firsts(group_of)
    and (every index in queue { index < standing.size and standing[group_of[index]] == 0 })
    and every group in 0..standing.size {
      if group_of[group] == group and standing[group] == 0 { queue.has(group) }
    }
}

// Whether each group that a standing record needs still has a record standing.
spec fn has_settled<K: Key + Copy + Owned>(
  records: [Record<K>],
  existing: Set<K>,
  duplicates: Duplicates,
  groups: Groups<K>,
  causes: [Cause<K>?],
) -> Bool {
  groups.of_record.size == records.size
    and causes.size == records.size
    and every index, record in records {
      if causes[index] is none {
        every reference in record.references {
          if needs_batch(reference, existing, duplicates, groups)
              and groups.of_key.get(reference.target) is some(group) {
            any other in 0..records.size {
              groups.of_record[other] == group and causes[other] is none
            }
          }
        }
      }
    }
}

// Whether each key that stood among the first `count` records is left with just one, its keeper.
spec fn are_keepers<K: Key + Copy + Owned>(
  records: [Record<K>],
  groups: Groups<K>,
  before: [Cause<K>?],
  after: [Cause<K>?],
  keepers: [Size?],
  count: Int,
) -> Bool {
  count <= records.size
    and before.size == records.size
    and after.size == records.size
    and keepers.size == records.size
    and groups.fit(records)
    and (every group, chosen in keepers {
      if chosen is some(keeper) {
        keeper < count and groups.of_record[keeper] == group and after[keeper] is none
      }
    })
    and every index in 0..count {
      if before[index] is none {
        if records[index].key is some(key) {
          keepers[groups.of_record[index]] is some(keeper)
            and keeper <= index
            and if keeper != index { after[index] == :duplicate(key, keeper) }
        } else {
          after[index] is none
        }
      }
    }
}

// Whether a key leads to an existing record or has a keeper.
spec fn is_kept<K: Key + Copy + Owned>(
  existing: Set<K>,
  duplicates: Duplicates,
  groups: Groups<K>,
  keepers: [Size?],
  key: K,
) -> Bool {
  leads_to_existing(existing, duplicates, groups, key)
    or (groups.of_key.get(key) is some(group)
      and group < keepers.size
      and keepers[group] is not none)
}

spec fn unkept_links<K: Key + Copy + Owned>(
  existing: Set<K>,
  duplicates: Duplicates,
  groups: Groups<K>,
  keepers: [Size?],
  links: [Reference<K>],
) -> [Reference<K>] {
  links.filter(
    link => not needs_target(link, existing, duplicates, groups)
      and not is_kept(existing, duplicates, groups, keepers, link.target)
  )
}

spec fn clears_just_broken_links<K: Key + Copy + Owned>(
  record: Record<K>,
  existing: Set<K>,
  duplicates: Duplicates,
  groups: Groups<K>,
  keepers: [Size?],
  cleared: [Cleared<K>],
) -> Bool {
  references_of(cleared) == unkept_links(existing, duplicates, groups, keepers, record.references)
    and (every link in cleared {
      record.references.has(link.reference)
        and link.held == groups.of_key.get(link.reference.target)
        and not needs_target(link.reference, existing, duplicates, groups)
        and not is_kept(existing, duplicates, groups, keepers, link.reference.target)
    })
    and every reference in record.references {
      needs_target(reference, existing, duplicates, groups)
        or is_kept(existing, duplicates, groups, keepers, reference.target)
        or any link in cleared { link.reference == reference }
    }
}

// By induction on the order in which rejection spread. If a chosen record depended on a key, a
// chosen record with that key would have been held back before it, and so would a chosen part if it
// fell with one.
proof fn chosen_gets_in<K: Key + Copy + Owned>(
  records: [Record<K>],
  existing: Set<K>,
  duplicates: Duplicates,
  chosen: [Bool],
  report: Report<K>,
  index: Int,
) {
  require is_consistent(records, existing, duplicates, chosen)
  require report.is_justified(records, existing, duplicates)
  require 0 <= index < records.size, chosen[index]
  claim gets_in(records, report, index)
  decreases report.turn_of(index)

  if report.verdicts[index] is :held(:depends(link, _)) {
    prove every other in 0..records.size {
      if records[other].key == link.target { not chosen[other] }
    } by {
      if chosen[other] {
        chosen_gets_in(records, existing, duplicates, chosen, report, other)
      }
    }
  } else if report.verdicts[index] is :held(:includes(_, part) | :goes_with(_, part)) {
    chosen_gets_in(records, existing, duplicates, chosen, report, part)
  }
}
