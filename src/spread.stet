part of quarantine

// A required reference that only a record of the batch can satisfy. It's the one at `position`
// among the references of the record at `index`.
type Need { index: Size, position: Size }

// Holds back each record that requires a key whose records are all held back, until there are no
// more. Every record stands until it's shown that it can't, which is what lets a sound loop in.
// Each record that falls takes the root of the one that its cause names. The order that it returns
// is only for proofs.
fn spread<K: Key + Copy + Owned>(
  records: [Record<K>],
  existing: Set<K>,
  duplicates: Duplicates,
  groups: Groups<K>,
  edit causes: [Cause<K>?],
  edit roots: [Size],
) -> ProofOnly<FallOrder> {
  proved require groups.fit(records), causes.size == records.size, are_chain_ends(causes, roots)
  claim terminates
  claim only_adds(old causes, causes)
  claim only_adds_dependents(
    records,
    existing,
    duplicates,
    groups.of_record,
    old causes,
    causes,
    result,
  )
  claim has_settled(records, existing, duplicates, groups, causes)
  claim are_chain_ends(causes, roots)

  needs = needs_by_group(records, existing, duplicates, groups)
  var standing = count_standing(groups.of_record, causes)
  var lost = Deque<Size>()
  for group, count in standing {
    invariant are_lost(lost.items(), groups.of_record, standing)

    if count == 0 and groups.of_record[group] == group { lost.push_back(group) }
  }

  spec var order = FallOrder { turns: causes.map(_ => 0) }
  spec var turn = 1

  // Taking the groups in the order that they were lost keeps the chains of causes short.
  while lost.pop_front() is some(group) {
    // The counts stay exact, so a group is lost just when its last record falls.
    invariant are_counts(groups.of_record, causes, standing, records.size)
    invariant are_lost(lost.items(), groups.of_record, standing)
    invariant misses_no_loss(lost.items(), none, groups.of_record, standing, needs, causes)
    decreases lost.size + causes.count(cause => cause is none)

    spec work = lost.size + causes.count(cause => cause is none)
    for done, need in needs[group] {
      invariant only_adds_dependents(
        records,
        existing,
        duplicates,
        groups.of_record,
        old causes,
        causes,
        order,
      )
      invariant order.turns.size == records.size and every each in order.turns { 0 <= each < turn }
      invariant are_counts(groups.of_record, causes, standing, records.size)
      invariant are_lost(lost.items(), groups.of_record, standing) and standing[group] == 0
      invariant misses_no_loss(lost.items(), group, groups.of_record, standing, needs, causes)
      invariant all_held(needs[group][..done], causes)
      invariant lost.size + causes.count(cause => cause is none) <= work
      invariant are_chain_ends(causes, roots)

      if causes[need.index] is not none { continue }
      spec before = causes
      causes[need.index] = :depends(records[need.index].references[need.position], group)
      roots[need.index] = roots[group]
      proof one_falls(groups.of_record, before, causes, need.index, records.size)
      spec order = FallOrder { turns: order.turns.with_item_at(need.index, turn) }
      spec turn += 1

      own_group = groups.of_record[need.index]
      standing[own_group] -= 1
      if standing[own_group] == 0 { lost.push_back(own_group) }
    }
  }

  proof_only(order)
}

fn needs_by_group<K: Key + Copy + Owned>(
  records: [Record<K>],
  existing: Set<K>,
  duplicates: Duplicates,
  groups: Groups<K>,
) -> List<List<Need>> {
  proved require groups.fit(records)
  claim are_needs(records, existing, duplicates, groups, result)
  claim every index, record in records {
    lists_needs(record, index, existing, duplicates, groups, result, record.references.size)
  }

  var needs = List.filled(records.size, List<Need>())
  for index, record in records {
    for position, reference in record.references {
      invariant are_needs(records, existing, duplicates, groups, needs)
      invariant lists_needs(record, index, existing, duplicates, groups, needs, position)

      if not reference.is_required { continue }

      // A part needs the batch's record with that key, even if the key also exists.
      if not reference.is_part
          and leads_to_existing(existing, duplicates, groups, reference.target) {
        continue
      }

      group = groups.of_key.get(reference.target) else continue
      needs[group].push(Need { index, position })
    }
  }

  needs
}

// Counts the records of each group that aren't held back.
fn count_standing<K: Key + Copy + Owned>(group_of: [Size], causes: [Cause<K>?]) -> List<Int> {
  proved require group_of.size == causes.size, every index, group in group_of { group <= index }
  claim are_counts(group_of, causes, result, causes.size)

  var standing = List.filled(causes.size, 0)
  for index, cause in causes {
    if cause is none { standing[group_of[index]] += 1 }
  }

  standing
}
