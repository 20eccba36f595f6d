part of quarantine

// A required reference that only a record of the batch can satisfy. It's the one at `position`
// among the references of the record at `index`.
type Need { index: Size, position: Size }

// Holds back each record that requires a key whose records are all held back, until there are no
// more. Every record stands until it's shown that it can't, which is what lets a sound loop in.
fn spread<K: Key + Copy + Owned>(
  records: [Record<K>],
  existing: Set<K>,
  groups: Groups<K>,
  edit causes: [Cause<K>?],
) {
  needs = needs_by_group(records, existing, groups)
  var standing = count_standing(groups.of_record, causes)
  var lost = Deque<Size>()
  for group, count in standing {
    if count == 0 and groups.of_record[group] == group { lost.push_back(group) }
  }

  // Taking the groups in the order that they were lost keeps the chains of causes short.
  while lost.pop_front() is some(group) {
    for need in needs[group] {
      if causes[need.index] is not none { continue }
      causes[need.index] = :depends(records[need.index].references[need.position], group)
      own_group = groups.of_record[need.index]
      standing[own_group] -= 1
      if standing[own_group] == 0 { lost.push_back(own_group) }
    }
  }
}

fn needs_by_group<K: Key + Copy + Owned>(
  records: [Record<K>],
  existing: Set<K>,
  groups: Groups<K>,
) -> List<List<Need>> {
  var needs = List.filled(records.size, List<Need>())
  for index, record in records {
    for position, reference in record.references {
      if not reference.is_required or existing.has(reference.target) { continue }
      group = groups.of_key.get(reference.target) else continue
      needs[group].push(Need { index, position })
    }
  }

  needs
}

// Counts the records of each group that aren't held back.
fn count_standing<K: Key + Copy + Owned>(group_of: [Size], causes: [Cause<K>?]) -> List<Int> {
  var standing = List.filled(causes.size, 0)
  for index, cause in causes {
    if cause is none { standing[group_of[index]] += 1 }
  }

  standing
}
