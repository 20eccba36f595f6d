part of quarantine

// A required reference that only a record of the batch can satisfy. It's the one at `position`
// among the references of the record at `index`.
type Need { index: Size, position: Size }

// How far rejection has spread.
type Rejection<K: Key + Copy + Owned> {
  causes: List<Cause<K>?>,
  // The record at which each one's chain of causes ends.
  roots: List<Size>,
  // How many records of each group aren't held back.
  standing: List<Int>,
  // The records that rejection spreads from, in order. Each is in a group that has none standing.
  queue: List<Size>,
  order: ProofOnly<FallOrder>,
}

// Holds back each record that can't do without one that's held back, until there are no more. Every
// record stands until it's shown that it can't, which is what lets a sound loop in.
fn spread<K: Key + Copy + Owned>(
  records: [Record<K>],
  existing: Set<K>,
  duplicates: Duplicates,
  groups: Groups<K>,
  take loose: LooseParts<K>,
  take faults: List<Cause<K>?>,
) -> Rejection<K> {
  proved require groups.fit(records), faults.size == records.size
  proved require every fault in faults {
    if fault is some(cause) { named_by(cause) is none }
  }

  claim terminates
  claim result.is_valid(groups.of_record)
  claim only_adds_dependents(records, existing, duplicates, old faults, result.causes)
  claim has_settled(records, existing, duplicates, groups, result.causes)

  needs = needs_by_group(records, existing, duplicates, groups)
  var rejection = Rejection.start(groups.of_record, faults), done = 0

  // Taking the records in the order that they fell keeps the chains of causes short.
  while done < rejection.queue.size {
    invariant rejection.is_valid(groups.of_record)
    invariant only_adds_dependents(records, existing, duplicates, old faults, rejection.causes)
    invariant 0 <= done <= rejection.queue.size
    invariant every at in 0..done { all_held(needs[rejection.queue[at]], rejection.causes) }
    decreases rejection.work() - done

    fallen = rejection.queue[done]
    for need in needs[fallen] {
      link = records[need.index].references[need.position]
      rejection.hold(groups.of_record, need.index, :depends(link, fallen), fallen)
    }

    for link in records[fallen].references {
      if link.is_part {
        rejection.hold_document(groups, edit loose, link.target, fallen)
      }
    }

    done += 1
  }

  rejection
}

// Starts from the records' own faults.
fn Rejection.start(group_of: [Size], take causes: List<Cause<K>?>) -> Rejection<K> {
  standing = count_standing(group_of, causes)
  var queue = List<Size>()
  for index, group in group_of {
    if standing[group] == 0 { queue.push(index) }
  }

  roots = List.filled_by(causes.size, index => Size(index))
  spec order = FallOrder { turns: causes.map(_ => 0), last: 0 }
  Rejection { causes, roots, standing, queue, order: proof_only(order) }
}

// Spreads from a `fallen` part of the key to its whole, or if it has none, to its other parts.
// Those are taken out of `loose`, so that a document is only gone through once, however many parts
// fall.
fn Rejection.hold_document(
  edit self,
  groups: Groups<K>,
  edit loose: LooseParts<K>,
  key: K,
  fallen: Size,
) {
  if groups.of_key.get(key) is some(whole) {
    @hold(groups.of_record, whole, :includes(key, fallen), fallen)
  } else if loose.swap_remove(key) is some(parts) {
    for index in parts {
      @hold(groups.of_record, index, :goes_with(key, fallen), fallen)
    }
  }
}

// Holds a record back for a cause that names `other`, unless it's held back already.
fn Rejection.hold(edit self, group_of: [Size], index: Size, cause: Cause<K>, other: Size) {
  if @causes[index] is not none { return }
  @causes[index] = cause
  @roots[index] = @roots[other]
  @order = proof_only(@order.followed_by(index))

  group = group_of[index]
  @standing[group] -= 1
  if @standing[group] == 0 { @queue.push(group) }
}

fn needs_by_group<K: Key + Copy + Owned>(
  records: [Record<K>],
  existing: Set<K>,
  duplicates: Duplicates,
  groups: Groups<K>,
) -> List<List<Need>> {
  proved require groups.fit(records)
  claim are_needs(records, existing, duplicates, groups, result)
  claim every index, record in records {
    lists_needs(record, index, existing, duplicates, groups, result, record.references.size)
  }

  var needs = List.filled(records.size, List<Need>())
  for index, record in records {
    for position, reference in record.references {
      invariant are_needs(records, existing, duplicates, groups, needs)
      invariant lists_needs(record, index, existing, duplicates, groups, needs, position)

      if not reference.is_required { continue }

      // A part needs the batch's record with that key, even if the key also exists.
      if not reference.is_part
          and leads_to_existing(existing, duplicates, groups, reference.target) {
        continue
      }

      group = groups.of_key.get(reference.target) else continue
      needs[group].push(Need { index, position })
    }
  }

  needs
}

// Counts the records of each group that aren't held back.
fn count_standing<K: Key + Copy + Owned>(group_of: [Size], causes: [Cause<K>?]) -> List<Int> {
  proved require group_of.size == causes.size, every index, group in group_of { group <= index }
  claim are_counts(group_of, causes, result, causes.size)

  var standing = List.filled(causes.size, 0)
  for index, cause in causes {
    if cause is none { standing[group_of[index]] += 1 }
  }

  standing
}
