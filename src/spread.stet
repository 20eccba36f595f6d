part of quarantine

// A required reference that only a record of the batch can satisfy. It's the one at `position`
// among the references of the record at `index`.
type Need { index: Size, position: Size }

// How far rejection has spread.
type Rejection<K: Key + Copy + Owned> {
  causes: List<Cause<K>?>,
  // The record at which each one's chain of causes ends.
  roots: List<Size>,
  // How many records of each group aren't held back.
  standing: List<Int>,
  // The records that rejection spreads from, in order. Each is in a group that has none standing.
  queue: List<Size>,
  order: ProofOnly<FallOrder>,
}

// Holds back each record that can't do without one that's held back, until there are no more. Every
// record stands until it's shown that it can't, which is what lets a sound loop in.
fn spread<K: Key + Copy + Owned>(
  records: [Record<K>],
  existing: Set<K>,
  duplicates: Duplicates,
  groups: Groups<K>,
  take loose: LooseParts<K>,
  take faults: List<Cause<K>?>,
) -> Rejection<K> {
  proved require groups.fit(records), are_faults(faults), holds_ambiguous(records, faults)
  proved require has_standing_parts(records, groups, loose, faults)
  claim terminates
  claim result.is_valid(groups.of_record)
  claim only_adds_dependents(records, existing, duplicates, old faults, result.causes)
  claim has_settled(records, existing, duplicates, groups, result.causes)
  claim every index, cause in result.causes {
    if cause is not none { took_its_documents(records, groups, result.causes, index) }
  }

  needs = needs_by_group(records, existing, duplicates, groups)
  var rejection = Rejection.start(groups.of_record, faults), done = 0
  spec start = rejection

  // Taking the records in the order that they fell keeps the chains of causes short.
  while done < rejection.queue.size {
    invariant rejection.is_valid(groups.of_record) and rejection.follows(start)
    invariant only_adds_dependents(records, existing, duplicates, old faults, rejection.causes)
    invariant has_standing_parts(records, groups, loose, rejection.causes)
    invariant 0 <= done <= rejection.queue.size
    invariant every at in 0..done { all_held(needs[rejection.queue[at]], rejection.causes) }
    invariant every at in 0..done {
      took_its_documents(records, groups, rejection.causes, rejection.queue[at])
    }

    decreases rejection.work() - done

    fallen = rejection.queue[done]
    rejection.hold_dependents(records, groups, needs[fallen], fallen)
    rejection.hold_documents(records, groups, edit loose, fallen)
    done += 1
  }

  // The queue has each lost group and each fallen part, so rejection has spread from them all.
  prove every group in 0..records.size {
    if groups.of_record[group] == group and rejection.standing[group] == 0 {
      all_held(needs[group], rejection.causes)
    }
  }

  prove every index, cause in rejection.causes {
    if cause is not none and records[index].references.any(link => link.is_part) {
      rejection.queue.has(index)
    }
  } by {
    part_is_queued(records, groups, start, rejection, index)
  }

  rejection
}

// Starts from the records' own faults.
fn Rejection.start(group_of: [Size], take causes: List<Cause<K>?>) -> Rejection<K> {
  proved require group_of.size == causes.size, are_firsts(group_of), are_faults(causes)
  claim result.is_valid(group_of) and result.causes == old causes
  claim every index, group in group_of {
    if result.standing[group] == 0 { result.queue.has(index) }
  }

  standing = count_standing(group_of, causes)
  var queue = List<Size>()
  for index, group in group_of {
    if standing[group] == 0 { queue.push(index) }
  }

  roots = List.filled_by(causes.size, index => Size(index))
  spec order = FallOrder { turns: causes.map(_ => 0), last: 0 }
  Rejection { causes, roots, standing, queue, order: proof_only(order) }
}

// Spreads from a group whose records have all fallen to the records that need it.
fn Rejection.hold_dependents(
  edit self,
  records: [Record<K>],
  groups: Groups<K>,
  needs: [Need],
  group: Size,
) {
  proved require groups.fit(records), @is_valid(groups.of_record), @queue.has(group)
  proved require every need in needs {
    need.index < records.size
      and need.position < records[need.index].references.size
      and groups.of_record[group] == group
  }

  claim @is_valid(groups.of_record) and @follows(old self)
  claim all_held(needs, @causes)
  claim only_adds_needs(records, needs, group, old @causes, @causes)

  for need in needs {
    link = records[need.index].references[need.position]
    @hold(groups.of_record, need.index, :depends(link, group), group)
  }
}

// Spreads from a fallen part to the whole of each key that it's part of, or if there's none, to the
// other parts. Those leave `loose`, so a document is only gone through once, however many fall.
fn Rejection.hold_documents(
  edit self,
  records: [Record<K>],
  groups: Groups<K>,
  edit loose: LooseParts<K>,
  part: Size,
) {
  proved require groups.fit(records), @is_valid(groups.of_record), @queue.has(part)
  proved require has_standing_parts(records, groups, loose, @causes)
  claim @is_valid(groups.of_record) and @follows(old self)
  claim has_standing_parts(records, groups, loose, @causes)
  claim took_its_documents(records, groups, @causes, part)
  claim only_adds_members(records, old @causes, @causes)

  for position, link in records[part].references {
    invariant @is_valid(groups.of_record) and @follows(old self)
    invariant has_standing_parts(records, groups, loose, @causes)
    invariant only_adds_members(records, old @causes, @causes)
    invariant every each in records[part].references[..position] {
      if each.is_part { has_fallen(records, groups, @causes, each.target) }
    }

    if not link.is_part { continue }
    if groups.of_key.get(link.target) is some(whole) {
      @hold(groups.of_record, whole, :includes(link.target, part), part)
    } else if loose.swap_remove(link.target) is some(parts) {
      @hold_each(groups.of_record, parts, :goes_with(link.target, part), part)
    }
  }
}

// Holds each of these records back for the same cause.
fn Rejection.hold_each(edit self, group_of: [Size], indexes: [Size], cause: Cause<K>, other: Size) {
  proved require @is_valid(group_of), @can_name(group_of, cause, other)
  proved require every index in indexes { index < group_of.size }
  claim @is_valid(group_of) and @follows(old self)
  claim every index in indexes { @causes[index] is not none }
  claim every index, found in @causes {
    found == (old @causes)[index] or (found == cause and indexes.has(index))
  }

  for index in indexes { @hold(group_of, index, cause, other) }
}

// Holds a record back for a cause that names `other`, unless it's held back already.
fn Rejection.hold(edit self, group_of: [Size], index: Size, cause: Cause<K>, other: Size) {
  proved require @is_valid(group_of), index < group_of.size, @can_name(group_of, cause, other)
  claim @is_valid(group_of) and @follows(old self)
  claim @causes[index] is not none
  claim every at, found in @causes {
    found == (old @causes)[at] or (found == cause and at == index)
  }

  if @causes[index] is not none { return }
  prove @standing[group_of[index]] > 0
  @causes[index] = cause
  @roots[index] = @roots[other]
  @order = proof_only(@order.followed_by(index))
  proof one_falls(group_of, old @causes, @causes, index, @causes.size)

  group = group_of[index]
  @standing[group] -= 1
  if @standing[group] == 0 { @queue.push(group) }
}

fn needs_by_group<K: Key + Copy + Owned>(
  records: [Record<K>],
  existing: Set<K>,
  duplicates: Duplicates,
  groups: Groups<K>,
) -> List<List<Need>> {
  proved require groups.fit(records)
  claim are_needs(records, existing, duplicates, groups, result)
  claim every index, record in records {
    lists_needs(record, index, existing, duplicates, groups, result, record.references.size)
  }

  var needs = List.filled(records.size, List<Need>())
  for index, record in records {
    for position, reference in record.references {
      if not needs_target(reference, existing, duplicates, groups) { continue }

      // A part needs the batch's record with that key, even if the key also exists.
      if not reference.is_part
          and leads_to_existing(existing, duplicates, groups, reference.target) {
        continue
      }

      group = groups.of_key.get(reference.target) else continue
      needs[group].push(Need { index, position })
    }
  }

  needs
}

// Counts the records of each group that aren't held back.
fn count_standing<K: Key + Copy + Owned>(group_of: [Size], causes: [Cause<K>?]) -> List<Int> {
  proved require group_of.size == causes.size, every index, group in group_of { group <= index }
  claim are_counts(group_of, causes, result, causes.size)

  var standing = List.filled(causes.size, 0)
  for index, cause in causes {
    if cause is none { standing[group_of[index]] += 1 }
  }

  standing
}
