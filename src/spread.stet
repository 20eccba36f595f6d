part of quarantine

// A required reference that only a record of the batch can satisfy. It's the one at `position`
// among the references of the record at `index`.
type Need { index: Size, position: Size }

// How far rejection has spread.
type Rejection<K: Key + Copy + Owned> {
  causes: List<Cause<K>?>,
  // The record at which each one's chain of causes ends.
  roots: List<Size>,
  // How many records of each group aren't held back.
  standing: List<Int>,
  // The records that rejection spreads from, in order. Each is in a group that has none standing.
  queue: List<Size>,
  order: ProofOnly<FallOrder>,
}

// Holds back each record that can't do without one that's held back, until there are no more. Every
// record stands until it's shown that it can't, which is what lets a sound loop in.
fn spread<K: Key + Copy + Owned>(
  records: [Record<K>],
  existing: Set<K>,
  duplicates: Duplicates,
  groups: Groups<K>,
  take loose: LooseParts<K>,
  take faults: List<Cause<K>?>,
) -> Rejection<K> {
  proved require groups.fit(records), has_not_spread(faults), holds_ambiguous(records, faults)
  proved require has_standing_parts(records, groups, loose, faults)
  claim terminates
  claim result.is_valid(groups.of_record)
  claim only_adds_dependents(records, existing, duplicates, old faults, result.causes)
  claim has_settled(records, existing, duplicates, groups, result.causes)
  claim every index, cause in result.causes {
    if cause is not none { took_its_documents(records, groups, result.causes, index) }
  }

  needs = needs_by_group(records, existing, duplicates, groups)
  var rejection = Rejection.start(groups.of_record, faults), done = 0
  spec start = rejection

  // Taking the records in the order that they fell keeps the chains of causes short.
  while done < rejection.queue.size {
    invariant rejection.is_valid(groups.of_record) and rejection.follows(start)
    invariant only_adds_dependents(records, existing, duplicates, old faults, rejection.causes)
    invariant has_standing_parts(records, groups, loose, rejection.causes)
    invariant 0 <= done <= rejection.queue.size
    invariant every at in 0..done { all_held(needs[rejection.queue[at]], rejection.causes) }
    invariant every at in 0..done {
      took_its_documents(records, groups, rejection.causes, rejection.queue[at])
    }

    decreases rejection.work() - done

    fallen = rejection.queue[done]
    rejection.hold_dependents(records, groups, needs[fallen], fallen)
    rejection.hold_documents(records, groups, edit loose, fallen)
    done += 1
  }

  // The queue has each lost group and each fallen part, so rejection has spread from them all.
  prove every group in 0..records.size {
    if groups.of_record[group] == group and rejection.standing[group] == 0 {
      all_held(needs[group], rejection.causes)
    }
  }

  prove every index, cause in rejection.causes {
    if cause is not none and records[index].references.any(link => link.is_part) {
      rejection.queue.has(index)
    }
  } by {
    part_is_queued(records, groups, start, rejection, index)
  }

  rejection
}

// Starts from the records' own faults.
fn Rejection.start(group_of: [Size], take causes: List<Cause<K>?>) -> Rejection<K> {
  proved require group_of.size == causes.size, are_firsts(group_of), has_not_spread(causes)
  claim result.is_valid(group_of) and result.causes == old causes
  claim every index, group in group_of {
    if result.standing[group] == 0 { result.queue.has(index) }
  }

  standing = count_standing(group_of, causes)
  var queue = List<Size>()
  for index, group in group_of {
    if standing[group] == 0 { queue.push(index) }
  }

  roots = List.filled_by(causes.size, index => Size(index))
  spec order = FallOrder { turns: causes.map(_ => 0), last: 0 }
  Rejection { causes, roots, standing, queue, order: proof_only(order) }
}

// Spreads from a group whose records have all fallen to the records that need it.
fn Rejection.hold_dependents(
  edit self,
  records: [Record<K>],
  groups: Groups<K>,
  needs: [Need],
  group: Size,
) {
  proved require groups.fit(records), @is_valid(groups.of_record), @queue.has(group)
  proved require every need in needs {
    need.index < records.size
      and need.position < records[need.index].references.size
      and groups.of_record[group] == group
  }

  claim @is_valid(groups.of_record) and @follows(old self)
  claim all_held(needs, @causes)
  claim only_adds_needs(records, needs, group, old @causes, @causes)

  for need in needs {
    link = records[need.index].references[need.position]
    @hold(groups.of_record, need.index, :depends(link, group), group)
  }
}

// Spreads from a fallen part to the whole of each key that it's part of, or if there's none, to the
// other parts. Those leave `loose`, so a document is only gone through once, however many fall.
fn Rejection.hold_documents(
  edit self,
  records: [Record<K>],
  groups: Groups<K>,
  edit loose: LooseParts<K>,
  part: Size,
) {
  proved require groups.fit(records), @is_valid(groups.of_record), @queue.has(part)
  proved require has_standing_parts(records, groups, loose, @causes)
  claim @is_valid(groups.of_record) and @follows(old self)
  claim has_standing_parts(records, groups, loose, @causes)
  claim took_its_documents(records, groups, @causes, part)
  claim only_adds_members(records, old @causes, @causes)

  for position, link in records[part].references {
    invariant @is_valid(groups.of_record) and @follows(old self)
    invariant has_standing_parts(records, groups, loose, @causes)
    invariant only_adds_members(records, old @causes, @causes)
    invariant every each in records[part].references[..position] {
      if each.is_part { has_fallen(records, groups, @causes, each.target) }
    }

    if not link.is_part { continue }
    if groups.of_key.get(link.target) is some(whole) {
      @hold(groups.of_record, whole, :includes(link.target, part), part)
    } else if loose.swap_remove(link.target) is some(parts) {
      @hold_each(groups.of_record, parts, :goes_with(link.target, part), part)
    }
  }
}

// Holds each of these records back for the same cause.
fn Rejection.hold_each(edit self, group_of: [Size], indexes: [Size], cause: Cause<K>, other: Size) {
  proved require @is_valid(group_of), @can_name(group_of, cause, other)
  proved require every index in indexes { index < group_of.size }
  claim @is_valid(group_of) and @follows(old self)
  claim every index in indexes { @causes[index] is not none }
  claim every index, found in @causes {
    found == (old @causes)[index] or (found == cause and indexes.has(index))
  }

  for index in indexes { @hold(group_of, index, cause, other) }
}

// Holds a record back for a cause that names `other`, unless it's held back already.
fn Rejection.hold(edit self, group_of: [Size], index: Size, cause: Cause<K>, other: Size) {
  proved require @is_valid(group_of), index < group_of.size, @can_name(group_of, cause, other)
  claim @is_valid(group_of) and @follows(old self)
  claim @causes[index] is not none
  claim every at, found in @causes {
    found == (old @causes)[at] or (found == cause and at == index)
  }

  if @causes[index] is not none { return }
  prove @standing[group_of[index]] > 0
  @causes[index] = cause
  @roots[index] = @roots[other]
  @order = proof_only(@order.followed_by(index))
  proof one_falls(group_of, old @causes, @causes, index, @causes.size)

  group = group_of[index]
  @standing[group] -= 1
  if @standing[group] == 0 { @queue.push(group) }
}

fn needs_by_group<K: Key + Copy + Owned>(
  records: [Record<K>],
  existing: Set<K>,
  duplicates: Duplicates,
  groups: Groups<K>,
) -> List<List<Need>> {
  proved require groups.fit(records)
  claim are_needs(records, existing, duplicates, groups, result)
  claim every index, record in records {
    lists_needs(record, index, existing, duplicates, groups, result, record.references.size)
  }

  var needs = List.filled(records.size, List<Need>())
  for index, record in records {
    for position, reference in record.references {
      if not needs_target(reference, existing, duplicates, groups) { continue }

      // A part needs the batch's record with that key, even if the key also exists.
      if not reference.is_part
          and leads_to_existing(existing, duplicates, groups, reference.target) {
        continue
      }

      group = groups.of_key.get(reference.target) else continue
      needs[group].push(Need { index, position })
    }
  }

  needs
}

// Counts the records of each group that aren't held back.
fn count_standing<K: Key + Copy + Owned>(group_of: [Size], causes: [Cause<K>?]) -> List<Int> {
  proved require group_of.size == causes.size, every index, group in group_of { group <= index }
  claim are_counts(group_of, causes, result, causes.size)

  var standing = List.filled(causes.size, 0)
  for index, cause in causes {
    if cause is none { standing[group_of[index]] += 1 }
  }

  standing
}

// The rest of this file is for the proofs, and isn't compiled.

// Whether no record has yet fallen with another.
spec fn has_not_spread<K: Key + Copy + Owned>(causes: [Cause<K>?]) -> Bool {
  every found in causes {
    if found is some(cause) { named_by(cause) is none }
  }
}

// Whether the old causes stay, and each new one is true and names a record that it fell with.
spec fn only_adds_dependents<K: Key + Copy + Owned>(
  records: [Record<K>],
  existing: Set<K>,
  duplicates: Duplicates,
  before: [Cause<K>?],
  after: [Cause<K>?],
) -> Bool {
  only_adds(before, after) and every index, found in after {
    if before[index] is none and found is some(cause) {
      is_true_of_batch(records, existing, duplicates, index, cause) and named_by(cause) is not none
    }
  }
}

// Whether each group that a standing record needs still has a record standing.
spec fn has_settled<K: Key + Copy + Owned>(
  records: [Record<K>],
  existing: Set<K>,
  duplicates: Duplicates,
  groups: Groups<K>,
  causes: [Cause<K>?],
) -> Bool {
  groups.of_record.size == records.size
    and causes.size == records.size
    and every index, record in records {
      if causes[index] is none {
        every reference in record.references {
          if needs_batch(reference, existing, duplicates, groups)
              and groups.of_key.get(reference.target) is some(group) {
            any other in 0..records.size {
              groups.of_record[other] == group and causes[other] is none
            }
          }
        }
      }
    }
}

// What holds of a Rejection after each of its steps.
spec fn Rejection.is_valid(self, group_of: [Size]) -> Bool {
  are_counts(group_of, @causes, @standing, @causes.size)
    and are_chain_ends(@causes, @roots)
    and fell_in_order(group_of, @causes, @order)
    and is_queue(group_of, @standing, @queue)
}

// The most turns that there can be in the queue.
spec fn Rejection.work(self) -> Int { @queue.size + @causes.count(cause => cause is none) }

// Whether this came of `earlier` by holding more records back.
spec fn Rejection.follows(self, earlier: Rejection<K>) -> Bool {
  only_adds(earlier.causes, @causes)
    and @work() <= earlier.work()
    and earlier.queue.size <= @queue.size
    and every at, index in earlier.queue { @queue[at] == index }
}

// Whether the cause names `other`, and rejection may spread from that one.
spec fn Rejection.can_name(self, group_of: [Size], cause: Cause<K>, other: Size) -> Bool {
  named_by(cause) == other
    and @queue.has(other)
    and other < group_of.size
    and if cause is :depends(_, _) { group_of[other] == other }
}

// Whether each new cause is that one of these needs of the group isn't met.
spec fn only_adds_needs<K: Key + Copy + Owned>(
  records: [Record<K>],
  needs: [Need],
  group: Size,
  before: [Cause<K>?],
  after: [Cause<K>?],
) -> Bool {
  before.size == records.size and after.size == records.size and every index, found in after {
    if before[index] is none and found is some(cause) {
      cause is :depends(link, other) and other == group and any need in needs {
        need.index == index and records[index].references.get(need.position) == link
      }
    }
  }
}

// Whether each new cause is a true `includes` or `goes_with`.
spec fn only_adds_members<K: Key + Copy + Owned>(
  records: [Record<K>],
  before: [Cause<K>?],
  after: [Cause<K>?],
) -> Bool {
  before.size == records.size and after.size == records.size and every index, found in after {
    if before[index] is none and found is some(cause) {
      match cause {
        :includes(key, other) =>
          records[index].key == key and other < records.size and is_part_of(records[other], key)
        :goes_with(key, other) => is_part_of(records[index], key)
          and other < records.size
          and is_part_of(records[other], key)
          and every each in records { each.key != key }
        else => false
      }
    }
  }
}

spec fn FallOrder.followed_by(self, index: Int) -> FallOrder {
  require 0 <= index < @turns.size

  FallOrder { turns: @turns.with_item_at(index, @last + 1), last: @last + 1 }
}

// Whether each record fell after the one that its cause names, and all others with that one's key.
spec fn fell_in_order<K: Key + Copy + Owned>(
  group_of: [Size],
  causes: [Cause<K>?],
  order: FallOrder,
) -> Bool {
  group_of.size == causes.size
    and order.turns.size == causes.size
    and (every turn in order.turns { 0 <= turn <= order.last })
    and every index, found in causes {
      if found is some(cause) and named_by(cause) is some(named) {
        named < causes.size
          and (if cause is :depends(_, _) { group_of[named] == named })
          and every other in 0..causes.size {
            if group_of[other] == group_of[named] {
              causes[other] is not none and order.is_before(other, index)
            }
          }
      }
    }
}

// Whether each root is the record at which that one's chain of causes ends.
spec fn are_chain_ends<K: Key + Copy + Owned>(causes: [Cause<K>?], roots: [Size]) -> Bool {
  roots.size == causes.size and every index, root in roots {
    if causes[index] is some(own) and named_by(own) is some(other) {
      other < causes.size
        and causes[other] is not none
        and root == roots[other]
        and root < causes.size
        and causes[root] is some(cause)
        and named_by(cause) is none
    } else {
      root == index
    }
  }
}

// Whether the queue has each group with no record left standing, and only records of such groups.
spec fn is_queue(group_of: [Size], standing: [Int], queue: [Size]) -> Bool {
  group_of.size == standing.size
    and are_firsts(group_of)
    and (every index in queue { index < standing.size and standing[group_of[index]] == 0 })
    and every group in 0..standing.size {
      if group_of[group] == group and standing[group] == 0 { queue.has(group) }
    }
}

// Whether a reference has to be met by a record of the batch.
spec fn needs_batch<K: Key + Copy + Owned>(
  reference: Reference<K>,
  existing: Set<K>,
  duplicates: Duplicates,
  groups: Groups<K>,
) -> Bool {
  needs_target(reference, existing, duplicates, groups)
    and (reference.is_part or not leads_to_existing(existing, duplicates, groups, reference.target))
}

// Whether each need is a real one, and is listed under the group that it needs.
spec fn are_needs<K: Key + Copy + Owned>(
  records: [Record<K>],
  existing: Set<K>,
  duplicates: Duplicates,
  groups: Groups<K>,
  needs: [List<Need>],
) -> Bool {
  needs.size == records.size and every group, listed in needs {
    every need in listed {
      need.index < records.size
        and need.position < records[need.index].references.size
        and needs_batch(records[need.index].references[need.position], existing, duplicates, groups)
        and groups.of_key.get(records[need.index].references[need.position].target) == group
    }
  }
}

// Whether the needs among a record's first `count` references are all listed.
spec fn lists_needs<K: Key + Copy + Owned>(
  record: Record<K>,
  index: Int,
  existing: Set<K>,
  duplicates: Duplicates,
  groups: Groups<K>,
  needs: [List<Need>],
  count: Int,
) -> Bool {
  every position, reference in record.references {
    if position < count
        and needs_batch(reference, existing, duplicates, groups)
        and groups.of_key.get(reference.target) is some(group) {
      group < needs.size
        and any need in needs[group] { need.index == index and need.position == position }
    }
  }
}

spec fn all_held<K: Key + Copy + Owned>(needs: [Need], causes: [Cause<K>?]) -> Bool {
  every need in needs { need.index < causes.size and causes[need.index] is not none }
}

// How many of the first `count` records are in the group and aren't held back.
spec fn standing_in<K: Key + Copy + Owned>(
  group_of: [Size],
  causes: [Cause<K>?],
  group: Int,
  count: Int,
) -> Int {
  require 0 <= count <= group_of.size, count <= causes.size
  claim 0 <= result <= count
  claim (result > 0) == any index in 0..count { group_of[index] == group and causes[index] is none }

  if count == 0 { return 0 }
  last = count - 1
  standing_in(group_of, causes, group, last) + Int(group_of[last] == group and causes[last] is none)
}

spec fn are_counts<K: Key + Copy + Owned>(
  group_of: [Size],
  causes: [Cause<K>?],
  standing: [Int],
  count: Int,
) -> Bool {
  0 <= count <= causes.size
    and group_of.size == causes.size
    and standing.size == causes.size
    and every group in 0..standing.size {
      standing[group] == standing_in(group_of, causes, group, count)
    }
}

// Holding a record back takes one from its own group's count, and leaves the others alone.
proof fn one_falls<K: Key + Copy + Owned>(
  group_of: [Size],
  before: [Cause<K>?],
  after: [Cause<K>?],
  fallen: Int,
  count: Int,
) {
  require 0 <= count <= before.size, group_of.size == before.size, after.size == before.size
  require 0 <= fallen < before.size, before[fallen] is none, after[fallen] is not none
  require every index in 0..before.size { index == fallen or after[index] == before[index] }
  claim every group in 0..before.size {
    standing_in(group_of, after, group, count)
      == standing_in(group_of, before, group, count)
        - Int(fallen < count and group == group_of[fallen])
  }

  if count > 0 { one_falls(group_of, before, after, fallen, count - 1) }
}

// A part that's held back is in the queue. If it shares its key, it has been there from the start,
// and otherwise its group was lost with it.
proof fn part_is_queued<K: Key + Copy + Owned>(
  records: [Record<K>],
  groups: Groups<K>,
  start: Rejection<K>,
  end: Rejection<K>,
  index: Int,
) {
  require groups.fit(records), holds_ambiguous(records, start.causes)
  require start.is_valid(groups.of_record), end.is_valid(groups.of_record), end.follows(start)
  require every at, group in groups.of_record {
    if start.standing[group] == 0 { start.queue.has(at) }
  }

  require 0 <= index < records.size, end.causes[index] is not none
  require records[index].references.any(link => link.is_part)
  claim end.queue.has(index)

  group = groups.of_record[index]
  if has_rival_before(records, index, records.size) {
    prove every other in 0..records.size {
      if groups.of_record[other] == group { start.causes[other] is not none }
    }
  }
}
