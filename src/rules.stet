part of quarantine

// The words that the public claims are written in. None of them is compiled, and none calls the
// code that it judges.

// Whether an accepted record has the key, or an existing one does and the key isn't disputed.
pub spec fn resolves<K: Key + Copy + Owned>(
  records: [Record<K>],
  existing: Set<K>,
  duplicates: Duplicates,
  verdicts: [Verdict<K>],
  key: K,
) -> Bool {
  exists_undisputed(records, existing, duplicates, key)
    or any index in 0..min(records.size, verdicts.size) {
      records[index].key == key and verdicts[index] is :accepted(_)
    }
}

// Whether the key exists, and under `:hold_all`, no record of the batch has it.
pub spec fn exists_undisputed<K: Key + Copy + Owned>(
  records: [Record<K>],
  existing: Set<K>,
  duplicates: Duplicates,
  key: K,
) -> Bool {
  existing.has(key) and (duplicates is :keep_first or every record in records { record.key != key })
}

// Whether both a record of the batch and an existing one have the key.
pub spec fn is_new_and_existing<K: Key + Copy + Owned>(
  records: [Record<K>],
  existing: Set<K>,
  key: K,
) -> Bool {
  existing.has(key) and any record in records { record.key == key }
}

// Whether a record's own key is disputed.
pub spec fn disputes<K: Key + Copy + Owned>(
  record: Record<K>,
  existing: Set<K>,
  duplicates: Duplicates,
) -> Bool {
  duplicates is :hold_all and record.key is some(key) and existing.has(key)
}

// Whether a link ties its record to its target: it's required, and has no stand-in that exists and
// isn't disputed.
pub spec fn binds<K: Key + Copy + Owned>(
  records: [Record<K>],
  existing: Set<K>,
  duplicates: Duplicates,
  link: Reference<K>,
) -> Bool {
  match link.stand_in {
    some(key) => not exists_undisputed(records, existing, duplicates, key)
    none => link.is_required
  }
}

// A record's links that lead nowhere, and can be cleared or moved.
pub spec fn broken_links<K: Key + Copy + Owned>(
  records: [Record<K>],
  existing: Set<K>,
  duplicates: Duplicates,
  verdicts: [Verdict<K>],
  record: Record<K>,
) -> [Reference<K>] {
  record.references.filter(
    link => not binds(records, existing, duplicates, link)
      and not resolves(records, existing, duplicates, verdicts, link.target)
  )
}

pub spec fn references_of<K: Key + Copy + Owned>(cleared: [Cleared<K>]) -> [Reference<K>] {
  cleared.map(link => link.reference)
}

// The index of the first record with the key, if any has it.
pub spec fn first_with_key<K: Key + Copy + Owned>(records: [Record<K>], key: K) -> Int? {
  records.find_where(record => record.key == key)
}

// Whether a record is valid, and its key is new.
pub spec fn is_admissible<K: Key + Copy + Owned>(record: Record<K>, existing: Set<K>) -> Bool {
  record.problem is none and not (record.key is some(key) and existing.has(key))
}

// Whether these are two records with the same key.
pub spec fn are_rivals<K: Key + Copy + Owned>(records: [Record<K>], a: Int, b: Int) -> Bool {
  0 <= a < records.size
    and 0 <= b < records.size
    and a != b
    and records[a].key is not none
    and records[a].key == records[b].key
}

pub spec fn is_part_of<K: Key + Copy + Owned>(record: Record<K>, key: K) -> Bool {
  any link in record.references { link.is_part and link.target == key }
}

// Whether each part is chosen just if the records that have its key, or are part of it, are too.
pub spec fn splits_no_document<K: Key + Copy + Owned>(
  records: [Record<K>],
  chosen: [Bool],
) -> Bool {
  chosen.size == records.size and every index, record in records {
    every link in record.references {
      every other in 0..records.size {
        if link.is_part and is_in_document(records[other], link.target) {
          chosen[index] == chosen[other]
        }
      }
    }
  }
}

// Whether a record has the key, or is part of it.
pub spec fn is_in_document<K: Key + Copy + Owned>(record: Record<K>, key: K) -> Bool {
  record.key == key or is_part_of(record, key)
}

// Whether a record is part of the key, or one that has the key is part of anything.
pub spec fn touches_document<K: Key + Copy + Owned>(records: [Record<K>], key: K) -> Bool {
  any record in records {
    any link in record.references { link.is_part and (link.target == key or record.key == key) }
  }
}

// Whether sharing this record's key holds back all that have it, so that none of them keeps it.
pub spec fn holds_all<K: Key + Copy + Owned>(
  records: [Record<K>],
  duplicates: Duplicates,
  record: Record<K>,
) -> Bool {
  duplicates is :hold_all or (record.key is some(key) and touches_document(records, key))
}

// Whether the `chosen` records could be imported, once their broken links were cleared or moved.
pub spec fn is_consistent<K: Key + Copy + Owned>(
  records: [Record<K>],
  existing: Set<K>,
  duplicates: Duplicates,
  chosen: [Bool],
) -> Bool {
  splits_no_document(records, chosen) and every index, record in records {
    if chosen[index] {
      is_admissible(record, existing)
        and (every other in 0..records.size {
          if are_rivals(records, index, other) {
            not holds_all(records, duplicates, record) and not chosen[other]
          }
        })
        and every reference in record.references {
          if binds(records, existing, duplicates, reference) {
            exists_undisputed(records, existing, duplicates, reference.target)
              or any other in 0..records.size {
                chosen[other] and records[other].key == reference.target
              }
          }
        }
    }
  }
}

// Whether a record is accepted, or an earlier one with its key is.
pub spec fn gets_in<K: Key + Copy + Owned>(
  records: [Record<K>],
  report: Report<K>,
  index: Int,
) -> Bool {
  0 <= index < report.verdicts.size
    and (report.verdicts[index] is :accepted(_) or any other in 0..index {
      are_rivals(records, index, other) and report.verdicts[other] is :accepted(_)
    })
}

// Whether every record that's held back has a true cause.
pub spec fn Report.is_justified(
  self,
  records: [Record<K>],
  existing: Set<K>,
  duplicates: Duplicates,
) -> Bool {
  @verdicts.size == records.size and every index, verdict in @verdicts {
    if verdict is :held(cause) {
      is_true_of_batch(records, existing, duplicates, index, cause) and match cause {
        :duplicate(_, other) => holds_all(records, duplicates, records[index])
          or (other < index and @verdicts[other] is :accepted(_))
        :depends(link, _) => @all_fell_before(records, link.target, index)
        :includes(_, other) | :goes_with(_, other) =>
          @verdicts[other] is :held(_) and @order.is_before(other, index)
        :invalid(_) | :exists(_) | :dangling(_) => true
      }
    }
  }
}

// Whether what a cause says about the records and the existing keys is so.
pub spec fn is_true_of_batch<K: Key + Copy + Owned>(
  records: [Record<K>],
  existing: Set<K>,
  duplicates: Duplicates,
  index: Int,
  cause: Cause<K>,
) -> Bool {
  if not 0 <= index < records.size { return false }
  record = records[index]
  match cause {
    :invalid(problem) => record.problem == problem
    :exists(key) => record.key == key and existing.has(key)
    :duplicate(key, other) => record.key == key and are_rivals(records, index, other)
    :dangling(link) => record.references.has(link) and dangles(records, existing, duplicates, link)
    :depends(link, other) => record.references.has(link)
      and binds(records, existing, duplicates, link)
      and (link.is_part or not exists_undisputed(records, existing, duplicates, link.target))
      and other < records.size
      and records[other].key == link.target
    :includes(key, other) =>
      record.key == key and other < records.size and is_part_of(records[other], key)
    :goes_with(key, other) => is_part_of(record, key)
      and other < records.size
      and is_part_of(records[other], key)
      and every each in records { each.key != key }
  }
}

// Whether the record has no fault that ranks above this cause, and the cause names the first
// dangling reference or the first record that it could.
pub spec fn ranks_first<K: Key + Copy + Owned>(
  records: [Record<K>],
  existing: Set<K>,
  duplicates: Duplicates,
  index: Int,
  cause: Cause<K>,
) -> Bool {
  if not 0 <= index < records.size { return false }
  record = records[index]
  match cause {
    :invalid(_) => not disputes(record, existing, duplicates)
    :exists(_) => duplicates is :hold_all or record.problem is none
    :dangling(link) => is_admissible(record, existing)
      and link
        == record.references.first_where(each => dangles(records, existing, duplicates, each))
    :duplicate(_, other) => is_faultless(records, existing, duplicates, record)
      and if holds_all(records, duplicates, record) { not has_rival_before(records, index, other) }
    :depends(link, other) => is_faultless(records, existing, duplicates, record)
      and not is_ambiguous(records, duplicates, index)
      and first_with_key(records, link.target) == other
    :includes(_, _) | :goes_with(_, _) => is_faultless(records, existing, duplicates, record)
      and not is_ambiguous(records, duplicates, index)
  }
}

// Whether a record is admissible, and has no dangling reference.
pub spec fn is_faultless<K: Key + Copy + Owned>(
  records: [Record<K>],
  existing: Set<K>,
  duplicates: Duplicates,
  record: Record<K>,
) -> Bool {
  is_admissible(record, existing) and every reference in record.references {
    not dangles(records, existing, duplicates, reference)
  }
}

// Whether a record shares a key that none may keep.
pub spec fn is_ambiguous<K: Key + Copy + Owned>(
  records: [Record<K>],
  duplicates: Duplicates,
  index: Int,
) -> Bool {
  has_rival_before(records, index, records.size) and holds_all(records, duplicates, records[index])
}

// Whether one of the first `count` records shares its key with the one at `index`.
pub spec fn has_rival_before<K: Key + Copy + Owned>(
  records: [Record<K>],
  index: Int,
  count: Int,
) -> Bool {
  any other in 0..count { are_rivals(records, index, other) }
}

// Whether a reference requires a key that's neither in the batch nor existing, and can't be moved.
pub spec fn dangles<K: Key + Copy + Owned>(
  records: [Record<K>],
  existing: Set<K>,
  duplicates: Duplicates,
  reference: Reference<K>,
) -> Bool {
  binds(records, existing, duplicates, reference)
    and not existing.has(reference.target)
    and every each in records { each.key != reference.target }
}

// The turn at which rejection reached each record, or 0 if it didn't spread to that one.
pub spec data FallOrder { turns: List<Int>, last: Int }

pub spec fn FallOrder.is_before(self, a: Int, b: Int) -> Bool {
  0 <= a < @turns.size and 0 <= b < @turns.size and 0 <= @turns[a] < @turns[b]
}

// A number that falls with each step along a chain of causes.
pub spec fn Report.turn_of(self, index: Int) -> Int { max(@order.turns.get(index) else 0, 0) }

// Whether every record with the key was held back before the one at `index`. The order rules out
// records that are only held back because of each other.
pub spec fn Report.all_fell_before(self, records: [Record<K>], key: K, index: Int) -> Bool {
  records.size == @verdicts.size and every other, record in records {
    if record.key == key {
      @verdicts[other] is :held(_) and @order.is_before(other, index)
    }
  }
}

// Whether the steps start at the record `from`, give each record's own cause, and go on to the
// record that each cause names. The last one names `next`, which is none at a root cause.
pub spec fn Report.is_trail(self, steps: [Step<K>], from: Size, next: Size?) -> Bool {
  if steps.is_empty() { return next == from }
  steps[0].index == from
    and (every step in steps {
      step.index < @verdicts.size and @verdicts[step.index] == :held(step.cause)
    })
    and (every at in 1..steps.size { named_by(steps[at - 1].cause) == steps[at].index })
    and named_by(steps[steps.size - 1].cause) == next
}

// The record that a chain goes on to from this cause, or none if the cause is a root.
spec fn named_by<K: Key + Copy + Owned>(cause: Cause<K>) -> Size? {
  match cause {
    :depends(_, other) | :includes(_, other) | :goes_with(_, other) => other
    :invalid(_) | :exists(_) | :duplicate(_, _) | :dangling(_) => none
  }
}

spec fn named_in<K: Key + Copy + Owned>(verdict: Verdict<K>) -> Size? {
  if verdict is :held(cause) { named_by(cause) } else { none }
}

// Whether each of these is a row that's held back, as it was supplied, and none is listed twice.
pub spec fn are_held_rows<Row: Owned, K: Key + Copy + Owned>(
  rows: [Row],
  verdicts: [Verdict<K>],
  held: [Held<Row>],
) -> Bool {
  verdicts.size == rows.size
    and (every each in held {
      each.index < rows.size
        and verdicts[each.index] is :held(_)
        and identical(each.row, rows[each.index])
    })
    and every at in 1..held.size { held[at - 1].index < held[at].index }
}

// Whether there's one row for each accepted verdict, in the same order, and each that has no link
// to clear is as it was supplied.
pub spec fn are_accepted_rows<Row: Owned, K: Key + Copy + Owned>(
  rows: [Row],
  verdicts: [Verdict<K>],
  accepted: [Row],
) -> Bool {
  verdicts.size <= rows.size
    and accepted.size == accepted_before(verdicts, verdicts.size)
    and every index, verdict in verdicts {
      if verdict is :accepted(cleared) {
        place = accepted_before(verdicts, index)
        place < accepted.size and if cleared.is_empty() { identical(accepted[place], rows[index]) }
      }
    }
}

// How many of the records before `index` are accepted, which is that record's place among them.
pub spec fn accepted_before<K: Key + Copy + Owned>(verdicts: [Verdict<K>], index: Int) -> Int {
  require 0 <= index <= verdicts.size

  verdicts[..index].count(verdict => verdict is :accepted(_))
}

// Whether each accepted one among the first `count` records is fit, as `imported` describes it.
pub spec fn are_fit<K: Key + Copy + Owned>(
  records: [Record<K>],
  existing: Set<K>,
  duplicates: Duplicates,
  verdicts: [Verdict<K>],
  imported: [Record<K>],
  count: Int,
) -> Bool {
  count <= verdicts.size and every index in 0..count {
    if verdicts[index] is :accepted(_) {
      place = accepted_before(verdicts, index)
      place < imported.size
        and is_fit(records, existing, duplicates, verdicts, index, imported[place])
    }
  }
}

// Whether the record at `index` may be imported as `after`. It has to keep its key, its documents
// and its sound links, be valid, and have no link that leads nowhere. Each other required link has
// to be at its stand-in, and that field can't gain any other target.
pub spec fn is_fit<K: Key + Copy + Owned>(
  records: [Record<K>],
  existing: Set<K>,
  duplicates: Duplicates,
  verdicts: [Verdict<K>],
  index: Int,
  after: Record<K>,
) -> Bool {
  0 <= index < records.size
    and after.key == records[index].key
    and after.problem is none
    and has_same_documents(records[index], after)
    and (every link in after.references {
      resolves(records, existing, duplicates, verdicts, link.target)
    })
    and every link in records[index].references {
      if resolves(records, existing, duplicates, verdicts, link.target) {
        copies_of(records[index].references, link) <= copies_of(after.references, link)
      } else if link.is_required {
        is_at_stand_in(link, after.references) and every each in after.references {
          if each.field == link.field {
            is_intended(records, existing, duplicates, verdicts, records[index], each)
          }
        }
      }
    }
}

// Whether one of the references has this link's field, and its stand-in as the target.
pub spec fn is_at_stand_in<K: Key + Copy + Owned>(
  link: Reference<K>,
  references: [Reference<K>],
) -> Bool {
  any each in references { each.field == link.field and link.stand_in == each.target }
}

// Whether a link has the target of a sound link that its field had `before`, or the stand-in of one
// that led nowhere.
pub spec fn is_intended<K: Key + Copy + Owned>(
  records: [Record<K>],
  existing: Set<K>,
  duplicates: Duplicates,
  verdicts: [Verdict<K>],
  before: Record<K>,
  link: Reference<K>,
) -> Bool {
  any each in before.references {
    each.field == link.field
      and if resolves(records, existing, duplicates, verdicts, each.target) {
        each.target == link.target
      } else {
        each.stand_in == link.target
      }
  }
}

// Whether two records are part of the same keys.
pub spec fn has_same_documents<K: Key + Copy + Owned>(a: Record<K>, b: Record<K>) -> Bool {
  (every link in a.references {
    if link.is_part { is_part_of(b, link.target) }
  })
    and every link in b.references {
      if link.is_part { is_part_of(a, link.target) }
    }
}

// Whether one of two records is part of a key that the other has, or is part of too.
pub spec fn share_a_document<K: Key + Copy + Owned>(a: Record<K>, b: Record<K>) -> Bool {
  (any link in a.references { link.is_part and is_in_document(b, link.target) })
    or any link in b.references { link.is_part and is_in_document(a, link.target) }
}

// How many of the references have this link's field and target.
pub spec fn copies_of<K: Key + Copy + Owned>(
  references: [Reference<K>],
  link: Reference<K>,
) -> Int {
  references.count(each => each.field == link.field and each.target == link.target)
}

// Whether the text has no control character, and neither a line nor a paragraph separator.
pub spec fn is_one_line(text: [u8]) -> Bool {
  every code in utf8_chars(text) {
    0x20 <= code < 0x7f or (code > 0x9f and code != 0x2028 and code != 0x2029)
  }
}
