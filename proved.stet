// This file is only here for its proofs. It says what "just enough" means, in words that owe
// nothing to how `check` works.
import ./quarantine { Duplicates, Record, Report, are_rivals, is_admissible }

// Whether the `chosen` records could be imported, once their optional links were cleared.
pub spec fn is_consistent<K: Key + Copy + Owned>(
  records: [Record<K>],
  existing: Set<K>,
  duplicates: Duplicates,
  chosen: [Bool],
) -> Bool {
  chosen.size == records.size and every index, record in records {
    if chosen[index] {
      is_admissible(record, existing)
        and (every other in 0..records.size {
          if are_rivals(records, index, other) { duplicates is :keep_first and not chosen[other] }
        })
        and every reference in record.references {
          if reference.is_required {
            existing.has(reference.target) or any other in 0..records.size {
              chosen[other] and records[other].key == reference.target
            }
          }
        }
    }
  }
}

// Whether a record is accepted, or an earlier one with its key is.
pub spec fn gets_in<K: Key + Copy + Owned>(
  records: [Record<K>],
  report: Report<K>,
  index: Int,
) -> Bool {
  0 <= index < report.verdicts.size
    and (report.verdicts[index] is :accepted(_) or any other in 0..index {
      are_rivals(records, index, other) and report.verdicts[other] is :accepted(_)
    })
}

// Whatever consistent import someone else may choose, this one has each of its records, or an
// earlier one with the same key. So no sound loop is held back.
pub proof fn holds_back_just_enough<K: Key + Copy + Owned>(
  records: [Record<K>],
  existing: Set<K>,
  duplicates: Duplicates,
  chosen: [Bool],
) {
  require is_consistent(records, existing, duplicates, chosen)
  claim every index in 0..records.size {
    if chosen[index] {
      gets_in(records, quarantine.check(records, existing, duplicates), index)
    }
  } by {
    chosen_gets_in(
      records,
      existing,
      duplicates,
      chosen,
      quarantine.check(records, existing, duplicates),
      index,
    )
  }
}

// By induction on the order in which rejection spread. If a chosen record depended on a key, a
// chosen record with that key would have been held back before it.
proof fn chosen_gets_in<K: Key + Copy + Owned>(
  records: [Record<K>],
  existing: Set<K>,
  duplicates: Duplicates,
  chosen: [Bool],
  report: Report<K>,
  index: Int,
) {
  require is_consistent(records, existing, duplicates, chosen)
  require report.is_justified(records, existing, duplicates)
  require 0 <= index < records.size, chosen[index]
  claim gets_in(records, report, index)
  decreases report.turn_of(index)

  if report.verdicts[index] is :held(:depends(link, _)) {
    prove every other in 0..records.size {
      if records[other].key == link.target { not chosen[other] }
    } by {
      if chosen[other] {
        chosen_gets_in(records, existing, duplicates, chosen, report, other)
      }
    }
  }
}
