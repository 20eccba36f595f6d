// Checks keys and references across a batch of related records, and holds back just enough of them
// to leave a consistent import.

pub module

must not panic

part src/clearing
part src/documents
part src/groups
part src/report
part src/rules
part src/split
part src/spread
part src/stages
part src/wording

// What the package needs to know of one record. For several kinds of record, make K a variant with
// a case for each, so that customer 7 isn't taken for order 7.
pub data Record<K: Key + Copy + Owned> {
  // A record without a key can't be referred to, and is never a duplicate.
  key: K?,
  references: List<Reference<K>> = [],
  // Why the record is already known to be invalid, if it is.
  problem: Text? = none,
}

// A link to the record whose key is `target`. The `field` is the caller's own name for the link.
pub data Reference<K: Key + Copy + Owned> {
  field: Text,
  target: K,
  is_required: Bool,
  // Whether its record is part of the target. Such a link is always required.
  is_part: Bool = false,
  // The key that the link is moved to if its target leads nowhere. Only a plain required link can
  // have one.
  stand_in: K? = none,
} where (is_required or not is_part) and (stand_in is none or (is_required and not is_part))

// A link that its record can't be imported without. If it leads nowhere, and its `stand_in` is an
// existing key that isn't disputed, it's moved there and doesn't hold its record back.
pub fn required<K: Key + Copy + Owned>(
  take field: Text,
  take target: K,
  take stand_in: K? = none,
) -> Reference<K> {
  Reference { field, target, is_required: true, stand_in }
}

// A link that may be cleared if it leads nowhere.
pub fn optional<K: Key + Copy + Owned>(take field: Text, take target: K) -> Reference<K> {
  Reference { field, target, is_required: false }
}

// A required link that makes its record part of the target, as a line is of its order. The batch's
// parts of a key and its records with that key are a document, which gets in whole or not at all.
pub fn part_of<K: Key + Copy + Owned>(take field: Text, take target: K) -> Reference<K> {
  Reference { field, target, is_required: true, is_part: true }
}

// What to do when a record of the batch has the same key as another, or as an existing one.
pub type Duplicates =
  // Accept the first that has nothing else wrong with it, and let references lead to that one. If
  // the key exists, they lead to the existing record. But if any record with the key is in a
  // document, they're all held back, since nothing says whose parts are whose.
  | keep_first
  // Hold them all back, even if only one is sound, since a reference could mean any of them. If
  // the key exists, it's disputed: that's the cause of each record that has it, even an invalid
  // one, and a reference to it leads nowhere.
  | hold_all

// Decides which records can be imported beside those that have the `existing` keys.
pub fn check<K: Key + Copy + Owned>(
  records: [Record<K>],
  existing: Set<K>,
  duplicates: Duplicates = :keep_first,
) -> Report<K> {
  claim terminates
  claim result.verdicts.size == records.size

  // Nothing invalid gets in, and no key ends up on two records.
  claim every index, record in records {
    if result.verdicts[index] is :accepted(_) {
      is_admissible(record, existing) and every other in 0..records.size {
        if are_rivals(records, index, other) {
          not holds_all(records, duplicates, record) and result.verdicts[other] is :held(_)
        }
      }
    }
  }

  // The records of a document are all accepted or all held back.
  claim splits_no_document(records, result.verdicts.map(verdict => verdict is :accepted(_)))

  // No part is added to an existing record that the batch sends again.
  claim every index, record in records {
    every link in record.references {
      if link.is_part and is_new_and_existing(records, existing, link.target) {
        result.verdicts[index] is :held(_)
      }
    }
  }

  // A reference of an accepted record resolves unless it's cleared or moved.
  claim every index, record in records {
    if result.verdicts[index] is :accepted(cleared) {
      every reference in record.references {
        resolves(records, existing, duplicates, result.verdicts, reference.target)
          or any link in cleared { link.reference == reference }
      }
    }
  }

  // With `:hold_all`, no reference gets in that could mean either a new record or an existing one.
  claim every index, record in records {
    if duplicates is :hold_all and result.verdicts[index] is :accepted(cleared) {
      every reference in record.references {
        if is_new_and_existing(records, existing, reference.target) {
          any link in cleared { link.reference == reference }
        }
      }
    }
  }

  // With `:hold_all`, nothing hides a dispute: each record whose key exists says so in its cause.
  claim every index, record in records {
    if duplicates is :hold_all and record.key is some(key) and existing.has(key) {
      result.verdicts[index] == :held(:exists(key))
    }
  }

  // A link is listed only if it leads nowhere. It's optional, or else it has a stand-in that
  // exists, and that couldn't mean a new record instead.
  claim every index, record in records {
    if result.verdicts[index] is :accepted(cleared) {
      every link in cleared {
        record.references.has(link.reference)
          and not resolves(records, existing, duplicates, result.verdicts, link.reference.target)
          and if link.reference.is_required {
            link.reference.stand_in is some(key)
              and existing.has(key)
              and not (duplicates is :hold_all and is_new_and_existing(records, existing, key))
          }
      }
    }
  }

  // The links to clear are the record's broken ones, in its order and as often as it has them.
  claim every index, record in records {
    if result.verdicts[index] is :accepted(cleared) {
      references_of(cleared) == broken_links(records, existing, duplicates, result.verdicts, record)
        and every link in cleared { link.held == first_with_key(records, link.reference.target) }
    }
  }

  // Each cause is true, and no record is held back for a key that the import has.
  claim result.is_justified(records, existing, duplicates)

  // Whatever consistent import someone else may choose, this one has each of its records, or an
  // earlier one with the same key. So no sound loop is held back.
  claim every chosen: List<Bool> {
    every index in 0..records.size {
      if is_consistent(records, existing, duplicates, chosen) and chosen[index] {
        gets_in(records, result, index)
      }
    }
  } by {
    chosen_gets_in(records, existing, duplicates, chosen, result, index)
  }

  // Of several causes that apply, a record is given the one that ranks first. An earlier record's
  // keeping its key ranks last, so that's only given if each link that binds the record resolves.
  claim every index, verdict in result.verdicts {
    if verdict is :held(cause) {
      ranks_first(records, existing, duplicates, index, cause)
        and if cause is :duplicate(_, _) and not holds_all(records, duplicates, records[index]) {
          every reference in records[index].references {
            if binds(records, existing, duplicates, reference) {
              resolves(records, existing, duplicates, result.verdicts, reference.target)
            }
          }
        }
    }
  }

  groups = Groups.of(records)
  documents = Documents.of(records, groups)
  var faults = records.map(record => own_fault(record, existing, duplicates, groups))
  hold_ambiguous_duplicates(records, duplicates, groups, documents.in_document, edit faults)
  prove are_true_own_faults(records, existing, duplicates, faults)
  rejection = spread(records, existing, duplicates, groups, take documents.loose, faults)
  var causes = take rejection.causes
  proof documents_fall_whole(records, existing, duplicates, groups, causes)

  // This comes last, so that a key isn't given to a record that then has to be held back.
  keepers = choose_keepers(records, groups, edit causes)
  prove are_ranked(records, existing, duplicates, causes)
  prove keeps_documents(records, causes)

  var verdicts = List<Verdict<K>>()
  for index, record in records {
    invariant every at in 0..index {
      match verdicts[at] {
        :held(cause) => causes[at] == cause
        :accepted(cleared) => causes[at] is none
          and clears_just_broken_links(records[at], existing, duplicates, groups, keepers, cleared)
      }
    }

    verdicts.push(match causes[index] {
      some(cause) => :held(cause)
      none => :accepted(links_to_clear_or_move(record, existing, duplicates, groups, keepers))
    })
  }

  prove every key: K {
    resolves(records, existing, duplicates, verdicts, key)
      == is_kept(existing, duplicates, groups, keepers, key)
  }

  prove every record in records {
    every link in record.references {
      needs_target(link, existing, duplicates, groups) == binds(records, existing, duplicates, link)
    }
  }

  prove every record in records {
    unkept_links(existing, duplicates, groups, keepers, record.references)
      == broken_links(records, existing, duplicates, verdicts, record)
  }

  Report { verdicts, roots: take rejection.roots, order: rejection.order }
}
