part of quarantine

// The caller's own rows, parted by their verdicts. Both lists keep the order of the batch, and the
// `accepted` rows have had their links cleared or moved.
pub data Split<Row: Owned, K: Key + Copy + Owned> {
  accepted: List<Row>,
  held: List<Held<Row>>,
  report: Report<K>,
}

// A row as it was supplied, and its index in the batch.
pub data Held<Row: Owned> { index: Size, row: Row }

// Checks a batch of the caller's own rows, and parts them into those to import and those to hold
// back. `describe` gives a row's key and references, and `clear` takes an optional link out of a
// row, or points a required one at its stand-in. A row that was given to `clear` is described
// again, so that a slip there can't let a dangling link into the import, lose a sound or a required
// one, or move one to the wrong key. That's why `describe` is `readonly`: one that remembered rows
// would take such a row for its own twin.
pub fn split<Row: Owned, K: Key + Copy + Owned>(
  take rows: List<Row>,
  existing: Set<K>,
  describe: readonly fn(Row) -> Record<K>,
  clear: fn(edit Row, Reference<K>),
  duplicates: Duplicates = :keep_first,
) -> Split<Row, K> fails BadClear {
  // As many rows come back as went in, and `held` has just those that are held back.
  claim if succeeds {
    result.accepted.size + result.held.size == (old rows).size
      and result.held.size == result.report.verdicts.count(verdict => verdict is :held(_))
      and are_held_rows(old rows, result.report.verdicts, result.held)
  }

  // The report is the one that `check` gives, so all that's claimed of `check` holds of it.
  claim if succeeds {
    identical(result.report, check((old rows).map(describe), existing, duplicates))
  }

  // `accepted` has just the rows whose verdict is accepted, in the batch's order, and one with no
  // link to clear is as it was supplied.
  claim if succeeds {
    are_accepted_rows(old rows, result.report.verdicts, result.accepted)
  }

  // Whatever `clear` does, an accepted row keeps its key, its documents and its sound links, its
  // moved links go just to their stand-ins, and none dangles.
  claim if succeeds {
    are_fit(
      (old rows).map(describe),
      existing,
      duplicates,
      result.report.verdicts,
      result.accepted.map(describe),
      (old rows).size,
    )
  }

  // The report never gives a stand-in that the row didn't go to.
  claim if succeeds {
    every index, verdict in result.report.verdicts {
      if verdict is :accepted(cleared) {
        row = result.accepted.map(describe)[accepted_before(result.report.verdicts, index)]
        every link in cleared {
          if link.reference.is_required { is_at_stand_in(link.reference, row.references) }
        }
      }
    }
  }

  // With `:hold_all`, no accepted row could mean either a new record or an existing one by a link.
  claim if succeeds and duplicates is :hold_all {
    every record in result.accepted.map(describe) {
      every link in record.references {
        not is_new_and_existing((old rows).map(describe), existing, link.target)
      }
    }
  }

  // Even after clearing, no document has both a row that's accepted and one that's held back.
  claim if succeeds {
    every record in result.accepted.map(describe) {
      every each in result.held { not share_a_document(record, describe(each.row)) }
    }
  }

  // It can only fail at a row that had a link to clear.
  claim if fails BadClear { index, .. } {
    index < (old rows).size
      and check((old rows).map(describe), existing, duplicates).verdicts[index]
        is :accepted(cleared)
      and not cleared.is_empty()
  }

  // And it only fails because the check of a cleared row found a fault.
  claim if fails { last clear_fault returned some(_) }

  records = rows.map(describe)
  report = check(records, existing, duplicates)
  keys = SoundKeys.of(records, existing, duplicates, report.verdicts)

  prove every index, record in records {
    if report.verdicts[index] is :accepted(_) { is_apart(records, report.verdicts, record) }
  }

  var accepted = List<Row>(), held = List<Held<Row>>()
  for index, row in take rows {
    invariant accepted.size + held.size == index
    invariant held.size == report.verdicts[..index].count(verdict => verdict is :held(_))
    invariant are_held_rows(old rows, report.verdicts, held)
    invariant every each in held { each.index < index }
    invariant are_accepted_rows(old rows, report.verdicts[..index], accepted)
    invariant are_fit(records, existing, duplicates, report.verdicts, accepted.map(describe), index)
    invariant every record in accepted.map(describe) { is_apart(records, report.verdicts, record) }

    match report.verdicts[index] {
      :held(_) => held.push(Held { index, row })
      :accepted([]) => accepted.push(row)
      :accepted(cleared) => {
        var mended = row
        for link in cleared { clear(edit mended, link.reference) }
        after = describe(mended)
        prove every link in records[index].references {
          if link.is_required and link.stand_in is none { keys.is_sound(link) }
        }

        proof strays_agree(
          records,
          existing,
          duplicates,
          report.verdicts,
          keys,
          records[index],
          after,
        )
        if clear_fault(records[index], cleared, after, keys) is some(fault) {
          // No row is refused that's fit to import. A claim can't say so, as it can't call `clear`.
          prove not is_fit(records, existing, duplicates, report.verdicts, index, after)
          fail BadClear { index, fault }
        }

        prove is_fit(records, existing, duplicates, report.verdicts, index, after)
        accepted.push(mended)
      }
    }
  }

  Split { accepted, held, report }
}

// Whether a record is in no document with one that's held back.
spec fn is_apart<K: Key + Copy + Owned>(
  records: [Record<K>],
  verdicts: [Verdict<K>],
  record: Record<K>,
) -> Bool {
  verdicts.size == records.size and every index, verdict in verdicts {
    if verdict is :held(_) { not share_a_document(record, records[index]) }
  }
}
