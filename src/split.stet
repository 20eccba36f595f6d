part of quarantine

// The caller's own rows, parted by their verdicts. Both lists keep the order of the batch, and the
// `accepted` rows have had their links cleared.
pub data Split<Row: Owned, K: Key + Copy + Owned> {
  accepted: List<Row>,
  held: List<Held<Row>>,
  report: Report<K>,
}

// A row as it was supplied, and its index in the batch.
pub data Held<Row: Owned> { index: Size, row: Row }

// The caller's `clear` left the row at `index` unfit to import.
pub data BadClear { index: Size, fault: ClearFault }

pub type ClearFault = changed_key | made_invalid(problem: Text) | left_dangling(field: Text)

BadClear is Shown {
  fn text(self) -> Text {
    outcome = match @fault {
      :changed_key => "has another key"
      :made_invalid(problem) => "is invalid: {problem}"
      :left_dangling(field) => "still has a dangling {field}"
    }

    "after its links were cleared, the row at index {@index} {outcome}"
  }
}

// Checks a batch of the caller's own rows, and parts them into those to import and those to hold
// back. `describe` gives a row's key and references, and `clear` takes an optional link out of a
// row. A row that was given to `clear` is described again, so that a slip there can't let a
// dangling link into the import.
pub fn split<Row: Owned, K: Key + Copy + Owned>(
  take rows: List<Row>,
  existing: Set<K>,
  describe: fn(Row) -> Record<K>,
  clear: fn(edit Row, Reference<K>),
  duplicates: Duplicates = :keep_first,
) -> Split<Row, K> fails BadClear {
  // As many rows come back as went in, and `held` has just those that are held back.
  claim if succeeds {
    result.accepted.size + result.held.size == (old rows).size
      and result.held.size == result.report.verdicts.count(verdict => verdict is :held(_))
      and are_held_rows(old rows, result.report.verdicts, result.held)
  }

  records = rows.map(describe)
  report = check(records, existing, duplicates)
  imported = accepted_keys(records, report.verdicts)

  var accepted = List<Row>(), held = List<Held<Row>>()
  for index, row in take rows {
    invariant accepted.size + held.size == index
    invariant held.size == report.verdicts[..index].count(verdict => verdict is :held(_))
    invariant are_held_rows(old rows, report.verdicts, held)
    invariant every each in held { each.index < index }

    match report.verdicts[index] {
      :held(_) => held.push(Held { index, row })
      :accepted([]) => accepted.push(row)
      :accepted(cleared) => {
        var mended = row
        for link in cleared { clear(edit mended, link.reference) }
        if clear_fault(records[index], describe(mended), existing, imported) is some(fault) {
          fail BadClear { index, fault }
        }

        accepted.push(mended)
      }
    }
  }

  Split { accepted, held, report }
}

fn accepted_keys<K: Key + Copy + Owned>(records: [Record<K>], verdicts: [Verdict<K>]) -> Set<K> {
  require verdicts.size == records.size

  var keys = Set<K>()
  for index, record in records {
    if verdicts[index] is :accepted(_) and record.key is some(key) { keys.add(key) }
  }

  keys
}

fn clear_fault<K: Key + Copy + Owned>(
  before: Record<K>,
  after: Record<K>,
  existing: Set<K>,
  imported: Set<K>,
) -> ClearFault? {
  if after.key != before.key { return :changed_key }
  if after.problem is some(problem) { return :made_invalid(problem) }
  for reference in after.references {
    if not imported.has(reference.target) and not existing.has(reference.target) {
      return :left_dangling(reference.field)
    }
  }

  none
}
