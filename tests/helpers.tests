// What several files of tests share. Their rows are records, which describe themselves.
import quarantine {
  BadClear, ClearFault, Duplicates, Record, Reference, Split, optional, part_of, required,
}

pub type Row = Record<Text>

pub fn line(index: Size) -> Text { "line {index + 1}" }

pub fn keyed(key: Text, references: [Reference<Text>] = []) -> Row { Record { key, references } }

pub fn keyless(references: [Reference<Text>] = []) -> Row { Record { key: none, references } }

pub fn in_order(key: Text) -> Reference<Text> { part_of("order", key) }

pub fn item(order: Text, problem: Text? = none) -> Row {
  Record { key: none, references: [in_order(order)], problem }
}

pub fn or_walk_in(customer: Text) -> Reference<Text> {
  required("customer", customer, stand_in: "walk-in")
}

pub fn or_misc(category: Text) -> Reference<Text> {
  required("category", category, stand_in: "misc")
}

pub fn gift_order() -> Row {
  keyless([optional("gift", "g1"), or_walk_in("c9"), optional("seller", "s1")])
}

// A `clear` that does its job: it moves a link that has a stand-in, and takes any other out.
pub fn mend(edit row: Row, link: Reference<Text>) {
  at = row.references.find(link) else panic("a listed link is one of its row's")
  match link.stand_in {
    some(key) => row.references[at].target = key
    none => _ = row.references.remove(at)
  }
}

// Splits a batch with `mend` as its `clear`.
pub fn parted(rows: [Row], existing: [Text], duplicates: Duplicates) -> Split<Row, Text> {
  quarantine.split(rows, Set.of(existing), row => row, mend, duplicates)
}

// Splits a batch with a `clear` that overwrites a row's links with `links`, and returns the
// accepted rows.
pub fn cleared_to<K: Key + Copy + Owned>(
  links: [Reference<K>],
  rows: [Record<K>],
  existing: [K],
  duplicates: Duplicates,
) -> List<Record<K>> {
  parts = quarantine.split(
    rows,
    Set.of(existing),
    row => row,
    (edit row, _) => { row.references = links },
    duplicates,
  )

  parts.accepted
}

// The fault that a lone row is refused for, if it had the links `before` and `clear` leaves it with
// those `after`. If there's none, the row has to come back with just those links. Both choices for
// duplicates have to give the same answer.
pub fn fault_of<K: Key + Copy + Owned>(
  before: [Reference<K>],
  after: [Reference<K>],
  existing: [K],
) -> ClearFault? {
  rows = [Record<K> { key: none, references: before }]
  var faults = List<ClearFault?>()
  for duplicates in Duplicates.all {
    accepted = cleared_to(after, rows, existing, duplicates) catch BadClear { index, fault } {
      expect index == 0
      faults.push(fault)
      continue
    }

    expect accepted == [Record<K> { key: none, references: after }]
    faults.push(none)
  }

  expect faults[0] == faults[1]
  faults[0]
}
