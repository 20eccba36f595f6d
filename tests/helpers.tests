// What several files of tests share. Their rows are records, which describe themselves.
import quarantine { Duplicates, Record, Reference, Split, part_of, required }

pub type Row = Record<Text>

pub fn line(index: Size) -> Text { "line {index + 1}" }

pub fn keyed(key: Text, references: [Reference<Text>] = []) -> Row { Record { key, references } }

pub fn keyless(references: [Reference<Text>] = []) -> Row { Record { key: none, references } }

pub fn in_order(key: Text) -> Reference<Text> { part_of("order", key) }

pub fn item(order: Text, problem: Text? = none) -> Row {
  Record { key: none, references: [in_order(order)], problem }
}

pub fn or_walk_in(customer: Text) -> Reference<Text> {
  required("customer", customer, stand_in: "walk-in")
}

pub fn or_misc(category: Text) -> Reference<Text> {
  required("category", category, stand_in: "misc")
}

// A `clear` that does its job: it moves a link that has a stand-in, and takes any other out.
pub fn mend(edit row: Row, link: Reference<Text>) {
  at = row.references.find(link) else panic("a listed link is one of its row's")
  match link.stand_in {
    some(key) => row.references[at].target = key
    none => _ = row.references.remove(at)
  }
}

// Splits a batch with `mend` as its `clear`.
pub fn parted(rows: [Row], existing: [Text], duplicates: Duplicates) -> Split<Row, Text> {
  quarantine.split(rows, Set.of(existing), row => row, mend, duplicates)
}
