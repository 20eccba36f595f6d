// Runs batches of a million records through the package, in the shapes that would overflow the
// stack or take quadratic time if rejection were spread carelessly.
import quarantine { Duplicates, Record, Reference, Split, optional, part_of, required }

const size = 1_000_000

fn key(number: Int) -> Text { "record-{number}" }

fn linked(number: Int, target: Int) -> Record<Text> {
  Record { key: key(number), references: [required("next", key(target))] }
}

fn mend(edit record: Record<Text>, link: Reference<Text>) {
  record.references.retain(reference => reference != link)
  if link.stand_in is some(stand_in) { record.references.push(required(link.field, stand_in)) }
}

// Splits a batch, and prints how long that took.
fn timed_split(
  shape: Str,
  take records: List<Record<Text>>,
  existing: Set<Text>,
  clear: fn(edit Record<Text>, Reference<Text>),
  duplicates: Duplicates = :keep_first,
) -> Split<Record<Text>, Text> {
  start = Clock.monotonic()
  parts = quarantine.split(records, existing, record => record, clear, duplicates)
  Console.print("{shape}: {Clock.monotonic() - start}")
  parts
}

// Splits a batch, and checks how many are accepted and how long the first record's chain is. Then
// it explains every row that's held back, as the README's example does.
fn run(
  shape: Str,
  take records: List<Record<Text>>,
  accepted: Int,
  chain: Int,
  duplicates: Duplicates = :keep_first,
  existing: Set<Text> = Set(),
) {
  parts = timed_split(shape, records, existing, mend, duplicates)
  steps = parts.report.chain(0).size
  if parts.accepted.size != accepted or parts.held.size != size - accepted or steps != chain {
    panic("{shape}: {parts.accepted.size} accepted, {parts.held.size} held, a chain of {steps}")
  }

  for held in parts.held {
    length = parts.report.explain(held.index, key).size
    if length > 1_000 {
      panic("{shape}: row {held.index} takes {length} bytes to explain")
    }
  }
}

fn main() {
  run("one sound loop", List.filled_by(size, n => linked(n, (n + 1) % size)), size, 0)
  run("one chain that dangles at its end", List.filled_by(size, n => linked(n, n + 1)), 0, size)
  run(
    "all require one bad record",
    List.filled_by(size, n => linked(n, if n == 1 { -1 } else { 1 })),
    0,
    2,
  )

  one_key = List.filled_by(size, _ => linked(0, 0))
  run("one key, first kept", one_key, 1, 0)
  run("one key, all held", one_key, 0, 1, :hold_all)

  // Half of the records share a key and fall one by one, and the other half require that key.
  halves = List.filled_by(size, n => if n % 2 == 0 {
    linked(n + 2, 0)
  } else if n == 1 {
    linked(1, -1)
  } else {
    linked(0, 1)
  })

  run("a crowded key is lost", halves, 0, 3)

  scattered = List.filled_by(size, n => Record {
    key: key(n),
    references: [required("parent", key(n / 2)), optional("friend", key(n * 7919 % (2 * size)))],
  })

  run("a tree with half its optional links cleared", scattered, size, 0)

  // The odd keys also exist. Of the even records, half require one and half may do without it.
  merged = List.filled_by(size, n => Record {
    key: key(n),
    references: [Reference { field: "customer", target: key(n + 1), is_required: n % 4 == 0 }],
  })

  odd_keys = Set.of(List.filled_by(size / 2, n => key(2 * n + 1)))
  run("half the keys are disputed", merged, size / 4, 2, :hold_all, odd_keys)
  run_hub()
  run_documents()
  run_stand_ins()
  run_merge()
}

fn item(order: Int, is_bad: Bool = false) -> Record<Text> {
  problem: Text? = if is_bad { "no price" } else { none }
  Record { key: none, references: [part_of("order", key(order))], problem }
}

fn run_documents() {
  var items = List.filled_by(size, n => item(0, is_bad: n == size - 1))
  run("one existing order whose last line is bad", items, 0, 2, existing: Set.of([key(0)]))

  items[0] = Record { key: key(0) }
  run("one new order whose last line is bad", items, 0, 2)

  nested =
    List.filled_by(size, n => Record { ..item(max(n - 1, 0), is_bad: n == size - 1), key: key(n) })

  run("parts of parts, of which the innermost is bad", nested, 0, size)

  orders = List.filled_by(size, n => if n % 4 == 0 {
    Record { key: key(n) }
  } else {
    item(n - n % 4, is_bad: n % 40 == 3)
  })

  run("orders of three lines, of which a tenth have a bad one", orders, size / 10 * 9, 2)

  var bundle = List.filled_by(size, n => item(n))
  bundle[0].references = List.filled_by(size, n => part_of("order", key(n)))
  bundle[0].references.push(optional("gift", key(-1)))
  every_order = Set.of(List.filled_by(size, n => key(n)))
  run("a row that's cleared is part of a million orders", bundle, size, 0, existing: every_order)
}

fn or_walk_in(field: Text, target: Int) -> Reference<Text> {
  required(field, key(target), stand_in: "walk-in")
}

fn run_stand_ins() {
  existing: Set<Text> = Set.of(["walk-in"])
  var sales =
    List.filled_by(size, n => Record { key: key(n), references: [or_walk_in("customer", 0)] })
  sales[0].problem = "the name is blank"
  run("all are moved off one bad record", sales, size - 1, 1, existing: existing)

  sales[1].key = "walk-in"
  run("their stand-in is disputed", sales, 0, 1, :hold_all, existing)

  var wide = List.filled_by(size, n => Record<Text> { key: key(n) })
  wide[0].references = List.filled_by(size, n => or_walk_in("field {n}", n - 1))
  run("one row with a million fields, of which one is moved", wide, size, 0, existing: existing)
}

// One row links to all the others and to one that's missing. Its `clear` reverses the links that
// stay, so that `split` can't tell from their order that none was lost.
fn run_hub() {
  var records = List.filled_by(size, n => Record<Text> { key: key(n) })
  records[0].references = List.filled_by(size, n => optional("friend", key(n + 1)))

  parts = timed_split("one row with a million links", records, Set(), (edit record, link) => {
    mend(edit record, link)
    record.references.reverse()
  })

  if parts.accepted.size != size or parts.accepted[0].references.size != size - 1 {
    panic("the row with a million links should lose just one")
  }
}

// One row has a million links to missing keys, and its `clear` merges them all at their stand-in.
fn run_merge() {
  row = Record { key: key(0), references: List.filled_by(size, n => or_walk_in("customer", n + 1)) }

  parts = timed_split(
    "one row with a million links that merge",
    [row],
    Set.of(["walk-in"]),
    (edit record, link) => { record.references = [required(link.field, "walk-in")] },
  )

  :accepted(moved) = parts.report.verdicts[0] else panic("the row whose links merge should get in")
  if moved.size != size or parts.accepted[0].references.size != 1 {
    panic("a million moved links should all be listed, and leave just one")
  }
}
