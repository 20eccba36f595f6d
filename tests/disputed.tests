// Under `:hold_all`, a key is disputed if it exists and a record of the batch also has it.
import quarantine { Cleared, Duplicates, Record, Reference, optional, required }
import ./helpers { keyed, line, parted }

fn to_c7() -> Reference<Text> { required("customer", "c7") }

fn just_c7() -> Set<Text> { Set.of(["c7"]) }

test "rejection spreads from a disputed key" {
  to_order: Reference<Text> = required("order", "o1")
  records = [keyed("c7"), keyed("o1", [to_c7()]), Record { key: none, references: [to_order] }]
  report = quarantine.check(records, just_c7(), :hold_all)
  expect report.verdicts
    == [:held(:exists("c7")), :held(:depends(to_c7(), 0)), :held(:depends(to_order, 1))]

  expect quarantine.check(records, just_c7(), :keep_first).verdicts
    == [:held(:exists("c7")), :accepted([]), :accepted([])]
}

test "an invalid record disputes its key too, and is named if it's the first" {
  records = [
    keyed("o1", [to_c7()]),
    Record { key: "c7", problem: "the name is blank" },
    keyed("c7"),
  ]

  expect quarantine.check(records, just_c7(), :hold_all).verdicts
    == [:held(:depends(to_c7(), 1)), :held(:exists("c7")), :held(:exists("c7"))]
}

fn nameless_customers() -> List<Record<Text>> {
  [
    Record { key: "c7", problem: "the name is blank" },
    keyed("o1", [to_c7()]),
    Record { key: "c8", problem: "the name is blank" },
  ]
}

fn explained(records: [Record<Text>], duplicates: Duplicates) -> List<Text> {
  report = quarantine.check(records, just_c7(), duplicates)
  List.filled_by(records.size, index => report.explain(index, line))
}

test "an invalid record says that its key is disputed, and shows its problem once that's mended" {
  var records = nameless_customers()
  expect explained(records, :hold_all) == [
    `line 1 has the key "c7", which already exists`,
    `line 2 requires line 1 as its customer, which has the key "c7", which already exists`,
    "line 3 is invalid: the name is blank",
  ]

  records[0].key = "c70"
  expect explained(records, :hold_all)[0] == "line 1 is invalid: the name is blank"
}

test "with keep_first, an invalid record gives its problem even if its key exists" {
  expect explained(nameless_customers(), :keep_first) == [
    "line 1 is invalid: the name is blank",
    "line 2 is accepted",
    "line 3 is invalid: the name is blank",
  ]
}

test "an update that's described without a key disputes nothing" {
  records = [Record<Text> { key: none }, keyed("o1", [to_c7()])]
  expect quarantine.check(records, just_c7(), :hold_all).verdicts == [:accepted([]), :accepted([])]
}

test "a dangling reference and a shared key both rank above requiring a disputed key" {
  to_nothing: Reference<Text> = required("product", "p1")
  records = [keyed("c7"), keyed("o1", [to_c7(), to_nothing]), keyed("o1", [to_c7()])]
  expect quarantine.check(records, just_c7(), :hold_all).verdicts[1..]
    == [:held(:dangling(to_nothing)), :held(:duplicate("o1", 1))]
}

fn referrer() -> Reference<Text> { optional("referrer", "c7") }

fn partner() -> Reference<Text> { optional("partner", "c8") }

fn customers() -> List<Record<Text>> { [keyed("c7"), keyed("c9", [referrer(), partner()])] }

test "an optional link to a disputed key is cleared and reported" {
  parts = parted(customers(), ["c7", "c8"], :hold_all)
  expect parts.accepted == [keyed("c9", [partner()])]
  expect parts.report.verdicts[1] == :accepted([Cleared { reference: referrer(), held: 0 }])

  kept = parted(customers(), ["c7", "c8"], :keep_first)
  expect kept.accepted == [customers()[1]] and kept.report.verdicts[1] == :accepted([])
}

test "a merged shop's orders only go to existing customers with keep_first" {
  (duplicates, accepted, held) = each((Duplicates.hold_all, 600, 600), (:keep_first, 1_100, 100))
  var rows = List<Record<Text>>()
  for id in 901..=1_100 {
    rows.push(keyed("c{id}"))
    for order in 0..5 {
      rows.push(keyed("o{id}-{order}", [required("customer", "c{id}")]))
    }
  }

  existing = List.filled_by(1_000, index => "c{index + 1}")
  parts = parted(rows, existing, duplicates)
  expect parts.accepted.size == accepted and parts.held.size == held
}
