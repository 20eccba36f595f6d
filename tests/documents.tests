// A document is the batch's parts of a key, and any of its records that have that key.
import quarantine { Cleared, Duplicates, Record, Reference, Report, optional, part_of, required }
import ./helpers { in_order, item, keyed, keyless, line }

fn checked(records: [Record<Text>], existing: [Text], duplicates: Duplicates) -> Report<Text> {
  quarantine.check(records, Set.of(existing), duplicates)
}

// The numbers of the lines that are accepted.
fn accepted(report: Report<Text>) -> List<Int> {
  lines = List.filled_by(report.verdicts.size, index => index + 1)
  lines.filter(number => report.verdicts[number - 1] is :accepted(_))
}

test "a part is required, so it can dangle and is never cleared" {
  report = checked([keyed("o1"), item("o1"), item("o2"), item("o3")], ["o2"], each(Duplicates.all))
  expect report.verdicts
    == [:accepted([]), :accepted([]), :accepted([]), :held(:dangling(in_order("o3")))]
}

test "an order that's sent again doesn't add its lines a second time" {
  duplicates = each(Duplicates.all)
  records = [keyed("o1"), item("o1"), keyed("i1", [required("order", "o1")])]
  report = checked(records, ["o1"], duplicates)
  lines: List<Int> = if duplicates is :keep_first { [3] } else { [] }
  expect accepted(report) == lines
  expect report.explain(1, line)
    == `line 2 requires line 1 as its order, which has the key "o1", which already exists`
}

test "a part of a key that's sent again names its part link, and not a sound one beside it" {
  both = Record<Text> { key: none, references: [required("copy", "o1"), in_order("o1")] }
  expect checked([keyed("o1"), both], ["o1"], :keep_first).verdicts[1]
    == :held(:depends(in_order("o1"), 0))
}

test "two orders with one key are both held back, with their lines" {
  report = checked([keyed("o1"), keyed("o1"), item("o1")], [], each(Duplicates.all))
  expect report.verdicts
    == [:held(:duplicate("o1", 1)), :held(:duplicate("o1", 0)), :held(:depends(in_order("o1"), 0))]
}

test "one part among the records with a key holds them all back, even if it's invalid" {
  records = [keyed("l1"), keyed("l1"), Record { ..item("o1", "no price"), key: "l1" }]
  expect checked(records, ["o1"], each(Duplicates.all)).verdicts
    == [:held(:duplicate("l1", 1)), :held(:duplicate("l1", 0)), :held(:invalid("no price"))]
}

test "a shared key that a document only requires is still kept by its first record" {
  records = [keyed("c1"), keyed("c1"), keyed("o1", [required("customer", "c1")]), item("o1")]
  expect accepted(checked(records, [], :keep_first)) == [1, 3, 4]
}

fn two_orders() -> List<Record<Text>> {
  [keyed("o1"), item("o1"), item("o1", "the quantity is 0"), keyed("o2"), item("o2")]
}

test "a bad line holds back its order and the order's other lines" {
  report = checked(two_orders(), [], each(Duplicates.all))
  expect accepted(report) == [4, 5]
  expect report.verdicts[0] == :held(:includes("o1", 2))
  expect report.explain(1, line)
    == "line 2 requires line 1 as its order, which includes line 3, "
      + "which is invalid: the quantity is 0"
}

test "with plain required references, the bad line falls alone" {
  records = two_orders().map(record => Record {
    ..record,
    references: record.references.map(link => required(link.field, link.target)),
  })

  expect accepted(checked(records, [], each(Duplicates.all))) == [1, 2, 4, 5]
}

test "rejection climbs through parts of parts, and spreads from the whole as usual" {
  earlier: Reference<Text> = optional("earlier", "o1")
  records = [
    keyed("c1"),
    keyed("o1", [required("customer", "c1")]),
    keyed("l1", [in_order("o1")]),
    Record { key: none, references: [in_order("l1"), required("tax", "vat9")] },
    keyed("i1", [required("order", "o1")]),
    keyed("o2", [required("customer", "c1"), earlier]),
  ]

  report = checked(records, [], each(Duplicates.all))
  expect accepted(report) == [1, 6]
  expect report.verdicts[5] == :accepted([Cleared { reference: earlier, held: 1 }])
  expect report.chain(4).map(step => step.index) == [4, 1, 2, 3]

  start = "line 5 requires line 2 as its order, which includes line 3, which"
  end = `line 4, which requires "vat9" as its tax, which doesn't exist`
  expect report.explain(4, line) == "{start} includes {end}"
  expect report.explain(4, line, max_links: 2) == "{start} ultimately requires {end}"
}

test "a key that's shared in documents holds them all back, and one outside may still be kept" {
  records = [
    keyed("o1"),
    keyed("o1"),
    item("o1"),
    keyed("o2"),
    keyed("o3"),
    keyed("l1", [in_order("o2")]),
    keyed("l1", [in_order("o3")]),
    keyed("c1"),
    keyed("c1"),
  ]

  duplicates = each(Duplicates.all)
  report = checked(records, [], duplicates)
  lines: List<Int> = if duplicates is :keep_first { [8] } else { [] }
  expect accepted(report) == lines
  expect report.explain(0, line) == `line 1 has the key "o1", as line 2 does`
  expect report.explain(4, line) == `line 5 includes line 7, which has the key "l1", as line 6 does`
}

test "documents that form a loop, or share a part, stand and fall together" {
  duplicates = each(Duplicates.all)
  var records = [
    keyed("a", [in_order("b")]),
    keyed("b", [in_order("a")]),
    keyed("c"),
    Record { key: none, references: [part_of("entry", "b"), part_of("ledger", "c")] },
  ]

  expect accepted(checked(records, [], duplicates)) == [1, 2, 3, 4]

  records[2].problem = "closed"
  report = checked(records, [], duplicates)
  expect accepted(report).is_empty()
  expect report.explain(1, line)
    == "line 2 includes line 4, which requires line 3 as its ledger, which is invalid: closed"
}

test "a record may be part of itself" {
  own = keyed("a", [in_order("a")])
  expect accepted(checked([own, item("a")], [], each(Duplicates.all))) == [1, 2]
  expect checked([own, item("a", "bad")], [], :keep_first).verdicts[0] == :held(:includes("a", 1))
}

test "a whole names its first faulty part, even if a later one's key came earlier" {
  records = [keyed("l1"), keyed("o1"), item("o1", "no price"), keyed("l1", [in_order("o1")])]
  expect checked(records, [], each(Duplicates.all)).verdicts[1] == :held(:includes("o1", 2))
}

test "the new parts of an existing key stand or fall together, and other links to it stay sound" {
  records = [
    item("o1"),
    item("o1", "no price"),
    item("o1", "no product"),
    item("o2"),
    keyed("i1", [required("order", "o1")]),
  ]

  report = checked(records, ["o1", "o2"], each(Duplicates.all))
  expect accepted(report) == [4, 5]
  expect report.verdicts[0] == :held(:goes_with("o1", 1))
  expect report.explain(0, line) == "line 1 goes with line 2, which is invalid: no price"
  expect report.explain(2, line) == "line 3 is invalid: no product"
}

test "going with another part counts as a link when an explanation skips to its root" {
  bridge = Record<Text> { key: none, references: [in_order("o1"), in_order("o2")] }
  report = checked([item("o1"), bridge, item("o2", "bad")], ["o1", "o2"], each(Duplicates.all))
  expect report.chain(0).map(step => step.index) == [0, 1, 2]
  expect report.explain(0, line, max_links: 1)
    == "line 1 goes with line 2, which ultimately requires line 3, which is invalid: bad"
}

test "an update that's part of its own key stands or falls with its new lines" {
  update = Record<Text> { key: none, references: [part_of("id", "o1")] }
  expect accepted(checked([update, item("o1")], ["o1"], each(Duplicates.all))) == [1, 2]
  expect accepted(checked([update, item("o1", "bad")], ["o1"], each(Duplicates.all))).is_empty()
}

test "a line whose order key is mistyped or left out doesn't hold its order back" {
  duplicates = each(Duplicates.all)
  var records = [keyed("o1"), item("o1"), item("o1 ")]
  report = checked(records, [], duplicates)
  expect accepted(report) == [1, 2]
  expect report.explain(2, line) == `line 3 requires "o1 " as its order, which doesn't exist`

  records[2] = Record { key: none, problem: "bad" }
  expect accepted(checked(records, [], duplicates)) == [1, 2]
}

test "two updates of one key are both accepted" {
  update = keyless([part_of("id", "o1")])
  expect accepted(checked([update, update], ["o1"], each(Duplicates.all))) == [1, 2]
}
