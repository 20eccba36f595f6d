// A required link that leads nowhere is moved to its stand-in, if that exists and isn't disputed.
import quarantine { Cleared, Duplicates, Record, Reference, optional, part_of, required }
import sim
import tasks
import ./helpers { Row, gift_order, keyed, keyless, line, or_misc, or_walk_in, parted }

test "a link to a missing key is moved to its stand-in" {
  parts = parted([keyed("o1", [or_walk_in("c9")])], ["walk-in"], each(Duplicates.all))
  expect parts.report.verdicts == [:accepted([Cleared { reference: or_walk_in("c9"), held: none }])]
  expect parts.accepted == [keyed("o1", [or_walk_in("walk-in")])]
}

test "a stand-in plays no part if the target resolves" {
  rows = [keyed("c1"), keyless([or_walk_in("c1")]), keyless([or_walk_in("c2")])]
  existing: List<Text> = each(["walk-in", "c2"], ["c2"])
  parts = parted(rows, existing, each(Duplicates.all))
  expect parts.report.verdicts == [:accepted([]), :accepted([]), :accepted([])]
  expect parts.accepted == rows
}

fn nameless_sale() -> List<Row> {
  [
    Record { key: "c1", problem: "the name is blank" },
    keyed("o1", [or_walk_in("c1")]),
    keyless([part_of("order", "o1")]),
    keyless([required("customer", "c1")]),
  ]
}

test "a moved link stops rejection, and a link without a stand-in doesn't" {
  parts = parted(nameless_sale(), ["walk-in"], each(Duplicates.all))
  expect parts.accepted == [keyed("o1", [or_walk_in("walk-in")]), nameless_sale()[2]]
  expect parts.report.verdicts[1] == :accepted([Cleared { reference: or_walk_in("c1"), held: 0 }])
  expect parts.report.explain(3, line)
    == "line 4 requires line 1 as its customer, which is invalid: the name is blank"
}

test "a row that something else holds back keeps its old target" {
  var rows = nameless_sale()
  rows[2].problem = "the quantity is 0"
  parts = parted(rows, ["walk-in"], each(Duplicates.all))
  expect parts.held.map(held => held.row) == rows
  expect parts.report.explain(1, line)
    == "line 2 includes line 3, which is invalid: the quantity is 0"
}

test "a reference whose stand-in doesn't exist is a plain required one" {
  parts = parted([keyed("o1", [or_walk_in("c9")])], [], each(Duplicates.all))
  expect parts.accepted.is_empty()
  expect parts.report.explain(0, line)
    == `line 1 requires "c9" as its customer, which doesn't exist`
}

test "a reference whose stand-in is only in the batch is a plain required one" {
  rows = nameless_sale() + [keyless([or_walk_in("c9")]), keyed("walk-in")]
  parts = parted(rows, [], each(Duplicates.all))
  expect parts.accepted == [keyed("walk-in")]
  expect parts.report.verdicts[1] == :held(:depends(or_walk_in("c1"), 0))
  expect parts.report.verdicts[4] == :held(:dangling(or_walk_in("c9")))
}

test "a reference whose stand-in is disputed is a plain required one" {
  rows = [keyed("walk-in"), keyless([or_walk_in("c9")]), keyless([or_walk_in("walk-in")])]
  expect parted(rows, ["walk-in"], :hold_all).report.verdicts == [
    :held(:exists("walk-in")),
    :held(:dangling(or_walk_in("c9"))),
    :held(:depends(or_walk_in("walk-in"), 0)),
  ]

  expect parted(rows, ["walk-in"], :keep_first).accepted == [rows[2], rows[2]]
}

test "a link to a shared key is only moved if no record keeps that key" {
  rows = [keyed("c1"), keyed("c1"), keyless([or_walk_in("c1")])]
  expect parted(rows, ["walk-in"], :keep_first).report.verdicts
    == [:accepted([]), :held(:duplicate("c1", 0)), :accepted([])]

  expect parted(rows, ["walk-in"], :hold_all).report.verdicts == [
    :held(:duplicate("c1", 1)),
    :held(:duplicate("c1", 0)),
    :accepted([Cleared { reference: or_walk_in("c1"), held: 0 }]),
  ]
}

test "a link to a disputed key is moved" {
  rows = [keyed("c1"), keyless([or_walk_in("c1")])]
  expect parted(rows, ["walk-in", "c1"], :keep_first).report.verdicts[1] == :accepted([])
  expect parted(rows, ["walk-in", "c1"], :hold_all).report.verdicts[1]
    == :accepted([Cleared { reference: or_walk_in("c1"), held: 0 }])
}

test "a link to the empty key is only moved if the record with that key is held back" {
  duplicates = each(Duplicates.all)
  var rows = [keyed(""), keyed("o1", [or_walk_in("")])]
  parts = parted(rows, ["walk-in"], duplicates)
  expect parts.accepted == rows and parts.report.verdicts == [:accepted([]), :accepted([])]

  rows[0].problem = "the id is blank"
  moved = parted(rows, ["walk-in"], duplicates)
  expect moved.accepted == [keyed("o1", [or_walk_in("walk-in")])]
  expect moved.report.verdicts[1] == :accepted([Cleared { reference: or_walk_in(""), held: 0 }])
}

test "a moved link doesn't cost its record a shared key" {
  parts = parted([keyed("o1", [or_walk_in("c9")]), keyed("o1")], ["walk-in"], :keep_first)
  expect parts.accepted == [keyed("o1", [or_walk_in("walk-in")])]
}

test "moved links are listed among the cleared ones, in the record's order" {
  parts = parted([gift_order()], ["walk-in"], each(Duplicates.all))
  listed = gift_order().references.map(reference => Cleared { reference, held: none })
  expect parts.report.verdicts == [:accepted(listed)]
  expect parts.accepted == [keyless([or_walk_in("walk-in")])]
}

test "a row that keeps its links as a set gets in, and each moved link is still listed" {
  (categories, moved): (List<Text>, List<Text>) =
    each((["x", "y"], ["x", "y"]), (["misc", "y"], ["y"]))

  parts = quarantine.split(
    [Set.of(categories)],
    Set<Text>.of(["c1", "walk-in", "toys", "misc"]),
    row => keyless(row.map(key => or_misc(key))),
    (edit row, link) => {
      row.retain(key => key != link.target)
      row.add("misc")
    },
    each(Duplicates.all),
  )

  expect parts.accepted == [Set<Text>.of(["misc"])]
  expect parts.report.verdicts
    == [:accepted(moved.map(key => Cleared { reference: or_misc(key), held: none }))]
}

fn with_stand_in(link: Reference<Text>, stand_in: Text?) -> Reference<Text> {
  tasks.isolated(() => Reference { ..link, stand_in })
}

test "an optional link or a part can't have a stand-in" {
  link: Reference<Text> = each(optional("gift", "g1"), part_of("order", "o1"))
  sim.allow_panics(1)
  expect with_stand_in(link, none) == link
  expect with_stand_in(link, "walk-in") fails tasks.StopReport { .. }
}
