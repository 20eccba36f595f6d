// A required link that leads nowhere is moved to its stand-in, if that exists and isn't disputed.
import quarantine {
  BadClear, ClearFault, Cleared, Duplicates, Record, Reference, optional, part_of, required,
}
import sim
import tasks
import ./helpers { Row, fault_of, keyed, keyless, line, mend, or_misc, or_walk_in, parted }

test "a link to a missing key is moved to its stand-in" {
  parts = parted([keyed("o1", [or_walk_in("c9")])], ["walk-in"], each(Duplicates.all))
  expect parts.report.verdicts == [:accepted([Cleared { reference: or_walk_in("c9"), held: none }])]
  expect parts.accepted == [keyed("o1", [or_walk_in("walk-in")])]
}

test "a stand-in plays no part if the target resolves" {
  rows = [keyed("c1"), keyless([or_walk_in("c1")]), keyless([or_walk_in("c2")])]
  existing: List<Text> = each(["walk-in", "c2"], ["c2"])
  parts = parted(rows, existing, each(Duplicates.all))
  expect parts.report.verdicts == [:accepted([]), :accepted([]), :accepted([])]
  expect parts.accepted == rows
}

fn nameless_sale() -> List<Row> {
  [
    Record { key: "c1", problem: "the name is blank" },
    keyed("o1", [or_walk_in("c1")]),
    keyless([part_of("order", "o1")]),
    keyless([required("customer", "c1")]),
  ]
}

test "a moved link stops rejection, and a link without a stand-in doesn't" {
  parts = parted(nameless_sale(), ["walk-in"], each(Duplicates.all))
  expect parts.accepted == [keyed("o1", [or_walk_in("walk-in")]), nameless_sale()[2]]
  expect parts.report.verdicts[1] == :accepted([Cleared { reference: or_walk_in("c1"), held: 0 }])
  expect parts.report.explain(3, line)
    == "line 4 requires line 1 as its customer, which is invalid: the name is blank"
}

test "a row that something else holds back keeps its old target" {
  var rows = nameless_sale()
  rows[2].problem = "the quantity is 0"
  parts = parted(rows, ["walk-in"], each(Duplicates.all))
  expect parts.held.map(held => held.row) == rows
  expect parts.report.explain(1, line)
    == "line 2 includes line 3, which is invalid: the quantity is 0"
}

test "a reference whose stand-in doesn't exist is a plain required one" {
  parts = parted([keyed("o1", [or_walk_in("c9")])], [], each(Duplicates.all))
  expect parts.accepted.is_empty()
  expect parts.report.explain(0, line)
    == `line 1 requires "c9" as its customer, which doesn't exist`
}

test "so is one whose stand-in is only in the batch" {
  rows = nameless_sale() + [keyless([or_walk_in("c9")]), keyed("walk-in")]
  parts = parted(rows, [], each(Duplicates.all))
  expect parts.accepted == [keyed("walk-in")]
  expect parts.report.verdicts[1] == :held(:depends(or_walk_in("c1"), 0))
  expect parts.report.verdicts[4] == :held(:dangling(or_walk_in("c9")))
}

test "so is one whose stand-in is disputed" {
  rows = [keyed("walk-in"), keyless([or_walk_in("c9")]), keyless([or_walk_in("walk-in")])]
  expect parted(rows, ["walk-in"], :hold_all).report.verdicts == [
    :held(:exists("walk-in")),
    :held(:dangling(or_walk_in("c9"))),
    :held(:depends(or_walk_in("walk-in"), 0)),
  ]

  expect parted(rows, ["walk-in"], :keep_first).accepted == [rows[2], rows[2]]
}

test "a link to a shared key is only moved if no record keeps that key" {
  rows = [keyed("c1"), keyed("c1"), keyless([or_walk_in("c1")])]
  expect parted(rows, ["walk-in"], :keep_first).report.verdicts
    == [:accepted([]), :held(:duplicate("c1", 0)), :accepted([])]

  expect parted(rows, ["walk-in"], :hold_all).report.verdicts == [
    :held(:duplicate("c1", 1)),
    :held(:duplicate("c1", 0)),
    :accepted([Cleared { reference: or_walk_in("c1"), held: 0 }]),
  ]
}

test "a link to a disputed key is moved" {
  rows = [keyed("c1"), keyless([or_walk_in("c1")])]
  expect parted(rows, ["walk-in", "c1"], :keep_first).report.verdicts[1] == :accepted([])
  expect parted(rows, ["walk-in", "c1"], :hold_all).report.verdicts[1]
    == :accepted([Cleared { reference: or_walk_in("c1"), held: 0 }])
}

test "a moved link doesn't cost its record a shared key" {
  parts = parted([keyed("o1", [or_walk_in("c9")]), keyed("o1")], ["walk-in"], :keep_first)
  expect parts.accepted == [keyed("o1", [or_walk_in("walk-in")])]
}

fn gift_order() -> Row {
  keyless([optional("gift", "g1"), or_walk_in("c9"), optional("seller", "s1")])
}

test "moved links are listed among the cleared ones, in the record's order" {
  parts = parted([gift_order()], ["walk-in"], each(Duplicates.all))
  listed = gift_order().references.map(reference => Cleared { reference, held: none })
  expect parts.report.verdicts == [:accepted(listed)]
  expect parts.accepted == [keyless([or_walk_in("walk-in")])]
}

test "a clear that leaves a moved link as it was is refused" {
  expect quarantine.split(
    [gift_order()],
    Set<Text>.of(["walk-in"]),
    row => row,
    (edit row, link) => {
      if not link.is_required { mend(edit row, link) }
    },
    each(Duplicates.all),
  ) fails BadClear { index: 0, fault: :left_dangling("customer") }

  expect "{BadClear { index: 0, fault: :left_dangling("customer") }}"
    == "after its links were cleared, the row at index 0 still has a dangling customer"
}

const known_keys: List<Text> = ["c1", "c2", "walk-in", "toys", "misc"]

test "a clear may not point a moved link at another key, sound or not" {
  (key, fault) =
    each(("c2", ClearFault.moved_to_wrong_key("customer")), ("c8", :left_dangling("customer")))

  expect fault_of([or_walk_in("c9")], [or_walk_in(key)], known_keys) == fault
}

test "a clear that takes a moved link out, or gives it another field, is refused" {
  left: List<Reference<Text>> = each([], [required("seller", "walk-in")])
  expect fault_of(gift_order().references, left, known_keys) == :dropped_moved_link("customer")
}

test "another link with the same field only makes up for a moved one if it's at the stand-in" {
  (other, left, is_enough) = each(
    (or_walk_in("c8"), or_walk_in("walk-in"), true),
    (or_walk_in("walk-in"), or_walk_in("walk-in"), true),
    (optional<Text>("customer", "c2"), optional<Text>("customer", "c2"), false),
  )

  before = [or_walk_in("c9"), other]
  both = [left, or_walk_in("walk-in")]
  expect fault_of(before, both, known_keys) is none
  if is_enough {
    expect fault_of(before, [left], known_keys) is none
  } else {
    expect fault_of(before, [left], known_keys) == :dropped_moved_link("customer")
  }
}

test "a broken optional link may go, even if it shares its field with a moved one" {
  left = [or_walk_in("walk-in")]
  expect fault_of([optional("customer", "c8"), or_walk_in("c9")], left, known_keys) is none
}

test "a clear may not move a sound link to its stand-in" {
  left: List<Reference<Text>> =
    each([or_walk_in("walk-in"), or_walk_in("walk-in")], [or_walk_in("walk-in")])
  expect fault_of([or_walk_in("c9"), or_walk_in("c2")], left, known_keys)
    == :dropped_sound_link("customer")
}

test "a moved link has to end up at its stand-in" {
  (left, fault): (List<Text>, ClearFault?) = each(
    (["walk-in"], none),
    (["c1"], :moved_to_wrong_key("customer")),
    (["walk-in", "c1"], :moved_to_wrong_key("customer")),
    ([], :dropped_moved_link("customer")),
    (["c8"], :left_dangling("customer")),
  )

  expect fault_of([or_walk_in("c9")], left.map(key => or_walk_in(key)), known_keys) == fault
}

test "each field is held to its own stand-in, and an optional link's field to none" {
  before = [or_walk_in("c9"), or_misc("x"), optional("gift", "g1")]
  moved = [or_walk_in("walk-in"), or_misc("misc"), optional("gift", "toys")]
  expect fault_of(before, moved, known_keys) is none

  expect fault_of(before, [or_walk_in("misc"), or_misc("walk-in")], known_keys)
    == :moved_to_wrong_key("customer")

  expect fault_of(before, [or_misc("toys")], known_keys) == :moved_to_wrong_key("category")
}

test "a broken optional link can't be pointed elsewhere if it shares a moved link's field" {
  before = [optional("customer", "c8"), or_walk_in("c9")]
  expect fault_of(before, [optional("customer", "c1"), or_walk_in("walk-in")], known_keys)
    == :moved_to_wrong_key("customer")
}

test "a second copy of a sound link doesn't make up for a moved one" {
  (left, fault): (List<Text>, ClearFault?) = each(
    (["toys", "misc"], none),
    (["misc", "toys"], none),
    (["toys"], :dropped_moved_link("category")),
    (["toys", "toys"], :dropped_moved_link("category")),
    (["misc"], :dropped_sound_link("category")),
  )

  expect fault_of([or_misc("toys"), or_misc("y")], left.map(key => or_misc(key)), known_keys)
    == fault
}

test "one link to a stand-in is enough for all that move there" {
  (left, fault): (List<Text>, ClearFault?) = each(
    (["misc"], none),
    (["misc", "misc"], none),
    (["misc", "toys"], :moved_to_wrong_key("category")),
  )

  expect fault_of([or_misc("x"), or_misc("y")], left.map(key => or_misc(key)), known_keys) == fault
}

test "a row that keeps its links as a set gets in, and each moved link is still listed" {
  (categories, moved): (List<Text>, List<Text>) =
    each((["x", "y"], ["x", "y"]), (["misc", "y"], ["y"]))

  parts = quarantine.split(
    [Set.of(categories)],
    Set.of(known_keys),
    row => keyless(row.map(key => or_misc(key))),
    (edit row, link) => {
      row.retain(key => key != link.target)
      row.add("misc")
    },
    each(Duplicates.all),
  )

  expect parts.accepted == [Set<Text>.of(["misc"])]
  expect parts.report.verdicts
    == [:accepted(moved.map(key => Cleared { reference: or_misc(key), held: none }))]
}

fn with_stand_in(link: Reference<Text>, stand_in: Text?) -> Reference<Text> {
  tasks.isolated(() => Reference { ..link, stand_in })
}

test "an optional link or a part can't have a stand-in" {
  link: Reference<Text> = each(optional("gift", "g1"), part_of("order", "o1"))
  sim.allow_panics(1)
  expect with_stand_in(link, none) == link
  expect with_stand_in(link, "walk-in") fails tasks.StopReport { .. }
}
