// What a caller's `clear` may do to a row, and what `split` refuses with a `BadClear`.
import quarantine {
  BadClear, ClearFault, Duplicates, Record, Reference, optional, part_of, required,
}
import ./clearing_model { Link, expected_fault, missing }
import ./helpers {
  Row, cleared_to, fault_of, gift_order, in_order, item, keyed, keyless, mend, or_misc, or_walk_in,
}
import ./people { Person, describe, existing, people, unfriend }

fn gift() -> Reference<Text> { optional("gift", "g1") }

// Keys, problems and sound links

test "a broken optional link may be replaced by one that resolves" {
  replacement = each("di", "eve")
  parts = quarantine.split(people(), existing(), describe, (edit person, link) => {
    for edit friend in person.friends {
      if friend == link.target { friend = replacement }
    }
  })

  expect parts.accepted[0].friends == [replacement, "di", replacement, "eve"]
}

test "a clear may put the remaining links in another order" {
  parts = quarantine.split(people(), existing(), describe, (edit person, link) => {
    unfriend(edit person, link)
    person.friends.sort_with((a, b) => a > b)
  })

  expect parts.accepted[0].friends == ["eve", "di"]
}

test "a link may become required once another is cleared" {
  rows = [Person { name: "bo", friends: ["nobody", "eve"] }]
  parts = quarantine.split(rows, existing(), person => {
    var record = describe(person)
    if person.friends.size == 1 { record.references[0].is_required = true }
    record
  }, unfriend)

  expect parts.accepted == [Person { name: "bo", friends: ["eve"] }]
}

test "a clear that leaves the link is refused" {
  expect quarantine.split(people(), existing(), describe, (edit _, _) => {}) fails BadClear {
    index: 1,
    fault: :left_dangling("friend"),
  }
}

test "a clear that changes the key is refused" {
  expect quarantine.split(people(), existing(), describe, (edit person, link) => {
    unfriend(edit person, link)
    person.name = "di"
  }) fails BadClear { index: 1, fault: :changed_key }
}

test "a clear that makes the row invalid is refused" {
  expect quarantine.split(people(), existing(), describe, (edit person, link) => {
    unfriend(edit person, link)
    person.age = -1
  }) fails BadClear { index: 1, fault: :made_invalid("not born") }
}

test "a clear that also takes out a sound friend is refused" {
  // Bo's friend Di is in the batch, and Eve exists. Eve stays on as the boss.
  left: List<Text> = each([], ["di"], ["eve"], ["di", "di"])
  expect quarantine.split(people(), existing(), describe, (edit person, _) => {
    person.friends = left
  }) fails BadClear { index: 1, fault: :dropped_sound_link("friend") }
}

test "a clear that takes out a sound required link, or changes its target or field, is refused" {
  boss: Text? = each(none, "di")
  expect quarantine.split(people(), existing(), describe, (edit person, link) => {
    unfriend(edit person, link)
    person.friends.push("eve")
    person.boss = boss
  }) fails BadClear { index: 1, fault: :dropped_sound_link("boss") }
}

test "a clear that takes out one of two equal links is refused" {
  rows = [Person { name: "bo", friends: ["eve", "nobody", "eve"] }]
  expect quarantine.split(rows, existing(), describe, (edit person, link) => {
    unfriend(edit person, link)
    person.friends.dedup()
  }) fails BadClear { index: 0, fault: :dropped_sound_link("friend") }
}

test "a clear may make a sound link optional, repeat it and add another" {
  before: List<Reference<Text>> = [required("customer", "c1"), gift()]
  after: List<Reference<Text>> = [
    optional("customer", "c1"),
    optional("customer", "c1"),
    required("seller", "c2"),
  ]
  expect fault_of(before, after, ["c1", "c2"]) is none
}

// Disputed keys

fn referrer() -> Reference<Text> { optional("referrer", "c7") }

test "a clear that leaves a link to a disputed key, or puts it back, is refused" {
  puts_it_back = each(false, true)
  rows = [keyed("c7"), keyed("c9", [referrer(), optional("partner", "c8")])]
  expect quarantine.split(
    rows,
    Set<Text>.of(["c7", "c8"]),
    row => row,
    (edit record, link) => {
      if puts_it_back {
        mend(edit record, link)
        record.references.push(referrer())
      }
    },
    :hold_all,
  ) fails BadClear { index: 1, fault: :left_dangling("referrer") }
}

test "a clear may not point a broken link at a disputed key" {
  rows = [keyed("c7"), keyed("c9", [optional("referrer", "nobody")])]
  expect cleared_to([referrer()], rows, ["c7"], :hold_all) fails BadClear {
    index: 1,
    fault: :left_dangling("referrer"),
  }

  expect cleared_to([referrer()], rows, ["c7"], :keep_first) == [keyed("c9", [referrer()])]
}

// Documents

// Two lines of o1, of which the first has a gift to clear.
fn gift_lines() -> List<Row> { [keyless([in_order("o1"), gift()]), item("o1")] }

const orders: List<Text> = ["o1", "o2"]

test "clearing a part's optional link leaves its document whole" {
  expect cleared_to([in_order("o1")], gift_lines(), orders, each(Duplicates.all))
    == [item("o1"), item("o1")]
}

test "a clear that takes a row out of its document, or moves it to another, is refused" {
  links: List<Reference<Text>> = each(
    [required("order", "o1")],
    [optional("order", "o1")],
    [required("order", "o1"), gift()],
    [in_order("o2")],
    [],
  )

  expect cleared_to(links, gift_lines(), orders, each(Duplicates.all)) fails BadClear {
    index: 0,
    fault: :changed_part_of("order"),
  }
}

test "a clear that puts a row into another document is refused" {
  order: Reference<Text> = each(in_order("o1"), required("order", "o1"))
  links = [order, part_of("bundle", each("o2", "nowhere"))]
  expect cleared_to(links, gift_lines(), orders, each(Duplicates.all)) fails BadClear {
    index: 0,
    fault: :changed_part_of("bundle"),
  }
}

test "a clear may add a link to a key that the row is already part of" {
  links: List<Reference<Text>> = [part_of("bundle", "o1"), in_order("o1")]
  expect cleared_to(links, gift_lines(), orders, each(Duplicates.all))[0].references == links
}

// Moved links

const known_keys: List<Text> = ["c1", "c2", "walk-in", "toys", "misc"]

test "a clear that leaves a moved link as it was is refused" {
  expect quarantine.split(
    [gift_order()],
    Set<Text>.of(["walk-in"]),
    row => row,
    (edit row, link) => {
      if not link.is_required { mend(edit row, link) }
    },
    each(Duplicates.all),
  ) fails BadClear { index: 0, fault: :left_dangling("customer") }

  expect "{BadClear { index: 0, fault: :left_dangling("customer") }}"
    == "after its links were cleared, the row at index 0 still has a dangling customer"
}

test "a clear may not point a moved link at another key, sound or not" {
  (key, fault) =
    each(("c2", ClearFault.moved_to_wrong_key("customer")), ("c8", :left_dangling("customer")))

  expect fault_of([or_walk_in("c9")], [or_walk_in(key)], known_keys) == fault
}

test "a clear that takes a moved link out, or gives it another field, is refused" {
  left: List<Reference<Text>> = each([], [required("seller", "walk-in")])
  expect fault_of(gift_order().references, left, known_keys) == :dropped_moved_link("customer")
}

test "another link with the same field only makes up for a moved one if it's at the stand-in" {
  (other, left, is_enough) = each(
    (or_walk_in("c8"), or_walk_in("walk-in"), true),
    (or_walk_in("walk-in"), or_walk_in("walk-in"), true),
    (optional<Text>("customer", "c2"), optional<Text>("customer", "c2"), false),
  )

  before = [or_walk_in("c9"), other]
  both = [left, or_walk_in("walk-in")]
  expect fault_of(before, both, known_keys) is none
  if is_enough {
    expect fault_of(before, [left], known_keys) is none
  } else {
    expect fault_of(before, [left], known_keys) == :dropped_moved_link("customer")
  }
}

test "a broken optional link may go, even if it shares its field with a moved one" {
  left = [or_walk_in("walk-in")]
  expect fault_of([optional("customer", "c8"), or_walk_in("c9")], left, known_keys) is none
}

test "a clear may not move a sound link to its stand-in" {
  left: List<Reference<Text>> =
    each([or_walk_in("walk-in"), or_walk_in("walk-in")], [or_walk_in("walk-in")])
  expect fault_of([or_walk_in("c9"), or_walk_in("c2")], left, known_keys)
    == :dropped_sound_link("customer")
}

test "a moved link has to end up at its stand-in" {
  (left, fault): (List<Text>, ClearFault?) = each(
    (["walk-in"], none),
    (["c1"], :moved_to_wrong_key("customer")),
    (["walk-in", "c1"], :moved_to_wrong_key("customer")),
    ([], :dropped_moved_link("customer")),
    (["c8"], :left_dangling("customer")),
  )

  expect fault_of([or_walk_in("c9")], left.map(key => or_walk_in(key)), known_keys) == fault
}

test "each field is held to its own stand-in, and an optional link's field to none" {
  before = [or_walk_in("c9"), or_misc("x"), optional("gift", "g1")]
  moved = [or_walk_in("walk-in"), or_misc("misc"), optional("gift", "toys")]
  expect fault_of(before, moved, known_keys) is none

  expect fault_of(before, [or_walk_in("misc"), or_misc("walk-in")], known_keys)
    == :moved_to_wrong_key("customer")

  expect fault_of(before, [or_misc("toys")], known_keys) == :moved_to_wrong_key("category")
}

test "a broken optional link can't be pointed elsewhere if it shares a moved link's field" {
  before = [optional("customer", "c8"), or_walk_in("c9")]
  expect fault_of(before, [optional("customer", "c1"), or_walk_in("walk-in")], known_keys)
    == :moved_to_wrong_key("customer")
}

test "a second copy of a sound link doesn't make up for a moved one" {
  (left, fault): (List<Text>, ClearFault?) = each(
    (["toys", "misc"], none),
    (["misc", "toys"], none),
    (["toys"], :dropped_moved_link("category")),
    (["toys", "toys"], :dropped_moved_link("category")),
    (["misc"], :dropped_sound_link("category")),
  )

  expect fault_of([or_misc("toys"), or_misc("y")], left.map(key => or_misc(key)), known_keys)
    == fault
}

test "one link to a stand-in is enough for all that move there" {
  (left, fault): (List<Text>, ClearFault?) = each(
    (["misc"], none),
    (["misc", "misc"], none),
    (["misc", "toys"], :moved_to_wrong_key("category")),
  )

  expect fault_of([or_misc("x"), or_misc("y")], left.map(key => or_misc(key)), known_keys) == fault
}

data Sale { customer: Text, number: Int }

test "moving a link that's part of its row's key is refused" {
  sales = [Sale { customer: "c1", number: 1 }, Sale { customer: "c9", number: 1 }]
  expect quarantine.split(
    sales,
    Set<Text>.of(["c1", "walk-in"]),
    sale => keyed("{sale.customer}/{sale.number}", [or_walk_in(sale.customer)]),
    (edit sale, _) => { sale.customer = "walk-in" },
    each(Duplicates.all),
  ) fails BadClear { index: 1, fault: :changed_key }
}

// Several faults at once

test "a row with five faults is refused for the first that's left, in their ranking" {
  (slips_mended, fault) = each(
    (0, ClearFault.changed_key),
    (1, :made_invalid("bad")),
    (2, :changed_part_of("order")),
    (3, :left_dangling("gift")),
    (4, :dropped_sound_link("customer")),
  )

  expect quarantine.split(
    [keyed("l1", [in_order("o1"), required("customer", "c1"), gift()])],
    Set<Text>.of(["o1", "c1"]),
    row => row,
    (edit row, link) => {
      if slips_mended < 1 { row.key = "l2" }
      if slips_mended < 2 { row.problem = "bad" }
      if slips_mended < 3 { row.references.retain(other => other.field != "order") }
      if slips_mended >= 4 { mend(edit row, link) }
      row.references.retain(other => other.field != "customer")
    },
    each(Duplicates.all),
  ) fails BadClear { index: 0, fault }
}

test "of several rows that a clear leaves unfit, the first that would be accepted is named" {
  rows = [
    Record { ..keyless([gift()]), problem: "bad" },
    keyless(),
    keyless([gift()]),
    keyless([gift()]),
  ]

  expect quarantine.split(
    rows,
    Set(),
    row => row,
    (edit _, _) => {},
    each(Duplicates.all),
  ) fails BadClear { index: 2, fault: :left_dangling("gift") }
}

// Every small row, against a model

// Every list of up to three links, each of which is one of the choices in either of two fields.
fn short_lists(choices: [Link]) -> List<List<Link>> {
  links = choices + choices.map(link => Reference { ..link, field: "b" })
  var lists: List<List<Link>> = [[]]
  for size in 0..3 {
    for list in lists.filter(list => list.size == size) {
      lists += links.map(link => list + [link])
    }
  }

  lists
}

test "a cleared row is accepted, or refused for the fault and field that the rules give" {
  set_time_limit(120s)
  sound_keys: List<Int> = [1, 2, 3]
  befores = short_lists([
    required("a", 1, stand_in: 3),
    optional("a", 2),
    required("a", missing, stand_in: 2),
    required("a", missing, stand_in: 3),
    optional("a", missing),
  ])

  before = each(befores.filter(links => links.any(link => link.target == missing)))
  for after in short_lists((sound_keys + [missing]).map(key => required("a", key))) {
    expect fault_of(before, after, sound_keys) == expected_fault(before, after)
  }
}

// The text of a refusal

test "a refusal says which row and why" {
  (fault, words) = each(
    (ClearFault.changed_key, "has another key"),
    (:made_invalid("not born"), "is invalid: not born"),
    (:left_dangling("friend"), "still has a dangling friend"),
    (:dropped_sound_link("boss"), "has also lost a sound boss"),
    (:changed_part_of("team"), "has changed what it's part of, in its team"),
    (:dropped_moved_link("boss"), "has lost a required boss"),
    (:moved_to_wrong_key("boss"), "has moved its boss to the wrong key"),
  )

  expect "{BadClear { index: 1, fault }}"
    == "after its links were cleared, the row at index 1 {words}"
}

test "a line break in a refusal is escaped" {
  expect "{BadClear { index: 1, fault: :made_invalid("bad age: \"4\n2\"") }}"
    == `after its links were cleared, the row at index 1 is invalid: bad age: "4\n2"`
}
