import quarantine { BadClear, ClearFault, Duplicates, Held, Record, Reference }

data Person { name: Text, boss: Text? = none, friends: List<Text> = [], age: Int = 30 }

fn describe(person: Person) -> Record<Text> {
  var references = person.friends.map(friend => quarantine.optional("friend", friend))
  if person.boss is some(boss) { references.push(quarantine.required("boss", boss)) }
  Record { key: person.name, references, problem: if person.age < 0 { "not born" } else { none } }
}

fn unfriend(edit person: Person, link: Reference<Text>) {
  person.friends.retain(friend => friend != link.target)
}

fn people() -> List<Person> {
  [
    Person { name: "ann", age: -1, friends: ["nobody"] },
    Person { name: "bo", boss: "eve", friends: ["ann", "di", "nobody", "eve"] },
    Person { name: "cy", boss: "ann" },
    Person { name: "di", boss: "bo" },
  ]
}

fn existing() -> Set<Text> { Set.of(["eve"]) }

test "accepted rows lose their broken links, and held rows come back as they were" {
  parts = quarantine.split(people(), existing(), describe, unfriend)
  expect parts.accepted == [Person { name: "bo", boss: "eve", friends: ["di", "eve"] }, people()[3]]
  expect parts.held == [Held { index: 0, row: people()[0] }, Held { index: 2, row: people()[2] }]
  expect parts.report.chain(2).map(step => step.index) == [2, 0]
}

test "the choice about duplicates is passed on" {
  twins = [Person { name: "bo" }, Person { name: "bo", age: 31 }]
  expect quarantine.split(twins, existing(), describe, unfriend).accepted == [twins[0]]
  expect quarantine.split(twins, existing(), describe, unfriend, :hold_all).accepted.is_empty()
}

test "a link may be replaced by one that resolves" {
  stand_in = each("di", "eve")
  parts = quarantine.split(people(), existing(), describe, (edit person, link) => {
    for edit friend in person.friends {
      if friend == link.target { friend = stand_in }
    }
  })

  expect parts.accepted[0].friends == [stand_in, "di", stand_in, "eve"]
}

test "a clear may put the remaining links in another order" {
  parts = quarantine.split(people(), existing(), describe, (edit person, link) => {
    unfriend(edit person, link)
    person.friends.sort_with((a, b) => a > b)
  })

  expect parts.accepted[0].friends == ["eve", "di"]
}

test "a link may become required once another is cleared" {
  rows = [Person { name: "bo", friends: ["nobody", "eve"] }]
  parts = quarantine.split(rows, existing(), person => {
    var record = describe(person)
    if person.friends.size == 1 { record.references[0].is_required = true }
    record
  }, unfriend)

  expect parts.accepted == [Person { name: "bo", friends: ["eve"] }]
}

test "a clear that leaves the link is refused" {
  expect quarantine.split(people(), existing(), describe, (edit _, _) => {}) fails BadClear {
    index: 1,
    fault: :left_dangling("friend"),
  }
}

test "a clear that changes the key is refused" {
  expect quarantine.split(people(), existing(), describe, (edit person, link) => {
    unfriend(edit person, link)
    person.name = "di"
  }) fails BadClear { index: 1, fault: :changed_key }
}

test "a clear that makes the row invalid is refused" {
  expect quarantine.split(people(), existing(), describe, (edit person, link) => {
    unfriend(edit person, link)
    person.age = -1
  }) fails BadClear { index: 1, fault: :made_invalid("not born") }
}

test "a clear that also takes out a sound friend is refused" {
  // Bo's friend Di is in the batch, and Eve exists. Eve stays on as the boss.
  left: List<Text> = each([], ["di"], ["eve"], ["di", "di"])
  expect quarantine.split(people(), existing(), describe, (edit person, _) => {
    person.friends = left
  }) fails BadClear { index: 1, fault: :dropped_sound_link("friend") }
}

test "a clear that takes out, redirects or moves a required link is refused" {
  boss: Text? = each(none, "di")
  expect quarantine.split(people(), existing(), describe, (edit person, link) => {
    unfriend(edit person, link)
    person.friends.push("eve")
    person.boss = boss
  }) fails BadClear { index: 1, fault: :dropped_sound_link("boss") }
}

test "a clear that takes out one of two equal links is refused" {
  rows = [Person { name: "bo", friends: ["eve", "nobody", "eve"] }]
  expect quarantine.split(rows, existing(), describe, (edit person, link) => {
    unfriend(edit person, link)
    person.friends.dedup()
  }) fails BadClear { index: 0, fault: :dropped_sound_link("friend") }
}

test "a refusal says which row and why" {
  (fault, words) = each(
    (ClearFault.changed_key, "has another key"),
    (:made_invalid("not born"), "is invalid: not born"),
    (:left_dangling("friend"), "still has a dangling friend"),
    (:dropped_sound_link("boss"), "has also lost a sound boss"),
    (:changed_part_of("team"), "has changed what it's part of, in its team"),
    (:dropped_moved_link("boss"), "has lost a required boss"),
    (:moved_to_wrong_key("boss"), "has moved its boss to the wrong key"),
  )

  expect "{BadClear { index: 1, fault }}"
    == "after its links were cleared, the row at index 1 {words}"
}

type Name = ann | bo | cy | di | eve

type Drawn = List<(Name, Name?, List<Name>, Bool)>

// The size of a row's age is its index, which tells the rows apart.
fn rows_of(drawn: Drawn) -> List<Person> {
  var rows = List<Person>()
  for index, (name, boss, friends, is_valid) in drawn {
    rows.push(Person {
      name: name.name,
      boss: boss.map(found => "{found.name}"),
      friends: friends.map(friend => "{friend.name}"),
      age: if is_valid { index } else { -index },
    })
  }

  rows
}

test "each row comes back once, and the accepted ones pass again untouched" (drawn: Drawn) {
  rows = rows_of(drawn)
  parts = quarantine.split(rows, existing(), describe, unfriend)
  indexes = parts.accepted.map(row => row.age) + parts.held.map(held => held.row.age.abs())
  expect indexes.sorted() == List.filled_by(rows.size, index => index)

  again = quarantine.split(parts.accepted, existing(), describe, unfriend)
  expect again.accepted == parts.accepted
}

test "an accepted row changes only by a call of clear for each broken link" (
  drawn: Drawn,
  duplicates: Duplicates,
) {
  rows = rows_of(drawn)
  var calls = List<(Int, Text)>()
  parts = quarantine.split(rows, existing(), describe, (edit person, link) => {
    calls.push((person.age, link.target))
    unfriend(edit person, link)
  }, duplicates)

  var known = existing()
  if duplicates is :hold_all { known = known.difference(Set.of(rows.map(row => row.name))) }
  known.extend(parts.accepted.map(person => person.name))

  var expected_rows = List<Person>(), expected_calls = List<(Int, Text)>()
  for index, row in rows {
    if parts.report.verdicts[index] is :held(_) { continue }
    expected_rows.push(Person { ..row, friends: row.friends.filter(friend => known.has(friend)) })
    for friend in row.friends {
      if not known.has(friend) { expected_calls.push((index, friend)) }
    }
  }

  expect parts.accepted == expected_rows
  expect calls == expected_calls
}
