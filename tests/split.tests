// What `split` gives back. tests/clearing.tests has what it refuses.
import quarantine { Duplicates, Held }
import ./people { Person, describe, existing, people, unfriend }

test "accepted rows lose their broken links, and held rows come back as they were" {
  parts = quarantine.split(people(), existing(), describe, unfriend)
  expect parts.accepted == [Person { name: "bo", boss: "eve", friends: ["di", "eve"] }, people()[3]]
  expect parts.held == [Held { index: 0, row: people()[0] }, Held { index: 2, row: people()[2] }]
  expect parts.report.chain(2).map(step => step.index) == [2, 0]
}

test "the choice about duplicates is passed on" {
  twins = [Person { name: "bo" }, Person { name: "bo", age: 31 }]
  expect quarantine.split(twins, existing(), describe, unfriend).accepted == [twins[0]]
  expect quarantine.split(twins, existing(), describe, unfriend, :hold_all).accepted.is_empty()
}

type Name = ann | bo | cy | di | eve

type Drawn = List<(Name, Name?, List<Name>, Bool)>

// The size of a row's age is its index, which tells the rows apart.
fn rows_of(drawn: Drawn) -> List<Person> {
  var rows = List<Person>()
  for index, (name, boss, friends, is_valid) in drawn {
    rows.push(Person {
      name: name.name,
      boss: boss.map(found => "{found.name}"),
      friends: friends.map(friend => "{friend.name}"),
      age: if is_valid { index } else { -index },
    })
  }

  rows
}

test "each row comes back once, and the accepted ones pass again untouched" (drawn: Drawn) {
  rows = rows_of(drawn)
  parts = quarantine.split(rows, existing(), describe, unfriend)
  indexes = parts.accepted.map(row => row.age) + parts.held.map(held => held.row.age.abs())
  expect indexes.sorted() == List.filled_by(rows.size, index => index)

  again = quarantine.split(parts.accepted, existing(), describe, unfriend)
  expect again.accepted == parts.accepted
}

test "an accepted row changes only by a call of clear for each broken link" (
  drawn: Drawn,
  duplicates: Duplicates,
) {
  rows = rows_of(drawn)
  var calls = List<(Int, Text)>()
  parts = quarantine.split(rows, existing(), describe, (edit person, link) => {
    calls.push((person.age, link.target))
    unfriend(edit person, link)
  }, duplicates)

  var known = existing()
  if duplicates is :hold_all { known = known.difference(Set.of(rows.map(row => row.name))) }
  known.extend(parts.accepted.map(person => person.name))

  var expected_rows = List<Person>(), expected_calls = List<(Int, Text)>()
  for index, row in rows {
    if parts.report.verdicts[index] is :held(_) { continue }
    expected_rows.push(Person { ..row, friends: row.friends.filter(friend => known.has(friend)) })
    for friend in row.friends {
      if not known.has(friend) { expected_calls.push((index, friend)) }
    }
  }

  expect parts.accepted == expected_rows
  expect calls == expected_calls
}
