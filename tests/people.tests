// A caller with rows of its own, for the tests of `split`.
import quarantine { Record, Reference }

pub data Person { name: Text, boss: Text? = none, friends: List<Text> = [], age: Int = 30 }

pub fn describe(person: Person) -> Record<Text> {
  var references = person.friends.map(friend => quarantine.optional("friend", friend))
  if person.boss is some(boss) { references.push(quarantine.required("boss", boss)) }
  Record { key: person.name, references, problem: if person.age < 0 { "not born" } else { none } }
}

pub fn unfriend(edit person: Person, link: Reference<Text>) {
  person.friends.retain(friend => friend != link.target)
}

pub fn people() -> List<Person> {
  [
    Person { name: "ann", age: -1, friends: ["nobody"] },
    Person { name: "bo", boss: "eve", friends: ["ann", "di", "nobody", "eve"] },
    Person { name: "cy", boss: "ann" },
    Person { name: "di", boss: "bo" },
  ]
}

pub fn existing() -> Set<Text> { Set.of(["eve"]) }
