#!/bin/sh
# `split` describes a row again once it's cleared. A `describe` that remembers the rows it has seen
# would then take that row for its own twin, so such a caller mustn't compile.
set -eu
mkdir -p tmp
trap 'rm -f tmp/stateful_describe.stet' EXIT

# Writes a caller whose `describe` ends with the given statement.
write_caller() {
  cat > tmp/stateful_describe.stet <<END
import quarantine { Record, optional }

data User { id: Int, email: Text, mentor: Int? = none }

fn main() {
  users: List<User> = [User { id: 1, email: "ann@example.com", mentor: 9 }]
  var taken = Set<Text>()
  taken.add("root@example.com")
  parts = quarantine.split(users, Set<Int>(), user => {
    var record = Record { key: user.id }
    if user.mentor is some(id) { record.references.push(optional("mentor", id)) }
    if taken.has(user.email) { record.problem = "the e-mail address is taken" }
    $1
    record
  }, (edit user, _) => { user.mentor = none })

  Console.print("{parts.accepted.size} accepted")
}
END
}

write_caller '// It only reads what was worked out beforehand.'
[ "$(stet run tmp/stateful_describe.stet)" = "1 accepted" ]

write_caller 'taken.add(user.email)'
if ! stet check tmp/stateful_describe.stet 2>&1 | grep -q capture-edited; then
  echo "a describe that remembers rows isn't refused for that. Running it gives:"
  stet run tmp/stateful_describe.stet
  exit 1
fi
