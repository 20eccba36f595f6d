fn record(key: Int) -> Record<Int> { Record { key } }

fn invalid(key: Int) -> Record<Int> { Record { key, problem: "bad" } }

fn verdicts(records: [Record<Int>], existing: [Int] = []) -> List<Verdict<Int>> {
  check(records, Set.of(existing)).verdicts
}

test "an empty batch has no verdicts" { expect verdicts([], [1]).is_empty() }

test "an invalid record is held back with its problem" {
  expect verdicts([record(1), invalid(2)]) == [:accepted, :held(:invalid("bad"))]
}

test "a record can't take an existing key" {
  expect verdicts([record(1), record(2)], [1]) == [:held(:exists(1)), :accepted]
}

test "the first sound record with a key keeps it" {
  expect verdicts([invalid(1), record(1), record(1)])
    == [:held(:invalid("bad")), :accepted, :held(:duplicate(1, 1))]
}

test "records without keys aren't duplicates of each other" {
  expect verdicts([Record { key: none }, Record { key: none }]) == [:accepted, :accepted]
}

type ShopKey = customer(Int) | order(Int)

test "two kinds of record may use the same number" {
  records: List<Record<ShopKey>> = [Record { key: :customer(7) }, Record { key: :order(7) }]
  expect check(records, Set()).verdicts == [:accepted, :accepted]
}
