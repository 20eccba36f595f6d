fn record(key: Int, requires: [Int] = []) -> Record<Int> {
  Record { key, references: requires.map(to) }
}

fn to(target: Int) -> Reference<Int> { required("parent", target) }

fn maybe_to(target: Int) -> Reference<Int> { optional("friend", target) }

fn invalid(key: Int) -> Record<Int> { Record { key, problem: "bad" } }

fn verdicts(records: [Record<Int>], existing: [Int] = []) -> List<Verdict<Int>> {
  check(records, Set.of(existing)).verdicts
}

test "an empty batch has no verdicts" { expect verdicts([], [1]).is_empty() }

test "an invalid record is held back with its problem" {
  expect verdicts([record(1), invalid(2)]) == [:accepted([]), :held(:invalid("bad"))]
}

test "a record can't take an existing key" {
  expect verdicts([record(1), record(2)], [1]) == [:held(:exists(1)), :accepted([])]
}

test "the first sound record with a key keeps it" {
  expect verdicts([invalid(1), record(1), record(1)])
    == [:held(:invalid("bad")), :accepted([]), :held(:duplicate(1, 1))]
}

test "records without keys aren't duplicates of each other" {
  expect verdicts([Record { key: none }, Record { key: none }]) == [:accepted([]), :accepted([])]
}

type ShopKey = customer(Int) | order(Int)

test "two kinds of record may use the same number" {
  records: List<Record<ShopKey>> = [Record { key: :customer(7) }, Record { key: :order(7) }]
  expect check(records, Set()).verdicts == [:accepted([]), :accepted([])]
}

test "a reference may lead to an earlier, a later or an existing record" {
  expect verdicts([record(1, [2, 9]), record(2), record(3, [1])], [9])
    == [:accepted([]), :accepted([]), :accepted([])]
}

test "a dangling reference holds its record back" {
  expect verdicts([record(1, [2, 9]), record(2)]) == [:held(:dangling(to(9))), :accepted([])]
}

test "rejection spreads to the records that require one, and not to those that it requires" {
  expect verdicts([record(1, [2]), record(2, [3, 4]), invalid(3), record(4)])
    == [:held(:depends(to(2), 1)), :held(:depends(to(3), 2)), :held(:invalid("bad")), :accepted([])]
}

test "a sound loop is accepted together" {
  expect verdicts([record(1, [2]), record(2, [1]), record(3, [3])])
    == [:accepted([]), :accepted([]), :accepted([])]
}

test "a loop with one fault is held back together" {
  expect verdicts([record(1, [2]), record(2, [3]), record(3, [1, 9])])
    == [:held(:depends(to(2), 1)), :held(:depends(to(3), 2)), :held(:dangling(to(9)))]
}

test "a reference to an existing key doesn't depend on the batch's copy of it" {
  expect verdicts([record(1), record(2, [1])], [1]) == [:held(:exists(1)), :accepted([])]
}

test "a key passes to its next record when rejection reaches the first" {
  expect verdicts([record(1, [2]), invalid(2), record(1), record(3, [1])])
    == [:held(:depends(to(2), 1)), :held(:invalid("bad")), :accepted([]), :accepted([])]
}

test "a key is lost when rejection reaches the last of its records" {
  expect verdicts([record(1, [2]), invalid(2), invalid(1), record(3, [1])])[3]
    == :held(:depends(to(1), 0))
}

test "an optional link is cleared if its target is missing or held back, and otherwise kept" {
  linked = Record { key: 1, references: [2, 3, 8, 9, 1].map(maybe_to) }
  cleared = [
    Cleared { reference: maybe_to(2), held: 1 },
    Cleared { reference: maybe_to(8), held: none },
  ]

  expect verdicts([linked, invalid(2), record(3)], [9])
    == [:accepted(cleared), :held(:invalid("bad")), :accepted([])]
}

test "an optional link stops rejection from going round a loop" {
  first = Record { key: 1, references: [maybe_to(2)] }
  expect verdicts([first, record(2, [1, 9]), record(3, [1])]) == [
    :accepted([Cleared { reference: maybe_to(2), held: 1 }]),
    :held(:dangling(to(9))),
    :accepted([]),
  ]
}

test "an optional link is kept if any record with its key is accepted" {
  linked = Record { key: 1, references: [maybe_to(2)] }
  expect verdicts([linked, invalid(2), record(2), record(2)])[0] == :accepted([])
}

test "a chain leads from a record to its root cause" {
  report = check([record(1, [2]), record(2, [1, 3]), invalid(3), record(4)], Set())
  expect report.chain(0) == [
    Step { index: 0, cause: :depends(to(2), 1) },
    Step { index: 1, cause: :depends(to(3), 2) },
    Step { index: 2, cause: :invalid("bad") },
  ]

  expect report.chain(3).is_empty()
}

test "a chain takes the short way to a fault" {
  report = check([record(1, [2, 4]), record(2, [3]), record(3, [4]), invalid(4)], Set())
  expect report.chain(0).map(step => step.index) == [0, 3]
}

test "each kind of cause is put into words" {
  records = [
    record(1, [2]),
    record(2, [3]),
    invalid(3),
    record(4, [8]),
    record(9),
    record(5),
    record(5),
  ]
  report = check(records, Set.of([9]))
  expect List.filled_by(records.size, index => report.explain(index, at => "row {at}")) == [
    "row 0 requires row 1 as its parent, which requires row 2 as its parent, which is invalid: bad",
    "row 1 requires row 2 as its parent, which is invalid: bad",
    "row 2 is invalid: bad",
    "row 3 requires 8 as its parent, which doesn't exist",
    "row 4 has the key 9, which already exists",
    "row 5 is accepted",
    "row 6 has the key 5, as row 5 does",
  ]
}

// Each entry requires the one before it, and the first is invalid.
fn ledger(size: Size) -> Report<Int> {
  check(List.filled_by(size, n => if n == 0 { invalid(0) } else { record(n, [n - 1]) }), Set())
}

test "the last entry of a long ledger is explained in a few lines, down to the root" {
  sentence = ledger(2_000).explain(1_999, at => "row {at}")
  expect sentence.size <= 1_000
  expect sentence.starts_with("row 1999 requires row 1998 as its parent, which ")
  expect sentence.contains("requires row 0") and sentence.ends_with(", which is invalid: bad")
}

test "an explanation skips to the root once it has told max_links links" {
  first = "row 3 requires row 2 as its parent, which"
  second = "{first} requires row 1 as its parent, which"
  (max_links, start) = each(
    (0, "row 3 ultimately requires row 0,"),
    (1, "{first} ultimately requires row 0,"),
    (2, "{second} ultimately requires row 0,"),
    (3, "{second} requires row 0 as its parent,"),
    (1 << 56, "{second} requires row 0 as its parent,"),
  )

  report = ledger(4)
  expect report.explain(3, at => "row {at}", max_links) == "{start} which is invalid: bad"
  expect report.explain(0, at => "row {at}", max_links) == "row 0 is invalid: bad"
}

test "by default, a chain of up to ten links is told in full" {
  report = ledger(12)
  expect not report.explain(10, at => "row {at}").contains("ultimately")
  expect report.explain(11, at => "row {at}").contains("ultimately")
}

test "with hold_all, a shared key holds back its records and those that require it" {
  records = [record(1), record(1), record(1), record(2, [1]), record(3)]
  expect check(records, Set(), :hold_all).verdicts == [
    :held(:duplicate(1, 1)),
    :held(:duplicate(1, 0)),
    :held(:duplicate(1, 0)),
    :held(:depends(to(1), 0)),
    :accepted([]),
  ]
}

test "with hold_all, an invalid record still makes its key ambiguous" {
  expect check([invalid(1), record(1)], Set(), :hold_all).verdicts
    == [:held(:invalid("bad")), :held(:duplicate(1, 0))]
}

test "a record with several faults is given the first of disputed, invalid, exists and dangling" {
  (duplicates, first) =
    each((Duplicates.keep_first, Cause<Int>.invalid("bad")), (:hold_all, :exists(1)))
  records = [
    Record { ..record(1, [8]), problem: "bad" },
    record(1, [8]),
    record(2, [7, 8]),
    record(2),
  ]
  expect check(records, Set.of([1]), duplicates).verdicts[..3]
    == [:held(first), :held(:exists(1)), :held(:dangling(to(7)))]
}
