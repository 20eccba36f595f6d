// A document is the batch's parts of a key, and any of its records that have that key.
import quarantine { Duplicates, Record, Reference, Report, part_of, required }

fn line(index: Size) -> Text { "line {index + 1}" }

fn keyed(key: Text, references: [Reference<Text>] = []) -> Record<Text> {
  Record { key, references }
}

fn in_order(key: Text) -> Reference<Text> { part_of("order", key) }

fn item(order: Text, problem: Text? = none) -> Record<Text> {
  Record { key: none, references: [in_order(order)], problem }
}

fn checked(records: [Record<Text>], existing: [Text], duplicates: Duplicates) -> Report<Text> {
  quarantine.check(records, Set.of(existing), duplicates)
}

// The numbers of the lines that are accepted.
fn accepted(report: Report<Text>) -> List<Int> {
  lines = List.filled_by(report.verdicts.size, index => index + 1)
  lines.filter(number => report.verdicts[number - 1] is :accepted(_))
}

test "a part is required, so it can dangle and is never cleared" {
  report = checked([keyed("o1"), item("o1"), item("o2"), item("o3")], ["o2"], each(Duplicates.all))
  expect report.verdicts
    == [:accepted([]), :accepted([]), :accepted([]), :held(:dangling(in_order("o3")))]
}

test "an order that's sent again doesn't add its lines a second time" {
  duplicates = each(Duplicates.all)
  records = [keyed("o1"), item("o1"), keyed("i1", [required("order", "o1")])]
  report = checked(records, ["o1"], duplicates)
  lines: List<Int> = if duplicates is :keep_first { [3] } else { [] }
  expect accepted(report) == lines
  expect report.explain(1, line)
    == `line 2 requires line 1 as its order, which has the key "o1", which already exists`
}

test "a part of a key that's sent again names its part link, and not a sound one beside it" {
  both = Record<Text> { key: none, references: [required("copy", "o1"), in_order("o1")] }
  expect checked([keyed("o1"), both], ["o1"], :keep_first).verdicts[1]
    == :held(:depends(in_order("o1"), 0))
}

test "two orders with one key are both held back, with their lines" {
  report = checked([keyed("o1"), keyed("o1"), item("o1")], [], each(Duplicates.all))
  expect report.verdicts
    == [:held(:duplicate("o1", 1)), :held(:duplicate("o1", 0)), :held(:depends(in_order("o1"), 0))]
}

test "one part among the records with a key holds them all back, even if it's invalid" {
  records = [keyed("l1"), keyed("l1"), Record { ..item("o1", "no price"), key: "l1" }]
  expect checked(records, ["o1"], each(Duplicates.all)).verdicts
    == [:held(:duplicate("l1", 1)), :held(:duplicate("l1", 0)), :held(:invalid("no price"))]
}

test "a shared key that a document only requires is still kept by its first record" {
  records = [keyed("c1"), keyed("c1"), keyed("o1", [required("customer", "c1")]), item("o1")]
  expect accepted(checked(records, [], :keep_first)) == [1, 3, 4]
}
