// Compares the package with the spec's own words, by trying every subset of a small batch, and with
// the rules in NOTES.md on which cause a record is given.
import quarantine { Cause, Cleared, Duplicates, Record, Reference, Report, Step }
import random

type Batch { records: List<Record<Int>>, existing: Set<Int>, duplicates: Duplicates }

fn Batch.with_key(self, key: Int) -> List<Int> {
  List.filled_by(@records.size, index => index).filter(index => @records[index].key == key)
}

fn Batch.is_disputed(self, key: Int) -> Bool {
  @duplicates is :hold_all and @existing.has(key) and not @with_key(key).is_empty()
}

fn Batch.resolves(self, chosen: [Int], key: Int) -> Bool {
  if @is_disputed(key) { return false }
  @existing.has(key) or chosen.any(index => @records[index].key == key)
}

// Whether the chosen records could be imported, once their optional links were cleared.
fn Batch.is_consistent(self, chosen: [Int]) -> Bool {
  for index in chosen {
    record = @records[index]
    if record.problem is not none { return false }
    if record.references.any(link => link.is_required and not @resolves(chosen, link.target)) {
      return false
    }

    key = record.key else continue
    rivals = @with_key(key).filter(other => other != index)
    if @existing.has(key) or rivals.any(other => chosen.has(other)) { return false }
    if @duplicates is :hold_all and not rivals.is_empty() { return false }
  }

  true
}

// The largest consistent import. Of several, it's the one with the earliest records.
fn Batch.best_import(self) -> List<Int> {
  var subsets: List<List<Int>> = [[]]
  for index in 0..@records.size { subsets += subsets.map(subset => subset + [index]) }
  consistent = subsets.filter(subset => @is_consistent(subset))
  consistent.min_by(subset => (-subset.size, subset.sum()))
    else panic("importing nothing is consistent")
}

fn Batch.links_to_clear(self, accepted: [Int], index: Int) -> List<Cleared<Int>> {
  broken = @records[index].references.filter(link => not @resolves(accepted, link.target))
  broken.map(reference => Cleared { reference, held: @with_key(reference.target).first() })
}

fn Batch.is_true(self, accepted: [Int], step: Step<Int>) -> Bool {
  record = @records[step.index]
  match step.cause {
    :invalid(problem) => record.problem == problem
    :exists(key) => record.key == key and @existing.has(key)
    :duplicate(key, other) => record.key == key
      and other != step.index
      and @records[other].key == key
      and (@duplicates is :hold_all or accepted.has(other))
    :dangling(link) => @is_unmet(accepted, record, link) and @with_key(link.target).is_empty()
    :depends(link, other) =>
      @is_unmet(accepted, record, link) and @with_key(link.target).first() == other
    :includes(_, _) | :goes_with(_, _) => false  // These batches have no parts.
  }
}

fn Batch.is_unmet(self, accepted: [Int], record: Record<Int>, link: Reference<Int>) -> Bool {
  record.references.has(link) and link.is_required and not @resolves(accepted, link.target)
}

// The first fault that a record has whatever becomes of the others.
fn Batch.own_fault(self, index: Int) -> Cause<Int>? {
  record = @records[index]
  if record.problem is some(problem) { return :invalid(problem) }
  if record.key is some(key) and @existing.has(key) { return :exists(key) }
  for link in record.references {
    if link.is_required and not @existing.has(link.target) and @with_key(link.target).is_empty() {
      return :dangling(link)
    }
  }

  if @duplicates is :keep_first { return none }
  key = try record.key
  :duplicate(key, try @with_key(key).first_where(other => other != index))
}

// Adds the new or disputed keys whose records are all held back, in their first records' order.
fn Batch.note_lost_keys(self, causes: [Cause<Int>?], edit lost: List<Int>) {
  for record in @records {
    if record.key is some(key) and (not @existing.has(key) or @is_disputed(key)) {
      if @with_key(key).all(index => causes[index] is not none) { lost.push_unique(key) }
    }
  }
}

// The one cause that each record should be given, or none if it's accepted.
fn Batch.causes(self) -> List<Cause<Int>?> {
  var causes = List.filled_by(@records.size, index => @own_fault(index))
  var lost = List<Int>(), done = 0
  @note_lost_keys(causes, edit lost)
  while done < lost.size {
    key = lost[done]
    for index, record in @records {
      if causes[index] is not none { continue }
      link =
        record.references.first_where(link => link.is_required and link.target == key) else continue
      causes[index] = :depends(link, @with_key(key)[0])
      @note_lost_keys(causes, edit lost)
    }

    done += 1
  }

  for index, record in @records {
    key = record.key else continue
    keeper = @with_key(key).first_where(other => causes[other] is none) else continue
    if causes[index] is none and keeper != index { causes[index] = :duplicate(key, keeper) }
  }

  causes
}

fn expect_chosen_causes(batch: Batch, report: Report<Int>) {
  given = report.verdicts.map(verdict => if verdict is :held(cause) { some(cause) } else { none })
  expect given == batch.causes()
}

fn expect_true_chain(batch: Batch, accepted: [Int], report: Report<Int>, index: Int) {
  var next: Int? = index
  for step in report.chain(index) {
    expect next == step.index and report.verdicts[step.index] == :held(step.cause)
    expect batch.is_true(accepted, step)
    next = if step.cause is :depends(_, other) { other } else { none }
  }

  expect next is none
}

fn expect_as_specified(batch: Batch) {
  report = quarantine.check(batch.records, batch.existing, batch.duplicates)
  accepted = batch.best_import()
  expect report.verdicts.size == batch.records.size
  expect_chosen_causes(batch, report)
  for index, verdict in report.verdicts {
    if accepted.has(index) {
      expect verdict == :accepted(batch.links_to_clear(accepted, index))
    } else {
      expect_true_chain(batch, accepted, report, index)
    }
  }
}

// A record with a key of 0 or 1 or none, which may be invalid, and has at most one reference.
fn tiny_records() -> List<Record<Int>> {
  var links: List<List<Reference<Int>>> = [[]], records = List<Record<Int>>()
  for target in 0..2 {
    links.push([quarantine.required("link", target)])
    links.push([quarantine.optional("link", target)])
  }

  for key in [none, some(0), some(1)] {
    records.push(Record { key, problem: "bad" })
    for references in links { records.push(Record { key, references }) }
  }

  records
}

test "every batch of three tiny records comes out as specified" {
  set_time_limit(120s)
  duplicates = each(Duplicates.all)
  existing = if each(false, true) { Set.of([0]) } else { Set<Int>() }
  choices = tiny_records()
  for first in choices {
    for second in choices {
      for third in choices {
        expect_as_specified(Batch { records: [first, second, third], existing, duplicates })
      }
    }
  }
}

// There are about as many keys as records, so that loops, duplicates and gaps are all common.
fn random_batch(edit rng: random.Rng, duplicates: Duplicates) -> Batch {
  size = 1 + rng.below(8)
  keys = 1 + rng.below(size + 1)
  var records = List<Record<Int>>()
  for index in 0..size {
    var record = Record<Int> { key: if rng.below(2) == 0 { index % keys } else { rng.below(keys) } }
    if rng.below(10) == 0 { record.key = none }
    if rng.below(6) == 0 { record.problem = "problem {index}" }
    for position in 0..rng.below(4) {
      link = Reference {
        field: "f{position}",
        target: rng.below(keys),
        is_required: rng.below(4) > 0,
      }

      record.references.push(link)
    }

    records.push(record)
  }

  Batch { records, existing: Set.of([rng.below(3 * keys)]), duplicates }
}

test "random batches come out as specified" (seed: u32, duplicates: Duplicates) {
  var rng = random.new(seed)
  for _ in 0..10 { expect_as_specified(random_batch(edit rng, duplicates)) }
}

// Few records are at fault and most require several others, so that rejection has far to go and
// reaches a record by several ways. The first `keys` records have a key each, and the rest reuse
// them.
fn tangled_batch(edit rng: random.Rng, size: Int, keys: Int, duplicates: Duplicates) -> Batch {
  var records = List<Record<Int>>()
  for index in 0..size {
    var record = Record<Int> { key: if index < keys { index } else { rng.below(keys) } }
    if rng.below(10) == 0 { record.problem = "problem {index}" }
    for position in 0..=rng.below(3) {
      record.references.push(quarantine.required("f{position}", rng.below(keys + 1)))
    }

    records.push(record)
  }

  rng.shuffle(edit records)
  Batch { records, existing: Set.of([rng.below(3 * keys)]), duplicates }
}

test "a tangled batch gives each record the cause that the rules choose" (
  seed: u32,
  duplicates: Duplicates,
) {
  var rng = random.new(seed)
  for keys in [12, 18, 24] {
    batch = tangled_batch(edit rng, 24, keys, duplicates)
    expect_chosen_causes(batch, quarantine.check(batch.records, batch.existing, duplicates))
  }
}

test "where no key is shared, no chain goes a longer way round than it has to" (seed: u32) {
  var rng = random.new(seed)
  batch = tangled_batch(edit rng, 24, 24, :keep_first)
  report = quarantine.check(batch.records, batch.existing)
  for index, record in batch.records {
    for link in record.references {
      other = batch.with_key(link.target).first() else continue
      if report.verdicts[other] is :held(_) and not batch.existing.has(link.target) {
        expect 1 <= report.chain(index).size <= 1 + report.chain(other).size
      }
    }
  }
}

// Each record requires one or two of the next few keys, so rejection has far to go from the last
// ones, whose keys dangle. Some keys are shared, and a few records are invalid.
fn deep_records(edit rng: random.Rng, size: Int) -> List<Record<Int>> {
  var records = List<Record<Int>>()
  for key in 0..size {
    for _ in 0..if rng.below(40) == 0 { 2 } else { 1 } {
      var record = Record<Int> { key, problem: if rng.below(100) == 0 { "bad" } else { none } }
      for position in 0..=rng.below(2) {
        record.references.push(quarantine.required("f{position}", key + 1 + rng.below(2)))
      }

      records.push(record)
    }
  }

  rng.shuffle(edit records)
  records
}

fn row(index: Size) -> Text { "row {index}" }

test "however long its chain is, a record's explanation is short and ends at the root" (
  seed: u32,
  duplicates: Duplicates,
) {
  var rng = random.new(seed)
  records = deep_records(edit rng, 80)
  report = quarantine.check(records, Set(), duplicates)
  for index in 0..records.size {
    root = report.chain(index).last() else continue
    sentence = report.explain(index, row)
    expect sentence.size <= 600
    expect sentence.contains(row(root.index))
    expect sentence.ends_with(report.explain(root.index, row).trim_prefix(row(root.index)))
  }
}
