// Compares `check` with the model in model.tests, on the batches that batches.tests draws.
import quarantine { Duplicates, Report }
import random
import ./batches {
  deep_records, random_batch, tangled_batch, tiny_records, with_parts, with_stand_ins,
}
import ./model { Batch }

fn expect_chosen_causes(batch: Batch, report: Report<Int>) {
  given = report.verdicts.map(verdict => if verdict is :held(cause) { some(cause) } else { none })
  expect given == batch.causes()
}

fn expect_true_chain(batch: Batch, accepted: [Int], report: Report<Int>, index: Int) {
  var next: Int? = index
  for step in report.chain(index) {
    expect next == step.index and report.verdicts[step.index] == :held(step.cause)
    expect batch.is_true(accepted, step)
    next = match step.cause {
      :depends(_, other) | :includes(_, other) | :goes_with(_, other) => other
      :invalid(_) | :exists(_) | :duplicate(_, _) | :dangling(_) => none
    }
  }

  expect next is none
}

fn expect_as_specified(batch: Batch) {
  report = quarantine.check(batch.records, batch.existing, batch.duplicates)
  accepted = batch.best_import()
  expect report.verdicts.size == batch.records.size
  expect_chosen_causes(batch, report)
  for index, verdict in report.verdicts {
    if accepted.has(index) {
      expect verdict == :accepted(batch.links_to_clear_or_move(accepted, index))
    } else {
      expect_true_chain(batch, accepted, report, index)
    }
  }
}

test "every batch of three tiny records comes out as specified" {
  set_time_limit(120s)
  duplicates = each(Duplicates.all)
  existing = if each(false, true) { Set.of([0]) } else { Set<Int>() }
  choices = tiny_records()
  for first in choices {
    for second in choices {
      for third in choices {
        expect_as_specified(Batch { records: [first, second, third], existing, duplicates })
      }
    }
  }
}

test "random batches come out as specified" (seed: u32, duplicates: Duplicates) {
  var rng = random.new(seed)
  for _ in 0..10 { expect_as_specified(random_batch(edit rng, duplicates)) }
}

test "random batches with parts come out as specified" (seed: u32, duplicates: Duplicates) {
  var rng = random.new(seed)
  for _ in 0..10 {
    batch = random_batch(edit rng, duplicates)
    expect_as_specified(with_parts(edit rng, batch))
  }
}

test "random batches with stand-ins come out as specified" (seed: u32, duplicates: Duplicates) {
  var rng = random.new(seed)
  for round in 0..10 {
    var batch = random_batch(edit rng, duplicates)
    if round % 2 == 0 { batch = with_parts(edit rng, batch) }
    expect_as_specified(with_stand_ins(edit rng, batch))
  }
}

test "a tangled batch gives each record the cause that the rules choose" (
  seed: u32,
  duplicates: Duplicates,
) {
  var rng = random.new(seed)
  for keys in [12, 18, 24] {
    batch = tangled_batch(edit rng, 24, keys, duplicates)
    expect_chosen_causes(batch, quarantine.check(batch.records, batch.existing, duplicates))
  }
}

// Of a document's parts that have faults of their own, only the first may be named.
fn expect_first_faulty_parts(batch: Batch, report: Report<Int>) {
  for verdict in report.verdicts {
    if verdict is :held(:includes(key, other) | :goes_with(key, other))
        and batch.own_fault(other) is not none {
      expect batch.parts_of(key).first_where(index => batch.own_fault(index) is not none) == other
    }
  }
}

test "a tangle of documents gives each record the cause that the rules choose" (
  seed: u32,
  duplicates: Duplicates,
) {
  var rng = random.new(seed)
  for keys in [20, 22, 24] {
    plain = tangled_batch(edit rng, 24, keys, duplicates)
    batch = with_parts(edit rng, plain)
    report = quarantine.check(batch.records, batch.existing, duplicates)
    expect_chosen_causes(batch, report)
    expect_first_faulty_parts(batch, report)
  }
}

test "a tangle with stand-ins gives each record the cause that the rules choose" (
  seed: u32,
  duplicates: Duplicates,
  has_parts: Bool,
) {
  var rng = random.new(seed)
  var batch = tangled_batch(edit rng, 24, 22, duplicates)
  if has_parts { batch = with_parts(edit rng, batch) }
  batch = with_stand_ins(edit rng, batch)
  expect_chosen_causes(batch, quarantine.check(batch.records, batch.existing, duplicates))
}

test "where no key is shared, no chain goes a longer way round than it has to" (seed: u32) {
  var rng = random.new(seed)
  batch = tangled_batch(edit rng, 24, 24, :keep_first)
  report = quarantine.check(batch.records, batch.existing)
  for index, record in batch.records {
    for link in record.references {
      other = batch.with_key(link.target).first() else continue
      if report.verdicts[other] is :held(_) and not batch.existing.has(link.target) {
        expect 1 <= report.chain(index).size <= 1 + report.chain(other).size
      }
    }
  }
}

fn row(index: Size) -> Text { "row {index}" }

test "however long its chain is, a record's explanation is short and ends at the root" (
  seed: u32,
  duplicates: Duplicates,
) {
  var rng = random.new(seed)
  records = deep_records(edit rng, 80)
  report = quarantine.check(records, Set(), duplicates)
  for index in 0..records.size {
    root = report.chain(index).last() else continue
    sentence = report.explain(index, row)
    expect sentence.size <= 600
    expect sentence.contains(row(root.index))
    expect sentence.ends_with(report.explain(root.index, row).trim_prefix(row(root.index)))
  }
}
