// Compares the package with the spec's own words, by trying every subset of a small batch, and with
// the rules in NOTES.md on which cause a record is given.
import quarantine { Cause, Cleared, Duplicates, Record, Reference, Report, Step }
import random

type Batch { records: List<Record<Int>>, existing: Set<Int>, duplicates: Duplicates }

fn Batch.with_key(self, key: Int) -> List<Int> {
  List.filled_by(@records.size, index => index).filter(index => @records[index].key == key)
}

fn Batch.is_disputed(self, key: Int) -> Bool {
  @duplicates is :hold_all and @existing.has(key) and not @with_key(key).is_empty()
}

fn Batch.resolves(self, chosen: [Int], key: Int) -> Bool {
  if @is_disputed(key) { return false }
  @existing.has(key) or chosen.any(index => @records[index].key == key)
}

// Whether a link is required, and has no stand-in that resolves without the batch's help.
fn Batch.binds(self, link: Reference<Int>) -> Bool {
  stand_in = link.stand_in else return link.is_required
  not @resolves([], stand_in)
}

fn Batch.parts_of(self, key: Int) -> List<Int> {
  List
    .filled_by(@records.size, index => index)
    .filter(index => @records[index].references.any(link => link.is_part and link.target == key))
}

// Each key that a part names has a document: its parts, and the records with that key.
fn Batch.documents(self) -> List<List<Int>> {
  links = @records.flat_map(record => record.references.filter(link => link.is_part))
  links.map(link => @parts_of(link.target) + @with_key(link.target))
}

// Whether the records with this key are all held back if there are several.
fn Batch.holds_all(self, key: Int) -> Bool {
  @duplicates is :hold_all
    or @documents().any(document => document.any(index => @records[index].key == key))
}

// Whether the chosen records could be imported, once their broken links were cleared or moved.
fn Batch.is_consistent(self, chosen: [Int]) -> Bool {
  for index in chosen {
    record = @records[index]
    if record.problem is not none { return false }
    if record.references.any(link => @binds(link) and not @resolves(chosen, link.target)) {
      return false
    }

    key = record.key else continue
    rivals = @with_key(key).filter(other => other != index)
    if @existing.has(key) or rivals.any(other => chosen.has(other)) { return false }
    if not rivals.is_empty() and @holds_all(key) { return false }
  }

  @documents().all(
    document => document.count(index => chosen.has(index)) == 0
      or document.all(index => chosen.has(index))
  )
}

// The largest consistent import. Of several, it's the one with the earliest records.
fn Batch.best_import(self) -> List<Int> {
  var subsets: List<List<Int>> = [[]]
  for index in 0..@records.size { subsets += subsets.map(subset => subset + [index]) }
  consistent = subsets.filter(subset => @is_consistent(subset))
  consistent.min_by(subset => (-subset.size, subset.sum()))
    else panic("importing nothing is consistent")
}

fn Batch.links_to_clear(self, accepted: [Int], index: Int) -> List<Cleared<Int>> {
  broken = @records[index].references.filter(link => not @resolves(accepted, link.target))
  broken.map(reference => Cleared { reference, held: @with_key(reference.target).first() })
}

fn Batch.is_true(self, accepted: [Int], step: Step<Int>) -> Bool {
  record = @records[step.index]
  match step.cause {
    :invalid(problem) => record.problem == problem
    :exists(key) => record.key == key and @existing.has(key)
    :duplicate(key, other) => record.key == key
      and other != step.index
      and @records[other].key == key
      and (@holds_all(key) or accepted.has(other))
    :dangling(link) => @is_unmet(accepted, record, link) and @with_key(link.target).is_empty()
    :depends(link, other) =>
      @is_unmet(accepted, record, link) and @with_key(link.target).first() == other
    :includes(key, other) => record.key == key and @parts_of(key).has(other)
    :goes_with(key, other) =>
      @with_key(key).is_empty() and @parts_of(key).has(step.index) and @parts_of(key).has(other)
  }
}

fn Batch.is_unmet(self, accepted: [Int], record: Record<Int>, link: Reference<Int>) -> Bool {
  lacks_whole = link.is_part and @with_key(link.target).any(index => not accepted.has(index))
  record.references.has(link)
    and @binds(link)
    and (lacks_whole or not @resolves(accepted, link.target))
}

// The first fault that a record has whatever becomes of the others.
fn Batch.own_fault(self, index: Int) -> Cause<Int>? {
  record = @records[index]
  if record.key is some(key) and @is_disputed(key) { return :exists(key) }
  if record.problem is some(problem) { return :invalid(problem) }
  if record.key is some(key) and @existing.has(key) { return :exists(key) }
  for link in record.references {
    if @binds(link) and not @existing.has(link.target) and @with_key(link.target).is_empty() {
      return :dangling(link)
    }
  }

  key = try record.key
  if not @holds_all(key) { return none }
  :duplicate(key, try @with_key(key).first_where(other => other != index))
}

// What rejection spreads from: a key whose records are all held back, or a part that's held back.
type Loss = key(Int) | part(Int)

// Adds the losses that aren't listed yet, in the order of their first records.
fn Batch.note_losses(self, causes: [Cause<Int>?], edit losses: List<Loss>) {
  for index, record in @records {
    if causes[index] is none { continue }
    if record.key is some(key) and @with_key(key).all(each => causes[each] is not none) {
      losses.push_unique(:key(key))
    }

    if record.references.any(link => link.is_part) { losses.push_unique(:part(index)) }
  }
}

// The records that can't stand a loss, each with its cause, in the order that they're reached.
fn Batch.reached_by(self, loss: Loss) -> List<Step<Int>> {
  var steps = List<Step<Int>>()
  match loss {
    :key(key) => for index, record in @records {
      for link in record.references {
        if link.target == key and (link.is_part or (@binds(link) and not @resolves([], key))) {
          steps.push(Step { index, cause: :depends(link, @with_key(key)[0]) })
        }
      }
    }
    :part(fallen) => for link in @records[fallen].references.filter(link => link.is_part) {
      key = link.target
      steps += if @with_key(key).is_empty() {
        @parts_of(key).map(index => Step { index, cause: :goes_with(key, fallen) })
      } else {
        @with_key(key).map(index => Step { index, cause: :includes(key, fallen) })
      }
    }
  }

  steps
}

// The one cause that each record should be given, or none if it's accepted.
fn Batch.causes(self) -> List<Cause<Int>?> {
  var causes = List.filled_by(@records.size, index => @own_fault(index))
  var losses = List<Loss>(), done = 0
  @note_losses(causes, edit losses)
  while done < losses.size {
    for step in @reached_by(losses[done]) {
      if causes[step.index] is not none { continue }
      causes[step.index] = step.cause
      @note_losses(causes, edit losses)
    }

    done += 1
  }

  for index, record in @records {
    key = record.key else continue
    keeper = @with_key(key).first_where(other => causes[other] is none) else continue
    if causes[index] is none and keeper != index { causes[index] = :duplicate(key, keeper) }
  }

  causes
}

fn expect_chosen_causes(batch: Batch, report: Report<Int>) {
  given = report.verdicts.map(verdict => if verdict is :held(cause) { some(cause) } else { none })
  expect given == batch.causes()
}

fn expect_true_chain(batch: Batch, accepted: [Int], report: Report<Int>, index: Int) {
  var next: Int? = index
  for step in report.chain(index) {
    expect next == step.index and report.verdicts[step.index] == :held(step.cause)
    expect batch.is_true(accepted, step)
    next = match step.cause {
      :depends(_, other) | :includes(_, other) | :goes_with(_, other) => other
      :invalid(_) | :exists(_) | :duplicate(_, _) | :dangling(_) => none
    }
  }

  expect next is none
}

fn expect_as_specified(batch: Batch) {
  report = quarantine.check(batch.records, batch.existing, batch.duplicates)
  accepted = batch.best_import()
  expect report.verdicts.size == batch.records.size
  expect_chosen_causes(batch, report)
  for index, verdict in report.verdicts {
    if accepted.has(index) {
      expect verdict == :accepted(batch.links_to_clear(accepted, index))
    } else {
      expect_true_chain(batch, accepted, report, index)
    }
  }
}

// A record with a key of 0 or 1 or none, which may be invalid, and has at most one reference.
fn tiny_records() -> List<Record<Int>> {
  var links: List<List<Reference<Int>>> = [[]], records = List<Record<Int>>()
  for target in 0..2 {
    links.push([quarantine.required("link", target)])
    links.push([quarantine.required("link", target, stand_in: 0)])
    links.push([quarantine.optional("link", target)])
    links.push([quarantine.part_of("link", target)])
  }

  for key in [none, some(0), some(1)] {
    records.push(Record { key, problem: "bad" })
    for references in links { records.push(Record { key, references }) }
  }

  records
}

test "every batch of three tiny records comes out as specified" {
  set_time_limit(120s)
  duplicates = each(Duplicates.all)
  existing = if each(false, true) { Set.of([0]) } else { Set<Int>() }
  choices = tiny_records()
  for first in choices {
    for second in choices {
      for third in choices {
        expect_as_specified(Batch { records: [first, second, third], existing, duplicates })
      }
    }
  }
}

// There are about as many keys as records, so that loops, duplicates and gaps are all common.
fn random_batch(edit rng: random.Rng, duplicates: Duplicates) -> Batch {
  size = 1 + rng.below(8)
  keys = 1 + rng.below(size + 1)
  var records = List<Record<Int>>()
  for index in 0..size {
    var record = Record<Int> { key: if rng.below(2) == 0 { index % keys } else { rng.below(keys) } }
    if rng.below(10) == 0 { record.key = none }
    if rng.below(6) == 0 { record.problem = "problem {index}" }
    for position in 0..rng.below(4) {
      link = Reference {
        field: "f{position}",
        target: rng.below(keys),
        is_required: rng.below(4) > 0,
      }

      record.references.push(link)
    }

    records.push(record)
  }

  Batch { records, existing: Set.of([rng.below(3 * keys)]), duplicates }
}

test "random batches come out as specified" (seed: u32, duplicates: Duplicates) {
  var rng = random.new(seed)
  for _ in 0..10 { expect_as_specified(random_batch(edit rng, duplicates)) }
}

// Turns about half of the required references into parts, and adds keys that only exist.
fn with_parts(edit rng: random.Rng, take batch: Batch) -> Batch {
  batch.existing.extend([-1, -2])
  for edit record in batch.records {
    for edit link in record.references {
      if not link.is_required or rng.below(2) == 0 { continue }
      target = if rng.below(4) == 0 { -1 - rng.below(2) } else { link.target }
      link = quarantine.part_of(link.field, target)
    }
  }

  batch
}

test "random batches with parts come out as specified" (seed: u32, duplicates: Duplicates) {
  var rng = random.new(seed)
  for _ in 0..10 {
    batch = random_batch(edit rng, duplicates)
    expect_as_specified(with_parts(edit rng, batch))
  }
}

// Gives about half of the plain required references a stand-in. Half of those exist, and the rest
// may also be missing, disputed, only in the batch or the target itself.
fn with_stand_ins(edit rng: random.Rng, take batch: Batch) -> Batch {
  existing = batch.existing.keys()
  size = batch.records.size
  for edit record in batch.records {
    for edit link in record.references {
      if not link.is_required or link.is_part or rng.below(2) == 0 { continue }
      link.stand_in = if rng.below(2) == 0 { rng.choice(existing) } else { rng.below(size) }
    }
  }

  batch
}

test "random batches with stand-ins come out as specified" (seed: u32, duplicates: Duplicates) {
  var rng = random.new(seed)
  for round in 0..10 {
    var batch = random_batch(edit rng, duplicates)
    if round % 2 == 0 { batch = with_parts(edit rng, batch) }
    expect_as_specified(with_stand_ins(edit rng, batch))
  }
}

// Few records are at fault and most require several others, so that rejection has far to go and
// reaches a record by several ways. The first `keys` records have a key each, and the rest reuse
// them.
fn tangled_batch(edit rng: random.Rng, size: Int, keys: Int, duplicates: Duplicates) -> Batch {
  var records = List<Record<Int>>()
  for index in 0..size {
    var record = Record<Int> { key: if index < keys { index } else { rng.below(keys) } }
    if rng.below(10) == 0 { record.problem = "problem {index}" }
    for position in 0..=rng.below(3) {
      record.references.push(quarantine.required("f{position}", rng.below(keys + 1)))
    }

    records.push(record)
  }

  rng.shuffle(edit records)
  Batch { records, existing: Set.of([rng.below(3 * keys)]), duplicates }
}

test "a tangled batch gives each record the cause that the rules choose" (
  seed: u32,
  duplicates: Duplicates,
) {
  var rng = random.new(seed)
  for keys in [12, 18, 24] {
    batch = tangled_batch(edit rng, 24, keys, duplicates)
    expect_chosen_causes(batch, quarantine.check(batch.records, batch.existing, duplicates))
  }
}

// Of a document's parts that have faults of their own, only the first may be named.
fn expect_first_faulty_parts(batch: Batch, report: Report<Int>) {
  for verdict in report.verdicts {
    if verdict is :held(:includes(key, other) | :goes_with(key, other))
        and batch.own_fault(other) is not none {
      expect batch.parts_of(key).first_where(index => batch.own_fault(index) is not none) == other
    }
  }
}

test "so does a tangle of documents" (seed: u32, duplicates: Duplicates) {
  var rng = random.new(seed)
  for keys in [20, 22, 24] {
    plain = tangled_batch(edit rng, 24, keys, duplicates)
    batch = with_parts(edit rng, plain)
    report = quarantine.check(batch.records, batch.existing, duplicates)
    expect_chosen_causes(batch, report)
    expect_first_faulty_parts(batch, report)
  }
}

test "so does a tangle with stand-ins" (seed: u32, duplicates: Duplicates, has_parts: Bool) {
  var rng = random.new(seed)
  var batch = tangled_batch(edit rng, 24, 22, duplicates)
  if has_parts { batch = with_parts(edit rng, batch) }
  batch = with_stand_ins(edit rng, batch)
  expect_chosen_causes(batch, quarantine.check(batch.records, batch.existing, duplicates))
}

test "where no key is shared, no chain goes a longer way round than it has to" (seed: u32) {
  var rng = random.new(seed)
  batch = tangled_batch(edit rng, 24, 24, :keep_first)
  report = quarantine.check(batch.records, batch.existing)
  for index, record in batch.records {
    for link in record.references {
      other = batch.with_key(link.target).first() else continue
      if report.verdicts[other] is :held(_) and not batch.existing.has(link.target) {
        expect 1 <= report.chain(index).size <= 1 + report.chain(other).size
      }
    }
  }
}

// Each record requires one or two of the next few keys, so rejection has far to go from the last
// ones, whose keys dangle. Some keys are shared, and a few records are invalid.
fn deep_records(edit rng: random.Rng, size: Int) -> List<Record<Int>> {
  var records = List<Record<Int>>()
  for key in 0..size {
    for _ in 0..if rng.below(40) == 0 { 2 } else { 1 } {
      var record = Record<Int> { key, problem: if rng.below(100) == 0 { "bad" } else { none } }
      for position in 0..=rng.below(2) {
        record.references.push(quarantine.required("f{position}", key + 1 + rng.below(2)))
      }

      records.push(record)
    }
  }

  rng.shuffle(edit records)
  records
}

fn row(index: Size) -> Text { "row {index}" }

test "however long its chain is, a record's explanation is short and ends at the root" (
  seed: u32,
  duplicates: Duplicates,
) {
  var rng = random.new(seed)
  records = deep_records(edit rng, 80)
  report = quarantine.check(records, Set(), duplicates)
  for index in 0..records.size {
    root = report.chain(index).last() else continue
    sentence = report.explain(index, row)
    expect sentence.size <= 600
    expect sentence.contains(row(root.index))
    expect sentence.ends_with(report.explain(root.index, row).trim_prefix(row(root.index)))
  }
}
