// Draws the batches on which `check` is compared with its model.
import quarantine { Duplicates, Record, Reference }
import random
import ./model { Batch }

// A record with a key of 0 or 1 or none, which may be invalid, and has at most one reference.
pub fn tiny_records() -> List<Record<Int>> {
  var links: List<List<Reference<Int>>> = [[]], records = List<Record<Int>>()
  for target in 0..2 {
    links.push([quarantine.required("link", target)])
    links.push([quarantine.required("link", target, stand_in: 0)])
    links.push([quarantine.optional("link", target)])
    links.push([quarantine.part_of("link", target)])
  }

  for key in [none, some(0), some(1)] {
    records.push(Record { key, problem: "bad" })
    for references in links { records.push(Record { key, references }) }
  }

  records
}

// There are about as many keys as records, so that loops, duplicates and gaps are all common.
pub fn random_batch(edit rng: random.Rng, duplicates: Duplicates) -> Batch {
  size = 1 + rng.below(8)
  keys = 1 + rng.below(size + 1)
  var records = List<Record<Int>>()
  for index in 0..size {
    var record = Record<Int> { key: if rng.below(2) == 0 { index % keys } else { rng.below(keys) } }
    if rng.below(10) == 0 { record.key = none }
    if rng.below(6) == 0 { record.problem = "problem {index}" }
    for position in 0..rng.below(4) {
      link = Reference {
        field: "f{position}",
        target: rng.below(keys),
        is_required: rng.below(4) > 0,
      }

      record.references.push(link)
    }

    records.push(record)
  }

  Batch { records, existing: Set.of([rng.below(3 * keys)]), duplicates }
}

// Turns about half of the required references into parts, and adds keys that only exist.
pub fn with_parts(edit rng: random.Rng, take batch: Batch) -> Batch {
  batch.existing.extend([-1, -2])
  for edit record in batch.records {
    for edit link in record.references {
      if not link.is_required or rng.below(2) == 0 { continue }
      target = if rng.below(4) == 0 { -1 - rng.below(2) } else { link.target }
      link = quarantine.part_of(link.field, target)
    }
  }

  batch
}

// Gives about half of the plain required references a stand-in. Half of those exist, and the rest
// may also be missing, disputed, only in the batch or the target itself.
pub fn with_stand_ins(edit rng: random.Rng, take batch: Batch) -> Batch {
  existing = batch.existing.keys()
  size = batch.records.size
  for edit record in batch.records {
    for edit link in record.references {
      if not link.is_required or link.is_part or rng.below(2) == 0 { continue }
      link.stand_in = if rng.below(2) == 0 { rng.choice(existing) } else { rng.below(size) }
    }
  }

  batch
}

// Few records are at fault and most require several others, so that rejection has far to go and
// reaches a record by several ways. The first `keys` records have a key each, and the rest reuse
// them.
pub fn tangled_batch(edit rng: random.Rng, size: Int, keys: Int, duplicates: Duplicates) -> Batch {
  var records = List<Record<Int>>()
  for index in 0..size {
    var record = Record<Int> { key: if index < keys { index } else { rng.below(keys) } }
    if rng.below(10) == 0 { record.problem = "problem {index}" }
    for position in 0..=rng.below(3) {
      record.references.push(quarantine.required("f{position}", rng.below(keys + 1)))
    }

    records.push(record)
  }

  rng.shuffle(edit records)
  Batch { records, existing: Set.of([rng.below(3 * keys)]), duplicates }
}

// Each record requires one or two of the next few keys, so rejection has far to go from the last
// ones, whose keys dangle. Some keys are shared, and a few records are invalid.
pub fn deep_records(edit rng: random.Rng, size: Int) -> List<Record<Int>> {
  var records = List<Record<Int>>()
  for key in 0..size {
    for _ in 0..if rng.below(40) == 0 { 2 } else { 1 } {
      var record = Record<Int> { key, problem: if rng.below(100) == 0 { "bad" } else { none } }
      for position in 0..=rng.below(2) {
        record.references.push(quarantine.required("f{position}", key + 1 + rng.below(2)))
      }

      records.push(record)
    }
  }

  rng.shuffle(edit records)
  records
}
