part of quarantine

// Checks what the caller's `clear` has made of a row.

// The caller's `clear` left the row at `index` unfit to import.
pub data BadClear { index: Size, fault: ClearFault }

pub type ClearFault =
  | changed_key
  | made_invalid(problem: Text)
  // It left a link that leads nowhere, or put one in.
  | left_dangling(field: Text)
  // It took out a link that leads to an accepted or an existing record.
  | dropped_sound_link(field: Text)
  // It changed which keys the row is part of.
  | changed_part_of(field: Text)
  // It left a moved link's field without a link to that stand-in.
  | dropped_moved_link(field: Text)
  // It left a moved link's field with a target that isn't a sound link's or a moved one's stand-in.
  | moved_to_wrong_key(field: Text)

BadClear is Shown {
  fn text(self) -> Text {
    claim is_one_line(result)

    outcome = match @fault {
      :changed_key => "has another key"
      :made_invalid(problem) => "is invalid: {problem}"
      :left_dangling(field) => "still has a dangling {field}"
      :dropped_sound_link(field) => "has also lost a sound {field}"
      :changed_part_of(field) => "has changed what it's part of, in its {field}"
      :dropped_moved_link(field) => "has lost a required {field}"
      :moved_to_wrong_key(field) => "has moved its {field} to the wrong key"
    }

    on_one_line("after its links were cleared, the row at index {@index} {outcome}")
  }
}

// The keys that a link may lead to, now that the batch has been checked.
type SoundKeys<K: Key + Copy + Owned> {
  accepted: Set<K>,
  // This is borrowed, since it can be far larger than the batch.
  existing: read Set<K>,
  disputed: Set<K>,
}

fn SoundKeys.of(
  records: [Record<K>],
  existing: Set<K>,
  duplicates: Duplicates,
  verdicts: [Verdict<K>],
) -> SoundKeys<K> {
  require verdicts.size == records.size

  SoundKeys {
    accepted: accepted_keys(records, verdicts),
    existing,
    disputed: disputed_keys(records, existing, duplicates),
  }
}

fn SoundKeys.is_sound(self, link: Reference<K>) -> Bool {
  @accepted.has(link.target) or (@existing.has(link.target) and not @disputed.has(link.target))
}

// Whether one of an accepted row's links is to be moved to its stand-in.
fn SoundKeys.is_moved(self, link: Reference<K>) -> Bool {
  link.stand_in is not none and not @is_sound(link)
}

// The key that a link should lead to after clearing, or none if it should be cleared.
fn SoundKeys.destination(self, link: Reference<K>) -> K? {
  if @is_sound(link) { link.target } else { link.stand_in }
}

fn accepted_keys<K: Key + Copy + Owned>(records: [Record<K>], verdicts: [Verdict<K>]) -> Set<K> {
  require verdicts.size == records.size
  claim every key: K {
    result.has(key)
      == any index, record in records { record.key == key and verdicts[index] is :accepted(_) }
  }

  var keys = Set<K>()
  for index, record in records {
    if verdicts[index] is :accepted(_) and record.key is some(key) { keys.add(key) }
  }

  keys
}

fn disputed_keys<K: Key + Copy + Owned>(
  records: [Record<K>],
  existing: Set<K>,
  duplicates: Duplicates,
) -> Set<K> {
  claim every key: K {
    result.has(key)
      == (existing.has(key) and not exists_undisputed(records, existing, duplicates, key))
  }

  var keys = Set<K>()
  if duplicates is :keep_first { return keys }
  for record in records {
    if record.key is some(key) and existing.has(key) { keys.add(key) }
  }

  keys
}

// Finds what makes a row unfit to import, given its record `before` and `after` it was cleared. The
// order of the tests is the faults' ranking in NOTES.md, since a caller is only told the first.
fn clear_fault<K: Key + Copy + Owned>(
  before: Record<K>,
  cleared: [Cleared<K>],
  after: Record<K>,
  keys: SoundKeys<K>,
) -> ClearFault? {
  proved require every link in cleared { not keys.is_sound(link.reference) }

  claim (result is none)
    == (after.key == before.key
      and after.problem is none
      and has_same_documents(before, after)
      and (every link in after.references { keys.is_sound(link) })
      and every link in before.references {
        if keys.is_sound(link) {
          copies_of(before.references, link) <= copies_of(after.references, link)
        } else if link.stand_in is not none {
          is_at_stand_in(link, after.references)
            and not strays(before.references, after.references, link.field, keys)
        }
      })

  if after.key != before.key { return :changed_key }
  if after.problem is some(problem) { return :made_invalid(problem) }
  if (unmatched_part(after, before) else unmatched_part(before, after)) is some(link) {
    return :changed_part_of(link.field)
  }

  for reference in after.references {
    if not keys.is_sound(reference) { return :left_dangling(reference.field) }
  }

  if not keeps_the_rest(before.references, cleared, after.references)
      and dropped_link(before.references, after.references, keys) is some(link) {
    return :dropped_sound_link(link.field)
  }

  // The last two faults need a moved link, and looking for them builds sets. Most rows have no
  // stand-in, so this spares them that.
  if before.references.all(link => link.stand_in is none) { return none }
  if misdirected_link(before.references, after.references, keys) is some(link) {
    return :moved_to_wrong_key(link.field)
  }

  if dropped_moved_link(before.references, after.references, keys) is some(link) {
    return :dropped_moved_link(link.field)
  }

  none
}

// Finds the first link that makes `record` part of a key that `other` isn't part of.
fn unmatched_part<K: Key + Copy + Owned>(record: Record<K>, other: Record<K>) -> Reference<K>? {
  claim (result is none) == every link in record.references {
    if link.is_part { is_part_of(other, link.target) }
  }

  // A row that's in no document needs no set.
  if not record.references.any(link => link.is_part) { return none }

  var keys = Set<K>()
  for at, link in other.references {
    invariant every key: K {
      keys.has(key) == any each in other.references[..at] { each.is_part and each.target == key }
    }

    if link.is_part { keys.add(link.target) }
  }

  record.references.first_where(link => link.is_part and not keys.has(link.target))
}

// Whether every link but the cleared ones is still there, in its old order. That's what most
// `clear` functions leave, and it spares building a map for each row.
fn keeps_the_rest<K: Key + Copy + Owned>(
  before: [Reference<K>],
  cleared: [Cleared<K>],
  after: [Reference<K>],
) -> Bool {
  claim every link in before {
    if result and every each in cleared { each.reference.target != link.target } {
      copies_of(before, link) <= copies_of(after, link)
    }
  }

  var kept = 0, gone = 0
  for at, link in before {
    invariant 0 <= kept <= after.size
    invariant every other in before {
      if every each in cleared { each.reference.target != other.target } {
        copies_of(before[..at], other) <= copies_of(after[..kept], other)
      }
    }

    if kept < after.size and after[kept] == link {
      kept += 1
    } else if gone < cleared.size and cleared[gone].reference == link {
      gone += 1
    } else {
      return false
    }
  }

  true
}

// Finds a sound link that a row has fewer of than it had. A link is known by its field and its
// target, since clearing one may well change whether `describe` calls another required.
fn dropped_link<K: Key + Copy + Owned>(
  before: [Reference<K>],
  after: [Reference<K>],
  keys: SoundKeys<K>,
) -> Reference<K>? {
  claim (result is none) == every link in before {
    if keys.is_sound(link) { copies_of(before, link) <= copies_of(after, link) }
  }

  var unmatched = Map<(Text, K), Int>()
  for at, link in after {
    invariant every other in before {
      (unmatched.get((other.field, other.target)) else 0) == copies_of(after[..at], other)
    }

    unmatched.increment((link.field, link.target))
  }

  for at, link in before {
    invariant every other in before {
      if keys.is_sound(other) {
        0
          <= (unmatched.get((other.field, other.target)) else 0)
          == copies_of(after, other) - copies_of(before[..at], other)
      }
    }

    if not keys.is_sound(link) { continue }
    left = unmatched.get((link.field, link.target)) else 0
    if left <= 0 { return link }
    unmatched[(link.field, link.target)] = left - 1
  }

  none
}

// Finds the first moved link whose field is left with a target that none of its links should have.
fn misdirected_link<K: Key + Copy + Owned>(
  before: [Reference<K>],
  after: [Reference<K>],
  keys: SoundKeys<K>,
) -> Reference<K>? {
  claim (result is none) == every link in before {
    if keys.is_moved(link) { not strays(before, after, link.field, keys) }
  }

  var intended = Set<(Text, K)>(), stray_fields = Set<Text>()
  for at, link in before {
    invariant every other in after {
      intended.has((other.field, other.target)) == any each in before[..at] {
        each.field == other.field and keys.destination(each) == other.target
      }
    }

    if keys.destination(link) is some(key) { intended.add((link.field, key)) }
  }

  for at, link in after {
    invariant every other in before {
      stray_fields.has(other.field) == any each in after[..at] {
        each.field == other.field and not intended.has((each.field, each.target))
      }
    }

    if not intended.has((link.field, link.target)) { stray_fields.add(link.field) }
  }

  before.first_where(link => stray_fields.has(link.field) and keys.is_moved(link))
}

// Finds the first moved link whose field is left without its stand-in. One link there is enough for
// all that move to it.
fn dropped_moved_link<K: Key + Copy + Owned>(
  before: [Reference<K>],
  after: [Reference<K>],
  keys: SoundKeys<K>,
) -> Reference<K>? {
  claim (result is none) == every link in before {
    if keys.is_moved(link) { is_at_stand_in(link, after) }
  }

  var left = Set<(Text, K)>()
  for at, link in after {
    invariant every other in before {
      if other.stand_in is some(key) {
        left.has((other.field, key)) == is_at_stand_in(other, after[..at])
      }
    }

    left.add((link.field, link.target))
  }

  before.first_where(
    link => link.stand_in is some(key) and not left.has((link.field, key)) and keys.is_moved(link)
  )
}

// Whether a field is left with a target that isn't the destination of a link that it had.
spec fn strays<K: Key + Copy + Owned>(
  before: [Reference<K>],
  after: [Reference<K>],
  field: Text,
  keys: SoundKeys<K>,
) -> Bool {
  any link in after {
    link.field == field and not any each in before {
      each.field == field and keys.destination(each) == link.target
    }
  }
}

// The links that are sound are those that resolve, so a field strays just if it has a link that
// wasn't intended.
proof fn strays_agree<K: Key + Copy + Owned>(
  records: [Record<K>],
  existing: Set<K>,
  duplicates: Duplicates,
  verdicts: [Verdict<K>],
  keys: SoundKeys<K>,
  before: Record<K>,
  after: Record<K>,
) {
  require every link in before.references {
    keys.is_sound(link) == resolves(records, existing, duplicates, verdicts, link.target)
  }

  claim every link in before.references {
    strays(before.references, after.references, link.field, keys) == any each in after.references {
      each.field == link.field
        and not is_intended(records, existing, duplicates, verdicts, before, each)
    }
  }
}
