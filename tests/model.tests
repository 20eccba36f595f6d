// A slow model of `check`, which calls none of its code. It follows the spec's own words, by trying
// every subset of a small batch, and the rules in NOTES.md on which cause a record is given.
import quarantine { Cause, Cleared, Duplicates, Record, Reference, Step }

pub data Batch { records: List<Record<Int>>, existing: Set<Int>, duplicates: Duplicates }

pub fn Batch.with_key(self, key: Int) -> List<Int> {
  List.filled_by(@records.size, index => index).filter(index => @records[index].key == key)
}

fn Batch.is_disputed(self, key: Int) -> Bool {
  @duplicates is :hold_all and @existing.has(key) and not @with_key(key).is_empty()
}

fn Batch.resolves(self, chosen: [Int], key: Int) -> Bool {
  if @is_disputed(key) { return false }
  @existing.has(key) or chosen.any(index => @records[index].key == key)
}

// Whether a link is required, and has no stand-in that resolves without the batch's help.
fn Batch.binds(self, link: Reference<Int>) -> Bool {
  stand_in = link.stand_in else return link.is_required
  not @resolves([], stand_in)
}

pub fn Batch.parts_of(self, key: Int) -> List<Int> {
  List
    .filled_by(@records.size, index => index)
    .filter(index => @records[index].references.any(link => link.is_part and link.target == key))
}

// Each key that a part names has a document: its parts, and the records with that key.
fn Batch.documents(self) -> List<List<Int>> {
  links = @records.flat_map(record => record.references.filter(link => link.is_part))
  links.map(link => @parts_of(link.target) + @with_key(link.target))
}

// Whether the records with this key are all held back if there are several.
fn Batch.holds_all(self, key: Int) -> Bool {
  @duplicates is :hold_all
    or @documents().any(document => document.any(index => @records[index].key == key))
}

// Whether the chosen records could be imported, once their broken links were cleared or moved.
fn Batch.is_consistent(self, chosen: [Int]) -> Bool {
  for index in chosen {
    record = @records[index]
    if record.problem is not none { return false }
    if record.references.any(link => @binds(link) and not @resolves(chosen, link.target)) {
      return false
    }

    key = record.key else continue
    rivals = @with_key(key).filter(other => other != index)
    if @existing.has(key) or rivals.any(other => chosen.has(other)) { return false }
    if not rivals.is_empty() and @holds_all(key) { return false }
  }

  @documents().all(
    document => document.count(index => chosen.has(index)) == 0
      or document.all(index => chosen.has(index))
  )
}

// The largest consistent import. Of several, it's the one with the earliest records.
pub fn Batch.best_import(self) -> List<Int> {
  var subsets: List<List<Int>> = [[]]
  for index in 0..@records.size { subsets += subsets.map(subset => subset + [index]) }
  consistent = subsets.filter(subset => @is_consistent(subset))
  consistent.min_by(subset => (-subset.size, subset.sum()))
    else panic("importing nothing is consistent")
}

pub fn Batch.links_to_clear_or_move(self, accepted: [Int], index: Int) -> List<Cleared<Int>> {
  broken = @records[index].references.filter(link => not @resolves(accepted, link.target))
  broken.map(reference => Cleared { reference, held: @with_key(reference.target).first() })
}

pub fn Batch.is_true(self, accepted: [Int], step: Step<Int>) -> Bool {
  record = @records[step.index]
  match step.cause {
    :invalid(problem) => record.problem == problem
    :exists(key) => record.key == key and @existing.has(key)
    :duplicate(key, other) => record.key == key
      and other != step.index
      and @records[other].key == key
      and (@holds_all(key) or accepted.has(other))
    :dangling(link) => @is_unmet(accepted, record, link) and @with_key(link.target).is_empty()
    :depends(link, other) =>
      @is_unmet(accepted, record, link) and @with_key(link.target).first() == other
    :includes(key, other) => record.key == key and @parts_of(key).has(other)
    :goes_with(key, other) =>
      @with_key(key).is_empty() and @parts_of(key).has(step.index) and @parts_of(key).has(other)
  }
}

fn Batch.is_unmet(self, accepted: [Int], record: Record<Int>, link: Reference<Int>) -> Bool {
  lacks_whole = link.is_part and @with_key(link.target).any(index => not accepted.has(index))
  record.references.has(link)
    and @binds(link)
    and (lacks_whole or not @resolves(accepted, link.target))
}

// The first fault that a record has whatever becomes of the others.
pub fn Batch.own_fault(self, index: Int) -> Cause<Int>? {
  record = @records[index]
  if record.key is some(key) and @is_disputed(key) { return :exists(key) }
  if record.problem is some(problem) { return :invalid(problem) }
  if record.key is some(key) and @existing.has(key) { return :exists(key) }
  for link in record.references {
    if @binds(link) and not @existing.has(link.target) and @with_key(link.target).is_empty() {
      return :dangling(link)
    }
  }

  key = try record.key
  if not @holds_all(key) { return none }
  :duplicate(key, try @with_key(key).first_where(other => other != index))
}

// What rejection spreads from: a key whose records are all held back, or a part that's held back.
type Loss = key(Int) | part(Int)

// Adds the losses that aren't listed yet, in the order of their first records.
fn Batch.note_losses(self, causes: [Cause<Int>?], edit losses: List<Loss>) {
  for index, record in @records {
    if causes[index] is none { continue }
    if record.key is some(key) and @with_key(key).all(each => causes[each] is not none) {
      losses.push_unique(:key(key))
    }

    if record.references.any(link => link.is_part) { losses.push_unique(:part(index)) }
  }
}

// The records that can't stand a loss, each with its cause, in the order that they're reached.
fn Batch.reached_by(self, loss: Loss) -> List<Step<Int>> {
  var steps = List<Step<Int>>()
  match loss {
    :key(key) => for index, record in @records {
      for link in record.references {
        if link.target == key and (link.is_part or (@binds(link) and not @resolves([], key))) {
          steps.push(Step { index, cause: :depends(link, @with_key(key)[0]) })
        }
      }
    }
    :part(fallen) => for link in @records[fallen].references.filter(link => link.is_part) {
      key = link.target
      steps += if @with_key(key).is_empty() {
        @parts_of(key).map(index => Step { index, cause: :goes_with(key, fallen) })
      } else {
        @with_key(key).map(index => Step { index, cause: :includes(key, fallen) })
      }
    }
  }

  steps
}

// The one cause that each record should be given, or none if it's accepted.
pub fn Batch.causes(self) -> List<Cause<Int>?> {
  var causes = List.filled_by(@records.size, index => @own_fault(index))
  var losses = List<Loss>(), done = 0
  @note_losses(causes, edit losses)
  while done < losses.size {
    for step in @reached_by(losses[done]) {
      if causes[step.index] is not none { continue }
      causes[step.index] = step.cause
      @note_losses(causes, edit losses)
    }

    done += 1
  }

  for index, record in @records {
    key = record.key else continue
    keeper = @with_key(key).first_where(other => causes[other] is none) else continue
    if causes[index] is none and keeper != index { causes[index] = :duplicate(key, keeper) }
  }

  causes
}
