part of quarantine

// What became of a batch. It has a verdict for each record, at the same index.
pub type Report<K: Key + Copy + Owned> {
  pub readonly verdicts: List<Verdict<K>>,
  // The record at which each one's chain of causes ends. An accepted record is its own root.
  roots: List<Size>,
  order: ProofOnly<FallOrder>,
}
  // A chain of causes never leads to an accepted record, or round in a circle.
  claim every index, verdict in @verdicts {
    if named_in(verdict) is some(other) {
      other < @verdicts.size and @verdicts[other] is :held(_) and @order.is_before(other, index)
    }
  }

  // The records along a chain have the same root, which is the last of them.
  claim @roots.size == @verdicts.size and every index, root in @roots {
    root < @verdicts.size
      and named_in(@verdicts[root]) is none
      and if named_in(@verdicts[index]) is some(other) {
        root == @roots[other]
      } else {
        root == index
      }
  }

// An accepted record may only be imported once its `cleared` links are taken out or moved.
pub type Verdict<K: Key + Copy + Owned> = accepted(cleared: List<Cleared<K>>) | held(Cause<K>)

// A link that leads nowhere. It's either optional, or has a stand-in that it's to be moved to. If
// its target is in the batch but held back, `held` is the index of the first record with that key.
pub data Cleared<K: Key + Copy + Owned> { reference: Reference<K>, held: Size? }

// Why a record is held back.
pub type Cause<K: Key + Copy + Owned> =
  // The caller said so.
  | invalid(problem: Text)
  // An existing record has its key.
  | exists(key: K)
  // The record at the index `other` has its key.
  | duplicate(key: K, other: Size)
  // It requires a key that's neither in the batch nor existing.
  | dangling(reference: Reference<K>)
  // It requires or is part of a key whose records are all held back. The first of them is at the
  // index `other`.
  | depends(reference: Reference<K>, other: Size)
  // It has the key, and the record at the index `part` is part of it and is held back.
  | includes(key: K, part: Size)
  // It's part of a key that no record of the batch has. So is the one at `other`, which is held
  // back.
  | goes_with(key: K, other: Size)

// One link in a chain of causes: why the record at `index` is held back.
pub data Step<K: Key + Copy + Owned> { index: Size, cause: Cause<K> }

// Traces why a record is held back. The first step is about that record, each later one is about
// the record that the one before fell with, and the last has the root cause. It's empty if the
// record is accepted. Chains aren't stored, as together they can be far larger than the batch.
pub fn Report.chain(self, index: Size) -> List<Step<K>> {
  require index < @verdicts.size
  claim terminates
  claim if @verdicts[index] is :accepted(_) {
    result.is_empty()
  } else {
    @is_trail(result, index, none)
  }

  var steps = List<Step<K>>(), at = index
  while @verdicts[at] is :held(cause) {
    // Each step goes to a record that was held back at an earlier turn.
    decreases @turn_of(at)

    steps.push(Step { index: at, cause })
    match cause {
      :depends(_, other) | :includes(_, other) | :goes_with(_, other) => at = other
      :invalid(_) | :exists(_) | :duplicate(_, _) | :dangling(_) => break
    }
  }

  steps
}

// Tells a record's chain of causes as one sentence, or says that it's accepted. `name` is given a
// record's index, and returns what the reader knows that record by, such as "line 12". After
// `max_links` links the sentence skips to the root, since telling each chain of a batch in full can
// take quadratic time. A text key is quoted, and line breaks and control characters are escaped.
pub fn Report.explain<K: Key + Copy + Owned + Shown>(
  self,
  index: Size,
  name: fn(Size) -> Text,
  max_links: Size = 10,
) -> Text {
  require index < @verdicts.size

  var sentence = name(index), at = index
  for _ in 0..max_links {
    match @verdicts[at] {
      :held(:depends(link, other)) => {
        sentence.add(" requires {name(other)} as its {link.field}, which")
        at = other
      }
      :held(:includes(_, other)) => {
        sentence.add(" includes {name(other)}, which")
        at = other
      }
      :held(:goes_with(_, other)) => {
        sentence.add(" goes with {name(other)}, which")
        at = other
      }
      else => break
    }
  }

  root = @roots[index]
  if at != root { sentence.add(" ultimately requires {name(root)}, which") }
  sentence.add(match @verdicts[root] {
    :accepted(_) => " is accepted"
    :held(:invalid(problem)) => " is invalid: {problem}"
    :held(:exists(key)) => " has the key {key_text(key)}, which already exists"
    :held(:duplicate(key, other)) => " has the key {key_text(key)}, as {name(other)} does"
    :held(:dangling(link)) =>
      " requires {key_text(link.target)} as its {link.field}, which doesn't exist"
    :held(:depends(_, _) | :includes(_, _) | :goes_with(_, _)) =>
      panic("a root doesn't fall with another record")
  })

  on_one_line(sentence)
}
