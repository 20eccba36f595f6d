part of quarantine

// What the batch's parts add to its groups.
type Documents<K: Key + Copy + Owned> {
  // Whether any record of each group is in a document, as a part or as its whole.
  in_document: List<Bool>,
  loose: LooseParts<K>,
}

// The parts of each key that no record of the batch has, in the batch's order.
type LooseParts<K: Key + Copy + Owned> = Map<K, List<Size>>

fn Documents.of(records: [Record<K>], groups: Groups<K>) -> Documents<K> {
  proved require groups.fit(records)
  claim marks_documents(records, groups, result.in_document)
  claim are_loose(records, result.loose)
  claim every index, record in records {
    lists_loose(record, index, groups, result.loose, record.references.size)
  }

  var in_document = List.filled(records.size, false), loose = LooseParts<K>()
  for index, record in records {
    invariant marks_only_documents(records, groups, in_document)
    invariant every at in 0..index {
      marks_parts(records[at], at, groups, in_document, records[at].references.size)
    }

    for link in record.references {
      if not link.is_part { continue }
      in_document[groups.of_record[index]] = true
      match groups.of_key.get(link.target) {
        some(whole) => in_document[whole] = true
        none => loose.get_or_insert(link.target, []).push(index)
      }
    }
  }

  Documents { in_document, loose }
}

// Whether just the keys that touch a document have their groups marked.
spec fn marks_documents<K: Key + Copy + Owned>(
  records: [Record<K>],
  groups: Groups<K>,
  in_document: [Bool],
) -> Bool {
  in_document.size == records.size and every key, group in groups.of_key {
    group < in_document.size and in_document[group] == touches_document(records, key)
  }
}

spec fn marks_only_documents<K: Key + Copy + Owned>(
  records: [Record<K>],
  groups: Groups<K>,
  in_document: [Bool],
) -> Bool {
  in_document.size == records.size and every key, group in groups.of_key {
    group < in_document.size and if in_document[group] { touches_document(records, key) }
  }
}

// Whether the groups at both ends are marked, for each part among a record's first `count` links.
spec fn marks_parts<K: Key + Copy + Owned>(
  record: Record<K>,
  index: Int,
  groups: Groups<K>,
  in_document: [Bool],
  count: Int,
) -> Bool {
  every position, link in record.references {
    if position < count and link.is_part {
      groups.of_record.get(index) is some(own)
        and in_document.get(own) == true
        and if groups.of_key.get(link.target) is some(whole) { in_document.get(whole) == true }
    }
  }
}

// Whether each record that's listed under a key is part of it.
spec fn are_loose<K: Key + Copy + Owned>(records: [Record<K>], loose: LooseParts<K>) -> Bool {
  every key, parts in loose {
    every index in parts { index < records.size and is_part_of(records[index], key) }
  }
}

// Whether a record is listed for each of its first `count` references that is a part with no whole.
spec fn lists_loose<K: Key + Copy + Owned>(
  record: Record<K>,
  index: Int,
  groups: Groups<K>,
  loose: LooseParts<K>,
  count: Int,
) -> Bool {
  every position, link in record.references {
    if position < count and link.is_part and not groups.of_key.has(link.target) {
      loose.get(link.target) is some(parts) and any part in parts { part == index }
    }
  }
}

// Whether `loose` lists only parts, and each that has no whole and isn't held back.
spec fn has_standing_parts<K: Key + Copy + Owned>(
  records: [Record<K>],
  groups: Groups<K>,
  loose: LooseParts<K>,
  causes: [Cause<K>?],
) -> Bool {
  causes.size == records.size and are_loose(records, loose) and every index, record in records {
    if causes[index] is none {
      lists_loose(record, index, groups, loose, record.references.size)
    }
  }
}

// Whether the key's whole is held back, or if it has none, all of its parts are.
spec fn has_fallen<K: Key + Copy + Owned>(
  records: [Record<K>],
  groups: Groups<K>,
  causes: [Cause<K>?],
  key: K,
) -> Bool {
  causes.size == records.size and match groups.of_key.get(key) {
    some(whole) => whole < causes.size and causes[whole] is not none
    none => every index, record in records {
      if is_part_of(record, key) { causes[index] is not none }
    }
  }
}

// Whether each key that the record is part of has fallen.
spec fn took_its_documents<K: Key + Copy + Owned>(
  records: [Record<K>],
  groups: Groups<K>,
  causes: [Cause<K>?],
  index: Int,
) -> Bool {
  0 <= index < records.size and every link in records[index].references {
    if link.is_part { has_fallen(records, groups, causes, link.target) }
  }
}

// Whether the records that share a key are all held back, if any of them is in a document.
spec fn holds_ambiguous<K: Key + Copy + Owned>(records: [Record<K>], causes: [Cause<K>?]) -> Bool {
  causes.size == records.size and every a in 0..records.size {
    every b in 0..records.size {
      if are_rivals(records, a, b)
          and records[a].key is some(key)
          and touches_document(records, key) {
        causes[a] is not none
      }
    }
  }
}

// Whether no part stands while another record of its document is held back, or the other way round.
spec fn keeps_documents<K: Key + Copy + Owned>(records: [Record<K>], causes: [Cause<K>?]) -> Bool {
  causes.size == records.size and every index, record in records {
    every link in record.references {
      every other in 0..records.size {
        if link.is_part and is_in_document(records[other], link.target) {
          (causes[index] is none) == (causes[other] is none)
        }
      }
    }
  }
}

// A whole that's held back leaves its group with none standing, which no standing part allows. And
// a part that's held back takes its whole, or if there's none, the other parts.
proof fn documents_fall_whole<K: Key + Copy + Owned>(
  records: [Record<K>],
  existing: Set<K>,
  duplicates: Duplicates,
  groups: Groups<K>,
  causes: [Cause<K>?],
) {
  require groups.fit(records), holds_ambiguous(records, causes)
  require has_settled(records, existing, duplicates, groups, causes)
  require every index, cause in causes {
    if cause is not none { took_its_documents(records, groups, causes, index) }
  }

  claim keeps_documents(records, causes)
}
