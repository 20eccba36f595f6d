part of quarantine

// What the batch's parts add to its groups.
type Documents<K: Key + Copy + Owned> {
  // Whether any record of each group is in a document, as a part or as its whole.
  has_group: List<Bool>,
  loose: LooseParts<K>,
}

// The parts of each key that no record of the batch has, in the batch's order.
type LooseParts<K: Key + Copy + Owned> = Map<K, List<Size>>

fn Documents.of(records: [Record<K>], groups: Groups<K>) -> Documents<K> {
  proved require groups.fit(records)
  claim marks_documents(records, groups, result.has_group)

  var has_group = List.filled(records.size, false), loose = LooseParts<K>()
  for index, record in records {
    for link in record.references {
      if not link.is_part { continue }
      has_group[groups.of_record[index]] = true
      match groups.of_key.get(link.target) {
        some(whole) => has_group[whole] = true
        none => loose.get_or_insert(link.target, []).push(index)
      }
    }
  }

  Documents { has_group, loose }
}

spec fn marks_documents<K: Key + Copy + Owned>(
  records: [Record<K>],
  groups: Groups<K>,
  has_group: [Bool],
) -> Bool {
  has_group.size == records.size and every key, group in groups.of_key {
    group < has_group.size and has_group[group] == touches_document(records, key)
  }
}
