part of quarantine

// Tells for each group whether any of its records is in a document, as a part or as its whole.
fn groups_in_documents<K: Key + Copy + Owned>(
  records: [Record<K>],
  groups: Groups<K>,
) -> List<Bool> {
  proved require groups.fit(records)
  claim result.size == records.size
  claim every key, group in groups.of_key { result[group] == touches_document(records, key) }

  var in_document = List.filled(records.size, false)
  for index, record in records {
    for link in record.references {
      if not link.is_part { continue }
      in_document[groups.of_record[index]] = true
      if groups.of_key.get(link.target) is some(whole) { in_document[whole] = true }
    }
  }

  in_document
}

// Lists the parts of each key that no record of the batch has, in the batch's order.
fn loose_parts<K: Key + Copy + Owned>(
  records: [Record<K>],
  groups: Groups<K>,
) -> Map<K, List<Size>> {
  var loose = Map<K, List<Size>>()
  for index, record in records {
    for link in record.references {
      if link.is_part and not groups.of_key.has(link.target) {
        loose.get_or_insert(link.target, []).push(index)
      }
    }
  }

  loose
}
