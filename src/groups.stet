part of quarantine

// The records that share a key are a group, which goes by the index of its first record. A record
// without a key is a group by itself.
type Groups<K: Key + Copy + Owned> { of_key: Map<K, Size>, of_record: List<Size> }

fn Groups.of(records: [Record<K>]) -> Groups<K> {
  claim result.fit(records)

  var of_key = Map<K, Size>(), of_record = List<Size>()
  for index, record in records {
    invariant are_groups(records, of_key, of_record) and of_record.size == index

    of_record.push(if record.key is some(key) { of_key.get_or_insert(key, index) } else { index })
  }

  Groups { of_key, of_record }
}

spec fn Groups.fit(self, records: [Record<K>]) -> Bool {
  @of_record.size == records.size and are_groups(records, @of_key, @of_record)
}

// Whether these are the groups of as many records as `of_record` covers.
spec fn are_groups<K: Key + Copy + Owned>(
  records: [Record<K>],
  of_key: Map<K, Size>,
  of_record: [Size],
) -> Bool {
  of_record.size <= records.size
    and (every index, group in of_record {
      group <= index
        and if records[index].key is some(key) { of_key.get(key) == group } else { group == index }
    })
    and every key, group in of_key { group < of_record.size and records[group].key == key }
}

// Whether each group goes by the first of its own records.
spec fn are_firsts(group_of: [Size]) -> Bool {
  every index, group in group_of { group <= index and group_of[group] == group }
}
