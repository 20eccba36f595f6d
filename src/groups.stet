part of quarantine

// The records that share a key are a group, which goes by the index of its first record. A record
// without a key is a group by itself.
type Groups<K: Key + Copy + Owned> { of_key: Map<K, Size>, of_record: List<Size> }

fn Groups.of(records: [Record<K>]) -> Groups<K> {
  var of_key = Map<K, Size>(), of_record = List<Size>()
  for index, record in records {
    of_record.push(if record.key is some(key) { of_key.get_or_insert(key, index) } else { index })
  }

  Groups { of_key, of_record }
}
