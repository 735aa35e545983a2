// Reads the keys out of a query's answer.

import pomap { Entry }

pub fn keys_of<K: Owned + Copy, V: Owned>(entries: [Entry<K, V>]) -> List<K> {
  entries.map(entry => copy entry.key)
}

pub fn sorted_keys<K: Owned + Copy + Ordered, V: Owned>(entries: [Entry<K, V>]) -> List<K> {
  keys_of(entries).sorted()
}
