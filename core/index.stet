// Files the ids of requests under keys, so that those under one key can be read from the oldest on
// without a look at any others.

import sorted { SortedMap }

// The ids are in a SortedMap because a SortedSet has no claims.
pub type Index<K: Key + Copy + Owned> { by_key: Map<K, SortedMap<Int, ()>> = Map() }
  claim every _, ids in @by_key { ids.is_valid() }

  // Nothing is kept for a key once its last id has gone.
  claim every _, ids in @by_key { not ids.is_empty() }

pub spec fn Index.has(self, key: read K, id: Int) -> Bool {
  @by_key.get(key) is some(ids) and ids.has(id)
}

pub fn Index.new() -> Index<K> {
  claim every key: K {
    every id: Int { not result.has(key, id) }
  }

  Index {}
}

pub fn Index.add(edit self, key: read K, id: Int) {
  claim every k: K {
    every i: Int {
      @has(k, i) == ((old self).has(k, i) or (k == key and i == id))
    }
  }

  _ = @by_key.get_or_insert(key, SortedMap.new()).put(id, ())
}

pub fn Index.remove(edit self, key: read K, id: Int) {
  claim every k: K {
    every i: Int {
      @has(k, i) == ((old self).has(k, i) and not (k == key and i == id))
    }
  }

  edit ids = @by_key.get(key) else return
  _ = ids.remove(id)
  if ids.is_empty() { _ = @by_key.swap_remove(key) }
}

pub fn Index.oldest(self, key: read K) -> Int? {
  claim if result is some(id) { @has(key, id) }
  claim every other: Int {
    if @has(key, other) { result is some(id) and id <= other }
  }

  @by_key.get(key)?.first()?.key
}

// Returns the ids that are less than `end`.
pub fn Index.before(self, key: read K, end: Int) -> List<Int> {
  claim every id: Int { result.has(id) == (@has(key, id) and id < end) }

  ids = @by_key.get(key) else return []
  ids.iter().less_than(end).map((id, _) => id)
}
