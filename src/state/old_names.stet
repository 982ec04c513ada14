// Upgrades data that was saved before names were kept.
part of state

// Data that was saved before names were kept has none. In any other, that means that nobody has
// been enrolled yet.
pub fn State.lacks_names(self) -> Bool { @names.size() == 0 }

// Takes each name that's still on anything. A retired climb's author is on its versions.
pub fn State.take_names_in_use(edit self) {
  claim @has_all_names()
  claim every name: Name {
    if (old self).is_taken(name) { @is_taken(name) }
  }

  var in_use = names_in(@tokens, (name, _) => [name])
  in_use.add_all(names_in(@climbs, (_, climb) => [climb.author]))
  in_use.add_all(names_in(@climbs, (_, climb) => climb.editors))
  in_use.add_all(names_in(@versions, (_, saved) => [saved.author]))
  in_use.add_all(names_in(@ascents, (key, _) => [key.2]))
  for name in in_use { @names.put(name, ()) }
}

// It holds one row at a time, since the history needn't fit in memory.
fn names_in<K: store.SavedKey, V: Copy + Owned, In: store.Place<V>, By: store.Indexes<K, V>>(
  rows: store.Table<K, V, In, By>,
  names_on: pure fn(K, V) -> List<Name>,
) -> Set<Name> {
  claim every key: K {
    if rows.row(key) is some(value) {
      every name in names_on(key, value) { result.has(name) }
    }
  }

  var found = Set<Name>()
  for row in rows.all() {
    invariant every key: K {
      if rows.row(key) is some(value) and not _rest.rows_left().has(key) {
        every name in names_on(key, value) { found.has(name) }
      }
    }

    found.extend(names_on(row.key(), row.value()))
  }

  found
}
