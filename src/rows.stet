// Removing several of a table's rows, in a way that a proof can follow.
import server/store

pub fn remove_all<K: store.SavedKey, V: Copy + Owned, By: store.Indexes<K, V>>(
  edit table: store.Table<K, V, store.InMemory, By>,
  keys: [K],
) {
  claim every key: K {
    if keys.has(key) {
      table.row(key) is none
    } else {
      identical(table.row(key), (old table).row(key))
    }
  }

  for done, removed in keys {
    invariant every key: K {
      if keys[..done].has(key) {
        table.row(key) is none
      } else {
        identical(table.row(key), (old table).row(key))
      }
    }

    table.remove(removed)
  }
}
