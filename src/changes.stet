// What the current change has done to the tables.
import server/store
import ./state { State }

// Returns the keys of the rows that the current change has added, edited or removed.
pub fn keys<K: store.SavedKey + Key + Copy, V: Copy + Owned + Equal, By: store.Indexes<K, V>>(
  before: store.Table<K, V, store.InMemory, By>,
  after: store.Table<K, V, store.InMemory, By>,
) -> Set<K> {
  claim if after.has_same_origin(before) {
    every key: K {
      result.has(key) or identical(before.row(key), after.row(key))
    }
  }

  var changed = Set<K>()
  _ = after.all_changes(before, (key, _, _) => {
    changed.add(key)
    true
  })

  // A proof can't follow a rule that edits something, so this second pass tells it the outcome.
  if not after.all_changes(before, (key, _, _) => changed.has(key)) {
    panic("the first pass took every key")
  }

  changed
}

// A table only knows what has changed since the change began. So a claim that nothing is missed
// needs `after` to have come from `before`, in each table that news can come from.
pub spec fn is_one_change(before: State, after: State) -> Bool {
  after.alerts.has_same_origin(before.alerts)
    and after.notices.has_same_origin(before.notices)
    and after.records.has_same_origin(before.records)
    and after.boxes.has_same_origin(before.boxes)
    and after.due_days.has_same_origin(before.due_days)
}
