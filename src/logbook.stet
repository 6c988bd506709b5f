// Whether the log tells the truth about a change to the loading records.
import ./records { Stay }
import ./state { LogEntry, State }

// Returns whether the item's new entries, taken in order, turn its old stays and delivery into its
// new ones.
pub fn explains(before: State, after: State, code: Str) -> Bool {
  var entries = List<LogEntry>()
  for position in before.log.count_under(code)..after.log.count_under(code) {
    entries.push(after.log.get((code, position)) else return false)
  }

  (first, last) = (before.records.get(code), after.records.get(code))
  lead_to(first?.stays else [], entries, last?.stays else [])
    and lead_to_delivery(first?.delivered_at, entries, last?.delivered_at)
}

fn lead_to_delivery(first: Moment?, entries: [LogEntry], last: Moment?) -> Bool {
  // No delivery comes or goes without an entry that says so.
  claim if result { is_delivery_accounted_for(first, entries, last) }

  var delivered_at = first
  for done, entry in entries {
    invariant is_delivery_accounted_for(first, entries[..done], delivered_at)

    match entry.deed {
      :delivered(at) if delivered_at is none => delivered_at = at
      :delivery_undone(_) if delivered_at is not none => delivered_at = none
      :delivered(_) | :delivery_undone(_) => return false
      :loaded | :unloaded | :corrected(_) | :moved => {}
    }
  }

  delivered_at == last
}

spec fn is_delivery_accounted_for(first: Moment?, entries: [LogEntry], last: Moment?) -> Bool {
  first == last
    or ((first is none or any entry in entries { entry.deed is :delivery_undone(_) })
      and (last is not some(at) or any entry in entries { entry.deed == :delivered(at) }))
}

fn lead_to(first: [Stay], entries: [LogEntry], last: [Stay]) -> Bool {
  // No stay goes or comes without an entry that says so.
  claim if result {
    every stay: Stay { is_accounted_for(stay, first, entries, last) }
  }

  var stays: List<Stay> = first
  for done, entry in entries {
    invariant every stay: Stay { is_accounted_for(stay, first, entries[..done], stays) }

    if entry.removed.any(stay => not stays.has(stay)) or entry.added.any(stay => stays.has(stay)) {
      return false
    }

    stays = stays.filter(stay => not entry.removed.has(stay)) + entry.added
  }

  stays.all(stay => last.has(stay)) and last.all(stay => stays.has(stay))
}

spec fn is_accounted_for(stay: Stay, first: [Stay], entries: [LogEntry], last: [Stay]) -> Bool {
  match (first.has(stay), last.has(stay)) {
    (true, false) => any entry in entries { entry.removed.has(stay) }
    (false, true) => any entry in entries { entry.added.has(stay) }
    else => true
  }
}
