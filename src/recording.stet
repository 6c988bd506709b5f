// What loading, unloading, moves, corrections and deliveries share: finding the items that staff
// name, and saving each one's stays with an entry in its log. records.stet has the rules for stays.
import calls
import server/backend { Tx }
import ../share/codes
import ./records { Cargo, Stay }
import ./state { Deed, LogEntry, State }

// A label that's scanned twice counts once.
pub fn batch(typed: [Text]) -> Set<Text> {
  if typed.is_empty() { fail calls.invalid("Choose at least one.", field: "items") }
  Set.of(typed.map(code => codes.tidy(code)))
}

pub fn find(db: State, code: Str) -> Cargo {
  db.records.get(code) else fail calls.invalid("Nothing called {code} is registered.")
}

pub fn check_fits(db: State, item: Str, carrier: Str) {
  (inner, outer) = (find(db, item).kind, find(db, carrier).kind)
  if inner.goes_into() != outer {
    fail calls.invalid(
      "{item} is a {inner.name}, so it can't go {outer.preposition} a {outer.name}."
    )
  }
}

// Replaces an item's stays, which have to be in order, and logs the difference. The deed says
// what becomes of its delivery.
pub fn save_stays(edit db: State, tx: Tx, code: Str, stays: List<Stay>, deed: Deed) {
  claim if succeeds {
    (old db).records.row(code) is some(was)
      and db.records.row(code) is some(cargo)
      and cargo.stays == stays
      and db.log.row((code, (old db).log.count_in(:under(code)))) is some(logged)
      and cargo.kind == was.kind
      and cargo.delivered_at == match deed {
        :delivered(at) => some(at)
        :delivery_undone(_) => none
        else => was.delivered_at
      }
      and logged.deed == deed
      and logged.author_id == tx.user_id
      and logged.at == tx.now
      and every stay: Stay {
        logged.removed.has(stay) == (was.stays.has(stay) and not stays.has(stay))
          and logged.added.has(stay) == (stays.has(stay) and not was.stays.has(stay))
      }
  }

  // Nothing else changes, and no entry is written over.
  claim identical(db, State { ..old db, records: db.records, log: db.log })
  claim db.records.differs_only_at((old db).records, code)
  claim every other: Text, position: Int {
    if succeeds and other == code and position == (old db).log.count_in(:under(code)) {
      (old db).log.row((other, position)) is none
    } else {
      identical(db.log.row((other, position)), (old db).log.row((other, position)))
    }
  }

  claim if fails { identical(db, old db) }

  saved = find(db, code)
  entry = LogEntry {
    author_id: tx.user_id,
    at: tx.now,
    deed,
    removed: saved.stays.filter(stay => not stays.has(stay)),
    added: stays.filter(stay => not saved.stays.has(stay)),
  }

  db.log.insert((code, db.log.count_under(code)), entry)

  delivered_at = match deed {
    :delivered(at) => some(at)
    :delivery_undone(_) => none
    :loaded | :unloaded | :corrected(_) | :moved => saved.delivered_at
  }

  // allow(slow-guard): This keeps an item out of two carriers at once, or any after its delivery.
  db.records.put(code, Cargo { kind: saved.kind, stays, delivered_at })
}
