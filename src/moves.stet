// Moving a whole load from one carrier to another. A move is saved whole or not at all.
import calls
import server/backend { Staff, Tx }
import ../share/codes
import ../share/period { Period }
import ./loading
import ./records { Records, Stay }
import ./state { State }
import ./times

// Moves whatever was directly inside `source` at that time. Returns how many items those are.
export mutation move_all(
  _: Staff,
  edit db: State,
  edit tx: Tx,
  source: Text,
  target: Text,
  at: Moment?,
) -> Int {
  (first, second) = (codes.tidy(source), codes.tidy(target))
  check_alike(db, first, second)
  moment = times.past(at, tx.now, "at")
  items = items_to_move(db.records, first, moment)
  for code in items {
    stays = stays_on_move(code, loading.find(db, code).stays, second, moment, tx.now)
    loading.save_stays(edit db, tx, code, stays, :moved)
  }

  items.size
}

fn check_alike(db: State, first: Str, second: Str) {
  kind = loading.find(db, first).kind
  if kind is :box {
    fail calls.invalid("{first} is a box, so it has no load to move.")
  }

  if loading.find(db, second).kind != kind or second == first {
    fail calls.invalid("Choose another {kind.name} for the load of {first}.", field: "target")
  }
}

// An item that had only just been loaded would be left with no time in the carrier.
fn items_to_move(records: Records, carrier: Str, at: Moment) -> List<Text> {
  visitors = records.all_with_key(it => it.carrier, carrier).keys()
  items = visitors.filter(code => stay_at(records, code, at)?.carrier == carrier)
  if items.is_empty() {
    fail calls.invalid("Nothing was inside {carrier} at that time.", field: "at")
  }

  just_loaded = items.filter(code => stay_at(records, code, at)?.period.start == at)
  if not just_loaded.is_empty() {
    fail calls.invalid(
      "{just_loaded.join(", ")} went into {carrier} at that very minute. Choose another time, or correct the records.",
      field: "at",
    )
  }

  items
}

fn stay_at(records: Records, code: Str, at: Moment) -> Stay? {
  cargo = try records.get(code)
  cargo.stays.first_where(stay => stay.period.has(at))
}

// Cuts the stay in two, and gives the rest of it to `target`. Staff often hear of a move days
// later, so the item may have been unloaded since, and have later stays.
fn stays_on_move(code: Str, stays: [Stay], target: Str, at: Moment, now: Moment) -> List<Stay> {
  position = stays.find_where(stay => stay.period.has(at)) else panic("it was inside then")
  whole = stays[position]

  // The server's clock may have been set back.
  if not whole.is_past(now) {
    fail calls.invalid("The time at which {code} was unloaded hasn't come yet.")
  }

  var moved: List<Stay> = stays
  moved[position] = Stay { ..whole, period: Period { start: whole.period.start, end: at } }
  moved.insert(position + 1, Stay { carrier: target, period: Period { ..whole.period, start: at } })
  moved
}
