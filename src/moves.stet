// Moving a whole load from one carrier to another. A move is saved whole or not at all.
import calls
import server/backend { Staff, Tx }
import ../share/codes
import ../share/period { Period }
import ./nesting { all_levels, is_directly_inside, is_inside }
import ./recording
import ./records {
  Cargo, has_stayed, is_in, is_in_throughout, is_loaded_at, is_whole_stay, Records, Stay, unbroken,
}
import ./state { State }
import ./times

// Moves whatever was directly inside `source` at that time. Returns how many items those are.
export mutation move_all(
  _: Staff,
  edit db: State,
  edit tx: Tx,
  source: Text,
  target: Text,
  at: Moment?,
) -> Int {
  move_load(edit db, tx, codes.tidy(source), codes.tidy(target), times.past(at, tx.now, "at"))
}

fn move_load(edit db: State, tx: Tx, first: Str, second: Str, at: Moment) -> Int {
  // Just what was inside is moved, and each of those items has an entry for it.
  claim if succeeds {
    is_load_moved((old db).records, db.records, first, second, at)
  }

  claim if succeeds {
    every item: Text {
      if is_directly_inside((old db).records, item, first, at) { logs_move(old db, db, item) }
    }
  }

  // Labels and due days stay as they are.
  claim identical(db, State { ..old db, records: db.records, log: db.log })

  check_alike(db, first, second)
  items = items_to_move(db.records, first, at)
  for done, code in items {
    invariant every item: Text {
      if items[..done].has(item) {
        is_moved((old db).records.row(item), db.records.row(item), second, at)
      } else {
        identical(db.records.row(item), (old db).records.row(item))
      }
    }

    invariant every item in items[..done] { logs_move(old db, db, item) }
    invariant every key: (Text, Int) {
      (old db).log.row(key) is none or db.log.row(key) is not none
    }

    prove not items[..done].has(code)
    stays = stays_on_move(code, recording.find(db, code), second, at, tx.now)
    recording.save_stays(edit db, tx, code, stays, :moved)
  }

  items.size
}

fn check_alike(db: State, first: Str, second: Str) {
  kind = recording.find(db, first).kind
  if kind is :box {
    fail calls.invalid("{first} is a box, so it has no load to move.")
  }

  if recording.find(db, second).kind != kind or second == first {
    fail calls.invalid("Choose another {kind.name} for the load of {first}.", field: "target")
  }
}

// An item that had only just been loaded would be left with no time in the carrier.
fn items_to_move(records: Records, carrier: Str, at: Moment) -> List<Text> {
  claim if succeeds {
    every code: Text {
      result.has(code) == is_directly_inside(records, code, carrier, at)
    }
  }

  // No item is moved twice.
  claim if succeeds {
    every later in 0..result.size {
      every earlier in 0..later { result[earlier] != result[later] }
    }
  }

  claim succeeds
    == ((any code: Text { is_directly_inside(records, code, carrier, at) })
      and not any code: Text { is_loaded_at(records, code, carrier, at) })

  visitors = records.all_with_key(it => it.carrier, carrier).keys()
  items = visitors.filter(code => stay_at(records, code, at)?.carrier == carrier)
  if items.is_empty() {
    fail calls.invalid("Nothing was inside {carrier} at that time.", field: "at")
  }

  just_loaded = items.filter(code => stay_at(records, code, at)?.period.start == at)
  if not just_loaded.is_empty() {
    fail calls.invalid(
      "{just_loaded.join(", ")} went into {carrier} at that very minute. Choose another time, or correct the records.",
      field: "at",
    )
  }

  items
}

fn stay_at(records: Records, code: Str, at: Moment) -> Stay? {
  claim every carrier: Text {
    is_there = result is some(stay) and stay.carrier == carrier
    is_there == is_directly_inside(records, code, carrier, at)
      and (is_there and result?.period.start == at) == is_loaded_at(records, code, carrier, at)
  }

  cargo = try records.get(code)
  stays = unbroken(cargo.stays)
  found = try stays.first_where(stay => stay.period.has(at))
  proof is_whole_stay(stays, found, at)
  found
}

// Cuts the stay in two, and gives the rest of it to `target`. Staff often hear of a move days
// later, so the item may have been unloaded since, and have later stays.
fn stays_on_move(code: Str, cargo: Cargo, target: Str, at: Moment, now: Moment) -> List<Stay> {
  claim if succeeds { is_handed_over(cargo.stays, result, target, at) }
  claim if succeeds {
    every stay in result { stay.is_past(now) or cargo.stays.has(stay) }
  }

  var stays = unbroken(cargo.stays)
  position = stays.find_where(stay => stay.period.has(at)) else panic("it was inside then")
  whole = stays[position].period
  proof is_whole_stay(stays, stays[position], at)
  prove every moment: Moment {
    has_stayed(cargo.stays, at, moment) == (at <= moment and whole.has(moment))
  }

  stays[position].period.end = at
  stays.insert(position + 1, Stay { carrier: target, period: Period { ..whole, start: at } })

  prove every carrier: Text, moment: Moment {
    is_in(stays, carrier, moment)
      == if at <= moment and whole.has(moment) {
        carrier == target
      } else {
        is_in(cargo.stays, carrier, moment)
      }
  }

  // It may have gone on to `target` anyway.
  moved = unbroken(stays)

  // The server's clock may have been set back.
  if not moved.all(stay => stay.is_past(now) or cargo.stays.has(stay)) {
    fail calls.invalid("The time at which {code} was unloaded hasn't come yet.")
  }

  moved
}

// ## What's proved of a move

spec fn logs_move(before: State, after: State, item: Text) -> Bool {
  any key: (Text, Int) {
    key.0 == item and before.log.row(key) is none and after.log.row(key)?.deed == :moved
  }
}

spec fn is_load_moved(
  before: Records,
  after: Records,
  first: Str,
  second: Str,
  at: Moment,
) -> Bool {
  every item: Text {
    if is_directly_inside(before, item, first, at) {
      is_moved(before.row(item), after.row(item), second, at)
    } else {
      identical(before.row(item), after.row(item))
    }
  }
}

spec fn is_moved(before: Cargo?, after: Cargo?, target: Str, at: Moment) -> Bool {
  before is some(was)
    and after is some(cargo)
    and (cargo.kind, cargo.delivered_at) == (was.kind, was.delivered_at)
    and is_handed_over(was.stays, cargo.stays, target, at)
}

// It's in `target` from `at` until it really left the carrier that it was in then, and otherwise
// wherever it was.
spec fn is_handed_over(before: [Stay], after: [Stay], target: Str, at: Moment) -> Bool {
  every carrier: Text, moment: Moment {
    is_in(after, carrier, moment)
      == if has_stayed(before, at, moment) {
        carrier == target
      } else {
        is_in(before, carrier, moment)
      }
  }
}

// A move changes nothing about where anything was before its minute, at any depth.
pub proof fn keeps_the_past(
  before: Records,
  after: Records,
  first: Str,
  second: Str,
  at: Moment,
  moment: Moment,
) {
  require is_load_moved(before, after, first, second, at) and moment < at
  claim every item: Text, carrier: Text {
    is_inside(after, item, carrier, moment, all_levels)
      == is_inside(before, item, carrier, moment, all_levels)
  }

  prove every item: Text { nesting.agree_on(before, after, item, moment) }
  prove every item: Text, carrier: Text {
    is_inside(after, item, carrier, moment, all_levels)
      == is_inside(before, item, carrier, moment, all_levels)
  } by {
    nesting.stays_inside(before, after, item, carrier, moment)
    nesting.stays_inside(after, before, item, carrier, moment)
  }
}

// At that minute, each moved item is in the second carrier. Nothing is ever left nowhere.
pub proof fn leaves_no_gap(before: Records, after: Records, first: Str, second: Str, at: Moment) {
  require is_load_moved(before, after, first, second, at)
  claim every item: Text {
    if is_directly_inside(before, item, first, at) { is_directly_inside(after, item, second, at) }
  }

  claim every item: Text, carrier: Text, moment: Moment {
    if is_directly_inside(before, item, carrier, moment) {
      is_directly_inside(after, item, carrier, moment)
        or is_directly_inside(after, item, second, moment)
    }
  }

  prove every item: Text, carrier: Text, moment: Moment {
    is_directly_inside(after, item, carrier, moment)
      == (after.row(item) is some(cargo) and is_in(cargo.stays, carrier, moment))
  }

  prove every item: Text {
    if is_directly_inside(before, item, first, at) {
      before.row(item) is some(cargo)
        and is_in_throughout(cargo.stays, first, at, at)
        and has_stayed(cargo.stays, at, at)
    }
  }
}
