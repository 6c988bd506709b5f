// Recording what goes into a carrier and what comes out. A batch is saved whole or not at all.
import calls
import server/backend { Staff, Tx }
import ../share/codes
import ../share/kinds { Kind }
import ../share/period { Period }
import ./recording
import ./records { Cargo, cut_off, is_cut_off, is_still_in, Stay }
import ./state { State }
import ./times
import ./whereabouts

export mutation load(
  _: Staff,
  edit db: State,
  edit tx: Tx,
  carrier: Text,
  items: List<Text>,
  at: Moment?,
) {
  start = times.past(at, tx.now, "at")
  for code in recording.batch(items) {
    saved = recording.find(db, code)
    recording.check_fits(db, code, carrier)
    if saved.delivered_at is not none {
      fail calls.invalid("{code} has been delivered, so it can't be loaded.")
    }

    var stays = copy saved.stays
    if stays.last() is some(latest) and not latest.period.is_over_by(start) {
      fail calls.invalid(why_not_free(db, code, latest))
    }

    stays.push(Stay { carrier, period: Period { start } })
    recording.save_stays(edit db, tx, code, stays, :loaded)
  }
}

export mutation unload(
  _: Staff,
  edit db: State,
  edit tx: Tx,
  carrier: Text,
  items: List<Text>,
  at: Moment?,
) {
  end = times.past(at, tx.now, "at")
  for code in recording.batch(items) {
    stays = stays_on_unloading(db, code, recording.find(db, code), carrier, end)
    recording.save_stays(edit db, tx, code, stays, :unloaded)
  }
}

fn stays_on_unloading(db: State, code: Str, cargo: Cargo, carrier: Str, at: Moment) -> List<Stay> {
  claim succeeds == is_still_in(cargo.stays, carrier, at)
  claim if succeeds { is_cut_off(cargo.stays, result, at) }

  latest = cargo.stays.last()
  if latest is not some(stay) or stay.carrier != carrier or stay.period.end is not none {
    fail calls.invalid(
      "{code} isn't {place_name(db, carrier)}, so it can't be unloaded from there."
    )
  }

  cut_off(cargo.stays, at) else fail calls.invalid(
    "Choose a time after {code} was loaded. If it never was, correct its records instead.",
    field: "at",
  )
}

const max_suggestions = 30

// Suggests what could be loaded. Carriers are used again, but most unloaded boxes have arrived.
export query waiting(_: Staff, db: State, kind: Kind) -> List<Text> {
  var found = db.records.all_with_key(it => it.kind, kind.name).to_list()
  found.retain(((_, cargo)) => if kind is :box {
    cargo.stays.is_empty() and cargo.delivered_at is none
  } else {
    not cargo.is_loaded()
  })

  found.truncate(max_suggestions)
  found.map(((code, _)) => code)
}

export query carriers(_: Staff, db: State, kinds: List<Kind>, search: Text) -> List<Text> {
  wanted = codes.tidy(search)
  var found = List<Text>()
  for kind in Set.of(kinds) {
    found.append(db.records.all_with_key(it => it.kind, kind.name).keys())
  }

  found.retain(code => code.contains(wanted))
  found.sort_by(code => code.size)  // An exact match is the shortest, so it's never cut off.
  found.truncate(max_suggestions)
  found
}

export query held_by(_: Staff, db: State, carrier: Text) -> List<Text> {
  whereabouts.held_now(db.records, carrier)
}

fn why_not_free(db: State, code: Str, latest: Stay) -> Text {
  place = place_name(db, latest.carrier)
  if latest.period.end is none {
    "{code} is still {place}. Unload it from there first."
  } else {
    "{code} was {place} until after that time. Choose a later one, or correct its records."
  }
}

// Gives words such as "on PAL-07".
fn place_name(db: State, carrier: Str) -> Text {
  "{recording.find(db, carrier).kind.preposition} {carrier}"
}
