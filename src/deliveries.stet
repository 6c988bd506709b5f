// The end of a box's journey. A batch is saved whole or not at all.
import calls { Seen }
import server/backend { Staff, Tx }
import ./recording
import ./records { are_over_by, Cargo, cut_off, is_cut_off, is_in, is_on_until, is_still_in, Stay }
import ./state { LogEntry, Reason, State }
import ./times

export mutation deliver(_: Staff, edit db: State, edit tx: Tx, items: List<Text>, at: Moment?) {
  moment = times.past(at, tx.now, "at")
  for code in recording.batch(items) {
    stays = stays_on_delivery(code, recording.find(db, code), moment)
    recording.save_stays(edit db, tx, code, stays, :delivered(moment))
  }
}

// A box that's still on a pallet comes off. This fails if it can't be delivered at that time.
fn stays_on_delivery(code: Str, cargo: Cargo, at: Moment) -> List<Stay> {
  spec may_end = are_over_by(cargo.stays, at)
    or any pallet: Text { is_still_in(cargo.stays, pallet, at) }
  claim succeeds == (cargo.kind is :box and cargo.delivered_at is none and may_end)
  claim if succeeds { is_cut_off(cargo.stays, result, at) }

  if cargo.kind is not :box {
    fail calls.invalid("{code} is a {cargo.kind.name}, and only a box can be delivered.")
  }

  if cargo.delivered_at is not none { fail calls.invalid("{code} has already been delivered.") }
  if cargo.stays.last() is some(latest) and latest.period.end is some(end) and end > at {
    fail calls.invalid("{code} was on {latest.carrier} until after that time.", field: "at")
  }

  cut_off(cargo.stays, at)
    else fail calls.invalid("Choose a time after {code} was loaded.", field: "at")
}

// `seen` is the delivery's time, as it was shown.
export mutation undo(
  _: Staff,
  edit db: State,
  edit tx: Tx,
  code: Text,
  seen: Seen<Moment>,
  reason: Reason,
) {
  saved = recording.find(db, code)
  delivered_at = saved.delivered_at else fail calls.invalid("{code} hasn't been delivered.")
  seen.check_unchanged(delivered_at, message: "{code} has since been delivered at another time.")

  entries = db.log.all().under(code).values()
  stays = stays_on_undoing(code, saved, entries, delivered_at, tx.now)
  recording.save_stays(edit db, tx, code, stays, :delivery_undone(reason))
}

// `entries` are the box's log, and `at` is when it was delivered.
fn stays_on_undoing(
  code: Str,
  cargo: Cargo,
  entries: [LogEntry],
  at: Moment,
  now: Moment,
) -> List<Stay> {
  proved require cargo.delivered_at == at

  // If only the delivery has it off a pallet, it's there from then on. Nothing else changes.
  claim if succeeds {
    every pallet: Text, moment: Moment {
      is_put_back = was_taken_off(entries) and is_on_until(cargo.stays, pallet, at)
      is_in(result, pallet, moment)
        == (is_in(cargo.stays, pallet, moment) or (is_put_back and at <= moment))
    }
  }

  delivery =
    entries.last_where(entry => entry.deed is :delivered(_)) else panic("a delivery is logged")
  took_it_off = delivery.removed.any(stay => stay.period.end is none)

  // A move or a correction may have changed the stay in that entry.
  var stays = copy cargo.stays
  if took_it_off and edit stays.last() is some(latest) and latest.period.end == at {
    latest.period.end = none

    // The server's clock may have been set back.
    if not latest.is_past(now) {
      fail calls.invalid("The time at which {code} was loaded hasn't come yet.")
    }
  }

  stays
}

// The latest delivery ended a stay that was still going on.
spec fn was_taken_off(entries: [LogEntry]) -> Bool {
  any position, entry in entries {
    entry.deed is :delivered(_)
      and (any stay in entry.removed { stay.period.end is none })
      and every later in position + 1..entries.size { entries[later].deed is not :delivered(_) }
  }
}
