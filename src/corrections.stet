// Correcting an item's loading records. They're replaced all at once, so that moving the time at
// which a box changed pallets never leaves it on both, or on neither, in between.
import calls { Edit }
import server/backend { Now, Staff, Tx }
import ../share/codes
import ../share/period { Period }
import ./coverage
import ./disturbance { is_disturbed }
import ./recording
import ./records { Cargo, Stay }
import ./state { Reason, State }
import ./times

// A stay as it's entered, which may not make sense yet.
pub data Line { key id: Int, carrier: Text, start: Moment, end: Moment? }

pub fn lines_of(stays: [Stay]) -> List<Line> {
  stays.map(stay => Line {
    id: stay.period.start.seconds(),
    carrier: stay.carrier,
    start: stay.period.start,
    end: stay.period.end,
  })
}

export mutation correct(
  _: Staff,
  edit db: State,
  edit tx: Tx,
  code: Text,
  lines: Edit<List<Line>>,
  reason: Reason,
) -> List<Line> {
  saved = copy recording.find(db, code).stays
  stays = to_stays(db, code, lines.over(lines_of(saved)), tx.now)
  if stays == saved { fail calls.invalid("Nothing has been changed.") }
  recording.save_stays(edit db, tx, code, stays, :corrected(reason))
  lines_of(stays)
}

// How many boxes a correction would add to one notice, and how many it would retract it for.
pub data Effect { key number: Int, headline: Text, added: Int, retracted: Int }

// Senders are mailed as soon as a correction is saved, so staff see this first. It's none while the
// lines don't make sense.
export query effects(
  _: Staff,
  db: State,
  now: Now,
  code: Text,
  lines: List<Line>,
) -> List<Effect>? {
  stays = to_stays(db, code, lines, now) catch _ { return none }
  var corrected = copy db.records

  // allow(lost-edit): This is a dry run.
  corrected.put(code, Cargo { ..recording.find(db, code), stays })

  var found = List<Effect>()
  for (number, notice) in db.notices.all().to_list() {
    if not is_disturbed(db.records, corrected, Set.of([code]), notice) { continue }
    alerted = coverage.alerted_boxes(db.alerts, number)
    covered = coverage.covered_boxes(corrected, db.notices, number)
    (added, retracted) = (covered.difference(alerted).size, alerted.difference(covered).size)
    if added + retracted > 0 {
      found.push(Effect { number, headline: notice.wording.headline, added, retracted })
    }
  }

  found
}

// Checks the lines, and puts them in order.
fn to_stays(db: State, code: Str, lines: [Line], now: Moment) -> List<Stay> {
  claim if succeeds {
    every stay in result { stay.is_past(now) }
  }

  stays = lines.map(line => to_stay(db, code, line, now)).sorted_by(stay => stay.period.start)
  for next in 1..stays.size {
    (earlier, later) = (stays[next - 1], stays[next])
    if not earlier.period.is_over_by(later.period.start) {
      fail calls.invalid(
        "{code} has to leave {earlier.carrier} before its time in {later.carrier} begins."
      )
    }
  }

  if recording.find(db, code).delivered_at is some(at) and not records.are_over_by(stays, at) {
    fail calls.invalid("{code} has to be unloaded by the time that it was delivered.")
  }

  stays
}

fn to_stay(db: State, code: Str, line: Line, now: Moment) -> Stay {
  claim if succeeds { result.is_past(now) }

  carrier = codes.tidy(line.carrier)
  recording.check_fits(db, code, carrier)
  period = Period.between(times.to_minute(line.start), line.end.map(times.to_minute))
    else fail calls.invalid("{code} has to be unloaded from {carrier} after it's loaded.")
  stay = Stay { carrier, period }
  if not stay.is_past(now) { fail calls.invalid("A time for {carrier} hasn't come yet.") }
  stay
}
