// Correcting an item's loading records. They're replaced all at once, so that moving the time at
// which a box changed pallets never leaves it on both, or on neither, in between.
import calls { Edit }
import server/backend { Staff, Tx }
import ../share/codes
import ../share/period { Period }
import ./loading
import ./records { Stay }
import ./state { Reason, State }
import ./times

// A stay as it's entered, which may not make sense yet.
pub data Line { key id: Int, carrier: Text, start: Moment, end: Moment? }

pub fn lines_of(stays: [Stay]) -> List<Line> {
  stays.map(stay => Line {
    id: stay.period.start.seconds(),
    carrier: stay.carrier,
    start: stay.period.start,
    end: stay.period.end,
  })
}

export mutation correct(
  _: Staff,
  edit db: State,
  edit tx: Tx,
  code: Text,
  lines: Edit<List<Line>>,
  reason: Reason,
) -> List<Line> {
  saved = copy loading.find(db, code).stays
  stays = to_stays(db, code, lines.over(lines_of(saved)), tx.now)
  if stays == saved { fail calls.invalid("Nothing has been changed.") }
  loading.save_stays(edit db, edit tx, code, stays, :corrected(reason))
  lines_of(stays)
}

// Checks the lines, and puts them in order.
fn to_stays(db: State, code: Str, lines: [Line], now: Moment) -> List<Stay> {
  stays = lines.map(line => to_stay(db, code, line, now)).sorted_by(stay => stay.period.start)
  for next in 1..stays.size {
    (earlier, later) = (stays[next - 1], stays[next])
    if not earlier.period.is_over_by(later.period.start) {
      fail calls.invalid(
        "{code} has to leave {earlier.carrier} before its time in {later.carrier} begins."
      )
    }
  }

  stays
}

fn to_stay(db: State, code: Str, line: Line, now: Moment) -> Stay {
  carrier = codes.tidy(line.carrier)
  loading.check_fits(db, code, carrier)
  period = Period.between(times.to_minute(line.start), line.end.map(times.to_minute))
    else fail calls.invalid("{code} has to be unloaded from {carrier} after it's loaded.")
  stay = Stay { carrier, period }
  if not stay.is_past(now) { fail calls.invalid("A time for {carrier} hasn't come yet.") }
  stay
}
