// The times that people enter. They're kept to the minute, which is all that a screen shows.
import calls

pub fn to_minute(moment: Moment) -> Moment { moment.round_down(1m) }

// A blank field means now.
pub fn past(entered: Moment?, now: Moment, field: Str) -> Moment {
  moment = to_minute(entered else now)
  if moment > now {
    fail calls.invalid("That time hasn't come yet.", field: field)
  }

  moment
}
