// The day on which each box is due in the Philippines, if nothing delays it.
import calls
import time { Date }
import server/backend { Now, Staff }
import ../share/period { Period }
import ../share/philippines
import ./recording
import ./state { State }
import ./tracing

// Sets it for each box that's inside now, at any depth. Returns how many those are.
export mutation set_inside(_: Staff, edit db: State, now: Now, carrier: Text, due: Date) -> Int {
  if recording.find(db, carrier).kind is :box {
    fail calls.invalid("{carrier} is a box, so its due day goes on its label.")
  }

  check_near(due, now)
  inside = tracing.boxes_inside(db.records, carrier, Period { start: now })
  for code in inside { set(edit db, code, due, now) }
  inside.size
}

// A box can keep the day that it has, however old that has grown.
pub fn set(edit db: State, code: Str, due: Date?, now: Moment) {
  if db.due_days.get(code) == due { return }
  if due is some(day) {
    check_near(day, now)
    db.due_days.put(code, day)
  } else {
    db.due_days.remove(code)
  }
}

const max_days_off = 365

fn check_near(due: Date, now: Moment) {
  if time.days_between(philippines.day_at(now), due).abs() > max_days_off {
    fail calls.invalid("Choose a day within {max_days_off} days of today.", field: "due")
  }
}
