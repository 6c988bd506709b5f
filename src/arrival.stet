// When a box will come, or when it did. An expected day is worked out each time and never saved, so
// it can't fall behind the notices.
import time { Date }
import ../share/philippines
import ./coverage
import ./notice { Notice }
import ./state { State }

pub data Forecast { day: Date, may_be_later: Bool, is_overdue: Bool }

pub type Arrival = unknown | expected(Forecast) | delivered(Moment)

pub fn of(db: State, code: Str, now: Moment) -> Arrival {
  if db.records.get(code)?.delivered_at is some(at) { return :delivered(at) }
  due = db.due_days.get(code) else return :unknown
  :expected(forecast(due, delays(db, code), now))
}

fn delays(db: State, code: Str) -> List<Notice> {
  coverage.standing_notices(db.alerts, code)
    .keys()
    .map(number => db.notices.get(number) else panic("a released notice is never deleted"))
}

fn forecast(due: Date, notices: [Notice], now: Moment) -> Forecast {
  day = due.plus_days(notices.sum(notice => notice.days_late() else 0))
    else panic("no box is delayed for thousands of years")
  Forecast {
    day,
    may_be_later: notices.any(notice => notice.days_late() is none and notice.period.end is none),
    is_overdue: day < philippines.day_at(now),
  }
}
