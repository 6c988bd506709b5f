// When a box will come, or when it did. An expected day is worked out each time and never saved, so
// it can't fall behind the notices.
import time { Date }
import ../share/philippines
import ./coverage { covers, standing_notices }
import ./exactness { is_exact }
import ./notice { Notices }
import ./state { State }

pub data Forecast { day: Date, may_be_later: Bool, is_overdue: Bool }

pub type Arrival = unknown | expected(Forecast) | delivered(Moment)

pub fn of(db: State, code: Str, now: Moment) -> Arrival {
  claim match result {
    :delivered(at) => db.records.row(code)?.delivered_at == at
    :unknown => db.records.row(code)?.delivered_at is none and db.due_days.row(code) is none
    :expected(_) => db.records.row(code)?.delivered_at is none
  }

  // An expected day counts exactly the notices that cover its box.
  claim if result is :expected(shown) {
    numbers = standing_notices(db.alerts, code)
    counts(db, code, numbers, shown)
      and (not is_exact(db) or every number: Int {
        numbers.has(number) == covers(db.records, db.notices, number, code)
      })
  }

  // No delay makes it early. It's overdue from 16:00 UTC on its day, and not before.
  claim if result is :expected(shown) {
    db.due_days.row(code) is some(due) and due.day_number() <= shown.day.day_number()
  }

  claim if result is :expected(shown) and now.ms() < time.max_millis - 86_400_000 {
    shown.is_overdue == (now >= shown.day.start_of_day() + 16h)
  }

  if db.records.get(code)?.delivered_at is some(at) { return :delivered(at) }
  due = db.due_days.get(code) else return :unknown
  :expected(forecast(due, db.notices, standing_notices(db.alerts, code).keys(), now))
}

fn forecast(due: Date, notices: Notices, numbers: [Int], now: Moment) -> Forecast {
  claim result.day.day_number()
    == due.day_number() + numbers.sum(number => days_added(notices, number))
  claim result.day.day_number() >= due.day_number()
  claim result.may_be_later == any number in numbers { is_open_ended(notices, number) }
  claim result.is_overdue == (result.day < philippines.day_at(now))

  var days_late = 0, may_be_later = false
  for done, number in numbers {
    invariant 0 <= days_late
      and days_late == numbers[..done].sum(earlier => days_added(notices, earlier))
    invariant may_be_later == any earlier in numbers[..done] { is_open_ended(notices, earlier) }

    notice = notices.get(number) else panic("a released notice is never deleted")
    match notice.days_late() {
      some(days) => days_late += days
      none => if notice.period.end is none { may_be_later = true }
    }
  }

  day = due.plus_days(days_late) else panic("no box is delayed for thousands of years")
  Forecast { day, may_be_later, is_overdue: day < philippines.day_at(now) }
}

// ## What's proved of an expected day

// It has the latest estimate of each of these notices, once.
spec fn counts(db: State, code: Str, numbers: Set<Int>, shown: Forecast) -> Bool {
  db.due_days.row(code) is some(due)
    and shown.day.day_number()
      == due.day_number() + numbers.keys().sum(number => days_added(db.notices, number))
    and shown.may_be_later == any number in numbers.keys() { is_open_ended(db.notices, number) }
}

spec fn days_added(notices: Notices, number: Int) -> Int {
  if notices.row(number) is some(notice) and notice.days_late() is some(days) { days } else { 0 }
}

spec fn is_open_ended(notices: Notices, number: Int) -> Bool {
  notices.row(number) is some(notice) and notice.days_late() is none and notice.period.end is none
}
