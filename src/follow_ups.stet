// What a manager can do with a notice once it's out. None of it changes what was first said.
import calls
import server/backend { Staff, Tx }
import ../share/period { Period }
import ./access
import ./notice { DaysLate, Event, FinalDaysLate, Message }
import ./state { State }
import ./times

// With no `days_late`, the last estimate stands.
export mutation post_update(
  _: Staff,
  edit db: State,
  edit tx: Tx,
  number: Int,
  message: Message,
  days_late: DaysLate?,
) {
  var notice = access.notice_to_change(db, tx.role, number, :released)
  notice.events.push(Event {
    step: :updated,
    author_id: tx.user_id,
    at: tx.now,
    message,
    days_late,
  })

  db.notices.put(number, notice)
}

// Any box that only went in after `at` gets a retraction. With no `days_late`, the last estimate
// stands.
export mutation end_delay(
  _: Staff,
  edit db: State,
  edit tx: Tx,
  number: Int,
  message: Message,
  at: Moment?,
  days_late: FinalDaysLate? = none,
) {
  var notice = access.notice_to_change(db, tx.role, number, :released)
  if notice.period.end is not none { fail calls.invalid("This delay has already ended.") }
  notice.period = Period.between(notice.period.start, times.past(at, tx.now, "at"))
    else fail calls.invalid("Choose a time after the delay began.", field: "at")
  notice.events.push(Event { step: :ended, author_id: tx.user_id, at: tx.now, message, days_late })
  db.notices.put(number, notice)
}

// For a notice that should never have gone out. Every box that it covers gets a retraction.
export mutation withdraw(_: Staff, edit db: State, edit tx: Tx, number: Int, message: Message) {
  var notice = access.notice_to_change(db, tx.role, number, :released)
  notice.status = :withdrawn
  notice.events.push(Event { step: :withdrawn, author_id: tx.user_id, at: tx.now, message })
  db.notices.put(number, notice)
}
