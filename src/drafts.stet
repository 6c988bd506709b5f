// Writing a notice. No sender sees it until it's released.
import calls { Edit, Seen }
import server/backend { Staff, Tx }
import ../share/codes
import ../share/period { Period }
import ./access
import ./notice { Notice, Wording }
import ./state { State }
import ./times

// A notice as it's entered.
pub data Details { carrier: Text, start: Moment, end: Moment?, wording: Wording }

pub fn details_of(notice: Notice) -> Details {
  Details {
    carrier: notice.carrier,
    start: notice.period.start,
    end: notice.period.end,
    wording: notice.wording,
  }
}

// The page asks these before it shows a form, so that nobody writes what they can't save.
export query check_may_write(staff: Staff) { access.check_manager(staff.role) }

export query to_edit(staff: Staff, db: State, number: Int) -> Details {
  details_of(access.notice_to_change(db, staff.role, number, :draft))
}

// Returns the notice's number.
export mutation add(_: Staff, edit db: State, edit tx: Tx, details: Details) -> Int {
  access.check_manager(tx.role)
  db.last_notice_number += 1
  db.notices.insert(db.last_notice_number, to_draft(db, details, tx.now))
  db.last_notice_number
}

export mutation change(
  _: Staff,
  edit db: State,
  edit tx: Tx,
  number: Int,
  details: Edit<Details>,
) -> Details {
  saved = access.notice_to_change(db, tx.role, number, :draft)
  changed = to_draft(db, details.over(details_of(saved)), tx.now)
  db.notices.put(number, changed)
  details_of(changed)
}

export mutation discard(_: Staff, edit db: State, edit tx: Tx, number: Int, seen: Seen<Details>) {
  seen.check_unchanged(details_of(access.notice_to_change(db, tx.role, number, :draft)))
  db.notices.remove(number)
}

fn to_draft(db: State, details: Details, now: Moment) -> Notice {
  carrier = codes.tidy(details.carrier)
  if db.records.get(carrier)?.kind is none | some(:box) {
    fail calls.invalid("Choose a pallet, a container or a ship.", field: "carrier")
  }

  start = times.past(details.start, now, "start")
  period = Period.between(start, details.end.map(end => times.past(end, now, "end")))
    else fail calls.invalid("The end has to be after the start.", field: "end")
  Notice { carrier, period, wording: details.wording }
}
