// Releasing a notice. news.stet tells the senders.
import calls { Seen }
import codec
import sha256
import server/backend { Staff, Tx }
import ./access
import ./drafts { Details }
import ./notice { Event, Notice }
import ./state { State }
import ./tracing

// All that a manager's decision to release rests on. A ship has thousands of boxes, so `audience`
// is a hash of their codes and their senders.
pub data Preview { details: Details, audience: Text }

pub fn preview_of(db: State, notice: Notice) -> Preview {
  codes = tracing.boxes_inside(db.records, notice.carrier, notice.period).into_list().sorted()
  listing = codes.map(code => "{code}\t{db.sender_of(code)}").join("\n")
  Preview { details: drafts.details_of(notice), audience: codec.hex(sha256.sha256(listing)) }
}

export mutation release(_: Staff, edit db: State, edit tx: Tx, number: Int, seen: Seen<Preview>) {
  var notice = access.notice_to_change(db, tx.role, number, :draft)
  seen.check_unchanged(
    preview_of(db, notice),
    message: "This notice or its boxes have changed since you previewed it. Look again, and then release it.",
  )
  notice.status = :released
  notice.events.push(Event { step: :released, author_id: tx.user_id, at: tx.now })
  db.notices.put(number, notice)
}
