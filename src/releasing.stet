// Releasing a notice. news.stet tells the senders.
import calls { Seen }
import codec
import sha256
import server/backend { Staff, Tx }
import ./access
import ./drafts { Details }
import ./notice { Event, Notice }
import ./roles { Role }
import ./state { State }
import ./tracing { is_ever_inside }

// All that a manager's decision to release rests on. A ship has thousands of boxes, so `audience`
// is a hash of their codes and their senders.
pub data Preview { details: Details, audience: Text }

pub fn preview_of(db: State, notice: Notice) -> Preview {
  claim shows(result, db, notice)

  Preview { details: drafts.details_of(notice), audience: fingerprint(readers(db, notice)) }
}

spec fn shows(preview: Preview, db: State, notice: Notice) -> Bool {
  preview.details.carrier == notice.carrier
    and preview.details.start == notice.period.start
    and preview.details.end == notice.period.end
    and preview.details.wording == notice.wording
    and preview.audience == fingerprint(readers(db, notice))
}

// Returns the code of each box that the notice would cover, with its sender's address.
fn readers(db: State, notice: Notice) -> List<(Text, Text)> {
  claim every code: Text, address: Text {
    result.has((code, address))
      == (db.records.row(code)?.kind == :box
        and is_ever_inside(db.records, code, notice.carrier, notice.period)
        and db.boxes.row(code)?.owner == address)
  }

  codes = tracing.boxes_inside(db.records, notice.carrier, notice.period).into_list().sorted()
  codes.map(code => (code, db.sender_of(code)))
}

// Neither a code nor an address can have a tab or a line break, so different lists don't run
// together.
fn fingerprint(listed: [(Text, Text)]) -> Text {
  codec.hex(sha256.sha256(listed.map(((code, address)) => "{code}\t{address}").join("\n")))
}

export mutation release(_: Staff, edit db: State, edit tx: Tx, number: Int, seen: Seen<Preview>) {
  // A manager's release is refused only if their preview is out of date.
  claim succeeds
    == (tx.role >= Role.manager.rank()
      and (old db).notices.row(number) is some(draft)
      and draft.status is :draft
      and shows(seen.value, old db, draft))

  // What goes out is what they saw, and nothing else changes.
  claim if succeeds {
    db.notices.row(number) is some(sent)
      and sent.status is :released
      and shows(seen.value, old db, sent)
  }

  claim identical(db, State { ..old db, notices: db.notices })
  claim db.notices.differs_only_at((old db).notices, number)

  var notice = access.notice_to_change(db, tx.role, number, :draft)
  seen.check_unchanged(
    preview_of(db, notice),
    message: "This notice or its boxes have changed since you previewed it. Look again, and then release it.",
  )
  notice.status = :released
  notice.events.push(Event { step: :released, author_id: tx.user_id, at: tx.now })
  db.notices.put(number, notice)
}
