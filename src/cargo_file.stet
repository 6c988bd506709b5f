// What staff see of one box or carrier.
import calls
import extra/viewers/trees
import server/backend { Now, Staff }
import ../share/codes
import ../share/kinds { Kind }
import ../share/marks { Mark }
import ../share/period { Period }
import ./account
import ./arrival { Arrival }
import ./boxes { Label }
import ./corrections { Line }
import ./records { Stay }
import ./state { Deed, State }
import ./times
import ./tracing
import ./unsent { Envelope, has_unsent }
import ./whereabouts { Leg }

pub data Summary {
  code: Text,
  kind: Kind,
  label: Label?,
  arrival: Arrival,
  mark: Mark?,  // none once the relay has taken the latest news of its due day or delivery
  legs: List<Leg>,
  lines: List<Line>,
  is_unused: Bool,
  as_of: Moment,
}

export query summary(staff: Staff, db: State, now: Now, code: Text) -> Summary {
  saved_code = codes.tidy(code)
  saved = db.records.get(saved_code)
    else fail calls.not_found("Nothing called {saved_code} is registered.")
  Summary {
    code: saved_code,
    kind: saved.kind,
    label: boxes.label_of(staff, db, saved_code),
    arrival: arrival.of(db, saved_code, now),
    mark: mark_of(db, saved_code),
    legs: whereabouts.legs(db.records, saved_code),
    lines: corrections.lines_of(saved.stays),
    is_unused: not db.has_history(saved_code),
    as_of: times.to_minute(now),
  }
}

fn mark_of(db: State, code: Str) -> Mark? {
  claim (result is not none)
    == (db.boxes.row(code) is some(box)
      and has_unsent(db.unsent, Envelope.about_arrivals(box.owner), code))

  address = try db.boxes.get(code)?.owner
  mail = try unsent.find(db.unsent, Envelope.about_arrivals(address))
  if mail.boxes.has(code) { mail.mark() } else { none }
}

pub data Contents { box_count: Int, tree: List<trees.Item> }

// What was inside at one time, or else now.
export query contents(staff: Staff, db: State, now: Now, code: Text, at: Moment?) -> Contents {
  start = times.to_minute(at else now)
  minute = Period.between(start, start + 1m) else fail calls.invalid("That time is too far off.")
  Contents {
    box_count: tracing.boxes_inside(db.records, code, minute).size,
    tree: branches(staff, db, code, minute),
  }
}

fn branches(staff: Staff, db: State, carrier: Str, minute: Period) -> List<trees.Item> {
  tracing.direct_contents(db.records, carrier, minute).map(span => {
    // allow(may-not-terminate): There are only three levels.
    children = branches(staff, db, span.code, minute)
    detail = match whereabouts.kind_of(db.records, span.code).holds() {
      some(inner) => inner.counted(children.size)
      none => boxes.label_of(staff, db, span.code)?.sender else ""
    }

    trees.Item { id: span.code, label: span.code, detail, children }
  })
}

pub data Change {
  key position: Int,
  author: Text,
  at: Moment,
  deed: Deed,
  removed: List<Stay>,
  added: List<Stay>,
}

// The newest change comes first.
export query log(_: Staff, db: State, code: Text) -> List<Change> {
  db.log.all().under(code).reversed().to_list().map(((key, entry)) => Change {
    position: key.1,
    author: account.name_of(db, entry.author_id),
    at: entry.at,
    deed: entry.deed,
    removed: entry.removed,
    added: entry.added,
  })
}
