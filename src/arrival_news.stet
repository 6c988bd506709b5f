// Who has news of a due day or a delivery. news.stet mails them.
import time { Date }
import ./changes { is_one_change }
import ./state { State }
import ./unsent { Envelope, has_unsent }

// The box is theirs, and its due day or delivery has changed. Or it has come to them or gone from
// them, with a due day, a delivery or unmailed news of those.
pub spec fn is_news_for(before: State, after: State, envelope: Envelope, code: Str) -> Bool {
  was_theirs = before.boxes.row(code)?.owner == envelope.address
  is_theirs = after.boxes.row(code)?.owner == envelope.address
  envelope.topic() is :arrivals
    and ((is_theirs and dates(before, code) != dates(after, code))
      or (was_theirs != is_theirs and is_followed(before, code)))
}

spec fn dates(db: State, code: Str) -> (Date?, Moment?) {
  (db.due_days.row(code), db.records.row(code)?.delivered_at)
}

spec fn is_followed(db: State, code: Str) -> Bool {
  db.boxes.row(code) is some(box)
    and (dates(db, code) is not (none, none)
      or has_unsent(db.unsent, Envelope.about_arrivals(box.owner), code))
}

// Pairs each box that has such news with the envelope of each sender who is to be told.
pub fn addressed(before: State, after: State) -> List<(Envelope, Text)> {
  claim every envelope: Envelope, code: Text {
    if result.has((envelope, code)) { is_news_for(before, after, envelope, code) }
  }

  claim if is_one_change(before, after) {
    every envelope: Envelope, code: Text {
      if is_news_for(before, after, envelope, code) { result.has((envelope, code)) }
    }
  }

  touched = touched_codes(before, after)
  lost = touched.filter(code => is_lost_while_followed(before, after, code))
  changed = touched.filter(
    code => is_lost_while_followed(before, after, code) or has_changed(before, after, code)
  )
  to_senders(before, lost) + to_senders(after, changed)
}

fn touched_codes(before: State, after: State) -> List<Text> {
  claim if is_one_change(before, after) {
    every code: Text {
      result.has(code)
        or (dates(before, code) == dates(after, code)
          and before.boxes.row(code)?.owner == after.boxes.row(code)?.owner)
    }
  }

  changes.keys(before.due_days, after.due_days)
    .union(changes.keys(before.records, after.records))
    .union(changes.keys(before.boxes, after.boxes))
    .keys()
}

fn has_changed(before: State, after: State, code: Str) -> Bool {
  claim result == (dates(before, code) != dates(after, code))

  before.due_days.get(code) != after.due_days.get(code)
    or before.records.get(code)?.delivered_at != after.records.get(code)?.delivered_at
}

// The box has been given away or removed, and its sender may believe something of its arrival.
fn is_lost_while_followed(before: State, after: State, code: Str) -> Bool {
  claim result
    == (before.boxes.row(code)?.owner != after.boxes.row(code)?.owner and is_followed(before, code))

  address = before.boxes.get(code)?.owner else return false
  after.boxes.get(code)?.owner != address
    and (before.due_days.has(code)
      or before.is_delivered(code)
      or unsent.has_news_of(before.unsent, Envelope.about_arrivals(address), code))
}

// A box that has been removed has no sender.
fn to_senders(db: State, codes: [Text]) -> List<(Envelope, Text)> {
  claim every envelope: Envelope, code: Text {
    result.has((envelope, code))
      == (envelope.topic() is :arrivals
        and codes.has(code)
        and db.boxes.row(code)?.owner == envelope.address)
  }

  codes
    .filter(code => db.boxes.has(code))
    .map(code => (Envelope.about_arrivals(db.sender_of(code)), code))
}

pub fn tells_of_undoing(before: State, after: State, envelope: Envelope, codes: [Text]) -> Bool {
  envelope.topic() is :arrivals
    and codes.any(code => before.is_delivered(code) and not after.is_delivered(code))
}
