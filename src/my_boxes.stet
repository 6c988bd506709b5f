// All that a sender sees. It begins from access.own_boxes, and never looks into a carrier.
import calls
import server/backend { Now, User }
import ../share/retractions { Retraction }
import ./access
import ./bulletin { Bulletin }
import ./coverage { Alert }
import ./state { Box, State }
import ./times
import ./whereabouts { Leg }

pub data MyBox { key code: Text, recipient: Text, destination: Text, legs: List<Leg> }

pub data NoticedBox { key code: Text, recipient: Text, retraction: Retraction? }

// One notice, with those of the sender's boxes that it covers or once did.
pub data MyNotice {
  key number: Int,
  bulletin: Bulletin,
  boxes: List<NoticedBox>,
  news_at: Moment,
  is_read: Bool,
}

pub data Overview { email: Text, boxes: List<MyBox>, notices: List<MyNotice>, as_of: Moment }

export query overview(user: User, db: State, now: Now) -> Overview {
  describe(db, user, access.own_boxes(db, user), now)
}

// The same, for just one box. Someone else's gets the same answer as one that doesn't exist.
export query one(user: User, db: State, now: Now, code: Text) -> Overview {
  found = access.own_boxes(db, user).filter(((own_code, _)) => own_code == code)
  if found.is_empty() { fail calls.not_found("You have no box with that code.") }
  describe(db, user, found, now)
}

// `news_at` is from the notice as it was shown, so anything that has come since stays unread.
export mutation mark_read(user: User, edit db: State, number: Int, news_at: Moment) {
  for (code, _) in access.own_boxes(db, user) {
    if db.alerts.get((number, code)) is some(alert) and alert.news_at <= news_at {
      db.alerts.put((number, code), Alert { ..alert, is_read: true })
    }
  }
}

fn describe(db: State, user: User, boxes: [(Text, Box)], now: Moment) -> Overview {
  Overview {
    email: db.addresses.get(user.id) else "",
    boxes: boxes.map(((code, box)) => MyBox {
      code,
      recipient: box.recipient,
      destination: box.destination,
      legs: whereabouts.legs(db.records, code),
    }),
    notices: notices_for(db, boxes),
    as_of: times.to_minute(now),
  }
}

// The one with the latest news comes first.
fn notices_for(db: State, boxes: [(Text, Box)]) -> List<MyNotice> {
  var alerts = Map<Int, List<(NoticedBox, Alert)>>()
  for (code, box) in boxes {
    for (key, alert) in db.alerts.all_with_key(it => it.box, code).to_list() {
      noticed = NoticedBox { code, recipient: box.recipient, retraction: alert.retraction }
      alerts.get_or_insert(key.0, []).push((noticed, alert))
    }
  }

  alerts
    .map((number, own) => my_notice(db, number, own))
    .sorted_by(it => (it.news_at, it.number))
    .reversed()
}

fn my_notice(db: State, number: Int, own: [(NoticedBox, Alert)]) -> MyNotice {
  notice = db.notices.get(number) else panic("a released notice is never deleted")
  news_at = own.map(((_, alert)) => alert.news_at).max() else panic("it has an alert")
  MyNotice {
    number,
    bulletin: bulletin.of(db.records, notice.as_of(news_at)),
    boxes: own.map(((box, _)) => box),
    news_at,
    is_read: own.all(((_, alert)) => alert.is_read),
  }
}
