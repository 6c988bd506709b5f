// All that a sender sees. It begins from access.own_boxes, and never looks into a carrier.
import calls
import server/backend { Now, User }
import ../share/retractions { Retraction }
import ./access { is_sender }
import ./bulletin { Bulletin }
import ./coverage { Alert }
import ./state { Box, State }
import ./times
import ./whereabouts { Leg }

pub data MyBox { key code: Text, recipient: Text, destination: Text, legs: List<Leg> }

pub data NoticedBox { key code: Text, recipient: Text, retraction: Retraction? }

// One notice, with those of the sender's boxes that it covers or once did.
pub data MyNotice {
  key number: Int,
  bulletin: Bulletin,
  boxes: List<NoticedBox>,
  news_at: Moment,
  is_read: Bool,
}

pub data Overview { email: Text, boxes: List<MyBox>, notices: List<MyNotice>, as_of: Moment }

export query overview(user: User, db: State, now: Now) -> Overview {
  claim if succeeds { is_own(db, user, result) }

  describe(db, user, access.own_boxes(db, user), now)
}

// The same, for just one box. Someone else's gets the same answer as one that doesn't exist.
export query one(user: User, db: State, now: Now, code: Text) -> Overview {
  claim if succeeds { is_own(db, user, result) }

  found = access.own_boxes(db, user).filter(((own_code, _)) => own_code == code)
  if found.is_empty() { fail calls.not_found("You have no box with that code.") }
  describe(db, user, found, now)
}

// `news_at` is from the notice as it was shown, so anything that has come since stays unread.
export mutation mark_read(user: User, edit db: State, number: Int, news_at: Moment) {
  for (code, _) in access.own_boxes(db, user) {
    if db.alerts.get((number, code)) is some(alert) and alert.news_at <= news_at {
      db.alerts.put((number, code), Alert { ..alert, is_read: true })
    }
  }
}

fn describe(db: State, user: User, boxes: [(Text, Box)], now: Moment) -> Overview {
  proved require every own in boxes { is_sender(db, user, own.0) }
  claim is_own(db, user, result)

  Overview {
    email: db.addresses.get(user.id) else "",
    boxes: boxes.map(((code, box)) => MyBox {
      code,
      recipient: box.recipient,
      destination: box.destination,
      legs: whereabouts.legs(db.records, code),
    }),
    notices: notices_for(db, boxes),
    as_of: times.to_minute(now),
  }
}

// The latest news comes first.
fn notices_for(db: State, boxes: [(Text, Box)]) -> List<MyNotice> {
  claim every notice in result { is_about(db, notice, boxes) }

  keys = boxes.flat_map(((code, _)) => db.alerts.all_with_key(it => it.box, code).keys())
  numbers = Set.of(keys.map(key => key.0)).into_list()
  numbers
    .filter_map(number => my_notice(db, number, boxes))
    .sorted_by(it => (-it.news_at.ms(), it.number))
}

fn my_notice(db: State, number: Int, boxes: [(Text, Box)]) -> MyNotice? {
  claim if result is some(notice) { is_about(db, notice, boxes) }

  var noticed = List<NoticedBox>(), news_at = Moment.epoch(), is_read = true
  for (code, box) in boxes {
    alert = db.alerts.get((number, code)) else continue
    noticed.push(NoticedBox { code, recipient: box.recipient, retraction: alert.retraction })
    news_at = max(news_at, alert.news_at)
    is_read = is_read and alert.is_read
  }

  if noticed.is_empty() { return none }
  notice = db.notices.get(number) else panic("a released notice is never deleted")
  is_affected = noticed.any(box => box.retraction is none)
  MyNotice {
    number,
    bulletin: bulletin.of(db.records, notice.as_told(is_affected, news_at)),
    boxes: noticed,
    news_at,
    is_read,
  }
}

// ## What's proved of a reply

// It lists only the user's boxes, and only the notices that one of those has had.
spec fn is_own(db: State, user: User, overview: Overview) -> Bool {
  (every box in overview.boxes { is_sender(db, user, box.code) })
    and every notice in overview.notices {
      notice.boxes.size > 0 and every box in notice.boxes {
        is_sender(db, user, box.code) and matches_alert(db, notice.number, box)
      }
    }
}

spec fn is_about(db: State, notice: MyNotice, boxes: [(Text, Box)]) -> Bool {
  notice.boxes.size > 0
    and every shown in notice.boxes { is_true_of(db, notice.number, shown, boxes) }
}

spec fn is_true_of(db: State, number: Int, shown: NoticedBox, boxes: [(Text, Box)]) -> Bool {
  boxes.any(own => own.0 == shown.code) and matches_alert(db, number, shown)
}

spec fn matches_alert(db: State, number: Int, shown: NoticedBox) -> Bool {
  db.alerts.row((number, shown.code)) is some(alert) and alert.retraction == shown.retraction
}
