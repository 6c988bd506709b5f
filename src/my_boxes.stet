// All that a sender sees. It begins from access.own_boxes, and never looks into a carrier.
import calls
import server/backend { Now, User }
import ../share/period { all_time }
import ../share/retractions { Retraction }
import ./access { is_sender }
import ./arrival { Arrival }
import ./bulletin { Bulletin }
import ./coverage { Alert, AlertKey }
import ./notice { Notice }
import ./state { Box, State }
import ./times
import ./whereabouts { Leg }

pub data MyBox {
  key code: Text,
  recipient: Text,
  destination: Text,
  legs: List<Leg>,
  arrival: Arrival,
}

pub data NoticedBox { key code: Text, recipient: Text, retraction: Retraction? }

// One notice, with those of the sender's boxes that it covers or once did.
pub data MyNotice {
  key number: Int,
  bulletin: Bulletin,
  boxes: List<NoticedBox>,
  news_at: Moment,
  is_read: Bool,
}

pub data Overview { email: Text, boxes: List<MyBox>, notices: List<MyNotice>, as_of: Moment }

export query overview(user: User, db: State, now: Now) -> Overview {
  claim succeeds
    and is_own(db, user, result)
    and is_true(db, result)
    and has_every_alert(db, result)
  claim succeeds and every code: Text { lists(result, code) == is_sender(db, user, code) }

  describe(db, user, access.own_boxes(db, user), now)
}

const no_such_box = "You have no box with that code."

// The same, for just one box. Someone else's gets the same answer as one that doesn't exist.
export query one(user: User, db: State, now: Now, code: Text) -> Overview {
  claim succeeds == is_sender(db, user, code)
  claim if fails refusal {
    refusal is calls.CallError(error) and error == calls.not_found(no_such_box)
  }

  claim if succeeds {
    is_own(db, user, result) and is_true(db, result) and has_every_alert(db, result)
  }

  claim if succeeds {
    every other: Text { lists(result, other) == (other == code) }
  }

  found = access.own_boxes(db, user).filter(((own_code, _)) => own_code == code)
  if found.is_empty() { fail calls.not_found(no_such_box) }
  describe(db, user, found, now)
}

// `news_at` is from the notice as it was shown, so anything that has come since stays unread.
export mutation mark_read(user: User, edit db: State, number: Int, news_at: Moment) {
  claim every key: AlertKey {
    db.alerts.row(key)
      == if key.0 == number and is_sender(old db, user, key.1) {
        after_reading((old db).alerts.row(key), news_at)
      } else {
        (old db).alerts.row(key)
      }
  }

  boxes = access.own_boxes(db, user)
  for done, (code, _) in boxes {
    invariant every key: AlertKey {
      db.alerts.row(key)
        == if key.0 == number and boxes[..done].any(own => own.0 == key.1) {
          after_reading((old db).alerts.row(key), news_at)
        } else {
          (old db).alerts.row(key)
        }
    }

    if db.alerts.get((number, code)) is some(alert) and alert.news_at <= news_at {
      db.alerts.put((number, code), Alert { ..alert, is_read: true })
    }
  }
}

fn describe(db: State, user: User, boxes: [(Text, Box)], now: Moment) -> Overview {
  proved require every own in boxes {
    is_sender(db, user, own.0) and access.label(db, own.0) == own.1
  }

  claim is_own(db, user, result)
  claim is_true(db, result)
  claim has_every_alert(db, result)
  claim every code: Text { lists(result, code) == boxes.any(own => own.0 == code) }

  as_of = times.to_minute(now)
  Overview {
    email: db.addresses.get(user.id) else "",
    boxes: my_boxes(db, boxes, as_of),
    notices: notices_for(db, boxes),
    as_of,
  }
}

fn my_boxes(db: State, boxes: [(Text, Box)], now: Moment) -> List<MyBox> {
  proved require every own in boxes { access.label(db, own.0) == own.1 }
  claim result.map(box => box.code) == boxes.map(own => own.0)
  claim every box in result { is_true_box(db, box, now) }

  boxes.map(((code, box)) => MyBox {
    code,
    recipient: box.recipient,
    destination: box.destination,
    legs: whereabouts.legs(db.records, code),
    arrival: arrival.of(db, code, now),
  })
}

// The latest news comes first.
fn notices_for(db: State, boxes: [(Text, Box)]) -> List<MyNotice> {
  proved require every own in boxes { access.label(db, own.0) == own.1 }
  claim every notice in result { is_about(db, notice, boxes) and is_true_notice(db, notice) }
  claim every own in boxes { has_alerts_of(db, result, own.0) }

  numbers = notice_numbers(db, boxes)
  var notices = List<MyNotice>()
  for done, number in numbers {
    invariant every notice in notices { is_about(db, notice, boxes) and is_true_notice(db, notice) }
    invariant every own in boxes {
      every earlier in numbers[..done] {
        if db.alerts.row((earlier, own.0)) is not none {
          any notice in notices { names(notice, earlier, own.0) }
        }
      }
    }

    if my_notice(db, number, boxes) is some(notice) { notices.push(notice) }
  }

  notices.sorted_by(it => (-it.news_at.ms(), it.number))
}

fn notice_numbers(db: State, boxes: [(Text, Box)]) -> List<Int> {
  claim every own in boxes {
    every number: Int {
      if db.alerts.row((number, own.0)) is not none { result.has(number) }
    }
  }

  keys = coverage.of_boxes(db.alerts, boxes.map(((code, _)) => code))
  Set.of(keys.map(key => key.0)).into_list()
}

fn my_notice(db: State, number: Int, boxes: [(Text, Box)]) -> MyNotice? {
  proved require every own in boxes { access.label(db, own.0) == own.1 }
  claim if result is some(notice) { is_about(db, notice, boxes) and is_true_notice(db, notice) }
  claim every own in boxes {
    if db.alerts.row((number, own.0)) is not none {
      result is some(notice) and names(notice, number, own.0)
    }
  }

  alerted = boxes.filter_map(
    ((code, box)) => db.alerts.get((number, code)).map(alert => (code, box.recipient, alert))
  )
  news_at = try alerted.map(it => it.2.news_at).max()
  notice = db.notices.get(number) else panic("a released notice is never deleted")
  posts_heard = try alerted.map(it => it.2.posts_heard(notice)).max()
  is_read = alerted.all(it => it.2.is_read)
  noticed = alerted.map(((code, recipient, alert)) => NoticedBox {
    code,
    recipient,
    retraction: alert.retraction,
  })

  MyNotice {
    number,
    bulletin: bulletin.of(db.records, notice.as_told(posts_heard)),
    boxes: noticed,
    news_at,
    is_read,
  }
}

// ## What's proved of a reply

// It lists only the user's boxes, and only the notices that one of those has had.
spec fn is_own(db: State, user: User, overview: Overview) -> Bool {
  (every box in overview.boxes { is_sender(db, user, box.code) })
    and every notice in overview.notices {
      notice.boxes.size > 0 and every box in notice.boxes {
        is_sender(db, user, box.code) and matches_alert(db, notice.number, box)
      }
    }
}

spec fn is_about(db: State, notice: MyNotice, boxes: [(Text, Box)]) -> Bool {
  notice.boxes.size > 0
    and every shown in notice.boxes { is_true_of(db, notice.number, shown, boxes) }
}

spec fn is_true_of(db: State, number: Int, shown: NoticedBox, boxes: [(Text, Box)]) -> Bool {
  boxes.any(own => own.0 == shown.code) and matches_alert(db, number, shown)
}

spec fn matches_alert(db: State, number: Int, shown: NoticedBox) -> Bool {
  db.alerts.row((number, shown.code)) is some(alert) and alert.retraction == shown.retraction
}

spec fn lists(overview: Overview, code: Str) -> Bool {
  any box in overview.boxes { box.code == code }
}

// No notice or retraction is left out for a box that it lists.
spec fn has_every_alert(db: State, overview: Overview) -> Bool {
  every box in overview.boxes { has_alerts_of(db, overview.notices, box.code) }
}

spec fn has_alerts_of(db: State, notices: [MyNotice], code: Str) -> Bool {
  every number: Int {
    if db.alerts.row((number, code)) is not none {
      any notice in notices { names(notice, number, code) }
    }
  }
}

spec fn names(notice: MyNotice, number: Int, code: Str) -> Bool {
  notice.number == number and any box in notice.boxes { box.code == code }
}

// What it says of each box and notice is what's saved for that one.
spec fn is_true(db: State, overview: Overview) -> Bool {
  (every box in overview.boxes { is_true_box(db, box, overview.as_of) })
    and every notice in overview.notices { is_true_notice(db, notice) }
}

spec fn is_true_box(db: State, shown: MyBox, now: Moment) -> Bool {
  access.label(db, shown.code) is some(label)
    and shown.recipient == label.recipient
    and shown.destination == label.destination
    and whereabouts.is_journey(db.records, shown.code, all_time, shown.legs)
    and shown.arrival == arrival.of(db, shown.code, now)
}

spec fn is_true_notice(db: State, shown: MyNotice) -> Bool {
  db.notices.row(shown.number) is some(notice)
    and has_its_posts(db, shown, notice)
    and (every box in shown.boxes {
      access.label(db, box.code)?.recipient == box.recipient
        and db.alerts.row((shown.number, box.code)) is some(alert)
        and alert.news_at <= shown.news_at
    })
    and (any box in shown.boxes {
      db.alerts.row((shown.number, box.code))?.news_at == shown.news_at
    })
    and shown.is_read
      == every box in shown.boxes { db.alerts.row((shown.number, box.code))?.is_read == true }
}

// It has each post that's for one of its boxes, and no other.
spec fn has_its_posts(db: State, shown: MyNotice, notice: Notice) -> Bool {
  count = shown.bulletin.posts.size
  count <= notice.events.size
    and bulletin.tells(shown.bulletin, notice.as_told(count))
    and (every box in shown.boxes {
      db.alerts.row((shown.number, box.code)) is some(alert) and alert.posts_heard(notice) <= count
    })
    and any box in shown.boxes {
      db.alerts.row((shown.number, box.code)) is some(alert) and alert.posts_heard(notice) == count
    }
}

spec fn after_reading(saved: Alert?, news_at: Moment) -> Alert? {
  alert = try saved
  Alert { ..alert, is_read: alert.is_read or alert.news_at <= news_at }
}
