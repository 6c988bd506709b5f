// Which boxes each notice covers. That follows from the loading records, but it's saved as well, as
// alerts, since a retraction needs to know who was once told.
import server/store
import ../share/retractions { Retraction }
import ./notice { Notice, Notices }
import ./records { Records }
import ./tracing { is_ever_inside }

// What one box's sender has been told about one notice.
pub data Alert {
  retraction: Retraction? = none,
  news_at: Moment,
  is_read: Bool = false,
  posts_at_retraction: Size? = none,  // how many the notice had by then
}

// How many of the notice's posts are for this box's sender. Those after a retraction aren't.
pub fn Alert.posts_heard(self, notice: Notice) -> Size {
  claim @retraction is not none or result == notice.events.size
  claim if @retraction is not none and @posts_at_retraction is some(count) { result == count }

  if @retraction is none { return notice.events.size }

  // A retraction that an older release saved has only its time to go by.
  @posts_at_retraction else notice.events.count(event => event.at <= @news_at)
}

// The notice's number and the box's code.
pub type AlertKey = (Int, Text)

pub data AlertIndexes { box: store.Index<Text> }

pub AlertIndexes is store.Indexes<(Int, Text), Alert> {
  fn add_keys(edit self, key: (Int, Text), _alert: Alert) { @box.add(key.1) }
}

pub type Alerts = store.Table<(Int, Text), Alert, store.InMemory, AlertIndexes>

pub spec fn covers(records: Records, notices: Notices, number: Int, code: Str) -> Bool {
  notices.row(number) is some(notice)
    and notice.status is :released
    and records.row(code)?.kind == :box
    and is_ever_inside(records, code, notice.carrier, notice.period)
}

pub spec fn stands(alerts: Alerts, number: Int, code: Str) -> Bool {
  alerts.row((number, code)) is some(alert) and alert.retraction is none
}

pub spec fn keeps_all(before: Alerts, after: Alerts) -> Bool {
  every key: AlertKey { before.row(key) is none or after.row(key) is not none }
}

pub fn covered_boxes(records: Records, notices: Notices, number: Int) -> Set<Text> {
  claim every code: Text { result.has(code) == covers(records, notices, number, code) }

  if notices.get(number) is some(notice) and notice.status is :released {
    tracing.boxes_inside(records, notice.carrier, notice.period)
  } else {
    Set<Text>()
  }
}

// The boxes whose senders have been told of this notice, and have had no retraction.
pub fn alerted_boxes(alerts: Alerts, number: Int) -> Set<Text> {
  claim every code: Text { result.has(code) == stands(alerts, number, code) }

  keys = alerts.all().under(number).keys()
  var codes = Set<Text>()
  for done, key in keys {
    invariant every code: Text {
      codes.has(code) == (keys[..done].has((number, code)) and stands(alerts, number, code))
    }

    if alerts.get(key) is some(alert) and alert.retraction is none { codes.add(key.1) }
  }

  codes
}

// The same from the box's side: the numbers of the notices that stand for it.
pub fn standing_notices(alerts: Alerts, code: Str) -> Set<Int> {
  claim every number: Int { result.has(number) == stands(alerts, number, code) }

  keys = of_boxes(alerts, [code])
  var numbers = Set<Int>()
  for done, key in keys {
    invariant every number: Int {
      numbers.has(number) == (keys[..done].has((number, code)) and stands(alerts, number, code))
    }

    if is_standing(alerts, key) { numbers.add(key.0) }
  }

  numbers
}

pub fn is_standing(alerts: Alerts, key: AlertKey) -> Bool {
  alerts.get(key) is some(alert) and alert.retraction is none
}

pub fn of_notices(alerts: Alerts, numbers: [Int]) -> List<AlertKey> {
  claim every key: AlertKey {
    result.has(key) == (alerts.row(key) is not none and numbers.has(key.0))
  }

  var keys = List<AlertKey>()
  for done, number in numbers {
    invariant every key: AlertKey {
      keys.has(key) == (alerts.row(key) is not none and numbers[..done].has(key.0))
    }

    keys.append(alerts.all().under(number).keys())
  }

  keys
}

pub fn of_boxes(alerts: Alerts, codes: [Text]) -> List<AlertKey> {
  claim every key: AlertKey {
    result.has(key) == (alerts.row(key) is not none and codes.has(key.1))
  }

  var keys = List<AlertKey>()
  for done, code in codes {
    invariant every key: AlertKey {
      keys.has(key) == (alerts.row(key) is not none and codes[..done].has(key.1))
    }

    keys.append(alerts.all_with_key(it => it.box, code).keys())
  }

  keys
}

// Makes one notice's alerts agree with the records.
pub fn refresh(
  edit alerts: Alerts,
  records: Records,
  notices: Notices,
  number: Int,
  why: Retraction,
  now: Moment,
) {
  claim every code: Text {
    stands(alerts, number, code) == covers(records, notices, number, code)
  }

  // A box that's no longer covered is told why, and has the posts so far. Other notices are left
  // alone.
  claim every code: Text {
    if stands(old alerts, number, code) and not stands(alerts, number, code) {
      alerts.row((number, code)) is some(alert)
        and alert.retraction == why
        and alert.posts_at_retraction == notices.row(number)?.events.size
    }
  }

  claim every other: Int, code: Text {
    other == number or alerts.row((other, code)) == (old alerts).row((other, code))
  }

  // Nobody is told the same thing again.
  claim every code: Text {
    if stands(alerts, number, code) == stands(old alerts, number, code) {
      alerts.row((number, code)) == (old alerts).row((number, code))
    }
  }

  // No alert vanishes, so whoever was told wrongly is left with a retraction.
  claim keeps_all(old alerts, alerts)

  (covered, alerted) = (covered_boxes(records, notices, number), alerted_boxes(alerts, number))
  added = covered.keys().filter(code => not alerted.has(code))
  dropped = alerted.keys().filter(code => not covered.has(code))
  put_all(edit alerts, number, added, Alert { news_at: now })
  posts_at_retraction = notices.get(number)?.events.size
  put_all(edit alerts, number, dropped, Alert {
    retraction: why,
    news_at: now,
    posts_at_retraction,
  })
}

fn put_all(edit alerts: Alerts, number: Int, codes: [Text], alert: Alert) {
  claim every other: Int, code: Text {
    alerts.row((other, code))
      == if other == number and codes.has(code) {
        some(alert)
      } else {
        (old alerts).row((other, code))
      }
  }

  for code in codes { alerts.put((number, code), alert) }
}

pub fn mark_unread(edit alerts: Alerts, keys: [AlertKey], now: Moment) {
  claim every key: AlertKey {
    alerts.row(key)
      == if keys.has(key) and (old alerts).row(key) is some(alert) {
        some(Alert { ..alert, news_at: now, is_read: false })
      } else {
        (old alerts).row(key)
      }
  }

  for key in keys {
    if alerts.get(key) is some(alert) {
      alerts.put(key, Alert { ..alert, news_at: now, is_read: false })
    }
  }
}
