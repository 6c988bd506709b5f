// Tells senders what a change means for them. It runs at the end of every change, in the same
// transaction, so no mutation can forget to.
import server/saved_state { Tx }
import ./arrival_news
import ./changes { is_one_change }
import ./coverage { AlertKey, Alerts, is_standing, stands }
import ./exactness { is_exact }
import ./outbox
import ./refreshing
import ./state { State }
import ./unsent { Envelope, has_unsent }

pub fn spread(before: State, edit after: State, edit tx: Tx) {
  // Whatever a mutation does to the records and the notices, each notice ends up with just its
  // boxes.
  claim if is_one_change(before, old after)
      and is_exact(before)
      and tells_nobody(before, old after) {
    is_exact(after)
  }

  claim coverage.keeps_all((old after).alerts, after.alerts)

  // A box that stays retracted gets no more posts.
  claim every number: Int, code: Text {
    if is_retracted((old after).alerts, number, code) and is_retracted(after.alerts, number, code) {
      after.alerts.row((number, code))?.posts_at_retraction
        == (old after).alerts.row((number, code))?.posts_at_retraction
    }
  }

  // Senders are told once, and only after their alerts are up to date.
  claim announce.calls.size == 1
  claim before announce(_, _, _) { refreshing.refresh_all called }

  refreshing.refresh_all(before, edit after.alerts, after.records, after.notices, tx.now)
  announce(before, edit after, edit tx)
  remember_former_senders(before, edit after, tx.now)
}

// The mutation has neither added an alert that stands, nor retracted one.
spec fn tells_nobody(before: State, after: State) -> Bool {
  every number: Int, code: Text {
    stands(before.alerts, number, code) == stands(after.alerts, number, code)
  }
}

spec fn is_retracted(alerts: Alerts, number: Int, code: Str) -> Bool {
  alerts.row((number, code)) is some(alert) and alert.retraction is not none
}

// ## Who has news

// The notice has begun or ceased to cover the box. Or it still does, and has a new post, or the box
// has a new sender. Or it once did, and the box is back with someone who may have been told so.
spec fn has_news(before: State, after: State, number: Int, code: Str) -> Bool {
  stands(before.alerts, number, code) != stands(after.alerts, number, code)
    or (stands(after.alerts, number, code)
      and (has_new_post(before, after, number) or has_new_sender(before, after, code)))
    or (after.alerts.row((number, code)) is not none and has_come_back(before, after, code))
}

spec fn has_new_post(before: State, after: State, number: Int) -> Bool {
  before.notices.row(number)?.events.size != after.notices.row(number)?.events.size
}

spec fn has_new_sender(before: State, after: State, code: Str) -> Bool {
  before.boxes.row(code)?.owner != after.boxes.row(code)?.owner
}

spec fn has_come_back(before: State, after: State, code: Str) -> Bool {
  has_new_sender(before, after, code)
    and after.boxes.row(code) is some(box)
    and before.former_senders.row((code, box.owner)) is not none
}

// The box has been taken from a sender while the notice covered it, or before they were mailed its
// retraction.
spec fn is_lost_while_alerted(before: State, after: State, number: Int, code: Str) -> Bool {
  has_new_sender(before, after, code)
    and before.boxes.row(code) is some(box)
    and before.alerts.row((number, code)) is some(alert)
    and (alert.retraction is none
      or has_unsent(before.unsent, Envelope.about_notice(number, box.owner), code))
}

spec fn is_news_for(before: State, after: State, envelope: Envelope, code: Str) -> Bool {
  match envelope.topic() {
    :arrivals => arrival_news.is_news_for(before, after, envelope, code)
    :notice(number) => {
      was_theirs = before.boxes.row(code)?.owner == envelope.address
      is_theirs = after.boxes.row(code)?.owner == envelope.address
      (is_theirs and has_news(before, after, number, code))
        or (was_theirs and is_lost_while_alerted(before, after, number, code))
    }
  }
}

spec fn is_owed(before: State, after: State, envelope: Envelope) -> Bool {
  any code: Text { is_news_for(before, after, envelope, code) }
}

fn announce(before: State, edit after: State, edit tx: Tx) {
  // Everyone with news is mailed once, and nobody else is.
  claim before outbox.queue(_, _, envelope, _, _, _) {
    is_owed(before, old after, envelope) and not outbox.queue(_, _, envelope, _, _, _) called
  }

  claim if is_one_change(before, old after) {
    every envelope: Envelope {
      if is_owed(before, old after, envelope) { outbox.queue(_, _, envelope, _, _, _) called }
    }
  }

  // Each piece of news is saved as unsent, and none that was already there is dropped.
  claim if is_one_change(before, old after) {
    every envelope: Envelope, code: Text {
      has_unsent(after.unsent, envelope, code)
        == (has_unsent((old after).unsent, envelope, code)
          or (is_news_for(before, old after, envelope, code) and not envelope.is_made_up()))
    }
  }

  // News makes an alert unread, and nothing else does.
  claim every number: Int, code: Text {
    if not has_news(before, old after, number, code) {
      after.alerts.row((number, code)) == (old after).alerts.row((number, code))
    } else if is_one_change(before, old after) {
      after.alerts.row((number, code))?.is_read != true
    }
  }

  claim identical(after, State { ..old after, alerts: after.alerts, unsent: after.unsent })
  claim every key: AlertKey {
    after.alerts.row(key).map(it => (it.retraction, it.posts_at_retraction))
      == (old after).alerts.row(key).map(it => (it.retraction, it.posts_at_retraction))
  }

  news = alerts_with_news(before, after)
  mail = envelopes(before, after, news)
  coverage.mark_unread(edit after.alerts, news, tx.now)
  for envelope, codes in mail {
    invariant every other: Envelope, code: Text {
      has_unsent(after.unsent, other, code)
        == (has_unsent((old after).unsent, other, code)
          or (lists(mail, other, code) and not _rest.has(other) and not other.is_made_up()))
    }

    is_undoing = arrival_news.tells_of_undoing(before, after, envelope, codes)
    outbox.queue(edit after.unsent, edit tx, envelope, codes, tx.now, is_undoing)
  }
}

// Returns the boxes that each sender has news of, with those that they've lost.
fn envelopes(before: State, after: State, news: [AlertKey]) -> Map<Envelope, List<Text>> {
  proved require every key in news { has_news(before, after, key.0, key.1) }
  claim every envelope, _ in result { is_owed(before, after, envelope) }
  claim every envelope: Envelope, code: Text {
    if lists(result, envelope, code) { is_news_for(before, after, envelope, code) }
  }

  claim if is_one_change(before, after) and has_all_news(before, after, news) {
    every envelope: Envelope, code: Text {
      if is_news_for(before, after, envelope, code) { lists(result, envelope, code) }
    }
  }

  by_envelope(
    addressed(after, news)
      + addressed(before, alerts_lost(before, after))
      + arrival_news.addressed(before, after)
  )
}

spec fn has_all_news(before: State, after: State, keys: [AlertKey]) -> Bool {
  every number: Int, code: Text {
    if has_news(before, after, number, code) { keys.has((number, code)) }
  }
}

// This doesn't go by an alert's time, since two changes can be made in one millisecond.
fn alerts_with_news(before: State, after: State) -> List<AlertKey> {
  claim every key in result { has_news(before, after, key.0, key.1) }
  claim if is_one_change(before, after) { has_all_news(before, after, result) }

  touched_alerts(before, after).keys().filter(key => is_news(before, after, key))
}

// Those that have changed, and those whose notice or label has.
fn touched_alerts(before: State, after: State) -> Set<AlertKey> {
  claim if is_one_change(before, after) {
    every number: Int, code: Text {
      if has_news(before, after, number, code) { result.has((number, code)) }
    }
  }

  var keys = changes.keys(before.alerts, after.alerts)
  keys.extend(coverage.of_notices(after.alerts, changes.keys(before.notices, after.notices).keys()))
  keys.extend(coverage.of_boxes(after.alerts, changes.keys(before.boxes, after.boxes).keys()))
  keys
}

fn is_news(before: State, after: State, key: AlertKey) -> Bool {
  claim result == has_news(before, after, key.0, key.1)

  (number, code) = key
  if is_standing(before.alerts, key) != is_standing(after.alerts, key) { return true }
  (old_sender, sender) = (before.boxes.get(code)?.owner, after.boxes.get(code)?.owner)
  if is_standing(after.alerts, key) {
    return old_sender != sender
      or before.notices.get(number)?.events.size != after.notices.get(number)?.events.size
  }

  after.alerts.has(key)
    and old_sender != sender
    and sender is some(address)
    and before.former_senders.has((code, address))
}

fn alerts_lost(before: State, after: State) -> List<AlertKey> {
  claim every key in result { is_lost_while_alerted(before, after, key.0, key.1) }
  claim if is_one_change(before, after) {
    every number: Int, code: Text {
      if is_lost_while_alerted(before, after, number, code) { result.has((number, code)) }
    }
  }

  relabeled = changes.keys(before.boxes, after.boxes).keys()
  coverage.of_boxes(before.alerts, relabeled).filter(key => loses_alert(before, after, key))
}

fn loses_alert(before: State, after: State, key: AlertKey) -> Bool {
  claim if before.alerts.row(key) is not none {
    result == is_lost_while_alerted(before, after, key.0, key.1)
  }

  (number, code) = key
  address = before.boxes.get(code)?.owner else return false
  after.boxes.get(code)?.owner != address
    and (is_standing(before.alerts, key)
      or unsent.has_news_of(before.unsent, Envelope.about_notice(number, address), code))
}

// A sender gets one mail about each notice, however many of their boxes have news.
fn by_envelope(items: [(Envelope, Text)]) -> Map<Envelope, List<Text>> {
  claim every envelope: Envelope, code: Text {
    lists(result, envelope, code) == items.has((envelope, code))
  }

  claim every _, codes in result { not codes.is_empty() }

  var mail = Map<Envelope, List<Text>>()
  for done, (envelope, code) in items {
    invariant every other: Envelope, listed: Text {
      lists(mail, other, listed) == items[..done].has((other, listed))
    }

    invariant every _, codes in mail { not codes.is_empty() }

    mail.get_or_insert(envelope, []).push(code)
  }

  mail
}

spec fn lists(mail: Map<Envelope, List<Text>>, envelope: Envelope, code: Text) -> Bool {
  mail.get(envelope) is some(codes) and codes.has(code)
}

// Pairs each box with the envelope for its sender in `db`.
fn addressed(db: State, keys: [AlertKey]) -> List<(Envelope, Text)> {
  claim every envelope: Envelope, code: Text {
    result.has((envelope, code))
      == (envelope.topic() is :notice(number)
        and keys.has((number, code))
        and db.boxes.row(code)?.owner == envelope.address)
  }

  keys.map(((number, code)) => (Envelope.about_notice(number, db.sender_of(code)), code))
}

// If a box is taken from its sender by mistake, they'll be owed any retraction that it has
// meanwhile.
fn remember_former_senders(before: State, edit after: State, now: Moment) {
  claim identical(after, State { ..old after, former_senders: after.former_senders })

  for code in changes.keys(before.boxes, after.boxes) {
    address = before.boxes.get(code)?.owner else continue
    if after.boxes.get(code)?.owner != address and after.alerts.count_by(it => it.box, code) > 0 {
      after.former_senders.put((code, address), now)
    }
  }
}
