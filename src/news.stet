// Tells senders what a change means for them. It runs at the end of every change, in the same
// transaction, so no mutation can forget to.
import server/saved_state { Tx }
import ../share/retractions { Retraction }
import ./changes
import ./coverage { Alert }
import ./disturbance { is_disturbed }
import ./notice { Notice }
import ./notice_mail { Envelope }
import ./state { State }

pub fn spread(before: State, edit after: State, edit tx: Tx) {
  for number in notices_to_refresh(before, after) { refresh(before, edit after, number, tx.now) }
  for code in changes.keys(before.boxes, after.boxes) {
    if before.boxes.get(code)?.owner != after.boxes.get(code)?.owner {
      tell_new_sender(edit after, code, tx.now)
    }
  }

  for envelope in envelopes(before, after) { notice_mail.queue(edit tx, envelope) }
}

fn refresh(before: State, edit after: State, number: Int, now: Moment) {
  notice = after.notices.get(number) else return
  earlier = before.notices.get(number)
  why = retraction_for(earlier, notice)
  coverage.refresh(edit after.alerts, after.records, after.notices, number, why, now)

  // A manager's new post is news for everyone who is still affected.
  if earlier?.events.size != notice.events.size {
    alerted = coverage.alerted_boxes(after.alerts, number).into_list()
    coverage.put_all(edit after.alerts, number, alerted, Alert { news_at: now })
  }
}

fn tell_new_sender(edit db: State, code: Str, now: Moment) {
  for (key, alert) in db.alerts.all_with_key(it => it.box, code).to_list() {
    if alert.retraction is none { db.alerts.put(key, Alert { news_at: now }) }
  }
}

// A sender gets one mail about each notice, however many of their boxes have news.
fn envelopes(before: State, after: State) -> Set<Envelope> {
  unread =
    changes.keys(before.alerts, after.alerts).filter(key => after.alerts.get(key)?.is_read == false)
  Set.of(unread.map(((number, code)) => Envelope { address: after.sender_of(code), number }))
}

fn notices_to_refresh(before: State, after: State) -> Set<Int> {
  var numbers = changes.keys(before.notices, after.notices)
  moved = changes.keys(before.records, after.records)
  if moved.is_empty() { return numbers }
  for (number, notice) in after.notices.all().to_list() {
    if notice.status is :released and is_disturbed(before.records, after.records, moved, notice) {
      numbers.add(number)
    }
  }

  numbers
}

// Why a box that the notice covered before this change might not be covered now.
fn retraction_for(earlier: Notice?, notice: Notice) -> Retraction {
  if notice.status is :withdrawn { return :withdrawn }
  if earlier?.period == notice.period { :elsewhere } else { :after_the_end }
}
