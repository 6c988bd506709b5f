// Tells senders what a change means for them. It runs at the end of every change, in the same
// transaction, so no mutation can forget to.
import server/saved_state { Tx }
import ../share/retractions { Retraction }
import ./changes
import ./coverage { Alert }
import ./disturbance { is_disturbed }
import ./notice { Notice }
import ./state { State }

pub fn spread(before: State, edit after: State, edit tx: Tx) {
  for number in notices_to_refresh(before, after) {
    notice = after.notices.get(number) else continue
    earlier = before.notices.get(number)
    why = retraction_for(earlier, notice)
    _ = coverage.refresh(edit after.alerts, after.records, after.notices, number, why, tx.now)
    if earlier?.events.size != notice.events.size {
      alerted = coverage.alerted_boxes(after.alerts, number).into_list()
      coverage.put_all(edit after.alerts, number, alerted, Alert { news_at: tx.now })
    }
  }
}

fn notices_to_refresh(before: State, after: State) -> Set<Int> {
  var numbers = changes.keys(before.notices, after.notices)
  moved = changes.keys(before.records, after.records)
  if moved.is_empty() { return numbers }
  for (number, notice) in after.notices.all().to_list() {
    if notice.status is :released and is_disturbed(before.records, after.records, moved, notice) {
      numbers.add(number)
    }
  }

  numbers
}

// Why a box that the notice covered before this change might not be covered now.
fn retraction_for(earlier: Notice?, notice: Notice) -> Retraction {
  if notice.status is :withdrawn { return :withdrawn }
  if earlier?.period == notice.period { :elsewhere } else { :after_the_end }
}
