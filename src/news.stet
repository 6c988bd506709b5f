// Tells senders what a change means for them. It runs at the end of every change, in the same
// transaction, so no mutation can forget to.
import server/saved_state { Tx }
import ./coverage { Retraction }
import ./notice { Notice }
import ./state { State }

pub fn spread(before: State, edit after: State, edit tx: Tx) {
  is_quiet = after.records.all_changes(before.records, (_, _, _) => false)
    and after.notices.all_changes(before.notices, (_, _, _) => false)
  if is_quiet { return }

  for (number, notice) in after.notices.all().to_list() {
    earlier = before.notices.get(number)
    if earlier != notice
        or (notice.status is :released
          and coverage.is_disturbed(before.records, after.records, notice)) {
      why = retraction_for(earlier, notice)
      _ = coverage.refresh(edit after.alerts, after.records, after.notices, number, why, tx.now)
    }
  }
}

// Why a box that the notice covered before this change might not be covered now.
fn retraction_for(earlier: Notice?, notice: Notice) -> Retraction {
  if notice.status is :withdrawn { return :withdrawn }
  if earlier?.period == notice.period { :elsewhere } else { :after_the_end }
}
