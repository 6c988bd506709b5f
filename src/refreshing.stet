// Brings the alerts into line with a change to the records or the notices. It traces only the
// notices that the change can matter to, and is proved to leave none out.
import ../share/retractions { Retraction }
import ./changes
import ./coverage { Alerts, covers, stands }
import ./disturbance { is_disturbed, lists_changes }
import ./notice { Notice, Notices }
import ./records { Records }
import ./state { State }

pub fn refresh_all(
  before: State,
  edit alerts: Alerts,
  records: Records,
  notices: Notices,
  now: Moment,
) {
  claim if records.has_same_origin(before.records) and notices.has_same_origin(before.notices) {
    every number: Int, code: Text {
      if stands(old alerts, number, code) == covers(before.records, before.notices, number, code) {
        stands(alerts, number, code) == covers(records, notices, number, code)
      }
    }
  }

  claim coverage.keeps_all(old alerts, alerts)
  claim keeps_retractions(old alerts, alerts)

  numbers = notices_to_refresh(before, records, notices).keys()
  for done, number in numbers {
    invariant every other: Int, code: Text {
      stands(alerts, other, code)
        == if numbers[..done].has(other) {
          covers(records, notices, other, code)
        } else {
          stands(old alerts, other, code)
        }
    }

    invariant coverage.keeps_all(old alerts, alerts)
    invariant keeps_retractions(old alerts, alerts)

    why = retraction_for(before.notices.get(number), notices.get(number))
    coverage.refresh(edit alerts, records, notices, number, why, now)
  }
}

// A retraction is left as it is, unless its box is covered again.
spec fn keeps_retractions(before: Alerts, after: Alerts) -> Bool {
  every number: Int, code: Text {
    stands(before, number, code)
      or stands(after, number, code)
      or after.row((number, code)) == before.row((number, code))
  }
}

fn notices_to_refresh(before: State, records: Records, notices: Notices) -> Set<Int> {
  claim if records.has_same_origin(before.records) and notices.has_same_origin(before.notices) {
    every number: Int, code: Text {
      result.has(number)
        or covers(before.records, before.notices, number, code)
          == covers(records, notices, number, code)
    }
  }

  var numbers = changes.keys(before.notices, notices)
  changed = changes.keys(before.records, records)
  if changed.is_empty() { return numbers }
  numbers.extend(
    notices.all()
      .keys()
      .filter(number => may_differ(before.records, records, changed, notices, number))
  )
  numbers
}

fn may_differ(
  before: Records,
  after: Records,
  changed: Set<Text>,
  notices: Notices,
  number: Int,
) -> Bool {
  claim if not result and lists_changes(changed, before, after) {
    every code: Text {
      covers(before, notices, number, code) == covers(after, notices, number, code)
    }
  }

  notices.get(number) is some(notice)
    and notice.status is :released
    and is_disturbed(before, after, changed, notice)
}

// Why a box that the notice covered before this change might not be covered now.
fn retraction_for(earlier: Notice?, notice: Notice?) -> Retraction {
  if notice?.status == :withdrawn { return :withdrawn }
  if earlier?.period == notice?.period { :elsewhere } else { :after_the_end }
}
