// The app's main rule: senders stand told of a notice for exactly the boxes that it covers. It
// would be too slow to trace every notice after every change, so the test here looks only at what
// changed, and is proved to miss nothing.
import ./changes
import ./coverage { covers, stands }
import ./disturbance { is_disturbed, lists_changes }
import ./state { State }
import ./tracing

pub spec fn is_exact(state: State) -> Bool {
  every number: Int, code: Text {
    stands(state.alerts, number, code) == covers(state.records, state.notices, number, code)
  }
}

pub proof fn starts_exact() { claim is_exact(State {}) }

pub fn stays_exact(before: State, after: State) -> Bool {
  claim if result and is_coverage_tracked(before, after) and is_exact(before) { is_exact(after) }

  follows_alerts(before, after)
    and follows_notices(before, after)
    and follows_records(before, after)
}

fn follows_alerts(before: State, after: State) -> Bool {
  claim if result and is_coverage_tracked(before, after) {
    every number: Int, code: Text {
      stands(before.alerts, number, code) == stands(after.alerts, number, code)
        or stands(after.alerts, number, code) == covers(after.records, after.notices, number, code)
    }
  }

  for (number, code) in changes.keys(before.alerts, after.alerts) {
    if not is_right(after, number, code) { return false }
  }

  true
}

fn follows_notices(before: State, after: State) -> Bool {
  claim if result and is_coverage_tracked(before, after) {
    every number: Int {
      before.notices.row(number) == after.notices.row(number) or is_exact_for(after, number)
    }
  }

  for number in changes.keys(before.notices, after.notices) {
    if not has_right_boxes(after, number) { return false }
  }

  true
}

// This asks less than `changes.is_one_change`, since coverage rests on only three tables.
spec fn is_coverage_tracked(before: State, after: State) -> Bool {
  after.records.has_same_origin(before.records)
    and after.notices.has_same_origin(before.notices)
    and after.alerts.has_same_origin(before.alerts)
}

fn is_right(state: State, number: Int, code: Str) -> Bool {
  claim result
    == (stands(state.alerts, number, code) == covers(state.records, state.notices, number, code))

  is_alerted = state.alerts.get((number, code)) is some(alert) and alert.retraction is none
  is_covered = state.notices.get(number) is some(notice)
    and notice.status is :released
    and state.records.get(code)?.kind == :box
    and tracing.was_inside(state.records, code, notice.carrier, notice.period)
  is_alerted == is_covered
}

spec fn is_exact_for(state: State, number: Int) -> Bool {
  every code: Text {
    stands(state.alerts, number, code) == covers(state.records, state.notices, number, code)
  }
}

fn has_right_boxes(state: State, number: Int) -> Bool {
  claim if result { is_exact_for(state, number) }

  alerted = coverage.alerted_boxes(state.alerts, number)
  covered = coverage.covered_boxes(state.records, state.notices, number)
  alerted.has_all(covered) and covered.has_all(alerted)
}

// Tests each notice that was already there, if the change has put anything in its reach or taken
// anything out.
fn follows_records(before: State, after: State) -> Bool {
  claim if result and is_coverage_tracked(before, after) {
    every number: Int { is_settled(before, after, number) }
  }

  changed = changes.keys(before.records, after.records)
  for number in before.notices.all().keys() {
    if not follows(before, after, changed, number) { return false }
  }

  true
}

fn follows(before: State, after: State, changed: Set<Text>, number: Int) -> Bool {
  claim if result and lists_changes(changed, before.records, after.records) {
    is_settled(before, after, number)
  }

  if changed.is_empty() { return true }
  notice = before.notices.get(number) else return true
  notice.status is not :released
    or not is_disturbed(before.records, after.records, changed, notice)
    or has_right_boxes(after, number)
}

// Either the notice has been tested, or the records' change makes no difference to it.
spec fn is_settled(before: State, after: State, number: Int) -> Bool {
  is_exact_for(after, number) or every code: Text {
    covers(before.records, before.notices, number, code)
      == covers(after.records, before.notices, number, code)
  }
}
