// Whether a change to the loading records can matter to a notice.
import ./nesting { all_levels, is_inside }
import ./notice { Notice }
import ./records { Records }
import ./tracing { is_ever_inside }

// Returns whether any of the rows that have `moved` was inside the notice's carrier during its
// period, by either account. If none was, the notice covers the same boxes as it did.
pub fn is_disturbed(before: Records, after: Records, moved: Set<Text>, notice: Notice) -> Bool {
  claim if not result and lists_changes(moved, before, after) {
    keeps_contents(before, after, notice) and keeps_contents(after, before, notice)
  }

  if has_any_of(before, moved, notice) or has_any_of(after, moved, notice) { return true }
  proof contents_stay(before, after, notice)
  proof contents_stay(after, before, notice)
  false
}

pub spec fn lists_changes(moved: Set<Text>, before: Records, after: Records) -> Bool {
  every code: Text { moved.has(code) or before.row(code) == after.row(code) }
}

fn has_any_of(records: Records, codes: Set<Text>, notice: Notice) -> Bool {
  claim result or every code in codes {
    not is_ever_inside(records, code, notice.carrier, notice.period)
  }

  for code in codes {
    if tracing.was_inside(records, code, notice.carrier, notice.period) { return true }
  }

  false
}

spec fn keeps_rows(one: Records, other: Records, notice: Notice) -> Bool {
  every code: Text {
    if is_ever_inside(one, code, notice.carrier, notice.period) { one.row(code) == other.row(code) }
  }
}

spec fn keeps_contents(one: Records, other: Records, notice: Notice) -> Bool {
  every code: Text {
    if is_ever_inside(one, code, notice.carrier, notice.period) {
      is_ever_inside(other, code, notice.carrier, notice.period)
        and one.row(code) == other.row(code)
    }
  }
}

proof fn contents_stay(one: Records, other: Records, notice: Notice) {
  claim if keeps_rows(one, other, notice) { keeps_contents(one, other, notice) }

  if not keeps_rows(one, other, notice) { return }
  prove every code: Text, moment: Moment {
    if notice.period.has(moment) and is_inside(one, code, notice.carrier, moment, all_levels) {
      is_inside(other, code, notice.carrier, moment, all_levels)
    }
  } by {
    if notice.period.has(moment) {
      nesting.stays_inside(one, other, code, notice.carrier, moment)
    }
  }
}
