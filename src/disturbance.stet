// Whether a change to the loading records can matter to a notice.
import ../share/period { Period }
import ./nesting { agree_on, all_levels, is_inside }
import ./notice { Notice }
import ./records { Records }
import ./tracing { direct_carriers, is_ever_inside }

// Returns whether any of the `changed` rows now says something else about the notice's period, and
// was inside its carrier then, by either account. If none does, the notice covers the same boxes as
// it did.
pub fn is_disturbed(before: Records, after: Records, changed: Set<Text>, notice: Notice) -> Bool {
  claim if not result and lists_changes(changed, before, after) {
    keeps_contents(before, after, notice) and keeps_contents(after, before, notice)
  }

  for code in changed {
    if matters(before, after, code, notice) { return true }
  }

  proof contents_stay(before, after, notice)
  proof contents_stay(after, before, notice)
  false
}

pub spec fn lists_changes(changed: Set<Text>, before: Records, after: Records) -> Bool {
  every code: Text { changed.has(code) or before.row(code) == after.row(code) }
}

fn matters(before: Records, after: Records, code: Str, notice: Notice) -> Bool {
  claim result
    or (keeps_item(before, after, code, notice) and keeps_item(after, before, code, notice))

  not is_unchanged(before, after, code, notice.period)
    and (tracing.was_inside(before, code, notice.carrier, notice.period)
      or tracing.was_inside(after, code, notice.carrier, notice.period))
}

// A pallet is used again and again, and today's trip mustn't have all its old notices traced
// afresh.
fn is_unchanged(before: Records, after: Records, code: Str, during: Period) -> Bool {
  claim if result { agree_during(before, after, code, during) }

  before.get(code)?.kind == after.get(code)?.kind
    and direct_carriers(before, code, during) == direct_carriers(after, code, during)
}

spec fn agree_during(one: Records, other: Records, code: Str, during: Period) -> Bool {
  one.row(code)?.kind == other.row(code)?.kind and every moment: Moment {
    if during.has(moment) { agree_on(one, other, code, moment) }
  }
}

spec fn keeps_item(one: Records, other: Records, code: Str, notice: Notice) -> Bool {
  if is_ever_inside(one, code, notice.carrier, notice.period) {
    agree_during(one, other, code, notice.period)
  }
}

spec fn keeps_rows(one: Records, other: Records, notice: Notice) -> Bool {
  every code: Text { keeps_item(one, other, code, notice) }
}

spec fn keeps_contents(one: Records, other: Records, notice: Notice) -> Bool {
  every code: Text {
    if is_ever_inside(one, code, notice.carrier, notice.period) {
      is_ever_inside(other, code, notice.carrier, notice.period)
        and one.row(code)?.kind == other.row(code)?.kind
    }
  }
}

proof fn contents_stay(one: Records, other: Records, notice: Notice) {
  claim if keeps_rows(one, other, notice) { keeps_contents(one, other, notice) }

  if not keeps_rows(one, other, notice) { return }

  // Each link from a box out to the carrier is itself inside the carrier, so none has changed.
  prove every code: Text, moment: Moment {
    if notice.period.has(moment) and is_inside(one, code, notice.carrier, moment, all_levels) {
      is_inside(other, code, notice.carrier, moment, all_levels)
    }
  } by {
    if notice.period.has(moment) {
      nesting.stays_inside(one, other, code, notice.carrier, moment)
    }
  }
}
