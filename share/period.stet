// A stretch of time, which has its start but not its end. So one can begin just as another ends.
// With no end, it's still going on.
pub data Period { start: Moment, end: Moment? = none }
  where end is not some(limit) or start < limit, "The end has to be after the start."

// It starts at the earliest whole second that a Moment can hold, about 18,000 years before 1970.
pub const all_time = Period { start: Moment.from_seconds(-576_460_752_303) }

pub fn Period.has(self, moment: Moment) -> Bool { @start <= moment and not @is_over_by(moment) }

pub fn Period.is_over_by(self, moment: Moment) -> Bool { @end is some(end) and end <= moment }

// Returns the time that both periods have, or none if they never meet.
pub fn Period.overlap(self, other: Period) -> Period? {
  claim every moment: Moment {
    (result is some(shared) and shared.has(moment)) == (@has(moment) and other.has(moment))
  }

  start = max(@start, other.start)
  end = match (@end, other.end) {
    (some(mine), some(theirs)) => some(min(mine, theirs))
    (some(only), none) | (none, some(only)) => some(only)
    (none, none) => none
  }

  Period.between(start, end)
}

// Returns none if there's no time between the two.
pub fn Period.between(start: Moment, end: Moment?) -> Period? {
  if end is some(limit) and limit <= start { none } else { Period { start, end } }
}

// The claims about tracing all rest on `has`, so this says what it means without using it.
pub proof fn has_its_start_and_not_its_end(period: Period, moment: Moment) {
  claim period.has(moment) == match period.end {
    some(end) => period.start <= moment < end
    none => period.start <= moment
  }
}
