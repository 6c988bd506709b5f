// Where one box or carrier has been. A leg says nothing of what it traveled with.
import ../share/kinds { Kind }
import ../share/period { all_time, Period }
import ./nesting { all_levels, is_inside }
import ./records { Records }
import ./tracing

pub data Leg { carrier: Text, kind: Kind, period: Period }

// The legs are in the order that they began.
pub fn legs(records: Records, code: Str, during: Period = all_time) -> List<Leg> {
  claim is_journey(records, code, during, result)

  tracing.journey(records, code, during)
    .map(span => Leg { carrier: span.code, kind: kind_of(records, span.code), period: span.period })
    .sorted_by(leg => leg.period.start)
}

// The legs have each carrier that the item was inside, for just the time that it was.
pub spec fn is_journey(records: Records, code: Str, during: Period, legs: [Leg]) -> Bool {
  (every leg in legs { records.row(leg.carrier)?.kind == leg.kind })
    and every carrier: Text, moment: Moment {
      (any leg in legs { leg.carrier == carrier and leg.period.has(moment) })
        == (during.has(moment) and is_inside(records, code, carrier, moment, all_levels))
    }
}

// The carriers that it's inside now, with the innermost first.
pub fn current(records: Records, code: Str) -> List<Leg> {
  legs(records, code).filter(leg => leg.period.end is none).sorted_by(leg => Int(leg.kind))
}

// The codes of what's directly inside the carrier now.
pub fn held_now(records: Records, carrier: Str) -> List<Text> {
  tracing.direct_contents(records, carrier, all_time)
    .filter(span => span.period.end is none)
    .map(span => span.code)
}

pub fn kind_of(records: Records, code: Str) -> Kind {
  records.get(code)?.kind else panic("whatever a record names is registered")
}
