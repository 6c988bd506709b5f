// The boxes whose expected day is over, and that haven't been delivered.
import fields
import extra/data_table { Query, ServerPage }
import server/backend { Now, Staff }
import ./arrival { Forecast }
import ./boxes { Label }
import ./state { State }
import ./whereabouts { Leg }

// A page asks again every two seconds for a query that takes the time. So this is kept out of the
// board's query, which costs far more.
export query count(_: Staff, db: State, now: Now) -> Int { find(db, now).size }

pub data OverdueBox { code: Text, label: Label, forecast: Forecast, around: List<Leg> }
pub OverdueBox is fields.Fields

// The earliest comes first.
export query list(staff: Staff, db: State, now: Now, query: Query) -> ServerPage<OverdueBox> {
  page = query.page_of(find(db, now).sorted_by(((_, forecast)) => forecast.day.day_number()))
  rows = page.rows.map(((code, forecast)) => OverdueBox {
    code,
    label: boxes.label_of(staff, db, code) else panic("only a box has a due day"),
    forecast,
    around: whereabouts.current(db.records, code),
  })

  ServerPage { rows, total: page.total, query }
}

fn find(db: State, now: Moment) -> List<(Text, Forecast)> {
  claim every code: Text, forecast: Forecast {
    result.has((code, forecast))
      == (arrival.of(db, code, now) == :expected(forecast) and forecast.is_overdue)
  }

  db.due_days.all().keys().filter_map(code => match arrival.of(db, code, now) {
    :expected(forecast) if forecast.is_overdue => some((code, forecast))
    else => none
  })
}
