// news.stet always keeps the alerts exact, so these make the mistakes that it doesn't.
import ../share/period { Period }
import ./coverage { Alert }
import ./notice { Notice, Wording }
import ./records { Cargo, Stay }

const always = Period { start: Moment.epoch() }
const told = Alert { news_at: Moment.epoch() }

fn inside(carrier: Str) -> List<Stay> { [Stay { carrier, period: always }] }

// Notice 1 is about C1, and covers B1, which is on P1. B2 is on P2, which is outside.
fn passes(make_edit: fn(edit State)) -> Bool {
  var before = State {}
  before.records.put("C1", Cargo { kind: :container })
  before.records.put("P1", Cargo { kind: :pallet, stays: inside("C1") })
  before.records.put("P2", Cargo { kind: :pallet })
  before.records.put("B1", Cargo { kind: :box, stays: inside("P1") })
  before.records.put("B2", Cargo { kind: :box, stays: inside("P2") })
  wording = Wording { headline: "Late", message: "Sorry.", days_late: none }
  before.notices.put(1, Notice { carrier: "C1", period: always, wording, status: :released })
  before.alerts.put((1, "B1"), told)
  var after = copy before
  make_edit(edit after)
  stays_exact(before, after)
}

test "an alert can't be given to a box that was elsewhere, or taken from one that wasn't" {
  expect not passes(current => current.alerts.put((1, each("B2", "P1")), told))
  expect not passes(current => current.alerts.put((1, "B1"), Alert {
    ..told,
    retraction: :elsewhere,
  }))

  expect passes(current => current.alerts.put((1, "B1"), Alert { ..told, is_read: true }))
}

test "a pallet can't go in or out unless its boxes' senders are told" {
  expect not passes(current => current.records.put("P1", Cargo { kind: :pallet }))
  loaded = Cargo { kind: :pallet, stays: inside("C1") }
  expect not passes(current => current.records.put("P2", loaded))
  expect passes(current => {
    current.records.put("P2", loaded)
    current.alerts.put((1, "B2"), told)
  })
}

test "a notice can't be withdrawn while its alerts stand" {
  expect not passes(current => _ =
    current.notices.update(1, notice => { notice.status = :withdrawn }))
}
