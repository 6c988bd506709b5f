// These tests break each rule in `State.rules` on purpose. The mutations never do, so nothing else
// would notice if a rule were weakened or removed.
import ../share/period { Period }
import ./coverage { Alert }
import ./notice { Notice, Status, Wording }

const noon = Moment.from_seconds(43_200)
const manager = Role.manager.rank()
const staff = Role.staff.rank()

// Returns whether the rules let `user_id` make this edit. It starts from two empty pallets, a box
// of Ann's, and a released notice that has been retracted for that box.
fn is_allowed(user_id: Str, role: Int = 0, make_edit: fn(edit State)) -> Bool {
  var before = State {}
  before.records.insert("P1", Cargo { kind: :pallet })
  before.records.insert("B1", Cargo { kind: :box })
  before.notices.insert(1, notice_on("P3", :released))
  before.alerts.insert((1, "B1"), Alert { retraction: :elsewhere, news_at: noon })
  before.records.insert("P3", Cargo { kind: :pallet })
  before.boxes.insert("B1", box_of("ann"))
  before.addresses.insert("ann", "ann@example.com")
  var after = copy before, tx = saved_state.fake_tx(user_id, noon, role)
  make_edit(edit after)
  saved_state.run_rules(before, after, edit tx)
  tx.broken_rule is none
}

fn box_of(sender: Str) -> Private<Box> {
  Private("{sender}@example.com", Box { sender, recipient: "Lola", destination: "Cebu" })
}

test "nobody can take an address that they haven't confirmed" {
  expect not is_allowed("bo", current => current.addresses.put("bo", "ann@example.com"))
}

test "only staff can set someone else's name" {
  expect is_allowed("ann", current => current.names.put("ann", "Ann"))
  expect not is_allowed("bo", current => current.names.put("ann", "Ann"))
  expect is_allowed("bo", Role.staff.rank(), current => current.names.put("ann", "Ann"))
}

test "only staff change the labels and the loading records" {
  expect is_allowed("sam", staff, current => current.records.remove("P1"))
  expect not is_allowed("ann", current => current.boxes.put("B1", box_of("bo")))
  expect not is_allowed("ann", current => current.records.remove("P1"))
  expect not is_allowed("ann", current => current.records.put("P2", Cargo { kind: :pallet }))
}

fn entry_by(author_id: Str) -> LogEntry {
  LogEntry { author_id, at: noon, deed: :loaded, removed: [], added: [] }
}

// Loads B1 and logs that as Sam's work, with none of the mutations' checks.
fn force_stay(edit current: State, carrier: Str, period: Period) {
  current.records.put("B1", Cargo { kind: :box, stays: [Stay { carrier, period }] })
  current.log.put(("B1", 0), entry_by("sam"))
}

test "nothing is loaded or unloaded in the future" {
  expect is_allowed("sam", staff, current => force_stay(edit current, "P1", Period { start: noon }))
  future = each(Period { start: noon + 1m }, Period { start: noon, end: noon + 1m })
  expect not is_allowed("sam", staff, current => force_stay(edit current, "P1", future))
}

test "each change to the loading records is logged, under its author's name" {
  expect not is_allowed("tess", staff, current => force_stay(edit current, "P1", Period {
    start: noon,
  }))

  expect not is_allowed("sam", staff, current => {
    force_stay(edit current, "P1", Period { start: noon })
    current.log.remove(("B1", 0))
  })
}

test "cargo is only ever inside a registered carrier of the next size" {
  carrier = each("B1", "X9")
  expect not is_allowed("sam", staff, current => force_stay(edit current, carrier, Period {
    start: noon,
  }))
}

fn notice_on(carrier: Str, status: Status) -> Notice {
  wording = Wording { headline: "Late", message: "Sorry.", days_late: none }
  Notice { carrier, period: Period { start: noon }, wording, status }
}

test "only a manager changes a notice" {
  expect is_allowed("mia", manager, current => current.notices.put(9, notice_on("P1", :draft)))
  expect not is_allowed("sam", staff, current => current.notices.put(9, notice_on("P1", :draft)))
}

test "a released notice can be withdrawn, but never reworded, deleted or made a draft again" {
  expect is_allowed("mia", manager, current => current.notices.put(1, notice_on("P3", :withdrawn)))
  expect not is_allowed("mia", manager, current => current.notices.put(1, notice_on("P3", :draft)))
  expect not is_allowed(
    "mia",
    manager,
    current => current.notices.put(1, notice_on("P1", :released)),
  )
  expect not is_allowed("mia", manager, current => current.notices.remove(1))
  expect not is_allowed("mia", manager, current => {
    _ = current.notices.update(1, notice => { notice.wording.message = "Never mind." })
  })
}

test "an alert is never removed, and can't stand for a box that was elsewhere" {
  expect not is_allowed("mia", manager, current => current.alerts.remove((1, "B1")))
  expect not is_allowed("mia", manager, current => current.alerts.put((1, "B1"), Alert {
    news_at: noon,
  }))
}

test "a sender can't touch anyone else's alerts" {
  read_alert = Alert { retraction: :elsewhere, news_at: noon, is_read: true }
  expect is_allowed("ann", current => current.alerts.put((1, "B1"), read_alert))
  expect not is_allowed("bo", current => current.alerts.put((1, "B1"), read_alert))
}
