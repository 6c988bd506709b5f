// These tests break each rule in `State.rules` on purpose. The mutations never do, so nothing else
// would notice if a rule were weakened or removed.
import ../share/period { Period }
import ./coverage { Alert }
import ./helpers { march_10 }
import ./notice { Event, Notice, Status, Wording }
import ./unsent { Envelope }

const noon = Moment.from_seconds(43_200)
const manager = Role.manager.rank()
const staff = Role.staff.rank()
const anns_mail = Envelope.about_notice(1, "ann@example.com")

// Returns whether the rules let `user_id` make this edit, at noon.
fn rules_allow(before: State, user_id: Str, role: Int, make_edit: fn(edit State)) -> Bool {
  var after = copy before, tx = saved_state.fake_tx(user_id, noon, role)
  make_edit(edit after)
  saved_state.run_rules(before, after, edit tx)
  tx.broken_rule is none
}

fn with_pallets(codes: [Text]) -> State {
  var rows = State {}
  for code in codes { rows.records.insert(code, Cargo { kind: :pallet }) }
  rows
}

// Ann's box B1 has never been loaded.
fn with_box(pallets: [Text]) -> State {
  var rows = with_pallets(pallets)
  rows.records.insert("B1", Cargo { kind: :box })
  rows.boxes.insert("B1", box_of("ann"))
  rows
}

// The same as `rules_allow`, from two empty pallets, Ann's box, and a released notice that has been
// retracted for that box. Her mail is waiting.
fn is_allowed(user_id: Str, role: Int = 0, make_edit: fn(edit State)) -> Bool {
  var before = with_box(["P1", "P3"])
  before.notices.insert(1, notice_on("P3", :released))
  before.alerts.insert((1, "B1"), Alert { retraction: :elsewhere, news_at: noon })
  before.addresses.insert("ann", "ann@example.com")
  unsent.put(edit before.unsent, anns_mail, unsent.with_news(none, ["B1"], noon))
  rules_allow(before, user_id, role, make_edit)
}

fn box_of(sender: Str) -> Private<Box> {
  Private("{sender}@example.com", Box { sender, recipient: "Lola", destination: "Cebu" })
}

test "nobody can take an address that they haven't confirmed" {
  expect not is_allowed("bo", current => current.addresses.put("bo", "ann@example.com"))
}

test "only staff can set someone else's name" {
  expect is_allowed("ann", current => current.names.put("ann", "Ann"))
  expect not is_allowed("bo", current => current.names.put("ann", "Ann"))
  expect is_allowed("bo", Role.staff.rank(), current => current.names.put("ann", "Ann"))
}

test "only staff change the labels and the loading records" {
  expect is_allowed("sam", staff, current => current.records.remove("P1"))
  expect not is_allowed("ann", current => current.boxes.put("B1", box_of("bo")))
  expect not is_allowed("ann", current => current.records.remove("P1"))
  expect not is_allowed("ann", current => current.records.put("P2", Cargo { kind: :pallet }))
}

test "only staff set a due day, and only for a box" {
  expect is_allowed("sam", staff, current => current.due_days.put("B1", march_10))
  expect not is_allowed("ann", current => current.due_days.put("B1", march_10))
  expect not is_allowed("sam", staff, current => current.due_days.put(each("P1", "X9"), march_10))
}

fn entry(removed: List<Stay>, added: List<Stay>) -> LogEntry {
  LogEntry { author_id: "sam", at: noon, deed: :loaded, removed, added }
}

// Loads B1 and logs that as Sam's work, with none of the mutations' checks.
fn force_stay(edit current: State, carrier: Str, period: Period) {
  current.records.put("B1", Cargo { kind: :box, stays: [Stay { carrier, period }] })
  current.log.put(("B1", 0), entry([], [Stay { carrier, period }]))
}

test "nothing is loaded or unloaded in the future" {
  expect is_allowed("sam", staff, current => force_stay(edit current, "P1", Period { start: noon }))
  future = each(Period { start: noon + 1m }, Period { start: noon, end: noon + 1m })
  expect not is_allowed("sam", staff, current => force_stay(edit current, "P1", future))
}

test "each change to the loading records is logged, under its author's name" {
  expect not is_allowed("tess", staff, current => force_stay(edit current, "P1", Period {
    start: noon,
  }))

  expect not is_allowed("sam", staff, current => {
    force_stay(edit current, "P1", Period { start: noon })
    current.log.remove(("B1", 0))
  })
}

const on_p1 = Stay { carrier: "P1", period: Period { start: noon } }
const on_p2 = Stay { carrier: "P2", period: Period { start: noon } }

// B1 is on P1, which the log has, and P2 is empty.
fn with_loaded_box() -> State {
  var rows = with_box(["P1", "P2"])
  force_stay(edit rows, "P1", on_p1.period)
  rows
}

// Returns whether Sam may give the loaded box these stays, with these entries in the log.
fn may_log(stays: List<Stay>, entries: [LogEntry], code: Str = "B1", from: Int = 1) -> Bool {
  rules_allow(with_loaded_box(), "sam", staff, current => {
    current.records.put("B1", Cargo { kind: :box, stays })
    for offset, logged in entries { current.log.put((code, from + offset), logged) }
  })
}

test "an entry in the log has to say just what was removed and added" {
  expect may_log([on_p2], [entry([on_p1], [on_p2])])
  expect may_log([on_p2], [entry([on_p1], []), entry([], [on_p2])])
  untrue = each(
    entry([], []),
    entry([on_p1], []),
    entry([], [on_p2]),
    entry([on_p2], [on_p1]),
    entry([on_p1, on_p2], [on_p2]),
  )
  expect not may_log([on_p2], [untrue])
}

test "the log has no entry for a change that wasn't made, or at the wrong time or place" {
  swap = entry([on_p1], [on_p2])
  expect not may_log([on_p1], [swap])
  expect not may_log([on_p1], [entry([on_p1], [on_p1])])
  expect not may_log([on_p2], [LogEntry { ..swap, at: noon - 1m }])
  expect not may_log([on_p2], [swap], code: "P1", from: 0)
  expect not may_log([on_p2], [swap], from: each(0, 2))
}

// Gives B1 this delivery, and logs these deeds as the author's.
fn force_delivery(
  edit current: State,
  delivered_at: Moment?,
  deeds: [Deed],
  author_id: Str = "sam",
) {
  current.records.put("B1", Cargo { kind: :box, delivered_at })
  for position, deed in deeds {
    current.log.put(("B1", position), LogEntry { ..entry([], []), author_id, deed })
  }
}

fn may_deliver(delivered_at: Moment?, deeds: [Deed]) -> Bool {
  is_allowed("sam", staff, current => force_delivery(edit current, delivered_at, deeds))
}

test "only staff record a delivery, never in the future, and the log has just what they did" {
  expect may_deliver(noon, [:delivered(noon)])
  expect not is_allowed(
    "ann",
    current => force_delivery(edit current, noon, [:delivered(noon)], "ann"),
  )
  expect not may_deliver(noon + 1m, [:delivered(noon + 1m)])
  expect not may_deliver(noon, []) and not may_deliver(noon, [:unloaded])
  expect not may_deliver(noon, [:delivered(noon - 1m)])
  expect not may_deliver(noon, [:delivered(noon - 1m), :delivered(noon)])
  expect not may_deliver(none, [:delivered(noon)])
}

test "a delivery is only undone with an entry that says so" {
  expect may_deliver(none, [:delivered(noon), :delivery_undone("A wrong scan")])
  expect not may_deliver(none, [:delivered(noon), :corrected("A wrong scan")])
  expect not may_deliver(noon, [:delivered(noon), :delivery_undone("A wrong scan")])
  expect not may_deliver(none, [:delivery_undone("A wrong scan")])
}

test "cargo is only ever inside a registered carrier of the next size" {
  carrier = each("B1", "X9")
  expect not is_allowed("sam", staff, current => force_stay(edit current, carrier, Period {
    start: noon,
  }))
}

// Returns whether Sam may remove the pallet, or else make it a ship.
fn may_do_away_with(before: State, code: Str, is_removed: Bool) -> Bool {
  rules_allow(before, "sam", staff, current => if is_removed {
    current.records.remove(code)
  } else {
    current.records.put(code, Cargo { kind: :ship })
  })
}

test "a carrier that has held something isn't removed, or made another kind" {
  expect not may_do_away_with(with_loaded_box(), "P1", each(true, false))
}

test "nothing that the log or a notice names is removed, or made another kind" {
  var before = with_pallets(["P1", "P2", "P3", "UNUSED"])
  before.log.insert(("P1", 0), entry([], []))
  before.log.insert(("B1", 0), entry([], [on_p2]))
  before.notices.insert(1, notice_on("P3", :draft))
  code = each("P1", "P2", "P3", "UNUSED")
  expect may_do_away_with(before, code, each(true, false)) == (code == "UNUSED")
}

test "every box has a label, and nothing else does" {
  expect is_allowed("sam", staff, current => {
    current.records.put("B2", Cargo { kind: :box })
    current.boxes.put("B2", box_of("bo"))
  })

  expect not is_allowed("sam", staff, current => current.records.put("B2", Cargo { kind: :box }))
  expect not is_allowed("sam", staff, current => current.boxes.remove("B1"))
  expect not is_allowed("sam", staff, current => current.boxes.put(each("P1", "X9"), box_of("bo")))
}

fn notice_on(carrier: Str, status: Status) -> Notice {
  wording = Wording { headline: "Late", message: "Sorry.", days_late: none }
  Notice { carrier, period: Period { start: noon }, wording, status }
}

test "only a manager changes a notice" {
  expect is_allowed("mia", manager, current => current.notices.put(9, notice_on("P1", :draft)))
  expect not is_allowed("sam", staff, current => current.notices.put(9, notice_on("P1", :draft)))
}

// Returns whether the rules let a manager save this in place of a draft about P1, along with
// another edit.
fn may_release(sent: Notice, make_edit: fn(edit State)) -> Bool {
  var before = with_box([])
  before.notices.insert(1, notice_on("P1", :draft))
  rules_allow(before, "mia", manager, current => {
    current.notices.put(1, sent)
    make_edit(edit current)
  })
}

test "a notice goes out as it was drafted, in a change that leaves the cargo alone" {
  sent = notice_on("P1", :released)
  expect may_release(sent, _ => {})
  expect not may_release(notice_on("P2", :released), _ => {})
  expect not may_release(Notice { ..sent, period: Period { start: noon - 1h } }, _ => {})
  expect not may_release(
    Notice { ..sent, wording: Wording { ..sent.wording, days_late: 9 } },
    _ => {},
  )
  expect not may_release(sent, current => current.boxes.put("B1", box_of("bo")))
  expect not may_release(sent, current => current.records.put("P1", Cargo { kind: :pallet }))
  expect not is_allowed("mia", manager, current => current.notices.put(9, sent))
}

const post = Event { step: :updated, author_id: "mia", at: noon, message: "Still waiting" }

// Returns whether the rules let a manager change a released notice, which has one post so far.
fn may_change(end: Moment?, status: Status = :released, make_edit: fn(edit Notice)) -> Bool {
  var before = State {}
  period = Period { start: noon - 3h, end }
  before.notices.insert(1, Notice { ..notice_on("P1", status), period, events: [post] })
  rules_allow(before, "mia", manager, current => {
    _ = current.notices.update(1, notice => make_edit(edit notice))
  })
}

// The same, for a change that comes with a post.
fn may_post(end: Moment?, status: Status = :released, make_edit: fn(edit Notice)) -> Bool {
  may_change(end, status, notice => {
    make_edit(edit notice)
    notice.events.push(post)
  })
}

fn set_end(edit notice: Notice, end: Moment?) {
  notice.period = Period { start: notice.period.start, end }
}

test "a released notice can be withdrawn, but never reworded, deleted or made a draft again" {
  expect may_post(none, notice => { notice.status = :withdrawn })
  expect not may_post(none, notice => { notice.status = :draft })
  expect not may_post(none, notice => { notice.carrier = "P2" })
  expect not may_post(none, notice => { notice.period = Period { start: noon - 2h } })
  expect not may_post(none, notice => { notice.wording.message = "Never mind." })
  expect not may_post(none, notice => {
    notice.events = [Event { ..post, message: "Never mind." }, post]
  })

  expect not may_change(none, notice => notice.events.clear())
  expect not is_allowed("mia", manager, current => current.notices.remove(1))
}

test "a delay can be ended, but then it can't be reopened, or have its end moved" {
  expect may_post(none, notice => set_end(edit notice, noon - 1h))
  expect may_post(noon - 1h, _ => {})
  other_end: Moment? = each(none, some(noon), some(noon - 2h))
  expect not may_post(noon - 1h, notice => set_end(edit notice, other_end))
}

test "a notice isn't ended or withdrawn without a post, and a withdrawal is its last" {
  expect not may_change(none, notice => set_end(edit notice, noon - 1h))
  expect not may_change(none, notice => { notice.status = :withdrawn })
  expect not may_post(none, :withdrawn, _ => {})
  expect not may_post(none, :withdrawn, notice => { notice.status = :released })
}

test "an alert is never removed, and can't stand for a box that was elsewhere" {
  expect not is_allowed("mia", manager, current => current.alerts.remove((1, "B1")))
  expect not is_allowed("mia", manager, current => current.alerts.put((1, "B1"), Alert {
    news_at: noon,
  }))
}

test "a sender can't touch anyone else's alerts" {
  read_alert = Alert { retraction: :elsewhere, news_at: noon, is_read: true }
  expect is_allowed("ann", current => current.alerts.put((1, "B1"), read_alert))
  expect not is_allowed("bo", current => current.alerts.put((1, "B1"), read_alert))
}

test "nobody can clear news that hasn't been mailed" {
  other_news = unsent.with_news(none, ["B2"], noon)
  expect is_allowed("", current => unsent.remove(edit current.unsent, anns_mail))
  expect not is_allowed("mia", manager, current => unsent.remove(edit current.unsent, anns_mail))
  expect not is_allowed(
    "mia",
    manager,
    current => unsent.put(edit current.unsent, anns_mail, other_news),
  )
}
