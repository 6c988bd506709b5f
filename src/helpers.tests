// What the scenes share.
import calls { Edit, ExportCall, Seen }
import time { Date }
import server/scenarios {
  Behavior, Checkpoint, OutgoingCall, TestClient, set_peer, set_peer_behavior, wait,
}
import ./arrival { Arrival, Forecast }
import ./boxes { Label }
import ./cargo
import ./cargo_file
import ./corrections { Line }
import ./deliveries
import ./drafts { Details }
import ./due_days
import ./loading
import ./moves
import ./notice { DaysLate, Headline, Wording }
import ./notices
import ./people { invited }
import ./releasing
import ./state { Deed }

pub fn label_for(sender: Str) -> Label {
  Label {
    sender,
    email: "{sender}@example.com",
    recipient: "Lola of {sender}",
    destination: "Cebu",
  }
}

pub fn add_box(staff: TestClient, code: Str, sender: Str) {
  _ = staff.send(Server.boxes.add(label_for(sender), code))
}

// Changes the address on a box's label.
pub fn give(staff: TestClient, code: Str, sender: Str) {
  seen = staff.send(Server.cargo_file.summary(code)).label else panic("a box has a label")
  _ = staff.send(Server.boxes.relabel(code, Edit.of(seen, Label {
    ..label_for(sender),
    due: seen.due,
  })))
}

// Changes the due day on a box's label.
pub fn set_due(staff: TestClient, code: Str, due: Date?) {
  seen = staff.send(Server.cargo_file.summary(code)).label else panic("a box has a label")
  _ = staff.send(Server.boxes.relabel(code, Edit.of(seen, Label { ..seen, due })))
}

pub fn date(text: Str) -> Date { Date.parse(text) else panic("that's a valid date") }

pub const march_10 = date("2027-03-10")

// Noon on a day of February 2027. A scene starts on the morning of March 1, which is day 29.
pub fn feb(day: Int) -> Moment { utc("2027-01-31T12:00") + 24h * day }

pub fn utc(minute: Str) -> Moment { time.parse("{minute}:00Z") else panic("that's a valid time") }

// Returns Sam, who is on the staff. He has registered Ann's boxes A1 and A2, Bo's B1, the pallets
// P1 and P2, the containers C1 and C2, and the ship S1.
pub fn stocked() -> TestClient {
  sam = invited("sam", :staff).0
  for (code, sender) in [("A1", "ann"), ("A2", "ann"), ("B1", "bo")] { add_box(sam, code, sender) }
  for code in ["P1", "P2"] { _ = sam.send(Server.cargo.add_carrier(:pallet, code)) }
  for code in ["C1", "C2"] { _ = sam.send(Server.cargo.add_carrier(:container, code)) }
  _ = sam.send(Server.cargo.add_carrier(:ship, "S1"))
  sam
}

pub fn load(carrier: Str, items: List<Text>, at: Moment) -> ExportCall<()> {
  Server.loading.load(carrier, items, at)
}

pub fn unload(carrier: Str, items: List<Text>, at: Moment) -> ExportCall<()> {
  Server.loading.unload(carrier, items, at)
}

pub fn move_all(source: Str, target: Str, at: Moment?) -> ExportCall<Int> {
  Server.moves.move_all(source, target, at)
}

pub fn deliver(items: List<Text>, at: Moment?) -> ExportCall<()> {
  Server.deliveries.deliver(items, at)
}

pub fn undo(code: Str, delivered_at: Moment) -> ExportCall<()> {
  Server.deliveries.undo(code, Seen.of(delivered_at), "A wrong scan")
}

// Returns Sam and Mia, who is a manager. A1, A2 and B1 have been on P1 since February 1, and P1 in
// C1 since February 5.
pub fn in_one_container() -> (TestClient, TestClient) {
  sam = stocked()
  sam.send(load("P1", ["A1", "A2", "B1"], feb(1)))
  sam.send(load("C1", ["P1"], feb(5)))
  (sam, invited("mia", :manager).0)
}

// The same, once C1's boxes are due on March 10 and any mail has gone.
pub fn due_in_march() -> (TestClient, TestClient) {
  (sam, mia) = in_one_container()
  _ = sam.send(Server.due_days.set_inside("C1", march_10))
  wait(1m)
  (sam, mia)
}

// Returns Sam and Mia, who is a manager, once any mail has gone. The ship S2 is empty, and:
// - February 1: A1 and A2 go on P1, and B1 on P2. They're all due on March 10.
// - February 5: P1 goes into C1, and P2 into C2.
// - February 8: both containers go aboard S1.
pub fn two_ships() -> (TestClient, TestClient) {
  sam = stocked()
  _ = sam.send(Server.cargo.add_carrier(:ship, "S2"))
  sam.send(load("P1", ["A1", "A2"], feb(1)))
  sam.send(load("P2", ["B1"], feb(1)))
  sam.send(load("C1", ["P1"], feb(5)))
  sam.send(load("C2", ["P2"], feb(5)))
  sam.send(load("S1", ["C1", "C2"], feb(8)))
  _ = sam.send(Server.due_days.set_inside("S1", march_10))
  wait(1m)
  (sam, invited("mia", :manager).0)
}

// Returns Sam, after he has recorded this:
// - February 1: A1, A2 and B1 go on P1.
// - February 5: P1 goes into C1.
// - February 7: A2 moves to P2, which stays behind.
// - February 10: C1 goes aboard S1.
pub fn at_sea() -> TestClient {
  sam = stocked()
  sam.send(load("P1", ["A1", "A2", "B1"], feb(1)))
  sam.send(load("C1", ["P1"], feb(5)))
  sam.send(unload("P1", ["A2"], feb(7)))
  sam.send(load("P2", ["A2"], feb(7)))
  sam.send(load("S1", ["C1"], feb(10)))
  sam
}

// Replaces an item's stays. Each is a carrier, with the days of February that it began and ended.
pub fn correct(staff: TestClient, code: Str, stays: [(Str, Int, Int?)]) {
  seen = staff.send(Server.cargo_file.summary(code)).lines
  lines = stays.map(((carrier, start, end)) => Line {
    id: start,
    carrier,
    start: feb(start),
    end: end.map(feb),
  })

  _ = staff.send(Server.corrections.correct(code, Edit.of(seen, lines), "A wrong scan"))
}

// A notice about the time between two days of February.
pub fn delay(carrier: Str, start: Int, end: Int?) -> Details {
  wording = Wording { headline: "Typhoon Ada", message: "We're waiting it out.", days_late: 5 }
  Details { carrier, start: feb(start), end: end.map(feb), wording }
}

pub fn titled(headline: Headline, days_late: DaysLate?, details: Details) -> Details {
  Details { ..details, wording: Wording { ..details.wording, headline, days_late } }
}

// Drafts a notice and releases it. Returns its number.
pub fn release(manager: TestClient, details: Details) -> Int {
  number = manager.send(Server.drafts.add(details))
  manager.send(
    Server.releasing.release(number, Seen.of(manager.send(Server.notices.one(number)).preview))
  )
  number
}

// What an item's log says was done to it. The newest comes first.
pub fn deeds(staff: TestClient, code: Str) -> List<Deed> {
  staff.send(Server.cargo_file.log(code)).map(change => change.deed)
}

pub fn expected(day: Str, may_be_later: Bool = false) -> Arrival {
  :expected(Forecast { day: date(day), may_be_later, is_overdue: false })
}

// Gives a line such as "A1 told" for each box that the notice lists.
pub fn standings(staff: TestClient, number: Int) -> List<Text> {
  staff.send(Server.notices.one(number)).boxes.map(box => "{box.code} {box.standing.name}")
}

// Returns Sam and Mia, who is a manager. A1, A2 and B1 have been on P1 since October.
pub fn on_one_pallet() -> (TestClient, TestClient) {
  sam = stocked()
  sam.send(load("P1", ["A1", "A2", "B1"], utc("2026-10-20T00:00")))
  (sam, invited("mia", :manager).0)
}

pub fn storm(end: Moment? = none) -> Details {
  wording = Wording { headline: "Storm", message: "We're waiting it out.", days_late: 5 }
  Details { carrier: "P1", start: utc("2026-11-01T05:00"), end, wording }
}

pub const storm_end = utc("2026-11-02T20:00")

// Has the relay refuse this person's mail, and take everyone else's.
pub fn refuse(name: Str) {
  refusal = Behavior { response: :status(550), path: "{name}@example.com" }
  set_peer_behavior("smtp", refusal, optional: true)
}

// Mends the relay once some tries have failed, and waits for the next.
pub fn bring_relay_back() {
  wait(1m)
  set_peer("smtp", :ok)
  wait(5m)
}

const closing =
  "To follow your boxes, sign in or join with this address: https://app.example/my-boxes"

// Gives the subject, and then each paragraph on one line. The link that has to end every mail is
// checked here, and left out.
pub fn read_letter(mail: OutgoingCall) -> List<Text> {
  var paragraphs: List<Text> =
    mail.body.trim().split_text("\n\n").list().map(paragraph => paragraph.replace("\n", " "))
  expect paragraphs.pop() == closing
  [mail.header("subject")] + paragraphs
}

// Waits for the mail to go, and reads each one that this person got.
pub fn letters_to(name: Str, since: Checkpoint) -> List<List<Text>> {
  wait(30s)
  since.outgoing_calls("MAIL {name}@example.com").map(read_letter)
}

pub fn mentions(letter: [Text], words: Str) -> Bool { letter.any(part => part.contains(words)) }

// The latest comes first.
pub fn updates_in(letter: List<Text>) -> List<Text> {
  letter[1..].filter_map(paragraph => paragraph.strip_prefix("Update: ").map(it => Text(it)))
}
