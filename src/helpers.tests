// The steps and questions that the tests share. scenes.tests has where they start.
import calls { Edit, ExportCall, Seen }
import time { Date }
import server/scenarios {
  Behavior, Checkpoint, OutgoingCall, TestClient, set_peer, set_peer_behavior, wait,
}
import ./arrival { Arrival, Forecast }
import ./boxes { Label }
import ./cargo_file
import ./corrections { Line }
import ./deliveries
import ./drafts { Details }
import ./loading
import ./moves
import ./notice { DaysLate, Headline, Wording }
import ./notices
import ./releasing
import ./state { Deed }

pub fn label_for(sender: Str) -> Label {
  Label {
    sender,
    email: "{sender}@example.com",
    recipient: "Lola of {sender}",
    destination: "Cebu",
  }
}

pub fn add_box(staff: TestClient, code: Str, sender: Str) {
  _ = staff.send(Server.boxes.add(label_for(sender), code))
}

// Changes the address on a box's label.
pub fn give(staff: TestClient, code: Str, sender: Str) {
  seen = staff.send(Server.cargo_file.summary(code)).label else panic("a box has a label")
  _ = staff.send(Server.boxes.relabel(code, Edit.of(seen, Label {
    ..label_for(sender),
    due: seen.due,
  })))
}

// Changes the due day on a box's label.
pub fn set_due(staff: TestClient, code: Str, due: Date?) {
  seen = staff.send(Server.cargo_file.summary(code)).label else panic("a box has a label")
  _ = staff.send(Server.boxes.relabel(code, Edit.of(seen, Label { ..seen, due })))
}

pub fn date(text: Str) -> Date { Date.parse(text) else panic("that's a valid date") }

pub const march_10 = date("2027-03-10")

// Noon on a day of February 2027. A scene starts on the morning of March 1, which is day 29.
pub fn feb(day: Int) -> Moment { utc("2027-01-31T12:00") + 24h * day }

pub fn utc(minute: Str) -> Moment { time.parse("{minute}:00Z") else panic("that's a valid time") }

pub fn load(carrier: Str, items: List<Text>, at: Moment) -> ExportCall<()> {
  Server.loading.load(carrier, items, at)
}

pub fn unload(carrier: Str, items: List<Text>, at: Moment) -> ExportCall<()> {
  Server.loading.unload(carrier, items, at)
}

pub fn move_all(source: Str, target: Str, at: Moment?) -> ExportCall<Int> {
  Server.moves.move_all(source, target, at)
}

pub fn deliver(items: List<Text>, at: Moment?) -> ExportCall<()> {
  Server.deliveries.deliver(items, at)
}

pub fn undo(code: Str, delivered_at: Moment) -> ExportCall<()> {
  Server.deliveries.undo(code, Seen.of(delivered_at), "A wrong scan")
}

// Replaces an item's stays. Each is a carrier, with the days of February that it began and ended.
pub fn correct(staff: TestClient, code: Str, stays: [(Str, Int, Int?)]) {
  seen = staff.send(Server.cargo_file.summary(code)).lines
  lines = stays.map(((carrier, start, end)) => Line {
    id: start,
    carrier,
    start: feb(start),
    end: end.map(feb),
  })

  _ = staff.send(Server.corrections.correct(code, Edit.of(seen, lines), "A wrong scan"))
}

// A notice about the time between two days of February.
pub fn delay(
  carrier: Str,
  start: Int,
  end: Int?,
  headline: Headline = "Storm",
  days_late: DaysLate? = 5,
) -> Details {
  wording = Wording { headline, message: "We're waiting it out.", days_late }
  Details { carrier, start: feb(start), end: end.map(feb), wording }
}

// Drafts a notice and releases it. Returns its number.
pub fn release(manager: TestClient, details: Details) -> Int {
  number = manager.send(Server.drafts.add(details))
  manager.send(
    Server.releasing.release(number, Seen.of(manager.send(Server.notices.one(number)).preview))
  )
  number
}

// What an item's log says was done to it. The newest comes first.
pub fn deeds(staff: TestClient, code: Str) -> List<Deed> {
  staff.send(Server.cargo_file.log(code)).map(change => change.deed)
}

pub fn expected(day: Str, may_be_later: Bool = false) -> Arrival {
  :expected(Forecast { day: date(day), may_be_later, is_overdue: false })
}

// Gives a line such as "A1 told" for each box that the notice lists.
pub fn standings(staff: TestClient, number: Int) -> List<Text> {
  staff.send(Server.notices.one(number)).boxes.map(box => "{box.code} {box.standing.name}")
}

// Has the relay refuse this person's mail, and take everyone else's.
pub fn refuse(name: Str) {
  refusal = Behavior { response: :status(550), path: "{name}@example.com" }
  set_peer_behavior("smtp", refusal, optional: true)
}

// Mends the relay once some tries have failed, and waits for the next.
pub fn bring_relay_back() {
  wait(1m)
  set_peer("smtp", :ok)
  wait(5m)
}

const closing =
  "To follow your boxes, sign in or join with this address: https://app.example/my-boxes"

// Gives the subject, and then each paragraph on one line. The link that has to end every mail is
// checked here, and left out.
pub fn read_letter(mail: OutgoingCall) -> List<Text> {
  var paragraphs: List<Text> =
    mail.body.trim().split_text("\n\n").list().map(paragraph => paragraph.replace("\n", " "))
  expect paragraphs.pop() == closing
  [mail.header("subject")] + paragraphs
}

// Waits for the mail to go, and reads each one that this person got.
pub fn letters_to(name: Str, since: Checkpoint) -> List<List<Text>> {
  wait(30s)
  since.outgoing_calls("MAIL {name}@example.com").map(read_letter)
}

pub fn mentions(letter: [Text], words: Str) -> Bool { letter.any(part => part.contains(words)) }

// The latest comes first.
pub fn updates_in(letter: List<Text>) -> List<Text> {
  letter[1..].filter_map(paragraph => paragraph.strip_prefix("Update: ").map(it => Text(it)))
}
