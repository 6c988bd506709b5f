// What one sender is mailed about their due days and deliveries. Like a notice's mail, it's written
// as it's sent, from what's true by then.
import ./arrival { Arrival }
import ./letters { Letter }
import ./state { State }
import ./unsent { arrivals }

const box_is_lost = "A box is no longer registered to this address."

// Returns none if the address has no such news.
pub fn write(db: State, address: Str, now: Moment) -> Letter? {
  mail = try db.unsent.get((arrivals, address))
  codes = mail.boxes.keys().sorted()
  own = codes.filter(code => db.boxes.get(code)?.owner == address)
  has_lost = codes.any(code => db.boxes.get(code)?.owner != address)
  Letter {
    subject: subject(has_lost or mail.undoing is not none, own.all(code => db.is_delivered(code))),
    opening: if has_lost { [box_is_lost] } else { [] },
    verdicts: own.map(code => verdict(code, arrival.of(db, code, now))),
    story: [],
  }
}

table subject(is_correction: Bool, are_all_delivered: Bool) -> Str {
  true  | _     => "Correction"
  false | true  => "Delivered"
  false | false => "On the way"
}

fn verdict(code: Str, outlook: Arrival) -> Text {
  match letters.arrival_text(outlook) {
    some(words) if outlook is :delivered(_) => "Your box {code} {words}."
    some(words) => "Your box {code} hasn't been delivered. It {words}."
    none => "Your box {code} hasn't been delivered. We have no expected day for it."
  }
}
