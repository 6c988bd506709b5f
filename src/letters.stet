// What both kinds of mail share. notice_letters.stet and arrival_letters.stet each write a letter
// as it's sent, from what's true by then, so one that was held up can't announce a delay that has
// since been retracted.
import zone
import ../share/philippines
import ./arrival { Arrival }
import ./state { State }
import ./unsent { Envelope, has_unsent }

// After its opening, it has a paragraph for each of its reader's boxes, and then any about a
// notice.
pub data Letter { subject: Text, opening: List<Text>, verdicts: List<Text>, story: List<Text> }

pub fn Letter.text(self) -> Text { (@opening + @verdicts + @story).join("\n\n") }

// Returns whether the mail has to say that a box is no longer its reader's. One that's theirs again
// by now doesn't count.
pub fn has_lost_box(db: State, envelope: Envelope) -> Bool {
  claim result == any code: Text { is_untold_loss(db, envelope, code) }

  mail = unsent.find(db.unsent, envelope) else return false
  mail.boxes.any((code, _) => db.boxes.get(code)?.owner != envelope.address)
}

pub spec fn is_untold_loss(db: State, envelope: Envelope, code: Str) -> Bool {
  has_unsent(db.unsent, envelope, code) and db.boxes.row(code)?.owner != envelope.address
}

// Gives words that follow a box's name, such as "is expected on 10 March 2027".
pub fn arrival_text(outlook: Arrival) -> Text? {
  match outlook {
    :unknown => none
    :delivered(at) => "was delivered on {in_philippines(at)}, Philippine time (UTC+8)"
    :expected(forecast) => {
      verb = if forecast.is_overdue { "was" } else { "is" }
      day = zone.format("%-d %B %Y", forecast.day.start_of_day())
      "{verb} expected on {day}{if forecast.may_be_later { " or later" } else { "" }}"
    }
  }
}

// A sender's own time zone isn't known, so this uses that of the boxes' destination.
pub fn in_philippines(moment: Moment) -> Text {
  zone.format("%-d %B %Y at %H:%M", moment + philippines.offset)
}
