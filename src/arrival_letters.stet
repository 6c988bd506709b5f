// What one sender is mailed about their due days and deliveries.
import ./arrival { Arrival }
import ./letters { Letter }
import ./state { State }
import ./unsent { Envelope, has_unsent, mail_in, Unsent }

const box_is_lost = "A box is no longer registered to this address."

// Returns none if the address has no such news.
pub fn write(db: State, address: Str, now: Moment) -> Letter? {
  claim (result is none) == (mail_in(db.unsent, Envelope.about_arrivals(address)) is none)
  claim if result is some(letter) { names_just_their_news(db, address, now, letter) }
  claim if result is some(letter) { has_true_heading(db, address, letter) }

  envelope = Envelope.about_arrivals(address)
  mail = try unsent.find(db.unsent, envelope)
  own = own_codes(db, address, mail)
  has_lost = letters.has_lost_box(db, envelope)
  Letter {
    subject: subject(has_lost or mail.undoing is not none, own.all(code => db.is_delivered(code))),
    opening: if has_lost { [box_is_lost] } else { [] },
    verdicts: own.map(code => verdict(code, arrival.of(db, code, now))),
    story: [],
  }
}

fn own_codes(db: State, address: Str, mail: Unsent) -> List<Text> {
  claim every code: Text {
    result.has(code) == (mail.boxes.has(code) and db.boxes.row(code)?.owner == address)
  }

  db.boxes.all_with_key(it => it.owner, address).keys().filter(code => mail.boxes.has(code))
}

table subject(is_correction: Bool, are_all_delivered: Bool) -> Str {
  true  | _     => "Correction"
  false | true  => "Delivered"
  false | false => "On the way"
}

fn verdict(code: Str, outlook: Arrival) -> Text {
  match letters.arrival_text(outlook) {
    some(words) if outlook is :delivered(_) => "Your box {code} {words}."
    some(words) => "Your box {code} hasn't been delivered. It {words}."
    none => "Your box {code} hasn't been delivered. We have no expected day for it."
  }
}

// ## What's proved of a letter

spec fn has_news(db: State, address: Str, code: Str) -> Bool {
  has_unsent(db.unsent, Envelope.about_arrivals(address), code)
}

spec fn has_own_news(db: State, address: Str, code: Str) -> Bool {
  has_news(db, address, code) and db.boxes.row(code)?.owner == address
}

spec fn names_just_their_news(db: State, address: Str, now: Moment, letter: Letter) -> Bool {
  letter.story.is_empty()
    and (every code: Text {
      if has_own_news(db, address, code) {
        letter.verdicts.has(verdict(code, arrival.of(db, code, now)))
      }
    })
    and every paragraph in letter.verdicts {
      any code: Text {
        has_own_news(db, address, code) and paragraph == verdict(code, arrival.of(db, code, now))
      }
    }
}

spec fn has_true_heading(db: State, address: Str, letter: Letter) -> Bool {
  has_lost = any code: Text {
    has_news(db, address, code) and not has_own_news(db, address, code)
  }

  mail = mail_in(db.unsent, Envelope.about_arrivals(address))
  is_correction = has_lost or mail?.undoing is not none
  have_all_arrived = every code: Text {
    if has_own_news(db, address, code) { db.records.row(code)?.delivered_at is not none }
  }

  (every paragraph in letter.opening { paragraph == box_is_lost })
    and letter.opening.has(box_is_lost) == has_lost
    and (letter.subject == "Correction") == is_correction
    and (letter.subject == "Delivered") == (have_all_arrived and not is_correction)
}
