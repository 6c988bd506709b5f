// What one sender is mailed about one notice.
import ../share/period { Period }
import ../share/retractions { Retraction }
import ./arrival { Arrival }
import ./coverage { Alert }
import ./letters { arrival_text, has_lost_box, in_philippines, is_untold_loss, Letter }
import ./notice { Notice }
import ./state { State }
import ./unsent { Envelope }

const delay_is_over = "This delay is over."
const box_is_lost = "A box that this notice was about is no longer registered to this address."

// Returns none if the address has no box that the notice is about, and no loss to be told of.
pub fn write(db: State, address: Str, number: Int, now: Moment) -> Letter? {
  claim (result is not none)
    == (db.notices.row(number) is not none
      and (has_untold_loss(db, address, number)
        or any code: Text { alert_for(db, address, number, code) is not none }))

  claim if result is some(letter) { names_their_boxes(db, address, number, now, letter) }
  claim if result is some(letter) { names_no_other_box(db, address, number, now, letter) }
  claim if result is some(letter) { tells_of_notice(db, address, number, letter) }

  // Nobody is left thinking that a delay is still going on, or told that one is over when it isn't.
  claim if result is some(letter) {
    (letter.opening.first() == delay_is_over)
      == (has_ended(db, number) and has_affected_box(db, address, number))
  }

  // It says that a box has gone just when one has, and its reader hasn't been told.
  claim if result is some(letter) {
    letter.opening.has(box_is_lost) == has_untold_loss(db, address, number)
  }

  own = own_alerts(db, address, number)
  has_lost = has_lost_box(db, Envelope.about_notice(number, address))
  if own.is_empty() and not has_lost { return none }
  alerts = own.map(((_, alert)) => alert)
  is_affected = alerts.any(alert => alert.retraction is none)
  saved = try db.notices.get(number)
  notice = saved.as_told(alerts.map(alert => alert.posts_heard(saved)).max() else 0)
  is_over = notice.period.end is not none
  Letter {
    subject: "{subject_word(notice, alerts, has_lost)}: {notice.wording.headline}",
    opening: opening(is_affected and is_over, has_lost),
    verdicts: own.map(
      ((code, alert)) => verdict(code, alert.retraction, is_over, arrival.of(db, code, now))
    ),
    story: story(notice, is_affected),
  }
}

fn own_alerts(db: State, address: Str, number: Int) -> List<(Text, Alert)> {
  claim every own in result { alert_for(db, address, number, own.0) == own.1 }
  claim every code: Text {
    if alert_for(db, address, number, code) is some(alert) { result.has((code, alert)) }
  }

  codes = db.boxes.all_with_key(it => it.owner, address).keys()
  codes.filter_map(code => db.alerts.get((number, code)).map(alert => (code, alert)))
}

// What follows is never given the State, so it has no other box to name.

fn opening(is_over: Bool, has_lost: Bool) -> List<Text> {
  var paragraphs = List<Text>()
  if is_over { paragraphs.push(delay_is_over) }
  if has_lost { paragraphs.push(box_is_lost) }
  paragraphs
}

fn verdict(code: Str, retraction: Retraction?, is_over: Bool, outlook: Arrival) -> Text {
  sentence: Text = match retraction {
    some(why) => "This doesn't apply to your box {code}. {why.explanation}"
    none if is_over => "This affected your box {code}."
    none => "This affects your box {code}."
  }

  if arrival_text(outlook) is some(words) { "{sentence} It {words}." } else { sentence }
}

fn story(notice: Notice, is_affected: Bool) -> List<Text> {
  var paragraphs = List<Text>()
  if is_affected { paragraphs.push(period_text(notice.period)) }
  if is_affected and notice.days_late() is some(days) { paragraphs.push(estimate_text(days)) }
  for event in notice.events.reversed() {
    if event.message is some(message) { paragraphs.push("{event.step.title}: {message}") }
  }

  paragraphs.push("The notice, about {notice.carrier}: {notice.wording.message}")
  paragraphs
}

fn estimate_text(days: Int) -> Text {
  if days == 0 { return "No time was lost." }
  "Our estimate of the delay is about {days.with_noun("day", "days")}."
}

fn period_text(period: Period) -> Text {
  span: Text = match period.end {
    some(end) => "lasted from {in_philippines(period.start)} to {in_philippines(end)}"
    none => "began on {in_philippines(period.start)}"
  }

  "The delay {span}, Philippine time (UTC+8)."
}

fn subject_word(notice: Notice, alerts: [Alert], has_lost: Bool) -> Text {
  // Nobody who only reads the subject is told that all is well while a box of theirs is affected.
  claim (result == "Retracted") == every alert in alerts { alert.retraction is not none }

  if alerts.all(alert => alert.retraction is not none) { return "Retracted" }
  news_at = alerts.map(alert => alert.news_at).max()
  if has_lost or alerts.any(alert => alert.retraction is not none and alert.news_at == news_at) {
    return "Correction"
  }

  match notice.events.last() {
    some(event) if event.at == news_at and event.step is not :released => event.step.title
    else => if notice.period.end is none { "Delay" } else { "Past delay" }
  }
}

// ## What's proved of a letter

// It's none for a box that belongs to another address.
spec fn alert_for(db: State, address: Str, number: Int, code: Str) -> Alert? {
  if db.boxes.row(code)?.owner == address { db.alerts.row((number, code)) } else { none }
}

spec fn has_untold_loss(db: State, address: Str, number: Int) -> Bool {
  any code: Text {
    is_untold_loss(db, Envelope.about_notice(number, address), code)
  }
}

spec fn has_ended(db: State, number: Int) -> Bool {
  db.notices.row(number) is some(notice) and notice.period.end is not none
}

spec fn has_affected_box(db: State, address: Str, number: Int) -> Bool {
  any code: Text {
    alert_for(db, address, number, code) is some(alert) and alert.retraction is none
  }
}

spec fn names_their_boxes(
  db: State,
  address: Str,
  number: Int,
  now: Moment,
  letter: Letter,
) -> Bool {
  every code: Text {
    if alert_for(db, address, number, code) is some(alert) {
      letter.verdicts.has(
        verdict(code, alert.retraction, has_ended(db, number), arrival.of(db, code, now))
      )
    }
  }
}

spec fn names_no_other_box(
  db: State,
  address: Str,
  number: Int,
  now: Moment,
  letter: Letter,
) -> Bool {
  every paragraph in letter.verdicts {
    any code: Text {
      alert_for(db, address, number, code) is some(alert)
        and paragraph
          == verdict(code, alert.retraction, has_ended(db, number), arrival.of(db, code, now))
    }
  }
}

// The rest of it comes from the notice, and from its reader's own alerts.
spec fn tells_of_notice(db: State, address: Str, number: Int, letter: Letter) -> Bool {
  alerts = own_alerts(db, address, number).map(own => own.1)
  is_affected = any alert in alerts { alert.retraction is none }
  has_lost = has_untold_loss(db, address, number)
  db.notices.row(number) is some(notice) and any heard in 0..=notice.events.size {
    is_most_heard(notice, alerts, heard)
      and letter.opening == opening(is_affected and has_ended(db, number), has_lost)
      and letter.story == story(notice.as_told(heard), is_affected)
      and letter.subject
        == "{subject_word(notice.as_told(heard), alerts, has_lost)}: {notice.wording.headline}"
  }
}

// Someone with no box left gets none of the posts.
spec fn is_most_heard(notice: Notice, alerts: [Alert], heard: Int) -> Bool {
  (every alert in alerts { alert.posts_heard(notice) <= heard })
    and (heard == 0 or any alert in alerts { alert.posts_heard(notice) == heard })
}
