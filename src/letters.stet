// What one sender is mailed about one notice. It's written as it's sent, from what's true by then,
// so a mail that was held up can't announce a delay that has since been retracted.
import ./coverage { Alert }
import ./notice { Notice }
import ./state { State }

pub data Letter { subject: Text, text: Text }

// Returns none if the address no longer has a box that the notice is about.
pub fn write(db: State, address: Str, number: Int) -> Letter? {
  codes = db.boxes.all_with_key(it => it.owner, address).keys()
  alerts = codes.filter_map(code => db.alerts.get((number, code)).map(alert => (code, alert)))
  news_at = try alerts.map(((_, alert)) => alert.news_at).max()
  is_affected = alerts.any(((_, alert)) => alert.retraction is none)
  notice = (try db.notices.get(number)).as_told(is_affected, news_at)

  var paragraphs = alerts.map(((code, alert)) => verdict(code, alert))
  if is_affected and notice.days_late() is some(days) {
    paragraphs.push("Our estimate of the delay is about {days.with_noun("day", "days")}.")
  }

  for event in notice.events.reversed() {
    if event.message is some(message) { paragraphs.push("{event.step.title}: {message}") }
  }

  paragraphs.push("The notice, about {notice.carrier}: {notice.wording.message}")
  Letter {
    subject: "{topic(notice, alerts.map(((_, alert)) => alert), news_at)}: {notice.wording.headline}",
    text: paragraphs.join("\n\n"),
  }
}

fn verdict(code: Str, alert: Alert) -> Text {
  match alert.retraction {
    some(why) => "This doesn't apply to your box {code}. {why.explanation}"
    none => "This affects your box {code}."
  }
}

fn topic(notice: Notice, alerts: [Alert], news_at: Moment) -> Text {
  if alerts.all(alert => alert.retraction is not none) { return "Retracted" }
  if alerts.any(alert => alert.retraction is not none and alert.news_at == news_at) {
    return "Correction"
  }

  match notice.events.last() {
    some(event) if event.at == news_at and event.step is not :released => event.step.title
    else => "Delay"
  }
}
