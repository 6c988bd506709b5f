// The news that the relay hasn't taken yet. A sender has one mail waiting for each notice, however
// much news has joined it.
import server/store
import ../share/marks { Mark }

// `news_count` shows whether more has come since a letter was written. A time wouldn't, since two
// changes can be made in one millisecond.
pub data Unsent {
  news_count: Int,
  news_at: Moment,
  boxes: Map<Text, Int> = Map(),  // each that has news, with the count at its latest
  is_refused: Bool = false,       // since the relay last took one
  is_given_up: Bool = false,      // until there's more news
}

// By the notice's number and the sender's address.
pub type UnsentMail = store.Table<(Int, Text), Unsent>

pub fn Unsent.mark(self) -> Mark {
  if @is_refused { :refused } else { :waiting }
}

pub fn with_news(earlier: Unsent?, codes: [Text], at: Moment) -> Unsent {
  var mail = earlier else Unsent { news_count: 0, news_at: at }
  mail.news_count += 1
  mail.news_at = max(mail.news_at, at)
  mail.is_given_up = false
  for code in codes { mail.boxes[code] = mail.news_count }
  mail
}

// How the tries at a letter ended, and the mail's `news_count` when that was written.
pub data Ending { is_taken: Bool, news_count: Int }

// Returns none if nothing is left to send.
pub fn Unsent.after(self, ending: Ending) -> Unsent? {
  if not ending.is_taken {
    return Unsent { ..self, is_refused: true, is_given_up: @news_count == ending.news_count }
  }

  var rest = Unsent { ..self, is_refused: false }
  rest.boxes.retain((_, count) => count > ending.news_count)
  if rest.boxes.is_empty() { none } else { rest }
}
