// The news that the relay hasn't taken yet. A sender has one mail waiting for each notice, however
// much news has joined it.
import server/store
import ../share/marks { Mark }

// `news_count` shows whether more has come since a letter was written. A time wouldn't, since two
// changes can be made in one millisecond.
pub data Unsent {
  news_count: Int,
  news_at: Moment,
  is_refused: Bool = false,   // since the relay last took one
  is_given_up: Bool = false,  // until there's more news
}

// By the notice's number and the sender's address.
pub type UnsentMail = store.Table<(Int, Text), Unsent>

pub fn Unsent.mark(self) -> Mark {
  if @is_refused { :refused } else { :waiting }
}

pub fn with_news(earlier: Unsent?, at: Moment) -> Unsent {
  mail = earlier else Unsent { news_count: 0, news_at: at }
  Unsent {
    ..mail,
    news_count: mail.news_count + 1,
    news_at: max(mail.news_at, at),
    is_given_up: false,
  }
}

// How the tries at a letter ended, and the mail's `news_count` when that was written.
pub data Ending { is_taken: Bool, news_count: Int }

// Returns none if nothing is left to send.
pub fn Unsent.after(self, ending: Ending) -> Unsent? {
  is_latest = @news_count == ending.news_count
  if not ending.is_taken {
    return Unsent { ..self, is_refused: true, is_given_up: is_latest }
  }

  if is_latest { none } else { Unsent { ..self, is_refused: false } }
}
