// The news that the relay hasn't taken yet. A sender has one mail waiting for each notice, however
// much news has joined it.
import server/store

// `news_count` shows whether more has come since a letter was written. A time wouldn't, since two
// changes can be made in one millisecond.
pub data Unsent { news_count: Int, news_at: Moment }

// By the notice's number and the sender's address.
pub type UnsentMail = store.Table<(Int, Text), Unsent>

pub fn with_news(earlier: Unsent?, at: Moment) -> Unsent {
  mail = earlier else Unsent { news_count: 0, news_at: at }
  Unsent { news_count: mail.news_count + 1, news_at: max(mail.news_at, at) }
}
