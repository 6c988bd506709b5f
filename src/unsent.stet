// The news that the relay hasn't taken yet. A sender has one mail waiting for each notice, and one
// for their due days and deliveries, however much news has joined it.
import server/store
import ../share/marks { Mark }

// `news_count` shows whether more has come since a letter was written. A time wouldn't, since two
// changes can be made in one millisecond.
pub data Unsent {
  news_count: Int,
  news_at: Moment,
  boxes: Map<Text, Int> = Map(),  // each that has news, with the count at its latest
  is_refused: Bool = false,       // since the relay last took one
  is_given_up: Bool = false,      // until there's more news
  undoing: Int? = none,           // the count at the latest news of an undone delivery
}

// By the notice's number and the sender's address.
pub type UnsentMail = store.Table<(Int, Text), Unsent>

// The mail about due days and deliveries goes under this number, since notices' begin at 1.
pub const arrivals = 0

pub fn Unsent.mark(self) -> Mark {
  if @is_refused { :refused } else { :waiting }
}

// The mail's count at the box's latest news, or none if the relay has taken that.
pub spec fn news_of(mail: Unsent?, code: Str) -> Int? {
  if mail is some(waiting) { waiting.boxes.get(code) } else { none }
}

pub fn with_news(earlier: Unsent?, codes: [Text], at: Moment, is_undoing: Bool = false) -> Unsent {
  claim result.news_count == (earlier?.news_count else 0) + 1
  claim every code: Text {
    news_of(result, code)
      == if codes.has(code) { some(result.news_count) } else { news_of(earlier, code) }
  }

  claim result.is_refused == (earlier?.is_refused == true)
  claim result.undoing == if is_undoing { some(result.news_count) } else { earlier?.undoing }
  claim result.news_at >= at and not result.is_given_up

  var mail = earlier else Unsent { news_count: 0, news_at: at }
  mail.news_count += 1
  mail.news_at = max(mail.news_at, at)
  mail.is_given_up = false
  if is_undoing { mail.undoing = mail.news_count }
  for code in codes { mail.boxes[code] = mail.news_count }
  mail
}

// How the tries at a letter ended, and the mail's `news_count` when that was written.
pub data Ending { is_taken: Bool, news_count: Int }

// Returns none if nothing is left to send.
pub fn Unsent.after(self, ending: Ending) -> Unsent? {
  // Only a letter that the relay took clears any news, and just what came before it was written.
  claim every code: Text {
    is_told = ending.is_taken and news_of(self, code) is some(count) and count <= ending.news_count
    news_of(result, code) == if is_told { none } else { news_of(self, code) }
  }

  claim if result is some(rest) {
    is_told = ending.is_taken and @undoing is some(count) and count <= ending.news_count
    rest.undoing == if is_told { none } else { @undoing }
  }

  claim if result is some(rest) { rest.is_refused != ending.is_taken }
  claim if @news_count != ending.news_count and not @is_given_up { result?.is_given_up != true }

  if not ending.is_taken {
    return Unsent { ..self, is_refused: true, is_given_up: @news_count == ending.news_count }
  }

  var rest = Unsent { ..self, is_refused: false }
  rest.boxes.retain((_, count) => count > ending.news_count)
  if @undoing is some(count) and count <= ending.news_count { rest.undoing = none }
  if rest.boxes.is_empty() { none } else { rest }
}

// However a letter ends, news that came after it was written is still waiting to be sent.
pub proof fn merging_loses_nothing(written: Unsent, code: Text, at: Moment, is_taken: Bool) {
  spec rest =
    with_news(written, [code], at).after(Ending { is_taken, news_count: written.news_count })
  claim news_of(rest, code) is not none and rest?.is_given_up == false
}
