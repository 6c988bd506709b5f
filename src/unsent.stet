// The news that the relay hasn't taken yet. A sender has one mail waiting for each notice, and one
// for their due days and deliveries, however much news has joined it.
import json { Json }
import server/store
import ../share/marks { Mark }

// ## Which mail it is

pub type Topic = notice(Int) | arrivals

// It's saved as a number and an address, both in a job and as a key. Only this file sees that.
pub type Envelope { pub readonly address: Text, number: Int }
pub Envelope is Json { is_saved = true }

// Stands for due days and deliveries, since notices' numbers begin at 1.
const arrivals_number = 0

pub fn Envelope.about_notice(number: Int, address: Str) -> Envelope {
  require number != arrivals_number
  claim result.topic() == :notice(number) and result.address == address

  Envelope { address, number }
}

pub fn Envelope.about_arrivals(address: Str) -> Envelope {
  claim result.topic() == :arrivals and result.address == address

  Envelope { address, number: arrivals_number }
}

pub fn Envelope.topic(self) -> Topic {
  if @number == arrivals_number { :arrivals } else { :notice(@number) }
}

// The name that the queue groups a topic's jobs under, which is saved with each of them.
pub fn Envelope.job_owner(self) -> Text { "{@number}" }

// No such domain can exist, which is why the sample's senders use it.
pub fn Envelope.is_made_up(self) -> Bool { @address.ends_with(".invalid") }

fn Envelope.key(self) -> (Int, Text) { (@number, @address) }

// ## One mail's news

// `news_count` shows whether more has come since a letter was written. A time wouldn't, since two
// changes can be made in one millisecond.
pub data Unsent {
  news_count: Int,
  news_at: Moment,
  boxes: Map<Text, Int> = Map(),  // each that has news, with the count at its latest
  is_refused: Bool = false,       // since the relay last took one
  is_given_up: Bool = false,      // until there's more news
  undoing: Int? = none,           // the count at the latest news of an undone delivery
}

pub fn Unsent.mark(self) -> Mark {
  if @is_refused { :refused } else { :waiting }
}

// The mail's count at the box's latest news, or none if the relay has taken that.
pub spec fn news_of(mail: Unsent?, code: Str) -> Int? {
  if mail is some(waiting) { waiting.boxes.get(code) } else { none }
}

pub fn with_news(earlier: Unsent?, codes: [Text], at: Moment, is_undoing: Bool = false) -> Unsent {
  claim result.news_count == (earlier?.news_count else 0) + 1
  claim every code: Text {
    news_of(result, code)
      == if codes.has(code) { some(result.news_count) } else { news_of(earlier, code) }
  }

  claim result.is_refused == (earlier?.is_refused == true)
  claim result.undoing == if is_undoing { some(result.news_count) } else { earlier?.undoing }
  claim result.news_at >= at and not result.is_given_up

  var mail = earlier else Unsent { news_count: 0, news_at: at }
  mail.news_count += 1
  mail.news_at = max(mail.news_at, at)
  mail.is_given_up = false
  if is_undoing { mail.undoing = mail.news_count }
  for code in codes { mail.boxes[code] = mail.news_count }
  mail
}

// How the tries at a letter ended, and the mail's `news_count` when that was written.
pub data Ending { is_taken: Bool, news_count: Int }

// Returns none if nothing is left to send.
pub fn Unsent.after(self, ending: Ending) -> Unsent? {
  // Only a letter that the relay took clears any news, and just what came before it was written.
  claim every code: Text {
    is_told = ending.is_taken and news_of(self, code) is some(count) and count <= ending.news_count
    news_of(result, code) == if is_told { none } else { news_of(self, code) }
  }

  claim if result is some(rest) {
    is_told = ending.is_taken and @undoing is some(count) and count <= ending.news_count
    rest.undoing == if is_told { none } else { @undoing }
  }

  claim if result is some(rest) { rest.is_refused != ending.is_taken }
  claim if @news_count != ending.news_count and not @is_given_up { result?.is_given_up != true }

  if not ending.is_taken {
    return Unsent { ..self, is_refused: true, is_given_up: @news_count == ending.news_count }
  }

  var rest = Unsent { ..self, is_refused: false }
  rest.boxes.retain((_, count) => count > ending.news_count)
  if @undoing is some(count) and count <= ending.news_count { rest.undoing = none }
  if rest.boxes.is_empty() { none } else { rest }
}

// However a letter ends, news that came after it was written is still waiting to be sent.
pub proof fn merging_loses_nothing(written: Unsent, code: Text, at: Moment, is_taken: Bool) {
  spec rest =
    with_news(written, [code], at).after(Ending { is_taken, news_count: written.news_count })
  claim news_of(rest, code) is not none and rest?.is_given_up == false
}

// ## The table

pub type UnsentMail = store.Table<(Int, Text), Unsent>

pub fn find(waiting: UnsentMail, envelope: Envelope) -> Unsent? {
  claim result == mail_in(waiting, envelope)

  waiting.get(envelope.key())
}

pub fn of_job(waiting: UnsentMail, envelope: Envelope) -> Unsent {
  find(waiting, envelope) else panic("a job's mail stays until the job is done")
}

pub fn has_news_of(waiting: UnsentMail, envelope: Envelope, code: Str) -> Bool {
  claim result == has_unsent(waiting, envelope, code)

  find(waiting, envelope)?.boxes.has(code) == true
}

// Returns each address that has mail waiting about the notice, with that mail.
pub fn of_notice(waiting: UnsentMail, number: Int) -> List<(Text, Unsent)> {
  waiting.all().under(number).to_list().map(((key, mail)) => (key.1, mail))
}

pub fn put(edit waiting: UnsentMail, envelope: Envelope, take mail: Unsent) {
  waiting.put(envelope.key(), mail)
}

pub fn remove(edit waiting: UnsentMail, envelope: Envelope) { waiting.remove(envelope.key()) }

pub spec fn mail_in(waiting: UnsentMail, envelope: Envelope) -> Unsent? {
  waiting.row((envelope.number, envelope.address))
}

pub spec fn has_unsent(waiting: UnsentMail, envelope: Envelope, code: Str) -> Bool {
  news_of(mail_in(waiting, envelope), code) is not none
}

pub spec fn keeps_other_mail(before: UnsentMail, after: UnsentMail, envelope: Envelope) -> Bool {
  after.differs_only_at(before, (envelope.number, envelope.address))
}
