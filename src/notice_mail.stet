// Mails senders their news. Each mail is queued in the change that causes it, so none is lost.
import json { Json }
import logging
import smtp
import server/jobs
import server/mail
import server/rules
import server/saved_state { Tx }
import ./letters { Letter }
import ./mail_settings { Mailer }
import ./state { State, database }
import ./unsent { Unsent, UnsentMail }

pub data Envelope { address: Text, number: Int }
Envelope is Json { is_saved = true }

fn Envelope.key(self) -> (Int, Text) { (@number, @address) }

// It has one job for each mail that's waiting, so a sender's mails can't overtake one another.
data Outbox {}

Outbox is jobs.Queue {
  name = "letters"
  Value = Envelope
}

// The news joins any mail that's already waiting.
pub fn queue(edit waiting: UnsentMail, edit tx: Tx, envelope: Envelope, news_at: Moment) {
  // No such domain can exist, which is why the sample's senders use it.
  if envelope.address.ends_with(".invalid") { return }

  earlier = waiting.get(envelope.key())
  if earlier is none { add_job(edit tx, envelope) }
  waiting.put(envelope.key(), unsent.with_news(earlier, news_at))
}

// Owners take turns, so a whole ship's mail doesn't hold up another notice's.
fn add_job(edit tx: Tx, envelope: Envelope) {
  Outbox {}.add(edit tx, "{envelope.number}", envelope)
}

// Runs until the server stops. account_mail.stet logs what's wrong with the settings.
pub fn send_queued() {
  (mailer, site_url) = (mail_settings.mailer(), mail_settings.site_url()) catch _ { return }
  Outbox {}.run(
    database,
    :one_peer,
    job => send(mailer, site_url, job.value),
    save,
    options: jobs.Options { waits: jobs.doubling(1s, 1h), give_up: :not_ever },
  )
}

// A relay refuses a mail in the same way for a sending limit as for an address that doesn't exist.
// Only time tells them apart.
const longest_refusal = 24h * 30

// Returns how much news the mail had when it was written. If this fails, it's called again later.
fn send(mailer: Mailer, site_url: Href, envelope: Envelope) -> Int {
  // It goes to the address that it was written for, and to no other.
  claim before mail.try_send_smtp(_, _, sent) {
    last letters.write(_, envelope.address, envelope.number) returned some(written)
      and sent.subject == written.subject
      and sent.text == with_link(written, site_url)
      and sent.to.map(reader => reader.address.as_str()) == [envelope.address]
      and sent.cc.is_empty()
      and sent.bcc.is_empty()
  }

  claim if succeeds { letters.write returned none or mail.try_send_smtp called }

  (waiting, written) = write(database.state(), envelope)
  letter = written else return waiting.news_count
  address = smtp.Address.parse_international(envelope.address) else {
    logging.error("gave up on a mail about notice {envelope.number}: bad address")
    return waiting.news_count
  }

  message = smtp.Mail {
    sender: smtp.Mailbox { name: "Padala", address: mailer.sender },
    to: [smtp.Mailbox { name: "", address }],
    subject: letter.subject,
    text: with_link(letter, site_url),
  }

  outcome = mail.try_send_smtp(mailer.relay, "", message)
  if outcome is :give_up(refusal, _) and Clock.now() - waiting.news_at > longest_refusal {
    logging.error("gave up on a mail about notice {envelope.number}: {refusal}")
    return waiting.news_count
  }

  jobs.require_sent(outcome)
  waiting.news_count
}

// Both come from one State, so the letter has all of the news that's counted.
fn write(db: State, envelope: Envelope) -> (Unsent, Letter?) {
  waiting = db.unsent.get(envelope.key()) else panic("a job's mail stays until the job is done")
  (waiting, letters.write(db, envelope.address, envelope.number))
}

// News that came while the mail was being sent needs another.
fn save(edit db: State, edit tx: Tx, envelope: Envelope, news_count: Int) {
  if db.unsent.get(envelope.key())?.news_count == news_count {
    db.unsent.remove(envelope.key())
  } else {
    add_job(edit tx, envelope)
  }
}

fn with_link(letter: Letter, site_url: Href) -> Text {
  link: Href = "{site_url}/my-boxes"
  "{letter.text()}\n\nTo follow your boxes, sign in or join with this address:\n{link}\n"
}

// ## Mail from older releases

// They queued a job here for each piece of news, and saved nothing else about it.
data FormerOutbox {}

FormerOutbox is jobs.Queue {
  name = "notices"
  Value = Envelope
}

// Call this before the server starts.
pub fn adopt_former_jobs() {
  if database.jobs().count(FormerOutbox {}) + database.jobs().count_given_up(FormerOutbox {}) == 0 {
    return
  }

  database.change(rules.no_caller(), (db, tx) => {
    for number in db.notices.all().keys() {
      while FormerOutbox {}.first_for(tx, "{number}") is some(job) {
        queue(edit db.unsent, edit tx, job.value, job.added_at)
        FormerOutbox {}.cancel(edit tx, job)
      }

      // What's left had been given up.
      FormerOutbox {}.remove_for(edit tx, "{number}")
    }
  })
}
