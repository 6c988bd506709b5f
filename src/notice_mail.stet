// Mails senders their news. Each mail is queued in the change that causes it, so none is lost.
import logging
import smtp
import server/jobs
import server/mail
import server/rules
import server/saved_state { Tx }
import ./arrival_letters
import ./letters { Letter }
import ./mail_settings { Mailer }
import ./notice_letters
import ./state { State, database }
import ./unsent { Ending, Envelope, has_unsent, keeps_other_mail, mail_in, Unsent, UnsentMail }

spec fn is_being_tried(waiting: UnsentMail, envelope: Envelope) -> Bool {
  mail_in(waiting, envelope) is some(mail) and not mail.is_given_up
}

// It has one job for each mail that's waiting, so a sender's mails can't overtake one another.
data Outbox {}

Outbox is jobs.Queue {
  name = "letters"
  Value = Envelope
}

// `codes` are the boxes that the news is about. It joins any mail that's already waiting.
pub fn queue(
  edit waiting: UnsentMail,
  edit tx: Tx,
  envelope: Envelope,
  codes: [Text],
  news_at: Moment,
  is_undoing: Bool = false,
) {
  claim keeps_other_mail(old waiting, waiting, envelope)
  claim every code: Text {
    has_unsent(waiting, envelope, code)
      == (has_unsent(old waiting, envelope, code)
        or (codes.has(code) and not envelope.is_made_up()))
  }

  // It gets a job unless it has one.
  claim add_job.calls.size
    == if envelope.is_made_up() or is_being_tried(old waiting, envelope) { 0 } else { 1 }

  if envelope.is_made_up() { return }

  earlier = unsent.find(waiting, envelope)
  if earlier?.is_given_up != false { add_job(edit tx, envelope) }
  unsent.put(edit waiting, envelope, unsent.with_news(earlier, codes, news_at, is_undoing))
}

// Owners take turns, so a whole ship's mail doesn't hold up another notice's.
fn add_job(edit tx: Tx, envelope: Envelope) {
  Outbox {}.add(edit tx, envelope.job_owner(), envelope)
}

// Runs until the server stops. account_mail.stet logs what's wrong with the settings.
pub fn send_queued() {
  (mailer, site_url) = (mail_settings.mailer(), mail_settings.site_url()) catch _ { return }
  Outbox {}.run(
    database,
    :one_peer,
    job => send(mailer, site_url, job.value),
    save,
    options: jobs.Options { waits: jobs.doubling(1s, 1h), give_up: :not_ever },
  )
}

// A relay refuses a mail in the same way for a sending limit as for an address that doesn't exist.
// Only time tells them apart.
const longest_refusal = 24h * 30

// If this fails, it's called again later. It never has the queue give up, since `save` wouldn't
// hear of that.
fn send(mailer: Mailer, site_url: Href, envelope: Envelope) -> Ending {
  // It goes to the address that it was written for, and to no other.
  claim before mail.send(_, sent, _) {
    last letter_for(_, envelope, _) returned some(written)
      and sent.subject == written.subject
      and sent.text == with_link(written, site_url)
      and sent.to.map(reader => reader.address.as_str()) == [envelope.address]
      and sent.cc.is_empty()
      and sent.bcc.is_empty()
  }

  // News counts as mailed only if it was there when the letter was written, and the relay took
  // that.
  claim if succeeds and result.is_taken {
    last write(_, envelope, _) returned (read, _)
      and result.news_count == read.news_count
      and last mail.send returned reply
      and last mail.verdict(reply) returned :done(_)
  }

  // A relay that's down or puts a mail off never has it given up.
  claim if succeeds and not result.is_taken {
    mail.send never called or last mail.send returned :rejected(_)
  }

  (waiting, letter) = write(database.state(), envelope, Clock.now())
  address = smtp.Address.parse_international(envelope.address)
    else return give_up(envelope, waiting, "bad address")
  message = smtp.Mail {
    sender: smtp.Mailbox { name: "Padala", address: mailer.sender },
    to: [smtp.Mailbox { name: "", address }],
    subject: letter.subject,
    text: with_link(letter, site_url),
  }

  reply = mail.send(mailer.relay, message, mail.Options {})
  if reply is :rejected(receipt) {
    if receipt.stage is :invalid { return give_up(envelope, waiting, "it isn't valid") }
    if not waiting.is_refused { save_refusal(envelope) }
    if refuses_the_mail(receipt) and Clock.now() - waiting.news_at > longest_refusal {
      return give_up(envelope, waiting, "it was refused ({receipt.code} at {receipt.stage.name})")
    }
  }

  jobs.require_sent(mail.verdict(reply))
  Ending { is_taken: true, news_count: waiting.news_count }
}

// Returns whether a rejection is about the mail's address or its text, and not about us.
fn refuses_the_mail(receipt: mail.Receipt) -> Bool {
  match (receipt.stage, receipt.code) {
    (_, 534 | 535 | 538) => false  // These ask for another login, at whichever step they come.
    (:recipients | :data | :body | :end_of_data, _) => true

    // Before it has the address, a relay can still refuse a mail for its size or its letters.
    else => mail.verdict(:rejected(receipt)) is :give_up(_, _)
  }
}

// Both come from one State, so the letter has all of the news that's counted.
fn write(db: State, envelope: Envelope, now: Moment) -> (Unsent, Letter) {
  letter = letter_for(db, envelope, now)
    else panic("a mail is about a box that its reader has, or has lost")
  (unsent_for(db, envelope), letter)
}

fn letter_for(db: State, envelope: Envelope, now: Moment) -> Letter? {
  claim match envelope.topic() {
    :arrivals => result == arrival_letters.write(db, envelope.address, now)
    :notice(number) => result == notice_letters.write(db, envelope.address, number, now)
  }

  match envelope.topic() {
    :arrivals => arrival_letters.write(db, envelope.address, now)
    :notice(number) => notice_letters.write(db, envelope.address, number, now)
  }
}

fn unsent_for(db: State, envelope: Envelope) -> Unsent {
  unsent.find(db.unsent, envelope) else panic("a job's mail stays until the job is done")
}

fn give_up(envelope: Envelope, waiting: Unsent, why: LogLine) -> Ending {
  topic: LogLine = match envelope.topic() {
    :arrivals => "arrivals"
    :notice(number) => "notice {number}"
  }

  logging.error("gave up on a mail about {topic}: {why}")
  Ending { is_taken: false, news_count: waiting.news_count }
}

// The job goes on being tried, so this can't wait for `save`.
fn save_refusal(envelope: Envelope) {
  database.change(rules.no_caller(), (db, _) => {
    unsent.put(edit db.unsent, envelope, Unsent { ..unsent_for(db, envelope), is_refused: true })
  })
}

// News that came while the mail was being sent needs another job.
fn save(edit db: State, edit tx: Tx, envelope: Envelope, ending: Ending) {
  claim keeps_other_mail((old db).unsent, db.unsent, envelope)
  claim mail_in((old db).unsent, envelope) is some(mail)
    and mail_in(db.unsent, envelope) == mail.after(ending)
  claim add_job.calls.size == if is_being_tried(db.unsent, envelope) { 1 } else { 0 }

  if unsent_for(db, envelope).after(ending) is some(rest) {
    if not rest.is_given_up { add_job(edit tx, envelope) }
    unsent.put(edit db.unsent, envelope, rest)
  } else {
    unsent.remove(edit db.unsent, envelope)
  }
}

fn with_link(letter: Letter, site_url: Href) -> Text {
  link: Href = "{site_url}/my-boxes"
  "{letter.text()}\n\nTo follow your boxes, sign in or join with this address:\n{link}\n"
}

// ## Mail from older releases

// They queued a job here for each piece of news, and saved nothing else about it.
data FormerOutbox {}

FormerOutbox is jobs.Queue {
  name = "notices"
  Value = Envelope
}

// Call this before the server starts.
pub fn adopt_former_jobs() {
  if database.jobs().count(FormerOutbox {}) + database.jobs().count_given_up(FormerOutbox {}) == 0 {
    return
  }

  database.change(rules.no_caller(), (db, tx) => {
    for number in db.notices.all().keys() {
      while FormerOutbox {}.first_for(tx, "{number}") is some(job) {
        // The job doesn't say which boxes have news, so any of them may.
        codes = db.boxes_in_notice(job.value.address, number)
        if not codes.is_empty() {
          queue(edit db.unsent, edit tx, job.value, codes, job.added_at)
        }

        FormerOutbox {}.cancel(edit tx, job)
      }

      // What's left had been given up.
      FormerOutbox {}.remove_for(edit tx, "{number}")
    }
  })
}
