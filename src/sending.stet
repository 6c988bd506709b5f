// One try at sending a mail, and what the relay's reply means for it.
import logging
import smtp
import server/jobs
import server/mail
import server/rules
import ./arrival_letters
import ./letters { Letter }
import ./mail_settings { Mailer }
import ./notice_letters
import ./state { State, database }
import ./unsent { Ending, Envelope, Unsent }

// A relay refuses a mail in the same way for a sending limit as for an address that doesn't exist.
// Only time tells them apart.
const longest_refusal = 24h * 30

// If this fails, it's called again later. It never has the queue give up, since `outbox.save`
// wouldn't hear of that.
pub fn send(mailer: Mailer, site_url: Href, envelope: Envelope) -> Ending {
  // It goes to the address that it was written for, and to no other.
  claim before mail.send(_, sent, _) {
    last letter_for(_, envelope, _) returned some(written)
      and sent.subject == written.subject
      and sent.text == with_link(written, site_url)
      and sent.to.map(reader => reader.address.as_str()) == [envelope.address]
      and sent.cc.is_empty()
      and sent.bcc.is_empty()
  }

  // News counts as mailed only if it was there when the letter was written, and the relay took
  // that.
  claim if succeeds and result.is_taken {
    last write(_, envelope, _) returned (read, _)
      and result.news_count == read.news_count
      and last mail.send returned reply
      and last mail.verdict(reply) returned :done(_)
  }

  // A relay that's down or puts a mail off never has it given up.
  claim if succeeds and not result.is_taken {
    mail.send never called or last mail.send returned :rejected(_)
  }

  (waiting, letter) = write(database.state(), envelope, Clock.now())
  address = smtp.Address.parse_international(envelope.address)
    else return give_up(envelope, waiting, "bad address")
  message = smtp.Mail {
    sender: smtp.Mailbox { name: "Padala", address: mailer.sender },
    to: [smtp.Mailbox { name: "", address }],
    subject: letter.subject,
    text: with_link(letter, site_url),
  }

  reply = mail.send(mailer.relay, message, mail.Options {})
  if reply is :rejected(receipt) {
    if receipt.stage is :invalid { return give_up(envelope, waiting, "it isn't valid") }
    if not waiting.is_refused { save_refusal(envelope) }
    if refuses_the_mail(receipt) and Clock.now() - waiting.news_at > longest_refusal {
      return give_up(envelope, waiting, "it was refused ({receipt.code} at {receipt.stage.name})")
    }
  }

  jobs.require_sent(mail.verdict(reply))
  Ending { is_taken: true, news_count: waiting.news_count }
}

// ## The letter

// Both come from one State, so the letter has all of the news that's counted.
fn write(db: State, envelope: Envelope, now: Moment) -> (Unsent, Letter) {
  letter = letter_for(db, envelope, now)
    else panic("a mail is about a box that its reader has, or has lost")
  (unsent.of_job(db.unsent, envelope), letter)
}

fn letter_for(db: State, envelope: Envelope, now: Moment) -> Letter? {
  claim match envelope.topic() {
    :arrivals => result == arrival_letters.write(db, envelope.address, now)
    :notice(number) => result == notice_letters.write(db, envelope.address, number, now)
  }

  match envelope.topic() {
    :arrivals => arrival_letters.write(db, envelope.address, now)
    :notice(number) => notice_letters.write(db, envelope.address, number, now)
  }
}

fn with_link(letter: Letter, site_url: Href) -> Text {
  link: Href = "{site_url}/my-boxes"
  "{letter.text()}\n\nTo follow your boxes, sign in or join with this address:\n{link}\n"
}

// ## The relay's reply

// Returns whether a rejection is about the mail's address or its text, and not about us.
fn refuses_the_mail(receipt: mail.Receipt) -> Bool {
  match (receipt.stage, receipt.code) {
    (_, 534 | 535 | 538) => false  // These ask for another login, at whichever step they come.
    (:recipients | :data | :body | :end_of_data, _) => true

    // Before it has the address, a relay can still refuse a mail for its size or its letters.
    else => mail.verdict(:rejected(receipt)) is :give_up(_, _)
  }
}

fn give_up(envelope: Envelope, waiting: Unsent, why: LogLine) -> Ending {
  topic: LogLine = match envelope.topic() {
    :arrivals => "arrivals"
    :notice(number) => "notice {number}"
  }

  logging.error("gave up on a mail about {topic}: {why}")
  Ending { is_taken: false, news_count: waiting.news_count }
}

// The job goes on being tried, so this can't wait for `outbox.save`.
fn save_refusal(envelope: Envelope) {
  database.change(rules.no_caller(), (db, _) => {
    waiting = unsent.of_job(db.unsent, envelope)
    unsent.put(edit db.unsent, envelope, Unsent { ..waiting, is_refused: true })
  })
}
