// Mails senders their news. Each mail is queued in the change that causes it, so none is lost.
import error
import json { Json }
import smtp
import server/jobs
import server/mail
import server/saved_state { Tx }
import ./letters { Letter }
import ./mail_settings { Mailer }
import ./state { database }

pub data Envelope { address: Text, number: Int }
Envelope is Json { is_saved = true }

data Outbox {}

Outbox is jobs.Queue {
  name = "notices"
  Value = Envelope
}

pub fn queue(edit tx: Tx, envelope: Envelope) {
  // No such domain can exist, which is why the sample's senders use it.
  if envelope.address.ends_with(".invalid") { return }

  // Owners take turns, so a whole ship's mail doesn't hold up another notice's.
  Outbox {}.add(edit tx, "{envelope.number}", envelope)
}

// Runs until the server stops. account_mail.stet logs what's wrong with the settings.
pub fn send_queued() {
  (mailer, site_url) = (mail_settings.mailer(), mail_settings.site_url()) catch _ { return }
  Outbox {}.run_calls(
    database,
    :one_peer,
    job => send(mailer, site_url, job.value, job.added_at),
    options: jobs.Options { waits: jobs.doubling(1s, 1h), give_up: :not_ever },
  )
}

// A relay refuses a mail in the same way for a sending limit as for an address that doesn't exist.
// Only time tells them apart.
const longest_refusal = 24h * 30

// If this fails, it's called again later.
fn send(mailer: Mailer, site_url: Href, envelope: Envelope, queued_at: Moment) {
  // It goes to the address that it was written for, and to no other.
  claim before mail.try_send_smtp(_, _, sent) {
    last letters.write(_, envelope.address, envelope.number) returned some(written)
      and sent.subject == written.subject
      and sent.text == with_link(written, site_url)
      and sent.to.map(reader => reader.address.as_str()) == [envelope.address]
      and sent.cc.is_empty()
      and sent.bcc.is_empty()
  }

  claim if succeeds { letters.write returned none or mail.try_send_smtp called }

  letter = letters.write(database.state(), envelope.address, envelope.number) else return
  address = smtp.Address.parse_international(envelope.address)
    else fail jobs.give_up(error.other("bad address"))
  message = smtp.Mail {
    sender: smtp.Mailbox { name: "Padala", address: mailer.sender },
    to: [smtp.Mailbox { name: "", address }],
    subject: letter.subject,
    text: with_link(letter, site_url),
  }

  outcome = mail.try_send_smtp(mailer.relay, "", message)
  if outcome is :give_up(refusal, _) and Clock.now() - queued_at > longest_refusal {
    fail jobs.give_up(refusal)
  }

  jobs.require_sent(outcome)
}

fn with_link(letter: Letter, site_url: Href) -> Text {
  link: Href = "{site_url}/my-boxes"
  "{letter.text()}\n\nTo follow your boxes, sign in or join with this address:\n{link}\n"
}
