// The queue of senders' mail, of both kinds. Each is queued in the change that causes it, so none
// is lost. sending.stet makes each try.
import server/jobs
import server/saved_state { Tx }
import ./mail_settings
import ./sending
import ./state { State, database }
import ./unsent { Ending, Envelope, has_unsent, keeps_other_mail, mail_in, UnsentMail }

spec fn is_being_tried(waiting: UnsentMail, envelope: Envelope) -> Bool {
  mail_in(waiting, envelope) is some(mail) and not mail.is_given_up
}

// It has one job for each mail that's waiting, so a sender's mails can't overtake one another.
data Outbox {}

Outbox is jobs.Queue {
  name = "letters"
  Value = Envelope
}

// `codes` are the boxes that the news is about. It joins any mail that's already waiting.
pub fn queue(
  edit waiting: UnsentMail,
  edit tx: Tx,
  envelope: Envelope,
  codes: [Text],
  news_at: Moment,
  is_undoing: Bool = false,
) {
  claim keeps_other_mail(old waiting, waiting, envelope)
  claim every code: Text {
    has_unsent(waiting, envelope, code)
      == (has_unsent(old waiting, envelope, code)
        or (codes.has(code) and not envelope.is_made_up()))
  }

  // It gets a job unless it has one.
  claim add_job.calls.size
    == if envelope.is_made_up() or is_being_tried(old waiting, envelope) { 0 } else { 1 }

  if envelope.is_made_up() { return }

  earlier = unsent.find(waiting, envelope)
  if earlier?.is_given_up != false { add_job(edit tx, envelope) }
  unsent.put(edit waiting, envelope, unsent.with_news(earlier, codes, news_at, is_undoing))
}

// Owners take turns, so a whole ship's mail doesn't hold up another notice's.
fn add_job(edit tx: Tx, envelope: Envelope) {
  Outbox {}.add(edit tx, envelope.job_owner(), envelope)
}

// Runs until the server stops. account_mail.stet logs what's wrong with the settings.
pub fn send_queued() {
  (mailer, site_url) = (mail_settings.mailer(), mail_settings.site_url()) catch _ { return }
  Outbox {}.run(
    database,
    :one_peer,
    job => sending.send(mailer, site_url, job.value),
    save,
    options: jobs.Options { waits: jobs.doubling(1s, 1h), give_up: :not_ever },
  )
}

// News that came while the mail was being sent needs another job.
fn save(edit db: State, edit tx: Tx, envelope: Envelope, ending: Ending) {
  claim keeps_other_mail((old db).unsent, db.unsent, envelope)
  claim mail_in((old db).unsent, envelope) is some(mail)
    and mail_in(db.unsent, envelope) == mail.after(ending)
  claim add_job.calls.size == if is_being_tried(db.unsent, envelope) { 1 } else { 0 }

  if unsent.of_job(db.unsent, envelope).after(ending) is some(rest) {
    if not rest.is_given_up { add_job(edit tx, envelope) }
    unsent.put(edit db.unsent, envelope, rest)
  } else {
    unsent.remove(edit db.unsent, envelope)
  }
}
