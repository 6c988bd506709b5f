// Mail that an older release left waiting. It queued a job here for each piece of news, and saved
// nothing else about it.
import server/jobs
import server/rules
import ./outbox
import ./state { database }
import ./unsent { Envelope }

data FormerOutbox {}

FormerOutbox is jobs.Queue {
  name = "notices"
  Value = Envelope
}

// Hands them all to the outbox. Call this before the server starts.
pub fn adopt_jobs() {
  if database.jobs().count(FormerOutbox {}) + database.jobs().count_given_up(FormerOutbox {}) == 0 {
    return
  }

  database.change(rules.no_caller(), (db, tx) => {
    for number in db.notices.all().keys() {
      while FormerOutbox {}.first_for(tx, "{number}") is some(job) {
        // The job doesn't say which boxes have news, so any of them may.
        codes = db.boxes_in_notice(job.value.address, number)
        if not codes.is_empty() {
          outbox.queue(edit db.unsent, edit tx, job.value, codes, job.added_at)
        }

        FormerOutbox {}.cancel(edit tx, job)
      }

      // What's left had been given up.
      FormerOutbox {}.remove_for(edit tx, "{number}")
    }
  })
}
