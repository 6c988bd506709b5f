// A notice about one carrier during one period.
import server/store
import ../share/causes { Cause }
import ../share/period { Period }
import ../share/steps { Step }

// A headline is also a mail's subject, which can't have a line break.
pub type Headline = Text
  where not it.is_blank() and it.char_count() <= 100 and it.bytes.all(byte => byte >= ' '),
    "Write a headline of one line, with up to 100 characters."

pub type Message = Text
  where not it.is_blank() and it.char_count() <= 2_000, "Write a message of up to 2,000 characters."

pub type DaysLate = Int where 1 <= it <= 365, "Enter from 1 to 365 days, or leave this blank."

// A ship can make up its time, so the estimate that ends a delay may be 0.
pub type FinalDaysLate = Int where 0 <= it <= 365, "Enter from 0 to 365 days, or leave this blank."

// What senders are told.
pub data Wording {
  cause: Cause = :weather,
  headline: Headline,
  message: Message,
  days_late: DaysLate?,
}

pub type Status = draft | released | withdrawn

// Something that a manager did with a notice. Senders see all of it but its author.
pub data Event {
  step: Step,
  author_id: Text,
  at: Moment,
  message: Message? = none,
  days_late: FinalDaysLate? = none,
}

pub data Notice {
  carrier: Text,
  period: Period,
  wording: Wording,
  status: Status = :draft,
  events: List<Event> = [],
}

// The notice as a sender knows it, who has heard only its first posts.
pub fn Notice.as_told(self, posts_heard: Size) -> Notice {
  require posts_heard <= @events.size
  claim result == Notice { ..self, events: result.events }
  claim result.events[..] == @events[..posts_heard]

  Notice { ..self, events: @events[..posts_heard] }
}

// The latest estimate of the delay.
pub fn Notice.days_late(self) -> FinalDaysLate? {
  latest = @events.last_where(event => event.days_late is not none) else return @wording.days_late
  latest.days_late
}

// Returns whether this is `earlier` with nothing unsaid. It may have been ended or withdrawn since,
// but only with a post, since that's how its senders hear of it.
pub fn Notice.follows(self, earlier: Notice) -> Bool {
  // It never reaches a moment that it didn't, and a delay that's over keeps all of its moments.
  claim if result {
    every moment: Moment {
      if earlier.period.end is none {
        earlier.period.has(moment) or not @period.has(moment)
      } else {
        earlier.period.has(moment) == @period.has(moment)
      }
    }
  }

  if earlier.status is :withdrawn or @events.size == earlier.events.size { return self == earlier }
  (@carrier, @period.start) == (earlier.carrier, earlier.period.start)
    and (earlier.period.end is none or @period.end == earlier.period.end)
    and @wording == earlier.wording
    and (@status == earlier.status or @status is :withdrawn)
    and @events.size >= earlier.events.size
    and @events[..earlier.events.size] == earlier.events[..]
}

pub type Notices = store.Table<Int, Notice>

expect Headline.of("Late") is not none and Headline.of("Late\r\nBcc: all") is none
