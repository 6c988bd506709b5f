// A notice about one carrier during one period.
import server/store
import ../share/causes { Cause }
import ../share/period { Period }

pub type Headline = Text
  where not it.is_blank() and it.char_count() <= 100, "Write a headline of up to 100 characters."

pub type Message = Text
  where not it.is_blank() and it.char_count() <= 2_000, "Write a message of up to 2,000 characters."

pub type DaysLate = Int where 1 <= it <= 365, "Enter from 1 to 365 days, or leave this blank."

// What senders are told.
pub data Wording {
  cause: Cause = :weather,
  headline: Headline,
  message: Message,
  days_late: DaysLate?,
}

pub type Status = draft | released | withdrawn

pub data Notice { carrier: Text, period: Period, wording: Wording, status: Status = :draft }

pub type Notices = store.Table<Int, Notice>
