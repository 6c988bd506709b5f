// A notice as a sender reads it. It has nothing about any box, nor who wrote it.
import ../share/kinds { Kind }
import ../share/period { Period }
import ../share/steps { Step }
import ./notice { FinalDaysLate, Notice, Wording }
import ./records { Records }
import ./whereabouts

pub data Post { step: Step, at: Moment, message: Text? }

pub data Bulletin {
  carrier: Text,
  kind: Kind,
  period: Period,
  wording: Wording,
  days_late: FinalDaysLate?,  // the latest estimate
  posts: List<Post>,
}

pub fn of(records: Records, notice: Notice) -> Bulletin {
  claim tells(result, notice)

  Bulletin {
    carrier: notice.carrier,
    kind: whereabouts.kind_of(records, notice.carrier),
    period: notice.period,
    wording: notice.wording,
    days_late: notice.days_late(),
    posts: notice.events.map(event => Post {
      step: event.step,
      at: event.at,
      message: event.message,
    }),
  }
}

// It has the notice's own carrier, period and words, and each of its posts in order.
pub spec fn tells(bulletin: Bulletin, notice: Notice) -> Bool {
  (bulletin.carrier, bulletin.period) == (notice.carrier, notice.period)
    and bulletin.wording == notice.wording
    and bulletin.days_late == notice.days_late()
    and bulletin.posts.size == notice.events.size
    and every position, event in notice.events {
      post = bulletin.posts[position]
      post.step == event.step and post.at == event.at and post.message == event.message
    }
}
