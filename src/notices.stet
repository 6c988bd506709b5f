// What staff and managers see of the notices.
import server/backend { Staff }
import ../share/codes
import ../share/period { Period }
import ./access
import ./account
import ./audience { AffectedBox, MailCounts, Reach }
import ./bulletin { Bulletin }
import ./coverage
import ./notice { Notice, Status }
import ./releasing { Preview }
import ./state { State }
import ./tracing

pub data Summary {
  key number: Int,
  status: Status,
  bulletin: Bulletin,
  reach: Reach,
  mail: MailCounts,
}

fn summary(db: State, number: Int, notice: Notice) -> Summary {
  Summary {
    number,
    status: notice.status,
    bulletin: bulletin.of(db.records, notice),
    reach: audience.reach(db, audience.boxes_of(db, number, notice)),
    mail: audience.mail_counts(db, number),
  }
}

// In each list, the newest comes first. A box that's under two delays is held up only once, and
// one that has been delivered isn't held up.
pub data Board {
  drafts: List<Summary>,
  ongoing: List<Summary>,
  past: List<Summary>,
  held_up: Reach,
}

export query board(_: Staff, db: State) -> Board {
  all = db.notices.all().reversed().to_list().map(((number, notice)) => summary(db, number, notice))
  ongoing = all.filter(is_ongoing)
  var held_up = Set<Text>()
  for notice in ongoing {
    held_up.add_all(coverage.alerted_boxes(db.alerts, notice.number))
  }

  held_up.retain(code => not db.is_delivered(code))
  Board {
    drafts: all.filter(notice => notice.status is :draft),
    ongoing,
    past: all.filter(notice => notice.status is not :draft and not is_ongoing(notice)),
    held_up: audience.reach(db, held_up),
  }
}

fn is_ongoing(notice: Summary) -> Bool {
  notice.status is :released and notice.bulletin.period.end is none
}

// The notices about a box or a carrier, or about something that it was inside at the time.
export query about(_: Staff, db: State, code: Text) -> List<Summary> {
  saved_code = codes.tidy(code)
  db.notices.all()
    .reversed()
    .to_list()
    .filter(
      ((_, notice)) => notice.status is not :withdrawn
        and (notice.carrier == saved_code
          or tracing.was_inside(db.records, saved_code, notice.carrier, notice.period))
    )
    .map(((number, notice)) => summary(db, number, notice))
}

pub data NoticeFile {
  summary: Summary,
  boxes: List<AffectedBox>,
  preview: Preview,
  managers: List<Text>,
}

export query one(staff: Staff, db: State, number: Int) -> NoticeFile {
  notice = access.notice(db, number)
  NoticeFile {
    summary: summary(db, number, notice),
    boxes: audience.of(staff, db, number, notice),
    preview: releasing.preview_of(db, notice),
    managers: Set.of(notice.events.map(event => event.author_id))
      .map(id => account.name_of(db, id)),
  }
}

// For a manager who is still choosing the carrier and the period. It's none until those make sense.
export query estimate(_: Staff, db: State, carrier: Text, start: Moment?, end: Moment?) -> Reach? {
  code = codes.tidy(carrier)
  if not db.records.has(code) { return none }
  audience.reach(db, tracing.boxes_inside(db.records, code, try Period.between(try start, end)))
}
