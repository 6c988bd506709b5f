// Whose boxes a notice is about, and how each came to be inside its carrier.
import fields
import server/backend { Staff }
import ../share/marks { Mark }
import ../share/period { Period }
import ./boxes
import ./coverage { Alert }
import ./notice { Notice }
import ./state { State }
import ./tracing
import ./unsent { Envelope, mail_in }
import ./whereabouts

pub type Standing = previewed | told | read | retracted

pub data AffectedBox {
  code: Text,
  sender: Text,
  email: Text,
  by_way_of: List<Text>,  // the pallets and containers between the box and the notice's carrier
  inside: List<Period>,
  standing: Standing,
  mark: Mark?,  // none once the relay has taken its sender's latest news
}

pub AffectedBox is fields.Fields

// The boxes that a notice covers, or that a draft would.
pub fn boxes_of(db: State, number: Int, notice: Notice) -> Set<Text> {
  if notice.status is :draft {
    tracing.boxes_inside(db.records, notice.carrier, notice.period)
  } else {
    coverage.alerted_boxes(db.alerts, number)
  }
}

// The same in the order of their codes, with those whose alerts have been retracted too.
pub fn of(staff: Staff, db: State, number: Int, notice: Notice) -> List<AffectedBox> {
  // A box has no mark just when its sender has no news of this notice that's unsent.
  claim every box in result {
    db.boxes.row(box.code) is some(stored)
      and (box.mark is none)
        == (mail_in(db.unsent, Envelope.about_notice(number, stored.owner)) is none)
  }

  if notice.status is :draft {
    codes = boxes_of(db, number, notice).into_list().sorted()
    return codes.map(code => describe(staff, db, number, notice, code, :previewed))
  }

  db.alerts.all()
    .under(number)
    .to_list()
    .map(((key, alert)) => describe(staff, db, number, notice, key.1, standing_of(alert)))
}

fn standing_of(alert: Alert) -> Standing {
  if alert.retraction is not none { :retracted } else if alert.is_read { :read } else { :told }
}

fn describe(
  staff: Staff,
  db: State,
  number: Int,
  notice: Notice,
  code: Str,
  standing: Standing,
) -> AffectedBox {
  label = boxes.label_of(staff, db, code) else panic("every box has a label")
  legs = whereabouts.legs(db.records, code, notice.period)
  visits = legs.filter(leg => leg.carrier == notice.carrier)
  var by_way_of = List<Text>()
  for leg in legs.sorted_by(leg => Int(leg.kind)) {
    is_between = visits.any(
      visit => Int(leg.kind) < Int(visit.kind) and leg.period.overlap(visit.period) is not none
    )
    if is_between and not by_way_of.has(leg.carrier) { by_way_of.push(leg.carrier) }
  }

  AffectedBox {
    code,
    sender: label.sender,
    email: label.email,
    by_way_of,
    inside: visits.map(visit => visit.period),
    standing,
    mark: unsent.find(db.unsent, Envelope.about_notice(number, label.email))?.mark(),
  }
}

pub data Reach { box_count: Int, sender_count: Int }

pub fn reach(db: State, codes: Set<Text>) -> Reach {
  Reach { box_count: codes.size, sender_count: Set.of(codes.map(code => db.sender_of(code))).size }
}

// How many senders have each mark.
pub data MailCounts { waiting: Int, refused: Int }
pub MailCounts is fields.Fields

// Someone who no longer has a box in the notice isn't counted, since there's no label to put right.
pub fn mail_counts(db: State, number: Int) -> MailCounts {
  shown = unsent.of_notice(db.unsent, number)
    .filter(((address, _)) => not db.boxes_in_notice(address, number).is_empty())
    .map(((_, mail)) => mail.mark())
  MailCounts {
    waiting: shown.count(mark => mark is :waiting),
    refused: shown.count(mark => mark is :refused),
  }
}
