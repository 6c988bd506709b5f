// A few weeks of made-up shipping, for an admin who wants to try the app. Four of the boxes are
// the admin's own, so that they can see a sender's side too.
import calls
import server/backend { Staff, Tx }
import ../share/kinds { Kind }
import ../share/period { Period }
import ../share/philippines
import ./access
import ./boxes { Label }
import ./cargo
import ./coverage { Alert }
import ./notice { Event, Notice, Wording }
import ./recording
import ./records { Stay }
import ./state { Deed, LabelText, State }

// Each has the carrier that it's in, if any, and how many days ago it went in.
const carriers: List<(Kind, Text, Text?, Int)> = [
  (:ship, "MV LUZON STAR", none, 0),
  (:ship, "MV CEBU PEARL", none, 0),
  (:container, "MSKU-481516", "MV LUZON STAR", 18),
  (:container, "TGHU-230427", "MV LUZON STAR", 18),
  (:container, "CMAU-771903", "MV CEBU PEARL", 5),
  (:container, "OOLU-902211", none, 0),
  (:pallet, "PAL-01", "MSKU-481516", 22),
  (:pallet, "PAL-02", "MSKU-481516", 22),
  (:pallet, "PAL-03", "TGHU-230427", 21),
  (:pallet, "PAL-04", "CMAU-771903", 12),
  (:pallet, "PAL-05", "CMAU-771903", 12),
  (:pallet, "PAL-06", "OOLU-902211", 3),
  (:pallet, "PAL-07", none, 0),
]

const senders: List<LabelText> = [
  "Maria Santos", "Jose Reyes", "Liza Bautista", "Ramon Cruz", "Cora Villanueva", "Dante Ramos",
  "Imelda Aquino", "Noel Mendoza", "Grace Navarro", "Arnel Castillo", "Divina Flores",
]

const recipients: List<(LabelText, LabelText)> = [
  ("Lola Nena", "Jaro, Iloilo"),
  ("Tito Boy", "Lipa, Batangas"),
  ("Ate Marivic", "Mandaue, Cebu"),
  ("Nanay Luz", "Dagupan, Pangasinan"),
  ("Kuya Jun", "Tagum, Davao del Norte"),
  ("Tita Baby", "Naga, Camarines Sur"),
  ("Tatay Ben", "Vigan, Ilocos Sur"),
]

const boxes_per_pallet = 6
const loaded_boxes = 7 * boxes_per_pallet
const waiting_boxes = 5
const misplaced_box = 2
const delivered_box = loaded_boxes + waiting_boxes
const admins_boxes: List<Int> = [0, 22, 38, delivered_box]

export query may_load(staff: Staff, db: State) -> Bool {
  access.is_admin(staff.role) and db.records.size() == 0
}

export mutation load(_: Staff, edit db: State, edit tx: Tx) {
  access.check_admin(tx.role)
  if db.records.size() > 0 {
    fail calls.invalid("There's cargo already, so the sample would be mixed in with it.")
  }

  for (kind, code, _, _) in carriers { _ = cargo.register(edit db, kind, code) }
  for position in 0..=delivered_box { add_box(edit db, tx, position) }
  for (code, carrier, days, deed) in loadings() {
    recording.save_stays(
      edit db,
      tx,
      code,
      [Stay { carrier, period: Period { start: days_ago(days, tx.now) } }],
      deed,
    )
  }

  add_delivery(edit db, tx)
  add_typhoon(edit db, tx)
  add_inspection(edit db, tx)
  add_congestion(edit db, tx)
}

fn days_ago(days: Int, now: Moment) -> Moment {
  claim days < 0 or result <= now

  now.round_down(1h) - 24h * days
}

// What went into which carrier, how many days ago, and how the log has it.
fn loadings() -> List<(Text, Text, Int, Deed)> {
  claim every row in result { row.2 >= 0 }

  var all = List<(Text, Text, Int, Deed)>()
  for (_, code, holder, days) in carriers {
    if holder is some(carrier) { all.push((code, carrier, days, :loaded)) }
  }

  for position in 0..loaded_boxes {
    pallet = 1 + position / boxes_per_pallet
    all.push((box_code(position), "PAL-0{pallet}", 30 - 2 * pallet, :loaded))
  }

  all.push(
    (box_code(misplaced_box), "PAL-07", 28, :corrected("It was found on PAL-07 in a stock count."))
  )
  all
}

fn box_code(position: Int) -> Text { "BB-{1001 + position}" }

// The boxes that were left behind on PAL-07 are overdue.
fn days_until_due(position: Int) -> Int? {
  pallet = if position == misplaced_box { 7 } else { 1 + position / boxes_per_pallet }
  match pallet {
    1..=3 => 12
    4 | 5 => 25
    7 => -2
    else => none
  }
}

fn add_box(edit db: State, tx: Tx, position: Int) {
  code = cargo.register(edit db, :box, box_code(position))
  (recipient, destination) = recipients[position % recipients.size]
  sender = senders[position % senders.size]
  var label = Label {
    sender,
    email: "{sender.replace(" ", ".")}@sample.invalid",
    recipient,
    destination,
    due: days_until_due(position).map(days => philippines.day_at(tx.now + 24h * days)),
  }

  if admins_boxes.has(position) and db.addresses.get(tx.user_id) is some(address) {
    label.sender = "The admin"
    label.email = address
  }

  _ = boxes.save_label(edit db, code, label, tx.now)
}

// This box was on an earlier trip.
fn add_delivery(edit db: State, tx: Tx) {
  (code, start, end) = (box_code(delivered_box), days_ago(70, tx.now), days_ago(35, tx.now))
  for (period, deed) in [
    (Period { start }, Deed.loaded),
    (Period { start, end }, Deed.delivered(end)),
  ] {
    recording.save_stays(edit db, tx, code, [Stay { carrier: "PAL-07", period }], deed)
  }
}

fn add_notice(edit db: State, take notice: Notice) {
  db.last_notice_number += 1
  db.notices.insert(db.last_notice_number, notice)
}

// This one is still going on. It has been retracted for a box that was scanned onto the wrong
// pallet.
fn add_typhoon(edit db: State, tx: Tx) {
  wording = Wording {
    cause: :weather,
    headline: "Sheltering from a typhoon near Guam",
    message: "The ship is waiting at Apra Harbor until the storm has passed. The cargo is dry and safe.",
    days_late: 5,
  }

  events: List<Event> = [
    Event { step: :released, author_id: tx.user_id, at: days_ago(3, tx.now) },
    Event {
      step: :updated,
      author_id: tx.user_id,
      at: days_ago(1, tx.now),
      message: "The harbor is still closed. The captain hopes to sail in two days.",
      days_late: 8,
    },
  ]
  add_notice(edit db, Notice {
    carrier: "MV LUZON STAR",
    period: Period { start: days_ago(4, tx.now) },
    wording,
    status: :released,
    events,
  })

  db.alerts.put((db.last_notice_number, box_code(misplaced_box)), Alert {
    retraction: :elsewhere,
    news_at: tx.now,
    posts_at_retraction: events.size,
  })
}

// This one is over.
fn add_inspection(edit db: State, tx: Tx) {
  wording = Wording {
    cause: :customs,
    headline: "Picked for a routine inspection",
    message: "Customs has chosen this container for an X-ray. No box needs to be opened.",
    days_late: 3,
  }

  events: List<Event> = [
    Event { step: :released, author_id: tx.user_id, at: days_ago(10, tx.now) },
    Event {
      step: :ended,
      author_id: tx.user_id,
      at: days_ago(7, tx.now),
      message: "It has been cleared, and is booked on the next ship.",
    },
  ]
  period = Period { start: days_ago(10, tx.now), end: days_ago(7, tx.now) }
  add_notice(edit db, Notice { carrier: "CMAU-771903", period, wording, status: :released, events })
}

// This one is a draft.
fn add_congestion(edit db: State, tx: Tx) {
  wording = Wording {
    cause: :congestion,
    headline: "Waiting for a berth at Long Beach",
    message: "The port is busy, and the ship can't leave until it has finished loading. We'll write again when it sails.",
    days_late: 4,
  }

  add_notice(edit db, Notice {
    carrier: "MV CEBU PEARL",
    period: Period { start: days_ago(2, tx.now) },
    wording,
  })
}
