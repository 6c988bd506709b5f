// A sender's own boxes, and the notices about them.
import icons { Icon }
import ../../share/kinds { carriers, Kind }
import ../../src/bulletin { Bulletin }
import ../../src/my_boxes { MyBox, MyNotice, Overview }
import ../../src/whereabouts { Leg }
import ./arrival_line { ArrivalLine }
import ./journey { Journey }
import ./layout { Shell }
import ./notice_card { DelayBadge, MyNoticeCard }
import ./wording { KindIcon }

view MyBoxesScreen() at "/my-boxes" in Shell {
  live overview = await Server.my_boxes.overview()

  <title>"My boxes"</title>
  <hgroup>
    <h1>"My boxes"</h1>
    <p>"If one is held up, we'll say so here, and email {@overview.email}."</p>
  </hgroup>
  if @overview.boxes.is_empty() {
    <div class="empty">
      <Icon name={icons.gift}/>
      <p>
        "No boxes yet. When you drop one off, give us {@overview.email} and it will appear here."
      </p>
    </div>
  }
  <div class="sender-layout">
    <div class="box-cards">
      for box in @overview.boxes { <BoxCard box={box} notices={@overview.notices}/> }
    </div>
    if not @overview.boxes.is_empty() { <NoticeList overview={@overview}/> }
  </div>
}

view MyBoxScreen(code: Text) at "/my-boxes/{code}" in Shell {
  live overview = await Server.my_boxes.one(code)

  box = @overview.boxes.first() else return

  <title>"For {box.recipient}"</title>
  <hgroup><h1>"For {box.recipient}"</h1><p>"{box.destination} · {box.code}"</p></hgroup>
  <ArrivalLine arrival={box.arrival}/>
  <section>
    <h2>"Journey"</h2>
    <Journey
      legs={box.legs}
      delays={covering(@overview.notices, box)}
      now={@overview.as_of}
      is_delivered={box.arrival is :delivered(_)}
    />
  </section>
  <section><h2>"Notices"</h2><NoticeList overview={@overview}/></section>
}

view NoticeList(overview: Overview) {
  live delivered = overview.boxes.filter(box => box.arrival is :delivered(_)).map(box => box.code)

  <div class="stack notice-list">
    if overview.notices.is_empty() {
      <div class="empty">
        if overview.boxes.any(is_overdue) {
          <Icon name={icons.clock}/><p>"No delay has been reported yet."</p>
        } else {
          <Icon name={icons.sun}/><p>"Good news: there are no delays to report."</p>
        }
      </div>
    }
    for notice in overview.notices { <MyNoticeCard notice={notice} delivered={@delivered}/> }
  </div>
}

fn is_overdue(box: MyBox) -> Bool { box.arrival is :expected(forecast) and forecast.is_overdue }

// The notices that stand for this box.
fn covering(notices: [MyNotice], box: MyBox) -> List<Bulletin> {
  notices
    .filter(notice => notice.boxes.any(it => it.code == box.code and it.retraction is none))
    .map(notice => notice.bulletin)
}

view BoxCard(box: MyBox, notices: [MyNotice]) {
  // A delay that's still going on matters more than one that's over, and one of unknown length more
  // than one that lost no time.
  live worst = covering(notices, box)
    .max_by(it => (it.period.end is none, it.days_late != 0, it.days_late else 0))

  <a class="card stack box-card" href="/my-boxes/{box.code}" aria-label="Box {box.code}">
    <div class="row">
      <hgroup><h3>"For {box.recipient}"</h3><p>"{box.destination} · {box.code}"</p></hgroup>
      if box.arrival is :delivered(_) {
        <span class="badge success">"Delivered"</span>
      } else if is_overdue(box) and (@worst is none or @worst?.days_late == 0) {
        <span class="badge danger">"Overdue"</span>
      } else if @worst is some(delay) {
        <DelayBadge bulletin={delay}/>
      } else {
        <span class="badge success">"No delays"</span>
      }
    </div>
    <ArrivalLine arrival={box.arrival}/>
    if box.arrival is not :delivered(_) {
      <ol class="stages">
        for kind in carriers { <Stage kind={kind} legs={box.legs}/> }
      </ol>
    }
  </a>
}

// The latest carrier of one kind that the box has been inside.
view Stage(kind: Kind, legs: [Leg]) {
  live latest = legs.last_where(leg => leg.kind == kind)

  <li class.reached={@latest is some(leg) and leg.period.end is none}>
    <KindIcon kind={kind}/>
    <small>{kind.title}</small>
    match @latest {
      some(leg) if leg.period.end is none => <span>{leg.carrier}</span>
      some(leg) => <span>"Left {leg.carrier}"</span>
      none => <span>"Not yet"</span>
    }
  </li>
}
