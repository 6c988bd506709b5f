// Where something has been, for both its sender and the staff.
import ../../src/bulletin { Bulletin }
import ../../src/whereabouts { Leg }
import ./timeline { Timeline }
import ./wording { KindIcon, leg_text, period_text }

pub view Journey(legs: [Leg], delays: [Bulletin], now: Moment, is_delivered: Bool) {
  if legs.is_empty() {
    <p class="empty">
      if is_delivered { "No loading was recorded." } else { "It hasn't been loaded yet." }
    </p>
    return
  }

  <Timeline legs={legs} delays={delays} now={now}/>
  <ol class="list legs">
    for leg in legs.reversed() key "{leg.carrier} {leg.period.start}" {
      <li>
        <KindIcon kind={leg.kind}/>
        <div><span>{leg_text(leg)}</span><small>{period_text(leg.period)}</small></div>
      </li>
    }
  </ol>
}
