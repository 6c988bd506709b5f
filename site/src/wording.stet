// Words and icons that several screens use.
import icons { Icon }
import locale
import ../../share/kinds { Kind }
import ../../share/marks { Mark }
import ../../share/period { Period }
import ../../src/audience { MailCounts, Reach }
import ../../src/notices { Summary }
import ../../src/whereabouts { Leg }

pub fn period_text(period: Period) -> Text {
  match period.end {
    some(end) => "{locale.date_time(period.start)} to {locale.date_time(end)}"
    none => "since {locale.date_time(period.start)}"
  }
}

// Gives words such as "On PAL-07" or "Aboard MV LUZON STAR".
pub fn leg_text(leg: Leg) -> Text { capitalized("{leg.kind.preposition} {leg.carrier}") }

pub fn reach_text(reach: Reach) -> Text {
  "{Kind.box.counted(reach.box_count)} from {reach.sender_count.with_noun("sender", "senders")}"
}

pub view StatusBadge(summary: Summary) {
  match summary.status {
    :draft => <span class="badge primary">"Draft"</span>
    :released if summary.bulletin.period.end is none => <span class="badge warning">"Ongoing"</span>
    :released => <span class="badge success">"Over"</span>
    :withdrawn => <span class="badge">"Withdrawn"</span>
  }
}

pub view MarkBadge(mark: Mark, children: view()) {
  <span class="badge" class.warning={mark is :waiting} class.danger={mark is :refused}>
    children()
  </span>
}

// It draws nothing once all of a notice's mail has gone.
pub view MailBadges(counts: MailCounts) {
  marks = [(Mark.refused, counts.refused), (Mark.waiting, counts.waiting)].filter(it => it.1 > 0)

  if not marks.is_empty() {
    <span class="mail-counts">
      for (mark, count) in marks key mark.name {
        <MarkBadge mark={mark}>"{mark.title} for {count.with_noun("sender", "senders")}"</MarkBadge>
      }
    </span>
  }
}

pub fn capitalized(text: Str) -> Text {
  initial = text.first_bytes(1)
  "{initial.upper_ascii()}{text.strip_prefix(initial) else ""}"
}

pub view KindIcon(kind: Kind) {
  match kind {
    :box => <Icon name={icons.gift}/>
    :pallet => <Icon name={icons.layers}/>
    :container => <Icon name={icons.container}/>
    :ship => <Icon name={icons.ship}/>
  }
}

// For staff, since a sender can't open a carrier.
pub view CargoLink(code: Str) { <a class="code" href="/cargo/{code}">{code}</a> }

// The carriers around something now, as in "on PAL-07 in MSKU-481516".
pub view Place(legs: [Leg]) {
  around = legs.filter(leg => leg.period.end is none).sorted_by(leg => Int(leg.kind))

  <span class="place">
    if around.is_empty() { <span class="muted">"not loaded"</span> }
    for leg in around key leg.carrier {
      <span>
        <span class="muted">"{leg.kind.preposition} "</span><CargoLink code={leg.carrier}/>" "
      </span>
    }
  </span>
}
