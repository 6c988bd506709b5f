// Draws a journey with a lane for each kind of carrier, so that it's plain which delays it met.
import locale
import ../../share/kinds { carriers }
import ../../share/period { Period }
import ../../src/bulletin { Bulletin }
import ../../src/whereabouts { Leg }
import ./wording { period_text }

// A pallet is used for years, and its early trips would squeeze out the latest.
const longest_scale = 24h * 120

data Scale { start: Moment, end: Moment }

fn scale_for(legs: [Leg], now: Moment) -> Scale {
  first = legs.map(leg => leg.period.start).min() else now
  last = legs.map(leg => leg.period.end else now).max() else now
  Scale { start: max(first, last - longest_scale), end: max(last, first + 1h) }
}

// How far across the scale a moment is, as a percentage.
fn Scale.place(self, moment: Moment) -> F64 {
  offset = min(max(moment, @start), @end) - @start
  100.0 * F64(offset.ms()) / F64((@end - @start).ms())
}

pub view Timeline(legs: [Leg], delays: [Bulletin], now: Moment) {
  live scale = scale_for(legs, now)

  // The list under it says all the same things in words.
  <div class="timeline" aria-hidden="true">
    for kind in carriers if legs.any(leg => leg.kind == kind) {
      <span class="lane-title">{kind.title}</span>
      <div class="lane">
        for leg in legs if leg.kind == kind key leg.period.start {
          <Bar scale={@scale} period={leg.period} label={leg.carrier} class="bar {kind.name}"/>
        }
      </div>
    }
    for position, delay in delays key position {
      <span class="lane-title">"Delay"</span>
      <div class="lane">
        <Bar
          scale={@scale}
          period={delay.period}
          label={delay.wording.cause.title}
          class="bar delay"
        />
      </div>
    }
    <div class="axis">
      <span>{locale.moment_date(@scale.start)}</span>
      <span>
        if @scale.end >= now { "Now" } else { {locale.moment_date(@scale.end)} }
      </span>
    </div>
  </div>
}

view Bar(scale: Scale, period: Period, label: Str, ...span) {
  if period.is_over_by(scale.start) { return }
  (left, right) = (scale.place(period.start), scale.place(period.end else scale.end))
  <span
    style.inset-inline-start="{left.round_to(1)}%"
    style.width="{(right - left).round_to(1)}%"
    title="{label}, {period_text(period)}"
    ...
  >
    {label}
  </span>
}
