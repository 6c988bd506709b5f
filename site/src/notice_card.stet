// A notice as its senders read it. A manager's preview draws the same views.
import icons { Icon }
import locale
import ../../share/causes { Cause }
import ../../src/bulletin { Bulletin, Post }
import ../../src/my_boxes { MyNotice, NoticedBox }
import ./wording { capitalized, period_text }

// `delivered` has the codes of the sender's boxes that have arrived.
pub view MyNoticeCard(notice: MyNotice, delivered: [Text]) {
  live affected = notice.boxes.filter(box => box.retraction is none)
  live is_awaited = @affected.any(box => not delivered.has(box.code))

  <article
    class="card stack notice"
    class.ongoing={@is_awaited and notice.bulletin.period.end is none}
    class.retracted={@affected.is_empty()}
  >
    <BulletinHeading
      bulletin={notice.bulletin}
      is_retracted={@affected.is_empty()}
      shows_delay={@is_awaited}
    />
    for box in notice.boxes {
      if box.retraction is some(why) {
        <p class="alert success retraction">
          <span><strong>"This doesn't apply to {box_text(box)}."</strong>" {why.explanation}"</span>
        </p>
      }
    }
    if not @affected.is_empty() {
      <p class="affects">
        "This affects " <strong>{locale.list(@affected.map(box_text))}</strong>"."
      </p>
    }
    <BulletinBody bulletin={notice.bulletin}/>
    if not notice.is_read {
      <div class="row">
        <span class="status primary">"New"</span>
        <button
          class="small end"
          aria-label="Mark {notice.bulletin.wording.headline} as read"
          on.click={await Server.my_boxes.mark_read(notice.number, notice.news_at)}
        >
          "Mark as read"
        </button>
      </div>
    }
  </article>
}

fn box_text(box: NoticedBox) -> Text { "your box {box.code} for {box.recipient}" }

pub view BulletinHeading(bulletin: Bulletin, is_retracted: Bool, shows_delay: Bool = true) {
  <div class="notice-heading">
    <span class="cause" class.active={bulletin.period.end is none and not is_retracted}>
      <CauseIcon cause={bulletin.wording.cause}/>
    </span>
    <hgroup>
      <h3>{bulletin.wording.headline}</h3>
      <p>"{bulletin.wording.cause.title} · {bulletin.kind.title} {bulletin.carrier}"</p>
      <p>{capitalized(period_text(bulletin.period))}</p>
    </hgroup>
    if is_retracted {
      <span class="badge success">"Retracted"</span>
    } else if shows_delay {
      <DelayBadge bulletin={bulletin}/>
    }
  </div>
}

pub view DelayBadge(bulletin: Bulletin) {
  <span class="badge" class.warning={bulletin.period.end is none}>{delay_text(bulletin)}</span>
}

fn delay_text(bulletin: Bulletin) -> Text {
  match (bulletin.period.end, bulletin.days_late) {
    (_, some(0)) => "No time was lost"
    (none, some(days)) => "Delayed about {days.with_noun("day", "days")}"
    (none, none) => "Delayed"
    (some(_), some(days)) => "Was delayed about {days.with_noun("day", "days")}"
    (some(_), none) => "Was delayed"
  }
}

pub view BulletinBody(bulletin: Bulletin) {
  <p class="message">{bulletin.wording.message}</p>
  if not bulletin.posts.is_empty() {
    <ol class="posts">
      for position, post in bulletin.posts key position { <PostRow post={post}/> }
    </ol>
  }
}

view PostRow(post: Post) {
  <li>
    <small class="muted">"{post.step.title} · {locale.date_time(post.at)}"</small>
    if post.message is some(message) { <p class="message">{message}</p> }
  </li>
}

pub view CauseIcon(cause: Cause) {
  match cause {
    :weather => <Icon name={icons.cloud_rain_wind}/>
    :congestion => <Icon name={icons.anchor}/>
    :customs => <Icon name={icons.stamp}/>
    :breakdown => <Icon name={icons.wrench}/>
    :other => <Icon name={icons.clock}/>
  }
}
