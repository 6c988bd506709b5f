// Links to notices, each with how many it reaches.
import ../../src/notices { Summary }
import ./notice_card { BulletinHeading }
import ./wording { MailBadges, reach_text }

pub view NoticeTiles(notices: [Summary], shows_delay: Bool = true) {
  <div class="tiles">
    for notice in notices {
      <a
        class="card stack tile"
        href="/notices/{notice.number}"
        aria-label="Notice {notice.number}"
      >
        <BulletinHeading
          bulletin={notice.bulletin}
          is_retracted={notice.status is :withdrawn}
          shows_delay={shows_delay}
        />
        <p class="reach">
          if notice.status is :draft { "A draft, which would cover " } else { "Covers " }
          <strong>{reach_text(notice.reach)}</strong>
        </p>
        <MailBadges counts={notice.mail}/>
      </a>
    }
  </div>
}
