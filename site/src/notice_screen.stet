// One notice, as the office sees it. For a draft, this is the preview.
import calls
import icons { Icon }
import locale
import router
import widgets/dialog
import ../../src/account
import ../../src/drafts
import ../../src/notices { NoticeFile }
import ../../src/releasing
import ./audience_table { AudienceTable }
import ./follow_up_forms { FollowUpButtons }
import ./layout { Shell, show_success }
import ./notice_card { BulletinBody, BulletinHeading }
import ./wording { CargoLink, MailBadges, period_text, reach_text, StatusBadge }

view NoticeScreen(number: Int) at "/notices/{number}" in Shell {
  live file = await Server.notices.one(number)
  live powers = await Server.account.powers()
  live summary = @file.summary
  live bulletin = @summary.bulletin

  <title>"Notice {number}"</title>
  <header>
    <hgroup>
      <h1 class="with-icon">"Notice {number}" <StatusBadge summary={@summary}/></h1>
      <p>
        "{@bulletin.kind.title} "
        <CargoLink code={@bulletin.carrier}/>
        ", {period_text(@bulletin.period)}"
      </p>
    </hgroup>
    if @powers.is_manager and @summary.status is :draft { <DraftButtons file={@file}/> }
    if @powers.is_manager and @summary.status is :released { <FollowUpButtons notice={@summary}/> }
  </header>
  <MailBadges counts={@summary.mail}/>
  <Figures file={@file}/>
  <section>
    <h2>
      if @summary.status is :draft { "What senders will see" } else { "What senders see" }
    </h2>
    <article class="card stack bulletin">
      <BulletinHeading bulletin={@bulletin} is_retracted={@summary.status is :withdrawn}/>
      <BulletinBody bulletin={@bulletin}/>
    </article>
    if not @file.managers.is_empty() {
      <p class="muted">"Handled by {locale.list(@file.managers)}."</p>
    }
  </section>
  <section>
    <h2>
      if @summary.status is :draft { "Who will be told" } else { "Who was told" }
    </h2>
    <AudienceTable
      boxes={@file.boxes}
      is_draft={@summary.status is :draft}
      key={@summary.status is :draft}
    />
  </section>
}

view Figures(file: NoticeFile) {
  <dl class="stats">
    <div><dt>"Boxes covered"</dt><dd>{file.summary.reach.box_count.with_commas()}</dd></div>
    <div><dt>"Senders"</dt><dd>{file.summary.reach.sender_count.with_commas()}</dd></div>
    if file.summary.status is not :draft {
      readers = Set.of(file.boxes.filter(box => box.standing is :read).map(box => box.email))
      <div><dt>"Senders who've read it"</dt><dd>{readers.size.with_commas()}</dd></div>
      <div>
        <dt>"Boxes retracted"</dt>
        <dd>{file.boxes.count(box => box.standing is :retracted).with_commas()}</dd>
      </div>
    }
  </dl>
}

view DraftButtons(file: NoticeFile) {
  live number = file.summary.number
  live releasing = calls.deciding_on(file.preview)
  live discarding = calls.deciding_on(file.preview.details)

  <div class="row">
    <button
      class="ghost"
      on.click={
        if await dialog.confirm("Discard this draft?", accept: "Discard it", is_destructive: true) {
          await Server.drafts.discard(@number, @discarding.seen)
          router.replace("/notices")
        }
      }
    >
      "Discard"
    </button>
    <a class="button" href="/notices/{@number}/edit">"Edit"</a>
    <button
      class="primary"
      on.click={
        detail =
          "It covers {reach_text(file.summary.reach)}. Once it's out, its words can't be changed."
        if await dialog.confirm("Release this notice?", detail: detail, accept: "Release it") {
          await Server.releasing.release(@number, @releasing.seen)
          show_success("The notice is out.")
        }
      }
    >
      <Icon name={icons.send}/>"Release"
    </button>
  </div>
}
