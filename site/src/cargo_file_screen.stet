// One box or carrier, as staff see it.
import ../../src/account
import ../../src/cargo_file
import ../../src/notices
import ./arrival_line { ArrivalLine }
import ./cargo_contents { ContentsSection }
import ./cargo_log { LogSection }
import ./correction_form { CorrectionDialog }
import ./delivery_forms { UndoButton }
import ./journey { Journey }
import ./layout { Shell }
import ./loading_forms { LoadingButtons }
import ./notice_tiles { NoticeTiles }
import ./register_forms { LabelSection, RemoveButton }
import ./wording { KindIcon, MarkBadge, Place }

view CargoFileScreen(code: Text) at "/cargo/{code}" in Shell {
  live cargo = await Server.cargo_file.summary(code)
  live notices = await Server.notices.about(code)
  live powers = await Server.account.powers()
  live delays = @notices.filter(notice => notice.status is :released).map(notice => notice.bulletin)
  live travels = @cargo.kind.goes_into() is not none
  live is_delivered = @cargo.arrival is :delivered(_)
  var is_correcting = false

  <title>{@cargo.code}</title>
  <header>
    <hgroup>
      <h1 class="with-icon"><KindIcon kind={@cargo.kind}/>{@cargo.code}</h1>
      <p>
        {@cargo.kind.title} if @travels and not @is_delivered { ", " <Place legs={@cargo.legs}/> }
      </p>
    </hgroup>
    if @cargo.arrival is :delivered(at) {
      <UndoButton code={@cargo.code} delivered_at={at}/>
    } else {
      <LoadingButtons cargo={@cargo}/>
    }
  </header>
  <ArrivalLine arrival={@cargo.arrival}/>
  if @cargo.mark is some(mark) {
    <p class="mail-mark"><MarkBadge mark={mark}>{mark.title}</MarkBadge></p>
  }
  if @cargo.label is some(label) { <LabelSection code={@cargo.code} label={label}/> }
  if @cargo.kind.holds() is some(inner) { <ContentsSection carrier={@cargo.code} inner={inner}/> }
  if @travels {
    <div class="columns">
      <section class="wide">
        <header>
          <h2>"Journey"</h2>
          <button on.click={@is_correcting = true}>"Correct the records"</button>
        </header>
        <Journey
          legs={@cargo.legs}
          delays={@delays}
          now={@cargo.as_of}
          is_delivered={@is_delivered}
        />
      </section>
      <LogSection code={@cargo.code}/>
    </div>
  }
  <section>
    <header>
      <h2>"Notices"</h2>
      if @powers.is_manager and @cargo.kind is not :box {
        <a class="button" href="/notices/new?carrier={@cargo.code}">"Write a notice"</a>
      }
    </header>
    if @notices.is_empty() {
      <p class="muted">"No notice applies to this {@cargo.kind.name}."</p>
    }
    <NoticeTiles notices={@notices} shows_delay={not @is_delivered}/>
  </section>
  if @cargo.is_unused { <RemoveButton code={@cargo.code} kind={@cargo.kind}/> }
  if @is_correcting and @cargo.kind.goes_into() is some(outer) {
    <CorrectionDialog
      code={@cargo.code}
      outer={outer}
      lines={@cargo.lines}
      on.close={@is_correcting = false}
    />
  }
}
