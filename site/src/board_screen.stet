// The office's first screen, with what's delayed now and what's waiting for a manager.
import fields
import icons { Icon }
import locale
import extra/data_table { DataTable }
import ../../src/account
import ../../src/audience { MailCounts }
import ../../src/notices { Summary }
import ../../src/overdue
import ../../src/sample
import ./layout { Shell }
import ./notice_tiles { NoticeTiles }
import ./wording { MailBadges }

view BoardScreen() at "/notices" in Shell {
  live board = await Server.notices.board()
  live overdue_count = await Server.overdue.count()
  live powers = await Server.account.powers()
  live may_load_sample = await Server.sample.may_load()

  <title>"Notices"</title>
  <header>
    <hgroup><h1>"Notices"</h1><p>"What's held up, and who has been told."</p></hgroup>
    if @powers.is_manager {
      <a class="button primary" href="/notices/new"><Icon name={icons.plus}/>"Write a notice"</a>
    }
  </header>
  if @may_load_sample {
    <div class="card row">
      <hgroup>
        <h2>"New here?"</h2>
        <p>
          "Register your cargo, or try things out on made-up ships and boxes. The sample can't be removed afterward."
        </p>
      </hgroup>
      <button class="end" on.click={await Server.sample.load()}>"Load sample data"</button>
    </div>
  }
  <dl class="stats">
    <div><dt>"Ongoing delays"</dt><dd>{@board.ongoing.size.with_commas()}</dd></div>
    <div><dt>"Boxes held up"</dt><dd>{@board.held_up.box_count.with_commas()}</dd></div>
    <div><dt>"Senders waiting"</dt><dd>{@board.held_up.sender_count.with_commas()}</dd></div>
    <div><dt>"Drafts"</dt><dd>{@board.drafts.size.with_commas()}</dd></div>
    <div>
      <dt><a href="/cargo/boxes/overdue">"Boxes overdue"</a></dt>
      <dd>{@overdue_count.with_commas()}</dd>
    </div>
  </dl>
  <div class="columns">
    <section>
      <h2>"Ongoing"</h2>
      if @board.ongoing.is_empty() {
        <div class="empty"><Icon name={icons.sun}/><p>"Nothing is held up."</p></div>
      }
      <NoticeTiles notices={@board.ongoing}/>
    </section>
    if not @board.drafts.is_empty() {
      <section><h2>"Waiting to be released"</h2><NoticeTiles notices={@board.drafts}/></section>
    }
  </div>
  if not @board.past.is_empty() {
    <section><h2>"Past"</h2><PastTable notices={@board.past}/></section>
  }
}

type Outcome = over | withdrawn

data PastRow {
  number: Int,
  headline: Text,
  carrier: Text,
  began: Moment,
  boxes: Int,
  outcome: Outcome,
  mail: MailCounts,
}

PastRow is fields.Fields

fn past_row(notice: Summary) -> PastRow {
  PastRow {
    number: notice.number,
    headline: notice.bulletin.wording.headline,
    carrier: notice.bulletin.carrier,
    began: notice.bulletin.period.start,
    boxes: notice.reach.box_count,
    outcome: if notice.status is :withdrawn { :withdrawn } else { :over },
    mail: notice.mail,
  }
}

view PastTable(notices: [Summary]) {
  live rows = notices.map(past_row)
  live columns = [
    data_table.column("headline", "Notice", cell_class: "wrap"),
    data_table.column("carrier", "Carrier"),
    data_table.column("began", "Began"),
    data_table.column("boxes", "Boxes"),
    data_table.column("outcome", "Status"),
  ]
  live table = data_table.table(@rows, row => "{row.number}", @columns, default_sort: "-began")

  <DataTable table={@table} label="Past notices">
    view cell(row, field) {
      match field {
        "headline" => {
          <a class="row-link" href="/notices/{row.number}">{row.headline}</a>
          <MailBadges counts={row.mail}/>
        }
        "began" => "{locale.moment_date(row.began)}"
        "outcome" if row.outcome is :over => <span class="badge success">"Over"</span>
        "outcome" => <span class="badge">"Withdrawn"</span>
        else => "{@table.cell_text(row, field)}"
      }
    }
  </DataTable>
}
