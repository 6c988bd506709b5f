// The screens where a manager writes a draft, and sees how many it would reach while choosing.
import editing { Draft }
import router
import widgets/combobox
import ../../share/causes { Cause }
import ../../share/kinds { carriers }
import ../../src/drafts { Details }
import ../../src/loading
import ../../src/notices
import ./layout { Field, FormButtons, Shell }
import ./wording { reach_text }

view NewNotice(carrier: Text = "") at "/notices/new" in Shell {
  live _allowed = await Server.drafts.check_may_write()
  var draft = Draft<Details>.blank().preset((edit new) => new.carrier.set(carrier))

  <title>"Write a notice"</title>
  <hgroup>
    <h1>"Write a notice"</h1><p>"No sender sees it until you've previewed and released it."</p>
  </hgroup>
  <form
    class="notice-form"
    edits={edit @draft}
    key={carrier}
    on.submit={
      number = await Server.drafts.add(form)
      router.replace("/notices/{number}")
    }
  >
    <NoticeFields details={edit @draft}/>
    <FormButtons accept="Save and preview" on.cancel={router.push("/notices")}/>
  </form>
}

view EditNotice(number: Int) at "/notices/{number}/edit" in Shell {
  live saved = await Server.drafts.to_edit(number)
  var draft = Draft.of(@saved)

  <title>"Edit a draft"</title>
  <h1>"Edit a draft"</h1>
  <form
    class="notice-form"
    edits={edit @draft}
    key={number}
    on.submit={
      await Server.drafts.change(number, form)
      router.replace("/notices/{number}")
    }
  >
    <NoticeFields details={edit @draft}/>
    <FormButtons accept="Save and preview" on.cancel={router.push("/notices/{number}")}/>
  </form>
}

view NoticeFields(edit details: Draft<Details>) {
  <div class="columns">
    <ScopeFields details={edit @details}/>
    <div class="card stack wide">
      <h2>"What to tell them"</h2>
      <div class="field-pair">
        <div class="field">
          <label>
            "Cause"
            <select value={edit @details.wording.cause}>
              for cause in Cause.all { <option value={cause.name}>{cause.title}</option> }
            </select>
          </label>
        </div>
        <Field
          label="Days late"
          inputmode="numeric"
          value={edit @details.wording.days_late}
          hint="Leave this blank if you can't say yet."
        />
      </div>
      <Field label="Headline" value={edit @details.wording.headline} required autocomplete="off"/>
      <div class="field">
        <label>
          "Message" <textarea rows="5" value={edit @details.wording.message} required></textarea>
        </label>
        <small class="muted">
          "Every affected sender reads the same words, so don't name a person or a box."
        </small>
      </div>
    </div>
  </div>
}

view ScopeFields(edit details: Draft<Details>) {
  live carrier = @details.carrier.text()
  live suggestions = Server.loading.carriers(carriers, @carrier)
  live estimate = Server.notices.estimate(@carrier, @details.start.value(), @details.end.value())

  <div class="card stack">
    <h2>"What was held up"</h2>
    <div class="field">
      <label>
        "Pallet, container or ship"
        <combobox.Combobox
          text={@carrier}
          options={@suggestions else []}
          form-part={edit @details.carrier}
          on.input={@details.carrier.set(value)}
          on.pick={@details.carrier.set(value)}
        >
          view row(code) { {code} }
        </combobox.Combobox>
      </label>
    </div>
    <Field label="From" type="datetime-local" value={edit @details.start} required/>
    <Field
      label="Until"
      type="datetime-local"
      value={edit @details.end}
      hint="Leave this blank if it's still held up."
    />
    <p class="alert estimate" role="status">
      if @estimate is some(some(reach)) {
        "This would cover {reach_text(reach)}."
      } else {
        "Choose a carrier and a time to see how many boxes were inside."
      }
    </p>
  </div>
}
