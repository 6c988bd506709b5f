// The buttons and dialogs for a notice that's out.
import widgets/dialog
import ../../src/follow_ups
import ../../src/notices { Summary }
import ./layout { Field, FormButtons, show_success }
import ./wording { reach_text }

table FollowUp | title: Str            | accept: Str {
  update       | "Post an update"      | "Send the update"
  end          | "End the delay"       | "End it"
  withdraw     | "Withdraw the notice" | "Withdraw it"
}

pub view FollowUpButtons(notice: Summary) {
  var chosen: FollowUp? = none

  <div class="row">
    <button class="ghost" on.click={@chosen = :withdraw}>"Withdraw"</button>
    if notice.bulletin.period.end is none {
      <button on.click={@chosen = :end}>"End the delay"</button>
    }
    <button class="primary" on.click={@chosen = :update}>"Post an update"</button>
  </div>
  if @chosen is some(follow_up) {
    <dialog.Dialog aria-label={follow_up.title} on.close={@chosen = none}>
      <h2>{follow_up.title}</h2>
      <p class="muted">
        "The notice covers {reach_text(notice.reach)}. Each sender gets your message."
      </p>
      <FollowUpForm number={notice.number} follow_up={follow_up} on.close={@chosen = none}/>
    </dialog.Dialog>
  }
}

view FollowUpForm(number: Int, follow_up: FollowUp, on.close) {
  // allow(unchecked-edit): The form starts blank, and only adds to the notice.
  <form
    on.submit={
      match follow_up {
        :update => await Server.follow_ups.post_update(number, form)
        :end => await Server.follow_ups.end_delay(number, form)
        :withdraw => await Server.follow_ups.withdraw(number, form)
      }
      show_success("The senders have been told.")
      await on.close()
    }
  >
    <div class="field">
      <label>"Message" <textarea name="message" rows="3" required autofocus></textarea></label>
    </div>
    match follow_up {
      :update => <EstimateField hint="Leave this blank to keep the last estimate."/>
      :end => {
        <Field
          label="When it ended"
          name="at"
          type="datetime-local"
          hint="Blank means just now. A box that was only loaded afterward gets a retraction."
        />
        <EstimateField hint="Enter 0 if no time was lost. Blank keeps the last estimate."/>
      }
      :withdraw => <p class="alert warning">
        "This is for a notice that was wrong. Every box gets a retraction, and that can't be undone."
      </p>
    }
    <FormButtons accept={follow_up.accept} on.cancel={on.close()}/>
  </form>
}

view EstimateField(hint: Str) {
  <Field label="Days late, in all" name="days_late" inputmode="numeric" hint={hint}/>
}
