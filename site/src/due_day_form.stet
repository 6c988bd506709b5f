// The button and dialog that give a due day to all of a carrier's boxes.
import widgets/dialog
import ../../share/kinds { Kind }
import ../../src/due_days
import ./layout { Field, FormButtons, show_success }

pub view DueDayButton(carrier: Str) {
  var is_open = false

  <button on.click={@is_open = true}>"Set a due day"</button>
  if @is_open {
    <dialog.Dialog aria-label="A due day for {carrier}" on.close={@is_open = false}>
      <h2>"A due day for {carrier}"</h2>
      <p class="muted">
        "Each box that's inside now gets this day, in place of any other, and its sender is mailed."
      </p>
      <DueDayForm carrier={carrier} on.close={@is_open = false}/>
    </dialog.Dialog>
  }
}

view DueDayForm(carrier: Str, on.close) {
  // allow(unchecked-edit): The form starts blank, and is meant to replace whatever days there are.
  <form
    on.submit={
      count = await Server.due_days.set_inside(carrier, form)
      show_success("The due day is set for {Kind.box.counted(count)}.")
      await on.close()
    }
  >
    <Field
      label="Due day"
      name="due"
      type="date"
      hint="In the Philippines, before any delay. Each notice's estimate is added to it."
      required
      autofocus
    />
    <FormButtons accept="Set it" on.cancel={on.close()}/>
  </form>
}
