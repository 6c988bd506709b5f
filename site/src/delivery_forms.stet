// The buttons and dialogs that record a delivery, and undo one.
import calls
import icons { Icon }
import locale
import widgets/combobox { Option }
import widgets/dialog
import ../../src/deliveries
import ./cargo_fields { ItemPicker, options, ReasonField, TimeField }
import ./layout { FormButtons, show_success }

// The batch starts with `codes`.
pub view DeliverButton(codes: List<Text> = []) {
  var is_open = false

  <button on.click={@is_open = true}><Icon name={icons.package_check}/>"Record a delivery"</button>
  if @is_open {
    <dialog.Dialog aria-label="Delivered boxes" on.close={@is_open = false}>
      <DeliverForm codes={codes} on.close={@is_open = false}/>
    </dialog.Dialog>
  }
}

view DeliverForm(codes: [Text], on.close) {
  var chosen: List<Option> = options(codes)

  <h2>"Delivered boxes"</h2>
  <p class="muted">"Any that's still on a pallet comes off at that time. Each sender is mailed."</p>

  // allow(unchecked-edit): The form only adds deliveries, and a second one is refused.
  <form
    on.submit={
      await Server.deliveries.deliver(form)
      show_success("Recorded as delivered.")
      await on.close()
    }
  >
    <ItemPicker inner={:box} codes={[]} chosen={edit @chosen}/>
    <TimeField/>
    <FormButtons accept="Record it" on.cancel={on.close()}/>
  </form>
}

pub view UndoButton(code: Str, delivered_at: Moment) {
  var is_open = false
  live decision = calls.deciding_on(delivered_at)

  <button on.click={@is_open = true}>"Undo the delivery"</button>
  if @is_open {
    <dialog.Dialog aria-label="Undo the delivery of {code}" on.close={@is_open = false}>
      <h2>"Undo the delivery of {code}"</h2>
      <p class="muted">
        "It's recorded as delivered on {locale.date_time(delivered_at)}. Its sender gets a correction."
      </p>
      <form
        on.submit={
          await Server.deliveries.undo(code, @decision.seen, form)
          show_success("The delivery of {code} is undone.")
        }
      >
        <ReasonField autofocus/>
        <FormButtons accept="Undo it" on.cancel={@is_open = false}/>
      </form>
    </dialog.Dialog>
  }
}
