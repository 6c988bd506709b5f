// The button and dialog that move a carrier's whole load to another.
import icons { Icon }
import widgets/dialog
import ../../share/kinds { Kind }
import ../../src/moves
import ./cargo_fields { CarrierField, TimeField }
import ./layout { FormButtons, show_success }

pub view MoveButton(source: Str, kind: Kind, inner: Kind) {
  var is_open = false

  <button on.click={@is_open = true}><Icon name={icons.arrow_right_left}/>"Move everything"</button>
  if @is_open {
    <dialog.Dialog aria-label="Move everything from {source}" on.close={@is_open = false}>
      <MoveForm source={source} kind={kind} inner={inner} on.close={@is_open = false}/>
    </dialog.Dialog>
  }
}

view MoveForm(source: Str, kind: Kind, inner: Kind, on.close) {
  fn move_all(target: Text, at: Moment?) {
    count = await Server.moves.move_all(source, target, at)
    verb = if count == 1 { "was" } else { "were" }
    show_success("{inner.counted(count)} {verb} moved to {target}.")
  }

  <h2>"Move everything from {source}"</h2>
  <p class="muted">
    "Each {inner.name} that was {kind.preposition} {source} at that time goes to the other {kind.name}. If that changes a notice's boxes, their senders are mailed."
  </p>

  // allow(unchecked-edit): The form starts blank, and is meant to take whatever was inside.
  <form
    on.submit={
      await move_all(form)
      await on.close()
    }
  >
    <CarrierField label="To which {kind.name}" name="target" kind={kind} left_out={source}/>
    <TimeField/>
    <FormButtons accept="Move it" on.cancel={on.close()}/>
  </form>
}
