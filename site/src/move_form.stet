// The button and dialog that move a carrier's whole load to another.
import icons { Icon }
import widgets/combobox
import widgets/dialog
import ../../share/kinds { Kind }
import ../../src/loading
import ../../src/moves
import ./layout { FormButtons }
import ./loading_forms { announce, options, TimeField }

pub view MoveButton(source: Str, kind: Kind, inner: Kind) {
  var is_open = false

  <button on.click={@is_open = true}><Icon name={icons.arrow_right_left}/>"Move everything"</button>
  if @is_open {
    <dialog.Dialog aria-label="Move everything from {source}" on.close={@is_open = false}>
      <MoveForm source={source} kind={kind} inner={inner} on.close={@is_open = false}/>
    </dialog.Dialog>
  }
}

view MoveForm(source: Str, kind: Kind, inner: Kind, on.close) {
  var search = ""
  live carriers = Server.loading.carriers([kind], @search)

  fn move_all(target: Text, at: Moment?) {
    count = await Server.moves.move_all(source, target, at)
    announce("{inner.counted(count)} {if count == 1 { "was" } else { "were" }} moved to {target}.")
  }

  <h2>"Move everything from {source}"</h2>
  <p class="muted">
    "Each {inner.name} that was {kind.preposition} {source} at that time goes to the other {kind.name}. If that changes a notice's boxes, their senders are mailed."
  </p>

  // allow(unchecked-edit): The form starts blank, and is meant to take whatever was inside.
  <form
    on.submit={
      await move_all(form)
      await on.close()
    }
  >
    <label>
      "To which {kind.name}"
      <combobox.SearchableSelect
        name="target"
        options={@carriers.map(codes => options(codes.filter(code => code != source)))}
        on.search={@search = value}
        required
        autofocus
      />
    </label>
    <TimeField/>
    <FormButtons accept="Move it" on.cancel={on.close()}/>
  </form>
}
