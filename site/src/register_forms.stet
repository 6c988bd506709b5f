// The forms that add to the register.
import widgets/dialog
import widgets/toasts
import ../../share/kinds { Kind }
import ../../src/cargo
import ./layout { Field }

table example(kind: Kind) -> Str {
  :box       => "BB-1042"
  :pallet    => "PAL-07"
  :container => "MSKU-481516"
  :ship      => "MV LUZON STAR"
}

pub view NewCarrierDialog(kind: Kind, on.close) {
  <dialog.Dialog aria-label="New {kind.name}" on.close={on.close()}>
    <h2>"New {kind.name}"</h2>
    <form
      on.submit={
        code = await Server.cargo.add_carrier(kind, form)
        toasts.show("{code} is registered.", kind: :success)
        await on.close()
      }
    >
      <Field
        label="Code"
        name="code"
        placeholder="Such as {example(kind)}"
        required
        autocomplete="off"
        autofocus
      />
      <footer>
        <button type="button" on.click={on.close()}>"Cancel"</button>
        <button class="primary">"Register"</button>
      </footer>
    </form>
  </dialog.Dialog>
}
