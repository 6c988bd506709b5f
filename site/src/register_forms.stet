// The forms that add to the register, edit a label and take back a mistyped code.
import editing { Draft }
import locale
import router
import widgets/dialog
import ../../share/kinds { Kind }
import ../../src/boxes { Label }
import ../../src/cargo
import ./layout { Field, FormButtons, show_success, TwoLines }

table example(kind: Kind) -> Str {
  :box       => "BB-1042"
  :pallet    => "PAL-07"
  :container => "MSKU-481516"
  :ship      => "MV LUZON STAR"
}

pub view RegisterDialog(kind: Kind, on.close) {
  <dialog.Dialog aria-label="New {kind.name}" on.close={on.close()}>
    <h2>"New {kind.name}"</h2>
    if kind is :box {
      <NewBoxForm on.close={on.close()}/>
    } else {
      <NewCarrierForm kind={kind} on.close={on.close()}/>
    }
  </dialog.Dialog>
}

view NewCarrierForm(kind: Kind, on.close) {
  // allow(unchecked-edit): The form starts blank, and only adds a carrier.
  <form
    on.submit={
      code = await Server.cargo.add_carrier(kind, form)
      show_success("{code} is registered.")
      await on.close()
    }
  >
    <CodeField kind={kind}/>
    <FormButtons accept="Register" on.cancel={on.close()}/>
  </form>
}

view NewBoxForm(on.close) {
  var draft = Draft<Label>.blank()

  // A key tells the page which record a form is for, so that it can put typing back after a reload.
  // This form is always for a new box, so any constant will do.
  <form
    edits={edit @draft}
    key={1}
    on.submit={
      code = await Server.boxes.add(form)
      show_success("{code} is registered.")
      await on.close()
    }
  >
    <CodeField kind={:box}/>
    <LabelFields label={edit @draft}/>
    <FormButtons accept="Register" on.cancel={on.close()}/>
  </form>
}

view CodeField(kind: Kind) {
  <Field
    label="Code"
    name="code"
    placeholder="Such as {example(kind)}"
    required
    autocomplete="off"
    autofocus
  />
}

pub view LabelSection(code: Str, label: Label) {
  var is_editing = false

  <section>
    <header>
      <h2>"Label"</h2>
      <button aria-label="Edit the label" on.click={@is_editing = true}>"Edit"</button>
    </header>
    <dl class="facts">
      <div><dt>"From"</dt><dd><TwoLines first={label.sender} second={label.email}/></dd></div>
      <div>
        <dt>"To"</dt><dd><TwoLines first={label.recipient} second={label.destination}/></dd>
      </div>
      if label.due is some(due) {
        <div><dt>"Due"</dt><dd class="due">{locale.date(due)}</dd></div>
      }
    </dl>
  </section>
  if @is_editing {
    <LabelEditor code={code} label={label} on.close={@is_editing = false}/>
  }
}

view LabelEditor(code: Str, label: Label, on.close) {
  var draft = Draft.of(label)

  <dialog.Dialog aria-label="The label of {code}" on.close={on.close()}>
    <h2>"The label of {code}"</h2>
    <form
      edits={edit @draft}
      key={code}
      on.submit={
        await Server.boxes.relabel(code, form)
        await on.close()
      }
    >
      <LabelFields label={edit @draft}/>
      <FormButtons accept="Save" on.cancel={on.close()}/>
    </form>
  </dialog.Dialog>
}

view LabelFields(edit label: Draft<Label>) {
  <div class="field-pair">
    <Field label="Sender" value={edit @label.sender} required/>
    <Field label="Sender's email" type="email" value={edit @label.email} required/>
    <Field label="Recipient" value={edit @label.recipient} required/>
    <Field
      label="Destination"
      value={edit @label.destination}
      placeholder="Town and province"
      required
    />
    <Field
      label="Due day"
      type="date"
      value={edit @label.due}
      hint="In the Philippines, before any delay. It can be blank."
    />
  </div>
  <p class="muted">
    "Notices about this box go to that address, and only its owner can see the box."
  </p>
}

pub view RemoveButton(code: Str, kind: Kind) {
  <div>
    <button
      class="ghost"
      on.click={
        if await dialog.confirm(
          "Remove {code} from the register?",
          accept: "Remove it",
          is_destructive: true,
        ) {
          await Server.cargo.remove(code)
          router.replace("/cargo?kind={kind.name}")
        }
      }
    >
      "Registered by mistake? Remove this {kind.name}"
    </button>
  </div>
}
