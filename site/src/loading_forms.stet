// The buttons and dialogs that record a load or an unload.
import icons { Icon }
import widgets/combobox { Option }
import widgets/dialog
import ../../share/kinds { Kind }
import ../../src/cargo_file { Summary }
import ../../src/loading
import ./cargo_fields { CarrierField, ItemPicker, TimeField }
import ./delivery_forms { DeliverButton }
import ./due_day_form { DueDayButton }
import ./layout { FormButtons, show_success }
import ./move_form { MoveButton }

// The form that's open.
type LoadingForm =
  | fill(inner: Kind)
  | empty(inner: Kind)
  | put_in(outer: Kind)
  | take_out(carrier: Text)

pub view LoadingButtons(cargo: Summary) {
  var opened: LoadingForm? = none
  live holder =
    cargo.legs.first_where(leg => leg.period.end is none and leg.kind == cargo.kind.goes_into())

  <div class="row">
    if cargo.kind.holds() is some(inner) {
      <button class="primary" on.click={@opened = :fill(inner)}>
        <Icon name={icons.arrow_down_to_line}/>"Load {inner.plural}"
      </button>
      <button on.click={@opened = :empty(inner)}>
        <Icon name={icons.arrow_up_from_line}/>"Unload {inner.plural}"
      </button>
      <MoveButton source={cargo.code} kind={cargo.kind} inner={inner}/>
      <DueDayButton carrier={cargo.code}/>
    }
    if @holder is some(leg) {
      <button on.click={@opened = :take_out(leg.carrier)}>"Unload from {leg.carrier}"</button>
    } else if cargo.kind.goes_into() is some(outer) {
      <button class.primary={cargo.kind is :box} on.click={@opened = :put_in(outer)}>
        "Put {outer.preposition} a {outer.name}"
      </button>
    }
    if cargo.kind is :box { <DeliverButton codes={[cargo.code]}/> }
  </div>
  if @opened is some(opened) {
    <dialog.Dialog aria-label="Record a move" on.close={@opened = none}>
      match opened {
        :fill(inner) => <FillForm carrier={cargo.code} inner={inner} on.close={@opened = none}/>
        :empty(inner) => <EmptyForm carrier={cargo.code} inner={inner} on.close={@opened = none}/>
        :put_in(outer) => <PutInForm item={cargo.code} outer={outer} on.close={@opened = none}/>
        :take_out(carrier) => <TakeOutForm
          item={cargo.code}
          carrier={carrier}
          on.close={@opened = none}
        />
      }
    </dialog.Dialog>
  }
}

view FillForm(carrier: Str, inner: Kind, on.close) {
  var chosen = List<Option>()
  live waiting = Server.loading.waiting(inner)

  <h2>"Load {inner.plural} into {carrier}"</h2>

  // allow(unchecked-edit): The form starts blank, and replaces nothing.
  <form
    on.submit={
      await Server.loading.load(carrier, form)
      show_success("Loaded into {carrier}.")
      await on.close()
    }
  >
    <ItemPicker inner={inner} codes={@waiting else []} chosen={edit @chosen}/>
    <TimeField/>
    <FormButtons accept="Load" on.cancel={on.close()}/>
  </form>
}

view EmptyForm(carrier: Str, inner: Kind, on.close) {
  var chosen = List<Option>()
  live held = Server.loading.held_by(carrier)

  <h2>"Unload {inner.plural} from {carrier}"</h2>

  // allow(unchecked-edit): The form starts blank, and replaces nothing.
  <form
    on.submit={
      await Server.loading.unload(carrier, form)
      show_success("Unloaded from {carrier}.")
      await on.close()
    }
  >
    <ItemPicker inner={inner} codes={@held else []} chosen={edit @chosen} offers_all={true}/>
    <TimeField/>
    <FormButtons accept="Unload" on.cancel={on.close()}/>
  </form>
}

view PutInForm(item: Str, outer: Kind, on.close) {
  fn put_in(carrier: Text, at: Moment?) {
    await Server.loading.load(carrier, [item], at)
    show_success("Loaded into {carrier}.")
  }

  <h2>"Put {item} {outer.preposition} a {outer.name}"</h2>

  // allow(unchecked-edit): The form starts blank, and replaces nothing.
  <form
    on.submit={
      await put_in(form)
      await on.close()
    }
  >
    <CarrierField label={outer.title} name="carrier" kind={outer}/>
    <TimeField/>
    <FormButtons accept="Load" on.cancel={on.close()}/>
  </form>
}

view TakeOutForm(item: Str, carrier: Str, on.close) {
  <h2>"Unload {item} from {carrier}"</h2>

  // allow(unchecked-edit): The form starts blank, and replaces nothing.
  <form
    on.submit={
      await Server.loading.unload(carrier, [item], form)
      show_success("Unloaded from {carrier}.")
      await on.close()
    }
  >
    <TimeField/>
    <FormButtons accept="Unload" on.cancel={on.close()}/>
  </form>
}
