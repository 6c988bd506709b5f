// The buttons and dialogs that record a load or an unload.
import icons { Icon }
import widgets/combobox { Option }
import widgets/dialog
import widgets/toasts
import ../../share/codes { tidy }
import ../../share/kinds { Kind }
import ../../src/cargo_file { Summary }
import ../../src/loading
import ./delivery_forms { DeliverButton }
import ./due_day_form { DueDayButton }
import ./layout { Field, FormButtons }
import ./move_form { MoveButton }

type Move = fill(inner: Kind) | empty(inner: Kind) | put_in(outer: Kind) | take_out(carrier: Text)

pub view LoadingButtons(cargo: Summary) {
  var move: Move? = none
  live holder =
    cargo.legs.first_where(leg => leg.period.end is none and leg.kind == cargo.kind.goes_into())

  <div class="row">
    if cargo.kind.holds() is some(inner) {
      <button class="primary" on.click={@move = :fill(inner)}>
        <Icon name={icons.arrow_down_to_line}/>"Load {inner.plural}"
      </button>
      <button on.click={@move = :empty(inner)}>
        <Icon name={icons.arrow_up_from_line}/>"Unload {inner.plural}"
      </button>
      <MoveButton source={cargo.code} kind={cargo.kind} inner={inner}/>
      <DueDayButton carrier={cargo.code}/>
    }
    if @holder is some(leg) {
      <button on.click={@move = :take_out(leg.carrier)}>"Unload from {leg.carrier}"</button>
    } else if cargo.kind.goes_into() is some(outer) {
      <button class.primary={cargo.kind is :box} on.click={@move = :put_in(outer)}>
        "Put {outer.preposition} a {outer.name}"
      </button>
    }
    if cargo.kind is :box { <DeliverButton codes={[cargo.code]}/> }
  </div>
  if @move is some(move) {
    <dialog.Dialog aria-label="Record a move" on.close={@move = none}>
      match move {
        :fill(inner) => <FillForm carrier={cargo.code} inner={inner} on.close={@move = none}/>
        :empty(inner) => <EmptyForm carrier={cargo.code} inner={inner} on.close={@move = none}/>
        :put_in(outer) => <PutInForm item={cargo.code} outer={outer} on.close={@move = none}/>
        :take_out(carrier) => <TakeOutForm
          item={cargo.code}
          carrier={carrier}
          on.close={@move = none}
        />
      }
    </dialog.Dialog>
  }
}

view FillForm(carrier: Str, inner: Kind, on.close) {
  var chosen = List<Option>()
  live waiting = Server.loading.waiting(inner)

  <h2>"Load {inner.plural} into {carrier}"</h2>

  // allow(unchecked-edit): The form starts blank, and replaces nothing.
  <form
    on.submit={
      await Server.loading.load(carrier, form)
      announce("Loaded into {carrier}.")
      await on.close()
    }
  >
    <ItemPicker inner={inner} codes={@waiting else []} chosen={edit @chosen}/>
    <TimeField/>
    <FormButtons accept="Load" on.cancel={on.close()}/>
  </form>
}

view EmptyForm(carrier: Str, inner: Kind, on.close) {
  var chosen = List<Option>()
  live held = Server.loading.held_by(carrier)

  <h2>"Unload {inner.plural} from {carrier}"</h2>

  // allow(unchecked-edit): The form starts blank, and replaces nothing.
  <form
    on.submit={
      await Server.loading.unload(carrier, form)
      announce("Unloaded from {carrier}.")
      await on.close()
    }
  >
    <ItemPicker inner={inner} codes={@held else []} chosen={edit @chosen} offers_all={true}/>
    <TimeField/>
    <FormButtons accept="Unload" on.cancel={on.close()}/>
  </form>
}

view PutInForm(item: Str, outer: Kind, on.close) {
  var search = ""
  live carriers = Server.loading.carriers([outer], @search)

  fn put_in(carrier: Text, at: Moment?) {
    await Server.loading.load(carrier, [item], at)
    announce("Loaded into {carrier}.")
  }

  <h2>"Put {item} {outer.preposition} a {outer.name}"</h2>

  // allow(unchecked-edit): The form starts blank, and replaces nothing.
  <form
    on.submit={
      await put_in(form)
      await on.close()
    }
  >
    <label>
      {outer.title}
      <combobox.SearchableSelect
        name="carrier"
        options={@carriers.map(it => options(it))}
        on.search={@search = value}
        required
        autofocus
      />
    </label>
    <TimeField/>
    <FormButtons accept="Load" on.cancel={on.close()}/>
  </form>
}

view TakeOutForm(item: Str, carrier: Str, on.close) {
  <h2>"Unload {item} from {carrier}"</h2>

  // allow(unchecked-edit): The form starts blank, and replaces nothing.
  <form
    on.submit={
      await Server.loading.unload(carrier, [item], form)
      announce("Unloaded from {carrier}.")
      await on.close()
    }
  >
    <TimeField/>
    <FormButtons accept="Unload" on.cancel={on.close()}/>
  </form>
}

// A barcode scanner types a code and presses Enter. If the field had options, Enter would pick the
// first of those, which may be another box. So the suggestions are buttons under it.
pub view ItemPicker(inner: Kind, codes: [Text], edit chosen: List<Option>, offers_all: Bool = false) {
  fn is_chosen(code: Str) -> Bool { @chosen.any(it => tidy(it.value) == code) }

  // A scanner types wherever the focus is, so its Enter would press the button that was clicked.
  fn await_scan() { Window.focus("items") }

  // Each button stays where it is, so a double click can't add its neighbor.
  fn toggle(code: Str) {
    if is_chosen(code) {
      @chosen.retain(it => tidy(it.value) != code)
    } else {
      @chosen.append(options([code]))
    }

    await_scan()
  }

  <div class="field">
    <label for="items">"Which {inner.plural}"</label>
    <combobox.MultiSelect
      id="items"
      name="items"
      allows_custom={true}
      chosen={@chosen}
      options={[]}
      on.change={@chosen = value}
      autofocus
    >
      // A click would put the code back in the field, and the next scan would be added to its end.
      view chip(option) {
        <span
          class="chip-code"
          role="presentation"
          on.click={
            event.stop_propagation()
            await_scan()
          }
        >
          {option.label}
        </span>
      }
    </combobox.MultiSelect>
    <small class="muted">"Scan, type or paste their codes."</small>
  </div>
  if not codes.is_empty() {
    <div class="suggestions" role="group" aria-label="Suggestions">
      for code in codes {
        <button
          type="button"
          class="small"
          aria-label="Choose {code}"
          aria-pressed={is_chosen(code)}
          on.click={toggle(code)}
        >
          {code}
        </button>
      }
    </div>
  }
  if offers_all and codes.size > 1 {
    <div>
      <button
        type="button"
        class="small"
        on.click={
          @chosen = options(codes)
          await_scan()
        }
      >
        "Choose all {codes.size}"
      </button>
    </div>
  }
}

pub view TimeField() {
  <Field
    label="When"
    name="at"
    type="datetime-local"
    hint="Leave this blank if it's happening now."
  />
}

pub fn options(codes: [Text]) -> List<Option> {
  codes.map(code => Option { value: code, label: code })
}

pub fn announce(text: Str) { toasts.show(text, kind: :success) }
