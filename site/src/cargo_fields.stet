// The fields that the forms about cargo share.
import widgets/combobox { Option }
import ../../share/codes { tidy }
import ../../share/kinds { Kind }
import ../../src/loading
import ./layout { Field }

// A barcode scanner types a code and presses Enter. If the field had options, Enter would pick the
// first of those, which may be another box. So the suggestions are buttons under it.
pub view ItemPicker(
  inner: Kind,
  codes: [Text],
  edit chosen: List<Option>,
  offers_all: Bool = false,
) {
  fn is_chosen(code: Str) -> Bool { @chosen.any(it => tidy(it.value) == code) }

  // A scanner types wherever the focus is, so its Enter would press the button that was clicked.
  fn await_scan() { Window.focus("items") }

  // Each button stays where it is, so a double click can't add its neighbor.
  fn toggle(code: Str) {
    if is_chosen(code) {
      @chosen.retain(it => tidy(it.value) != code)
    } else {
      @chosen.append(options([code]))
    }

    await_scan()
  }

  <div class="field">
    <label for="items">"Which {inner.plural}"</label>
    <combobox.MultiSelect
      id="items"
      name="items"
      allows_custom={true}
      chosen={@chosen}
      options={[]}
      on.change={@chosen = value}
      autofocus
    >
      // A click would put the code back in the field, and the next scan would be added to its end.
      view chip(option) {
        <span
          class="chip-code"
          role="presentation"
          on.click={
            event.stop_propagation()
            await_scan()
          }
        >
          {option.label}
        </span>
      }
    </combobox.MultiSelect>
    <small class="muted">"Scan, type or paste their codes."</small>
  </div>
  if not codes.is_empty() {
    <div class="suggestions" role="group" aria-label="Suggestions">
      for code in codes {
        <button
          type="button"
          class="small"
          aria-label="Choose {code}"
          aria-pressed={is_chosen(code)}
          on.click={toggle(code)}
        >
          {code}
        </button>
      }
    </div>
  }
  if offers_all and codes.size > 1 {
    <div>
      <button
        type="button"
        class="small"
        on.click={
          @chosen = options(codes)
          await_scan()
        }
      >
        "Choose all {codes.size}"
      </button>
    </div>
  }
}

// Searches the carriers of one kind. It doesn't offer `left_out`.
pub view CarrierField(label: Str, name: HtmlName, kind: Kind, left_out: Str? = none) {
  var search = ""
  live carriers = Server.loading.carriers([kind], @search)

  <label>
    {label}
    <combobox.SearchableSelect
      name={name}
      options={@carriers.map(codes => options(codes.filter(code => code != left_out)))}
      on.search={@search = value}
      required
      autofocus
    />
  </label>
}

pub view ReasonField(autofocus: Bool = false) {
  <Field
    label="Reason"
    name="reason"
    hint="Only staff see this, in the log."
    required
    autocomplete="off"
    autofocus={autofocus}
  />
}

pub view TimeField() {
  <Field
    label="When"
    name="at"
    type="datetime-local"
    hint="Leave this blank if it's happening now."
  />
}

pub fn options(codes: [Text]) -> List<Option> {
  codes.map(code => Option { value: code, label: code })
}
