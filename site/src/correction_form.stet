// The dialog in which staff correct an item's loading records.
import editing { Draft }
import icons { Icon }
import widgets/dialog
import ../../share/kinds { Kind }
import ../../src/corrections { Effect, Line }
import ./cargo_fields { ReasonField }
import ./layout { Field, FormButtons, show_success }

pub view CorrectionDialog(code: Str, outer: Kind, lines: List<Line>, on.close) {
  var draft = Draft.of(lines)

  <dialog.Dialog class="wide-dialog" aria-label="Correct the records" on.close={on.close()}>
    <h2>"Correct the records of {code}"</h2>
    <p class="muted">"Enter what really happened. Leave “Unloaded” blank if it's still there."</p>
    <form
      edits={edit @draft}
      key={code}
      on.submit={
        await Server.corrections.correct(code, form)
        show_success("The records of {code} are corrected.")
        await on.close()
      }
    >
      for i, line in @draft {
        <fieldset class="stay-fields" aria-label="Record {i + 1}">
          <Field label={outer.title} value={edit @draft[i].carrier} required autocomplete="off"/>
          <Field label="Loaded" type="datetime-local" value={edit @draft[i].start} required/>
          <Field label="Unloaded" type="datetime-local" value={edit @draft[i].end}/>
          <button
            type="button"
            class="ghost icon"
            aria-label="Remove record {i + 1}"
            on.click={_ = @draft.remove(i)}
          >
            <Icon name={icons.trash}/>
          </button>
        </fieldset>
      }
      <div>
        // A saved line's id is a time, so a negative one can't be mistaken for it.
        <button
          type="button"
          class="small"
          on.click={@draft.add().id.set(-1 - Random.below(1 << 50))}
        >
          <Icon name={icons.plus}/>"Add a missing record"
        </button>
      </div>
      if @draft.value() is some(entered) and entered != lines {
        <Effects code={code} lines={entered}/>
      }
      <ReasonField/>
      <FormButtons accept="Save the correction" on.cancel={on.close()}/>
    </form>
  </dialog.Dialog>
}

view Effects(code: Str, lines: List<Line>) {
  live fresh = Server.corrections.effects(code, lines)

  <div class="stack effects" role="status">
    if @fresh is some(some(effects)) {
      if effects.is_empty() {
        <p class="alert">"This won't change what any sender has been told."</p>
      }
      for effect in effects { <p class="alert warning">{effect_text(effect)}</p> }
    }
  </div>
}

fn effect_text(effect: Effect) -> Text {
  var outcomes = List<Text>()
  if effect.retracted > 0 {
    outcomes.push("retracted for {Kind.box.counted(effect.retracted)}")
  }

  if effect.added > 0 {
    outcomes.push("sent for {effect.added.with_noun("more box", "more boxes")}")
  }

  "“{effect.headline}” will be {outcomes.join(" and ")}."
}
