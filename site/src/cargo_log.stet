// Who made each change to an item's records.
import locale
import ../../src/cargo_file { Change }
import ../../src/records { Stay }
import ./wording { period_text }

pub view LogSection(code: Str) {
  live changes = Server.cargo_file.log(code)

  <section>
    <h2>"Log"</h2>
    if @changes?.is_empty() == true { <p class="empty">"Nothing has been recorded yet."</p> }
    <ol class="list log">
      for change in (@changes else []) { <ChangeRow change={change}/> }
    </ol>
  </section>
}

view ChangeRow(change: Change) {
  <li>
    <div>
      match change.deed {
        :loaded => <strong>"Loaded"</strong>
        :unloaded => <strong>"Unloaded"</strong>
        :moved => <strong>"Moved"</strong>
        :delivered(at) => <strong>"Delivered on {locale.date_time(at)}"</strong>
        :delivery_undone(reason) => <strong>"Delivery undone: {reason}"</strong>
        :corrected(reason) => <strong>"Corrected: {reason}"</strong>
      }
      for stay in struck_out(change) key stay.period.start { <p><del>{stay_text(stay)}</del></p> }
      for stay in change.added key stay.period.start { <p class="added">{stay_text(stay)}</p> }
      <small>"{change.author}, {locale.date_time(change.at)}"</small>
    </div>
  </li>
}

// Other changes usually just give a stay a new end. But one that's made at the minute when an item
// was loaded back takes that loading away, and adds nothing for the carrier.
fn struck_out(change: Change) -> List<Stay> {
  if change.deed is :corrected(_) { return change.removed }
  change.removed.filter(stay => not change.added.any(it => it.carrier == stay.carrier))
}

fn stay_text(stay: Stay) -> Text { "{stay.carrier}, {period_text(stay.period)}" }
