// What's inside a carrier, now or at an earlier time.
import calls
import router
import extra/tree_view
import ../../share/kinds { Kind }
import ../../src/cargo_file

pub view ContentsSection(carrier: Str, inner: Kind) {
  var at: Moment? = none
  live fresh = Server.cargo_file.contents(carrier, @at)
  live contents = calls.keep_previous(@fresh)

  <section>
    <header>
      <hgroup>
        <h2>
          if @at is none { "Inside now" } else { "Inside at that time" }
        </h2>
        if @contents.value is some(found) {
          <p class="tally">
            {inner.counted(found.tree.size)}
            if inner is not :box { ", with {Kind.box.counted(found.box_count)} in all" }
          </p>
        }
      </hgroup>
      <label class="inline-field">
        "Look back to" <input type="datetime-local" value={edit @at}/>
      </label>
    </header>
    if @contents.value is some(found) {
      if found.tree.is_empty() {
        <p class="empty">"There are no {inner.plural} here."</p>
      } else {
        <tree_view.Tree
          class="contents"
          items={found.tree}
          label="Contents"
          on.select={router.push("/cargo/{value}")}
        >
          view buttons(row) {
            <a href="/cargo/{row.id}" aria-label="Open {row.id}">"Open"</a>
          }
        </tree_view.Tree>
      }
    }
  </section>
}
