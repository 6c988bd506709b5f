// The boxes that should have arrived by now.
import extra/data_table { Query }
import ../../src/overdue { OverdueBox }
import ./arrival_line { day_text }
import ./layout { Shell, TwoLines }
import ./wording { Place }

// At /cargo/overdue, it would hide a box or a carrier with that code.
view OverdueScreen(
  edit page: Int = 1,
  edit page_size: Int = 25,
) at "/cargo/boxes/overdue" in Shell {
  live found = await Server.overdue.list(Query { page: @page, page_size: @page_size })
  live query = Query { page: @page, page_size: @page_size }
  live columns = [
    data_table.column("code", "Box", sortable: false),
    data_table.column("expected", "Was expected", sortable: false),
    data_table.column("sender", "Sender", sortable: false),
    data_table.column("place", "Where it is", sortable: false),
  ]
  live table = data_table.table(
    @found.rows,
    box => box.code,
    @columns,
    @query,
    server_total: @found.total,
    is_loading: @found.query != @query,
    on.query: (_, _, _, @page, @page_size) = value.parts(),
  )

  <title>"Overdue boxes"</title>
  <hgroup>
    <h1>"Overdue boxes"</h1>
    <p>"Their expected day is over in the Philippines, and no delivery has been recorded."</p>
  </hgroup>
  <data_table.Table table={@table} label="Overdue boxes" empty="No box is overdue.">
    view cell(box, field) { <OverdueCell box={box} field={field}/> }
  </data_table.Table>
  <data_table.Footer table={@table}/>
}

view OverdueCell(box: OverdueBox, field: Str) {
  match field {
    "expected" => <span class="day">{day_text(box.forecast)}</span>
    "sender" => <TwoLines first={box.label.sender} second={box.label.email}/>
    "place" => <Place legs={box.around}/>
    else => <a class="code row-link" href="/cargo/{box.code}">{box.code}</a>
  }
}
