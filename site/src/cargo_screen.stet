// The register, with a tab for each kind of cargo.
import icons { Icon }
import extra/data_table { Column, Query }
import widgets/tabs
import ../../share/kinds { Kind }
import ../../src/cargo { CargoRow }
import ./delivery_forms { DeliverButton }
import ./layout { Shell, TwoLines }
import ./register_forms { RegisterDialog }
import ./wording { Place }

view CargoScreen(
  edit kind: Kind = :box,
  edit search: Text = "",
  edit sort: Text = "",
  edit page: Int = 1,
  edit page_size: Int = 25,
) at "/cargo" in Shell {
  live found = await Server.cargo.list(@kind, Query {
    search: @search,
    sort: @sort,
    page: @page,
    page_size: @page_size,
  })

  live query = Query { search: @search, sort: @sort, page: @page, page_size: @page_size }
  live columns = columns_for(@kind)
  live table = data_table.table(
    @found.rows,
    row => row.code,
    @columns,
    @query,
    default_sort: "code",
    server_total: @found.total,
    is_loading: @found.query != @query,
    on.query: (@search, _, @sort, @page, @page_size) = value.parts(),
  )
  var is_adding = false

  <title>"Cargo"</title>
  <header>
    <hgroup><h1>"Cargo"</h1><p>"Every box and carrier, and where it is now."</p></hgroup>
    <div class="row">
      <DeliverButton/>
      <button class="primary" on.click={@is_adding = true}>
        <Icon name={icons.plus}/>"New {@kind.name}"
      </button>
    </div>
  </header>
  <tabs.Tabs
    id="kinds"
    aria-label="Kinds of cargo"
    items={Kind.all}
    selected={@kind}
    on.select={(@kind, @page) = (value, 1)}
  >
    view label(choice) { <span class="capitalized">{choice.plural}</span> }
  </tabs.Tabs>
  <tabs.Panel id="kinds" class="stack">
    <data_table.Search table={@table}/>
    <data_table.Table
      table={@table}
      label="Cargo"
      empty="No {@kind.plural} have been registered yet."
    >
      view cell(row, field) { <CargoCell kind={@kind} row={row} field={field}/> }
    </data_table.Table>
    <data_table.Footer table={@table}/>
  </tabs.Panel>
  if @is_adding {
    <RegisterDialog kind={@kind} on.close={@is_adding = false}/>
  }
}

fn columns_for(kind: Kind) -> List<Column> {
  var columns: List<Column> = [data_table.column("code", kind.title)]
  if kind is :box {
    columns.push(data_table.column("sender", "Sender", sortable: false))
    columns.push(data_table.column("recipient", "Recipient", sortable: false))
  }

  if kind.holds() is not none {
    columns.push(data_table.column("load", "Holds", sortable: false))
  }

  if kind.goes_into() is not none {
    columns.push(data_table.column("place", "Where it is", sortable: false))
  }

  columns
}

view CargoCell(kind: Kind, row: CargoRow, field: Str) {
  match (field, row.label) {
    ("sender", some(label)) => <TwoLines first={label.sender} second={label.email}/>
    ("recipient", some(label)) => <TwoLines first={label.recipient} second={label.destination}/>
    ("load", _) => <span class="load">{kind.holds()?.counted(row.item_count) else ""}</span>
    ("place", _) if row.is_delivered => <span class="place success">"Delivered"</span>
    ("place", _) => <Place legs={row.around}/>
    else => <a class="code row-link" href="/cargo/{row.code}">{row.code}</a>
  }
}
