// The boxes that a notice is about, with the evidence for each.
import extra/data_table { Column, DataTable, FilterOption }
import ../../share/marks { Mark }
import ../../src/audience { AffectedBox, Standing }
import ./layout { TwoLines }
import ./wording { CargoLink, MarkBadge, period_text }

table standing_title(standing: Standing) -> Str {
  :previewed => "Not told yet"
  :told      => "Told"
  :read      => "Read"
  :retracted => "Retracted"
}

fn columns_for(is_draft: Bool) -> List<Column> {
  var columns: List<Column> = [
    data_table.column("code", "Box"),
    data_table.column("sender", "Sender", also_shows: ["email"]),
    data_table.column("route", "By way of", cell_class: "wide-only", has_data: false),
    data_table.column("times", "Inside", cell_class: "wrap", has_data: false),
  ]

  if not is_draft {
    options = [Standing.told, :read, :retracted].map(it => FilterOption {
      value: it.name,
      label: standing_title(it),
    })

    columns.push(data_table.column("standing", "Status", options: options))
    marks = Mark.all.map(it => FilterOption { value: it.name, label: it.title })
    columns.push(data_table.column("mark", "Mail", options: marks, cell_class: "mail-mark"))
  }

  columns
}

pub view AudienceTable(boxes: List<AffectedBox>, is_draft: Bool) {
  live columns = columns_for(is_draft)
  live table = data_table.table(boxes, box => box.code, @columns)

  <DataTable table={@table} label="Boxes" empty="No box was inside during that period.">
    view cell(box, field) { <AudienceCell box={box} field={field}/> }
  </DataTable>
}

view AudienceCell(box: AffectedBox, field: Str) {
  match field {
    "code" => <CargoLink code={box.code}/>
    "sender" => <TwoLines first={box.sender} second={box.email}/>
    "route" => <span class="route">
      if box.by_way_of.is_empty() { "—" } else { {box.by_way_of.join(", ")} }
    </span>
    "times" => <span class="times">
      if box.inside.is_empty() {
        "Not inside"
      } else {
        {box.inside.map(period => period_text(period)).join(", and ")}
      }
    </span>
    "mark" => if box.mark is some(mark) { <MarkBadge mark={mark}>{mark.title}</MarkBadge> }
    else => <span
      class="badge"
      class.primary={box.standing is :read}
      class.success={box.standing is :retracted}
    >
      {standing_title(box.standing)}
    </span>
  }
}
