// The staff's register of boxes and carriers.
import calls
import fields
import text_search
import extra/data_table { Query, ServerPage }
import server/backend { Staff }
import ../share/codes
import ../share/kinds { Kind }
import ./boxes { Label }
import ./records { Cargo }
import ./state { State }
import ./whereabouts { Leg }

pub data CargoRow {
  code: Text,
  label: Label?,
  around: List<Leg>,
  item_count: Int,
  is_delivered: Bool,
}

pub CargoRow is fields.Fields

export query list(staff: Staff, db: State, kind: Kind, query: Query) -> ServerPage<CargoRow> {
  words = query.search_words()
  var found = db.records.all_with_key(it => it.kind, kind.name).keys()
  if not words.is_empty() {
    found.retain(code => matches(code, boxes.label_of(staff, db, code), words))
  }

  if query.order("code").is_descending { found.reverse() }
  page = query.page_of(found)
  rows = page.rows.map(code => CargoRow {
    code,
    label: boxes.label_of(staff, db, code),
    around: whereabouts.current(db.records, code),
    item_count: whereabouts.held_now(db.records, code).size,
    is_delivered: db.is_delivered(code),
  })

  ServerPage { rows, total: page.total, query }
}

fn matches(code: Str, label: Label?, words: [Text]) -> Bool {
  names = label.map(it => "{it.sender} {it.email} {it.recipient} {it.destination}") else ""
  words.all(word => text_search.contains("{code} {names}", word))
}

// Returns the code as it was saved.
export mutation add_carrier(_: Staff, edit db: State, kind: Kind, code: Text) -> Text {
  if kind is :box {
    fail calls.invalid("A box needs a sender, so register it as a box.")
  }

  register(edit db, kind, code)
}

// For a code that was mistyped. Anything with a history is kept, so that the history makes sense.
export mutation remove(_: Staff, edit db: State, code: Text) {
  if db.has_history(code) {
    fail calls.invalid("{code} has been used, so it has to stay.")
  }

  db.records.remove(code)
  db.boxes.remove(code)
  db.due_days.remove(code)
}

pub fn register(edit db: State, kind: Kind, typed_code: Str) -> Text {
  code = codes.tidy(typed_code)
  if not codes.is_valid(code) {
    fail calls.invalid("Use up to 30 letters, digits, spaces and dashes.", field: "code")
  }

  if db.records.get(code) is some(other) {
    fail calls.invalid("There's already a {other.kind.name} called {code}.", field: "code")
  }

  db.records.insert(code, Cargo { kind })
  code
}
