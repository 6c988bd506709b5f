// Who sent each box, and to whom. Staff copy that from the box's label.
import calls { Edit }
import fields
import server/backend { Staff }
import server/private_rows { Private }
import ./access
import ./account
import ./cargo
import ./state { Box, LabelText, State }

pub data Label { sender: LabelText, email: Text, recipient: LabelText, destination: LabelText }
pub Label is fields.Fields

pub fn label_of(staff: Staff, db: State, code: Str) -> Label? {
  stored = try db.boxes.get(code)
  Box { sender, recipient, destination } = access.box_for_staff(staff, stored)
  Label { sender, email: stored.owner, recipient, destination }
}

// Returns the code as it was saved.
export mutation add(_: Staff, edit db: State, label: Label, code: Text) -> Text {
  saved_code = cargo.register(edit db, :box, code)
  _ = save_label(edit db, saved_code, label)
  saved_code
}

// A new email address gives the box to its owner, and takes it from the old one.
export mutation relabel(staff: Staff, edit db: State, code: Text, change: Edit<Label>) -> Label {
  saved = label_of(staff, db, code) else fail calls.not_found("There's no box called {code}.")
  save_label(edit db, code, change.over(saved))
}

// Returns the label as it was saved.
pub fn save_label(edit db: State, code: Str, label: Label) -> Label {
  account.check_address(label.email)
  email = account.tidy_address(label.email)
  Label { sender, recipient, destination, .. } = label
  db.boxes.put(code, Private(email, Box { sender, recipient, destination }))
  Label { ..label, email }
}
