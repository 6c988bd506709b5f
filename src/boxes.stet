// Who sent each box, and to whom. Staff copy that from the box's label.
import calls { Edit }
import fields
import time { Date }
import server/backend { Now, Staff }
import server/private_rows { Private }
import ./access
import ./account
import ./cargo
import ./due_days
import ./state { Box, LabelText, State }

pub data Label {
  sender: LabelText,
  email: Text,
  recipient: LabelText,
  destination: LabelText,
  due: Date? = none,
}

pub Label is fields.Fields

pub fn label_of(staff: Staff, db: State, code: Str) -> Label? {
  stored = try db.boxes.get(code)
  Box { sender, recipient, destination } = access.box_for_staff(staff, stored)
  Label { sender, email: stored.owner, recipient, destination, due: db.due_days.get(code) }
}

// Returns the code as it was saved.
export mutation add(_: Staff, edit db: State, now: Now, label: Label, code: Text) -> Text {
  saved_code = cargo.register(edit db, :box, code)
  _ = save_label(edit db, saved_code, label, now)
  saved_code
}

// A new email address gives the box to its owner, and takes it from the old one.
export mutation relabel(
  staff: Staff,
  edit db: State,
  now: Now,
  code: Text,
  change: Edit<Label>,
) -> Label {
  saved = label_of(staff, db, code) else fail calls.not_found("There's no box called {code}.")
  save_label(edit db, code, change.over(saved), now)
}

// Returns the label as it was saved.
pub fn save_label(edit db: State, code: Str, label: Label, now: Moment) -> Label {
  account.check_address(label.email)
  email = account.tidy_address(label.email)
  Label { sender, recipient, destination, .. } = label
  db.boxes.put(code, Private(email, Box { sender, recipient, destination }))
  due_days.set(edit db, code, label.due, now)
  Label { ..label, email }
}
