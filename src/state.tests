// These tests break each rule in `State.rules` on purpose. The mutations never do, so nothing else
// would notice if a rule were weakened or removed.
import ./records { Cargo }

// Returns whether the rules let `user_id` make this edit, starting from a State that has
// one pallet.
fn is_allowed(user_id: Str, role: Int = 0, make_edit: fn(edit State)) -> Bool {
  var before = State {}
  before.records.insert("P1", Cargo { kind: :pallet })
  var after = copy before, tx = saved_state.fake_tx(user_id, Moment.epoch(), role)
  make_edit(edit after)
  saved_state.run_rules(before, after, edit tx)
  tx.broken_rule is none  // It's an Error, whose text() is the rule's message, or else its name.
}

fn box_of(sender: Str) -> Private<Box> {
  Private("{sender}@example.com", Box { sender, recipient: "Lola", destination: "Cebu" })
}

test "nobody can take an address that they haven't confirmed" {
  expect not is_allowed("bo", current => current.addresses.put("bo", "ann@example.com"))
}

test "only staff can set someone else's name" {
  expect is_allowed("ann", current => current.names.put("ann", "Ann"))
  expect not is_allowed("bo", current => current.names.put("ann", "Ann"))
  expect is_allowed("bo", Role.staff.rank(), current => current.names.put("ann", "Ann"))
}

test "only staff change the labels and the loading records" {
  expect is_allowed("sam", Role.staff.rank(), current => current.records.remove("P1"))
  expect not is_allowed("ann", current => current.boxes.put("B1", box_of("ann")))
  expect not is_allowed("ann", current => current.records.remove("P1"))
  expect not is_allowed("ann", current => current.records.put("P2", Cargo { kind: :pallet }))
}
