import calls { Edit }
import test_tabs { css }
import server/scenarios { TestClient, checkpoint, wait }
import ./boxes { Label }
import ./cargo
import ./cargo_file
import ./helpers { add_box, date, give, label_for, march_10, set_due }
import ./main { play }
import ./scenes { aboard_in_two_containers, aboard_without_a2, nothing_loaded }

with scenarios

// Those of A1, A2 and B1.
fn due_days(staff: TestClient) -> List<Date?> {
  ["A1", "A2", "B1"].map(code => staff.send(Server.cargo_file.summary(code)).label?.due)
}

test "staff give a box a due day on its label, change it and clear it" with test_tabs {
  play(() => {
    tab = nothing_loaded().0.open_tab("/cargo/A1")
    tab.click("Edit the label")
    tab.type("Due day", "2072-03-10")
    tab.click("Save")
    expect tab.texts(css(".field-error")) == ["Choose a day within 365 days of today."]
    tab.click("Cancel")

    for (typed, shown) in [
      ("2027-03-10", "Mar 10, 2027"), ("2027-04-01", "Apr 1, 2027"), ("", ""),
    ] {
      tab.click("Edit the label")
      tab.type("Due day", typed)
      tab.click("Save")
      expect tab.texts(css(".due")).join("") == shown
    }
  })
}

test "a carrier's due day goes to just the boxes that are inside it now" with test_tabs {
  play(() => {
    (sam, _) = aboard_without_a2()
    set_due(sam, "A1", date("2027-05-05"))
    tab = sam.open_tab("/cargo/{each("P1", "C1", "S1")}")
    tab.click("Set a due day")
    tab.type("Due day", "2072-03-10")
    tab.click("Set it")
    expect tab.is_visible("Choose a day within 365 days of today.")
    tab.type("Due day", "2027-03-10")
    tab.click("Set it")
    expect tab.is_visible("The due day is set for 2 boxes.")
    expect due_days(sam) == [march_10, none, march_10]
  })
}

test "an empty carrier's due day goes to no box, and a box isn't a carrier" with test_tabs {
  play(() => {
    ((sam, _), since) = (aboard_in_two_containers(), checkpoint())
    tab = sam.open_tab("/cargo/S2")
    tab.click("Set a due day")
    tab.type("Due day", "2027-03-20")
    tab.click("Set it")
    expect tab.is_visible("The due day is set for 0 boxes.")
    expect sam.send(Server.due_days.set_inside("A1", date("2027-03-20"))) fails e
      and e.message == "A1 is a box, so its due day goes on its label."
    wait(1m)
    expect since.outgoing_calls("MAIL").is_empty()
  })
}

test "a new due day is within 365 days of today in the Philippines, but an old one can stay" {
  play(() => {
    (sam, _) = nothing_loaded()
    for day in ["2026-02-28", "2028-03-01"] {
      expect set_due(sam, "A1", date(day)) fails e and e.kind is :invalid
    }

    for day in ["2028-02-29", "2026-03-01"] { set_due(sam, "A1", date(day)) }

    wait(7h)
    expect set_due(sam, "A2", date("2026-03-01")) fails e and e.kind is :invalid
    set_due(sam, "B1", date("2028-03-01"))
    give(sam, "A1", "cy")
    expect due_days(sam) == [date("2026-03-01"), none, date("2028-03-01")]
  })
}

test "a label that was open while its carrier got a due day doesn't clear that" {
  play(() => {
    (sam, _) = aboard_without_a2()
    _ = sam.send(Server.due_days.set_inside("C1", march_10))
    stale = Edit.of(label_for("bo"), Label { ..label_for("bo"), destination: "Vigan" })
    expect sam.send(Server.boxes.relabel("B1", stale)) fails _
    expect due_days(sam)[2] == march_10
  })
}

test "a removed box takes its due day with it" {
  play(() => {
    (sam, _) = nothing_loaded()
    set_due(sam, "B1", march_10)
    sam.send(Server.cargo.remove("B1"))
    add_box(sam, "B1", "cy")
    expect due_days(sam) == [none, none, none]
  })
}
