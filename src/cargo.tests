import test_tabs { css }
import server/scenarios
import ./account { joined }
import ./drafts
import ./helpers { correct, delay, feb, load }
import ./main { play }
import ./my_boxes
import ./people { invited }
import ./scenes { nothing_loaded }

with scenarios

test "staff register carriers, and find each under its kind" with test_tabs {
  play(() => {
    sam = invited("sam", :staff).0
    _ = sam.send(Server.cargo.add_carrier(:ship, "MV Luzon"))
    tab = sam.open_tab("/cargo")
    tab.click("pallets")
    expect tab.is_visible("No pallets have been registered yet.")
    for code in ["pal-2 ", "Pal-1"] {
      tab.click("New pallet")
      tab.type("Code", code)
      tab.click("Register")
    }

    expect tab.texts(css("tbody td:first-child")) == ["PAL-1", "PAL-2"]
    tab.type(css("input[type=search]"), "l-2")
    scenarios.wait(1s)
    expect tab.texts(css("tbody td:first-child")) == ["PAL-2"]
  })
}

test "a code is refused if it's taken or malformed, or comes from a sender" {
  play(() => {
    sam = invited("sam", :staff).0
    _ = sam.send(Server.cargo.add_carrier(:ship, "MV Luzon"))
    expect sam.send(Server.cargo.add_carrier(:pallet, "mv  luzon")) fails e
      and e.message == "There's already a ship called MV LUZON."
    expect sam.send(Server.cargo.add_carrier(:pallet, "A/B")) fails e and e.kind is :invalid
    expect sam.send(Server.cargo.add_carrier(:box, "B1")) fails e and e.kind is :invalid
    expect joined("ann").send(Server.cargo.add_carrier(:pallet, "P1")) fails e
      and e.kind is :forbidden
  })
}

test "a mistyped code can be removed, but nothing that has been used" with test_tabs {
  play(() => {
    ((sam, mia), ann) = (nothing_loaded(), joined("ann"))
    sam.send(load("P1", ["A1"], feb(1)))
    _ = mia.send(Server.drafts.add(delay("S1", 1, none)))
    for code in ["A1", "P1", "S1"] {
      expect sam.send(Server.cargo.remove(code)) fails e and e.message.contains("has been used")
    }

    expect ann.send(Server.cargo.remove("A2")) fails e and e.kind is :forbidden
    tab = sam.open_tab("/cargo/A2")
    tab.click("Registered by mistake? Remove this box")
    tab.click("Remove it")
    expect tab.texts(css("tbody td:first-child")) == ["A1", "B1"]
    expect ann.send(Server.my_boxes.overview()).boxes.size == 1
  })
}

test "a carrier stays once it has been used, even if that record was corrected" {
  play(() => {
    (sam, _) = nothing_loaded()
    sam.send(load("P1", ["A1"], feb(1)))
    correct(sam, "A1", [("P2", 1, none)])
    expect sam.send(Server.cargo.remove("P1")) fails e and e.message.contains("has been used")
  })
}
