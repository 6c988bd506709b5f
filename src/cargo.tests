import test_tabs { css }
import server/scenarios
import ./account { joined }
import ./main { play }
import ./people { invited }

with scenarios

test "staff register carriers, and find each under its kind" with test_tabs {
  play(() => {
    sam = invited("sam", :staff).0
    _ = sam.send(Server.cargo.add_carrier(:ship, "MV Luzon"))
    tab = sam.open_tab("/cargo")
    tab.click("pallets")
    expect tab.is_visible("No pallets have been registered yet.")
    for code in ["pal-2 ", "Pal-1"] {
      tab.click("New pallet")
      tab.type("Code", code)
      tab.click("Register")
    }

    expect tab.texts(css("tbody td:first-child")) == ["PAL-1", "PAL-2"]
    tab.type(css("input[type=search]"), "l-2")
    scenarios.wait(1s)
    expect tab.texts(css("tbody td:first-child")) == ["PAL-2"]
  })
}

test "a code is refused if it's taken or malformed, or comes from a sender" {
  play(() => {
    sam = invited("sam", :staff).0
    _ = sam.send(Server.cargo.add_carrier(:ship, "MV Luzon"))
    expect sam.send(Server.cargo.add_carrier(:pallet, "mv  luzon")) fails e
      and e.message == "There's already a ship called MV LUZON."
    expect sam.send(Server.cargo.add_carrier(:pallet, "A/B")) fails e and e.kind is :invalid
    expect sam.send(Server.cargo.add_carrier(:box, "B1")) fails e and e.kind is :invalid
    expect joined("ann").send(Server.cargo.add_carrier(:pallet, "P1")) fails e
      and e.kind is :forbidden
  })
}
