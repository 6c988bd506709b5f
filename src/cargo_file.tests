import test_tabs { css }
import server/scenarios { wait }
import ./helpers { correct, delay, label_for, release }
import ./main { play }
import ./scenes { aboard_without_a2 }

with scenarios, test_tabs

test "a box's screen shows where it is, where it has been and who recorded that" {
  play(() => {
    tab = aboard_without_a2().0.open_tab("/cargo/a1")
    expect tab.texts(css("main > header p")) == ["Box, on P1 in C1 aboard S1"]
    expect tab.texts(css(".legs small")) == [
      "since Feb 10, 2027, 12:00 PM",
      "since Feb 5, 2027, 12:00 PM",
      "since Feb 1, 2027, 12:00 PM",
    ]

    // A2 left the pallet before the container went aboard.
    tab.visit("/cargo/A2")
    expect tab.texts(css("main > header p")) == ["Box, on P2"]
    expect tab.texts(css(".legs span")) == ["On P2", "In C1", "On P1"]
    expect tab.texts(css(".legs small"))[1] == "Feb 5, 2027, 12:00 PM to Feb 7, 2027, 12:00 PM"
    expect tab.texts(css(".log strong")) == ["Loaded", "Unloaded", "Loaded"]
    expect tab.texts(css(".log small"))[0].starts_with("sam, Mar 1, 2027")

    tab.visit("/cargo/X9")
    expect tab.is_visible("Nothing called X9 is registered.")
  })
}

test "a carrier's screen shows what's inside now, or was at an earlier time" {
  play(() => {
    tab = aboard_without_a2().0.open_tab("/cargo/C1")
    expect tab.texts(css(".tally")) == ["1 pallet, with 2 boxes in all"]
    tab.type("Look back to", "2027-02-07T11:59")
    wait(1s)
    expect tab.texts(css(".tally")) == ["1 pallet, with 3 boxes in all"]
    expect tab.has_text(css(".contents"), "3 boxes")
    tab.type("Look back to", "2027-02-05T11:59")
    wait(1s)
    expect tab.is_visible("There are no pallets here.")
  })
}

test "the register says where each thing is, and finds a box by its sender" {
  play(() => {
    tab = aboard_without_a2().0.open_tab("/cargo")
    expect tab.texts(css("tbody .place"))
      == ["on P1 in C1 aboard S1", "on P2", "on P1 in C1 aboard S1"]
    tab.visit("/cargo?search=bo%40example")
    expect tab.texts(css("tbody td:first-child")) == ["B1"]
    tab.visit("/cargo?kind=pallet")
    expect tab.texts(css("tbody .load")) == ["2 boxes", "1 box"]
  })
}

test "staff edit a box's label, and a bad address is explained" {
  play(() => {
    (sam, _) = aboard_without_a2()
    tab = sam.open_tab("/cargo/A1")
    tab.click("Edit the label")
    tab.type("Sender's email", "bo@nowhere..")
    tab.click("Save")
    expect tab.count(css(".field-error")) == 1
    tab.type("Sender's email", "Bo@example.com")
    tab.click("Save")
    expect sam.send(Server.cargo_file.summary("A1")).label
      == Label { ..label_for("ann"), email: "bo@example.com" }
  })
}

test "the timeline puts each leg and each delay where it belongs" {
  play(() => {
    (sam, mia) = aboard_without_a2()
    correct(sam, "A1", [("P1", 1, 21)])
    _ = release(mia, delay("S1", 11, 16))
    _ = release(mia, delay("S1", 21, none))

    // The scale is the 20 days that the box was loaded for, so a day is 5%.
    tab = sam.open_tab("/cargo/A1")
    expect tab.count(css(".bar")) == 4
    for (bar, start, width) in [
      ("pallet", 0, 100), ("container", 20, 80), ("ship", 45, 55), ("delay", 50, 25),
    ] {
      style = tab.attribute(css(".bar.{bar}"), "style") else ""
      expect style.contains("start: {start}%") and style.contains("width: {width}%")
    }
  })
}

test "a carrier lists the notices that touch it, and a manager starts one from there" {
  play(() => {
    (_, mia) = aboard_without_a2()
    for carrier in ["S1", "C1", "C2", "P1"] { _ = release(mia, delay(carrier, 11, none)) }
    tab = mia.open_tab("/cargo/C1")
    expect tab.count(css(".tile")) == 2
      and tab.is_visible("Notice 1")
      and tab.is_visible("Notice 2")
    tab.click("Write a notice")
    expect tab.value("Pallet, container or ship") == "C1"
  })
}
