import test_tabs { css }
import server/scenarios { wait }
import ./account { joined }
import ./cargo_file
import ./helpers { correct, delay, feb, release, standings, unload }
import ./main { play }
import ./scenes { aboard_without_a2 }

with scenarios

test "a correction that makes no sense is explained, and changes nothing" {
  play(() => {
    (sam, _) = aboard_without_a2()
    expect correct(sam, "A1", [("P2", 3, none), ("P1", 1, 4)]) fails e
      and e.message == "A1 has to leave P1 before its time in P2 begins."
    expect correct(sam, "A1", [("P1", 1, none), ("P2", 3, 4)]) fails e
      and e.message.contains("has to leave P1")
    expect correct(sam, "A1", [("P1", 1, 2), ("P2", 1, 2)]) fails e
      and e.message.contains("has to leave P1")
    expect correct(sam, "A1", [("P1", 3, 3)]) fails e and e.message.contains("after it's loaded")
    expect correct(sam, "A1", [("P1", 3, 30)]) fails e and e.message.contains("hasn't come yet")
    expect correct(sam, "A1", [("C1", 3, none)]) fails e
      and e.message.contains("can't go in a container")
    expect correct(sam, "A1", [("p1", 1, none)]) fails e
      and e.message == "Nothing has been changed."
    expect sam.send(Server.cargo_file.log("A1")).size == 1
  })
}

test "a correction can't come from a sender, or undo an unloading that its author hadn't seen" {
  play(() => {
    (sam, _) = aboard_without_a2()
    seen = sam.send(Server.cargo_file.summary("A1")).lines
    call = Server.corrections.correct("A1", Edit.of(seen, []), "Never loaded")
    expect joined("ann").send(call) fails e and e.kind is :forbidden
    sam.send(unload("P1", ["A1"], feb(20)))
    expect sam.send(call) fails e and e.code == "changed_elsewhere"
  })
}

fn field(record: Int, position: Int) -> Text {
  css("[aria-label='Record {record}'] > :nth-child({position}) input")
}

test "staff remove, change and add records in one correction, which is logged" with test_tabs {
  play(() => {
    tab = aboard_without_a2().0.open_tab("/cargo/A2")
    tab.click("Correct the records")
    expect not tab.is_focused("Reason")
    tab.click("Remove record 1")
    tab.type(field(1, 2), "2027-02-01T12:00")
    tab.type(field(1, 3), "2027-02-12T08:30")
    tab.click("Add a missing record")
    tab.type(field(2, 1), "p1")
    tab.type(field(2, 2), "2027-02-12T08:30")
    tab.type("Reason", "The scans were swapped.")
    tab.click("Save the correction")

    expect tab.texts(css("main > header p")) == ["Box, on P1 in C1 aboard S1"]
    expect tab.texts(css(".log strong"))[0] == "Corrected: The scans were swapped."
    expect tab.texts(css(".log del"))
      == ["P1, Feb 1, 2027, 12:00 PM to Feb 7, 2027, 12:00 PM", "P2, since Feb 7, 2027, 12:00 PM"]
    expect tab.texts(css(".log li:first-child .added"))
      == ["P2, Feb 1, 2027, 12:00 PM to Feb 12, 2027, 8:30 AM", "P1, since Feb 12, 2027, 8:30 AM"]
  })
}

test "staff see whom a correction will reach before they save it" with test_tabs {
  play(() => {
    (sam, mia) = aboard_without_a2()
    (first, second) = (release(mia, delay("S1", 12, none)), release(mia, delay("C2", 6, none)))
    tab = sam.open_tab("/cargo/P1")
    tab.click("Correct the records")
    tab.type(field(1, 2), "2027-02-04T12:00")
    wait(1s)
    expect tab.texts(css(".effects p")) == ["This won't change what any sender has been told."]

    tab.type(field(1, 1), "C2")
    wait(1s)
    expect tab.texts(css(".effects p"))
      == ["“Storm” will be retracted for 2 boxes.", "“Storm” will be sent for 3 more boxes."]
    expect standings(sam, first) == ["A1 told", "B1 told"]

    tab.type("Reason", "Wrong container")
    tab.click("Save the correction")
    expect standings(sam, first) == ["A1 retracted", "B1 retracted"]
    expect standings(sam, second) == ["A1 told", "A2 told", "B1 told"]
  })
}
