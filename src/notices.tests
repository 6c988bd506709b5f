import test_tabs { BrowserTab, css }
import server/scenarios { becomes_true, wait }
import ./account { joined }
import ./helpers { at_sea, correct, delay, feb, load, release, standings }
import ./main { play }
import ./my_boxes
import ./people { invited }
import ./drafts

with scenarios, test_tabs

fn figures(tab: BrowserTab) -> List<Text> { tab.texts(css(".stats dd")) }

test "a manager writes a notice, previews it, narrows it and releases it" {
  play(() => {
    sam = at_sea()
    tab = invited("mia", :manager).0.open_tab("/notices/new")
    tab.type("Pallet, container or ship", "c1")
    tab.type("From", "2027-02-06T12:00")
    tab.type("Headline", "Held at customs")
    tab.type("Message", "An inspection is under way.")
    wait(1s)
    expect tab.is_visible("This would cover 3 boxes from 2 senders.")
    tab.click("Save and preview")
    expect figures(tab) == ["3", "2"]
    expect tab.texts(css("tbody .code")) == ["A1", "A2", "B1"]
    expect tab.texts(css(".route")) == ["P1", "P1", "P1"]
    expect tab.texts(css(".times"))[1] == "Feb 6, 2027, 12:00 PM to Feb 7, 2027, 12:00 PM"

    tab.click("Edit")
    tab.type("From", "2027-02-08T12:00")
    tab.type("Until", "2027-02-08T11:00")
    tab.click("Save and preview")
    expect tab.is_visible("The end has to be after the start.")
    tab.type("Until", "2027-02-09T11:00")
    tab.click("Save and preview")
    tab.click("Release")
    expect tab.has_text(css("dialog"), "It covers 2 boxes from 2 senders.")
    tab.click("Release it")
    expect standings(sam, 1) == ["A1 told", "B1 told"] and not tab.is_visible("Release")
  })
}

test "a release is stopped once if a pallet turns up while the manager is being asked" {
  play(() => {
    (sam, mia) = (at_sea(), invited("mia", :manager).0)
    tab = mia.open_tab("/notices/{mia.send(Server.drafts.add(delay("S1", 12, none)))}")
    tab.click("Release")
    sam.send(load("C1", ["P2"], feb(8)))
    wait(each(0s, 15s))
    tab.click("Release it")
    expect tab.has_text(css("body"), "changed since")
    expect standings(sam, 1) == ["A1 previewed", "A2 previewed", "B1 previewed"]
    expect becomes_true(15s, () => figures(tab) == ["3", "2"])
    tab.click("Release")
    tab.click("Release it")
    expect standings(sam, 1) == ["A1 told", "A2 told", "B1 told"]
  })
}

test "staff see who has read a notice and who got a retraction, but can't write one" {
  play(() => {
    (sam, mia, ann) = (at_sea(), invited("mia", :manager).0, joined("ann"))
    number = release(mia, delay("C1", 6, none))
    ann.send(Server.my_boxes.mark_read(number, feb(40)))
    correct(sam, "B1", [])
    tab = sam.open_tab("/notices/{number}")
    expect figures(tab) == ["2", "1", "1", "1"]
    expect tab.texts(css("tbody .badge")) == ["Read", "Read", "Retracted"]
    expect tab.is_visible("Handled by mia.")

    tab.visit("/notices/{mia.send(Server.drafts.add(delay("S1", 12, none)))}")
    expect not tab.is_visible("Release")
    tab.visit(each("/notices/new", "/notices/2/edit"))
    expect tab.is_visible("Only a manager can do that.")
  })
}
