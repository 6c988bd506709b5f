import test_tabs { BrowserTab, css }
import server/scenarios { becomes_true, wait }
import ./account { joined }
import ./drafts
import ./follow_ups
import ./helpers { correct, delay, feb, load, release, standings }
import ./main { play }
import ./my_boxes
import ./scenes { aboard_without_a2 }

with scenarios, test_tabs

fn figures(tab: BrowserTab) -> List<Text> { tab.texts(css(".stats dd")) }

test "a manager writes a notice, previews it, narrows it and releases it" {
  play(() => {
    (sam, mia) = aboard_without_a2()
    tab = mia.open_tab("/notices/new")
    tab.type("Pallet, container or ship", "c1")
    tab.type("From", "2027-02-06T12:00")
    tab.type("Headline", "Held at customs")
    tab.type("Message", "An inspection is under way.")
    wait(1s)
    expect tab.is_visible("This would cover 3 boxes from 2 senders.")
    tab.click("Save and preview")
    expect figures(tab) == ["3", "2"]
    expect tab.texts(css("tbody .code")) == ["A1", "A2", "B1"]
    expect tab.texts(css(".route")) == ["P1", "P1", "P1"]
    expect tab.texts(css(".times"))[1] == "Feb 6, 2027, 12:00 PM to Feb 7, 2027, 12:00 PM"

    tab.click("Edit")
    tab.type("From", "2027-02-08T12:00")
    tab.type("Until", "2027-02-08T11:00")
    tab.click("Save and preview")
    expect tab.is_visible("The end has to be after the start.")
    tab.type("Until", "2027-02-09T11:00")
    tab.click("Save and preview")
    tab.click("Release")
    expect tab.has_text(css("dialog"), "It covers 2 boxes from 2 senders.")
    tab.click("Release it")
    expect standings(sam, 1) == ["A1 told", "B1 told"] and not tab.is_visible("Release")
  })
}

test "a release is stopped once if a pallet turns up while the manager is being asked" {
  play(() => {
    (sam, mia) = aboard_without_a2()
    tab = mia.open_tab("/notices/{mia.send(Server.drafts.add(delay("S1", 12, none)))}")
    tab.click("Release")
    sam.send(load("C1", ["P2"], feb(8)))
    wait(each(0s, 15s))
    tab.click("Release it")
    expect tab.has_text(css("body"), "changed since")
    expect standings(sam, 1) == ["A1 previewed", "A2 previewed", "B1 previewed"]
    expect becomes_true(15s, () => figures(tab) == ["3", "2"])
    tab.click("Release")
    tab.click("Release it")
    expect standings(sam, 1) == ["A1 told", "A2 told", "B1 told"]
  })
}

test "staff see who has read a notice and who got a retraction, but can't write one" {
  play(() => {
    ((sam, mia), ann) = (aboard_without_a2(), joined("ann"))
    number = release(mia, delay("C1", 6, none))
    ann.send(Server.my_boxes.mark_read(number, feb(40)))
    correct(sam, "B1", [])
    wait(1s)  // for the mail to go
    tab = sam.open_tab("/notices/{number}")
    expect figures(tab) == ["2", "1", "1", "1"]
    expect tab.texts(css("tbody .badge")) == ["Read", "Read", "Retracted"]
    expect tab.is_visible("Handled by mia.") and not tab.is_visible("Withdraw")

    tab.visit("/notices/{mia.send(Server.drafts.add(delay("S1", 12, none)))}")
    expect not tab.is_visible("Release")
    tab.visit(each("/notices/new", "/notices/2/edit"))
    expect tab.is_visible("Only a manager can do that.")
  })
}

test "the board sorts the notices, and counts a box that's under two delays once" {
  play(() => {
    (_, mia) = aboard_without_a2()
    tab = mia.open_tab("/")
    expect figures(tab) == ["0", "0", "0", "0", "0"] and tab.is_visible("Nothing is held up.")

    _ = release(mia, delay("S1", 12, none))
    _ = release(mia, delay("P1", 8, none))
    _ = release(mia, delay("C1", 6, 7))
    mia.send(Server.follow_ups.withdraw(release(mia, delay("P2", 7, none)), "Wrong pallet"))
    _ = mia.send(Server.drafts.add(delay("P2", 7, none)))
    tab.reload()
    expect figures(tab) == ["2", "2", "2", "1", "0"]
    expect tab.texts(css(".reach")) == [
      "Covers 2 boxes from 2 senders",
      "Covers 2 boxes from 2 senders",
      "A draft, which would cover 1 box from 1 sender",
    ]
    expect tab.texts(css("tbody td:nth-child(4)")) == ["0", "3"]
    expect tab.texts(css("tbody .badge")) == ["Withdrawn", "Over"]

    tab.click("Notice 5")
    tab.click("Discard")
    tab.click("Discard it")
    expect figures(tab) == ["2", "2", "2", "0", "0"]
  })
}

test "a manager updates a notice once though its reply is lost, ends it and withdraws it" {
  play(() => {
    (_, mia) = aboard_without_a2()
    tab = mia.open_tab("/notices/{release(mia, delay("S1", 12, none))}")
    tab.click("Post an update")
    tab.type("Message", "Still waiting")
    tab.type("Days late, in all", "9")
    tab.set_network(:lost_reply(1), only: "/_calls/follow_ups/post_update")
    tab.click("Send the update")
    wait(40s)
    expect tab.texts(css(".badge"))[..2] == ["Ongoing", "Delayed about 9 days"]

    tab.click("End the delay")
    tab.type("Message", "Sailing")
    tab.type("When it ended", "2027-02-20T06:00")
    tab.click("End it")
    expect tab.texts(css("main > header p"))
      == ["Ship S1, Feb 12, 2027, 12:00 PM to Feb 20, 2027, 6:00 AM"]

    tab.click("Withdraw")
    tab.type("Message", "Wrong ship")
    tab.click("Withdraw it")
    expect tab.texts(css(".posts .message")) == ["Still waiting", "Sailing", "Wrong ship"]
    expect figures(tab) == ["0", "0", "0", "2"]
  })
}
