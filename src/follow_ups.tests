import test_tabs
import server/scenarios
import ./helpers { at_sea, delay, feb, load, release, standings }
import ./main { play }
import ./people { invited }
import ./drafts
import ./notices

with scenarios

test "a delay takes in whatever is loaded until it ends, and lets go of what came too late" {
  play(() => {
    (sam, mia) = (at_sea(), invited("mia", :manager).0)
    number = release(mia, delay("S1", 12, none))
    sam.send(load("C1", ["P2"], feb(20)))
    expect standings(sam, number) == ["A1 told", "A2 told", "B1 told"]

    expect mia.send(Server.follow_ups.end_delay(number, "Sailing", feb(12))) fails e
      and e.message == "Choose a time after the delay began."
    expect mia.send(Server.follow_ups.end_delay(number, "Sailing", feb(30))) fails e
      and e.message == "That time hasn't come yet."
    mia.send(Server.follow_ups.end_delay(number, "Sailing", feb(20)))
    expect standings(sam, number) == ["A1 told", "A2 retracted", "B1 told"]
    expect mia.send(Server.follow_ups.end_delay(number, "Sailing", feb(25))) fails e
      and e.message == "This delay has already ended."
  })
}

test "only a manager follows a notice up, and only while it's out" {
  play(() => {
    (sam, mia) = (at_sea(), invited("mia", :manager).0)
    (draft, number) =
      (mia.send(Server.drafts.add(delay("S1", 12, none))), release(mia, delay("S1", 12, none)))
    for call in follow_ups(number) { expect sam.send(call) fails e and e.kind is :forbidden }
    for call in follow_ups(draft) {
      expect mia.send(call) fails e and e.message == "This notice hasn't been released yet."
    }

    mia.send(Server.follow_ups.withdraw(number, "Wrong ship"))
    sam.send(load("C1", ["P2"], feb(20)))
    expect standings(sam, number) == ["A1 retracted", "B1 retracted"]
    for call in follow_ups(number) {
      expect mia.send(call) fails e and e.message == "This notice has been withdrawn."
    }
  })
}

fn follow_ups(number: Int) -> List<calls.ExportCall<()>> {
  [
    Server.follow_ups.post_update(number, "Still waiting", none),
    Server.follow_ups.end_delay(number, "Sailing", none),
    Server.follow_ups.withdraw(number, "Wrong ship"),
  ]
}

test "ending a delay takes a final estimate, and a blank one keeps the last" with test_tabs {
  (typed, days_late) = each(("20", 20), ("", 5))
  play(() => {
    (_, mia) = (at_sea(), invited("mia", :manager).0)
    number = release(mia, delay("S1", 12, none))
    tab = mia.open_tab("/notices/{number}")
    tab.click("End the delay")
    tab.type("Message", "Sailing")
    tab.type("Days late, in all", typed)
    tab.click("End it")
    bulletin = mia.send(Server.notices.one(number)).summary.bulletin
    expect bulletin.period.end is not none and bulletin.days_late == days_late
  })
}
