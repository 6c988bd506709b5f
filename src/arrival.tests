import test_tabs { css }
import server/scenarios { TestClient, wait }
import ./account { joined }
import ./drafts
import ./due_days
import ./follow_ups
import ./helpers { correct, delay, deliver, expected, feb, march_10, release, undo, utc }
import ./main { play }
import ./my_boxes
import ./scenes { all_on_one_pallet }

with scenarios

fn of_b1(bo: TestClient) -> Arrival { bo.send(Server.my_boxes.one("B1")).boxes[0].arrival }

test "a box's card and pages show its expected day, once it has a due day" with test_tabs {
  play(() => {
    (sam, mia) = all_on_one_pallet()
    _ = release(mia, delay("C1", 10, none))
    tab = joined("ann").open_tab("/")
    expect tab.count(css(".arrival")) == 0
    _ = sam.send(Server.due_days.set_inside("C1", march_10))
    tab.reload()
    expect tab.texts(css(".box-card .arrival")) == ["Expected on Mar 15, 2027"; 2]

    _ = release(mia, delay("P1", 12, none, headline: "Strike", days_late: none))
    tab.click("Box A1")
    expect tab.texts(css(".arrival")) == ["Expected on Mar 15, 2027 or later"]
    office = sam.open_tab("/cargo/A1", browser: "office")
    expect office.texts(css(".arrival, .due"))
      == ["Expected on Mar 15, 2027 or later", "Mar 10, 2027"]
  })
}

test "an expected day adds the latest estimate of each released notice that covers the box" {
  play(() => {
    ((sam, mia), bo) = (all_on_one_pallet(due: march_10), joined("bo"))
    _ = mia.send(Server.drafts.add(delay("C1", 10, none)))
    _ = release(mia, delay("C2", 10, none))
    expect of_b1(bo) == expected("2027-03-10")
    storm = release(mia, delay("C1", 10, none))
    expect of_b1(bo) == expected("2027-03-15")
    customs = release(mia, delay("P1", 12, 14, headline: "Customs", days_late: 3))
    expect of_b1(bo) == expected("2027-03-18")
    mia.send(Server.follow_ups.end_delay(storm, "Sailing", none, 20))
    expect of_b1(bo) == expected("2027-04-02")
    mia.send(Server.follow_ups.withdraw(customs, "Wrong pallet"))
    expect of_b1(bo) == expected("2027-03-30")
    correct(sam, "B1", [("P2", 1, none)])
    expect of_b1(bo) == expected("2027-03-10")
  })
}

test "a notice with no estimate adds nothing, but the day may be later until it ends" {
  play(() => {
    ((_, mia), bo) = (all_on_one_pallet(due: march_10), joined("bo"))
    storm = release(mia, delay("C1", 10, none, days_late: none))
    expect of_b1(bo) == expected("2027-03-10", may_be_later: true)
    mia.send(Server.follow_ups.end_delay(storm, "Sailing", none))
    expect of_b1(bo) == expected("2027-03-10")
  })
}

test "a delivery takes the expected day's place, until it's undone" {
  play(() => {
    ((sam, _), bo) = (all_on_one_pallet(due: march_10), joined("bo"))
    sam.send(deliver(["B1"], feb(20)))
    expect of_b1(bo) == :delivered(feb(20))
    sam.send(undo("B1", feb(20)))
    expect of_b1(bo) == expected("2027-03-10")
  })
}

test "a box is overdue from midnight in the Philippines" {
  expect not forecast(march_10, State {}.notices, [], utc("2027-03-10T16:00") - 1ms).is_overdue
  expect forecast(march_10, State {}.notices, [], utc("2027-03-10T16:00")).is_overdue
}
