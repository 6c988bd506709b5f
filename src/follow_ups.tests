import test_tabs { css }
import server/scenarios { checkpoint, wait }
import ./account { joined }
import ./helpers { delay, feb, letters_to, load, release, standings }
import ./main { play }
import ./drafts
import ./notices
import ./scenes { aboard_in_two_containers, aboard_without_a2 }

with scenarios

test "a delay takes in whatever is loaded until it ends, and lets go of what came too late" {
  play(() => {
    (sam, mia) = aboard_without_a2()
    number = release(mia, delay("S1", 12, none))
    sam.send(load("C1", ["P2"], feb(20)))
    expect standings(sam, number) == ["A1 told", "A2 told", "B1 told"]

    expect mia.send(Server.follow_ups.end_delay(number, "Sailing", feb(12))) fails e
      and e.message == "Choose a time after the delay began."
    expect mia.send(Server.follow_ups.end_delay(number, "Sailing", feb(30))) fails e
      and e.message == "That time hasn't come yet."
    mia.send(Server.follow_ups.end_delay(number, "Sailing", feb(20)))
    expect standings(sam, number) == ["A1 told", "A2 retracted", "B1 told"]
    expect mia.send(Server.follow_ups.end_delay(number, "Sailing", feb(25))) fails e
      and e.message == "This delay has already ended."
  })
}

test "only a manager follows a notice up, and only while it's out" {
  play(() => {
    (sam, mia) = aboard_without_a2()
    (draft, number) =
      (mia.send(Server.drafts.add(delay("S1", 12, none))), release(mia, delay("S1", 12, none)))
    for call in follow_ups(number) { expect sam.send(call) fails e and e.kind is :forbidden }
    for call in follow_ups(draft) {
      expect mia.send(call) fails e and e.message == "This notice hasn't been released yet."
    }

    mia.send(Server.follow_ups.withdraw(number, "Wrong ship"))
    sam.send(load("C1", ["P2"], feb(20)))
    expect standings(sam, number) == ["A1 retracted", "B1 retracted"]
    for call in follow_ups(number) {
      expect mia.send(call) fails e and e.message == "This notice has been withdrawn."
    }
  })
}

fn follow_ups(number: Int) -> List<calls.ExportCall<()>> {
  [
    Server.follow_ups.post_update(number, "Still waiting", none),
    Server.follow_ups.end_delay(number, "Sailing", none),
    Server.follow_ups.withdraw(number, "Wrong ship"),
  ]
}

test "ending a delay takes a final estimate, and a blank one keeps the last" with test_tabs {
  (typed, days_late) = each(("20", 20), ("", 5))
  play(() => {
    (_, mia) = aboard_without_a2()
    number = release(mia, delay("S1", 12, none))
    tab = mia.open_tab("/notices/{number}")
    tab.click("End the delay")
    tab.type("Message", "Sailing")
    tab.type("Days late, in all", typed)
    tab.click("End it")
    bulletin = mia.send(Server.notices.one(number)).summary.bulletin
    expect bulletin.period.end is not none and bulletin.days_late == days_late
  })
}

test "only a final estimate can be 0 days, and then no time was lost" with test_tabs {
  play(() => {
    (sam, mia) = aboard_in_two_containers()
    number = release(mia, delay("S1", 20, none))
    wait(1m)
    since = checkpoint()
    refusal: List<Text> = ["Enter from 1 to 365 days, or leave this blank."]
    tab = mia.open_tab("/notices/new?carrier=S1")
    tab.type("From", "2027-02-20T12:00")
    tab.type("Days late", "0")
    tab.type("Headline", "Fog")
    tab.type("Message", "We're waiting it out.")
    tab.click("Save and preview")
    expect tab.texts(css(".field-error")) == refusal

    tab.visit("/notices/{number}")
    tab.click("Post an update")
    tab.type("Message", "Catching up")
    tab.type("Days late, in all", "0")
    tab.click("Send the update")
    expect tab.texts(css(".field-error")) == refusal
    tab.click("Cancel")

    tab.click("End the delay")
    tab.type("Message", "We caught up.")
    tab.type("Days late, in all", "-1")
    tab.click("End it")
    expect tab.texts(css(".field-error")) == ["Enter from 0 to 365 days, or leave this blank."]
    tab.type("Days late, in all", "0")
    tab.click("End it")
    expect tab.texts(css(".bulletin .badge")) == ["No time was lost"]
    expect standings(sam, number) == ["A1 told", "A2 told", "B1 told"]

    [letter] = letters_to("bo", since) else panic("not one")
    expect letter[2] == "This affected your box B1. It is expected on 10 March 2027."
    expect letter[4..6] == ["No time was lost.", "Moving again: We caught up."]
    home = joined("bo").open_tab("/", browser: "home")
    expect home.texts(css(".badge")) == ["No time was lost"; 2]
    expect home.texts(css(".arrival")) == ["Expected on Mar 10, 2027"]
  })
}

test "the server refuses 0 days in a draft or an update, whatever the page sends" {
  days = each(0, 1)
  play(() => {
    (_, mia) = aboard_in_two_containers()
    _ = release(mia, delay("S1", 20, none))
    draft = `{"details": {"carrier": "S1", "start": "2027-02-20T12:00:00Z", "wording": `
      + `{"cause": "weather", "headline": "Fog", "message": "Wait", "days_late": DAYS}}}`
    update = `{"number": 1, "message": "Wait", "days_late": DAYS}`
    for (path, body) in [("drafts/add", draft), ("follow_ups/post_update", update)] {
      reply = mia.post("/_calls/{path}", body.replace("DAYS", "{days}"))
      expect reply.status() == if days == 0 { 400 } else { 200 }
    }
  })
}

test "a box's card doesn't say that no time was lost if another delay may have lost some"
    with test_tabs {
  made_up = each(1, 2)
  play(() => {
    (_, mia) = aboard_in_two_containers()
    for number in 1..=2 {
      expect release(mia, delay("S1", 20, none, days_late: none)) == number
      mia.send(
        Server.follow_ups.end_delay(
          number,
          "Sailing",
          none,
          if number == made_up { 0 } else { none },
        )
      )
    }

    expect joined("bo").open_tab("/").texts(css(".box-card .badge")) == ["Was delayed"]
  })
}
