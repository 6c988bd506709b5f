import test_tabs { css }
import server/scenarios { Checkpoint, TestClient, checkpoint, set_peer, wait }
import ./account { joined }
import ./drafts { Details }
import ./follow_ups
import ./helpers {
  bring_relay_back, correct, date, delay, deliver, give, letters_to, march_10, mentions, release,
  set_due, standings, updates_in, utc,
}
import ./main { play }
import ./scenes { aboard_in_two_containers, all_on_one_pallet }

with scenarios

// These are in the year before the mail, and the end falls on the next day in the Philippines.
const october_20 = utc("2026-10-20T00:00")
const november_1 = utc("2026-11-01T05:00")
const november_2 = utc("2026-11-02T20:00")

test "a delay that had ended before its release is mailed as over, with its start and its end" {
  play(() => {
    ((_, mia), since) = (all_on_one_pallet(loaded: october_20), checkpoint())
    _ = release(mia, Details { ..delay("P1", 1, none), start: november_1, end: november_2 })
    [letter] = letters_to("bo", since) else panic("not one")
    expect letter[..4] == [
      "Past delay: Storm",
      "This delay is over.",
      "This affected your box B1.",
      "The delay lasted from 1 November 2026 at 13:00 to 3 November 2026 at 04:00, Philippine time (UTC+8).",
    ]
  })
}

test "a mail gives a delay's start, and says that it's over once a manager ends it" {
  play(() => {
    ((_, mia), since) = (all_on_one_pallet(loaded: october_20), checkpoint())
    number = release(mia, Details { ..delay("P1", 1, none), start: november_1 })
    [first] = letters_to("bo", since) else panic("not one")
    expect first[..3] == [
      "Delay: Storm",
      "This affects your box B1.",
      "The delay began on 1 November 2026 at 13:00, Philippine time (UTC+8).",
    ]

    later = checkpoint()
    mia.send(Server.follow_ups.end_delay(number, "Sailing", november_2))
    [second] = letters_to("bo", later) else panic("not one")
    expect second[..4] == [
      "Moving again: Storm",
      "This delay is over.",
      "This affected your box B1.",
      "The delay lasted from 1 November 2026 at 13:00 to 3 November 2026 at 04:00, Philippine time (UTC+8).",
    ]
  })
}

// ## Expected days and deliveries

// The paragraphs about boxes, from each mail whose subject this is.
fn verdicts(name: Str, since: Checkpoint, subject: Str) -> List<Text> {
  letters_to(name, since)
    .filter(letter => letter[0] == subject)
    .flat_map(letter => letter.filter(paragraph => paragraph.contains("your box ")))
}

test "a notice's mail gives each box's expected day, and so does its retraction" {
  play(() => {
    ((_, mia), since) = (all_on_one_pallet(due: march_10), checkpoint())
    number = release(mia, delay("C1", 10, none))
    expect verdicts("bo", since, "Delay: Storm")
      == ["This affects your box B1. It is expected on 15 March 2027."]
    customs = release(mia, delay("P1", 12, 14, headline: "Customs", days_late: 3))
    expect verdicts("bo", since, "Past delay: Customs")
      == ["This affected your box B1. It is expected on 18 March 2027."]
    mia.send(Server.follow_ups.end_delay(number, "Sailing", none, 20))
    expect verdicts("bo", since, "Moving again: Storm")
      == ["This affected your box B1. It is expected on 2 April 2027."]
    mia.send(Server.follow_ups.withdraw(customs, "Wrong pallet"))
    expect verdicts("bo", since, "Retracted: Customs") == [
      "This doesn't apply to your box B1. We have withdrawn the notice. It is expected on 30 March 2027.",
    ]
  })
}

test "an estimate of one day is in the singular, in a mail and on a card" with test_tabs {
  play(() => {
    ((_, mia), since) = (aboard_in_two_containers(), checkpoint())
    _ = release(mia, delay("S1", 12, none, days_late: 1))
    [letter] = letters_to("bo", since) else panic("not one")
    expect letter.has("Our estimate of the delay is about 1 day.")
    expect letter.has("This affects your box B1. It is expected on 11 March 2027.")
    expect joined("bo").open_tab("/").texts(css(".box-card .badge")) == ["Delayed about 1 day"]
  })
}

test "a mail says when a day may be later, and when it's over" {
  play(() => {
    ((sam, mia), since) = (all_on_one_pallet(due: march_10), checkpoint())
    set_due(sam, "A2", date("2027-02-28"))
    _ = release(mia, delay("C1", 10, none, days_late: none))
    expect verdicts("ann", since, "Delay: Storm") == [
      "This affects your box A1. It is expected on 10 March 2027 or later.",
      "This affects your box A2. It was expected on 28 February 2027 or later.",
    ]
  })
}

test "a notice covers a box until the minute of its delivery, and its mail gives that" {
  play(() => {
    ((sam, mia), since, at) =
      (all_on_one_pallet(due: march_10), checkpoint(), utc("2027-02-20T18:00"))
    sam.send(deliver(["A1", "A2"], at))
    later = release(mia, Details { ..delay("P1", 2, none), start: at })
    earlier = release(mia, Details { ..delay("P1", 2, none), start: at - 1m })
    expect standings(sam, later) == ["B1 told"]
    expect standings(sam, earlier) == ["A1 told", "A2 told", "B1 told"]
    expect verdicts("ann", since, "Delay: Storm") == [
      "This affects your box A1. It was delivered on 21 February 2027 at 02:00, Philippine time (UTC+8).",
      "This affects your box A2. It was delivered on 21 February 2027 at 02:00, Philippine time (UTC+8).",
    ]
  })
}

// ## A box that goes to another address

const lost = "A box that this notice was about is no longer registered to this address."

const only_lost: List<Text> = [
  "Retracted: Storm",
  lost,
  "The notice, about P1: We're waiting it out.",
]

// Returns Sam and Mia, once Storm and an update have been mailed.
fn storm_mailed() -> (TestClient, TestClient) {
  (sam, mia) = all_on_one_pallet()
  mia.send(Server.follow_ups.post_update(release(mia, delay("P1", 2, none)), "Still waiting", 9))
  wait(1m)
  (sam, mia)
}

test "a sender who loses their only box is told so once, and hears no more" {
  play(() => {
    ((sam, mia), since) = (storm_mailed(), checkpoint())
    give(sam, "B1", "cy")
    expect letters_to("bo", since) == [only_lost]
    expect letters_to("cy", since).map(it => it[1]) == ["This affects your box B1."]

    later = checkpoint()
    mia.send(Server.follow_ups.post_update(1, "No change", none))
    expect ["ann", "bo", "cy"].map(name => letters_to(name, later).size) == [1, 0, 1]
  })
}

test "a sender who loses one box of two gets a correction, which names only the other" {
  play(() => {
    ((sam, _), since) = (storm_mailed(), checkpoint())
    give(sam, "A1", "cy")
    [letter] = letters_to("ann", since) else panic("not one")
    expect letter[..3] == ["Correction: Storm", lost, "This affects your box A2."]
    expect updates_in(letter) == ["Still waiting"] and not mentions(letter, "A1")
  })
}

test "a sender who loses a retracted box is told only if its retraction hadn't been mailed" {
  was_mailed = each(false, true)
  play(() => {
    (sam, _) = storm_mailed()
    if not was_mailed { set_peer("smtp", :down) }
    correct(sam, "B1", [])
    wait(1m)
    since = checkpoint()
    give(sam, "B1", "cy")
    bring_relay_back()
    expect letters_to("bo", since) == if was_mailed { [] } else { [only_lost] }
    expect letters_to("cy", since).is_empty()
  })
}

test "a sender whose box is back before their mail goes gets just the usual one" {
  play(() => {
    ((sam, _), since) = (storm_mailed(), checkpoint())
    set_peer("smtp", :down)
    give(sam, "B1", "cy")
    give(sam, "B1", "bo")
    bring_relay_back()
    [letter] = letters_to("bo", since) else panic("not one")
    expect letter[..2] == ["Delay: Storm", "This affects your box B1."] and not letter.has(lost)
    expect letters_to("cy", since) == [only_lost]
  })
}
