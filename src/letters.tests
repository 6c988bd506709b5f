import server/scenarios { TestClient, checkpoint, set_peer, wait }
import ./follow_ups
import ./helpers {
  correct, give, updates_in, letters_to, on_one_pallet, release, storm, storm_end, utc,
}
import ./main { play }

with scenarios

test "a delay that had ended before its release is mailed as over, with its start and its end" {
  play(() => {
    ((_, mia), since) = (on_one_pallet(), checkpoint())
    _ = release(mia, storm(end: storm_end))
    [letter] = letters_to("bo", since) else panic("not one")
    expect letter[..4] == [
      "Past delay: Storm",
      "This delay is over.",
      "This affected your box B1.",
      "The delay lasted from 1 November 2026 at 13:00 to 3 November 2026 at 04:00, Philippine time (UTC+8).",
    ]
  })
}

test "a mail gives a delay's start, and says that it's over once a manager ends it" {
  play(() => {
    ((_, mia), since) = (on_one_pallet(), checkpoint())
    number = release(mia, storm())
    [first] = letters_to("bo", since) else panic("not one")
    expect first[..3] == [
      "Delay: Storm",
      "This affects your box B1.",
      "The delay began on 1 November 2026 at 13:00, Philippine time (UTC+8).",
    ]

    later = checkpoint()
    mia.send(Server.follow_ups.end_delay(number, "Sailing", storm_end))
    [second] = letters_to("bo", later) else panic("not one")
    expect second[..4] == [
      "Moving again: Storm",
      "This delay is over.",
      "This affected your box B1.",
      "The delay lasted from 1 November 2026 at 13:00 to 3 November 2026 at 04:00, Philippine time (UTC+8).",
    ]
  })
}

test "the date in the Philippines changes at 16:00 UTC, all year round" {
  expect in_philippines(utc("2026-12-31T15:59")) == "31 December 2026 at 23:59"
  expect in_philippines(utc("2026-12-31T16:00")) == "1 January 2027 at 00:00"
  expect in_philippines(utc("2026-06-30T16:00")) == "1 July 2026 at 00:00"
}

// ## A box that goes to another address

const lost = "A box that this notice was about is no longer registered to this address."

const only_lost: List<Text> = [
  "Retracted: Storm",
  lost,
  "The notice, about P1: We're waiting it out.",
  "To follow your boxes, sign in or join with this address: https://app.example/my-boxes",
]

// Returns Sam and Mia, once Storm and an update have been mailed.
fn storm_mailed() -> (TestClient, TestClient) {
  (sam, mia) = on_one_pallet()
  mia.send(Server.follow_ups.post_update(release(mia, storm()), "Still waiting", 9))
  wait(1m)
  (sam, mia)
}

fn bring_relay_back() {
  wait(1m)
  set_peer("smtp", :ok)
  wait(5m)
}

test "a sender who loses their only box is told so once, and hears no more" {
  play(() => {
    ((sam, mia), since) = (storm_mailed(), checkpoint())
    give(sam, "B1", "cy")
    expect letters_to("bo", since) == [only_lost]
    expect letters_to("cy", since).map(it => it[1]) == ["This affects your box B1."]

    later = checkpoint()
    mia.send(Server.follow_ups.post_update(1, "No change", none))
    expect ["ann", "bo", "cy"].map(name => letters_to(name, later).size) == [1, 0, 1]
  })
}

test "a sender who loses one box of two gets a correction, which names only the other" {
  play(() => {
    ((sam, _), since) = (storm_mailed(), checkpoint())
    give(sam, "A1", "cy")
    [letter] = letters_to("ann", since) else panic("not one")
    expect letter[..3] == ["Correction: Storm", lost, "This affects your box A2."]
    expect updates_in(letter) == ["Still waiting"] and not letter.any(it => it.contains("A1"))
  })
}

test "a sender who loses a retracted box is told only if its retraction hadn't been mailed" {
  was_mailed = each(false, true)
  play(() => {
    (sam, _) = storm_mailed()
    if not was_mailed { set_peer("smtp", :down) }
    correct(sam, "B1", [])
    wait(1m)
    since = checkpoint()
    give(sam, "B1", "cy")
    bring_relay_back()
    expect letters_to("bo", since) == if was_mailed { [] } else { [only_lost] }
    expect letters_to("cy", since).is_empty()
  })
}

test "a sender whose box is back before their mail goes gets just the usual one" {
  play(() => {
    ((sam, _), since) = (storm_mailed(), checkpoint())
    set_peer("smtp", :down)
    give(sam, "B1", "cy")
    give(sam, "B1", "bo")
    bring_relay_back()
    [letter] = letters_to("bo", since) else panic("not one")
    expect letter[..2] == ["Delay: Storm", "This affects your box B1."] and not letter.has(lost)
    expect letters_to("cy", since) == [only_lost]
  })
}
