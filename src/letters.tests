import server/scenarios { checkpoint }
import ./follow_ups
import ./helpers { letters_to, on_one_pallet, release, storm, storm_end, utc }
import ./main { play }

with scenarios

test "a delay that had ended before its release is mailed as over, with its start and its end" {
  play(() => {
    ((_, mia), since) = (on_one_pallet(), checkpoint())
    _ = release(mia, storm(end: storm_end))
    [letter] = letters_to("bo", since) else panic("not one")
    expect letter[..4] == [
      "Past delay: Storm",
      "This delay is over.",
      "This affected your box B1.",
      "The delay lasted from 1 November at 13:00 to 3 November at 04:00, Philippine time (UTC+8).",
    ]
  })
}

test "a mail gives a delay's start, and says that it's over once a manager ends it" {
  play(() => {
    ((_, mia), since) = (on_one_pallet(), checkpoint())
    number = release(mia, storm())
    [first] = letters_to("bo", since) else panic("not one")
    expect first[..3] == [
      "Delay: Storm",
      "This affects your box B1.",
      "The delay began on 1 November at 13:00, Philippine time (UTC+8).",
    ]

    later = checkpoint()
    mia.send(Server.follow_ups.end_delay(number, "Sailing", storm_end))
    [second] = letters_to("bo", later) else panic("not one")
    expect second[..4] == [
      "Moving again: Storm",
      "This delay is over.",
      "This affected your box B1.",
      "The delay lasted from 1 November at 13:00 to 3 November at 04:00, Philippine time (UTC+8).",
    ]
  })
}

test "the date in the Philippines changes at 16:00 UTC, all year round" {
  expect in_philippines(utc("2026-12-31T15:59")) == "31 December at 23:59"
  expect in_philippines(utc("2026-12-31T16:00")) == "1 January at 00:00"
  expect in_philippines(utc("2026-06-30T16:00")) == "1 July at 00:00"
}
