import tasks
import test_tabs { becomes_true, css, role, BrowserTab }
import server/scenarios { TestClient, checkpoint, move_clock, wait }
import ./account { joined }
import ./cargo
import ./cargo_file
import ./drafts
import ./helpers {
  add_box, correct, deeds, delay, deliver, expected, feb, letters_to, load, move_all, release,
  standings, unload, utc,
}
import ./main { play }
import ./scenes { aboard_in_two_containers }

with scenarios

const handover = utc("2027-02-15T10:00")
const travelers: List<Text> = ["A1", "A2", "B1", "P1", "P2", "C1", "C2"]

// What was directly inside at that time, or else now.
fn held(staff: TestClient, carrier: Str, at: Moment? = none) -> List<Text> {
  staff.send(Server.cargo_file.contents(carrier, at)).tree.map(item => item.id)
}

fn stays(staff: TestClient, code: Str) -> List<(Text, Moment, Moment?)> {
  staff.send(Server.cargo_file.summary(code)).lines
    .map(line => (line.carrier, line.start, line.end))
}

test "a ship's containers go to another at one minute, each with one entry, and nobody is mailed" {
  play(() => {
    ((sam, _), since) = (aboard_in_two_containers(), checkpoint())
    expect sam.send(move_all("s1", " s2", handover + 59s)) == 2
    for (at, counts) in [(some(handover - 1m), [3, 0]), (some(handover), [0, 3]), (none, [0, 3])] {
      expect ["S1", "S2"].map(ship => sam.send(Server.cargo_file.contents(ship, at)).box_count)
        == counts
    }

    for code in travelers {
      expect deeds(sam, code) == if code.starts_with("C") { [:moved, :loaded] } else { [:loaded] }
    }

    wait(1m)
    expect since.outgoing_calls("MAIL").is_empty()
    expect sam.send(Server.cargo.remove("S2")) fails e and e.kind is :invalid
  })
}

test "a move retracts the first ship's notice and sends the second's, each with the new day" {
  play(() => {
    (sam, mia) = aboard_in_two_containers()
    _ = release(mia, delay("S1", 20, none))
    _ = release(mia, delay("S2", 18, none, headline: "Engine", days_late: 3))
    wait(1m)
    expect sam.send(Server.cargo_file.summary("B1")).arrival == expected("2027-03-15")

    since = checkpoint()
    _ = sam.send(move_all("S1", "S2", handover))
    for (sender, box) in [("ann", "A1"), ("bo", "B1")] {
      [notice, retraction] = letters_to(sender, since).sorted() else panic("not two")
      expect notice[0] == "Delay: Engine" and retraction[0] == "Retracted: Storm"
      expect notice[1] == "This affects your box {box}. It is expected on 13 March 2027."
      expect retraction[1].starts_with("This doesn't apply to your box {box}.")
      expect retraction[1].ends_with("It is expected on 13 March 2027.")
    }
  })
}

test "a notice keeps its boxes if it began a minute before the move, and not if it began with it" {
  (start, standing, mail_count) = each((handover - 1m, "told", 0), (handover, "retracted", 2))
  play(() => {
    (sam, mia) = aboard_in_two_containers()
    var storm = delay("S1", 15, none)
    storm.start = start
    number = release(mia, storm)
    wait(1m)
    since = checkpoint()
    _ = sam.send(move_all("S1", "S2", handover))
    wait(1m)
    expect standings(sam, number) == ["A1 {standing}", "A2 {standing}", "B1 {standing}"]
    expect since.outgoing_calls("MAIL").size == mail_count
  })
}

test "an item that was loaded at that very minute stops a move, and a later one stays behind" {
  loaded = utc("2027-02-20T10:00")
  play(() => {
    (sam, _) = aboard_in_two_containers()
    for code in ["D1", "D2"] { add_box(sam, code, "cy") }
    sam.send(load("P1", ["D1", "D2"], loaded))
    expect sam.send(move_all("P1", "P2", loaded)) fails e
      and e.message.starts_with("D1, D2 went into P1 at that very minute.")
    expect held(sam, "P1") == ["A1", "A2", "D1", "D2"] and deeds(sam, "A1") == [:loaded]

    expect sam.send(move_all("P1", "P2", feb(15))) == 2
    expect held(sam, "P1") == ["D1", "D2"] and held(sam, "P2") == ["A1", "A2", "B1"]
  })
}

test "each mistake is explained, and changes nothing" {
  play(() => {
    (sam, _) = aboard_in_two_containers()
    for (call, message) in [
      (move_all("S1", "s1", none), "Choose another ship for the load of S1."),
      (move_all("S1", "C2", none), "Choose another ship for the load of S1."),
      (move_all("S1", "X9", none), "Nothing called X9 is registered."),
      (move_all("X9", "S2", none), "Nothing called X9 is registered."),
      (move_all("A1", "B1", none), "A1 is a box, so it has no load to move."),
      (move_all("S2", "S1", none), "Nothing was inside S2 at that time."),
      (move_all("S1", "S2", feb(30)), "That time hasn't come yet."),
      (move_all("S1", "S2", feb(7)), "Nothing was inside S1 at that time."),
    ] {
      expect sam.send(call) fails e and e.kind is :invalid and e.message == message
    }

    expect joined("ann").send(move_all("S1", "S2", none)) fails e and e.kind is :forbidden
    expect travelers.all(code => deeds(sam, code) == [:loaded])
    expect held(sam, "S1") == ["C1", "C2"]
  })
}

// ## Moves that staff hear of late

test "an item that has left since is in the second carrier until it left, and keeps its later stays" {
  play(() => {
    (sam, _) = aboard_in_two_containers()
    sam.send(unload("S1", ["C2"], handover))
    sam.send(unload("S1", ["C1"], feb(20)))
    sam.send(load("S1", ["C1"], feb(22)))
    expect sam.send(move_all("S1", "S2", handover)) == 1
    expect stays(sam, "C1")
      == [("S1", feb(8), handover), ("S2", handover, feb(20)), ("S1", feb(22), none)]
    expect stays(sam, "C2") == [("S1", feb(8), handover)]
  })
}

test "the same move can be made again, and then takes just what was entered late" {
  play(() => {
    (sam, _) = aboard_in_two_containers()
    _ = sam.send(move_all("P1", "P2", handover))
    add_box(sam, "D1", "cy")
    sam.send(load("P1", ["D1"], feb(2)))
    expect held(sam, "P1") == ["D1"]
    expect sam.send(move_all("P1", "P2", handover)) == 1
    expect held(sam, "P2") == ["A1", "A2", "B1", "D1"] and deeds(sam, "A1") == [:moved, :loaded]
  })
}

test "a box that has been delivered since is moved, and stays delivered" {
  play(() => {
    (sam, _) = aboard_in_two_containers()
    sam.send(deliver(["A1"], feb(20)))
    wait(1m)
    since = checkpoint()
    expect sam.send(move_all("P1", "P2", handover)) == 2
    expect stays(sam, "A1") == [("P1", feb(1), handover), ("P2", handover, feb(20))]
    expect sam.send(Server.cargo_file.summary("A1")).arrival == :delivered(feb(20))
    expect letters_to("ann", since).is_empty()
  })
}

test "a move doesn't unload anything in the future, if the clock has been set back" {
  play(() => {
    (sam, _) = aboard_in_two_containers()
    sam.send(unload("S1", ["C2"], utc("2027-03-01T08:58")))
    move_clock(-10m)
    expect sam.send(move_all("S1", "S2", handover)) fails e
      and e.message == "The time at which C2 was unloaded hasn't come yet."
    expect deeds(sam, "C1") == [:loaded] and held(sam, "S2", handover).is_empty()
  })
}

// ## Items that left and went back at one minute

const feb_20 = utc("2027-02-20T10:00")

// Returns Sam and Mia, once S1's load has been moved to S2 on the 25th, and again on the real day.
fn moved_twice() -> (TestClient, TestClient) {
  (sam, mia) = aboard_in_two_containers()
  _ = sam.send(Server.cargo.add_carrier(:ship, "S3"))
  for at in [feb(25), handover] { expect sam.send(move_all("S1", "S2", at)) == 2 }
  (sam, mia)
}

test "a move lasts, though the one before it was entered twice" with test_tabs {
  play(() => {
    (sam, mia) = moved_twice()
    expect sam.send(move_all("S2", "S3", feb_20)) == 2
    expect ["S2", "S3"].map(ship => sam.send(Server.cargo_file.contents(ship, none)).box_count)
      == [0, 3]

    home = joined("ann").open_tab("/my-boxes/A1")
    expect home.texts(css(".legs span"))
      == ["Aboard S3", "Aboard S2", "Aboard S1", "In C1", "On P1"]
    expect home.texts(css(".legs small"))[..3] == [
      "since Feb 20, 2027, 10:00 AM",
      "Feb 15, 2027, 10:00 AM to Feb 20, 2027, 10:00 AM",
      "Feb 8, 2027, 12:00 PM to Feb 15, 2027, 10:00 AM",
    ]
    expect standings(sam, release(mia, delay("S3", 26, none))) == ["A1 told", "A2 told", "B1 told"]
    expect standings(sam, mia.send(Server.drafts.add(delay("S2", 26, none)))).is_empty()
  })
}

test "the time of a move that was entered again is no loading, but the real time is" {
  play(() => {
    (sam, _) = moved_twice()
    expect sam.send(move_all("S2", "S3", handover)) fails e
      and e.message.starts_with("C1, C2 went into S2 at that very minute.")
    if each(true, false) {
      expect sam.send(move_all("S2", "S3", feb(25))) == 2
      expect held(sam, "S3") == ["C1", "C2"]
    } else {
      sam.send(unload("S2", ["C1"], feb_20))
      expect stays(sam, "C1") == [("S1", feb(8), handover), ("S2", handover, feb_20)]
    }
  })
}

test "a move lasts past an unloading and a loading at one minute, but not if they're a minute apart" {
  away = each(0m, 1m)
  play(() => {
    (sam, _) = aboard_in_two_containers()
    sam.send(unload("S1", ["C1"], feb_20))
    sam.send(load("S1", ["C1"], feb_20 + away))
    expect sam.send(move_all("S1", "S2", handover)) == 2
    expect stays(sam, "C2")[1..] == [("S2", handover, none)]
    if away == 0m {
      expect stays(sam, "C1") == stays(sam, "C2")
    } else {
      expect stays(sam, "C1")[1..] == [("S2", handover, feb_20), ("S1", feb_20 + 1m, none)]
    }
  })
}

test "a journey has one leg for such stays, and the log shows a move that's made at their minute"
    with test_tabs {
  play(() => {
    (sam, _) = aboard_in_two_containers()
    correct(sam, "C1", [("S1", 8, 20), ("S1", 20, none)])
    tab = sam.open_tab("/cargo/C1")
    expect tab.texts(css(".legs small")) == ["since Feb 8, 2027, 12:00 PM"]

    expect sam.send(move_all("S1", "S2", feb(20))) == 2
    tab.reload()
    expect tab.texts(css(".log li:first-child del")) == ["S1, since Feb 20, 2027, 12:00 PM"]
    expect tab.texts(css(".log li:first-child .added")) == ["S2, since Feb 20, 2027, 12:00 PM"]
  })
}

// ## People acting at once

test "through any fault, one of two moves is saved whole or neither is, and the mail agrees" {
  play(() => {
    (sam, mia) = aboard_in_two_containers()
    _ = sam.send(Server.cargo.add_carrier(:ship, "S3"))
    number = release(mia, delay("S1", 20, none))
    wait(1m)
    since = checkpoint()
    var saved = List<Text>()
    simulate(() => {
      replies = tasks.map_index(2, turn => {
        if turn == 0 { return sam.post_call(move_all("S1", "S2", handover)) }
        mia.post_call(move_all("S1", "S3", handover))
      })

      for turn, reply in replies {
        if reply.end is :status(200) { saved.push("S{turn + 2}") }
      }

      wait(1s)
    })

    wait(1h, jumps: 10)
    [ship] = ["S1", "S2", "S3"].filter(code => not held(sam, code).is_empty())
      else panic("the load is split")
    expect held(sam, ship) == ["C1", "C2"] and saved.all(target => target == ship)
    is_moved = ship != "S1"
    for code in ["C1", "C2"] {
      expect deeds(sam, code) == if is_moved { [:moved, :loaded] } else { [:loaded] }
    }

    expect standings(sam, number).all(line => line.ends_with("retracted") == is_moved)
    for sender in ["ann", "bo"] {
      expect letters_to(sender, since).any(letter => letter[0] == "Retracted: Storm") == is_moved
    }
  })
}

// ## On the page

// Opens the form, and chooses where the load goes.
fn begin_move(tab: BrowserTab, kind: Str, target: Str) {
  tab.click("Move everything")
  tab.type("To which {kind}", target)
  wait(1s)
  tab.click(role(:option, target))
}

test "staff move a ship's load on its page, and the log and a sender's journey show both ships"
    with test_tabs {
  play(() => {
    tab = aboard_in_two_containers().0.open_tab("/cargo/S1")
    begin_move(tab, "ship", "S2")
    tab.type("When", "2027-02-15T10:00")
    tab.click("Move it")
    expect tab.is_visible("2 containers were moved to S2.")
    expect tab.texts(css(".tally")) == ["0 containers, with 0 boxes in all"]
    tab.type("Look back to", "2027-02-15T09:59")
    wait(1s)
    expect tab.texts(css(".tally")) == ["2 containers, with 3 boxes in all"]

    (until, since) =
      ("Feb 8, 2027, 12:00 PM to Feb 15, 2027, 10:00 AM", "since Feb 15, 2027, 10:00 AM")
    tab.visit("/cargo/C1")
    expect tab.texts(css(".log strong")) == ["Moved", "Loaded"]
    expect tab.texts(css(".log li:first-child p")) == ["S1, {until}", "S2, {since}"]

    home = joined("ann").open_tab("/my-boxes/A1", browser: "home")
    expect home.texts(css(".legs span")) == ["Aboard S2", "Aboard S1", "In C1", "On P1"]
    expect home.texts(css(".legs small"))[..2] == [since, until]
  })
}

test "a pallet is restacked now, once, even if the reply is lost" with test_tabs {
  play(() => {
    (sam, _) = aboard_in_two_containers()
    tab = sam.open_tab("/cargo/P1")
    begin_move(tab, "pallet", "P2")
    tab.set_network(:lost_reply(1), only: "/_calls/moves/move_all")
    tab.click("Move it")
    expect becomes_true(40s, () => tab.is_visible("2 boxes were moved to P2."))
    expect tab.texts(css(".tally")) == ["0 boxes"]
    expect tab.texts(css("main > header p")) == ["Pallet, in C1 aboard S1"]
    expect held(sam, "P2") == ["A1", "A2", "B1"]
    expect stays(sam, "A1")[1..] == [("P2", utc("2027-03-01T09:01"), none)]

    home = joined("ann").open_tab("/", browser: "home")
    expect home.texts(css(".stages span")) == ["P2", "C2", "S1", "P2", "C2", "S1"]
    expect home.texts(css(".arrival")) == ["Expected on Mar 10, 2027"; 2]
  })
}

test "the form offers only other carriers of its kind, and says what stands in the way"
    with test_tabs {
  play(() => {
    tab = aboard_in_two_containers().0.open_tab("/cargo/A1")
    expect not tab.is_visible("Move everything")
    tab.visit("/cargo/C1")
    tab.click("Move everything")
    tab.press("down")
    wait(1s)
    expect tab.texts(css("[role=option]")) == ["C2"]
    tab.click(role(:option, "C2"))
    tab.type("When", "2027-02-05T12:00")
    tab.click("Move it")
    expect tab.texts(css(".field-error"))
      == ["P1 went into C1 at that very minute. Choose another time, or correct the records."]
    tab.type("When", "2027-02-05T12:01")
    tab.click("Move it")
    expect tab.is_visible("1 pallet was moved to C2.")
  })
}
