import tasks
import test_tabs { css }
import server/scenarios { TestClient, checkpoint, move_clock, wait }
import ./account { joined }
import ./cargo
import ./cargo_file
import ./corrections { Line }
import ./helpers {
  add_box, correct, deeds, delay, deliver, feb, letters_to, load, move_all, release, standings,
  undo, unload, utc,
}
import ./main { play }
import ./scenes { aboard_in_two_containers, all_on_one_pallet, nothing_loaded }
import ./loading

with scenarios

// When each of a box's stays ended.
fn ends(staff: TestClient, code: Str) -> List<Moment?> {
  staff.send(Server.cargo_file.summary(code)).lines.map(line => line.end)
}

test "a delivered box comes off its pallet, and the notices follow" {
  play(() => {
    (sam, mia) = all_on_one_pallet()
    (earlier, later) = (release(mia, delay("C1", 19, none)), release(mia, delay("C1", 20, none)))
    sam.send(deliver(["a1", "A2", " A1"], feb(20) + 30s))
    expect ends(sam, "A1") == [feb(20)] and ends(sam, "B1") == [none]
    expect deeds(sam, "A1") == [:delivered(feb(20)), :loaded]
    expect standings(sam, earlier) == ["A1 told", "A2 told", "B1 told"]
    expect standings(sam, later) == ["A1 retracted", "A2 retracted", "B1 told"]

    sam.send(deliver(["B1"], none))
    expect ends(sam, "B1") == [utc("2027-03-01T09:00")]
  })
}

test "a batch is refused whole, and the refusal names the box" {
  play(() => {
    (sam, _) = all_on_one_pallet()
    sam.send(deliver(["A1"], feb(20)))
    sam.send(unload("P1", ["A2"], feb(22)))
    for (call, message) in [
      (deliver(["B1", "A1"], feb(21)), "A1 has already been delivered."),
      (deliver(["B1"], feb(30)), "That time hasn't come yet."),
      (deliver(["B1"], feb(1) + 59s), "Choose a time after B1 was loaded."),
      (deliver(["B1", "A2"], feb(22) - 1m), "A2 was on P1 until after that time."),
      (deliver(["B1", "P1"], feb(21)), "P1 is a pallet, and only a box can be delivered."),
      (deliver(["B1", "X9"], feb(21)), "Nothing called X9 is registered."),
      (deliver([], feb(21)), "Choose at least one."),
      (load("P2", ["A1"], feb(21)), "A1 has been delivered, so it can't be loaded."),
    ] {
      expect sam.send(call) fails e and e.message == message
    }

    expect joined("ann").send(deliver(["A2"], none)) fails e and e.kind is :forbidden
    expect ends(sam, "B1") == [none] and deeds(sam, "B1") == [:loaded]
    expect ends(sam, "A1") == [feb(20)]

    sam.send(deliver(["A2"], feb(each(22, 25))))
    expect ends(sam, "A2") == [feb(22)]
  })
}

test "a delivered box's records can be corrected, if every stay ends by its delivery" {
  play(() => {
    (sam, _) = all_on_one_pallet()
    sam.send(deliver(["A1"], feb(20)))
    for end in [some(21), none] {
      expect correct(sam, "A1", [("P1", 1, end)]) fails e
        and e.message == "A1 has to be unloaded by the time that it was delivered."
      line = Line { id: 1, carrier: "P1", start: feb(1), end: end.map(feb) }
      expect sam.send(Server.corrections.effects("A1", [line])) is none
    }

    correct(sam, "A1", [("P1", 1, 7), ("P2", 7, 20)])
    expect ends(sam, "A1") == [feb(7), feb(20)]
    expect sam.send(deliver(["A1"], none)) fails e and e.message == "A1 has already been delivered."
  })
}

test "a box that was never loaded can be delivered, and is then neither suggested nor removed" {
  play(() => {
    (sam, _) = nothing_loaded()
    sam.send(deliver(["A2"], none))
    expect sam.send(Server.loading.waiting(:box)) == ["A1", "B1"]
    expect sam.send(Server.cargo.remove("A2")) fails e and e.kind is :invalid
  })
}

test "of two batches that share a box and come at once, just one is saved" {
  play(() => {
    (sam, mia) = all_on_one_pallet()
    replies = tasks.map_index(2, turn => {
      if turn == 0 { return sam.post_call(deliver(["A1", "B1"], feb(20))) }
      mia.post_call(deliver(["A2", "B1"], feb(21)))
    })

    expect replies.count(reply => reply.status() == 200) == 1
    (saved, refused) = if replies[0].status() == 200 { ("A1", "A2") } else { ("A2", "A1") }
    expect deeds(sam, saved) == deeds(sam, "B1") and deeds(sam, refused) == [:loaded]
  })
}

// ## Undoing

test "undoing a delivery puts the box back as if it had never left, and the log has both" {
  play(() => {
    (sam, mia) = all_on_one_pallet()
    number = release(mia, delay("P1", 25, none))
    legs = sam.send(Server.cargo_file.summary("B1")).legs
    sam.send(deliver(["B1"], feb(20)))
    sam.send(undo("B1", feb(20)))
    expect sam.send(Server.cargo_file.summary("B1")).legs == legs
    expect standings(sam, number) == ["A1 told", "A2 told", "B1 told"]
    expect deeds(sam, "B1") == [:delivery_undone("A wrong scan"), :delivered(feb(20)), :loaded]
  })
}

test "a box stays off if it was unloaded before its delivery, or a correction has it off by then" {
  play(() => {
    (sam, _) = all_on_one_pallet()
    sam.send(unload("P1", ["A1"], feb(20)))
    sam.send(deliver(["A1", "A2", "B1"], feb(20)))
    if each(true, false) { correct(sam, "A1", [("P1", 2, 20)]) }
    correct(sam, "A2", [])
    correct(sam, "B1", [("P1", 1, 19)])
    for code in ["A1", "A2", "B1"] { sam.send(undo(code, feb(20))) }
    expect ends(sam, "A1") == [feb(20)] and ends(sam, "B1") == [feb(19)]
    expect ends(sam, "A2").is_empty()
    sam.send(load("P2", ["A1", "A2", "B1"], feb(21)))
  })
}

test "undoing a delivery goes by the corrected records, and the notices and the mail follow" {
  (stay, is_back, day) =
    each((("P1", 2, 21), true, 15), (("P2", 1, 21), true, 15), (("P1", 1, 20), false, 10))
  play(() => {
    (sam, mia) = aboard_in_two_containers()
    sam.send(deliver(["A1"], feb(21)))
    number = release(mia, delay("S1", 22, none))
    expect standings(sam, number) == ["A2 told", "B1 told"]
    correct(sam, "A1", [(stay.0, stay.1, some(stay.2))])
    wait(1m)

    since = checkpoint()
    sam.send(undo("A1", feb(21)))
    [line] = sam.send(Server.cargo_file.summary("A1")).lines else panic("not one")
    expect (line.carrier, line.start) == (stay.0, feb(stay.1))
    expect line.end == if is_back { none } else { some(feb(stay.2)) }
    expect standings(sam, number).has("A1 told") == is_back
    expect letters_to("ann", since).any(letter => {
      letter.has("Your box A1 hasn't been delivered. It is expected on {day} March 2027.")
    })
  })
}

test "undoing a delivery puts the box on the pallet that a move has since given it" {
  play(() => {
    (sam, _) = all_on_one_pallet()
    sam.send(unload("P1", ["A1"], feb(20)))
    sam.send(deliver(["A1", "A2", "B1"], feb(20)))
    correct(sam, "A2", [("P1", 2, 20)])
    expect sam.send(move_all("P1", "P2", feb(10))) == 3
    for code in ["A1", "A2", "B1"] { sam.send(undo(code, feb(20))) }

    // A1 had been unloaded.
    expect sam.send(Server.loading.held_by("P2")) == ["A2", "B1"]
    expect ends(sam, "A2") == [feb(10), none] and ends(sam, "B1") == [feb(10), none]
    expect ends(sam, "A1") == [feb(10), feb(20)]
  })
}

test "a box that was loaded back at the minute it came off can be delivered earlier, and put back" {
  day = each(18, 20)
  play(() => {
    (sam, _) = all_on_one_pallet()
    sam.send(unload("P1", ["A1"], feb(20)))
    sam.send(load("P1", ["A1"], feb(20)))
    sam.send(deliver(["A1"], feb(day)))
    expect ends(sam, "A1") == [feb(day)]
    sam.send(undo("A1", feb(day)))
    expect sam.send(Server.cargo_file.summary("A1")).legs
      == sam.send(Server.cargo_file.summary("A2")).legs
  })
}

test "a delivery that only joins two stays didn't take the box off its pallet" {
  play(() => {
    (sam, _) = all_on_one_pallet()
    correct(sam, "A1", [("P1", 1, 10), ("P1", 10, 20)])
    sam.send(deliver(["A1"], feb(20)))
    sam.send(undo("A1", feb(20)))
    expect ends(sam, "A1") == [feb(20)]
  })
}

test "only staff undo a delivery, and only the one that they were shown" {
  play(() => {
    (sam, _) = all_on_one_pallet()
    sam.send(deliver(["A1"], feb(20)))
    expect sam.send(undo("B1", feb(20))) fails e and e.message == "B1 hasn't been delivered."
    expect joined("ann").send(undo("A1", feb(20))) fails e and e.kind is :forbidden

    sam.send(undo("A1", feb(20)))
    sam.send(deliver(["A1"], feb(21)))
    expect sam.send(undo("A1", feb(20))) fails e
      and e.message == "A1 has since been delivered at another time."
    expect ends(sam, "A1") == [feb(21)]
  })
}

test "an undoing doesn't load a box in the future, if the clock has been set back" {
  play(() => {
    (sam, _) = nothing_loaded()
    sam.send(load("P1", ["B1"], utc("2027-03-01T08:55")))
    sam.send(deliver(["B1"], utc("2027-03-01T08:58")))
    move_clock(-10m)
    expect sam.send(undo("B1", utc("2027-03-01T08:58"))) fails e and e.kind is :invalid
  })
}

// ## On the page

test "staff scan or paste a batch, and a delivered box has no delay badge" with test_tabs {
  play(() => {
    (sam, mia) = all_on_one_pallet()
    _ = release(mia, delay("C1", 10, none))
    tab = sam.open_tab("/cargo")
    tab.click("Record a delivery")
    for typed in each("a1\nB1", "a1, B1").lines() {
      tab.type("Which boxes", typed)
      tab.press("enter")
    }

    tab.type("When", "2027-02-20T18:00")
    tab.click("Record it")
    expect tab.texts(css("tbody .place")) == ["Delivered", "on P1 in C1", "Delivered"]

    delivered: List<Text> = ["Delivered on Feb 20, 2027, 6:00 PM"]
    tab.visit("/cargo/A1")
    expect tab.texts(css(".arrival")) == delivered and not tab.is_visible("Put on a pallet")
    expect tab.count(css(".tile")) == 1 and tab.count(css(".notice-heading .badge")) == 0

    home = joined("ann").open_tab("/", browser: "home")
    expect home.texts(css(".badge"))
      == ["Delivered", "Delayed about 5 days", "Delayed about 5 days"]
    expect home.texts(css(".arrival")) == delivered
    home.click("Box A1")
    expect home.texts(css(".arrival")) == delivered
    expect home.count(css(".notice")) == 1 and home.count(css(".badge")) == 0
  })
}

test "staff deliver a box from its own screen, and undo that there" with test_tabs {
  play(() => {
    tab = all_on_one_pallet().0.open_tab("/cargo/B1")
    tab.click("Record a delivery")
    tab.click("Record it")
    tab.click("Undo the delivery")
    expect tab.is_focused("Reason")
    tab.type("Reason", "It was B7")
    tab.click("Undo it")
    expect tab.is_visible("The delivery of B1 is undone.")
    expect tab.texts(css("main > header p")) == ["Box, on P1 in C1"]
    expect tab.texts(css(".log strong"))
      == ["Delivery undone: It was B7", "Delivered on Mar 1, 2027, 9:00 AM", "Loaded"]
  })
}

test "an empty journey says whether the box is still to be loaded" with test_tabs {
  play(() => {
    (sam, _) = aboard_in_two_containers()
    for code in ["D1", "D2"] { add_box(sam, code, "cy") }
    sam.send(deliver(["D1"], feb(20)))
    home = joined("cy").open_tab("/my-boxes/D1")
    expect home.texts(css("p.empty")) == ["No loading was recorded."]
    home.visit("/my-boxes/D2")
    expect home.texts(css("p.empty")) == ["It hasn't been loaded yet."]
  })
}
