import random
import tasks
import test_tabs { css, open_blank_tab, role, BrowserTab }
import server/scenarios { TestClient, kill, start, wait }
import ./account { joined }
import ./cargo_file
import ./helpers { add_box, feb, load, unload }
import ./main { play }
import ./people { invited }
import ./scenes { aboard_in_two_containers, aboard_without_a2, nothing_loaded }

with scenarios

test "a box that's on one pallet can't go on another until it has come off" {
  play(() => {
    (sam, _) = nothing_loaded()
    sam.send(load("P1", ["a1", "A1"], feb(1)))
    expect sam.send(load("P2", ["A1"], feb(3))) fails e
      and e.message == "A1 is still on P1. Unload it from there first."
    sam.send(unload("P1", ["A1"], feb(3)))
    expect sam.send(load("P2", ["A1"], feb(3) - 1m)) fails e
      and e.message.starts_with("A1 was on P1 until after that time.")
    sam.send(load("P2", ["A1"], feb(3)))
  })
}

test "each mistake is explained, and spoils its whole batch" {
  play(() => {
    (sam, _) = nothing_loaded()
    sam.send(load("P1", ["B1"], feb(5)))
    mistakes = [
      (load("P2", ["A1", "X9"], feb(6)), "Nothing called X9 is registered."),
      (load("P2", ["A1", "P1"], feb(6)), "P1 is a pallet, so it can't go on a pallet."),
      (load("S1", ["A1"], feb(6)), "A1 is a box, so it can't go aboard a ship."),
      (load("P2", ["A1"], feb(30)), "That time hasn't come yet."),
      (load("P2", [], feb(6)), "Choose at least one."),
      (unload("P2", ["B1"], feb(6)), "B1 isn't on P2,"),
      (unload("P1", ["B1", "A1"], feb(6)), "A1 isn't on P1,"),
      (unload("P1", ["B1"], feb(5)), "Choose a time after B1 was loaded."),
      (unload("P1", ["B1"], feb(30)), "That time hasn't come yet."),
    ]

    for (call, reason) in mistakes {
      expect sam.send(call) fails e and e.message.starts_with(reason)
    }

    sam.send(load("P1", ["A1"], feb(6)))
    sam.send(unload("P1", ["B1"], feb(6)))
    expect sam.send(unload("P1", ["B1"], feb(7))) fails e
      and e.message.starts_with("B1 isn't on P1,")
    expect joined("ann").send(unload("P1", ["A1"], feb(7))) fails e and e.kind is :forbidden
  })
}

test "of two people who load one box onto different pallets at once, just one succeeds" {
  play(() => {
    (sam, mia) = nothing_loaded()
    staff = [sam, mia]
    simulate(only: [], () => {
      replies = tasks.map_index(2, i => staff[i].post_call(load("P{i + 1}", ["A1"], feb(1))))
      expect replies.count(reply => reply.status() == 200) == 1
    })
  })
}

test "a load that's sent again after a restart gets its first answer, and is still there" {
  play(() => {
    (sam, _) = nothing_loaded()
    same_call = sam.with_header("idempotency-key", "k1")
    same_call.send(load("P1", ["A1"], feb(1)))
    kill()
    start([])
    same_call.send(load("P1", ["A1"], feb(1)))
    expect sam.send(load("P2", ["A1"], feb(2))) fails e
      and e.message.starts_with("A1 is still on P1.")
  })
}

test "a time is kept to the minute, so the one that's shown can be typed back in" {
  play(() => {
    (sam, _) = nothing_loaded()
    sam.send(load("P1", ["A1"], feb(1)))
    sam.send(unload("P1", ["A1"], feb(3) + 40s))
    sam.send(load("P2", ["A1"], feb(3)))
  })
}

// ## Through the page

test "staff scan boxes onto a pallet at a time in their own zone, and unload them all"
    with test_tabs {
  play(() => {
    (sam, _) = nothing_loaded()
    sam.open_tab("/", browser: "dock").close()
    tab = open_blank_tab(browser: "dock")
    tab.set_time_zone("America/Los_Angeles")
    tab.visit("/cargo/P1")
    tab.click("Load boxes")
    for code in ["a1", "B1"] {
      tab.type("Which boxes", code)
      tab.press("enter")
    }

    tab.type("When", "2027-02-03T04:00")
    tab.click("Load")
    expect tab.texts(css(".tally")) == ["2 boxes"]
    expect sam.send(Server.cargo_file.summary("B1")).legs[0].period == Period { start: feb(3) }

    tab.click("Unload boxes")
    tab.focus("When")
    tab.click("Choose all 2")
    tab.click("Unload")
    expect tab.texts(css(".tally")) == ["0 boxes"]
  })
}

test "a box goes to another pallet once, even if a reply is lost" with test_tabs {
  play(() => {
    tab = aboard_without_a2().0.open_tab("/cargo/A1")
    tab.click("Unload from P1")
    tab.set_network(:lost_reply(1), only: "/_calls/loading/unload")
    tab.click("Unload")
    wait(40s)
    tab.click("Put on a pallet")
    tab.type("Pallet", "p2")
    wait(1s)
    tab.click(role(:option, "P2"))
    tab.click("Load")
    expect tab.texts(css("main > header p")) == ["Box, on P2"]
    expect tab.texts(css(".log strong")) == ["Loaded", "Unloaded", "Loaded"]
  })
}

test "a new pallet is offered each container, and nothing else" with test_tabs {
  play(() => {
    tab = aboard_in_two_containers().0.open_tab("/cargo?kind=pallet")
    tab.click("New pallet")
    tab.type("Code", "p3")
    tab.click("Register")
    expect tab.is_visible("P3 is registered.")
    tab.visit("/cargo/P3")
    tab.click("Put in a container")
    tab.press("down")
    wait(1s)
    expect tab.texts(css("[role=option]")) == ["C1", "C2"]
  })
}

test "someone whose screen is behind is told where the box has gone" with test_tabs {
  play(() => {
    (sam, _) = nothing_loaded()
    expect sam.send(Server.loading.waiting(:box)) == ["A1", "A2", "B1"]
    tab = invited("tess", :staff).0.open_tab("/cargo/P1")
    tab.click("Load boxes")
    tab.click("Choose A1")
    sam.send(load("P2", ["A1"], feb(1)))
    tab.focus("When")
    tab.click("Load")
    expect tab.is_visible("A1 is still on P2. Unload it from there first.")
    expect sam.send(Server.loading.waiting(:box)) == ["A2", "B1"]
  })
}

test "a scanned code is taken as it is, even if a longer one is being suggested" with test_tabs {
  play(() => {
    (sam, _) = aboard_without_a2()
    add_box(sam, "A10", "bo")
    tab = sam.open_tab("/cargo/P2")
    tab.click("Load boxes")
    tab.type("Which boxes", "A1")
    wait(1s)
    expect tab.is_visible("Choose A10")
    tab.press("enter")
    tab.focus("When")
    tab.click("Load")
    expect tab.is_visible("A1 is still on P1. Unload it from there first.")
  })
}

// ## Scanning

// A scanner types wherever the focus is.
fn scan(tab: BrowserTab, code: Str) {
  for key in code.chars { tab.press("{key}") }
  tab.press("enter")
}

// Returns Sam. A1 and A2 are on P1, and B1 is on P2. D1, D2 and E1 have never been loaded.
fn at_the_dock() -> TestClient {
  (sam, _) = aboard_in_two_containers()
  for (code, sender) in [("D1", "cy"), ("D2", "cy"), ("E1", "dee")] { add_box(sam, code, sender) }
  sam
}

test "a scan after a click on a suggestion loads the box that was scanned" with test_tabs {
  is_taken_back = each(true, false)
  play(() => {
    sam = at_the_dock()
    tab = sam.open_tab("/cargo/P2")
    tab.click("Load boxes")
    if is_taken_back { tab.click("Choose D2") } else { scan(tab, "D1") }
    tab.click("Choose D2")
    scan(tab, "E1")
    tab.click("Load")
    expect sam.send(Server.loading.held_by("P2")).join(" ")
      == if is_taken_back { "B1 E1" } else { "B1 D1 D2 E1" }
  })
}

test "a scan after a click unloads both boxes" with test_tabs {
  play(() => {
    sam = at_the_dock()
    tab = sam.open_tab("/cargo/P1")
    tab.click("Unload boxes")
    tab.click(each("Choose A1", "Choose all 2"))
    scan(tab, "A2")
    tab.click("Unload")
    expect sam.send(Server.loading.held_by("P1")).is_empty()
  })
}

test "a scan after a click on a chosen code isn't added to the end of that code" with test_tabs {
  play(() => {
    sam = at_the_dock()
    tab = sam.open_tab("/cargo/P2")
    tab.click("Load boxes")
    scan(tab, "D1")
    tab.click(role(:button, "D1"))
    scan(tab, "E1")
    tab.click("Load")
    expect sam.send(Server.loading.held_by("P2")) == ["B1", "D1", "E1"]
  })
}

test "Backspace puts the last code back in the field, to be corrected" with test_tabs {
  play(() => {
    sam = at_the_dock()
    tab = sam.open_tab("/cargo/P2")
    tab.click("Unload boxes")
    expect tab.texts(css("dialog button.small")) == ["B1"]  // One box needs no "Choose all".
    tab.click("Cancel")

    tab.click("Load boxes")
    scan(tab, "D1")
    tab.press("backspace")
    expect tab.value("Which boxes") == "D1"
    tab.press("backspace")
    scan(tab, "2")
    tab.click("Load")
    expect tab.is_visible("Loaded into P2.")
    expect sam.send(Server.loading.held_by("P2")) == ["B1", "D2"]
  })
}

// Each form's screen, the button that opens it, and what else can be clicked in it from the start.
const batch_forms: List<(Text, Text, List<Text>)> = [
  ("/cargo/P2", "Load boxes", ["Choose D1", "Choose D2", "Choose E1"]),
  ("/cargo/P1", "Unload boxes", ["Choose A1", "Choose A2", "Choose all 2"]),
  ("/cargo/S1", "Unload containers", ["Choose C1", "Choose C2", "Choose all 2"]),
  ("/cargo/A1", "Record a delivery", []),
]

fn chosen(tab: BrowserTab) -> List<Text> {
  tab.texts(css(".chip")).map(chip => Text(chip.replace("×", "").trim()))
}

test "whatever was clicked in a batch, a scan adds its own code and changes nothing else"
    with test_tabs {
  set_time_limit(3m)
  (path, opener, buttons) = batch_forms[each(0..4)]
  var rng = random.new(each(0..2))
  codes: List<Text> = ["A1", "A2", "C1", "D1", "D2", "E1"]
  play(() => {
    tab = at_the_dock().open_tab(path)
    tab.click(opener)
    for _ in 0..12 {
      for _ in 0..rng.below(3) {
        on_chips = chosen(tab).flat_map(code => [role(:button, code), "Remove: {code}"])
        targets = buttons + on_chips
        if not targets.is_empty() { tab.click(targets[rng.below(targets.size)]) }
      }

      (earlier, code) = (chosen(tab), codes[rng.below(codes.size)])
      scan(tab, code)
      expect chosen(tab) == if earlier.has(code) { earlier } else { earlier + [code] }
    }
  })
}
