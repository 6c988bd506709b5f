import calls { Edit }
import test_tabs { css }
import server/scenarios { PeerResponse, TestClient, checkpoint, kill, set_peer, start, wait }
import ./account { joined, signed_in }
import ./boxes { Label }
import ./follow_ups
import ./helpers {
  bring_relay_back, correct, delay, feb, give, label_for, letters_to, refuse, release,
}
import ./main { play }
import ./scenes { all_on_one_pallet }

with scenarios, test_tabs

// Gives each box's mark, and then the counts. The board has to have the same counts.
fn marks_shown(staff: TestClient) -> (List<Text>, List<Text>) {
  tab = staff.open_tab("/notices")
  on_board = tab.texts(css(".mail-counts .badge"))
  tab.visit("/notices/1")
  expect tab.texts(css(".mail-counts .badge")) == on_board
  marks = tab.texts(css("tbody .mail-mark"))
  tab.close()  // so that it doesn't poll through the long waits
  (marks, on_board)
}

test "a refused mail is marked, through a restart and 31 days, until its label is put right" {
  end = each(none, some(3))
  play(() => {
    (_, mia) = all_on_one_pallet()
    refuse("bo")
    _ = release(mia, delay("P1", 2, end))
    wait(1m)
    for pause in [0s, 1m, 24h * 31] {
      if pause > 0s {
        kill()
        start([])
        wait(pause)
      }

      expect marks_shown(signed_in("admin"))
        == (["", "", "Mail refused"], ["Mail refused for 1 sender"])
    }

    (admin, since) = (signed_in("admin"), checkpoint())
    give(admin, "B1", "eve")
    [letter] = letters_to("eve", since) else panic("not one")
    expect letter[0] == if end is none { "Delay: Storm" } else { "Past delay: Storm" }
    expect marks_shown(admin) == (["", "", ""], [])
  })
}

test "mail is marked as waiting until the relay is back, and senders don't see that" {
  play(() => {
    ((sam, mia), ann) = (all_on_one_pallet(), joined("ann"))
    set_peer("smtp", :down)
    number = release(mia, delay("P1", 2, none))
    for message in ["One", "Two", "Three"] {
      mia.send(Server.follow_ups.post_update(number, message, none))
    }

    expect marks_shown(sam)
      == (List.filled(3, Text("Mail waiting")), ["Mail waiting for 2 senders"])
    own_tab = ann.open_tab("/")
    expect own_tab.is_visible("Storm") and not own_tab.screen().contains("Mail ")

    bring_relay_back()
    expect marks_shown(sam) == (["", "", ""], [])
  })
}

// A relay that only puts a mail off, or doesn't answer, hasn't refused it.
const troubles: List<(PeerResponse, Text)> = [
  (:down, "Mail waiting"),
  (:drop, "Mail waiting"),
  (:stall, "Mail waiting"),
  (:status(421), "Mail waiting"),
  (:status(452), "Mail waiting"),
  (:status(550), "Mail refused"),
  (:status(552), "Mail refused"),
  (:status(554), "Mail refused"),
]

test "whatever the news, and whatever is wrong with the relay, a box is marked until its mail goes" {
  set_time_limit(3m)
  (trouble, mark) = troubles[each(0..8)]
  play(() => {
    (sam, mia) = all_on_one_pallet()
    for step in 0..7 {
      set_peer("smtp", trouble)
      match step {
        0 => _ = release(mia, delay("P1", 2, none))
        1 => mia.send(Server.follow_ups.post_update(1, "Still waiting", none))
        2 => correct(sam, "B1", [])
        3 => correct(sam, "B1", [("P1", 1, none)])
        4 => give(sam, "B1", "cy")
        5 => mia.send(Server.follow_ups.end_delay(1, "Sailing", feb(5)))
        else => mia.send(Server.follow_ups.withdraw(1, "Wrong pallet"))
      }

      wait(5s)
      for_ann: Text = if step is 2..=4 { "" } else { mark }
      count = if step is 2..=4 { "1 sender" } else { "2 senders" }
      expect marks_shown(sam) == ([for_ann, for_ann, mark], ["{mark} for {count}"])

      since = checkpoint()
      set_peer("smtp", :ok)
      wait(15m, jumps: 10)
      expect letters_to(if step < 4 { "bo" } else { "cy" }, since).size == 1
      expect marks_shown(sam) == (["", "", ""], [])
    }
  })
}

test "a refusal stays marked through more news and an outage, until the relay takes a mail" {
  days = each(1, 31)
  play(() => {
    (_, mia) = all_on_one_pallet()
    refuse("ann")
    _ = release(mia, delay("P1", 2, none))
    wait(24h * days)
    set_peer("smtp", :down)
    admin = signed_in("admin")
    admin.send(Server.follow_ups.post_update(1, "Still waiting", none))
    wait(2h)
    expect marks_shown(admin)
      == (
        ["Mail refused", "Mail refused", "Mail waiting"],
        ["Mail refused for 1 sender", "Mail waiting for 1 sender"],
      )

    since = checkpoint()
    set_peer("smtp", :ok)
    wait(2h)
    expect letters_to("ann", since).size == 1 and marks_shown(admin) == (["", "", ""], [])
  })
}

test "staff narrow the list to either mark, and an address that ends in .invalid has none" {
  (choice, code) = each(("Mail waiting", "A1"), ("Mail refused", "B1"))
  play(() => {
    (sam, mia) = all_on_one_pallet()
    made_up = Label { ..label_for("ann"), email: "ann@sample.invalid" }
    _ = sam.send(Server.boxes.relabel("A2", Edit.of(label_for("ann"), made_up)))
    refuse("bo")
    _ = release(mia, delay("P1", 2, none))
    wait(1s)
    set_peer("smtp", :down)
    mia.send(Server.follow_ups.post_update(1, "Still waiting", none))
    tab = sam.open_tab("/notices/1")
    expect tab.texts(css("tbody .mail-mark")) == ["Mail waiting", "", "Mail refused"]
    tab.click(css("button:not(th button)", text: "Mail"))
    tab.click(css("label", text: "{choice} 1"))
    expect tab.texts(css("tbody .code")) == [code]
  })
}
