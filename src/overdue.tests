import test_tabs { css }
import server/scenarios { becomes_true, checkpoint, wait }
import ./account { joined }
import ./follow_ups
import ./helpers { add_box, date, delay, deliver, feb, march_10, release, set_due }
import ./main { play }
import ./notices
import ./scenes { aboard_in_two_containers, aboard_without_a2, all_on_one_pallet }

with scenarios

test "boxes are overdue once their day is over, which mails nobody" with test_tabs {
  play(() => {
    ((sam, mia), bo) = (all_on_one_pallet(due: march_10), joined("bo"))
    since = checkpoint()
    wait(24h * 9 + 6h + 58m)  // It's 15:59 on March 10.
    (board, home) = (sam.open_tab("/notices"), bo.open_tab("/", browser: "home"))
    wait(45s)
    expect board.texts(css(".stats dd")).last() == "0"
    expect home.is_visible("Expected on Mar 10, 2027")

    wait(20s)
    expect board.texts(css(".stats dd")).last() == "3"
    expect home.is_visible("Overdue: was expected on Mar 10, 2027")
    expect home.texts(css(".badge")) == ["Overdue"]
    wait(1m)
    expect since.outgoing_calls("MAIL").is_empty()

    sam.send(deliver(["A1"], none))
    expect becomes_true(5s, () => board.texts(css(".stats dd")).last() == "2")
    _ = release(mia, delay("C1", 10, none))
    expect becomes_true(5s, () => board.texts(css(".stats dd")).last() == "0")
  })
}

test "staff list the overdue boxes, earliest first, with where each is" with test_tabs {
  play(() => {
    (sam, mia) = aboard_without_a2()
    tab = sam.open_tab("/notices")
    tab.click("Boxes overdue")
    expect tab.is_visible("No box is overdue.")

    for code in ["D1", "D2"] { add_box(sam, code, "di") }
    for (code, day) in [
      ("A1", "02-18"), ("A2", "02-20"), ("B1", "02-10"), ("D1", "02-28"), ("D2", "03-01"),
    ] {
      set_due(sam, code, date("2027-{day}"))
    }

    _ = release(mia, delay("S1", 12, none))
    _ = release(mia, delay("P2", 12, none, headline: "Strike", days_late: none))
    tab.reload()
    expect tab.texts(css("tbody .row-link")) == ["B1", "A2", "A1", "D1"]
    expect tab.texts(css("tbody .day"))
      == ["Feb 15, 2027", "Feb 20, 2027 or later", "Feb 23, 2027", "Feb 28, 2027"]
    expect tab.texts(css("tbody .place"))
      == ["on P1 in C1 aboard S1", "on P2", "on P1 in C1 aboard S1", "not loaded"]
  })
}

test "a notice still covers a delivered box, but the board doesn't count it as held up" {
  play(() => {
    (sam, mia) = all_on_one_pallet(due: march_10)
    _ = release(mia, delay("P1", 19, none))
    sam.send(deliver(["A1", "A2"], feb(20)))
    board = sam.send(Server.notices.board())
    expect board.ongoing[0].reach.box_count == 3
    expect (board.held_up.box_count, board.held_up.sender_count) == (1, 1)
  })
}

// ## What a sender reads

const good_news = "Good news: there are no delays to report."
const no_report = "No delay has been reported yet."

test "a screen with an overdue box and no notice has no good news" with test_tabs {
  play(() => {
    (sam, _) = aboard_in_two_containers()
    set_due(sam, "A1", date("2027-02-20"))
    tab = joined("ann").open_tab("/")
    for (path, line) in [("", no_report), ("/A1", no_report), ("/A2", good_news)] {
      tab.visit("/my-boxes{path}")
      expect tab.texts(css(".notice-list")) == [line]
    }

    expect joined("bo").open_tab("/", browser: "bo").texts(css(".notice-list")) == [good_news]
  })
}

test "an overdue box's badge says so, though its notice lost no time" with test_tabs {
  play(() => {
    (sam, mia) = aboard_in_two_containers()
    set_due(sam, "A1", date("2027-02-20"))
    mia.send(Server.follow_ups.end_delay(release(mia, delay("S1", 12, none)), "Sailing", none, 0))
    tab = joined("ann").open_tab("/")
    expect tab.texts(css(".box-card .badge")) == ["Overdue", "No time was lost"]
    expect tab.texts(css(".notice .badge")) == ["No time was lost"]
  })
}

type History = nothing | retracted | ongoing | ended(days_late: Int?)

const histories: List<History> = [
  :nothing, :retracted, :ongoing, :ended(none), :ended(some(0)), :ended(some(2)),
]

test "whatever its notices say, nothing but a notice reassures the sender of an overdue box"
    with test_tabs {
  set_time_limit(3m)
  (history, is_other_delivered) = (histories[each(0..6)], each(false, true))
  play(() => {
    (sam, mia) = aboard_in_two_containers()
    set_due(sam, "A2", date("2027-02-10"))
    if is_other_delivered { sam.send(deliver(["A1"], none)) }
    if history is not :nothing {
      number = release(mia, delay("S1", 12, none, days_late: none))
      match history {
        :retracted => mia.send(Server.follow_ups.withdraw(number, "Wrong ship"))
        :ended(days) => mia.send(Server.follow_ups.end_delay(number, "Sailing", none, days))
        :nothing | :ongoing => {}
      }
    }

    // The rest of a screen is all but its notices and the other box's card.
    tab = joined("ann").open_tab("/")
    for path in ["/my-boxes", "/my-boxes/A2"] {
      tab.visit(path)
      var rest = tab.texts(css("main")).join(" ")
      for part in tab.texts(css(".notice, [aria-label='Box A1']")) { rest = rest.replace(part, "") }
      expect rest.contains("Overdue: was expected on")
      expect rest.contains(no_report) == (history is :nothing)
      for comfort in ["Good news", "No delays", "No time was lost"] {
        expect not rest.contains(comfort)
      }

      expect tab.count(css("[aria-label='Box A2'] .success")) == 0
    }
  })
}
