import calls { Edit }
import tasks
import test_tabs { css }
import server/scenarios { TestClient, becomes_true, checkpoint, set_peer, wait }
import ../share/marks { Mark }
import ./account { signed_in }
import ./boxes { Label }
import ./cargo
import ./cargo_file
import ./due_days
import ./helpers {
  bring_relay_back, correct, date, delay, deliver, feb, give, label_for, letters_to, march_10,
  refuse, release, set_due, undo, utc,
}
import ./main { play }
import ./scenes { all_on_one_pallet, nothing_loaded }

with scenarios

fn awaited(code: Str, day: Str = "10 March 2027") -> Text {
  "Your box {code} hasn't been delivered. It is expected on {day}."
}

const evening = utc("2027-02-20T18:00")

fn delivered(code: Str) -> Text {
  "Your box {code} was delivered on 21 February 2027 at 02:00, Philippine time (UTC+8)."
}

const lost = "A box is no longer registered to this address."

fn mark(staff: TestClient, code: Str) -> Mark? { staff.send(Server.cargo_file.summary(code)).mark }

test "a sender gets one mail for all their new due days, and none for a day that's the same" {
  play(() => {
    ((sam, _), since) = (all_on_one_pallet(), checkpoint())
    for _ in 0..2 {
      _ = sam.send(Server.due_days.set_inside("C1", march_10))
      expect letters_to("ann", since) == [["On the way", awaited("A1"), awaited("A2")]]
      expect letters_to("bo", since) == [["On the way", awaited("B1")]]
    }

    later = checkpoint()
    set_due(sam, "A2", none)
    expect letters_to("ann", later)
      == [["On the way", "Your box A2 hasn't been delivered. We have no expected day for it."]]
  })
}

test "a delivery is mailed to its sender alone, in Philippine time" {
  play(() => {
    ((sam, _), since) = (all_on_one_pallet(due: march_10), checkpoint())
    sam.send(deliver(["A1", "A2"], evening))
    expect letters_to("ann", since) == [["Delivered", delivered("A1"), delivered("A2")]]
    expect letters_to("bo", since).is_empty()
  })
}

test "a delivery retracts a later notice, and its undoing brings that back with a correction" {
  is_corrected = each(false, true)
  play(() => {
    (sam, mia) = all_on_one_pallet(due: march_10)
    _ = release(mia, delay("P1", 25, none))
    wait(1m)
    since = checkpoint()
    sam.send(deliver(["B1"], feb(20)))
    expect letters_to("bo", since).map(it => it[0]).sorted() == ["Delivered", "Retracted: Storm"]

    later = checkpoint()
    if is_corrected { correct(sam, "B1", [("P1", 1, 19)]) }
    sam.send(undo("B1", feb(20)))
    if is_corrected {
      expect letters_to("bo", later) == [["Correction", awaited("B1")]]
    } else {
      [correction, notice] = letters_to("bo", later).sorted() else panic("not two")
      expect correction == ["Correction", awaited("B1", "15 March 2027")]
      expect notice[0] == "Delay: Storm"
    }
  })
}

test "news merges in an outage, and the box's screen has its mark meanwhile" with test_tabs {
  play(() => {
    ((sam, _), since) = (all_on_one_pallet(due: march_10), checkpoint())
    set_peer("smtp", :down)
    sam.send(deliver(["B1", "A1"], evening))
    sam.send(undo("B1", evening))
    expect mark(sam, "A2") is none
    set_due(sam, "A2", date("2027-04-01"))
    tab = sam.open_tab("/cargo/B1")
    expect tab.texts(css(".mail-mark")) == ["Mail waiting"]

    set_peer("smtp", :ok)
    expect becomes_true(1m, () => tab.count(css(".mail-mark")) == 0)
    expect letters_to("bo", since) == [["Correction", awaited("B1")]]
    expect letters_to("ann", since)
      == [["On the way", delivered("A1"), awaited("A2", "1 April 2027")]]
  })
}

test "a refused mail keeps its mark once it's given up, and goes with the next news" {
  play(() => {
    ((sam, _), since) = (all_on_one_pallet(due: march_10), checkpoint())
    refuse("ann")
    sam.send(deliver(["A1"], evening))
    wait(1m)
    expect mark(sam, "A1") == :refused

    wait(24h * 32)
    bring_relay_back()
    wait(2h)
    admin = signed_in("admin")  // Sam's session has ended by now.
    expect mark(admin, "A1") == :refused
    admin.send(deliver(["A2"], evening))
    expect letters_to("ann", since) == [["Delivered", delivered("A1"), delivered("A2")]]
    expect mark(admin, "A1") is none
  })
}

test "an undoing makes one correction, though each piece of news comes in mid-send" {
  play(() => {
    ((sam, _), since) = (all_on_one_pallet(due: march_10), checkpoint())
    set_peer("smtp", :slow(10s))
    sam.send(deliver(["B1"], evening))
    wait(2s)
    sam.send(undo("B1", evening))
    wait(12s)
    sam.send(deliver(["B1"], evening))
    expect letters_to("bo", since).map(it => it[0]) == ["Delivered", "Correction", "Delivered"]
  })
}

// ## A box that's given away or removed

test "a box's old address is told only that it has gone, and its new one gets the usual mail" {
  play(() => {
    (sam, _) = all_on_one_pallet()
    set_due(sam, "B1", march_10)
    sam.send(deliver(["A1"], evening))
    wait(1m)
    since = checkpoint()
    give(sam, "A2", "ed")
    expect letters_to("ann", since).is_empty() and letters_to("ed", since).is_empty()

    give(sam, "B1", "cy")
    give(sam, "A1", "di")
    for name in ["ann", "bo"] { expect letters_to(name, since) == [["Correction", lost]] }
    expect letters_to("cy", since) == [["On the way", awaited("B1")]]
    expect letters_to("di", since) == [["Delivered", delivered("A1")]]
  })
}

test "a removed box is a loss, unless its due day was cleared and that has been mailed" {
  (is_cleared, was_mailed) = each((false, false), (true, false), (true, true))
  play(() => {
    ((sam, _), first) = (nothing_loaded(), checkpoint())
    _ = sam.send(Server.boxes.add(Label { ..label_for("di"), due: march_10 }, "D1"))
    expect letters_to("di", first) == [["On the way", awaited("D1")]]
    if not was_mailed { set_peer("smtp", :down) }
    if is_cleared { set_due(sam, "D1", none) }
    wait(1m)
    since = checkpoint()
    sam.send(Server.cargo.remove("D1"))
    bring_relay_back()
    expect letters_to("di", since) == if was_mailed { [] } else { [["Correction", lost]] }
  })
}

test "whatever fails while people act at once, each sender's last mail is true of their boxes" {
  set_time_limit(3m)
  play(() => {
    ((sam, mia), since) = (all_on_one_pallet(due: march_10), checkpoint())
    sam.send(deliver(["B1"], evening))
    wait(1m)
    label = Label { ..label_for("bo"), due: march_10 }
    relabel = Server.boxes.relabel("B1", Edit.of(label, Label { ..label_for("cy"), due: march_10 }))
    simulate(() => {
      _ = tasks.map_index(3, turn => match turn {
        0 => sam.post_call(deliver(["A1", "A2"], evening))
        1 => mia.post_call(undo("B1", evening))
        else => sam.post_call(relabel)
      })

      wait(1s)
    })

    wait(1h, jumps: 10)
    files = ["A1", "A2", "B1"].map(code => sam.send(Server.cargo_file.summary(code)))
    expect files[0].arrival == files[1].arrival
    for file in files {
      sender = file.label?.sender else panic("a box has a label")
      latest: List<Text> = letters_to(sender, since).last() else [awaited("A1"), awaited("A2")]
      truth = if file.arrival is :delivered(_) { delivered(file.code) } else { awaited(file.code) }
      expect file.mark is none and latest.has(truth)
    }

    expect (letters_to("bo", since).last()?.has(lost) == true) == (files[2].label?.sender == "cy")
  })
}
