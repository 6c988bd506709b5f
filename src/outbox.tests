import server/private_rows { Private }
import server/saved_state
import server/scenarios { TestClient, checkpoint, kill, move_clock, set_peer, start, wait }
import ../share/marks { Mark }
import ./account { joined }
import ./cargo_file
import ./coverage { Alert }
import ./follow_ups
import ./helpers {
  bring_relay_back, correct, delay, deliver, feb, give, letters_to, mentions, release, undo, unload,
}
import ./main { play }
import ./my_boxes
import ./news
import ./notices
import ./scenes { aboard_in_two_containers, aboard_without_a2 }
import ./state { Box, State }

with scenarios

test "each affected sender gets one mail that names only their boxes, even with no account" {
  play(() => {
    ((_, mia), since) = (aboard_without_a2(), checkpoint())
    _ = release(mia, delay("C1", 6, none))
    ([ann], [bo]) = (letters_to("ann", since), letters_to("bo", since)) else panic("not one each")
    expect ann[0] == "Delay: Storm" and mentions(ann, "about 5 days")
    expect mentions(ann, "This affects your box A1.") and mentions(ann, "This affects your box A2.")
    expect mentions(bo, "This affects your box B1.")
    expect not mentions(ann, "box B1") and not mentions(bo, "box A")

    later = checkpoint()
    _ = release(mia, delay("P2", 7, none))
    expect letters_to("ann", later).size == 1 and letters_to("bo", later).is_empty()
  })
}

test "a retraction is mailed to its sender alone, and an update only to those still affected" {
  play(() => {
    ((sam, mia), ann) = (aboard_without_a2(), joined("ann"))
    number = release(mia, delay("C1", 6, none))
    wait(1m)
    since = checkpoint()
    ann.send(Server.my_boxes.mark_read(number, feb(40)))
    sam.send(unload("P1", ["A1"], feb(20)))
    correct(sam, "B1", [])
    expect letters_to("ann", since).is_empty()

    mia.send(Server.follow_ups.post_update(number, "Still waiting", 9))
    ([update], [retraction]) =
      (letters_to("ann", since), letters_to("bo", since)) else panic("not one each")
    expect update[0] == "Update: Storm" and mentions(update, "about 9 days")
    expect retraction[0] == "Retracted: Storm"
    expect mentions(retraction, "This doesn't apply to your box B1.")

    later = checkpoint()
    correct(sam, "A2", [])
    expect letters_to("ann", later)[0][0] == "Correction: Storm"
  })
}

test "a box's real sender is told of its delay once its label is put right" {
  play(() => {
    (sam, mia) = aboard_without_a2()
    _ = release(mia, delay("S1", 12, none))
    wait(1m)
    since = checkpoint()
    give(sam, "B1", "cy")
    expect mentions(letters_to("cy", since)[0], "This affects your box B1.")
    expect letters_to("bo", since).map(it => it[0]) == ["Retracted: Storm"]
  })
}

test "a sender whose box comes back to them is mailed the retraction that it had meanwhile" {
  play(() => {
    (sam, mia) = aboard_without_a2()
    _ = release(mia, delay("S1", 12, none))
    give(sam, "B1", "cy")
    correct(sam, "B1", [])
    wait(1m)

    // Di was never told of the delay, so there's nothing to take back.
    since = checkpoint()
    give(sam, "B1", "di")
    expect letters_to("di", since).is_empty()

    give(sam, "B1", "bo")
    [mail] = letters_to("bo", since) else panic("not one")
    expect mail[0] == "Retracted: Storm"
    expect mentions(mail, "This doesn't apply to your box B1.")
  })
}

test "mail outlasts an outage and a restart, and says what's true when it goes" {
  play(() => {
    (sam, mia) = aboard_without_a2()
    set_peer("smtp", :down)
    _ = release(mia, delay("S1", 12, none))
    correct(sam, "B1", [])
    wait(1m)
    kill()
    since = checkpoint()
    set_peer("smtp", :ok)
    start([])
    wait(15m)
    expect letters_to("ann", since).size == 1
    expect letters_to("bo", since).map(it => it[0]) == ["Retracted: Storm"]
  })
}

test "both kinds of mail wait side by side through a restart, each with its own marks" {
  play(() => {
    ((sam, mia), since) = (aboard_in_two_containers(), checkpoint())
    set_peer("smtp", :down)
    number = release(mia, delay("S1", 12, none))
    sam.send(deliver(["B1"], feb(20)))
    sam.send(undo("B1", feb(20)))
    kill()
    start([])
    expect marks(sam, number) == ([:waiting, :waiting, :waiting], [none, none, :waiting])

    bring_relay_back()
    [correction, notice] = letters_to("bo", since).sorted() else panic("not two")
    expect correction[..2]
      == ["Correction", "Your box B1 hasn't been delivered. It is expected on 15 March 2027."]
    expect notice[..2]
      == ["Delay: Storm", "This affects your box B1. It is expected on 15 March 2027."]
    expect letters_to("ann", since).map(it => it[0]) == ["Delay: Storm"]
    expect marks(sam, number) == ([none, none, none], [none, none, none])
  })
}

// Those of A1, A2 and B1 in the notice's list, and then on their own pages.
fn marks(staff: TestClient, number: Int) -> (List<Mark?>, List<Mark?>) {
  boxes = staff.send(Server.notices.one(number)).boxes
  (
    boxes.map(box => box.mark),
    boxes.map(box => staff.send(Server.cargo_file.summary(box.code)).mark),
  )
}

test "a sender who is still affected loses no post when the server's clock is set back" {
  play(() => {
    ((_, mia), ann) = (aboard_without_a2(), joined("ann"))
    number = release(mia, delay("S1", 12, none))
    mia.send(Server.follow_ups.post_update(number, "Still waiting", 9))
    wait(1m)
    move_clock(-10m)
    since = checkpoint()
    mia.send(Server.follow_ups.post_update(number, "No change", none))

    shown = ann.send(Server.my_boxes.overview()).notices[0].bulletin
    expect shown.posts.map(post => post.message) == [none, "Still waiting", "No change"]
    expect shown.days_late == 9
    [mail] = letters_to("ann", since) else panic("not one")
    expect mentions(mail, "about 9 days") and mentions(mail, "Still waiting")
  })
}

test "a sender gets no post that came after their retraction" {
  is_given_back = each(true, false)
  play(() => {
    ((sam, mia), bo) = (aboard_without_a2(), joined("bo"))
    number = release(mia, delay("S1", 12, none))
    correct(sam, "B1", [])
    wait(1m)
    since = checkpoint()
    if not is_given_back { move_clock(-10m) }
    mia.send(Server.follow_ups.post_update(number, "Your box got wet", 9))
    if is_given_back {
      give(sam, "B1", "cy")
      give(sam, "B1", "bo")
    }

    expect not letters_to("bo", since).any(it => mentions(it, "got wet"))
    shown = bo.send(Server.my_boxes.overview()).notices[0].bulletin
    expect shown.posts.map(post => post.message) == [none]
  })
}

test "a box's new sender is mailed even if its old one was told in the same millisecond" {
  (now, box) = (feb(20), Box { sender: "Bo", recipient: "Lola", destination: "Cebu" })
  var before = State {}
  before.boxes.put("B1", Private("bo@example.com", box))
  before.alerts.put((1, "B1"), Alert { news_at: now })
  var after = copy before, tx = saved_state.fake_tx("sam", now)
  after.boxes.put("B1", Private("cy@example.com", box))
  news.spread(before, edit after, edit tx)
  expect Outbox {}.count_for(tx, "1") == 2
  expect after.unsent.all().keys() == [(1, "bo@example.com"), (1, "cy@example.com")]
}

test "a mail that was held up doesn't name a box that has since gone to another address" {
  play(() => {
    (sam, mia) = aboard_without_a2()
    set_peer("smtp", :down)
    _ = release(mia, delay("C1", 6, none))
    give(sam, "A2", "cy")
    give(sam, "B1", "cy")
    wait(1m)
    since = checkpoint()
    set_peer("smtp", :ok)
    wait(15m)
    [ann] = letters_to("ann", since) else panic("not one")
    expect mentions(ann, "box A1") and not mentions(ann, "box A2")
    [bo] = letters_to("bo", since) else panic("not one")
    expect mentions(bo, "no longer registered") and not mentions(bo, "B1")
    [cy] = letters_to("cy", since) else panic("not one")
    expect mentions(cy, "box A2") and mentions(cy, "box B1")
  })
}
