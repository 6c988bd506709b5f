import server/scenarios
import ./account { joined }
import ./helpers { delay, feb }
import ./main { play }
import ./notices
import ./scenes { aboard_without_a2 }

with scenarios

test "a draft's preview has the boxes that were inside, and how and when" {
  play(() => {
    (_, mia) = aboard_without_a2()
    file = mia.send(Server.notices.one(mia.send(Server.drafts.add(delay("c1", 6, 9)))))
    expect file.boxes.map(box => (box.code, box.sender))
      == [("A1", "ann"), ("A2", "ann"), ("B1", "bo")]
    expect file.boxes[1].by_way_of == ["P1"]
    expect file.boxes[1].inside == [Period { start: feb(6), end: feb(7) }]
    expect (file.summary.reach.box_count, file.summary.reach.sender_count) == (3, 2)

    // A2 came off at the very minute that this one starts.
    later = mia.send(Server.notices.one(mia.send(Server.drafts.add(delay("C1", 7, none)))))
    expect later.boxes.map(box => box.code) == ["A1", "B1"]
  })
}

test "a draft needs a carrier, and a period that has begun" {
  play(() => {
    (_, mia) = aboard_without_a2()
    for (details, reason) in [
      (delay("A1", 6, 9), "Choose a pallet, a container or a ship."),
      (delay("X9", 6, 9), "Choose a pallet, a container or a ship."),
      (delay("S1", 6, 6), "The end has to be after the start."),
      (delay("S1", 6, 30), "That time hasn't come yet."),
      (delay("S1", 30, none), "That time hasn't come yet."),
    ] {
      expect mia.send(Server.drafts.add(details)) fails e and e.message == reason
    }

    expect mia.send(Server.notices.board()).drafts.is_empty()
  })
}

test "only a manager writes, changes or discards a draft, and not from a screen that's behind" {
  play(() => {
    ((sam, mia), first) = (aboard_without_a2(), delay("S1", 6, 9))
    number = mia.send(Server.drafts.add(first))
    change = Server.drafts.change(number, Edit.of(first, delay("S1", 6, 12)))
    discard = Server.drafts.discard(number, Seen.of(first))
    for other in [sam, joined("ann")] {
      expect other.send(Server.drafts.add(first)) fails e and e.kind is :forbidden
      expect other.send(change) fails e and e.kind is :forbidden
      expect other.send(discard) fails e and e.kind is :forbidden
    }

    changed = mia.send(change)
    expect mia.send(discard) fails e and e.code == "changed_elsewhere"
    mia.send(Server.drafts.discard(number, Seen.of(changed)))
    expect mia.send(change) fails e and e.kind is :not_found
  })
}
