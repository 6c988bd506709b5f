import calls { Edit, Seen }
import server/access_test { Customer }
import server/scenarios { TestClient, anonymous }
import server/two_worlds
import ../share/kinds { Kind }
import ./account { joined, signed_in }
import ./boxes { Label }
import ./cargo
import ./corrections
import ./drafts
import ./due_days
import ./follow_ups
import ./helpers {
  add_box, delay, deliver, feb, label_for, load, march_10, move_all, release, set_due, undo, unload,
}
import ./main { play }
import ./my_boxes
import ./people { invited }
import ./releasing { Preview }
import ./sample
import ./scenes { aboard_without_a2 }

// This fails if a user can see or change what's another's, or use what's only for staff. It finds
// each export by itself.
test "each route keeps users apart" with scenarios {
  set_time_limit(5m)
  access_test.run(play, set_up_users, [
    :shared("/_calls/account/join"),
    :shared("/_calls/reset/*"),
  ])
}

// This plays a scene twice, changing only a secret, and fails if any route then sends an outsider
// something different.
test "only staff can tell what a member's email address is" with scenarios {
  set_time_limit(5m)
  two_worlds.run(play, worlds => {
    (admin, (bo, _)) = (signed_in("admin"), invited("bo"))
    _ = worlds.secretly_either(
      owner: admin,
      outsiders: [bo, anonymous()],
      () => admin.post_call(Server.people.invite("Ann", "ann@example.com", :sender)),
      () => admin.post_call(Server.people.invite("Ann", "amy@example.com", :sender)),
    )

    try_staff_work(bo, "B1")
  })
}

// Bo's box shares Ann's pallet and her notice in one world, and doesn't exist in the other.
test "a sender can't tell that anyone else's box exists" with scenarios {
  set_time_limit(5m)
  two_worlds.run(play, worlds => {
    ((sam, mia), ann, bo) = (aboard_without_a2(), joined("ann"), joined("bo"))
    _ = worlds.secretly(owner: bo, outsiders: [ann, anonymous()], () => {
      add_box(sam, "B2", "bo")
      sam.post_call(load("P1", ["B2"], feb(2)))
    })

    number = release(mia, delay("S1", 12, none))
    ann.send(Server.my_boxes.mark_read(number, feb(40)))
    expect ann.send(Server.my_boxes.one("B2")) fails e and e.kind is :not_found
    try_staff_work(ann, "B2")
  })
}

test "a sender can't tell that someone else's box was delayed, retracted, due or delivered"
    with scenarios {
  set_time_limit(5m)
  two_worlds.run(play, worlds => {
    ((sam, mia), ann, bo) = (aboard_without_a2(), joined("ann"), joined("bo"))
    _ = release(mia, delay("S1", 12, none))
    _ = release(mia, delay("C2", 1, none))
    _ = sam.send(Server.cargo.add_carrier(:pallet, "P3"))
    sam.send(load("C2", ["P3"], feb(1)))
    _ = worlds.secretly(owner: bo, outsiders: [ann, anonymous()], () => {
      sam.send(unload("P1", ["B1"], feb(3)))
      sam.send(load("P3", ["B1"], feb(3)))
      set_due(sam, "B1", march_10)
      sam.post_call(deliver(["B1"], feb(20)))
    })

    try_staff_work(ann, "B1")
  })
}

// The test can't make up arguments for these calls, so a scene sends them.
fn try_staff_work(sender: TestClient, box: Str) {
  details = delay("S1", 12, none)
  for reply in [
    sender.post_call(load("P2", [box], feb(20))),
    sender.post_call(unload("P1", [box], feb(20))),
    sender.post_call(move_all("P1", "P2", feb(20))),
    sender.post_call(deliver([box], feb(20))),
    sender.post_call(undo(box, feb(20))),
    sender.post_call(Server.corrections.correct(box, Edit.of([], []), "Why not")),
    sender.post_call(Server.due_days.set_inside("P1", march_10)),
    sender.post_call(Server.drafts.add(details)),
    sender.post_call(Server.drafts.discard(1, Seen.of(details))),
    sender.post_call(Server.releasing.release(1, Seen.of(Preview { details, audience: "" }))),
    sender.post_call(Server.follow_ups.post_update(1, "Hello", none)),
    sender.post_call(Server.follow_ups.end_delay(1, "Hello", none)),
    sender.post_call(Server.follow_ups.withdraw(1, "Hello")),
    sender.post_call(Server.sample.load()),
  ] {
    expect reply.status() == 403
  }
}

const only_for_staff = """
  /_calls/* except /_calls/account/* /_calls/reset/* /_calls/my_boxes/* /_calls/session
  /_calls/sign_out
  """

// List what a lower role may use after `except`, so that a route that's added later is refused too.
const above_staff = """
  /_calls/people/* /_calls/drafts/* /_calls/releasing/* /_calls/follow_ups/* /_calls/sample/load
  except /_calls/people/list /_calls/people/invite /_calls/people/withdraw
  /_calls/people/set_disabled
  """

// This is called for each of two users, on one server. If the test can't make an export work, it
// prints a line to add here, and a release waits for that.
fn set_up_users(name: Str) -> Customer {
  (user, signed_out, admin) = (joined(name), joined("old-{name}"), signed_in("admin"))
  expect signed_out.post("/_calls/sign_out", "").status() == 204
  ((clerk, _), (leaver, leaver_id)) =
    (invited("clerk-{name}", :staff), invited("left-{name}", :staff))
  (box, pallet) = ("BOX-{name}".upper_ascii(), "PAL-{name}".upper_ascii())
  _ = clerk.send(Server.boxes.add(Label { ..label_for(name), due: march_10 }, box))
  _ = clerk.send(Server.cargo.add_carrier(:pallet, pallet))
  clerk.send(load(pallet, [box], feb(1)))
  for kind in [Kind.container, :ship] {
    _ = clerk.send(Server.cargo.add_carrier(kind, "{kind.name}-{name}"))
  }

  draft = admin.send(Server.drafts.add(delay(pallet, 1, none)))
  _ = admin.send(Server.drafts.change(draft, Edit.of(delay(pallet, 1, none), delay(pallet, 1, 2))))
  _ = release(admin, delay(pallet, 2, none))
  admin.send(Server.follow_ups.end_delay(release(admin, delay(pallet, 3, none)), "Over", feb(4)))
  Customer {
    people: [user],
    staff: [copy admin, copy clerk],  // They may see every user's data.
    staff_only: [only_for_staff],
    refused: [(signed_out, "/_calls/account/my_name"), (clerk, above_staff)],
    leavers: [(leaver, admin.new_call(Server.people.set_disabled(leaver_id, true)))],
  }
}
