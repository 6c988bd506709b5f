// Where the tests start. Each scene is named for where its boxes are, and returns Sam, who is on
// the staff, and Mia, who is a manager. No mail is waiting.
import time { Date }
import server/scenarios { TestClient, wait }
import ./cargo
import ./due_days
import ./helpers { add_box, feb, load, march_10, unload }
import ./people { invited }

// Sam has registered Ann's boxes A1 and A2, Bo's B1, the pallets P1 and P2, the containers C1 and
// C2, and the ship S1. The other scenes go on from here.
pub fn nothing_loaded() -> (TestClient, TestClient) {
  sam = invited("sam", :staff).0
  for (code, sender) in [("A1", "ann"), ("A2", "ann"), ("B1", "bo")] { add_box(sam, code, sender) }
  for code in ["P1", "P2"] { _ = sam.send(Server.cargo.add_carrier(:pallet, code)) }
  for code in ["C1", "C2"] { _ = sam.send(Server.cargo.add_carrier(:container, code)) }
  _ = sam.send(Server.cargo.add_carrier(:ship, "S1"))
  (sam, invited("mia", :manager).0)
}

// A1, A2 and B1 go on P1, and P1 into C1 on February 5.
pub fn all_on_one_pallet(loaded: Moment = feb(1), due: Date? = none) -> (TestClient, TestClient) {
  (sam, mia) = nothing_loaded()
  sam.send(load("P1", ["A1", "A2", "B1"], loaded))
  sam.send(load("C1", ["P1"], feb(5)))
  if due is some(day) { set_due_inside(sam, "C1", day) }
  (sam, mia)
}

// As above, with no due days, and then:
// - February 7: A2 comes off P1 and goes on P2, which stays behind.
// - February 10: C1 goes aboard S1.
pub fn aboard_without_a2() -> (TestClient, TestClient) {
  (sam, mia) = all_on_one_pallet()
  sam.send(unload("P1", ["A2"], feb(7)))
  sam.send(load("P2", ["A2"], feb(7)))
  sam.send(load("S1", ["C1"], feb(10)))
  (sam, mia)
}

// The boxes are all due on March 10, and there's a second ship, S2, which is empty.
// - February 1: A1 and A2 go on P1, and B1 on P2.
// - February 5: P1 goes into C1, and P2 into C2.
// - February 8: both containers go aboard S1.
pub fn aboard_in_two_containers() -> (TestClient, TestClient) {
  (sam, mia) = nothing_loaded()
  _ = sam.send(Server.cargo.add_carrier(:ship, "S2"))
  sam.send(load("P1", ["A1", "A2"], feb(1)))
  sam.send(load("P2", ["B1"], feb(1)))
  sam.send(load("C1", ["P1"], feb(5)))
  sam.send(load("C2", ["P2"], feb(5)))
  sam.send(load("S1", ["C1", "C2"], feb(8)))
  set_due_inside(sam, "S1", march_10)
  (sam, mia)
}

fn set_due_inside(staff: TestClient, carrier: Str, due: Date) {
  _ = staff.send(Server.due_days.set_inside(carrier, due))
  wait(1m)  // for the mail to go
}
