import server/store
import ../share/kinds { Kind }
import ./records { Cargo, Stay }

fn hour(number: Int) -> Moment { Moment.epoch() + 1h * number }

fn hours(start: Int, end: Int?) -> Period {
  Period { start: hour(start), end: end.map(it => hour(it)) }
}

fn cargo(kind: Kind, stays: [(Str, Int, Int?)]) -> Cargo {
  Cargo {
    kind,
    stays: stays.map(((carrier, start, end)) => Stay { carrier, period: hours(start, end) }),
  }
}

// The pallet is in the container from 4 to 8, and the container is aboard from 6.
fn voyage() -> Records {
  var records: Records = store.Table()
  records.put("SHIP", cargo(:ship, []))
  records.put("CONTAINER", cargo(:container, [("SHIP", 6, none)]))
  records.put("PALLET", cargo(:pallet, [("CONTAINER", 4, 8)]))
  records.put("EARLY", cargo(:box, [("PALLET", 0, 6)]))
  records.put("LATE", cargo(:box, [("PALLET", 8, none)]))
  records.put("TWICE", cargo(:box, [("PALLET", 1, 5), ("PALLET", 7, none)]))
  records
}

test "a box is only aboard while every link holds at once" {
  expect boxes_inside(voyage(), "SHIP", hours(0, none)) == Set.of(["TWICE"])
  expect boxes_inside(voyage(), "SHIP", hours(0, 7)).is_empty()
  expect boxes_inside(voyage(), "CONTAINER", hours(5, 7)) == Set.of(["EARLY"])
  expect boxes_inside(voyage(), "PALLET", hours(8, 9)) == Set.of(["LATE", "TWICE"])
}

test "a journey has just the part of each carrier's trip that the box was there for" {
  legs = journey(voyage(), "TWICE", hours(0, none))
  expect legs.map(leg => (leg.code, leg.period)) == [
    ("PALLET", hours(1, 5)),
    ("PALLET", hours(7, none)),
    ("CONTAINER", hours(4, 5)),
    ("CONTAINER", hours(7, 8)),
    ("SHIP", hours(7, 8)),
  ]
}
