// What it means for one thing to be inside another. Nothing here runs. It's the definition that
// tracing.stet is proved against, and the facts about it that those proofs need.
import ./records { Records }

// A box is on a pallet, in a container, aboard a ship.
pub const all_levels = 3

pub spec fn is_directly_inside(records: Records, item: Str, carrier: Str, moment: Moment) -> Bool {
  records.row(item) is some(cargo)
    and any stay in cargo.stays { stay.carrier == carrier and stay.period.has(moment) }
}

// The item is in the carrier, or in something that's inside it at that same moment.
pub spec fn is_inside(
  records: Records,
  item: Str,
  carrier: Str,
  moment: Moment,
  levels: Int,
) -> Bool {
  decreases levels

  levels > 0
    and (is_directly_inside(records, item, carrier, moment) or any holder: Text {
      is_directly_inside(records, item, holder, moment)
        and is_inside(records, holder, carrier, moment, levels - 1)
    })
}

// The same question, asked from the carrier's side.
pub spec fn holds(records: Records, carrier: Str, item: Str, moment: Moment, levels: Int) -> Bool {
  any held: Text {
    is_directly_inside(records, held, carrier, moment)
      and (held == item or is_inside(records, item, held, moment, levels - 1))
  }
}

pub proof fn both_sides_agree(
  records: Records,
  item: Str,
  carrier: Str,
  moment: Moment,
  levels: Int,
) {
  require levels > 0
  decreases levels
  claim is_inside(records, item, carrier, moment, levels)
    == holds(records, carrier, item, moment, levels)

  if levels > 1 {
    prove every holder: Text {
      is_inside(records, holder, carrier, moment, levels - 1)
        == holds(records, carrier, holder, moment, levels - 1)
    } by {
      both_sides_agree(records, holder, carrier, moment, levels - 1)
    }
  }
}

// `State.invariants` tests this of every change.
spec fn all_fit(records: Records) -> Bool {
  every item: Text, carrier: Text, moment: Moment {
    if is_directly_inside(records, item, carrier, moment) {
      records.row(carrier) is some(outer)
        and records.row(item) is some(inner)
        and inner.kind.goes_into() == outer.kind
    }
  }
}

// Three levels are "any depth", since a search that went deeper would find nothing more.
pub proof fn nothing_is_deeper(
  records: Records,
  item: Str,
  carrier: Str,
  moment: Moment,
  levels: Int,
) {
  require all_fit(records)
  claim if is_inside(records, item, carrier, moment, levels) {
    is_inside(records, item, carrier, moment, all_levels)
  }
}

// From the minute of its delivery, a box is in no carrier.
pub proof fn delivery_ends_the_journey(
  records: Records,
  item: Str,
  carrier: Str,
  moment: Moment,
  levels: Int,
) {
  claim if records.row(item)?.delivered_at is some(at) and at <= moment {
    not is_inside(records, item, carrier, moment, levels)
  }
}

// Both sets of records have the item in the same place at that moment.
pub spec fn agree_on(one: Records, other: Records, item: Str, moment: Moment) -> Bool {
  every holder: Text {
    is_directly_inside(one, item, holder, moment) == is_directly_inside(other, item, holder, moment)
  }
}

// They agree on everything that the first has inside the carrier.
pub spec fn agree_inside(one: Records, other: Records, carrier: Str, moment: Moment) -> Bool {
  every item: Text {
    if is_inside(one, item, carrier, moment, all_levels) { agree_on(one, other, item, moment) }
  }
}

// A change to what's outside a carrier can't take anything out of it.
pub proof fn stays_inside(one: Records, other: Records, item: Str, carrier: Str, moment: Moment) {
  require agree_inside(one, other, carrier, moment)
  claim if is_inside(one, item, carrier, moment, all_levels) {
    is_inside(other, item, carrier, moment, all_levels)
  }
}
