// The loading records, which have a row for each box and each carrier, under its code.
import server/store
import ../share/kinds { Kind }
import ../share/period { Period }

// A time that something spent directly inside one carrier.
pub data Stay { carrier: Text, period: Period }

pub fn Stay.is_past(self, now: Moment) -> Bool {
  claim result == (@period.start <= now and (@period.end is not some(end) or end <= now))

  (@period.end else @period.start) <= now
}

// All of an item's stays are in its own row, so no row can be made that has it in two places, or
// in any once it's delivered.
pub data Cargo { kind: Kind, stays: List<Stay> = [], delivered_at: Moment? = none }
  where are_in_order(stays) and (delivered_at is not some(at) or are_over_by(stays, at))

pub fn Cargo.is_loaded(self) -> Bool { @stays.any(stay => stay.period.end is none) }

// Returns whether each stay is over by the time that any later one starts.
pub fn are_in_order(stays: [Stay]) -> Bool {
  // This spares a newly registered item the guard on `Cargo`.
  claim if stays.is_empty() { result }

  every later in 0..stays.size {
    every earlier in 0..later { stays[earlier].period.is_over_by(stays[later].period.start) }
  }
}

pub fn are_over_by(stays: [Stay], moment: Moment) -> Bool {
  stays.all(stay => stay.period.is_over_by(moment))
}

// An item that left a carrier and went back at the same minute never left, though its records may
// have that as two stays. This joins them, so each one that's returned really began and ended then.
pub fn unbroken(stays: [Stay]) -> List<Stay> {
  proved require are_in_order(stays)
  claim are_in_order(result) and are_unbroken(result)
  claim every carrier: Text, moment: Moment {
    is_in(result, carrier, moment) == is_in(stays, carrier, moment)
  }

  var joined = List<Stay>()
  for done, stay in stays {
    invariant are_in_order(joined) and are_unbroken(joined)
    invariant joined.last()?.period.end == stays[..done].last()?.period.end
    invariant joined.is_empty() == (done == 0)
    invariant every carrier: Text, moment: Moment {
      is_in(joined, carrier, moment) == is_in(stays[..done], carrier, moment)
    }

    if joined.last() is some(latest)
        and latest.carrier == stay.carrier
        and latest.period.end == stay.period.start {
      joined[joined.size - 1].period.end = stay.period.end
    } else {
      joined.push(stay)
    }
  }

  joined
}

// Ends the item's journey at that moment, as an unloading or a delivery does. Returns none if it
// was really loaded then or later, or was unloaded later.
pub fn cut_off(stays: [Stay], at: Moment) -> List<Stay>? {
  proved require are_in_order(stays)
  claim (result is not none)
    == (are_over_by(stays, at) or any carrier: Text { is_still_in(stays, carrier, at) })
  claim if result is some(ended) { is_cut_off(stays, ended, at) }

  var ended = unbroken(stays)
  latest = ended.pop() else return ended
  end = latest.period.end else at
  if end > at { return none }
  period = try Period.between(latest.period.start, end)
  prove latest.period.end is not none or is_still_in(stays, latest.carrier, at)
  ended.push(Stay { ..latest, period })
  ended
}

pub spec fn are_unbroken(stays: [Stay]) -> Bool {
  every one in stays {
    every other in stays {
      one.carrier != other.carrier or one.period.end != other.period.start
    }
  }
}

// Nothing is ever directly inside two carriers at once.
pub proof fn is_in_one_place(cargo: Cargo, moment: Moment) {
  claim every one in cargo.stays {
    every other in cargo.stays {
      if one.period.has(moment) and other.period.has(moment) { one == other }
    }
  }
}

// ## Where an item was
// Claims about a change use these, since they don't depend on how its time is cut into stays.

pub spec fn is_in(stays: [Stay], carrier: Str, moment: Moment) -> Bool {
  any stay in stays { stay.carrier == carrier and stay.period.has(moment) }
}

pub spec fn is_in_throughout(stays: [Stay], carrier: Str, first: Moment, last: Moment) -> Bool {
  every moment: Moment {
    if first <= moment <= last { is_in(stays, carrier, moment) }
  }
}

// It went into the carrier before that moment, and is still there, with no break since.
pub spec fn is_still_in(stays: [Stay], carrier: Str, at: Moment) -> Bool {
  any earlier: Moment {
    earlier < at and every moment: Moment {
      if earlier <= moment { is_in(stays, carrier, moment) }
    }
  }
}

// It was on the pallet right up to that moment.
pub spec fn is_on_until(stays: [Stay], pallet: Str, at: Moment) -> Bool {
  any earlier: Moment {
    earlier < at and every moment: Moment {
      if earlier <= moment < at { is_in(stays, pallet, moment) }
    }
  }
}

// It didn't leave whichever carrier it was in, from `at` to `until`.
pub spec fn has_stayed(stays: [Stay], at: Moment, until: Moment) -> Bool {
  at <= until and any carrier: Text { is_in_throughout(stays, carrier, at, until) }
}

// It really went into the carrier at that moment, and didn't just go back into it.
pub spec fn is_loaded_at(records: Records, item: Str, carrier: Str, at: Moment) -> Bool {
  records.row(item) is some(cargo) and is_in(cargo.stays, carrier, at) and not any earlier: Moment {
    earlier < at and is_in_throughout(cargo.stays, carrier, earlier, at)
  }
}

// It's wherever it was until that moment, and nowhere from then on.
pub spec fn is_cut_off(before: [Stay], after: [Stay], at: Moment) -> Bool {
  every carrier: Text, moment: Moment {
    is_in(after, carrier, moment) == (is_in(before, carrier, moment) and moment < at)
  }
}

// An unbroken stay is all of the time around `at` that the item spent in that carrier.
pub proof fn is_whole_stay(stays: [Stay], stay: Stay, at: Moment) {
  require are_in_order(stays) and are_unbroken(stays) and stays.has(stay) and stay.period.has(at)
  claim every carrier: Text { is_in(stays, carrier, at) == (carrier == stay.carrier) }
  claim every first: Moment, last: Moment {
    if first <= at <= last {
      is_in_throughout(stays, stay.carrier, first, last)
        == (stay.period.has(first) and stay.period.has(last))
    }
  }
}

// ## The table

pub data CargoIndexes { kind: store.Index<Text>, carrier: store.Index<Text> }

pub CargoIndexes is store.Indexes<Text, Cargo> {
  fn add_keys(edit self, _code: Text, cargo: Cargo) {
    claim every code: Text {
      @carrier.has(code)
        == ((old @carrier).has(code) or cargo.stays.any(stay => stay.carrier == code))
    }

    @kind.add(cargo.kind.name)
    for stay in cargo.stays { @carrier.add(stay.carrier) }
  }
}

pub type Records = store.Table<Text, Cargo, store.InMemory, CargoIndexes>
