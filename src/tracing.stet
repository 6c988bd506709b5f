// Follows the loading records outward from an item, or inward from a carrier. Each step narrows the
// period, so a box that left its pallet before that went into a container is never found there.
import ../share/period { Period }
import ./nesting { all_levels, both_sides_agree, holds, is_directly_inside, is_inside }
import ./records { Records, unbroken }

// A box or a carrier that was found, and when. One that came and went has a span for each time.
pub data Span { code: Text, period: Period }

pub spec fn shows(spans: [Span], code: Str, moment: Moment) -> Bool {
  any span in spans { span.code == code and span.period.has(moment) }
}

// Returns each carrier that the item was inside, with the innermost first.
pub fn journey(
  records: Records,
  item: Str,
  during: Period,
  levels: Size = all_levels,
) -> List<Span> {
  decreases levels
  claim every carrier: Text, moment: Moment {
    shows(result, carrier, moment)
      == (during.has(moment) and is_inside(records, item, carrier, moment, levels))
  }

  if levels == 0 { return [] }
  direct = direct_carriers(records, item, during)
  var spans = copy direct
  for done, span in direct {
    invariant every carrier: Text, moment: Moment {
      shows(spans, carrier, moment)
        == (shows(direct, carrier, moment) or any holder in direct[..done] {
          holder.period.has(moment) and is_inside(records, holder.code, carrier, moment, levels - 1)
        })
    }

    // allow(deep-input): There are only three levels.
    add_all(edit spans, journey(records, span.code, span.period, levels - 1))
  }

  spans
}

// Returns each thing that was inside the carrier, with the outermost first.
pub fn contents(
  records: Records,
  carrier: Str,
  during: Period,
  levels: Size = all_levels,
) -> List<Span> {
  decreases levels
  claim every item: Text, moment: Moment {
    shows(result, item, moment)
      == (during.has(moment) and is_inside(records, item, carrier, moment, levels))
  }

  if levels == 0 { return [] }
  direct = direct_contents(records, carrier, during)
  var spans = copy direct
  for done, span in direct {
    invariant every item: Text, moment: Moment {
      shows(spans, item, moment)
        == (shows(direct, item, moment) or any held in direct[..done] {
          held.period.has(moment) and is_inside(records, item, held.code, moment, levels - 1)
        })
    }

    // allow(deep-input): There are only three levels.
    add_all(edit spans, contents(records, span.code, span.period, levels - 1))
  }

  prove every item: Text, moment: Moment {
    is_inside(records, item, carrier, moment, levels)
      == holds(records, carrier, item, moment, levels)
  } by {
    both_sides_agree(records, item, carrier, moment, levels)
  }

  spans
}

pub fn direct_carriers(records: Records, item: Str, during: Period) -> List<Span> {
  claim every carrier: Text, moment: Moment {
    shows(result, carrier, moment)
      == (during.has(moment) and is_directly_inside(records, item, carrier, moment))
  }

  cargo = records.get(item) else return []
  stays = unbroken(cargo.stays)
  var spans = List<Span>()
  for done, stay in stays {
    invariant every carrier: Text, moment: Moment {
      shows(spans, carrier, moment)
        == (during.has(moment) and any earlier in stays[..done] {
          earlier.carrier == carrier and earlier.period.has(moment)
        })
    }

    if stay.period.overlap(during) is some(period) {
      spans.push(Span { code: stay.carrier, period })
    }
  }

  spans
}

pub fn direct_contents(records: Records, carrier: Str, during: Period) -> List<Span> {
  claim every item: Text, moment: Moment {
    shows(result, item, moment)
      == (during.has(moment) and is_directly_inside(records, item, carrier, moment))
  }

  visitors = records.all_with_key(it => it.carrier, carrier).keys()
  var spans = List<Span>()
  for done, code in visitors {
    invariant every item: Text, moment: Moment {
      shows(spans, item, moment)
        == (visitors[..done].has(item)
          and during.has(moment)
          and is_directly_inside(records, item, carrier, moment))
    }

    add_all(edit spans, visits(records, code, carrier, during))
  }

  spans
}

fn visits(records: Records, code: Str, carrier: Str, during: Period) -> List<Span> {
  claim every item: Text, moment: Moment {
    shows(result, item, moment)
      == (item == code
        and during.has(moment)
        and is_directly_inside(records, item, carrier, moment))
  }

  direct_carriers(records, code, during)
    .filter(span => span.code == carrier)
    .map(span => Span { code, period: span.period })
}

fn add_all(edit spans: List<Span>, take more: List<Span>) {
  claim every code: Text, moment: Moment {
    shows(spans, code, moment) == (shows(old spans, code, moment) or shows(old more, code, moment))
  }

  spans.append(more)
}

// ## The questions that a notice asks

pub spec fn is_ever_inside(records: Records, item: Str, carrier: Str, during: Period) -> Bool {
  any moment: Moment {
    during.has(moment) and is_inside(records, item, carrier, moment, all_levels)
  }
}

pub fn was_inside(records: Records, item: Str, carrier: Str, during: Period) -> Bool {
  claim result == is_ever_inside(records, item, carrier, during)

  spans = journey(records, item, during)
  spans.any(span => span.code == carrier)
}

pub fn boxes_inside(records: Records, carrier: Str, during: Period) -> Set<Text> {
  claim every code: Text {
    result.has(code)
      == (records.row(code)?.kind == :box and is_ever_inside(records, code, carrier, during))
  }

  spans = contents(records, carrier, during)

  // No span is empty, so whatever is found was really inside at its start.
  prove every span in spans { shows(spans, span.code, span.period.start) }
  Set.of(spans.map(span => span.code).filter(code => records.get(code)?.kind == :box))
}
