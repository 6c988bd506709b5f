// The boxes' destination, which is eight hours ahead of UTC all year round.
import time { Date }

pub const offset = 8h

pub fn day_at(moment: Moment) -> Date { time.date(moment + offset) }
