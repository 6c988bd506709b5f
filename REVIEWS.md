# Reviews

## 9 January 2027, after "Move a whole load in one step"
This review found one bug. All that follows was seen in the built server, with times in UTC.

Each case starts as the ticket's do, two months earlier. Ann's A1 and A2 are on P1, in C1, and Bo's B1 is on P2, in C2. Both containers have been aboard S1 since 8 December 2026. S2 and S3 are empty.

### Bug: after a move is entered again with an earlier time, the next move doesn't last
**Input.** On 9 January at 07:59, staff use "Move everything" three times:
1. From S1 to S2, with the time left blank.
2. From S1 to S2 again, on 15 December at 10:00, since that's when it really happened. The containers have now been aboard S2, without a break, since 15 December.
3. From S2 to S3, on 20 December at 10:00.

**The right answer.** C1 and C2 are aboard S3 now, and S2 is empty. The ticket says that whatever was inside the first carrier at that minute goes into the second. NOTES.md ends an item's time in the second carrier only when "it was recorded as leaving the first", and nothing has these containers leaving S2. They were already aboard it on 20 December, so they aren't cargo that was loaded later.

**What it did.** The page said "2 containers were moved to S3.", with no warning. But S3's page showed "0 containers, with 0 boxes in all". Ann's cards showed S2, and her journey had "Aboard S3" from 20 December to 9 January at 07:59, and "Aboard S2" since then. A new notice about S3 covered no box and mailed nobody. One about S2 covered all three, and Ann and Bo were mailed a delay that wasn't theirs.

**A second form.** Give step 1 the time 25 December at 12:00, and do step 2. A move from S2 to S3 on 25 December at 12:00 should then go through. It's refused, with "C1, C2 went into S2 at that very minute", though they had been aboard for ten days.

### For the owner to decide
Each of these follows the ticket, NOTES.md or README.md, but could hurt someone.
- **A move leaves nowhere what staff had already unloaded by hand.** Unload C1 from S1 on 18 December, and then move S1 to S2 on 15 December. The page counts 2 containers, but C1 is aboard S2 only until the 18th. A notice about S2 from the 20th mailed Bo, and not Ann. This is NOTES.md's first open question.
- **Undoing a delivery can leave a box behind.** Deliver A1 on 21 December, move P1 to P2 on the 22nd, and undo the delivery. A1 is alone on P1, with no warning, and follows that pallet's notices. This is the second open question.
- **A move to the wrong carrier can't be put right in one step.** After S1 to S2, a move from S2 to S3 at the same minute is refused, so each item has to be corrected by itself. A move has no preview, and any mail that it causes goes at once.
- **A delay that's already over can't be given 0 days.** That takes "End the delay", which is refused once a notice has an end, and an update needs at least 1 day. So a manager who ends a 5-day delay with the estimate blank can never bring it below 1.
- **Overlapping delays are counted twice.** Notices of 5 and 3 days, about the same pallet and the same days, made a box 8 days late.
- **No time is too early.** A delivery in the year 0027 was accepted, and its sender was mailed "delivered on 15 February 0027".
- **An overdue box can have the badge "No time was lost",** above "Overdue: was expected on Jan 1, 2027", if its only notice ended with 0 days.

### What else was tried, with nothing wrong
- 1,800 random moves, loadings, deliveries, undoings, notices and endings, against a separate minute-by-minute model of places, coverage and expected days. It disagreed only on moves like those in the bug.
- In Chromium: a scanned, a retyped and an unregistered target, a date with no time, forms left open during someone else's move, a correction in the hour that repeats when clocks go back, and a final estimate of 0 days.
- A sender and a visitor calling the staff's routes, and asking for another's box. A box given away while its sender had it open.
- Eight moves of one load at once, and then a kill with mail waiting. Data and waiting mail from the release before moves.
- Control characters and the longest text in a notice, odd addresses, and a relay that puts off or refuses 40 addresses while taking others.
- 24 voyages of 4,000 boxes, with 192 notices. The slowest call, a delivery of 4,000 boxes, took 0.7 s, and so did a restart.
