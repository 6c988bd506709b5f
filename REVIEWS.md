# Reviews
Each review describes the code as it was on its day. The bugs below have been fixed, and NOTES.md has the rule for each point that was left to the owner.

## 9 January 2027, after "Move a whole load in one step"
This review found one bug. All that follows was seen in the built server, with times in UTC.

Each case starts as the ticket's do, two months earlier. Ann's A1 and A2 are on P1, in C1, and Bo's B1 is on P2, in C2. Both containers have been aboard S1 since 8 December 2026. S2 and S3 are empty.

### Bug: after a move is entered again with an earlier time, the next move doesn't last
**Input.** On 9 January at 07:59, staff use "Move everything" three times:
1. From S1 to S2, with the time left blank.
2. From S1 to S2 again, on 15 December at 10:00, since that's when it really happened. The containers have now been aboard S2, without a break, since 15 December.
3. From S2 to S3, on 20 December at 10:00.

**The right answer.** C1 and C2 are aboard S3 now, and S2 is empty. The ticket says that whatever was inside the first carrier at that minute goes into the second. NOTES.md ends an item's time in the second carrier only when "it was recorded as leaving the first", and nothing has these containers leaving S2. They were already aboard it on 20 December, so they aren't cargo that was loaded later.

**What it did.** The page said "2 containers were moved to S3.", with no warning. But S3's page showed "0 containers, with 0 boxes in all". Ann's cards showed S2, and her journey had "Aboard S3" from 20 December to 9 January at 07:59, and "Aboard S2" since then. A new notice about S3 covered no box and mailed nobody. One about S2 covered all three, and Ann and Bo were mailed a delay that wasn't theirs.

**A second form.** Give step 1 the time 25 December at 12:00, and do step 2. A move from S2 to S3 on 25 December at 12:00 should then go through. It's refused, with "C1, C2 went into S2 at that very minute", though they had been aboard for ten days.

### For the owner to decide
Each of these follows the ticket, NOTES.md or README.md, but could hurt someone.
- **A move leaves nowhere what staff had already unloaded by hand.** Unload C1 from S1 on 18 December, and then move S1 to S2 on 15 December. The page counts 2 containers, but C1 is aboard S2 only until the 18th. A notice about S2 from the 20th mailed Bo, and not Ann. This is NOTES.md's first open question.
- **Undoing a delivery can leave a box behind.** Deliver A1 on 21 December, move P1 to P2 on the 22nd, and undo the delivery. A1 is alone on P1, with no warning, and follows that pallet's notices. This is the second open question.
- **A move to the wrong carrier can't be put right in one step.** After S1 to S2, a move from S2 to S3 at the same minute is refused, so each item has to be corrected by itself. A move has no preview, and any mail that it causes goes at once.
- **A delay that's already over can't be given 0 days.** That takes "End the delay", which is refused once a notice has an end, and an update needs at least 1 day. So a manager who ends a 5-day delay with the estimate blank can never bring it below 1.
- **Overlapping delays are counted twice.** Notices of 5 and 3 days, about the same pallet and the same days, made a box 8 days late.
- **No time is too early.** A delivery in the year 0027 was accepted, and its sender was mailed "delivered on 15 February 0027".
- **An overdue box can have the badge "No time was lost",** above "Overdue: was expected on Jan 1, 2027", if its only notice ended with 0 days.

### What else was tried, with nothing wrong
- 1,800 random moves, loadings, deliveries, undoings, notices and endings, against a separate minute-by-minute model of places, coverage and expected days. It disagreed only on moves like those in the bug.
- In Chromium: a scanned, a retyped and an unregistered target, a date with no time, forms left open during someone else's move, a correction in the hour that repeats when clocks go back, and a final estimate of 0 days.
- A sender and a visitor calling the staff's routes, and asking for another's box. A box given away while its sender had it open.
- Eight moves of one load at once, and then a kill with mail waiting. Data and waiting mail from the release before moves.
- Control characters and the longest text in a notice, odd addresses, and a relay that puts off or refuses 40 addresses while taking others.
- 24 voyages of 4,000 boxes, with 192 notices. The slowest call, a delivery of 4,000 boxes, took 0.7 s, and so did a restart.

## 9 January 2027, a second review of the same code
This review looked where the first didn't, and found two more bugs. The first review's bug is still there. Cases start as they do above, and were seen in the built server and Chromium unless they say otherwise.

### Bug 1: after a click on a suggestion, a scan is lost and another box is chosen or dropped
**Input.** Cy's D1 and D2 and Dee's E1 are registered, and have never been loaded. Staff open "Load boxes" on P2's page. They click the suggestion D2 by mistake, and click it again to take it back. They scan E1, which types its code and Enter. They give 20 December at 10:00, and press "Load".

**The right answer.** E1 is on P2, and D2 isn't. The form says "Scan, type or paste their codes", and README.md says that the suggestions are buttons so that a scanner's Enter won't pick one.

**What it did.** It loaded D2 and not E1, and said "Loaded into P2." A notice about P2 from 21 December then mailed Cy a delay that wasn't his, and Dee got nothing. There was one chip for the one scan, and its code was the only sign of the mistake.

**Other forms.** Scan D1, click D2 and scan E1: only D1 is loaded. In "Unload boxes" on P1, click A1 and scan A2: neither is chosen.

### Bug 2: some refused mail is never given up
This is a small one.

**Input.** The relay answers Bo's address with 554, and a notice that covers B1 is released. After 61 days with no more news, the relay starts to take his mail. This was a scene, with its simulated clock.

**The right answer.** The mail was given up at 30 days, so Bo gets nothing. NOTES.md says, "If the relay refuses its address or its text, it's tried until its latest news is 30 days old", and README.md says that such a mail is given up. That's what happens with 550, 551, 552 and 553.

**What it did.** The notice counted Bo's mail as refused, but it was still being tried. On day 61 he got "Delay: Storm".

The built server does the same. I gave it waiting mail that an altered copy had dated 40 days back. It gave up at once after `550 5.1.1` and `554 5.6.0`, but tried again, and later sent the mail, after each of these:
- For the address, `550 5.4.1 Recipient address rejected`, `554 5.7.1 Recipient address rejected` and `554 no such account`.
- For the text, `550 5.7.1 rejected as spam` and `554 5.7.1 rejected as spam`.

### Another way to the first review's bug
Unload C1 from S1 on 20 December at 10:00 by mistake, and load it back at that same minute, so that it never left. Then move S1 to S2 on 15 December. Both containers should be aboard S2 now. The move counts 2, but C1 is back aboard S1 from the 20th.

### For the owner to decide
- **A late update replaces a final estimate.** One manager has "Post an update" open, with 9 days, while another ends the delay with 0. The update goes out with no warning. Senders are mailed "No time was lost", and then "This delay is over." with 9 days and "Still waiting".
- **A box is still counted as held up once it has left the delayed ship.** Move a ship's load to another while its notice has no end, and the board counts all of those boxes until a manager ends it.
- **Any correction stops an undoing from putting a box back.** Deliver a box from its pallet, correct only the day that it was loaded, and undo the delivery. It's on no pallet, so it misses later notices, and the dialog doesn't warn of that.
- **A scanner has to end each code with just one Enter.** With two, the batch is saved after its first box. With Tab, only the first box is chosen. The page says "Loaded into P3.", with no count.
- **A sender whose boxes are overdue reads "Good news: there are no delays to report."** on the same screen, if no notice has covered them.

### What else was tried, with nothing wrong
- Accounts: inviting a member, inviting again with another role, staff acting on an invited admin, a replaced or disabled invitation's link, demoting someone whose page is open, and restarts with another ADMIN_EMAIL.
- Forms: five corrections and two labels that clash with someone else's change, Back with a dialog open, a reload and a sign-out with text typed, and a delivery while offline. Also 40 fast scans, a label scanned twice, odd estimates, a time that the clocks skip, and years from 0001 to 275760. The page refuses years such as 0001 and 0202.
- Screens: a phone's width, Manila's and Los Angeles's time, HTML in a headline, a 30-character code with spaces, a search with accents, and odd page numbers.
- Size, in Chromium: a ship of 4,000 boxes, a pasted delivery of 3,600, and a sender with 1,000. Nothing took a second.
- Mail: 1,500 senders, of whom the relay refused or put off 300, in six ways. Also new mail during 15 minutes of retries to 300 bad addresses, which waited 40 s at most.
- Data: three releases older than the one that the first review tried, each with mail waiting, and with and without the sample. Also a second server on the same folder, and a data file cut short.
