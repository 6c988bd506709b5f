# Notes

## Open questions
None.

## Rules that always hold
1. A released notice covers exactly the boxes that were inside its carrier at some moment of its period, at any depth.
2. Nothing is ever directly inside two carriers at once.
3. I see nothing about anyone else's boxes, and no notice that never covered one of mine.
4. If I was told of a delay and my box turns out to have been elsewhere, I get a retraction. The notice doesn't just vanish.
5. A manager releases the notice that they previewed. If its words or its boxes have changed since, nothing goes out.
6. A released notice is never reworded or deleted. It can be added to, ended or withdrawn, each with a post. An end is never moved or undone, and a withdrawal is final.
7. Only staff change the loading records, and each change is logged for good, with who made it, when, and what it removed and added.
8. Only a manager writes, releases or withdraws a notice.
9. Nothing is recorded as loaded, unloaded, moved or delivered in the future.
10. Merging loses nothing: whoever has news is sent a mail that was written after it.
11. No mail names a box that isn't its reader's when it's written.
12. If a box on a released notice has no mark, the relay has taken its sender's latest news. That leaves out an address that ends in .invalid, and mail that an older release gave up.
13. From the minute of its delivery, a box is in no carrier.
14. An expected day counts exactly the notices that cover its box.
15. Only staff record or undo a delivery, and each is logged for good.
16. A move changes nothing about where anything was before its minute.
17. From that minute, with no gap, each moved item is in the second carrier until it really left the first.
18. Only staff move cargo, and each move is logged for good.
19. A scan adds the code that was scanned, and no other.
20. If only a delivery has a box off its pallet, undoing it puts the box back.

## Who may do what
Each role may also do all that the ones above it may.

| Role | May |
|-|-|
| Visitor | Join, sign in, and reset a password |
| Sender | See their own boxes, where those have been, when they're expected or were delivered, and the notices about them, and mark a notice as read |
| Staff | Register boxes and carriers, record and correct loading, move whole loads, set due days, record and undo deliveries, see all cargo and notices, and invite or disable senders |
| Manager | Write, release, update, end and withdraw notices, and disable staff |
| Admin | Give roles, demote or disable another admin, and load the sample data while there's no cargo |

## Other rules
- A box belongs to the email address that staff give it, in any mix of capitals. Its sender needs no account to get mail, and sees the box on joining with that address. Labels and accounts take the same addresses. That leaves out one such as ann@gmail, and one with an invisible character or a letter that only stands for another, such as "ſ" for "s".
- Each box and carrier has a code of its own, which is kept in capitals. It can be removed only if no notice is about it and no loading record or delivery has used it, even one that was later corrected or undone. A box that has to stay can still be given to another address.
- A box goes on a pallet, a pallet in a container, and a container on a ship. A loose box in a container is refused.
- An item that leaves a carrier and goes back into it at the same minute never left, however the records came to say so. That minute doesn't end a move, and isn't a loading that stops a move, an unloading or a delivery. A journey doesn't break there, though the log and the correction form may show two records. An item that was away for even a minute did leave.
- In each form that takes a batch, a click that chooses or drops codes leaves the field ready for the next scan. So does a click on a chosen code, which changes nothing. Its cross drops it, and Backspace puts the last one back in the field to be corrected.
- A period can't start or end in the future. A delay that's still going on has no end, and takes in whatever is loaded until a manager ends it.
- The board counts a box as held up until its notice ends or it's delivered, even once it has left that carrier.
- If a record shows, after the release, that another box was inside, its sender is told at once, with no second release.
- Nobody checks what a manager writes. Every affected sender reads the same words, so the form warns against naming a person or a box.
- Times are kept to the minute, and a screen shows them in the reader's time zone. A stay or a period includes its first minute and not its last, so a box that comes off at 10:00 misses a delay that starts at 10:00.
- A sender gets one mail for each notice that has news for them, and the notice is unread again. Once it's retracted for all of their boxes they get no more of its updates, though their screen still says when it ended.
- If any of its reader's boxes is affected, a mail gives the delay's start and any end, in Philippine time (UTC+8). Every date in a mail has its year. If the delay has ended, such a mail opens with "This delay is over." and says "affected", and a subject that would have begun "Delay" begins "Past delay".
- News joins any mail that's still waiting for the same sender and notice, and goes with that mail's next try, under the subject for its latest news. News that comes while the mail is being sent gets another, afterward. A crash may repeat a mail.
- A mail that can't go is tried again, at least hourly, for as long as the relay is down, puts it off, or refuses our login or our own address. If the relay refuses its address or its text for good, with whatever code, it's tried until its latest news is 30 days old. A reply that means a login is needed (530, 534, 535 or 538), a command out of turn (503) or a spent quota (5.4.5) isn't such a refusal.
- In a notice's list, staff see "Mail waiting" on each of a sender's boxes until the relay has taken their latest news. It's "Mail refused" once the relay rejects the mail, and not if it only puts it off. That stays, even after the app gives up, until the relay takes one. A box whose address is changed has its new sender's mark. Senders see no marks.
- Staff can narrow that list to either mark. The notice, and its tile or its row on the board, say how many senders have each, unless there are none.
- Someone who has been invited can't join by themselves. If the invitation has expired, staff have to send it again or withdraw it.
- If a box's address is changed, its new sender is told of the notices that cover it. They see its old retractions, but are mailed those only if the box was theirs before, while it had a notice.
- The old sender stops seeing the box. They're mailed once for each notice that covers it, or whose retraction for it they haven't been mailed, unless the box is theirs again by then. That mail says that a box is no longer registered to their address, and names neither the box nor its new sender. Its subject begins "Correction" if a box of theirs is still affected, and otherwise "Retracted".
- If they have other boxes in that notice, it also has the usual mail about those. If not, it has the notice's first words, with no updates, estimate or period, and isn't counted in the marks.

### Moving a whole load
- "Move everything" takes whatever was directly inside a pallet, a container or a ship at one minute, and puts it into another of the same kind at that minute, with all that it holds. A blank time is now. The page then says how many items were moved.
- Anything that left the first carrier at that minute, or was loaded into it later, isn't moved. The second keeps what it has.
- An item that has since been unloaded or delivered is still moved. It's in the second carrier until it left the first, and its later records stay.
- A move doesn't take what's only later found to have been inside, from a loading that's entered late or a delivery that's undone. Staff can make the same move again, which takes just that item.
- A move is saved whole or not at all. It's refused if its time is in the future, if nothing was inside then, or if any item was loaded into the first carrier at that very minute. That refusal names each such item.
- A move has no preview. A move to the wrong carrier is put right by correcting each item, since another at the same minute is refused.
- Each moved item's log gets one entry, "Moved", with its time in each carrier. If it had been loaded back at the move's own minute, the entry strikes out that loading in place of its time in the first. What it holds gets none.
- The notices follow, as they do a correction, and nobody else is mailed. Due days and deliveries stay as they are.

### Due and expected days
- These are days in the Philippines, where a day ends at 16:00 UTC. A new due day is at most 365 days before or after today. A label can keep one that has since grown older.
- Staff set, change or clear a due day on a box's label. Setting one for a carrier replaces that of each box that's inside it now, at any depth. A box that's loaded later doesn't get it.
- A box's expected day is its due day plus the latest estimate of each released notice that covers it. It reads "or later" while one of those has neither an estimate nor an end. With no due day, it has none. Only staff see the due day itself.
- Ending a delay takes a final estimate. Left blank, the last one stands. It may be 0 days, where any other estimate is from 1 to 365. The notice then still covers its boxes and adds nothing to their expected day, and its screens and mail say "No time was lost" in place of an estimate. A box's card says that only if no other notice has delayed the box, and it isn't overdue.
- A delay that has ended can't be given 0 days later. An update's estimate replaces even a final one, with no warning if its form was opened before the end.
- Once its expected day is over, an undelivered box is overdue, and "was expected", on a screen and in a mail, even if its day reads "or later". That mails nobody. Its card says "Overdue" in place of "No delays" or "No time was lost", though a notice keeps its own words. A sender's screen that has an overdue box and no notice says "No delay has been reported yet." in place of "Good news". The board counts those boxes, and lists them by expected day and then by code.

### Delivery
- A batch is delivered at one time, whole or not at all. That time is after the box itself last went on a pallet, and not before it last came off one. A box that was never loaded can be delivered, at any past time.
- A box that's still on a pallet comes off then, and the notices follow. A delivered box can't be loaded or delivered again, and a correction has to end each of its stays by its delivery.
- Undoing a delivery takes a reason, and is refused if the delivery isn't the one on the screen. If the delivery took the box off a pallet, it goes back on whichever pallet its records now have it on until that minute, even after a move or a correction. If they have it on none until then, it stays off. So does a box that the delivery didn't take off a pallet.
- A delivered box keeps its notices, and is mailed their updates. It isn't held up, and its card and pages have no delay badge. Nor does a sender's notice, once each of their boxes that it covers is delivered.

### Mail about due days and deliveries
- A notice's mail gives the expected day or the delivery of each box that it names, even in a retraction.
- When a due day is set, changed or cleared, or a delivery is recorded or undone, the sender gets one mail, which names just their boxes with such news. It waits, merges and is retried as a notice's mail is.
- Its subject is "Correction" if it tells of a lost box, or if a delivery was undone since their last such mail, even if the box has been delivered again. Otherwise it's "Delivered" if each box that it names is, and else "On the way".
- Its mark is on the staff's page for each box that it would name.
- If a box with a due day, a delivery or unmailed news of those is given away or removed, its old address is told only that a box is no longer registered there, unless it's theirs again by then. That joins any news of their other boxes. A new address gets the usual mail.
- A box that comes back to an address with no due day, delivery or unmailed news of those sends no such mail, even if its delivery was undone while it was away.
