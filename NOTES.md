# Notes

## Open questions
None.

## Rules that always hold
1. A released notice covers exactly the boxes that were inside its carrier at some moment of its period, at any depth.
2. Nothing is ever directly inside two carriers at once, and a box is in none from the minute of its delivery.
3. A sender sees nothing about anyone else's boxes, and no notice that never covered one of theirs. No mail names a box that isn't its reader's when it's written.
4. A sender who was told of a delay gets a retraction if their box turns out to have been elsewhere. The notice doesn't just vanish.
5. Only a manager writes, releases or withdraws a notice, and they release the one that they previewed. If its words or its boxes have changed since, nothing goes out.
6. A released notice is never reworded or deleted. It can be added to, ended or withdrawn, each with a post. An end is never moved or undone, and a withdrawal is final.
7. Only staff load, unload or move cargo, correct its records, or record or undo a delivery. Each such change is logged for good, with who made it, when, and what it removed and added.
8. Nothing is recorded as loaded, unloaded, moved or delivered in the future.
9. Whoever has news is sent a mail that was written after it, so merging mail loses nothing.
10. If a box on a released notice has no mark, the relay has taken its sender's latest news. That leaves out an address that ends in .invalid, and mail that an older release gave up.
11. A box's expected day is its due day plus the latest estimate of exactly the notices that cover it.
12. A move changes nothing about where anything was before its minute. From that minute, with no gap, each moved item is in the second carrier until it really left the first.
13. A scan adds the code that was scanned, and no other, whatever was clicked before it.
14. If only a delivery has a box off its pallet, undoing it puts the box back. That's on whichever pallet its records now have it on until that minute, even after a move or a correction. Any other box stays off.

## Other rules

### Accounts
Each role may also do all that the ones above it may.

| Role | May |
|-|-|
| Visitor | Join, sign in, and reset a password |
| Sender | See their own boxes, where those have been, when they're expected or were delivered, and the notices about them, and mark a notice as read |
| Staff | Register boxes and carriers, change the loading records and deliveries, set due days, see all cargo and notices, and invite or disable senders |
| Manager | Write, release, update, end and withdraw notices, and disable staff |
| Admin | Give roles, demote or disable another admin, and load the sample data while there's no cargo |

- Someone who has been invited can't join by themselves. If the invitation has expired, staff have to send it again or withdraw it.
- A box belongs to the email address that staff give it, in any mix of capitals. Its sender needs no account to get mail, and sees the box on joining with that address.
- Labels and accounts take the same addresses. That leaves out one such as ann@gmail, and one with an invisible character or a letter that only stands for another, such as "ſ" for "s".

### Cargo
- Each box and carrier has a code of its own, which is kept in capitals. It can be removed only if no notice is about it and no loading record or delivery has used it, even one that was later corrected or undone. A box that has to stay can still be given to another address.
- Cargo goes only into the next size of carrier, so a loose box in a container is refused.
- Times are kept to the minute, and a screen shows them in the reader's time zone. A stay or a period includes its first minute and not its last, so a box that comes off at 10:00 misses a delay that starts at 10:00.
- An item that leaves a carrier and goes back into it at the same minute never left, however the records came to say so. That minute doesn't end a move, and isn't a loading that stops a move, an unloading or a delivery. A journey doesn't break there, though the log and the correction form may show two records. An item that was away for even a minute did leave.
- In a form that takes a batch, a click on a chosen code changes nothing. Its cross drops it, and Backspace puts the last one back in the field to be corrected.

### Moving a whole load
- "Move everything" takes whatever was directly inside a pallet, a container or a ship at one minute, and adds it to another of the same kind, with all that it holds. A blank time is now. There's no preview, and afterward the page says how many items were moved.
- Anything that left the first carrier at that minute, or was loaded into it later, isn't moved. An item that has since been unloaded or delivered is, and keeps its later records.
- A move doesn't take what's only later found to have been inside, from a loading that's entered late or a delivery that's undone. Staff can make the same move again, which takes just that item.
- A move is refused if nothing was inside then, or if any item was loaded into the first carrier at that very minute. That refusal names each such item. So a move to the wrong carrier is put right by correcting each item, and not by another move at the same minute.
- Each moved item's log gets one entry, "Moved", with its time in each carrier. If it had been loaded back at the move's own minute, the entry strikes out that loading in place of its time in the first. What it holds gets none.

### Delivery
- A batch is delivered at one time. That time is after the box itself last went on a pallet, and not before it last came off one. A box that's still on a pallet comes off then. One that was never loaded can be delivered at any past time.
- A delivered box can't be loaded or delivered again, and a correction has to end each of its stays by its delivery.
- Undoing a delivery takes a reason, and is refused if the delivery isn't the one on the screen.
- A delivered box keeps its notices, and is mailed their updates. Its card and pages have no delay badge. Nor does a sender's notice, once each of their boxes that it covers is delivered.

### Notices
- A period can't start or end in the future. A delay that's still going on has no end, and takes in whatever is loaded until a manager ends it.
- If a record shows, after the release, that another box was inside, its sender is told at once, with no second release.
- Every affected sender reads the same words, so the form warns against naming a person or a box.
- The board counts a box as held up until its notice ends or it's delivered, even once it has left that carrier.
- An estimate is from 1 to 365 days, and a blank one leaves the last one standing. The final estimate, which is given as a delay is ended, may also be 0 days. The notice then still covers its boxes, and its screens and mail say "No time was lost" in place of an estimate. A box's card says that only if no other notice has delayed the box.
- An update's estimate replaces even a final one, with no warning if its form was opened before the end. It can't be 0 days.

### Due and expected days
- These are days in the Philippines, where a day ends at 16:00 UTC. A new due day is at most 365 days before or after today. A label can keep one that has since grown older.
- Staff set, change or clear a due day on a box's label, and only they see it. Setting one for a carrier replaces that of each box that's inside it now, at any depth. A box that's loaded later doesn't get it.
- A box with no due day has no expected day. An expected day reads "or later" while a notice that covers the box has neither an estimate nor an end.
- Once its expected day is over, an undelivered box is overdue, and "was expected", on a screen and in a mail, even if its day reads "or later". That mails nobody. The board counts those boxes, and lists them by expected day and then by code.
- An overdue box's card says "Overdue" in place of "No delays" or "No time was lost", though a notice keeps its own words. A sender's screen that has an overdue box and no notice says "No delay has been reported yet." in place of "Good news".

### Mail
- A sender gets one mail for each notice that has news for them, and the notice is unread again. Once it's retracted for all of their boxes they get no more of its updates, though their screen still says when it ended.
- A notice's mail gives the expected day or the delivery of each box that it names, even in a retraction. If any of those is affected, it gives the delay's start and any end, in Philippine time (UTC+8). If the delay has ended, such a mail opens with "This delay is over." and says "affected", and a subject that would have begun "Delay" begins "Past delay". Every date in a mail has its year.
- A sender gets one mail about due days and deliveries, which names just their boxes with such news. Its subject is "Correction" if it tells of a lost box, or if a delivery was undone since their last such mail, even if the box has been delivered again. Otherwise it's "Delivered" if each box that it names is, and else "On the way".
- News joins any mail that's still waiting for the same sender and topic, and goes with that mail's next try, under the subject for its latest news. News that comes while the mail is being sent gets another, afterward. A crash may repeat a mail.
- A mail that can't go is tried again, at least hourly, for as long as the relay is down, puts it off, or refuses our login or our own address. If the relay refuses its address or its text for good, with whatever code, it's tried until its latest news is 30 days old. A reply that means a login is needed (530, 534, 535 or 538), a command out of turn (503) or a spent quota (5.4.5) isn't such a refusal.
- Staff see the mark "Mail waiting" until the relay has taken a sender's latest news. It's "Mail refused" once the relay rejects the mail, and not if it only puts it off. That stays, even after the app gives up, until the relay takes one. Senders see no marks.
- The mark for a notice's mail is on each of that sender's boxes in its list, which staff can narrow to either mark. The notice, and its tile or its row on the board, say how many senders have each, unless there are none. The mark for a mail about due days and deliveries is on the staff's page for each box that it would name.

### A box that goes to another address
- Its new sender is told of the notices that cover it, and the box has their mark. They see its old retractions, but are mailed those only if the box was theirs before, while it had a notice.
- The old sender stops seeing the box. They're mailed once for each notice that covers it, or whose retraction for it they haven't been mailed. That mail's subject begins "Correction" if a box of theirs is still affected, and otherwise "Retracted".
- If they have other boxes in that notice, it also has the usual mail about those. If not, it has the notice's first words, with no updates, estimate or period, and isn't counted in the marks.
- If the box has a due day, a delivery or unmailed news of those, both senders get a mail about due days and deliveries. The old sender gets one if such a box is removed, too.
- Either kind of mail tells the old sender only that a box is no longer registered to their address, and names neither the box nor its new sender. It leaves that out if the box is theirs again by then.
- A box that comes back to an address with no due day, delivery or unmailed news of those sends no mail about them, even if its delivery was undone while it was away.
