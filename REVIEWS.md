# Reviews

## 2027-01-08, at bf2a7ce

Two bugs, both small. I found no lost data, overbooking, panic or slow call.

The cases use the ticket's office unless they say otherwise: UTC, a cutoff of 17:00, and 4 desks, with shares of 2 for A (Ann, Bo, Cy) and B (Ed, Flo, Gus). Each starts at 10:00 on Monday, March 1, 2027.

### What I tried
- **On the built server:** about 15,000 random bookings, cancellations, undos, new shares, changes of team and closures, on a final day and an open one, with the desk and share rules checked after each and a kill every 2,500. Then eight callers at once, and calls from a stranger.
- **Failures:** a mail relay that was down, slow, and refused one address, with a restart meanwhile. The other mails arrived. A second server on the same data, and a data file cut short, were both refused.
- **Size:** 1,500 people in 50 teams, each booked on 8 days. A cancellation took 0.04 s, and the slowest change by a manager 2.5 s (one run each).
- **In scenes:** a double click, undoing twice over, a dialog left open while the booking changed, odd shares, dates and addresses, inviting an address that's in use, Undo on a phone, and the gaps listed below.

### Bugs

**1. Someone who changed team before they canceled gets no Undo.**
- Input: Ann, Bo, Ed, Flo, Cy and Gus book today, in that order, so Cy waits first and Gus second. The manager moves Cy to B. The day is past its cutoff, so Cy's booking stays as it is. At 10:30 Cy leaves the waiting list.
- Right answer: Cy is offered Undo for five minutes, and it makes Cy first again, as it does without the move. The ticket only refuses someone whose team has changed *since* they canceled.
- What happened: neither the card nor the day's screen offers Undo, and joining again puts Cy behind Gus. Giving up a desk goes the same way, and a direct call to undo that is refused with "Your team has changed since you canceled", which is untrue.

**2. A day that a new time zone brings back is recorded as it first ended, though it has since been opened or closed.**
- Input: Ann books today, and the manager makes it a holiday. At 01:00 on Tuesday the manager removes the holiday, and then sets the zone to America/New_York, where it's still Monday. Ann is told that the office is open again, and Bo and Cy book, with Cy borrowing. Six hours pass.
- Right answer: Monday counts in Usage, and its screen has the standings. It was open when it ended, and NOTES.md says that such a day "counts as closed or reopened by that save".
- What happened: Usage has no days, so Cy's borrowing is missing, and Monday's screen is a closed day's plain list. The reverse is wrong too: if Monday was open, and the holiday is added at 01:00 before the zone is changed, Ann is told that it's closed, yet Usage counts it.

### For the owner to decide
I saw each of these. All but the first follow from a line in NOTES.md or README.md, or were noted by an earlier session.

1. **A cancellation and its undo can cost a bystander their desk.** With shares of 1 each, Ann, Bo, Cy, Ed and Flo book Thursday, so Flo waits. Ann gives up her desk, and Flo gets it. Flo is now listed first to be displaced, and Cy reads "no team has enough share left to displace you". Ann undoes, and Cy is displaced while Flo keeps the desk. That's rule 7 with Ann's desk counted, but not what the screen foretold. A team can also do it on purpose: if Ann, Ed, Flo, Gus and Bo book, Ann's cancellation and undo seat her teammate Bo and displace Gus. Should an undo take the desk back from whoever got it?
2. **In a full office, Undo is offered but often doesn't give the desk back.** This is the first open question in NOTES.md.
   - Ann, Bo, Ed, Flo and Cy book Thursday. Ann gives up her desk, Cy gets it, and her undo is refused.
   - With shares of 1 each, Ann, Bo, Cy, Ed and Flo book. Bo gives up his borrowed desk, and his undo is refused because of "the teammate who now has your place", though the desk went to Flo in B. He loses his booking's time too.
   - After the cutoff, if anyone was waiting, the undo only gives a place on the waiting list.
3. **"Nobody can displace you" can be untrue for five minutes.** In the ticket's first case Cy reads it, and is displaced after Ann's undo. This is the second open question.
4. **A closed day has no Undo.** One tap on "Cancel booking" loses a place that was being kept for a reopening. It only asks first if the day is full.
5. **Whoever is shown first on the waiting list may not get the next desk.** Ann, Bo, Ed, Flo, Gus and Cy book Thursday. Ann cancels, and Cy, who was second, gets the desk.
6. **Usage can be made to miss things.** A borrower who gives up today's desk at 22:00 takes it out of the figures. So does one who cancels yesterday after a new time zone brings it back. An unbooked day isn't counted if the server is off that evening.
7. **A leaver's final desk stays empty** while someone waits, and nobody can free it.
8. **Setting the server's clock back** by five minutes, two minutes after a cutoff, let a borrower be displaced. Setting it back also revives an Undo that had run out.
9. **Two small things on the page.** A manager's own booking on a past day has a "Give up desk" button, which is refused. A reload loses unsaved shares that were typed under "All week", though the page says so.

## 2027-01-08, a second review, at 994d53a

I found no new bug. The code hasn't changed since the review above, so its two bugs are still open. The cases use the same office and start.

### What I tried
- **The built server's page in Chromium:** double clicks and double taps, browsers in far time zones and other languages, odd office zones, long and odd names on a phone, a holiday with a two-digit year, and saving shares on a slow network before the warning had come.
- **Managers' screens:** two managers editing the shares or the schedule at once, a suggestion that changed while it was being edited, and People's rows moving under an open dialog.
- **Accounts:** odd addresses, invitations that were disabled, withdrawn or expired, two managers demoting each other at once, and a session that ran out in an open tab.
- **Running it:** an upgrade from 41dd194 with bookings, notices and an invitation, which were all kept. A shares form from before it saved nothing. Going back was refused. So were a missing data folder and writes to one that was replaced while in use, and one behind a link worked. I couldn't try `stet deploy docker` or a backup, since this toolchain lacks the tool for them.
- **Size (one run each):** 10,000 accounts in 100 teams. With 1,000 people on all 16 open days, a calendar took 5 ms and the slowest change by a manager 2.1 s. A booking slows as its day fills, from 8 ms at 1,000 bookings to 0.2 s at 5,500, where I stopped.

### For the owner to decide
I saw each of these. The first four follow from lines in NOTES.md or README.md.

1. **Taking desks away doesn't reach a final day, and the shares form doesn't say so.** Ann books Tuesday. At 17:30 the manager cuts the office to 2 desks, with shares of 1, and only reads "The shares are saved." Bo, Ed and Flo then each get a desk for Tuesday, so four people come for two desks. Should the form name the days that keep their old figures, or should their free desks go?
2. **Reopening a day after its cutoff can cost a team its whole share.** With 3 desks, and shares of 1 for A and 2 for B, Ann, Bo and Cy book Tuesday. The manager closes it at 10:00, so B can't book, and reopens it at 18:00. Ed can only wait, while two borrowers keep B's desks.
3. **Closing a weekday also closes today, after it has been used.** Ann, Bo and Cy book today. At 19:00 the manager unticks Mondays, meaning from next week. All three are mailed, and the day drops out of Usage.
4. **One booking is enough for a drastic suggestion.** With shares of 50 each, Ed's is the only booking for Thursday. "Booked ahead" suggests 100 for B on Thursdays, and 0 for A. Should a suggestion need more to go on?
5. **From 20:00, today keeps its shares even if nobody has booked it.** At 20:30 the manager goes from 4 desks to 8. Tuesday, which is also unbooked and past its cutoff, has 8, but today still has 4. The code means this, but NOTES.md says that new shares apply to any day "that nobody has ever booked", so one of them should change.
6. **A notice mail that was sent sets off a false alarm in the log.** Flo displaces Cy, whose mail goes at once. Two minutes later the log says of notice_mails that "whatever should handle it is down", and at five that it has recovered. A real outage gets the same warning, and matters: after four days without a relay, a displaced person's mail was never sent, though their day was still nearly two weeks off. After two days it was.
