# Reviews

## 2027-01-08, at bf2a7ce

Two bugs, both small. I found no lost data, overbooking, panic or slow call.

The cases use the ticket's office unless they say otherwise: UTC, a cutoff of 17:00, and 4 desks, with shares of 2 for A (Ann, Bo, Cy) and B (Ed, Flo, Gus). Each starts at 10:00 on Monday, March 1, 2027.

### What I tried
- **On the built server:** about 15,000 random bookings, cancellations, undos, new shares, changes of team and closures, on a final day and an open one, with the desk and share rules checked after each and a kill every 2,500. Then eight callers at once, and calls from a stranger.
- **Failures:** a mail relay that was down, slow, and refused one address, with a restart meanwhile. The other mails arrived. A second server on the same data, and a data file cut short, were both refused.
- **Size:** 1,500 people in 50 teams, each booked on 8 days. A cancellation took 0.04 s, and the slowest change by a manager 2.5 s (one run each).
- **In scenes:** a double click, undoing twice over, a dialog left open while the booking changed, odd shares, dates and addresses, inviting an address that's in use, Undo on a phone, and the gaps listed below.

### Bugs

**1. Someone who changed team before they canceled gets no Undo.**
- Input: Ann, Bo, Ed, Flo, Cy and Gus book today, in that order, so Cy waits first and Gus second. The manager moves Cy to B. The day is past its cutoff, so Cy's booking stays as it is. At 10:30 Cy leaves the waiting list.
- Right answer: Cy is offered Undo for five minutes, and it makes Cy first again, as it does without the move. The ticket only refuses someone whose team has changed *since* they canceled.
- What happened: neither the card nor the day's screen offers Undo, and joining again puts Cy behind Gus. Giving up a desk goes the same way, and a direct call to undo that is refused with "Your team has changed since you canceled", which is untrue.

**2. A day that a new time zone brings back is recorded as it first ended, though it has since been opened or closed.**
- Input: Ann books today, and the manager makes it a holiday. At 01:00 on Tuesday the manager removes the holiday, and then sets the zone to America/New_York, where it's still Monday. Ann is told that the office is open again, and Bo and Cy book, with Cy borrowing. Six hours pass.
- Right answer: Monday counts in Usage, and its screen has the standings. It was open when it ended, and NOTES.md says that such a day "counts as closed or reopened by that save".
- What happened: Usage has no days, so Cy's borrowing is missing, and Monday's screen is a closed day's plain list. The reverse is wrong too: if Monday was open, and the holiday is added at 01:00 before the zone is changed, Ann is told that it's closed, yet Usage counts it.

### For the owner to decide
I saw each of these. All but the first follow from a line in NOTES.md or README.md, or were noted by an earlier session.

1. **A cancellation and its undo can cost a bystander their desk.** With shares of 1 each, Ann, Bo, Cy, Ed and Flo book Thursday, so Flo waits. Ann gives up her desk, and Flo gets it. Flo is now listed first to be displaced, and Cy reads "no team has enough share left to displace you". Ann undoes, and Cy is displaced while Flo keeps the desk. That's rule 7 with Ann's desk counted, but not what the screen foretold. A team can also do it on purpose: if Ann, Ed, Flo, Gus and Bo book, Ann's cancellation and undo seat her teammate Bo and displace Gus. Should an undo take the desk back from whoever got it?
2. **In a full office, Undo is offered but often doesn't give the desk back.** This is the first open question in NOTES.md.
   - Ann, Bo, Ed, Flo and Cy book Thursday. Ann gives up her desk, Cy gets it, and her undo is refused.
   - With shares of 1 each, Ann, Bo, Cy, Ed and Flo book. Bo gives up his borrowed desk, and his undo is refused because of "the teammate who now has your place", though the desk went to Flo in B. He loses his booking's time too.
   - After the cutoff, if anyone was waiting, the undo only gives a place on the waiting list.
3. **"Nobody can displace you" can be untrue for five minutes.** In the ticket's first case Cy reads it, and is displaced after Ann's undo. This is the second open question.
4. **A closed day has no Undo.** One tap on "Cancel booking" loses a place that was being kept for a reopening. It only asks first if the day is full.
5. **Whoever is shown first on the waiting list may not get the next desk.** Ann, Bo, Ed, Flo, Gus and Cy book Thursday. Ann cancels, and Cy, who was second, gets the desk.
6. **Usage can be made to miss things.** A borrower who gives up today's desk at 22:00 takes it out of the figures. So does one who cancels yesterday after a new time zone brings it back. An unbooked day isn't counted if the server is off that evening.
7. **A leaver's final desk stays empty** while someone waits, and nobody can free it.
8. **Setting the server's clock back** by five minutes, two minutes after a cutoff, let a borrower be displaced. Setting it back also revives an Undo that had run out.
9. **Two small things on the page.** A manager's own booking on a past day has a "Give up desk" button, which is refused. A reload loses unsaved shares that were typed under "All week", though the page says so.
