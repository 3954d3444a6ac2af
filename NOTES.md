# Notes

## Rules that always hold

### Who may see and do what
- A **visitor** can only join, sign in, or ask for a new password.
- A **newcomer** has an account but no team. They see nothing of the office, and can't book.
- An **employee** is in one team. They see who has booked today and the days ahead, and book, cancel and undo only for themselves.
- Only a **manager** sets the desks, the shares and the cutoff, puts people in teams, and sees email addresses, past days, each team's usage and suggested shares. A manager books as anyone does, once they're in a team.
- Nobody reads someone else's notices, or is offered someone else's Undo.

### Desks
1. On no weekday, even a closed one, do the shares add up to more than the desks.
2. No day has more people at desks than it has desks.
3. Nobody has two bookings for one day.
4. Nobody waits while a desk is free.
5. Until the cutoff, someone whose team has some of its share left always gets a desk.
6. A booking displaces someone only if the office is full and the person who books is within their share. It displaces one person, who goes to the waiting list.
7. The person displaced is the latest borrower from the team furthest over its share. If teams tie, it's whichever of their borrowers booked last.
8. Nobody within their team's share is ever displaced.
9. After the cutoff, nobody loses a desk unless they give it up, whatever an old screen shows and whatever a manager changes.
10. A day that's over, in the office's present time zone, never changes.
11. Until its cutoff, a day has the office's present cutoff, and the present shares of its own weekday.
12. New shares or a change of team displace people in the order of rule 7, and never so that someone else can borrow.
13. A desk that comes free goes to whoever is next in line.
14. Only its owner, or a change of their team, makes or cancels a booking.

### The schedule
15. Nobody is told that they have a desk on a day while it's closed, and everyone booked on it is told that it's closed.
16. Closing a day, or reopening it, changes nobody's desk or place in line.
17. No change of schedule makes an open or booked day final at once, unless the manager confirmed that very day.

### Each weekday's shares
18. Changing only one weekday's shares changes nobody's desk, standing or notices on any other weekday.
19. A suggestion keeps each weekday's total of shares, and changes nothing until it's saved.

### Undo
20. An undo either puts the booking back with its original time, or changes nothing.
21. People can only undo their own last cancellation of a day, and nobody can get an earlier booking time than they really had.
22. Unless their team has share left, nobody's undo takes a desk from someone who had one just before the cancellation.

### Days that keep their figures
23. A manager is told, before saving, of every open day that will keep its old desks or shares. The save doesn't wait for that warning, which takes a moment to follow what's typed, or a cutoff that has just passed. So a manager who saves within that moment, as on a slow network, misses it.

### Usage
24. Usage counts no day that was closed when it last ended.

## Other rules

### Booking
- People can book any open day from today to the end of the fourth week, counting this one. If a booking would get less than its screen offered, it's refused with the reason, and the person can press again.
- A desk can be given up until midnight, even after it has been used.
- A team's first bookings for a day, up to its share, are within it. When one is canceled, the team's earliest borrower moves into the share. Desks that are in no team's share are for anyone to borrow.
- How far a team is over its share is counted in desks. One that's 3 over a share of 10 is further over than one that's 2 over a share of 1.
- Next in line is whoever booked first among those waiting whose team has some of its share left, or else whoever booked first. That's as things stand, so a canceled desk can go to a teammate ahead of someone who was shown before them.
- Someone who is displaced keeps the time of their booking. They're only shown as displaced if they had a desk before the change that left them waiting.
- Where the reader's team has a share of 0 on an open day, the calendar says that it has no share that day, even once they've booked. A day's screen and a refused booking say so too, and never that such a share is used.

### The cutoff
- The cutoff is on the calendar day before, so Monday's is on Sunday. From that very moment, the day is final.
- The cutoff, the end of a day and an undo's five minutes all go by the server's clock. If that's set back past a cutoff, borrowers can be displaced until the clock reaches it again, and someone within their share who was already waiting may go on waiting. The day may also keep its old shares, cutoff and record of being open until the manager next changes those.
- On a final day, a free desk can still be booked, and one that's given up still goes to the waiting list. Someone within their share who finds the office full waits, ahead of those who would be borrowing.
- New desks, shares or a new cutoff also reach a final day that nobody has ever booked, so only a booked day stays final under a later cutoff. Today is the exception: from 20:00 it keeps its figures, booked or not. That's done once an hour, so it's up to an hour later if the day was closed or had no teams at 20:00, or if the time zone isn't a whole number of hours from UTC.
- A save of the schedule only asks a question where rule 17 needs one, and names each day that's booked, or open under the new schedule. If the manager declines, nothing is saved, and the form keeps what they typed. This goes by the moment of saving, so a question that's left open can lead to another.

### The shares form
- The number of desks is one figure, and each team has a share for each of the seven weekdays. "All week" sets all seven, and a new team starts with 0. In data from before shares went by weekday, a team has its one share on all seven.
- The form marks closed weekdays, gives each weekday's unshared desks, and names each weekday that's over. It marks each figure that differs from the saved one, which a new team doesn't have.
- If two managers change one team's shares at once, even on different weekdays, the second to save is asked whose week to keep.
- It has two warnings, and neither stops the save. One names each date on which people would lose desks, and how many. The other is rule 23's, and gives each day's desks and how many are taken. That leaves out a day whose weekday's figures the edit doesn't change, or that already has the new ones. Renaming a team, or adding or removing one that has no share, changes no figure.

### Closed days and time zones
- A closed day takes no new bookings. Those already made stay until they're canceled, and desks still move by the usual rules, but nobody hears of that until it reopens. Whoever has booked it sees that their booking is kept, in place of their standing, and its screen shows everyone a plain list of who has booked, with no standings, queues, cutoff or counts of desks.
- A day that's over stays open or closed as it was when it last ended, whatever the schedule says later.
- Dates and the cutoff go by the office's time zone, so a new zone can end a day or bring one back. A day that it ends stays as it was, even if the same save closes or reopens it. One that it brings back can be seen, booked and canceled again, though it stays final if it was booked. It counts as closed or reopened by that save, if the schedule has closed or reopened it since it ended.

### Teams and accounts
- Someone who changes team has their bookings made afresh under the new one, except on final days. They go to the back of the line, so if the new team's share is used, anyone who was waiting gets their desk.
- Disabling an account takes the person out of their team and cancels their bookings, except for a desk on a final day. Nobody can cancel that one, so it stands empty even if others wait.
- Inviting someone again, before they've accepted, replaces their link, name, role and team.
- A team can only be removed once it has nobody in it.

### Notices and mail
- Whoever loses or gains a desk gets an email, and a notice on their calendar until they dismiss it or the day is over. So does everyone who has booked a day, from today on, when a save closes or reopens it, even a leaver who still has a desk. News of a reopening says whether they have a desk or are waiting.
- A person has one notice for each day, which is the latest. If there's more news within five minutes of an email about that booking, the next waits until there has been none for five minutes, and says how things stand then. It still tells of a reopening that hasn't been mailed.
- A notice's mail outlasts an outage of any length, until its day is over. The log tells of an outage, and of an address that the relay refuses, which is given up on. While the relay works and keeps up, it warns of nothing, even while a mail waits out its five minutes.

### Undoing a cancellation
- For five minutes after someone cancels their own booking, that day's card and screen offer them Undo, though their desk isn't held. It's gone once it's used, once they book that day again, or at five minutes exactly by the server's clock, which an open screen follows within a few seconds.
- Undo isn't offered, and is refused with the reason, while the day is closed, once it's over, or if their team has changed since they canceled, even if it has changed back. A screen that offered it for an earlier cancellation is refused too.
- The booking goes back under the team that it had, which is an earlier one if they moved after the day's cutoff. It takes its place in the order, even among bookings that have the same time, and the page says how they now stand.
- If a desk is free they get it. A teammate who moved into the share in their place goes back to borrowing, with no notice, though they were told "Nobody can displace you" meanwhile.
- In a full office, a booking that's within the share displaces a borrower until the cutoff, and rule 7 counts its desk in choosing whom, so it may not be the borrower who was shown first. Any other goes back on the waiting list, even if it had a desk. Until the cutoff, the undo is refused instead in three cases, and can be tried again until the five minutes are up:
  - Rule 7 picks someone whom rule 22 protects. The refusal says that someone else would lose their desk, and nobody is displaced in their stead. It goes by the person, even if they've booked afresh or changed team since. A cancellation that was saved before rule 22 existed protects everyone.
  - Rule 7 picks the teammate who moved into the share, whom rule 8 protects.
  - They would wait while a teammate who booked later has a desk, since a team's desks go to those who booked first.

### Usage and suggested shares
- Usage goes by the bookings that stand, including any that an undo put back. There's no check-in, so a booked desk counts as used even if nobody comes, and one that's given up doesn't, even if it was used.
- Each day is judged by the shares that it had. It counts for a team if the team had been made by the time that those were fixed, or booked it all the same.
- A team leaves a desk empty if it doesn't book that part of its share, whether or not another team borrows it. It's turned away on a day when anyone in it is left waiting.
- A team "keeps" borrowing, leaving desks empty or being turned away when it has done so at least twice, and on at least two in five of its days, either over the whole period or on any one weekday. Its row has the whole period's figures, and names each such weekday. A team can be on all three lists.
- Usage gives each team's present share and average bookings, waiting included, for each weekday. There's no average where no day counts for the team, and a closed weekday is left out unless some day of it counts.
- Shares are suggested from the chosen period, for each weekday by itself. A team with no average keeps its share, and if no team booked, all do. The other teams' shares are pooled, and divided in proportion to their exact averages. Each gets the whole part, and the desks left go one each to the largest fractions, with ties going to the team that's first on the form.
