# Notes

## Open questions
The brief leaves these open. Each says what the app does today. The first eight can harm someone, so they need the owner's answer before a release.

- **May a new cutoff or time zone make tomorrow final at once?** Yes, with no warning, and it can't be undone if tomorrow has been booked. So saving 5:00 for 17:00 costs every team its guarantee for that day. Instead, such a change could start from the day after.
- **Can a change of time zone bring back a day that's over?** Yes, if it's still that day in the new zone. Employees can then see it, and book or cancel for it, though a booked day stays past its cutoff. Instead the change could be refused until that day is over there too, but then a wrong zone couldn't always be put right at once.
- **Does a cutoff stay passed if the server's clock is set back?** No. A borrower who was told that their desk was safe can be displaced until the clock reaches the cutoff again. Instead a day could be locked for good, but then a clock that ran fast would lock days early.
- **Does someone who changes team keep their desk?** Not always. They go to the back of the line, so if the new team's share is used, anyone who was waiting gets the desk. Instead they could keep the time of their booking, which could push a new teammate out of the share.
- **Should a leaver's desk be freed after the cutoff?** It isn't, and nobody can cancel it, so it stands empty while others wait. Instead, being disabled could count as giving it up.
- **Should closing a day cancel its bookings?** It doesn't, and nobody is told. Someone who is waiting can even be mailed that they have a desk on it. Instead they could all be canceled and told, but reopening the day wouldn't bring their places back.
- **Can a desk be given up after it has been used?** Yes, until midnight, which takes it out of the manager's figures. So a team can hide its borrowing. Instead, canceling could end at some hour of the day.
- **Does a day that nobody booked count if the server is off from 20:00 to midnight?** No, so a server that's stopped each night understates the empty desks. Instead, missed days could be filled in later, though nobody could have booked during a long outage.
- **Is "furthest over its share" counted in desks, or in proportion?** In desks. A team that's 3 over a share of 10 is further over than one that's 2 over a share of 1.
- **Can a share differ by weekday?** No. A team has the same share on every day.
- **Who gets a desk that comes free?** Whoever booked first among those waiting whose team has some of its share left, or else whoever booked first. Someone who was displaced keeps the time of their booking.
- **What if someone within their share finds the office full after the cutoff?** They wait, ahead of those who would be borrowing.
- **When does a team "keep" borrowing, or leaving desks empty?** When it has done so at least twice in the chosen period, and on at least two days in five. A team can do both.
- **Does a desk count as empty if it's booked and nobody comes?** No. There's no check-in, so the manager's figures go by bookings.

## Rules that always hold

### Who may see and do what
- A **visitor** can only join, sign in, or ask for a new password.
- A **newcomer** has an account but no team. They see nothing of the office, and can't book.
- An **employee** is in one team. They see who has booked today and the days ahead, and book and cancel only for themselves.
- Only a **manager** sets the desks, the shares and the cutoff, puts people in teams, and sees email addresses, past days and each team's usage. A manager books as anyone does, once they're in a team.
- Nobody reads someone else's notices.

### Desks
1. The shares never add up to more than the desks.
2. No day has more people at desks than it has desks.
3. Nobody has two bookings for one day.
4. Nobody waits while a desk is free.
5. Until the cutoff, someone whose team has some of its share left always gets a desk.
6. A booking displaces someone only if the office is full and the person who books is within their share. It displaces one person, who goes to the waiting list.
7. The person displaced is the latest borrower from the team furthest over its share. If teams tie, it's whichever of their borrowers booked last.
8. Nobody within their team's share is ever displaced.
9. After the cutoff, nobody loses a desk unless they give it up, whatever an old screen shows and whatever a manager changes.
10. A day that's over, in the office's present time zone, never changes.
11. Until its cutoff, a day has the office's present shares and cutoff.
12. New shares or a change of team displace people in the order of rule 7, and never so that someone else can borrow.
13. A desk that comes free goes to whoever is next in line.
14. Only its owner, or a change of their team, makes or cancels a booking.

## Other rules
- A team's first bookings for a day, up to its share, are within it. When one is canceled, the team's earliest borrower moves into the share.
- A place on the waiting list is as things stand. A canceled desk can leave its team with share to use, and a teammate then gets it ahead of someone who was shown before them.
- Someone is only shown as displaced if they had a desk before the change that left them waiting.
- Desks that are in no team's share are for anyone to borrow.
- People can book from today to the end of the fourth week, counting this one. Dates and the cutoff go by the office's time zone.
- The cutoff is on the calendar day before, so Monday's is on Sunday. A booking at the very moment of the cutoff is after it.
- After the cutoff, a free desk can still be booked, and one that's given up still goes to the waiting list.
- If a booking would get less than its screen offered, it's refused with the reason, and the person can press again.
- New shares or a new cutoff apply at once to each day whose cutoff hasn't passed, and to any that nobody has ever booked. Borrowers then give way in the usual order. A later cutoff doesn't reopen a booked day.
- Closing a day stops new bookings for it. Those already made stay until they're canceled.
- Someone who changes team has their bookings made afresh under the new one, except on days that are past their cutoff.
- Disabling an account takes the person out of their team and cancels their bookings, except for a desk that's past its cutoff.
- Inviting someone again, before they've accepted, replaces their link, name, role and team.
- A team can only be removed once it has nobody in it.
- Whoever loses or gains a desk gets an email, and a notice on their calendar until they dismiss it or the day is over. If they move again within five minutes of an email, the next waits until they haven't moved for five minutes, and says how things stand then.
- A team leaves a desk empty if it doesn't book that part of its share, whether or not another team borrows it. Each day is judged by the shares that it had, and an open day that nobody booked counts from that evening. A day that was closed when it ended doesn't count, even if it had bookings.
