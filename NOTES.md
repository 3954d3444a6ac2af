# Notes

## Open questions
The brief leaves these open. Each says what the app does today.

- **Is "furthest over its share" counted in desks, or in proportion?** In desks. A team that's 3 over a share of 10 is further over than one that's 2 over a share of 1.
- **Can a share differ by weekday?** No. A team has the same share on every day.
- **Who gets a desk that comes free?** Whoever booked first among those waiting whose team has some of its share left, or else whoever booked first. Someone who was displaced keeps the time of their booking.
- **What if someone within their share finds the office full after the cutoff?** They wait, ahead of those who would be borrowing.
- **Does a desk count as empty if it's booked and nobody comes?** No. There's no check-in, so the manager's figures go by bookings.

## Rules that always hold

### Who may see and do what
- A **visitor** can only join, sign in, or ask for a new password.
- A **newcomer** has an account but no team. They see nothing of the office, and can't book.
- An **employee** is in one team. They see who has booked today and the days ahead, and book and cancel only for themselves.
- Only a **manager** sets the desks, the shares and the cutoff, puts people in teams, and sees email addresses, past days and each team's usage. A manager books as anyone does, once they're in a team.
- Nobody reads someone else's notices.

### Desks
1. The shares never add up to more than the desks.
2. No day has more people at desks than it has desks.
3. Nobody has two bookings for one day.
4. Nobody waits while a desk is free.
5. Until the cutoff, someone whose team has some of its share left always gets a desk.
6. A booking displaces someone only if the office is full and the person who books is within their share. It displaces one person, who goes to the waiting list.
7. The person displaced is the latest borrower from the team furthest over its share. If teams tie, it's whichever of their borrowers booked last.
8. Nobody within their team's share is ever displaced.
9. After the cutoff, nobody loses a desk unless they give it up, whatever an old screen shows and whatever a manager changes.
10. A day that's over never changes.
