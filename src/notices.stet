// Telling people that they've lost or gained a desk by someone else's doing.
import time { Date }
import server/backend { Now, Tx, User }
import server/private_rows { Private }
import ./access
import ./day { Day }
import ./notice_mail
import ./office_time
import ./state { Notice, State }

pub data ShownNotice { key date: Date, has_desk: Bool, at: Moment }

// A person has at most one notice for each day, and it always agrees with their booking.
pub fn post(edit db: State, edit tx: Tx, date: Date, earlier: Day, changed: Day) {
  still_booked = Set.of(changed.bookings.map(booking => copy booking.person_id))
  for booking in earlier.bookings {
    if not still_booked.has(booking.person_id) { db.notices.remove((booking.person_id, date)) }
  }

  for moved in changed.moved_since(earlier) {
    notice = Notice { has_desk: moved.has_desk(), at: tx.now }
    db.notices.put((moved.person_id, date), Private(moved.person_id, notice))
    notice_mail.queue(edit tx, moved.person_id, date)
  }
}

export query mine(user: User, db: State, now: Now) -> List<ShownNotice> {
  today = office_time.today(db.schedule, now)
  var shown = List<ShownNotice>()
  for row in db.notices.all().under(user.id) {
    (date, stored) = (row.key().1, row.value())
    if date >= today and access.own(user, stored) is some(notice) {
      shown.push(ShownNotice { date, has_desk: notice.has_desk, at: notice.at })
    }
  }

  shown
}

// A newer notice than the one that was seen stays.
export mutation dismiss(user: User, edit db: State, seen: ShownNotice) {
  stored = db.notices.get((user.id, seen.date)) else return
  if access.own(user, stored) == Notice { has_desk: seen.has_desk, at: seen.at } {
    db.notices.remove((user.id, seen.date))
  }
}
