// Telling people that they've lost or gained a desk by someone else's doing, or that their day has
// been closed or reopened.
import time { Date }
import server/backend { Now, Tx, User }
import server/private_rows { Private }
import ../share/schedule { Schedule }
import ./access
import ./day { Booking, Day }
import ./days
import ./news { Cause, News }
import ./notice_mail
import ./office_time
import ./state { Notice, State }

pub data ShownNotice { key date: Date, news: News, at: Moment }

// A person has at most one notice for each day, and it always agrees with their booking.
pub fn post(edit db: State, edit tx: Tx, date: Date, earlier: Day, changed: Day) {
  claim every key: (Text, Date) {
    key.1 == date or identical(db.notices.row(key), old db.notices.row(key))
  }

  still_booked = Set.of(changed.bookings.map(booking => copy booking.person_id))
  for booking in earlier.bookings {
    if not still_booked.has(booking.person_id) { db.notices.remove((booking.person_id, date)) }
  }

  // On a closed day, people only hear where they stand once it reopens.
  if not office_time.is_open(db.schedule, date) { return }
  for moved in changed.moved_since(earlier) { tell(edit db, edit tx, date, moved, :move) }
}

// Tells everyone who has booked a day that has been closed or reopened since the `earlier`
// schedule.
pub fn post_closures(edit db: State, edit tx: Tx, earlier: Schedule) {
  claim identical(db.days, old db.days)
  claim identical(db.plan, old db.plan) and identical(db.schedule, old db.schedule)

  // A new time zone can bring back a day that was over, which nobody has had news of since.
  earlier_today = office_time.today(earlier, tx.now)
  for date in days.dates_ahead(db, tx.now) {
    booked = days.get(db, date)
    was_open = days.counts_as_open(booked, date, earlier, earlier_today)
    if was_open == office_time.is_open(db.schedule, date) { continue }
    for booking in booked.bookings { tell(edit db, edit tx, date, booking, :schedule) }
  }
}

fn tell(edit db: State, edit tx: Tx, date: Date, booking: Booking, cause: Cause) {
  notice = Notice { has_desk: booking.has_desk(), at: tx.now, cause }
  db.notices.put((booking.person_id, date), Private(booking.person_id, notice))
  notice_mail.queue(edit db, edit tx, booking.person_id, date, cause)
}

fn show(db: State, date: Date, notice: Notice) -> ShownNotice {
  ShownNotice {
    date,
    news: news.about(db.schedule, date, notice.cause, notice.has_desk),
    at: notice.at,
  }
}

export query mine(user: User, db: State, now: Now) -> List<ShownNotice> {
  claim if succeeds {
    every notice in result {
      (notice.news is :closed) == (not office_time.is_open(db.schedule, notice.date))
    }
  }

  today = office_time.today(db.schedule, now)
  var shown = List<ShownNotice>()
  for row in db.notices.all().under(user.id) {
    (date, stored) = (row.key().1, row.value())
    if date >= today and access.own(user, stored) is some(notice) {
      shown.push(show(db, date, notice))
    }
  }

  shown
}

// A newer notice than the one that was seen stays.
export mutation dismiss(user: User, edit db: State, seen: ShownNotice) {
  stored = db.notices.get((user.id, seen.date)) else return
  if access.own(user, stored) is some(notice) and show(db, seen.date, notice) == seen {
    db.notices.remove((user.id, seen.date))
  }
}
