// Booking a desk, and giving it up.
import calls { Seen }
import time { Date }
import server/backend { Tx, User }
import ./access
import ./day { Booking, Offer }
import ./days
import ./office_time
import ./state { State }

// A booking as its owner saw it when they chose to cancel it.
pub data OwnBooking { date: Date, booked_at: Moment, has_desk: Bool }

pub fn OwnBooking.new(date: Date, booking: Booking) -> OwnBooking {
  OwnBooking { date, booked_at: booking.booked_at, has_desk: booking.has_desk() }
}

// `shown` is the offer that was on the person's screen. It only ever leads to a refusal, and never
// decides what they get, which is what this returns.
export mutation book(user: User, edit db: State, edit tx: Tx, date: Date, shown: Offer) -> Offer {
  viewer = access.viewer(db, user, tx.now)
  team_id = viewer.team_to_book_for()
  var booked = viewer.day_to_change(db, date)
  if not office_time.is_open(db.schedule, date) {
    fail calls.invalid("The office is closed that day.")
  }

  if booked.position_of(tx.user_id) is not none {
    fail calls.invalid("You've already booked that day.")
  }

  offer = booked.offer(team_id, tx.now)
  if why_worse(shown, offer, has_share_left: booked.excess(team_id) < 0) is some(reason) {
    fail calls.invalid(reason)
  }

  booked.book(tx.user_id, team_id, tx.now)
  days.save(edit db, edit tx, date, booked)
  offer
}

// Nobody is given less than their screen offered without being asked again.
table why_worse(shown: Offer, offer: Offer, has_share_left: Bool) -> Str? {
  :wait              | _       | _     => none
  _                  | :wait   | true  => too_late
  _                  | :wait   | false => office_is_full
  :share or :reclaim | :borrow | _     => share_is_used
  _                  | _       | _     => none
}

const too_late = "The cutoff has passed, so nobody can be displaced. You can join the waiting list."

const office_is_full =
  "The office is full, and your team's share is used. You can join the waiting list."

const share_is_used = "Your team's share has just been used up. You can still borrow a desk."

export mutation cancel(user: User, edit db: State, edit tx: Tx, seen: Seen<OwnBooking>) {
  date = seen.value.date
  var booked = access.viewer(db, user, tx.now).day_to_change(db, date)
  position = booked.position_of(tx.user_id) else return
  current = OwnBooking(date, booked.bookings[position])
  seen.check_unchanged(current, message: "Your booking has changed. Check it, and then try again.")
  booked.cancel(tx.user_id)
  days.save(edit db, edit tx, date, booked)
}
