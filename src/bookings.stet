// Booking a desk, and giving it up.
import calls { Seen }
import time { Date }
import server/backend { Tx, User }
import ./access
import ./day { Booking, Offer }
import ./day_rules { desks_taken, has_booked, is_sound, over_share }
import ./days
import ./office_time
import ./state { Cancellation, State }

// A booking as its owner saw it when they chose to cancel it.
pub data OwnBooking { date: Date, booked_at: Moment, has_desk: Bool }

pub fn OwnBooking.new(date: Date, booking: Booking) -> OwnBooking {
  OwnBooking { date, booked_at: booking.booked_at, has_desk: booking.has_desk() }
}

// `shown` is the offer that was on the person's screen. It only ever leads to a refusal, and never
// decides what they get, which is what this returns.
export mutation book(user: User, edit db: State, edit tx: Tx, date: Date, shown: Offer) -> Offer {
  spec was = days.get(old db, date)
  spec team = old db.memberships.row(old tx.user_id)
  spec today = office_time.today(old db.schedule, old tx.now)
  spec is_valid = team is not none
    and today <= date <= office_time.last_bookable(today)
    and office_time.is_open(old db.schedule, date)
    and not has_booked(was, old tx.user_id)
  spec is_in_share = team is some(id) and over_share(was, id) < 0
  spec is_full = desks_taken(was.bookings) >= was.plan.desks
  spec gets_desk = not is_full or (is_in_share and old tx.now < was.cutoff)
  spec is_as_shown = shown is :wait or (gets_desk and (is_in_share or shown is :borrow))

  // A valid booking is only refused if it would get less than its screen offered, so one that's
  // within the share and in time never is. The server always gives `user` and `tx` the same id.
  claim if user.id == tx.user_id { succeeds == (is_valid and is_as_shown) }

  // It's saved, and the answer says what they got.
  claim if succeeds {
    team is some(id)
      and db.days.row(date) is some(saved)
      and saved.bookings.last() == Booking {
        person_id: tx.user_id,
        team_id: id,
        booked_at: tx.now,
        seat: if gets_desk { :desk } else { :waiting },
        number: was.next_number,
      }
  }

  claim if succeeds {
    match result {
      :share => is_in_share and not is_full
      :reclaim => gets_desk and is_full
      :borrow => gets_desk and not is_in_share
      :wait => not gets_desk
    }
  }

  viewer = access.viewer(db, user, tx.now)
  team_id = access.team_to_book_for(db, tx.user_id)
  var booked = viewer.day_to_change(db, date)
  if not office_time.is_open(db.schedule, date) {
    fail calls.invalid("The office is closed that day.")
  }

  if booked.position_of(tx.user_id) is not none {
    fail calls.invalid("You've already booked that day.")
  }

  offer = booked.offer(team_id, tx.now)
  (has_share, has_share_left) = (booked.plan.share_of(team_id) > 0, booked.excess(team_id) < 0)
  if why_worse(shown, offer, has_share, has_share_left) is some(reason) {
    fail calls.invalid(reason)
  }

  booked.book(tx.user_id, team_id, tx.now)
  db.cancellations.remove((tx.user_id, date))
  days.save(edit db, edit tx, date, booked)
  offer
}

// Nobody is given less than their screen offered without being asked again.
table why_worse(shown: Offer, offer: Offer, has_share: Bool, has_share_left: Bool) -> Str? {
  :wait              | _       | _     | _     => none
  _                  | :wait   | _     | true  => too_late
  _                  | :wait   | true  | false => office_is_full
  _                  | :wait   | false | false => full_with_no_share
  :share or :reclaim | :borrow | true  | _     => share_is_used
  :share or :reclaim | :borrow | false | _     => no_share
  _                  | _       | _     | _     => none
}

const too_late = "The cutoff has passed, so nobody can be displaced. You can join the waiting list."

const office_is_full =
  "The office is full, and your team's share is used. You can join the waiting list."

const full_with_no_share =
  "The office is full, and your team has no share that day. You can join the waiting list."

const no_share = "Your team has no share that day. You can still borrow a desk."

const share_is_used = "Your team's share has just been used up. You can still borrow a desk."

export mutation cancel(user: User, edit db: State, edit tx: Tx, seen: Seen<OwnBooking>) {
  spec was = days.get(old db, seen.value.date)
  spec today = office_time.today(old db.schedule, old tx.now)
  spec is_valid = (old db.memberships).has(user.id)
    and today <= seen.value.date <= office_time.last_bookable(today)
    and was.position_of(old tx.user_id) is some(at)
    and OwnBooking(seen.value.date, was.bookings[at]) == seen.value

  claim if is_valid { succeeds }
  claim if succeeds and is_sound(was) { not has_booked(days.get(db, seen.value.date), tx.user_id) }

  // It's kept for an undo, in place of any earlier cancellation.
  claim if succeeds and was.position_of(tx.user_id) is some(at) {
    db.cancellations.row((tx.user_id, seen.value.date))
      == Cancellation { booking: was.bookings[at], at: tx.now, desk_holders: was.desk_holders() }
  }

  date = seen.value.date
  var booked = access.viewer(db, user, tx.now).day_to_change(db, date)
  position = booked.position_of(tx.user_id) else return
  current = OwnBooking(date, booked.bookings[position])
  seen.check_unchanged(current, message: "Your booking has changed. Check it, and then try again.")
  db.cancellations.put((tx.user_id, date), Cancellation {
    booking: booked.bookings[position],
    at: tx.now,
    desk_holders: booked.desk_holders(),
  })

  booked.cancel(tx.user_id)
  days.save(edit db, edit tx, date, booked)
}
