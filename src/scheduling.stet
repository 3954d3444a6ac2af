// Saving the cutoff, the time zone and the open days, and asking first if that makes a day final.
import calls
import time { Date }
import server/backend { Tx }
import ../share/schedule { Schedule, unconfirmed }
import ./day_copies
import ./days
import ./notices
import ./office_time
import ./state { State }

// `confirmed` has the days that the manager has agreed to make final.
pub fn save(edit db: State, edit tx: Tx, wanted: Schedule, confirmed: [Date]) {
  // Each day that isn't final takes the new cutoff. The proof of rule 11 rests on this.
  spec today = office_time.today(old db.schedule, old tx.now)
  claim if succeeds { day_copies.are_kept(old db, db, today, old tx.now) }

  check_zone(wanted)
  if not made_final(db, wanted, tx.now).all(date => confirmed.has(date)) {
    fail calls.invalid("Confirm each day that this would make final.").with_code(unconfirmed)
  }

  // A new time zone can end a day or bring one back, so the order of these four steps matters.
  // 1. Cutoffs move while the old zone still says which days are ahead. A zone that's far enough on
  //    can end a day that wasn't yet final, which would otherwise keep a cutoff that's yet to come.
  days.carry(edit db, edit tx, :schedule(wanted))

  // 2. From here on, the new schedule says which days are ahead, and which are open.
  earlier = replace(edit db.schedule, wanted)

  // 3. People are told next, since only its old record says what a day that's brought back was.
  notices.post_closures(edit db, edit tx, earlier)

  // 4. Only then are those records overwritten.
  days.record_openings(edit db, tx.now)
}

pub fn check_zone(wanted: Schedule) {
  if not office_time.is_zone(wanted.zone) {
    fail calls.invalid("Choose a time zone from the list, such as Europe/London.")
  }
}

// ## Asking before a day is made final

// The open or booked days that a schedule would at once put past their cutoffs.
pub fn made_final(db: State, wanted: Schedule, now: Moment) -> List<Date> {
  claim dates_to_book(db, now) returns _
  claim every date in dates_to_book(db, now) { is_listed_if_due(result, db, wanted, date, now) }

  dates = dates_to_book(db, now)
  var found = List<Date>()
  for done, date in dates {
    invariant every it in dates[..done] { is_listed_if_due(found, db, wanted, it, now) }

    if makes_final(db, wanted, date, now) { found.push(date) }
  }

  found
}

fn dates_to_book(db: State, now: Moment) -> List<Date> {
  office_time.bookable_dates(office_time.today(db.schedule, now))
}

fn makes_final(db: State, wanted: Schedule, date: Date, now: Moment) -> Bool {
  booked = days.get(db, date)
  is_in_use = office_time.is_open(wanted, date) or not booked.bookings.is_empty()
  is_in_use and not booked.is_final(now) and now >= office_time.cutoff_for(wanted, date)
}

// The time library isn't proved to return, so this also records that it did.
spec fn is_listed_if_due(
  found: [Date],
  db: State,
  wanted: Schedule,
  date: Date,
  now: Moment,
) -> Bool {
  makes_final(db, wanted, date, now) returns _
    and (found.has(date) or not makes_final(db, wanted, date, now))
}

// Each open or booked day that a save has at once put past its cutoff was confirmed.
pub spec fn confirms_each_final_day(
  confirmed: [Date],
  before: State,
  after: State,
  now: Moment,
) -> Bool {
  every date in dates_to_book(before, now) {
    if days.get(before, date) returns was and days.get(after, date) returns saved {
      is_in_use = office_time.is_open(after.schedule, date) or not saved.bookings.is_empty()
      if is_in_use and saved.cutoff <= now < was.cutoff { confirmed.has(date) }
    }
  }
}
