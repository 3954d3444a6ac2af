// Reading and saving days. A day has no row until it's first needed.
import time { Date }
import server/backend { Tx }
import ../share/plan { TeamId }
import ../share/schedule { Schedule }
import ./day { Day }
import ./day_changes
import ./day_rules
import ./notices
import ./office_time
import ./state { State }

pub fn get(db: State, date: Date) -> Day {
  db.days.get(date) else Day { plan: db.plan, cutoff: office_time.cutoff_for(db.schedule, date) }
}

// Saves a day, and tells everyone who has gained or lost a desk.
pub fn save(edit db: State, edit tx: Tx, date: Date, take changed: Day) {
  claim db.days.differs_only_at(old db.days, date) and identical(db.days.row(date), some(changed))
  claim tx.now == old tx.now and tx.user_id == old tx.user_id and tx.role == old tx.role

  if db.days.get(date) is some(earlier) { notices.post(edit db, edit tx, date, earlier, changed) }
  db.days.put(date, changed)
}

// The dates from today on that have a row.
pub fn dates_ahead(db: State, now: Moment) -> List<Date> {
  db.days.all().from(office_time.today(db.schedule, now)).keys()
}

// ## Carrying a manager's changes to the days ahead

pub fn apply_plan(edit db: State, edit tx: Tx) {
  dates = dates_ahead(db, tx.now)
  for done, date in dates {
    invariant follows_day_rules(old db, db, old tx, tx) and is_same_on(dates[done..], old db, db)

    var booked = db.days.get(date) else continue
    if booked.is_final(tx.now) { continue }
    booked.replan(db.plan)
    save(edit db, edit tx, date, booked)
  }
}

// A later cutoff doesn't reopen a day that's final, since its borrowers have been told that their
// desks are safe.
pub fn apply_schedule(edit db: State, edit tx: Tx, wanted: Schedule) {
  dates = dates_ahead(db, tx.now)
  for done, date in dates {
    invariant follows_day_rules(old db, db, old tx, tx) and is_same_on(dates[done..], old db, db)

    var booked = db.days.get(date) else continue
    if booked.is_final(tx.now) { continue }
    booked.cutoff = office_time.cutoff_for(wanted, date)
    save(edit db, edit tx, date, booked)
  }
}

pub fn rebook_under(edit db: State, edit tx: Tx, person_id: Str, team_id: TeamId) {
  dates = dates_ahead(db, tx.now)
  for done, date in dates {
    invariant follows_day_rules(old db, db, old tx, tx) and is_same_on(dates[done..], old db, db)

    var booked = db.days.get(date) else continue
    if booked.is_final(tx.now) or booked.position_of(person_id) is none { continue }
    booked.rebook(person_id, team_id, tx.now)
    save(edit db, edit tx, date, booked)
  }
}

// Cancels a leaver's bookings, apart from any desk that's already final.
pub fn release(edit db: State, edit tx: Tx, person_id: Str) {
  dates = dates_ahead(db, tx.now)
  for done, date in dates {
    invariant follows_day_rules(old db, db, old tx, tx) and is_same_on(dates[done..], old db, db)

    var booked = db.days.get(date) else continue
    position = booked.position_of(person_id) else continue
    if booked.is_final(tx.now) and booked.bookings[position].has_desk() { continue }
    booked.cancel(person_id)
    save(edit db, edit tx, date, booked)
  }
}

// What each of the loops above has to keep true, for the proofs in `State.rules`.
spec fn follows_day_rules(before: State, after: State, first_tx: Tx, tx: Tx) -> Bool {
  tx.now == first_tx.now and tx.user_id == first_tx.user_id and every date: Date {
    (was, saved) = (before.days.row(date), after.days.row(date))
    identical(was, saved) or is_allowed(was, saved, tx.now)
  }
}

spec fn is_allowed(before: Day?, after: Day?, now: Moment) -> Bool {
  before is some(was) and after is some(saved)
    and day_changes.respects_cutoff(before, after, none, now)
    and if day_rules.is_sound(was) {
      day_rules.is_sound(saved)
        and day_changes.keeps_shares(before, after, now)
        and day_changes.moves_fairly(before, after)
    }
}

spec fn is_same_on(dates: [Date], before: State, after: State) -> Bool {
  every date in dates { identical(before.days.row(date), after.days.row(date)) }
}
