// Reading and saving days. A day has no row until it's first needed.
import time { Date }
import server/backend { Tx }
import ../share/plan { Plan, TeamId }
import ../share/schedule { Schedule }
import ../share/week_plan { WeekPlan }
import ./day { Day }
import ./day_changes
import ./day_moves { only_renews, rebooks_only }
import ./day_rules
import ./notices
import ./office_time
import ./state { State }

pub fn get(db: State, date: Date) -> Day {
  db.days.get(date) else Day {
    plan: db.plan.on(date.weekday()),
    cutoff: office_time.cutoff_for(db.schedule, date),
    is_open: office_time.is_open(db.schedule, date),
  }
}

// A day that's over goes by its own record, since the schedule may have changed after it.
pub fn counts_as_open(on: Day, date: Date, hours: Schedule, today: Date) -> Bool {
  if date < today { on.is_open } else { office_time.is_open(hours, date) }
}

// Saves a day, and if it's open, tells everyone who has gained or lost a desk.
pub fn save(edit db: State, edit tx: Tx, date: Date, take changed: Day) {
  claim db.days.differs_only_at(old db.days, date) and identical(db.days.row(date), some(changed))
  claim every key: (Text, Date) {
    key.1 == date or identical(db.notices.row(key), old db.notices.row(key))
  }

  claim tx.now == old tx.now and tx.user_id == old tx.user_id and tx.role == old tx.role

  if db.days.get(date) is some(earlier) { notices.post(edit db, edit tx, date, earlier, changed) }
  db.days.put(date, changed)
}

// The dates from today on that have a row. A proof can't tell that `from` would find the same ones.
pub fn dates_ahead(db: State, now: Moment) -> List<Date> {
  today = office_time.today(db.schedule, now)
  db.days.all().keys().filter(date => date >= today)
}

// Records whether each day is open, once a new schedule is in place. Its time zone says which days
// are over, so this reaches one that it has brought back, and not one that it has ended.
pub fn record_openings(edit db: State, now: Moment) {
  spec today = office_time.today(old db.schedule, now)
  claim every date: Date { is_recorded(old db, db, date, is_ahead: date >= today) }

  dates = dates_ahead(db, now)
  for done, date in dates {
    invariant every it: Date { is_recorded(old db, db, it, is_ahead: dates[..done].has(it)) }

    (saved, is_open) = (db.days.get(date) else continue, office_time.is_open(db.schedule, date))
    if saved.is_open != is_open { db.days.put(date, Day { ..saved, is_open }) }
  }
}

spec fn is_recorded(before: State, after: State, date: Date, is_ahead: Bool) -> Bool {
  if is_ahead and before.days.row(date) is some(was) {
    is_open = office_time.is_open(before.schedule, date)
    identical(after.days.row(date), some(Day { ..was, is_open }))
  } else {
    identical(after.days.row(date), before.days.row(date))
  }
}

// ## Carrying a manager's changes to the days ahead

pub type Change =
  | plan(earlier: WeekPlan, wanted: WeekPlan)
  | schedule(Schedule)
  | team(person_id: Text, team_id: TeamId)
  | leaver(person_id: Text)

pub fn carry(edit db: State, edit tx: Tx, change: Change) {
  spec today = office_time.today(old db.schedule, old tx.now)
  claim tx.now == old tx.now and tx.user_id == old tx.user_id and tx.role == old tx.role
  claim every date: Date {
    if date >= today and old db.days.row(date) is some(was) {
      db.days.row(date) is some(saved) and is_carried(change, date, was, saved, tx.now)
    } else {
      identical(db.days.row(date), old db.days.row(date))
    }
  }

  // The time library isn't proved to return, so this records that it did.
  claim every date: Date {
    if date >= today and old db.days.row(date) is some(was) {
      has_cutoff(change, date, was, tx.now)
    }
  }

  claim every key: (Text, Date) {
    change.reaches(key.1) or identical(db.notices.row(key), old db.notices.row(key))
  }

  dates = dates_ahead(db, tx.now)
  for done, date in dates {
    invariant tx.now == old tx.now and tx.user_id == old tx.user_id and tx.role == old tx.role
    invariant every it: Date {
      if dates[..done].has(it) and old db.days.row(it) is some(was) {
        db.days.row(it) is some(saved) and is_carried(change, it, was, saved, tx.now)
      } else {
        identical(db.days.row(it), old db.days.row(it))
      }
    }

    invariant every it in dates[..done] {
      if old db.days.row(it) is some(was) { has_cutoff(change, it, was, tx.now) }
    }

    invariant every key: (Text, Date) {
      change.reaches(key.1) or identical(db.notices.row(key), old db.notices.row(key))
    }

    earlier = db.days.get(date) else continue
    prove not dates[..done].has(date)
    var booked = copy earlier
    change.apply(edit booked, date, tx.now)
    spec carried = booked
    if booked != earlier { save(edit db, edit tx, date, booked) }

    // Without these, the invariant takes a much longer search.
    prove identical(db.days.row(date), some(carried))
      and identical(old db.days.row(date), some(earlier))
    prove every it: Date {
      dates[..done + 1].has(it) == (it == date or dates[..done].has(it))
    }
  }
}

fn Change.apply(self, edit booked: Day, date: Date, now: Moment) {
  claim is_carried(self, date, old booked, booked, now)
  claim has_cutoff(self, date, old booked, now)

  match self {
    // A leaver keeps a desk that's already final, but waits for none.
    :leaver(person_id) => {
      position = booked.position_of(person_id) else return
      if booked.is_final(now) and booked.bookings[position].has_desk() { return }
      booked.cancel(person_id)
    }

    // Even a later cutoff doesn't reopen a day, since its borrowers have been told that their desks
    // are safe.
    _ if booked.is_final(now) => {}
    :schedule(wanted) => booked.cutoff = office_time.cutoff_for(wanted, date)
    :plan(earlier, wanted) => if new_plan_for(date, earlier, wanted) is some(it) {
      booked.replan(it)
    }
    :team(person_id, team_id) => booked.rebook(person_id, team_id, now)
  }
}

// Returns none if the change leaves this date's weekday as it was. Any difference counts, even in a
// team's name, since a day's copy has to equal the office's plan. The form's warning, in
// shares.stet, only goes by the figures.
pub fn new_plan_for(date: Date, earlier: WeekPlan, wanted: WeekPlan) -> Plan? {
  new_plan = wanted.on(date.weekday())
  if new_plan == earlier.on(date.weekday()) { none } else { new_plan }
}

pub spec fn has_cutoff(change: Change, date: Date, was: Day, now: Moment) -> Bool {
  if change is :schedule(wanted) and now < was.cutoff {
    office_time.cutoff_for(wanted, date) returns _
  }
}

spec fn Change.reaches(self, date: Date) -> Bool {
  if self is :plan(earlier, wanted) { new_plan_for(date, earlier, wanted) is not none }
}

// What a change does to a day, as far as the proofs in `State.rules` need to know.
pub spec fn is_carried(change: Change, date: Date, was: Day, saved: Day, now: Moment) -> Bool {
  is_in_time = now < was.cutoff
  new_plan = if change is :plan(earlier, wanted) and is_in_time {
    new_plan_for(date, earlier, wanted) else was.plan
  } else {
    was.plan
  }

  new_cutoff = if change is :schedule(wanted) and is_in_time {
    office_time.cutoff_for(wanted, date)
  } else {
    was.cutoff
  }

  saved.plan == new_plan
    and saved.cutoff == new_cutoff
    and saved.is_open == was.is_open
    and match change {
      :team(person_id, team_id) => rebooks_only(was, saved, person_id, team_id)
      :leaver(person_id) => rebooks_only(was, saved, person_id, none)
      else => rebooks_only(was, saved, none, none)
    }
    and only_renews(was, saved, now)
    and (change.reaches(date) or identical(saved, was))
    and (change is not :schedule(_) or saved.bookings == was.bookings)
    and day_changes.respects_cutoff(was, saved, none, now)
    and if day_rules.is_sound(was) {
      day_rules.is_sound(saved)
        and day_changes.keeps_shares(was, saved, now)
        and day_changes.moves_fairly(was, saved)
    }
}
