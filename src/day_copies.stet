// Each day has its own copy of its weekday's shares and of the cutoff, and every other rule goes by
// that. This rule keeps the copy the same as the office's, until the day's cutoff.
import time { Date }
import ../share/schedule { Schedule }
import ./day { Day }
import ./office_time
import ./state { State }

// Tests each day that has changed, and if the office has, every day from `today` on.
pub fn keep_up(before: State, after: State, today: Date, now: Moment) -> Bool {
  claim if are_kept(before, after, today, now) { result }
  claim if result and not has_same_office(before, after) { are_kept(before, after, today, now) }

  if has_same_office(before, after) {
    return after.days.all_changes(
      before.days,
      (date, was, saved) => date < today or keeps_up(before, after, date, was, saved, now),
    )
  }

  dates = after.days.all().keys()
  for done, date in dates {
    invariant every it in dates[..done] {
      it < today or keeps_up(before, after, it, before.days.row(it), after.days.row(it), now)
    }

    if date < today { continue }
    if not keeps_up(before, after, date, before.days.get(date), after.days.get(date), now) {
      return false
    }
  }

  true
}

pub fn has_same_office(before: State, after: State) -> Bool {
  after.plan == before.plan and after.schedule == before.schedule
}

// This goes by the old cutoff, so that a change can't get round it by moving that into the past.
fn keeps_up(
  before: State,
  after: State,
  date: Date,
  was: Day?,
  new_day: Day?,
  now: Moment,
) -> Bool {
  saved = new_day else return true
  if was is some(earlier) and now >= earlier.cutoff { return true }

  // A copy can only be behind already if the clock has been set back past its cutoff. It may then
  // stay so until what it's a copy of next changes, or nobody could book that day.
  office_plan = after.plan.on(date.weekday())
  same_plans = was?.plan == saved.plan and before.plan.on(date.weekday()) == office_plan
  same_cutoffs = was?.cutoff == saved.cutoff and before.schedule == after.schedule
  (same_plans or saved.plan == office_plan)
    and (same_cutoffs or cutoff_by(after.schedule, date) == saved.cutoff)
}

// The time library isn't proved to return, so a proof has to call it through an optional.
fn cutoff_by(hours: Schedule, date: Date) -> Moment? { office_time.cutoff_for(hours, date) }

pub spec fn are_kept(before: State, after: State, today: Date, now: Moment) -> Bool {
  every date: Date {
    date < today or keeps_up(before, after, date, before.days.row(date), after.days.row(date), now)
  }
}

// ## Why no copy is ever behind, unless the clock is set back

pub spec fn are_current(db: State, today: Date, now: Moment) -> Bool {
  every date: Date {
    if date >= today and db.days.row(date) is some(saved) and now < saved.cutoff {
      saved.plan == db.plan.on(date.weekday()) and cutoff_by(db.schedule, date) == saved.cutoff
    }
  }
}

pub proof fn start_and_stay_current(
  before: State,
  after: State,
  today: Date,
  now: Moment,
  later: Moment,
) {
  spec respects_cutoffs = every date: Date {
    if before.days.row(date) is some(was) and now >= was.cutoff {
      after.days.row(date)?.cutoff == was.cutoff
    }
  }

  claim are_current(State {}, today, now)
  claim if are_current(before, today, now)
      and are_kept(before, after, today, now)
      and respects_cutoffs
      and now <= later {
    are_current(after, today, later)
  }
}
