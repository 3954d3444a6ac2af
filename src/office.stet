// The calls by which a manager sets up the office. A call's address has this file's name in it, so
// they're all here, and shares.stet and scheduling.stet do the work.
import calls { Edit }
import time { Date }
import tzdata
import server/backend { Now, Staff, Tx }
import ../share/schedule { Schedule }
import ../share/week_plan { WeekPlan }
import ./scheduling
import ./shares { DesksLost, KeptDay }
import ./state { State }

// ## The shares

export query current_plan(_: Staff, db: State) -> WeekPlan { db.plan }

// allow(mass-assignment): a manager may set all of the plan.
export mutation set_plan(
  _: Staff,
  edit db: State,
  edit tx: Tx,
  change: Edit<WeekPlan>,
) -> WeekPlan {
  claim if succeeds { shares.kept_as_warned(old db, db, old tx.now) }

  wanted = change.over(db.plan)
  shares.save(edit db, edit tx, wanted)
  wanted
}

// allow(mass-assignment): nothing is saved.
export query desks_lost_under(_: Staff, db: State, now: Now, wanted: WeekPlan) -> List<DesksLost> {
  shares.desks_lost(db, wanted, now)
}

// allow(mass-assignment): nothing is saved.
export query days_kept_under(_: Staff, db: State, now: Now, wanted: WeekPlan) -> List<KeptDay> {
  claim if succeeds { shares.are_days_kept(result, db, wanted, now) }

  shares.days_kept(db, wanted, now)
}

// ## The schedule

export query current_schedule(_: Staff, db: State) -> Schedule { db.schedule }

export query zone_names(_: Staff, _db: State) -> List<Text> { tzdata.names() }

// allow(mass-assignment): a manager may set all of the schedule.
export mutation set_schedule(
  _: Staff,
  edit db: State,
  edit tx: Tx,
  change: Edit<Schedule>,
  confirmed: List<Date> = [],
) -> Schedule {
  claim if succeeds {
    scheduling.confirms_each_final_day(confirmed, old db, db, old tx.now)
  }

  wanted = change.over(db.schedule)
  scheduling.save(edit db, edit tx, wanted, confirmed)
  wanted
}

// The days to ask about, if this change were saved now.
// allow(mass-assignment): nothing is saved.
export query days_made_final(_: Staff, db: State, now: Now, change: Edit<Schedule>) -> List<Date> {
  wanted = change.over(db.schedule)
  scheduling.check_zone(wanted)
  scheduling.made_final(db, wanted, now)
}
