// Reading and saving days. A day has no row until it's first needed.
import time { Date }
import ./day { Day }
import ./office_time
import ./state { State }

pub fn get(db: State, date: Date) -> Day {
  db.days.get(date) else Day { plan: db.plan, cutoff: office_time.cutoff_for(db.schedule, date) }
}
