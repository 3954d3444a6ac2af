// Housekeeping, which runs each hour.
import server/backend { Tx }
import ./cancellations
import ./days
import ./office_time
import ./state { State }

const evening_hour = 20

pub fn tidy(edit db: State, edit tx: Tx) {
  today = office_time.today(db.schedule, tx.now)

  // An open day that nobody booked needs a row, to count in the manager's figures. That fixes its
  // shares, so it waits until the evening, in case the manager is still setting the office up.
  is_evening = office_time.hour(db.schedule, tx.now) >= evening_hour
  if is_evening
      and office_time.is_open(db.schedule, today)
      and not db.days.has(today)
      and not db.plan.teams.is_empty() {
    db.days.put(today, days.get(db, today))
  }

  for key in db.notices.all().keys() {
    if key.1 < today { db.notices.remove(key) }
  }

  cancellations.forget_expired(edit db, tx.now)
}
