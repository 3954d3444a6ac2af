import server/scenarios { stored_rows, wait }
import ./bookings { SmallOffice, book_any, full_office }
import ./day { booked_day, cutoff }
import ./main { play }
import ./office { plan_of, sales }
import ./office_time { march }

test "a habit is at least twice, and at least two days in five" {
  expect is_habit(2, 5) and is_habit(8, 20) and is_habit(2, 2)
  expect not (is_habit(2, 6) or is_habit(7, 20) or is_habit(1, 1) or is_habit(0, 0))
}

test "each period has just its own days" {
  var db = State {}
  for date in add_days(march(1), -100).through(march(28)) {
    db.days.put(date, booked_day(1, [1], "d1"))
  }

  expect Period.all.map(period => days_in(db, period, march(1)).size) == [14, 28, 84, 27]
  expect days_in(db, :two_weeks, march(1))[13].0 == march(1)
}

test "a day is judged by its own shares, and only for the teams that it had" {
  counted = [(march(1), booked_day(3, [3], "d1 d2")), (march(2), booked_day(3, [1, 2], "d1 d2"))]
  teams = plan_of(9, [2, 7]).teams.map(team => total(team, use_by(team.id, counted)))
  expect teams.map(team => (team.days.size, team.borrowed, team.unused)) == [(2, 1, 1), (1, 0, 2)]
}

test "a desk that a team asked for too late wasn't left empty by them" {
  var late = booked_day(3, [1, 2], "d1 d2 d3")
  late.book("s1", sales, cutoff)
  expect use_by(sales, [(march(1), late)])[0].unused == 1
}

test "open days that nobody booked count, weekends don't, and old notices are dropped"
    with scenarios {
  play(() => {
    SmallOffice { manager, ann, cy, .. } = full_office()
    book_any(cy)
    expect stored_rows("notices").size == 1
    wait(24h * 7, jumps: 200)
    expect manager.send(Server.usage.report(:two_weeks)).dates == march(1).through(march(5))
    expect ann.send(Server.usage.report(:two_weeks)) fails e and e.kind is :forbidden
    expect stored_rows("notices").is_empty()
  })
}
