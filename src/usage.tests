import test_tabs { BrowserTab, css }
import server/scenarios { TestClient, move_clock, stored_rows, wait }
import ../share/schedule { Holiday }
import ./calendar
import ./main { play }
import ./roster
import ./samples {
  booked_day, cutoff, design, march, monday, sales, support, thursday, tuesday, wednesday, week_of,
}
import ./scenes {
  Office, after_four_weeks, book_all, book_any, divide, employee, full_office, new_office,
  reschedule, set_holidays, wait_until,
}

test "a habit is at least twice, and at least two days in five" {
  expect is_habit(2, 5) and is_habit(8, 20) and is_habit(2, 2)
  expect not (is_habit(2, 6) or is_habit(7, 20) or is_habit(1, 1) or is_habit(0, 0))
}

// Sales has no share, and is turned away on these days of the four weeks from March 1.
fn turned_away_on(days_of_month: [Int]) -> Habit {
  counted = march(1).through(march(28)).filter(date => date.weekday() <= 5).map(date => {
    (date, booked_day(1, [1, 0], if days_of_month.has(date.day) { "d1 s1 s2" } else { "d1" }))
  })

  habit_of(use_by(sales, counted), it => it.waiting)
}

test "a habit is kept over the whole period, or on any one weekday" {
  expect turned_away_on([2, 23]) == Habit { days: 2, total: 4, is_kept: true, kept_on: [2] }
  expect turned_away_on([1, 2, 3, 4, 5])
    == Habit { days: 5, total: 10, is_kept: false, kept_on: [] }
  expect turned_away_on([1, 5, 8, 9, 12]).kept_on == [1, 5]

  one_week = march(1).through(march(5)).map(date => (date, booked_day(2, [1], "d1 d2")))
  expect habit_of(use_by(design, one_week), it => it.borrowed)
    == Habit { days: 5, total: 5, is_kept: true, kept_on: [] }
}

test "twice on one weekday isn't a habit if that's fewer than two in five of those days" {
  (weeks, is_kept) = each((5, true), (6, false))
  mondays = List.filled_by(weeks, week => {
    (add_days(march(1), week * 7), booked_day(2, [1], if week < 2 { "d1 d2" } else { "d1" }))
  })

  tuesdays = mondays.map(((date, _)) => (add_days(date, 1), booked_day(2, [1], "d1")))
  expect habit_of(use_by(design, mondays + tuesdays), it => it.borrowed).is_kept == is_kept
}

test "each period has just its own days" {
  var db = State {}
  for date in add_days(march(1), -100).through(march(28)) {
    db.days.put(date, booked_day(1, [1], "d1"))
  }

  expect Period.all.map(period => days_in(db, period, march(1)).size) == [14, 28, 84, 27]
  expect days_in(db, :two_weeks, march(1))[13].0 == march(1)
}

test "a day is judged by its own shares, and only for the teams that it had" {
  counted = [(march(1), booked_day(3, [3], "d1 d2")), (march(2), booked_day(3, [1, 2], "d1 d2"))]
  teams = week_of(9, [2, 7]).teams.map(team => total(team, use_by(team.id, counted)))
  expect teams.map(team => (team.days.size, team.borrowed.total, team.unused.total))
    == [(2, 1, 1), (1, 0, 2)]
}

test "a new team's borrowing counts on a day that was final before the team was made"
    with scenarios {
  play(() => {
    Office { manager, ann, .. } = new_office(2, [1, 1])
    book_any(ann, march(1))
    divide(manager, 3, [1, 1, 1])
    expect book_any(employee("di", support), march(1)) is :borrow
    expect manager.send(Server.usage.report(:two_weeks)).teams.map(team => team.borrowed.total)
      == [0, 0, 1]
  })
}

test "a desk that a team asked for too late wasn't left empty by them" {
  var late = booked_day(3, [1, 2], "d1 d2 d3")
  late.book("s1", sales, cutoff)
  expect use_by(sales, [(march(1), late)])[0].unused == 1
}

test "open days that nobody booked count, weekends don't, and old notices are dropped"
    with scenarios {
  play(() => {
    Office { manager, ann, ed, .. } = full_office()
    book_any(ed, tuesday)
    expect stored_rows("notices").size == 1
    wait_until(march(8), "09:00", jumps: 200)
    expect manager.send(Server.usage.report(:two_weeks)).dates == march(1).through(march(5))
    expect ann.send(Server.usage.report(:two_weeks)) fails e and e.kind is :forbidden
    expect stored_rows("notices").is_empty()
  })
}

test "no team leaves desks empty on a day that was closed, though someone had booked it"
    with scenarios {
  play(() => {
    Office { manager, ann, ed, .. } = new_office(2, [1, 1])
    for date in march(1).through(march(5)) { book_any(ann, date) }
    for date in march(1).through(march(3)) { book_any(ed, date) }
    reschedule(manager, wanted => { wanted.open_days = [1, 2, 3] })
    wait_until(march(6), "09:00", jumps: 200)
    teams = manager.send(Server.usage.report(:two_weeks)).teams
    expect teams.map(team => (team.unused.total, team.unused.is_kept)) == [(0, false), (0, false)]
  })
}

test "closing a weekday doesn't erase the times that it stood empty" with scenarios {
  play(() => {
    manager = new_office(2, [1, 1]).manager
    wait_until(tuesday, "09:00", jumps: 200)
    reschedule(manager, wanted => { wanted.open_days = [2, 3, 4, 5] })
    expect manager.send(Server.usage.report(:two_weeks)).dates == [march(1)]
  })
}

// On each of three mornings, Ann books some days, and the manager then sets the holidays.
data Morning { booked: [Bool; 3], closed: [Bool; 3] }

test "a day counts if it was open when it ended, whatever is closed before or after" (
  mornings: [Morning; 3],
) with scenarios {
  set_time_limit(5m)
  play(() => {
    Office { manager, ann, .. } = new_office(2, [1, 1])
    dates = march(1).through(march(3))
    var closed = [false; 3], booked = [false; 3], counted = List<Date>()
    for today, morning in mornings {
      for i in today..3 {
        if not morning.booked[i] or booked[i] or closed[i] { continue }
        book_any(ann, dates[i])
        booked[i] = true
      }

      closed = morning.closed
      holidays = [0, 1, 2].filter(i => closed[i]).map(i => Holiday { id: i, date: dates[i] })
      reschedule(manager, wanted => { wanted.holidays = holidays })
      expect manager.send(Server.usage.report(:days_ahead)).dates
        == [0, 1, 2].filter(i => i > today and booked[i] and not closed[i]).map(i => dates[i])

      wait_until(dates[today], "23:00", jumps: 20)
      if not closed[today] { counted.push(dates[today]) }
      expect manager.send(Server.usage.report(:two_weeks)).dates == counted
      wait(10h)
    }
  })
}

// ## New time zones

fn move_to_new_york(manager: TestClient) {
  reschedule(manager, wanted => { wanted.zone = "America/New_York" })
}

test "a day that a new time zone brings back open is counted" with scenarios, test_tabs {
  play(() => {
    Office { manager, ann, bo, cy, .. } = new_office(4, [2, 2])
    book_any(ann, march(1))
    set_holidays(manager, [march(1)])
    wait_until(tuesday, "01:00")
    set_holidays(manager, [])
    move_to_new_york(manager)
    book_all([bo, cy], march(1))
    wait(6h)

    figures = manager.send(Server.usage.report(:two_weeks))
    expect figures.dates == [march(1)] and figures.teams.map(team => team.borrowed.total) == [1, 0]
    tab = manager.open_tab("/days/{march(1)}")
    expect tab.is_visible("This day is over.")
      and tab.texts(css(".stats dd")) == ["4", "1", "1", "0"]
    expect tab.is_visible("Borrowing")
  })
}

test "a day that a new time zone brings back closed isn't counted" with scenarios, test_tabs {
  play(() => {
    Office { manager, ann, .. } = new_office(4, [2, 2])
    book_any(ann, march(1))
    wait_until(tuesday, "01:00")
    set_holidays(manager, [march(1)])
    move_to_new_york(manager)
    wait(6h)

    expect manager.send(Server.usage.report(:two_weeks)).dates.is_empty()
    tab = manager.open_tab("/days/{march(1)}")
    expect tab.is_visible("This day is over.") and tab.count(css(".stats")) == 0
    expect tab.is_visible("ann")
  })
}

test "a save that ends a day by its time zone comes too late to close or reopen it" with scenarios {
  play(() => {
    (Office { manager, ann, .. }, was_open) = (new_office(4, [2, 2]), each(false, true))
    book_any(ann, march(1))
    if not was_open { set_holidays(manager, [march(1)]) }
    wait_until(monday, "18:00")
    reschedule(manager, wanted => {
      wanted.zone = "Asia/Tokyo"
      wanted.holidays = if was_open { [Holiday { id: 1, date: march(1) }] } else { [] }
    })

    expect manager.send(Server.usage.report(:two_weeks)).dates.has(march(1)) == was_open
  })
}

type Hours = Int where 0 <= it <= 12
type ZoneNumber = Int where 0 <= it <= 2

data Save { hours_later: Hours, zone: ZoneNumber, closed: [Bool; 3] }

test "a day goes by whether it was closed when it last ended, whatever the time zone does" (
  saves: [Save; 5],
) with scenarios {
  set_time_limit(5m)
  play(() => {
    Office { manager, ann, .. } = new_office(2, [1, 1])
    dates = march(1).through(march(3))
    for date in dates { book_any(ann, date) }

    // Whether each day was open when the calendar last had it.
    var was_open = [true; 3]
    for save in saves {
      move_clock(1h * save.hours_later)
      reschedule(manager, confirmed: march(1).through(march(8)), wanted => {
        wanted.zone = ["UTC", "Pacific/Kiritimati", "Pacific/Pago_Pago"][save.zone]
        wanted.holidays =
          [0, 1, 2].filter(i => save.closed[i]).map(i => Holiday { id: i, date: dates[i] })
      })

      for shown in ann.send(Server.calendar.upcoming()).days {
        if dates.find(shown.date) is some(i) { was_open[i] = shown.is_open }
      }
    }

    move_clock(96h)
    counted = manager.send(Server.usage.report(:two_weeks)).dates
    for i, date in dates {
      expect counted.has(date) == was_open[i]
      expect manager.send(Server.roster.of_day(date)).summary.is_open == was_open[i]
    }
  })
}

// ## Through the page

// The shares or the averages in one team's row, without their words.
fn weekday_row(tab: BrowserTab, row: Int, part: Str) -> Text {
  cells = tab.texts(css(".by-weekday tbody tr:nth-child({row}) .{part}"))
  cells.join(" ").replace("Share of ", "").replace(" booked", "")
}

test "a manager sees who keeps borrowing, and who keeps leaving desks empty"
    with scenarios, test_tabs {
  play(() => {
    Office { manager, ann, bo, cy, ed, .. } = new_office(2, [1, 1])
    di = employee("di", design)
    divide(manager, 4, [1, 3])

    // Design has 3, 2 and 2 desks, with one person left waiting. Sales has 1, 0 and 1.
    book_all([copy ann, copy bo, cy, di, copy ed], march(2))
    book_all([copy ann, copy bo], march(3))
    book_all([copy ann, bo, ed], march(4))

    // Nobody came on Monday or Friday, and next week is yet to come.
    book_any(ann, march(8))
    wait_until(march(6), "09:00", jumps: 200)

    tab = manager.open_tab("/usage")
    expect tab.texts(css(".habit.borrowed li div > *"))
      == ["Design", "On 3 of 5 days, 4 desks in all"]
    expect tab.texts(css(".habit.unused li div > *"))
      == ["Sales", "On 5 of 5 days, 13 desks in all", "Design", "On 2 of 5 days, 2 desks in all"]
    expect tab.texts(css(".totals tbody :is(th, td)")).join(" ")
      == "Design 1.6 3 4 2 2 1 Sales 0.4 0 0 5 13 0"

    design_bars = "[aria-label='Design, Tue, Mar 2: 3 in, with a share of 1']"
    expect tab.attribute(css("{design_bars} .borrowed"), "style") == "height: 66%;"
    expect tab.attribute(css("{design_bars} .unused"), "style") == "height: 0%;"
    sales_bars = "[aria-label='Sales, Wed, Mar 3: 0 in, with a share of 3']"
    expect tab.attribute(css("{sales_bars} .unused"), "style") == "height: 100%;"

    expect tab.is_visible("No team is turned away regularly.")

    expect weekday_row(tab, 1, "share") == "1 1 1 1 1"
      and weekday_row(tab, 2, "share") == "3 3 3 3 3"

    tab.click("Booked ahead")
    expect tab.is_visible("Totals for 1 day") and tab.is_visible("No team borrows regularly.")
  })
}

fn booked_ahead(manager: TestClient) -> BrowserTab {
  tab = manager.open_tab("/usage")
  tab.click("Booked ahead")
  tab
}

fn listed(tab: BrowserTab, habit: Str) -> List<Text> { tab.texts(css(".habit.{habit} li div > *")) }

test "a manager sees on which weekdays each team borrows, leaves desks empty or is turned away"
    with scenarios, test_tabs {
  play(() => {
    tab = after_four_weeks().open_tab("/usage")
    expect listed(tab, "borrowed")
      == ["Design", "On 4 of 20 days, 4 desks in all", "Regularly on Tuesdays"]
    expect listed(tab, "unused") == [
      "Sales", "On 8 of 20 days, 12 desks in all", "Regularly on Tuesdays and Fridays",
      "Design", "On 5 of 20 days, 9 desks in all", "Regularly on Fridays",
    ]
    expect listed(tab, "turned-away") == [
      "Sales", "On 4 of 20 days, 4 bookings in all", "Regularly on Thursdays",
      "Design", "On 2 of 20 days, 2 bookings in all", "Regularly on Tuesdays",
    ]
  })
}

test "the teams that are turned away are listed by days, and not by bookings"
    with scenarios, test_tabs {
  play(() => {
    Office { manager, ann, bo, cy, ed, .. } = new_office(1, [0, 0])
    for date in [tuesday, wednesday, thursday] { book_all([copy ann, copy ed], date) }
    for date in [tuesday, wednesday] { book_all([copy bo, copy cy], date) }
    expect listed(booked_ahead(manager), "turned-away") == [
      "Sales",
      "On 3 of 3 days, 3 bookings in all",
      "Design",
      "On 2 of 3 days, 4 bookings in all",
    ]
  })
}

test "the teams that borrow are listed by desks, and not by days" with scenarios, test_tabs {
  play(() => {
    Office { manager, ann, ed, flo, .. } = new_office(6, [0, 0])
    for date in [tuesday, wednesday, thursday] { book_any(ann, date) }
    for date in [tuesday, wednesday] { book_all([copy ed, copy flo], date) }
    expect listed(booked_ahead(manager), "borrowed")
      == ["Sales", "On 2 of 3 days, 4 desks in all", "Design", "On 3 of 3 days, 3 desks in all"]
  })
}

test "the teams that leave desks empty are listed by desks, and not by days"
    with scenarios, test_tabs {
  play(() => {
    Office { manager, ann, ed, flo, gus, .. } = new_office(6, [2, 3])
    for date in [tuesday, wednesday, thursday] { book_any(ann, date) }
    book_all([ed, flo, gus], thursday)
    expect listed(booked_ahead(manager), "unused")
      == ["Sales", "On 2 of 3 days, 6 desks in all", "Design", "On 3 of 3 days, 3 desks in all"]
  })
}

test "a manager sees each team's share and average bookings for each weekday"
    with scenarios, test_tabs {
  play(() => {
    manager = after_four_weeks()
    tab = manager.open_tab("/usage")
    expect tab.texts(css(".by-weekday thead th")).join(" ")
      == "Team Monday Tuesday Wednesday Thursday Friday"
    expect weekday_row(tab, 1, "average") == "1.8 3.5 2.0 2.0 0.0"
    expect weekday_row(tab, 2, "average") == "2.0 1.0 2.0 3.0 0.0"
    expect weekday_row(tab, 1, "share") == "2 2 2 2 2"

    tab.click("Last 2 weeks")
    expect weekday_row(tab, 1, "average") == "2.0 3.0 2.0 2.0 0.0"

    // No day counts for a new team.
    divide(manager, 4, [2, 1, 1])
    wait(3s)
    expect weekday_row(tab, 3, "share") == "1 1 1 1 1" and weekday_row(tab, 3, "average") == ""
  })
}

test "a closed weekday is left out of the table, unless a day of it counts"
    with scenarios, test_tabs {
  play(() => {
    Office { manager, ann, .. } = new_office(2, [1, 1])
    book_any(ann, march(1))
    wait_until(tuesday, "00:00")
    reschedule(manager, wanted => { wanted.open_days = [3, 6] })
    tab = manager.open_tab("/usage")
    expect tab.texts(css(".by-weekday thead th")).join(" ") == "Team Monday Wednesday Saturday"
    expect weekday_row(tab, 1, "share") == "1 1 1" and weekday_row(tab, 1, "average") == "1.0"
  })
}

test "a new office has no usage to show" with scenarios, test_tabs {
  play(() => {
    expect new_office(2, [1, 1]).manager
      .open_tab("/usage")
      .is_visible("There are no bookings in this period yet.")
  })
}
