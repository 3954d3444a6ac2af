import test_tabs { css }
import server/scenarios { wait }
import ../share/plan { Plan, Team }
import ../share/week_plan { all_week }
import ./main { play }
import ./office
import ./samples { march, monday, tuesday, week_of, with_shares }
import ./scenes {
  Office, after_four_weeks, book_any, employee, kept_days, marked, new_office, reschedule,
  save_plan, shares_on, signed_in, wait_until,
}

// Each team is its present share, its bookings and the days that count for it.
fn suggested(teams: [(Int, Int, Int)]) -> List<Int> {
  shares_for(teams.map(((share, bookings, days)) => WeekdayUse {
    weekday: 1,
    share,
    bookings,
    days,
  }))
}

test "a team with no average keeps its share, and one that booked nothing doesn't" {
  expect suggested([(2, 0, 0), (2, 0, 4), (2, 1, 4)]) == [2, 0, 4]
}

test "if no team booked, all keep their shares" {
  expect suggested([(3, 0, 4), (1, 0, 2), (2, 0, 0)]) == [3, 1, 2]
  expect suggested([]).is_empty()
}

test "desks that are in no share aren't handed out" {
  expect suggested([(0, 9, 3), (0, 3, 3), (5, 0, 0)]) == [0, 0, 5]
}

test "shares go by the exact averages, and not by the totals or the rounded figures" {
  expect suggested([(3, 4, 4), (3, 2, 1)]) == [2, 4]

  // Both averages are shown as 0.3.
  expect suggested([(1, 1, 4), (0, 1, 3)]) == [0, 1]

  // The exact parts are 4/3, 1/3 and 7/3, whose fractions aren't equal as floats.
  expect suggested([(4, 4, 3), (0, 1, 3), (0, 7, 3)]) == [2, 0, 2]
}

test "the largest office doesn't overflow, whatever each team's number of days" {
  shares = suggested(List.filled_by(1000, i => (10, 10_000 * (i % 12 + 1), i % 12 + 1)))
  expect shares == List.filled(1000, 10)
}

// ## Against a model

type Few = Int where 0 <= it <= 12

data Drawn { share: Few, bookings: Few, days: Few }

// This is a multiple of any number of days that a period can have of one weekday.
const all_days = 27_720

// Hands out the pool a desk at a time, to the first team that's furthest below its exact part.
fn model_shares(teams: [Drawn]) -> List<Int> {
  averages = teams.map(it => if it.days == 0 { 0 } else { it.bookings * all_days / it.days })
  if averages.all(average => average == 0) { return teams.map(it => Int(it.share)) }

  pool = teams.filter(it => it.days > 0).sum(it => it.share)
  var shares = teams.map(it => if it.days == 0 { Int(it.share) } else { 0 })
  for _ in 0..pool {
    in_pool = List.filled_by(teams.size, i => i).filter(i => teams[i].days > 0)
    next = in_pool.min_by(i => (shares[i] * averages.sum() - pool * averages[i], i)) else never
    shares[next] += 1
  }

  shares
}

test "a weekday's suggestion agrees with a plain model" (teams: List<Drawn>) {
  shares = suggested(teams.map(it => (Int(it.share), Int(it.bookings), Int(it.days))))
  expect shares == model_shares(teams) and shares.sum() == teams.sum(it => it.share)
}

// ## Through the server

test "each weekday is worked out by itself, and nothing is saved" with scenarios {
  play(() => {
    manager = after_four_weeks()
    expect manager.send(Server.suggestions.from_usage(:four_weeks)).suggested
      == with_shares(week_of(4, [2, 2]), 2, [3, 1])
    expect manager.send(Server.suggestions.from_usage(:days_ahead)).suggested == week_of(4, [2, 2])
    expect manager.send(Server.office.current_plan()) == week_of(4, [2, 2])
  })
}

test "only a manager can get a suggestion" with scenarios {
  play(() => {
    asking = Server.suggestions.from_usage(:four_weeks)
    expect new_office(2, [1, 1]).ann.send(asking) fails e and e.kind is :forbidden
  })
}

// An office of seven desks, with a team for each of these shares.
fn seven_desks(shares: [Int]) -> WeekPlan {
  teams =
    List.filled_by(shares.size, i => Team { id: i + 1, name: "Team {i + 1}", share: shares[i] })
  all_week(Plan { desks: 7, teams })
}

test "a newer team goes by its own days, and the newest keeps its share" with scenarios {
  play(() => {
    manager = signed_in("admin")
    reschedule(manager, wanted => { wanted.open_days = [3] })
    save_plan(manager, seven_desks([1, 1]))
    var people = [employee("a", 1), employee("b", 2)].map(it => copy it)
    for week in 0..4 {
      if week == 2 {
        save_plan(manager, seven_desks([1, 1, 3]))
        people.push(employee("c", 3))
      }

      for person in people { book_any(person, march(3 + week * 7)) }
      wait(if week < 3 { 24h * 7 } else { 24h * 3 }, jumps: 20)
    }

    present = seven_desks([1, 1, 3, 1])
    save_plan(manager, present)
    expect manager.send(Server.suggestions.from_usage(:four_weeks)).suggested
      == with_shares(present, 3, [2, 2, 1, 1])
  })
}

// ## Through the page

test "a suggestion fills in the form, and changes nothing if the manager leaves"
    with scenarios, test_tabs {
  play(() => {
    manager = after_four_weeks()
    tab = manager.open_tab("/usage")
    tab.click("Suggest shares")
    expect marked(tab) == ["1 Tuesday: 3, was 2", "2 Tuesday: 1, was 2"]
    expect tab.count(css(".changed")) == 2 and tab.value("Share of team 2 on Thursday") == "2"

    tab.type("Share of team 1 on Friday", "0")
    tab.click(each("Leave without saving", "Calendar"))
    expect shares_on(manager, march(30)) == [2, 2]
    expect manager.send(Server.office.current_plan()) == week_of(4, [2, 2])

    tab.click("Office")
    expect marked(tab).is_empty()
  })
}

test "a suggestion goes by the chosen period" with scenarios, test_tabs {
  play(() => {
    manager = after_four_weeks()
    book_any(signed_in("ed"), march(29))
    tab = manager.open_tab("/usage")
    tab.click("Booked ahead")
    tab.click("Suggest shares")
    expect marked(tab) == ["1 Monday: 0, was 2", "2 Monday: 4, was 2"]
    tab.click("Leave without saving")
    expect tab.is_visible("Totals for 1 day")
  })
}

test "a suggestion warns of lost desks, and can be saved as it is or edited"
    with scenarios, test_tabs {
  play(() => {
    (manager, is_edited) = (after_four_weeks(), each(false, true))
    for name in "ed flo ann bo cy".words() { book_any(signed_in(name), march(30)) }
    tab = manager.open_tab("/usage/suggestion/four_weeks")
    expect tab.texts(css(".alert li")) == ["1 person on Tuesday, Mar 30"]

    var wanted = with_shares(week_of(4, [2, 2]), 2, [3, 1])
    if is_edited {
      tab.type("Share of team 1 on Friday", "0")
      wanted = with_shares(wanted, 5, [0, 2])
    }

    tab.click("Save shares")
    expect manager.send(Server.office.current_plan()) == wanted
    expect tab.address() == "/office" and marked(tab).is_empty()

    tab.visit("/usage")
    expect tab.texts(css(".by-weekday tbody tr:first-child .share"))[..2]
      == ["Share of 2", "Share of 3"]
  })
}

test "a suggestion names a day that will keep its figures" with scenarios, test_tabs {
  play(() => {
    Office { manager, ann, .. } = new_office(4, [2, 2])
    book_any(ann, tuesday)
    wait_until(monday, "17:30")
    tab = manager.open_tab("/usage")
    tab.click("Booked ahead")
    tab.click("Suggest shares")
    expect marked(tab) == ["1 Tuesday: 4, was 2", "2 Tuesday: 0, was 2"]
    expect kept_days(tab) == ["Tuesday, Mar 2 keeps its 4 desks, with 1 taken"]

    tab.click("Save shares")
    expect shares_on(manager, tuesday) == [2, 2] and shares_on(manager, march(9)) == [4, 0]
  })
}

test "a suggestion that's left open doesn't undo another manager's shares"
    with scenarios, test_tabs {
  play(() => {
    (manager, has_begun) = (after_four_weeks(), each(false, true))
    tab = manager.open_tab("/usage")
    tab.click("Suggest shares")
    if has_begun { tab.type("Share of team 1 on Monday", "1") }
    theirs = with_shares(week_of(6, [2, 2]), 5, [2, 4])
    save_plan(manager, theirs)
    wait(3s)
    tab.click("Save shares")
    expect manager.send(Server.office.current_plan())
      == if has_begun { theirs } else { with_shares(theirs, 2, [3, 1]) }
    if not has_begun { return }

    // The team that they haven't edited follows the new suggestion, which has the other's Friday.
    expect marked(tab) == ["1 Monday: 1, was 2", "1 Tuesday: 3, was 2", "2 Tuesday: 1, was 2"]
    tab.click("Keep mine")
    tab.click("Save shares")
    expect manager.send(Server.office.current_plan())
      == with_shares(with_shares(theirs, 1, [1, 2]), 2, [3, 1])
  })
}

test "an employee can't open a suggestion" with scenarios, test_tabs {
  play(() => {
    tab = new_office(2, [1, 1]).ann.open_tab("/usage/suggestion/four_weeks")
    expect tab.count(css("form")) == 0 and tab.is_visible("Go to the calendar")
  })
}
