import calls { Edit }
import test_tabs { BrowserTab, css }
import server/scenarios { TestClient, move_clock, wait }
import ../share/plan { Plan }
import ../share/week_plan { WeekTeam }
import ./calendar
import ./main { play }
import ./office
import ./roster
import ./samples {
  design, march, monday, sales, thursday, tuesday, uneven_week, week_of, with_shares,
}
import ./scenes {
  Office, book_any, change_team, divide, full_office, joined, kept_days, marked, new_office,
  position_on, save_plan, set_holidays, signed_in, wait_until,
}

with scenarios

fn unshared(tab: BrowserTab) -> Text { tab.texts(css(".unshared .count")).join(", ") }

test "a manager divides the desks, but can't give out more than there are" with test_tabs {
  play(() => {
    manager = signed_in("admin")
    tab = manager.open_tab("/office")
    tab.type("Desks in the office", "5")
    for i, name in ["Design", "Sales"] {
      tab.click("Add a team")
      tab.type("Name of team {i + 1}", name)
      tab.type("Share of team {i + 1} all week", "3")
    }

    expect unshared(tab) == ["1 over"; 7].join(", ")
    tab.click("Save shares")
    expect tab.is_visible("Teams: The shares add up to more desks than there are.")
    expect manager.send(Server.office.current_plan()) == WeekPlan {}

    tab.type("Share of team 2 all week", "1")
    tab.type("Share of team 2 on Wednesday", "2")
    expect unshared(tab) == "1, 1, 0, 1, 1, 1, 1"
    expect tab.value("Share of team 1 all week") == "3"
      and tab.value("Share of team 2 all week") == ""
    tab.click("Save shares")
    saved = manager.send(Server.office.current_plan())
    expect saved.desks == 5
    expect saved.teams.map(team => copy team.name) == ["Design", "Sales"]
    expect saved.teams.map(team => copy team.shares)
      == [[3, 3, 3, 3, 3, 3, 3], [1, 1, 2, 1, 1, 1, 1]]
  })
}

test "the form names each weekday whose shares are over, even a closed one" with test_tabs {
  play(() => {
    manager = signed_in("admin")
    save_plan(manager, uneven_week())
    tab = manager.open_tab("/office")
    tab.type("Share of team 1 on Thursday", "3")
    tab.click("Save shares")
    expect tab.texts(css("output"))
      == ["The shares add up to more desks than there are on Thursdays."]
    expect manager.send(Server.office.current_plan()) == uneven_week()

    tab.type("Desks in the office", "3")
    for day in ["Monday", "Tuesday", "Wednesday", "Thursday", "Friday"] {
      tab.type("Share of team 1 on {day}", "2")
      tab.type("Share of team 2 on {day}", "1")
    }

    tab.click("Save shares")
    expect tab.texts(css("output"))
      == ["The shares add up to more desks than there are on Saturdays and Sundays."]
    expect manager.send(Server.office.current_plan()) == uneven_week()

    tab.type("Share of team 1 all week", "2")
    tab.type("Share of team 2 all week", "1")
    tab.click("Save shares")
    expect manager.send(Server.office.current_plan()) == week_of(3, [2, 1])
    expect tab.count(css(".form-error, .field-error")) == 0
  })
}

test "the shares form marks the weekdays that are closed" with test_tabs {
  play(() => {
    manager = signed_in("admin")
    divide(manager, 4, [2])
    tab = manager.open_tab("/office")
    expect tab.texts(css(".headings .share")).join(", ")
      == "Mon, Tue, Wed, Thu, Fri, Closed Sat, Closed Sun"

    tab.click("Wed")
    tab.click("Sun")
    tab.click("Save schedule")
    expect tab.texts(css(".headings .share")).join(", ")
      == "Mon, Tue, Closed Wed, Thu, Fri, Closed Sat, Sun"
    expect tab.attribute("Share of team 1 on Wednesday", "aria-description") == "Closed"
  })
}

test "the shares form marks each figure that differs from the saved one" with test_tabs {
  play(() => {
    manager = signed_in("admin")
    save_plan(manager, uneven_week())
    tab = manager.open_tab("/office")
    expect marked(tab).is_empty()

    // Sales is marked by its own shares, though it's now first.
    tab.click("Remove team 1")
    tab.type("Share of team 1 all week", "2")
    tab.click("Add a team")
    tab.type("Name of team 2", "Support")
    tab.type("Share of team 2 on Friday", "1")
    tab.type("Desks in the office", "5")
    expect marked(tab) == ["1 Tuesday: 2, was 1", "1 Wednesday: 2, was 4"]
    expect tab.texts(css(".desks .was")) == ["was 4"]

    tab.click("Save shares")
    expect marked(tab).is_empty() and not tab.has_text(css("form:has(.desks)"), "was")
  })
}

test "the server refuses shares that are over on any one weekday" {
  play(() => {
    manager = signed_in("admin")
    wanted = with_shares(week_of(99, [2, 2]), each(1..8), [88, 11])
    var call = manager.new_call(Server.office.set_plan(Edit.of(WeekPlan {}, wanted)))
    call.body = call.body.replace("88", "89")
    expect call.send().contains("The shares add up to more desks than there are.")
    expect manager.send(Server.office.current_plan()) == WeekPlan {}
  })
}

test "the server refuses too large a share, even without the page" {
  play(() => {
    manager = signed_in("admin")
    var call = manager.new_call(Server.office.set_plan(Edit.of(WeekPlan {}, week_of(77, [9]))))
    call.body = call.body.replace("77", "8")
    expect call.send().contains("The shares add up to more desks than there are.")
  })
}

test "two teams can't have the same name" {
  play(() => {
    teams: List<WeekTeam> = [
      WeekTeam { id: 1, name: "Sales", shares: List.filled(7, 1) },
      WeekTeam { id: 2, name: "sales ", shares: List.filled(7, 1) },
    ]
    saving = Server.office.set_plan(Edit.of(WeekPlan {}, WeekPlan { desks: 2, teams }))
    expect signed_in("admin").send(saving) fails e and e.message.contains("listed twice")
  })
}

test "a form that's out of date doesn't undo another manager's shares" {
  play(() => {
    manager = signed_in("admin")
    divide(manager, 4, [2, 2])
    saving = Server.office.set_plan(Edit.of(WeekPlan {}, week_of(9, [9])))
    expect manager.send(saving) fails e and e.code == "changed_elsewhere"
  })
}

test "only a manager divides the desks" {
  play(() => {
    expect divide(joined("ann"), 4, [4]) fails e and e.kind is :forbidden
    saving = Server.office.set_plan(Edit.of(WeekPlan {}, week_of(9, [9])))
    expect joined("bo").send(saving) fails e and e.kind is :forbidden
  })
}

// ## The warning of lost desks

test "a manager is warned of the desks that a plan would take away" with test_tabs {
  play(() => {
    Office { manager, ann, bo, ed, .. } = full_office()
    for person in [ann, bo, ed] {
      for date in [march(3), march(4)] { book_any(person, date) }
    }

    wait_until(monday, "17:00")
    tab = manager.open_tab("/office")
    tab.type("Desks in the office", "3")
    tab.type("Share of team 2 all week", "0")
    kept: List<Text> = [
      "These days are past their cutoff, so saving this won't change their desks or shares:",
      "Tuesday, Mar 2 keeps its 2 desks, with 2 taken",
    ]

    expect tab.texts(css(".alert :is(p, li)")) == kept
    tab.type("Desks in the office", "1")
    expect tab.texts(css(".alert :is(p, li)"))
      == [
        "Saving this moves people from their desks to the waiting list:",
        "1 person on Wednesday, Mar 3",
        "1 person on Thursday, Mar 4",
      ] + kept
  })
}

// ## The warning of days that keep their figures

fn type_figures(tab: BrowserTab, desks: Int, shares: [Int], when: Str = "all week") {
  tab.type("Desks in the office", "{desks}")
  for i, share in shares { tab.type("Share of team {i + 1} {when}", "{share}") }
}

fn desks_on(manager: TestClient, day_of_month: Int) -> Int {
  manager.send(Server.roster.of_day(march(day_of_month))).summary.desks
}

test "the form names a day that will keep its desks, until it has the new figures" with test_tabs {
  play(() => {
    Office { manager, ann, .. } = new_office(4, [2, 2])
    book_any(ann, tuesday)
    wait_until(monday, "17:30")
    tab = manager.open_tab("/office")
    type_figures(tab, 2, [1, 1])
    expect tab.texts(css(".alert :is(p, li)")) == [
      "These days are past their cutoff, so saving this won't change their desks or shares:",
      "Tuesday, Mar 2 keeps its 4 desks, with 1 taken",
    ]

    tab.click("Save shares")
    expect desks_on(manager, 2) == 4 and desks_on(manager, 3) == 2
    expect tab.count(css(".alert")) == 0
    type_figures(tab, 4, [2, 2])
    expect tab.count(css(".alert")) == 0
  })
}

test "a day is named for new shares of its own weekday, and not for a new name" with test_tabs {
  play(() => {
    Office { manager, ann, .. } = new_office(4, [2, 2])
    book_any(ann, tuesday)
    wait_until(monday, "17:30")
    tab = manager.open_tab("/office")
    type_figures(tab, 4, [3, 1], "on Wednesday")
    tab.type("Name of team 1", "Drawing")
    tab.click("Add a team")
    tab.type("Name of team 3", "Support")
    expect kept_days(tab).is_empty()
    type_figures(tab, 4, [3, 1], "on Tuesday")
    expect kept_days(tab) == ["Tuesday, Mar 2 keeps its 4 desks, with 1 taken"]
  })
}

test "from 20:00 today is named, though nobody has booked it" with test_tabs {
  play(() => {
    manager = new_office(4, [2, 2]).manager
    wait_until(monday, "20:30")
    tab = manager.open_tab("/office")
    tab.type("Desks in the office", "8")
    expect kept_days(tab) == ["Monday, Mar 1 keeps its 4 desks, with none taken"]
    tab.click("Save shares")
    expect desks_on(manager, 1) == 4 and desks_on(manager, 2) == 8
  })
}

test "a final day is named for a team that's removed, and goes on showing it" with test_tabs {
  play(() => {
    Office { manager, ed, .. } = new_office(4, [2, 2])
    for date in [monday, thursday] { book_any(ed, date) }
    for name in ["ed", "flo", "gus"] { change_team(manager, name, from: sales, to: design) }
    tab = manager.open_tab("/office")
    tab.click("Remove team 2")
    expect kept_days(tab) == ["Monday, Mar 1 keeps its 4 desks, with 1 taken"]
    tab.click("Save shares")

    cards = css(".team :is(h3, p, li div span)")
    tab.visit("/days/{monday}")
    expect tab.texts(cards)
      == ["Design", "Share of 2, 2 unused", "Sales", "Share of 2, 1 unused", "ed"]
    tab.visit("/days/{thursday}")
    expect tab.texts(cards) == ["Design", "Share of 2, 1 unused", "ed"]
  })
}

test "a closed day isn't named, and nobody who waits counts as having taken a desk" with test_tabs {
  play(() => {
    Office { manager, ann, bo, .. } = new_office(1, [1, 0])
    expect book_any(ann, monday) is :share and book_any(bo, monday) is :wait
    book_any(ann, tuesday)
    set_holidays(manager, [tuesday])
    wait_until(monday, "18:00")
    tab = manager.open_tab("/office")
    tab.type("Desks in the office", "2")
    expect tab.texts(css(".alert li")) == ["Monday, Mar 1 keeps its 1 desk, with 1 taken"]
  })
}

test "a form that's left open names a day once its cutoff passes" with test_tabs {
  play(() => {
    manager = full_office().manager
    wait_until(monday, "16:59")
    tab = manager.open_tab("/office")
    tab.type("Desks in the office", "3")
    expect kept_days(tab).is_empty()
    wait(1m + 10s)
    expect kept_days(tab) == ["Tuesday, Mar 2 keeps its 2 desks, with 2 taken"]
  })
}

type Few = Int where 0 <= it <= 2
type Hours = Int where 0 <= it <= 14

// Some hours on, Ann books a day and the manager may close one. The manager then types new figures,
// with the shares for one day's weekday or else for all week. Days count from today.
data Round {
  hours_later: Hours,
  booked: Few,
  closed: Few?,
  has_spare: Bool,
  gives_sales_more: Bool,
  reshared: Few?,
}

fn figures_of(daily: Plan) -> (Int, List<Int>) {
  (daily.desks, daily.teams.map(it => Int(it.share)))
}

test "the form names just the open days that a save then leaves with old figures" (
  rounds: [Round; 3],
) with test_tabs {
  set_time_limit(5m)
  play(() => {
    Office { manager, ann, .. } = new_office(2, [1, 1])
    for round in rounds {
      move_clock(1h * round.hours_later)
      wait(3s)
      dates = manager.send(Server.calendar.upcoming()).days[..4].map(it => it.date)
      if position_on(ann, dates[round.booked]) is :offered(_) { book_any(ann, dates[round.booked]) }
      if round.closed is some(i) {
        set_holidays(manager, [dates[i]])
      } else {
        set_holidays(manager, [])
      }

      (earlier, tab) = (manager.send(Server.office.current_plan()), manager.open_tab("/office"))
      weekday_names: [Str] = ["Monday", "Tuesday", "Wednesday", "Thursday", "Friday"]
      when = round.reshared.map(i => "on {weekday_names[dates[i].weekday() - 1]}") else "all week"
      type_figures(
        tab,
        2 + Int(round.has_spare),
        if round.gives_sales_more { [0, 2] } else { [1, 1] },
        when,
      )
      named = kept_days(tab)
      tab.click("Save shares")
      expect tab.is_visible("The shares are saved.")
      tab.close()

      saved = manager.send(Server.office.current_plan())
      var left_behind = List<Text>()
      for date in dates {
        shown = manager.send(Server.roster.of_day(date))
        (desks, taken) = (shown.summary.desks, shown.summary.desks - shown.summary.free)
        wanted = figures_of(saved.on(date.weekday()))
        if shown.summary.is_open
            and wanted != figures_of(earlier.on(date.weekday()))
            and wanted != (desks, shown.teams.map(team => team.share_use.share)) {
          day = "{weekday_names[date.weekday() - 1]}, Mar {date.day}"
          left_behind.push(
            "{day} keeps its {desks} desks, with {if taken == 0 { "none" } else { "{taken}" }} taken"
          )
        }
      }

      expect named == left_behind
    }
  })
}
