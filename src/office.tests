import test_tabs { css }
import time { Date }
import server/scenarios { TestClient }
import ../share/plan { Team }
import ../share/schedule { Holiday }
import ./account { joined, signed_in }
import ./main { play }

with scenarios

pub const design = 1
pub const sales = 2
pub const support = 3

// `shares` are those of Design, Sales and Support, for as many teams as it lists.
pub fn plan_of(desks: Int, shares: [Int]) -> Plan {
  names: [Str] = ["Design", "Sales", "Support"]
  teams = List.filled_by(shares.size, i => Team { id: i + 1, name: names[i], share: shares[i] })
  Plan { desks, teams }
}

pub fn divide(manager: TestClient, desks: Int, shares: [Int]) {
  seen = manager.send(Server.office.current_plan())
  _ = manager.send(Server.office.set_plan(Edit.of(seen, plan_of(desks, shares))))
}

pub fn reschedule(manager: TestClient, make_edit: fn(edit Schedule)) {
  seen = manager.send(Server.office.current_schedule())
  var wanted = copy seen
  make_edit(edit wanted)
  _ = manager.send(Server.office.set_schedule(Edit.of(seen, wanted)))
}

pub fn set_holidays(manager: TestClient, dates: [Date]) {
  holidays = List.filled_by(dates.size, i => Holiday { id: i, date: dates[i] })
  reschedule(manager, wanted => { wanted.holidays = holidays })
}

test "a manager divides the desks, but can't give out more than there are" with test_tabs {
  play(() => {
    manager = signed_in("admin")
    tab = manager.open_tab("/office")
    tab.type("Desks in the office", "5")
    for i, name in ["Design", "Sales"] {
      tab.click("Add a team")
      tab.type("Name of team {i + 1}", name)
      tab.type("Share of team {i + 1}", "3")
    }

    expect tab.texts(css("output")) == ["That's 1 desk more than the office has."]
    tab.click("Save shares")
    expect tab.is_visible("Teams: The shares add up to more desks than there are.")
    expect manager.send(Server.office.current_plan()) == Plan {}

    tab.type("Share of team 2", "1")
    expect tab.texts(css("output")) == ["1 desk is in no team's share, for anyone to borrow."]
    tab.click("Save shares")
    saved = manager.send(Server.office.current_plan())
    expect saved.desks == 5
    expect saved.teams.map(team => "{team.name} {team.share}") == ["Design 3", "Sales 1"]
  })
}

test "the server refuses too large a share, even without the page" {
  play(() => {
    manager = signed_in("admin")
    var call = manager.new_call(Server.office.set_plan(Edit.of(Plan {}, plan_of(77, [9]))))
    call.body = call.body.replace("77", "8")
    expect call.send().contains("The shares add up to more desks than there are.")
  })
}

test "two teams can't have the same name" {
  play(() => {
    teams: List<Team> = [
      Team { id: 1, name: "Sales", share: 1 },
      Team { id: 2, name: "sales ", share: 1 },
    ]
    saving = Server.office.set_plan(Edit.of(Plan {}, Plan { desks: 2, teams }))
    expect signed_in("admin").send(saving) fails e and e.message.contains("listed twice")
  })
}

test "a form that's out of date doesn't undo another manager's shares" {
  play(() => {
    manager = signed_in("admin")
    divide(manager, 4, [2, 2])
    saving = Server.office.set_plan(Edit.of(Plan {}, plan_of(9, [9])))
    expect manager.send(saving) fails e and e.code == "changed_elsewhere"
  })
}

test "only a manager divides the desks" {
  play(() => {
    expect divide(joined("ann"), 4, [4]) fails e and e.kind is :forbidden
    saving = Server.office.set_plan(Edit.of(Plan {}, plan_of(9, [9])))
    expect joined("bo").send(saving) fails e and e.kind is :forbidden
  })
}

test "a manager sets the cutoff, the time zone and the open days" with test_tabs {
  play(() => {
    manager = signed_in("admin")
    tab = manager.open_tab("/office")
    tab.type("Cutoff on the day before", "15:30")
    tab.click("Fri")
    tab.type("Time zone", "Atlantis")
    tab.click("Save schedule")
    expect tab.is_visible("Choose a time zone from the list, such as Europe/London.")

    tab.type("Time zone", "new york")
    tab.click("America/New_York")
    tab.click("Save schedule")
    saved = manager.send(Server.office.current_schedule())
    expect (saved.cutoff.hour, saved.cutoff.minute) == (15, 30)
    expect saved.zone == "America/New_York" and saved.open_days == [1, 2, 3, 4]
  })
}
