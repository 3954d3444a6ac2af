import calls { Edit }
import test_tabs { BrowserTab, css }
import server/scenarios { TestClient, move_clock, wait }
import ./calendar
import ./main { play }
import ./office
import ./samples { tuesday }
import ./scenes { Office, book_any, crowded_office, set_holidays, signed_in }

with scenarios

test "a manager sets the cutoff, the time zone and the open days" with test_tabs {
  play(() => {
    manager = signed_in("admin")
    tab = manager.open_tab("/office")
    tab.type("Cutoff on the day before", "15:30")
    tab.click("Fri")
    tab.type("Time zone", "Atlantis")
    tab.click("Save schedule")
    expect tab.is_visible("Choose a time zone from the list, such as Europe/London.")

    tab.type("Time zone", "new york")
    tab.click("America/New_York")
    tab.click("Save schedule")
    saved = manager.send(Server.office.current_schedule())
    expect (saved.cutoff.hour, saved.cutoff.minute) == (15, 30)
    expect saved.zone == "America/New_York" and saved.open_days == [1, 2, 3, 4]
  })
}

// ## Asking before a day is made final

fn question(tab: BrowserTab) -> List<Text> { tab.texts(css("dialog h2")) }

fn saved_hour(manager: TestClient) -> Int {
  manager.send(Server.office.current_schedule()).cutoff.hour
}

fn typed_cutoff(manager: TestClient, cutoff: Str) -> BrowserTab {
  tab = manager.open_tab("/office")
  tab.type("Cutoff on the day before", cutoff)
  tab
}

test "a cutoff that would make tomorrow final is only saved if the manager confirms it"
    with test_tabs {
  play(() => {
    Office { manager, ed, .. } = crowded_office()
    tab = typed_cutoff(manager, "05:00")
    tab.click("Save schedule")
    expect question(tab) == ["Make Tuesday, Mar 2 final now?"]
    expect tab.has_text(
      css("dialog"),
      "Teams could no longer reclaim their shares on it. This can't be undone once the day has been booked.",
    )

    tab.click("Don't save")
    expect saved_hour(manager) == 17 and tab.value("Cutoff on the day before") == "05:00"
    expect not tab.is_visible("The schedule is saved.")
    if each("decline", "confirm") == "decline" {
      expect book_any(ed, tuesday) is :reclaim
      return
    }

    tab.click("Save schedule")
    tab.click("Save and make final")
    expect saved_hour(manager) == 5 and tab.is_visible("The schedule is saved.")
    expect book_any(ed, tuesday) is :wait

    // The form goes on from what was saved.
    tab.type("Cutoff on the day before", "06:00")
    tab.click("Save schedule")
    expect saved_hour(manager) == 6
  })
}

test "the question goes by when the schedule is saved, and not when it was typed" with test_tabs {
  play(() => {
    manager = crowded_office().manager
    (tab, is_late) = (typed_cutoff(manager, "12:00"), each(false, true))
    if is_late { move_clock(2h) }
    tab.click("Save schedule")
    if is_late {
      expect question(tab) == ["Make Tuesday, Mar 2 final now?"] and saved_hour(manager) == 17
    } else {
      expect question(tab).is_empty() and saved_hour(manager) == 12
    }
  })
}

test "a new time zone asks about each day that it would make final" with test_tabs {
  play(() => {
    manager = crowded_office().manager
    (zone, cutoff, named) = each(
      ("Europe/Paris", "17:00", ""),
      ("Asia/Tokyo", "17:00", "Tuesday, Mar 2"),
      ("Pacific/Kiritimati", "00:00", "Tuesday, Mar 2 and Wednesday, Mar 3"),
    )

    tab = typed_cutoff(manager, cutoff)
    tab.type("Time zone", zone)
    tab.click(zone)
    tab.click("Save schedule")
    if not named.is_empty() {
      expect question(tab) == ["Make {named} final now?"]
      expect manager.send(Server.office.current_schedule()) == Schedule {}
      tab.click("Save and make final")
    }

    expect question(tab).is_empty() and manager.send(Server.office.current_schedule()).zone == zone
  })
}

test "a confirmation only covers the days that it named" with test_tabs {
  play(() => {
    manager = crowded_office().manager
    tab = typed_cutoff(manager, "05:00")
    tab.click("Save schedule")
    move_clock(24h)
    expect question(tab) == ["Make Tuesday, Mar 2 final now?"]
    tab.click("Save and make final")
    expect question(tab) == ["Make Wednesday, Mar 3 final now?"] and saved_hour(manager) == 17
    tab.click("Save and make final")
    expect saved_hour(manager) == 5
  })
}

test "confirming doesn't undo what another manager saved while the question was open"
    with test_tabs {
  play(() => {
    manager = crowded_office().manager
    tab = typed_cutoff(manager, "05:00")
    tab.click("Save schedule")
    set_holidays(manager, [tuesday])
    wait(3s)
    tab.click("Save and make final")
    expect saved_hour(manager) == 17 and tab.value("Cutoff on the day before") == "05:00"
    expect manager.send(Server.office.current_schedule()).holidays.size == 1
    expect tab.count(css(".form-error")) == 1
  })
}

type ZoneNumber = Int where 0 <= it <= 3

const zones: [Str] = ["UTC", "Asia/Tokyo", "Pacific/Kiritimati", "Pacific/Pago_Pago"]

data Save { hours_later: time.Hour, cutoff: time.Hour, zone: ZoneNumber, opens_midweek: Bool }

test "a schedule needs just the open or booked days that it makes final to be confirmed" (
  saves: [Save; 4],
) {
  set_time_limit(5m)
  play(() => {
    manager = crowded_office().manager
    for save in saves {
      move_clock(1h * save.hours_later)
      before = manager.send(Server.calendar.upcoming())
      var wanted = Schedule { zone: zones[save.zone] }
      wanted.cutoff.hour = save.cutoff
      if not save.opens_midweek { wanted.open_days = [1] }

      // A set of days is tried after all of its subsets, so the first to be saved is what's needed.
      var confirmed = List<Date>()
      for bits in 0..16 {
        confirmed = [0, 1, 2, 3].filter(i => ((bits >> i) & 1) == 1).map(i => before.days[i].date)
        saving = Server.office.set_schedule(Edit.of(before.schedule, wanted), confirmed)
        if manager.post_call(saving).status() == 200 { break }
        expect manager.send(Server.calendar.upcoming()) == before
      }

      after = manager.send(Server.calendar.upcoming())
      made_final = before.days.filter(was => {
        is_final =
          was.date < after.today or after.days.any(it => it.date == was.date and it.is_final)
        is_in_use = was.date == tuesday or wanted.open_days.has(was.date.weekday())
        is_in_use and is_final and not was.is_final
      })

      expect after.schedule == wanted and confirmed == made_final.map(it => it.date)
    }
  })
}
