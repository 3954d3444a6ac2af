import tasks
import test_tabs { BrowserTab, css }
import server/scenarios { TestClient, checkpoint, kill, move_clock, start, stored_rows, wait }
import ./bookings
import ./day
import ./main { play }
import ./notices
import ./roster
import ./samples { design, friday, march, monday, sales, thursday, tuesday }
import ./scenes {
  Office, book_all, book_any, cancel_booking, cancel_with_undo, card, change_team,
  disable_and_enable, full_office, invited, new_office, offered_undo, press_undo, seen_booking,
  set_holidays, signed_in, standing_on, wait_until,
}
import ./usage

with scenarios

fn booked_at(person: TestClient) -> Moment { seen_booking(person, thursday).value.booked_at }

test "an undo puts everything back as it was, even after a restart, and Usage counts it" {
  play(() => {
    Office { manager, ann, bo, cy, .. } = new_office(4, [2, 2])
    book_all([copy ann, bo, cy], thursday)
    day = manager.send(Server.roster.of_day(thursday))
    figures = manager.send(Server.usage.report(:days_ahead))
    shown = cancel_with_undo(ann, thursday)
    expect manager.send(Server.usage.report(:days_ahead)) != figures
    wait(1m)
    kill()
    start([])
    expect press_undo(ann, shown) == :within_share
    expect manager.send(Server.roster.of_day(thursday)) == day
    expect manager.send(Server.usage.report(:days_ahead)) == figures
  })
}

test "only the last cancellation can be undone, and it has the time of the last booking" {
  play(() => {
    Office { ann, bo, cy, .. } = new_office(4, [2, 2])
    book_all([copy ann, bo, cy], thursday)
    (first_time, first) = (booked_at(ann), cancel_with_undo(ann, thursday))
    wait(1m)
    expect book_any(ann, thursday) is :borrow and offered_undo(ann, thursday) is none
    expect press_undo(ann, first) fails e and e.message.starts_with("You already have a booking")

    second_time = booked_at(ann)
    wait(1m)
    second = cancel_with_undo(ann, thursday)
    expect press_undo(ann, first) fails e
      and e.message.starts_with("You've canceled that day again")
    wait(4m)
    expect press_undo(ann, second) == :borrowing(1)
    expect booked_at(ann) == second_time and second_time >= first_time + 1m
  })
}

test "an undo lasts until just before five minutes" {
  last = Cancellation {
    booking: day.Booking {
      person_id: "ann",
      team_id: design,
      booked_at: Moment.epoch(),
      seat: :desk,
    },
    at: Moment.epoch() + 1h,
  }

  expect not has_expired(last, last.at + 5m - 1ms) and has_expired(last, last.at + 5m)
}

test "after five minutes an undo is refused, and the day can be booked as usual" {
  play(() => {
    ann = new_office(4, [2, 2]).ann
    book_any(ann, thursday)
    (shown, is_tidied) = (cancel_with_undo(ann, thursday), each(false, true))
    wait(if is_tidied { 2h } else { 5m })
    expect stored_rows("cancellations").is_empty() == is_tidied
    expect offered_undo(ann, thursday) is none
    expect press_undo(ann, shown) fails e and e.message == too_late
    expect book_any(ann, thursday) is :share
  })
}

test "nobody is offered, or can use, someone else's undo" {
  play(() => {
    Office { manager, ann, bo, .. } = new_office(4, [2, 2])
    book_any(ann, thursday)
    shown = cancel_with_undo(ann, thursday)
    for other in [bo, copy manager] {
      expect offered_undo(other, thursday) is none
      expect press_undo(other, shown) fails e and e.message == too_late
    }

    expect manager.send(Server.roster.of_day(thursday)).people.is_empty()
    expect press_undo(ann, shown) == :within_share
  })
}

test "an undo is refused once their team has changed, even if it has changed back" {
  play(() => {
    Office { manager, ann, .. } = new_office(4, [2, 2])
    book_any(ann, thursday)
    shown = cancel_with_undo(ann, thursday)
    match each("moved", "moved back", "left and came back") {
      "moved" => change_team(manager, "ann", from: design, to: sales)
      "moved back" => {
        change_team(manager, "ann", from: design, to: sales)
        change_team(manager, "ann", from: sales, to: design)
      }
      else => {
        disable_and_enable(manager, "ann")
        change_team(manager, "ann", from: none, to: design)
      }
    }

    again = signed_in("ann")
    expect press_undo(again, shown) fails e and e.message.starts_with("Your team has changed")
    expect offered_undo(again, thursday) is none and standing_on(again, thursday) is none
  })
}

test "an undo is refused while the day is closed, and works again if it reopens in time" {
  play(() => {
    Office { manager, bo, .. } = new_office(4, [2, 2])
    book_any(bo, friday)
    shown = cancel_with_undo(bo, friday)
    set_holidays(manager, [friday])
    expect press_undo(bo, shown) fails e and e.message == "The office is closed that day."
    expect offered_undo(bo, friday) is none and standing_on(bo, friday) is none
    set_holidays(manager, [])
    expect offered_undo(bo, friday) == shown and press_undo(bo, shown) == :within_share
  })
}

test "a refusal gives the five minutes first, then a change of team, and then a closure" {
  play(() => {
    Office { manager, ann, bo, cy, .. } = new_office(4, [2, 2])
    book_all([copy ann, copy bo, copy cy], thursday)
    (anns, bos) = (cancel_with_undo(ann, thursday), cancel_with_undo(bo, thursday))
    change_team(manager, "ann", from: design, to: sales)
    set_holidays(manager, [thursday])
    expect press_undo(ann, anns) fails e
      and e.message == "Your team has changed since you canceled, so that can't be undone."
    expect press_undo(bo, bos) fails e and e.message == "The office is closed that day."
    expect book_any(cy, thursday) fails e and e.message == "The office is closed that day."

    wait(5m)
    expect press_undo(ann, anns) fails e
      and e.message == "A cancellation can only be undone for five minutes."
  })
}

test "an undo is refused, and isn't offered, once the day is over" {
  play(() => {
    manager = new_office(4, [2, 2]).manager
    change_team(manager, "admin", from: none, to: sales)
    book_any(manager, march(1))
    wait_until(monday, "23:58")
    shown = cancel_with_undo(manager, march(1))
    wait(2m)
    expect offered_undo(manager, march(1)) is none
    expect press_undo(manager, shown) fails e and e.message == "That day has passed."
  })
}

test "a booking gets its place back, even one that was made after the clock was set back" {
  play(() => {
    Office { ann, bo, cy, .. } = new_office(4, [2, 2])
    book_all([ann, bo], thursday)
    move_clock(-10m)
    book_any(cy, thursday)
    expect press_undo(cy, cancel_with_undo(cy, thursday)) == :borrowing(1)
  })
}

// ## On the page

const undo_thursday = "Undo cancellation for Thu, Mar 4"
const undo_friday = "Undo cancellation for Fri, Mar 5"

// A screen would follow changes by itself, so it's cut off from the server until it's pressed.
fn stale_tab(person: TestClient, address: Str = "/", browser: Str = "") -> BrowserTab {
  tab = person.open_tab(address, browser)
  tab.set_network(:offline)
  tab
}

fn press_stale(tab: BrowserTab, button: Str) {
  tab.click(button)
  tab.set_network(:ok)
  wait(20s)
}

fn says(tab: BrowserTab, words: Str) -> Bool { tab.has_text(css("body"), words) }

test "after a reload, Undo takes back the share, and the teammate borrows again" with test_tabs {
  play(() => {
    Office { ann, bo, cy, ed, flo, .. } = new_office(4, [2, 2])
    book_all([copy ann, copy bo, copy cy], thursday)
    (tab, since) = (ann.open_tab("/"), checkpoint())
    tab.click("Give up desk on Thu, Mar 4")
    expect standing_on(cy, thursday) == :within_share
    wait(4m)
    tab.reload()
    expect card(tab, 4)
      == ["2 of 4 desks free", "Design has 0 of its 2 left", "Borrow a desk", "Undo"]
    tab.click(undo_thursday)
    expect says(tab, "Thu, Mar 4: Your booking is back. You have a desk in your team's share.")
    expect card(tab, 4) == ["1 of 4 desks free", "Within your share", "Give up desk"]
    expect standing_on(bo, thursday) == :within_share and standing_on(cy, thursday) == :borrowing(1)

    tab.close()
    wait(10m)
    expect stored_rows("notices").is_empty() and since.outgoing_calls("MAIL").is_empty()
    expect book_any(ed, thursday) is :share and book_any(flo, thursday) is :reclaim
    expect standing_on(cy, thursday) == :waiting(1)
  })
}

test "Undo on a day's screen takes back a place on the waiting list" with test_tabs {
  play(() => {
    Office { ann, bo, cy, ed, flo, gus, .. } = new_office(4, [2, 2])
    book_all([ann, bo, ed, flo, copy cy, copy gus], thursday)
    tab = cy.open_tab("/days/{thursday}")
    tab.click("Leave waiting list on Thu, Mar 4")
    tab.click(css("dialog button", text: "Leave waiting list"))
    expect standing_on(gus, thursday) == :waiting(1)
    expect tab.texts(css(".your-day button")) == ["Join waiting list", "Undo"]

    tab.click(undo_thursday)
    expect says(tab, "Your booking is back. You're no. 1 on the waiting list.")
    expect tab.texts(css(".waiting-list .name")) == ["cy (you)", "gus"]
    expect tab.texts(css(".your-day :is(strong, button)"))
      == ["Waiting, no. 1", "Leave waiting list"]
  })
}

test "a change of team before the cancellation leaves Undo, and one after it doesn't"
    with test_tabs {
  play(() => {
    Office { manager, ann, bo, cy, ed, flo, gus } = new_office(4, [2, 2])
    today = march(1)
    book_all([ann, bo, ed, flo, copy cy, gus], today)
    change_team(manager, "cy", from: design, to: sales)
    people = manager.send(Server.roster.of_day(today)).people
    expect people[4].team_id == design and people[4].standing == :waiting(1)

    wait(30m)
    cancel_booking(cy, today)
    tab = cy.open_tab("/")
    expect card(tab, 1).last() == "Undo"
    tab.visit("/days/{today}")
    tab.click("Undo cancellation for Mon, Mar 1")
    expect says(tab, "Your booking is back. You're no. 1 on the waiting list.")
    expect manager.send(Server.roster.of_day(today)).people == people

    shown = cancel_with_undo(cy, today)
    change_team(manager, "cy", from: sales, to: design)
    expect press_undo(cy, shown) fails e and e.message.starts_with("Your team has changed")
  })
}

test "a manager who had left their team before they gave up a final desk gets Undo" with test_tabs {
  play(() => {
    manager = new_office(4, [2, 2]).manager
    meg = invited("meg", :manager, design).0
    book_any(meg, march(1))
    disable_and_enable(manager, "meg")

    tab = signed_in("meg").open_tab("/")
    tab.click("Give up desk on Mon, Mar 1")
    expect card(tab, 1) == ["4 of 4 desks free", "Undo"]
    tab.click("Undo cancellation for Mon, Mar 1")
    expect card(tab, 1) == ["3 of 4 desks free", "Within your share", "Give up desk"]
  })
}

test "booking again ends an Undo, and the next one brings back that booking" with test_tabs {
  play(() => {
    Office { ann, bo, cy, .. } = new_office(4, [2, 2])
    book_all([copy ann, bo, cy], thursday)
    cancel_with_undo(ann, thursday)
    earlier = stale_tab(ann)
    wait(1m)
    book_any(ann, thursday)
    press_stale(earlier, undo_thursday)
    expect says(earlier, "You already have a booking for that day")

    (tab, second_time) = (ann.open_tab("/"), booked_at(ann))
    wait(40s)
    tab.click("Give up desk on Thu, Mar 4")
    wait(4m)
    tab.click(undo_thursday)
    expect says(tab, "Your booking is back. You're borrowing a desk.")
    expect card(tab, 4)[1] == "Borrowing" and booked_at(ann) == second_time
  })
}

test "each day has its own Undo, which works once, and goes after five minutes" with test_tabs {
  play(() => {
    Office { manager, ann, bo, .. } = new_office(4, [2, 2])
    for date in [thursday, friday] {
      book_any(ann, date)
      cancel_with_undo(ann, date)
    }

    (second, late) = (stale_tab(ann, browser: "phone"), stale_tab(ann, browser: "tablet"))
    tab = ann.open_tab("/")
    expect tab.is_visible(undo_thursday) and tab.is_visible(undo_friday)
    expect not says(bo.open_tab("/"), "Undo")
    tab.click(undo_friday)
    press_stale(second, undo_friday)
    expect says(second, "You already have a booking for that day")
    expect [thursday, friday].map(date => manager.send(Server.roster.of_day(date)).people.size)
      == [0, 1]

    wait(4m + 30s)
    expect tab.is_visible(undo_thursday)
    wait(13s)
    expect not tab.is_visible(undo_thursday)
    press_stale(late, undo_thursday)
    expect says(late, too_late)
    tab.click("Book a desk on Thu, Mar 4")
    expect standing_on(ann, thursday) == :within_share
  })
}

test "an old screen's Undo says that the team has changed, or the day is closed" with test_tabs {
  play(() => {
    Office { manager, ann, bo, .. } = new_office(4, [2, 2])
    for date in [thursday, friday] { book_all([copy ann, copy bo], date) }
    cancel_with_undo(ann, thursday)
    cancel_with_undo(bo, friday)
    (anns, bos) = (stale_tab(ann), stale_tab(bo, "/days/{friday}"))
    change_team(manager, "ann", from: design, to: sales)
    set_holidays(manager, [friday])

    press_stale(anns, undo_thursday)
    expect says(anns, "Your team has changed since you canceled")
    press_stale(bos, undo_friday)
    expect says(bos, "The office is closed that day.")
    expect standing_on(ann, thursday) is none and standing_on(bo, friday) is none
    expect not anns.is_visible(undo_thursday) and not bos.is_visible(undo_friday)
  })
}

test "a booking is put back once, whatever the network does" with test_tabs {
  play(() => {
    ann = full_office().ann
    cancel_with_undo(ann, tuesday)
    tab = ann.open_tab("/")
    tab.set_network(each(:lost_request(1), :lost_reply(1), :repeat(5s)))
    tab.click("Undo cancellation for Tue, Mar 2")
    wait(45s)
    expect card(tab, 2) == ["Full", "Within your share", "Give up desk"]
    expect not says(tab, "already")
  })
}

// ## In a full office

test "an undo takes a desk back from a borrower, who is told, but not after the cutoff" {
  play(() => {
    Office { ann, bo, ed, .. } = full_office()
    expect book_any(ed, tuesday) is :reclaim
    wait_until(monday, "16:58")
    (shown, is_late) = (cancel_with_undo(ed, tuesday), each(false, true))
    if is_late { wait(3m) }
    expect press_undo(ed, shown) == if is_late { :waiting(1) } else { :within_share }
    expect standing_on(bo, tuesday) == if is_late { :borrowing(1) } else { :waiting(1) }
    expect bo.send(Server.notices.mine()).map(it => it.news) == [:moved(is_late)]
    expect standing_on(ann, tuesday) == :within_share and ed.send(Server.notices.mine()).is_empty()
  })
}

test "an undo that would displace a teammate changes nothing, and can be tried again" {
  play(() => {
    Office { manager, ann, bo, cy, ed, flo, .. } = new_office(4, [2, 2])
    book_all([copy ann, bo, ed, copy flo, copy cy], thursday)
    shown = cancel_with_undo(ann, thursday)
    day = manager.send(Server.roster.of_day(thursday))
    expect press_undo(ann, shown) fails e and e.message == explain(:displaces_teammate_in_share)
    expect manager.send(Server.roster.of_day(thursday)) == day

    cancel_with_undo(flo, thursday)
    expect press_undo(ann, shown) == :within_share and standing_on(cy, thursday) == :borrowing(1)
  })
}

const someone_else = "The office is full, and someone else would lose their desk"

test "a team can't seat one of its own by canceling and undoing" with test_tabs {
  play(() => {
    Office { manager, ann, bo, ed, flo, gus, .. } = new_office(4, [1, 1])
    book_all([copy ann, ed, flo, copy gus, copy bo], thursday)
    cancel_with_undo(ann, thursday)
    expect standing_on(bo, thursday) == :within_share

    (day, since) = (manager.send(Server.roster.of_day(thursday)), checkpoint())
    tab = ann.open_tab("/")
    tab.click(undo_thursday)
    expect manager.send(Server.roster.of_day(thursday)) == day and says(tab, someone_else)
    tab.click("Join waiting list on Thu, Mar 4")
    expect standing_on(ann, thursday) == :waiting(1)

    tab.close()
    wait(10m)
    expect standing_on(gus, thursday) is some(:borrowing(_))
    expect gus.send(Server.notices.mine()).is_empty()
    expect since.outgoing_calls("MAIL gus@example.com").is_empty()
  })
}

test "an undo that would displace a bystander displaces nobody in their stead" {
  play(() => {
    Office { manager, ann, bo, cy, ed, flo, .. } = new_office(4, [1, 1])
    book_all([copy ann, bo, copy cy, ed, copy flo], thursday)
    shown = cancel_with_undo(ann, thursday)
    kill()
    start([])
    expect press_undo(ann, shown) fails e and e.message.starts_with(someone_else)
    expect [cy, flo].all(person => standing_on(person, thursday) is some(:borrowing(_)))
  })
}

test "with the share used, an undo still displaces someone who had no desk before" {
  play(() => {
    Office { manager, ann, bo, ed, flo, gus, .. } = new_office(4, [1, 1])
    book_all([copy ann, bo, ed, flo, copy gus], thursday)
    shown = cancel_with_undo(ann, thursday)
    expect standing_on(gus, thursday) == :borrowing(1)
    kill()
    start([])
    expect press_undo(ann, shown) == :within_share and standing_on(gus, thursday) == :waiting(1)
  })
}

test "with share left, an undo displaces a borrower who had a desk all along" {
  play(() => {
    Office { ann, bo, ed, flo, gus, .. } = new_office(4, [2, 2])
    book_all([copy ann, ed, flo, copy gus], thursday)
    shown = cancel_with_undo(ann, thursday)
    expect book_any(bo, thursday) is :share
    expect press_undo(ann, shown) == :within_share and standing_on(gus, thursday) == :waiting(1)
  })
}

test "a bystander whose booking has been made afresh still had a desk before" {
  play(() => {
    Office { manager, ann, bo, ed, flo, gus, .. } = new_office(4, [1, 1])
    book_all([copy ann, ed, flo, copy gus, bo], thursday)
    shown = cancel_with_undo(ann, thursday)
    cancel_with_undo(gus, thursday)
    expect book_any(gus, thursday) is :borrow
    expect press_undo(ann, shown) fails e and e.message.starts_with(someone_else)
  })
}

// ## Races and failures

test "two undos race with a booking for the last desk, and each order ends the same way" {
  play(() => {
    Office { manager, ann, bo, ed, flo, gus, .. } = new_office(4, [2, 2])
    book_all([copy ann, bo, ed, flo], thursday)
    undoing = Server.cancellations.undo(Seen.of(cancel_with_undo(ann, thursday)))
    statuses = simulate(only: [], () => tasks.map_index(3, racer => match racer {
      0 => gus.post_call(Server.bookings.book(thursday, :wait)).status()
      else => ann.post_call(undoing).status()
    }))

    expect statuses[0] == 200 and statuses.count(status => status == 200) == 2
    people = manager.send(Server.roster.of_day(thursday)).people
    expect people.map(it => copy it.name) == ["ann", "bo", "ed", "flo", "gus"]
    expect people[0].standing == :within_share and people[4].standing == :waiting(1)
  })
}

test "an undo is made once and whole, even if the server crashes or its disk fails" {
  play(() => {
    Office { manager, ann, .. } = full_office()
    day = manager.send(Server.roster.of_day(tuesday))
    undoing = Server.cancellations.undo(Seen.of(cancel_with_undo(ann, tuesday)))
    same_call = ann.with_header("idempotency-key", "first")
    _ = simulate(() => same_call.post_call(undoing))
    expect same_call.send(undoing) == :within_share
    expect manager.send(Server.roster.of_day(tuesday)) == day
    expect stored_rows("cancellations").is_empty()
  })
}
