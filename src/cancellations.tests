import tasks
import server/scenarios { TestClient, kill, move_clock, start, stored_rows, wait }
import ./account { signed_in }
import ./bookings { EvenOffice, SmallOffice, book_any, even_office, full_office, tuesday }
import ./calendar { seen_booking, standing_on }
import ./main { play }
import ./notices
import ./office { design, sales, set_holidays }
import ./office_time { march }
import ./people { id_of }
import ./roster
import ./usage
import ./day

with scenarios

const thursday = Date { year: 2027, month: 3, day: 4 }
const friday = Date { year: 2027, month: 3, day: 5 }

pub fn offered_undo(person: TestClient, date: Date) -> OwnCancellation? {
  person.send(Server.roster.of_day(date)).summary.undo
}

// Returns what their screen then offers to undo.
pub fn give_up(person: TestClient, date: Date = thursday) -> ignorable OwnCancellation {
  person.send(Server.bookings.cancel(seen_booking(person, date)))
  offered_undo(person, date) else panic("no undo is offered")
}

pub fn press_undo(person: TestClient, shown: OwnCancellation) -> ignorable Standing {
  person.send(Server.cancellations.undo(Seen.of(shown)))
}

fn book_all(people: [TestClient], date: Date = thursday) {
  for person in people { book_any(person, date) }
}

fn booked_at(person: TestClient) -> Moment { seen_booking(person, thursday).value.booked_at }

fn move_ann(manager: TestClient, from: Int?, to: Int) {
  manager.send(Server.people.set_team(id_of(manager, "ann"), Seen.of(from), to))
}

test "an undo puts everything back as it was, even after a restart, and Usage counts it" {
  play(() => {
    EvenOffice { manager, ann, bo, cy, .. } = even_office()
    book_all([copy ann, bo, cy])
    day = manager.send(Server.roster.of_day(thursday))
    figures = manager.send(Server.usage.report(:days_ahead))
    shown = give_up(ann)
    expect manager.send(Server.usage.report(:days_ahead)) != figures
    wait(1m)
    kill()
    start([])
    expect press_undo(ann, shown) == :within_share
    expect manager.send(Server.roster.of_day(thursday)) == day
    expect manager.send(Server.usage.report(:days_ahead)) == figures
  })
}

test "only the last cancellation can be undone, and it has the time of the last booking" {
  play(() => {
    EvenOffice { ann, bo, cy, .. } = even_office()
    book_all([copy ann, bo, cy])
    (first_time, first) = (booked_at(ann), give_up(ann))
    wait(1m)
    expect book_any(ann, thursday) is :borrow and offered_undo(ann, thursday) is none
    expect press_undo(ann, first) fails e and e.message.starts_with("You already have a booking")

    second_time = booked_at(ann)
    wait(1m)
    second = give_up(ann)
    expect press_undo(ann, first) fails e
      and e.message.starts_with("You've canceled that day again")
    wait(4m)
    expect press_undo(ann, second) == :borrowing(1)
    expect booked_at(ann) == second_time and second_time >= first_time + 1m
  })
}

test "an undo lasts until just before five minutes" {
  last = Cancellation {
    booking: day.Booking {
      person_id: "ann",
      team_id: design,
      booked_at: Moment.epoch(),
      seat: :desk,
    },
    at: Moment.epoch() + 1h,
  }

  expect not has_expired(last, last.at + 5m - 1ms) and has_expired(last, last.at + 5m)
}

test "after five minutes an undo is refused, and the day can be booked as usual" {
  play(() => {
    ann = even_office().ann
    book_any(ann, thursday)
    (shown, is_tidied) = (give_up(ann), each(false, true))
    wait(if is_tidied { 2h } else { 5m })
    expect stored_rows("cancellations").is_empty() == is_tidied
    expect offered_undo(ann, thursday) is none
    expect press_undo(ann, shown) fails e and e.message == too_late
    expect book_any(ann, thursday) is :share
  })
}

test "nobody is offered, or can use, someone else's undo" {
  play(() => {
    EvenOffice { manager, ann, bo, .. } = even_office()
    book_any(ann, thursday)
    shown = give_up(ann)
    for other in [bo, copy manager] {
      expect offered_undo(other, thursday) is none
      expect press_undo(other, shown) fails e and e.message == too_late
    }

    expect manager.send(Server.roster.of_day(thursday)).people.is_empty()
    expect press_undo(ann, shown) == :within_share
  })
}

test "an undo is refused once their team has changed, even if it has changed back" {
  play(() => {
    EvenOffice { manager, ann, .. } = even_office()
    book_any(ann, thursday)
    shown = give_up(ann)
    match each("moved", "moved back", "left and came back") {
      "moved" => move_ann(manager, design, sales)
      "moved back" => {
        move_ann(manager, design, sales)
        move_ann(manager, sales, design)
      }
      else => {
        id = id_of(manager, "ann")
        for is_disabled in [true, false] {
          manager.send(Server.people.set_disabled(id, is_disabled))
        }

        move_ann(manager, none, design)
      }
    }

    again = signed_in("ann")
    expect press_undo(again, shown) fails e and e.message.starts_with("Your team has changed")
    expect offered_undo(again, thursday) is none and standing_on(again, thursday) is none
  })
}

test "an undo is refused while the day is closed, and works again if it reopens in time" {
  play(() => {
    EvenOffice { manager, bo, .. } = even_office()
    book_any(bo, friday)
    shown = give_up(bo, friday)
    set_holidays(manager, [friday])
    expect press_undo(bo, shown) fails e and e.message == "The office is closed that day."
    expect offered_undo(bo, friday) is none and standing_on(bo, friday) is none
    set_holidays(manager, [])
    expect offered_undo(bo, friday) == shown and press_undo(bo, shown) == :within_share
  })
}

test "an undo is refused, and isn't offered, once the day is over" {
  play(() => {
    manager = even_office().manager
    manager.send(Server.people.set_team(id_of(manager, "admin"), Seen.of(none), sales))
    book_any(manager, march(1))
    wait(14h - 2m)
    shown = give_up(manager, march(1))
    wait(2m)
    expect offered_undo(manager, march(1)) is none
    expect press_undo(manager, shown) fails e and e.message == "That day has passed."
  })
}

test "a booking gets its place back, even one that was made after the clock was set back" {
  play(() => {
    EvenOffice { ann, bo, cy, .. } = even_office()
    book_all([ann, bo])
    move_clock(-10m)
    book_any(cy, thursday)
    expect press_undo(cy, give_up(cy)) == :borrowing(1)
  })
}

// ## In a full office

test "an undo takes a desk back from a borrower, who is told, but not after the cutoff" {
  play(() => {
    SmallOffice { ann, bo, cy, .. } = full_office()
    expect book_any(cy) is :reclaim
    wait(8h - 2m)
    (shown, is_late) = (give_up(cy, tuesday), each(false, true))
    if is_late { wait(3m) }
    expect press_undo(cy, shown) == if is_late { :waiting(1) } else { :within_share }
    expect standing_on(bo) == if is_late { :borrowing(1) } else { :waiting(1) }
    expect bo.send(Server.notices.mine()).map(it => it.news) == [:moved(is_late)]
    expect standing_on(ann) == :within_share and cy.send(Server.notices.mine()).is_empty()
  })
}

test "an undo that would displace a teammate changes nothing, and can be tried again" {
  play(() => {
    EvenOffice { manager, ann, bo, cy, ed, flo, .. } = even_office()
    book_all([copy ann, bo, ed, copy flo, copy cy])
    shown = give_up(ann)
    day = manager.send(Server.roster.of_day(thursday))
    expect press_undo(ann, shown) fails e and e.message == teammate_has_desk
    expect manager.send(Server.roster.of_day(thursday)) == day

    give_up(flo)
    expect press_undo(ann, shown) == :within_share and standing_on(cy, thursday) == :borrowing(1)
  })
}

// ## Races and failures

test "two undos race with a booking for the last desk, and each order ends the same way" {
  play(() => {
    EvenOffice { manager, ann, bo, ed, flo, gus, .. } = even_office()
    book_all([copy ann, bo, ed, flo])
    undoing = Server.cancellations.undo(Seen.of(give_up(ann)))
    statuses = simulate(only: [], () => tasks.map_index(3, racer => match racer {
      0 => gus.post_call(Server.bookings.book(thursday, :wait)).status()
      else => ann.post_call(undoing).status()
    }))

    expect statuses[0] == 200 and statuses.count(status => status == 200) == 2
    people = manager.send(Server.roster.of_day(thursday)).people
    expect people.map(it => copy it.name) == ["ann", "bo", "ed", "flo", "gus"]
    expect people[0].standing == :within_share and people[4].standing == :waiting(1)
  })
}

test "an undo is made once and whole, even if the server crashes or its disk fails" {
  play(() => {
    SmallOffice { manager, ann, .. } = full_office()
    day = manager.send(Server.roster.of_day(tuesday))
    undoing = Server.cancellations.undo(Seen.of(give_up(ann, tuesday)))
    same_call = ann.with_header("idempotency-key", "first")
    _ = simulate(() => same_call.post_call(undoing))
    expect same_call.send(undoing) == :within_share
    expect manager.send(Server.roster.of_day(tuesday)) == day
    expect stored_rows("cancellations").is_empty()
  })
}
