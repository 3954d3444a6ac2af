import server/scenarios { checkpoint, kill, set_peer, start, wait }
import ./bookings { SmallOffice, book_any, full_office }
import ./calendar { seen_booking }
import ./main { play }
import ./office_time { march }

with scenarios

test "only the person who loses or gains a desk is mailed" {
  play(() => {
    (cy, since) = (full_office().cy, checkpoint())
    book_any(cy)
    wait(10s)
    cy.send(Server.bookings.cancel(seen_booking(cy)))
    expect since.outgoing_calls("MAIL").size == 1
    wait(5m + 10s)

    mails = since.outgoing_calls("MAIL bo@example.com")
    expect mails.size == 2 and since.outgoing_calls("MAIL").size == 2
    expect mails[0].body.starts_with("You no longer have a desk on Tuesday, March 2.")
    expect mails[1].body.starts_with("You have a desk on Tuesday, March 2.")
    expect mails[1].body.contains("https://app.example/days/2027-03-02")
  })
}

test "mail that's held up outlasts a restart, and says how things stand when it's sent" {
  play(() => {
    cy = full_office().cy
    set_peer("smtp", :down)
    book_any(cy)
    cy.send(Server.bookings.cancel(seen_booking(cy)))
    wait(10s)
    kill()
    since = checkpoint()
    set_peer("smtp", :ok)
    start([])
    wait(5m)

    mails = since.outgoing_calls("MAIL bo@example.com")
    expect not mails.is_empty() and mails.all(sent => sent.body.starts_with("You have a desk"))
  })
}

test "booking and canceling over and over doesn't flood a borrower with mail" {
  play(() => {
    (cy, since) = (full_office().cy, checkpoint())
    for _ in 0..15 {
      book_any(cy)
      wait(1s)
      cy.send(Server.bookings.cancel(seen_booking(cy)))
    }

    wait(1h)
    expect since.outgoing_calls("MAIL").size == 2
  })
}

test "a mail doesn't overtake an earlier one that the relay is slow to take" {
  play(() => {
    cy = full_office().cy

    // A queue only sends several mails at once after some have gone well.
    book_any(cy)
    wait(1h)
    since = checkpoint()
    set_peer("smtp", :slow(20s))
    cy.send(Server.bookings.cancel(seen_booking(cy)))
    wait(1s)
    set_peer("smtp", :ok)
    book_any(cy)
    wait(15s)
    expect since.outgoing_calls("MAIL").size == 1
  })
}

test "a mail is only held back by a recent one about the same day" {
  play(() => {
    SmallOffice { ann, bo, cy, .. } = full_office()
    for person in [ann, bo] { book_any(person, march(3)) }
    since = checkpoint()
    for date in [march(2), march(3)] {
      book_any(cy, date)
      wait(10s)
    }

    expect since.outgoing_calls("MAIL").size == 2
    wait(5m)
    cy.send(Server.bookings.cancel(seen_booking(cy)))
    wait(10s)
    expect since.outgoing_calls("MAIL").size == 3
  })
}

type Minutes = Int where 0 <= it <= 7

// To `flip` a day, Cy reclaims Bo's desk or gives it back.
type Step = flip_tuesday | flip_wednesday | pause(Minutes) | outage

test "mail about a day is five minutes apart, and the last says how things stand" (
  steps: [Step; 10],
) {
  set_time_limit(5m)
  play(() => {
    SmallOffice { ann, bo, cy, .. } = full_office()
    for person in [ann, bo] { book_any(person, march(3)) }
    since = checkpoint()
    var has_desk = Map<Int, Bool>()
    for step in steps {
      match step {
        :flip_tuesday | :flip_wednesday => {
          day_of_month = if step is :flip_tuesday { 2 } else { 3 }
          had_desk = has_desk.get(day_of_month) else true
          if had_desk {
            book_any(cy, march(day_of_month))
          } else {
            cy.send(Server.bookings.cancel(seen_booking(cy, march(day_of_month))))
          }

          has_desk[day_of_month] = not had_desk
        }
        :pause(minutes) => {
          wait(1m * minutes + 1s)
          set_peer("smtp", :ok, optional: true)
        }
        :outage => set_peer("smtp", :down, optional: true)
      }
    }

    set_peer("smtp", :ok, optional: true)
    wait(30m)
    for day_of_month, ends_with_desk in has_desk {
      mails = since.outgoing_calls("MAIL bo@example.com")
        .filter(sent => sent.body.contains("March {day_of_month}."))
      expect mails.last()?.body.starts_with("You have a desk") == ends_with_desk
      for i in 1..mails.size { expect mails[i].at - mails[i - 1].at >= 5m.ms() }
    }
  })
}
