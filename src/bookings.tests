// These call the server directly, as anyone could.
import tasks
import server/scenarios { anonymous, kill, start }
import ./main { play }
import ./samples { march, monday, tuesday, wednesday }
import ./scenes {
  Office, book_any, cancel_booking, cancel_call, divide, full_office, joined, new_office,
  position_on, standing_on, wait_until,
}

with scenarios

test "someone within their share gets a desk in a full office, even after a restart" {
  play(() => {
    Office { ann, bo, ed, .. } = full_office()
    kill()
    start([])
    expect ed.send(Server.bookings.book(tuesday, each(:share, :reclaim))) is :reclaim
    expect standing_on(ann, tuesday) == :within_share and standing_on(ed, tuesday) == :within_share
    expect standing_on(bo, tuesday) == :waiting(1)
  })
}

test "after the cutoff, an offer to displace someone no longer stands" {
  play(() => {
    Office { bo, ed, .. } = full_office()
    wait_until(monday, "17:00")
    expect ed.send(Server.bookings.book(tuesday, :reclaim)) fails e
      and e.message.starts_with("The cutoff has passed")
    expect book_any(ed, tuesday) is :wait
    expect standing_on(bo, tuesday) == :borrowing(1)
  })
}

test "nobody is given less than their screen offered" {
  play(() => {
    Office { ann, bo, ed, .. } = new_office(2, [1, 1])
    book_any(ann, tuesday)
    expect bo.send(Server.bookings.book(tuesday, :share)) fails e
      and e.message.ends_with("borrow a desk.")
    book_any(ed, tuesday)
    expect bo.send(Server.bookings.book(tuesday, :borrow)) fails e
      and e.message.starts_with("The office is full")
  })
}

test "a refused booking only says that the share is used if the team has one" {
  play(() => {
    Office { manager, ann, bo, ed, .. } = new_office(2, [1, 1])
    book_any(ann, tuesday)
    has_share = each(true, false)
    if not has_share { divide(manager, 2, [0, 2]) }
    why = if has_share { "share has just been used up" } else { "has no share that day" }
    expect bo.send(Server.bookings.book(tuesday, :share)) fails e and e.message.contains(why)
    book_any(ed, tuesday)
    expect bo.send(Server.bookings.book(tuesday, :borrow)) fails e
      and e.message.contains(if has_share { "share is used" } else { why })
  })
}

test "a day can be booked once, if it's open and between today and the fourth week's end" {
  play(() => {
    ann = new_office(2, [1, 1]).ann
    expect book_any(ann, march(1)) is :share and book_any(ann, march(26)) is :share
    expect book_any(ann, march(1)) fails e and e.message == "You've already booked that day."
    expect book_any(ann, march(6)) fails e and e.message == "The office is closed that day."
    for date in [march(29), Date { year: 9999, month: 12, day: 31 }] {
      expect book_any(ann, date) fails e and e.message == "Booking hasn't opened for that day yet."
    }

    for date in [Date { year: 2027, month: 2, day: 26 }, Date { year: 0, month: 1, day: 1 }] {
      expect book_any(ann, date) fails e and e.message == "That day has passed."
    }
  })
}

test "only someone in a team can book" {
  play(() => {
    expect book_any(new_office(2, [1, 1]).manager, tuesday) fails e
      and e.message.starts_with("You need to be in a team")
    expect book_any(joined("mal"), tuesday) fails e
      and e.message.starts_with("Ask the office manager")
    expect book_any(anonymous(), tuesday) fails e and e.kind is :signed_out
  })
}

test "three teammates race for their last desk, and just one displaces the borrower" {
  play(() => {
    Office { ed, flo, gus, .. } = full_office()
    racers = [ed, flo, gus]
    offers =
      simulate(only: [], () => tasks.map_index(racers.size, i => book_any(racers[i], tuesday)))
    expect offers.count(offer => offer is :reclaim) == 1
    expect offers.count(offer => offer is :wait) == 2
  })
}

test "a booking races with new shares and a cancellation, and each order ends the same way" {
  play(() => {
    Office { manager, ann, bo, cy, ed, .. } = full_office()
    expect book_any(cy, tuesday) is :wait

    // Ann is within her share under both plans, so her screen is never out of date.
    canceling = cancel_call(ann, tuesday)
    _ = simulate(only: [], () => tasks.map_index(3, racer => match racer {
      0 => _ = book_any(ed, tuesday)
      1 => divide(manager, 1, [1, 0])
      else => ann.send(canceling)
    }))

    expect [bo, cy, ed].map(person => standing_on(person, tuesday))
      == [some(:within_share), some(:waiting(1)), some(:waiting(2))]
    expect position_on(ann, tuesday) == :offered(:wait)
  })
}

test "a booking is made once, even if the server crashes or its disk fails" {
  play(() => {
    ed = full_office().ed
    same_call = ed.with_header("idempotency-key", "first")
    _ = simulate(() => same_call.post_call(Server.bookings.book(tuesday, :reclaim)))
    expect same_call.send(Server.bookings.book(tuesday, :reclaim)) is :reclaim
    expect book_any(ed, tuesday) fails e and e.message == "You've already booked that day."
  })
}

test "a canceled desk goes to the waiting list, and canceling again does no harm" {
  play(() => {
    Office { ann, bo, ed, .. } = full_office()
    book_any(ed, tuesday)
    canceling = cancel_call(ann, tuesday)
    for _ in 0..2 { ann.send(canceling) }
    expect position_on(ann, tuesday) == :offered(:wait)
      and standing_on(bo, tuesday) == :within_share
  })
}

test "a screen that's out of date doesn't cancel a desk that it never showed" {
  play(() => {
    Office { bo, ed, .. } = full_office()
    book_any(ed, tuesday)
    leaving_the_list = cancel_call(bo, tuesday)
    cancel_booking(ed, tuesday)
    expect bo.send(leaving_the_list) fails e and e.message.starts_with("Your booking has changed.")
    expect standing_on(bo, tuesday) == :borrowing(1)
  })
}

test "nobody cancels someone else's booking, or one for a day that's over" {
  play(() => {
    Office { ann, ed, .. } = full_office()
    canceling = cancel_call(ann, tuesday)
    ed.send(canceling)
    expect standing_on(ann, tuesday) == :within_share
    wait_until(wednesday, "01:00")
    expect ann.send(canceling) fails e and e.message == "That day has passed."
  })
}
