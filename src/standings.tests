import ./samples { booked_day, cutoff, in_time, sales }

test "a team's first bookings are within its share, and the rest borrow or wait" {
  expect of_everyone(booked_day(5, [1, 1], "d1 d2 d3 s1 s2 s3"))
    == [:within_share, :borrowing(3), :borrowing(1), :within_share, :borrowing(2), :waiting(1)]
}

test "when a teammate cancels, the earliest borrower moves into the share" {
  var booked = booked_day(3, [1, 1], "d1 d2 d3")
  booked.cancel("d1")
  expect of_everyone(booked) == [:within_share, :borrowing(1)]
}

test "only as many go to the front of the waiting list as their team has share left" {
  var booked = booked_day(2, [1, 1], "d1 d2 d3")
  for name in ["s1", "s2"] { booked.book(name, sales, cutoff) }
  expect of_everyone(booked)[2..] == [:waiting(2), :waiting(1), :waiting(3)]
}

test "borrowers are displaced in the order that they're shown" (teams: [u8; 9]) {
  var booked = booked_day(9, [1, 2, 0], "")
  for i, team in teams { booked.book("{i}", Int(team % 3) + 1, in_time) }
  shown = of_everyone(booked)
  var place = 0
  while booked.next_to_displace() is some(position) {
    place += 1
    expect shown[position] == :borrowing(place)
    booked.bookings[position].seat = :displaced
  }

  expect place == shown.count(standing => standing is :borrowing(_))
}

test "someone within their share isn't shown as borrowing, even after the clock is set back" {
  var booked = booked_day(2, [1, 1], "d1 d2")
  booked.book("s1", sales, cutoff)
  booked.book("s2", sales, in_time)
  expect of_everyone(booked) == [:within_share, :waiting(1), :waiting(2), :within_share]
}

test "a teammate's desk goes to their own team first, even past someone who was shown ahead" {
  var booked = booked_day(2, [1, 1], "d1 s1 d2 s2")
  expect of_everyone(booked)[2..] == [:waiting(1), :waiting(2)]
  booked.cancel("s1")
  expect of_everyone(booked)[1..] == [:waiting(1), :within_share]
}
