import ./samples { march, moment }

test "the cutoff is on the day before, even if the office is closed then" {
  expect cutoff_for(Schedule {}, march(2)) == moment("2027-03-01T17:00:00Z")
  expect cutoff_for(Schedule {}, march(1)) == moment("2027-02-28T17:00:00Z")
}

test "the cutoff follows the office's clocks as they go forward" {
  new_york = Schedule { zone: "America/New_York" }
  expect cutoff_for(new_york, march(14)) == moment("2027-03-13T22:00:00Z")
  expect cutoff_for(new_york, march(15)) == moment("2027-03-14T21:00:00Z")

  skipped = Schedule { ..new_york, cutoff: time.TimeOfDay.of(2, 30, 0) else never }
  expect cutoff_for(skipped, march(15)) == moment("2027-03-14T07:30:00Z")
}

test "a cutoff that comes twice as the clocks go back is the later one" {
  twice = Schedule { zone: "America/New_York", cutoff: time.TimeOfDay.of(1, 30, 0) else never }
  expect cutoff_for(twice, Date { year: 2027, month: 11, day: 8 }) == moment("2027-11-07T06:30:00Z")
}

test "today is the office's date" {
  now = moment("2027-03-01T20:00:00Z")
  expect today(Schedule {}, now) == march(1)
  expect today(Schedule { zone: "Asia/Tokyo" }, now) == march(2)
}

test "another week opens each Monday" {
  expect last_bookable(march(each(1, 7))) == march(28)
  expect last_bookable(march(8)) == Date { year: 2027, month: 4, day: 4 }
}

// The proof that days have the office's present shares relies on this.
test "in every zone, a day's cutoff passes before the day is over" {
  set_time_limit(2m)
  for zone in tzdata.names() {
    hours = Schedule { zone, cutoff: time.TimeOfDay.of(23, 59, 0) else never }
    for date in march(1).through(add_days(march(1), 365)) {
      expect add_days(date, -1) <= today(hours, cutoff_for(hours, date)) <= date
    }
  }
}
