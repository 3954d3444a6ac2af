// A rule that allowed too much would be proved too. So these try every other way of seating a day.
import ./samples { booked_day, cancel_for, in_time, plan_of }

type TeamNumber = Int where 1 <= it <= 3
type Few = Int where 0 <= it <= 2

fn crowded_day(teams: [TeamNumber]) -> Day {
  var crowded = booked_day(4, [1, 0, 2], "")
  for i, team in teams { crowded.book("{i}", team, in_time) }
  crowded
}

// Returns each choice of who has a desk in `after` that the rules accept.
fn allowed_seatings(before: Day, after: Day) -> List<List<Bool>> {
  var allowed = List<List<Bool>>(), tried = copy after
  for choice in 0..Int(2).pow(after.bookings.size) {
    for i, edit booking in tried.bookings {
      booking.seat = if (choice >> i) & 1 == 1 { :desk } else { :waiting }
    }

    if day_rules.is_sound(tried) and day_rules.honors_shares(tried) and are_fair(before, tried) {
      allowed.push(seating(tried))
    }
  }

  allowed
}

fn seating(on: Day) -> List<Bool> { on.bookings.map(booking => booking.has_desk()) }

test "the rules leave a new plan just one way to seat people" (
  teams: [TeamNumber; 7],
  shares: [Few; 3],
  spare: Few,
) {
  before = crowded_day(teams)
  var after = copy before
  new_shares = shares.map(share => Int(share))
  after.replan(plan_of(new_shares.sum() + spare, new_shares))
  expect allowed_seatings(before, after) == [seating(after)]
}

test "the rules leave a booking just one way to seat people" (
  teams: [TeamNumber; 6],
  team: TeamNumber,
) {
  before = crowded_day(teams)
  var after = copy before
  after.book("new", team, in_time)
  expect allowed_seatings(before, after) == [seating(after)]
}

test "the rules leave a cancellation just one way to seat people" (
  teams: [TeamNumber; 7],
  who: u8,
) {
  before = crowded_day(teams)
  var after = copy before
  after.cancel("{who % 7}")
  expect allowed_seatings(before, after) == [seating(after)]
}

test "the rules leave a change of team just one way to seat people" (teams: [TeamNumber; 6]) {
  before = crowded_day(teams)
  for booking in before.bookings {
    for team in 1..=3 {
      var after = copy before
      after.rebook(booking.person_id, team, in_time)
      expect allowed_seatings(before, after) == [seating(after)]
    }
  }
}

test "the rules leave an undo just one way to seat people" (teams: [TeamNumber; 7], who: u8) {
  var before = crowded_day(teams)
  canceled = cancel_for(edit before, "{who % 7}")
  var after = copy before
  _ = after.restore(canceled, [], in_time) catch _ { return }
  expect allowed_seatings(before, after) == [seating(after)]
}
