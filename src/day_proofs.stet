// Why there's always a borrower to displace when one is needed. None of this is compiled.
import ../share/plan { Team, TeamId }
import ./day { Booking, Day }
import ./day_rules { desks_held, desks_taken, over_share }

pub spec fn nobody_borrows(on: Day) -> Bool {
  every booking in on.bookings {
    booking.seat is not :desk or over_share(on, booking.team_id) <= 0
  }
}

// If nobody is borrowing, the office has room for everyone at a desk. So if it's over full,
// somebody is borrowing.
pub proof fn desks_fit(on: Day) {
  claim if nobody_borrows(on) { desks_taken(on.bookings) <= on.plan.desks }

  if nobody_borrows(on) { each_desk_uses_a_share(on.bookings, on.plan.teams) }
}

// It has room for the rest of a team's share too. So if it's full while the team has share left,
// somebody is borrowing.
pub proof fn shares_fit(on: Day, team_id: TeamId) {
  claim if nobody_borrows(on) {
    desks_taken(on.bookings) + max(0, -over_share(on, team_id)) <= on.plan.desks
  }

  if nobody_borrows(on) { each_desk_uses_a_share(on.bookings, on.plan.teams) }
}

spec fn shares_left(bookings: [Booking], teams: [Team]) -> Int {
  teams.sum(team => max(0, team.share - desks_held(bookings, team.id)))
}

proof fn each_desk_uses_a_share(bookings: [Booking], teams: [Team]) {
  require every booking in bookings {
    booking.seat is not :desk or any team in teams {
      team.id == booking.team_id and desks_held(bookings, team.id) <= team.share
    }
  }

  claim desks_taken(bookings) + shares_left(bookings, teams) <= teams.sum(team => team.share)

  if bookings.is_empty() { return }
  each_desk_uses_a_share(bookings[..bookings.size - 1], teams)
  last_desk_uses_a_share(bookings, teams)
}

proof fn last_desk_uses_a_share(bookings: [Booking], teams: [Team]) {
  require not bookings.is_empty()

  spec last = bookings[bookings.size - 1]
  spec is_in_share = last.seat is :desk and any team in teams {
    team.id == last.team_id and desks_held(bookings, team.id) <= team.share
  }

  claim shares_left(bookings, teams) + Int(is_in_share)
    <= shares_left(bookings[..bookings.size - 1], teams)

  if not teams.is_empty() { last_desk_uses_a_share(bookings, teams[..teams.size - 1]) }
}
