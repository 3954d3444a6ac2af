// Where each person stands on a day, for showing to them. It decides nothing.
import ../share/plan { TeamId }
import ./day { Day }

// A borrower's place is in the order that they'd be displaced. Places count from 1.
pub type Standing = within_share | borrowing(place: Int) | waiting(place: Int)

// Returns a standing for each of the day's bookings.
pub fn of_everyone(on: Day) -> List<Standing> {
  depths = depths_past_share(on)
  var borrowers = List<Int>(), waiting = List<Int>()
  for position, booking in on.bookings {
    if not booking.has_desk() {
      waiting.push(position)
    } else if depths[position] > 0 {
      borrowers.push(position)
    }
  }

  borrowers.sort_by(position => (-depths[position], -position))
  waiting.sort_by(position => depths[position] > 0)

  var found = List.filled(on.bookings.size, Standing.within_share)
  for index, position in borrowers { found[position] = :borrowing(index + 1) }
  for index, position in waiting { found[position] = :waiting(index + 1) }
  found
}

// For each booking, how far it takes its team past its share. A team's first borrower has 1.
fn depths_past_share(on: Day) -> List<Int> {
  var counts = Map<TeamId, Int>(), depths = List<Int>()
  for booking in on.bookings {
    edit count = counts.get_or_insert(booking.team_id, 0)
    count += 1
    depths.push(count - on.plan.share_of(booking.team_id))
  }

  depths
}
