// Where each person stands on a day, for showing to them. It decides nothing.
import ../share/plan { TeamId }
import ./day { Day }
import ./day_rules { desks_held }
import ./standing_rules { count_waiting, depth, is_ahead, is_seated, is_standing, place }

// A borrower's place is in the order that they'd be displaced. Places count from 1.
pub type Standing = within_share | borrowing(place: Int) | waiting(place: Int)

// Returns a standing for each of the day's bookings.
pub fn of_everyone(on: Day) -> List<Standing> {
  claim result.size == on.bookings.size
  claim every position, standing in result { is_standing(on, position, standing) }

  depths = depths_past_share(on)
  var found = List.filled(on.bookings.size, Standing.within_share)
  borrowers = borrowers_in_order(on, depths)
  for index, position in borrowers {
    invariant every i, standing in found {
      if borrowers[..index].has(i) {
        is_standing(on, i, standing)
      } else {
        standing is :within_share
      }
    }

    found[position] = :borrowing(index + 1)
  }

  waiting = waiting_in_order(on, depths)
  for index, position in waiting {
    invariant every i, standing in found {
      if is_seated(on, i) or waiting[..index].has(i) { is_standing(on, i, standing) }
    }

    found[position] = :waiting(index + 1)
  }

  found
}

fn borrowers_in_order(on: Day, depths: [Int]) -> List<Int> {
  proved require standing_rules.are_depths(on, depths)
  claim every i: Int { result.has(i) == (is_seated(on, i) and depth(on, i) > 0) }
  claim every index, position in result { place(on, position) == index + 1 }

  var queue = List<Int>()
  for position, booking in on.bookings {
    invariant every i: Int {
      queue.has(i) == (i < position and is_seated(on, i) and depth(on, i) > 0)
    }

    invariant every j in 0..queue.size {
      every i in 0..j { queue[i] != queue[j] }
    }

    if booking.has_desk() and depths[position] > 0 { queue.push(position) }
  }

  queue.sort_by(position => (-depths[position], -position))
  prove every j in 0..queue.size {
    every i in 0..j { queue[i] != queue[j] }
  }

  prove every it in queue { is_seated(on, it) and depth(on, it) > 0 }
  prove every j in 0..queue.size {
    every i in 0..j { is_ahead(on, queue[i], queue[j]) }
  }

  prove every index in 0..queue.size { place(on, queue[index]) == index + 1 } by {
    standing_rules.sorted_into_place(on, queue, index)
  }

  queue
}

fn waiting_in_order(on: Day, depths: [Int]) -> List<Int> {
  proved require standing_rules.are_depths(on, depths)
  claim every i: Int {
    result.has(i) == (0 <= i < on.bookings.size and not is_seated(on, i))
  }

  claim every index, position in result { place(on, position) == index + 1 }

  var queue = List<Int>()
  for position, booking in on.bookings {
    invariant every i: Int { queue.has(i) == (0 <= i < position and not is_seated(on, i)) }
    invariant every j in 0..queue.size {
      every i in 0..j { queue[i] != queue[j] }
    }

    if not booking.has_desk() { queue.push(position) }
  }

  queue.sort_by(position => (depths[position] > 0, position))
  prove every j in 0..queue.size {
    every i in 0..j { queue[i] != queue[j] }
  }

  prove every it in queue { 0 <= it < on.bookings.size and not is_seated(on, it) }
  prove every j in 0..queue.size {
    every i in 0..j { is_ahead(on, queue[i], queue[j]) }
  }

  prove every index in 0..queue.size { place(on, queue[index]) == index + 1 } by {
    standing_rules.sorted_into_place(on, queue, index)
  }

  queue
}

// For each booking, how far it takes its team past its share. A team's first borrower has 1. Those
// who wait count as coming after all of their team's desks.
fn depths_past_share(on: Day) -> List<Int> {
  claim standing_rules.are_depths(on, result)

  var seated = Map<TeamId, Size>(), wanted = on.used_by_each(), depths = List<Int>()
  for position, booking in on.bookings {
    invariant depths.size == position and every i, found in depths { found == depth(on, i) }
    invariant every id: TeamId {
      (seated.get(id) else 0) == desks_held(on.bookings[..position], id)
        and (wanted.get(id) else 0)
          == desks_held(on.bookings, id) + count_waiting(on.bookings[..position], id)
    }

    edit counts = if booking.has_desk() { seated } else { wanted }
    edit count = counts.get_or_insert(booking.team_id, 0)
    count += 1
    depths.push(count - on.plan.share_of(booking.team_id))
  }

  depths
}
