// What a standing means, and the proof that it foretells who is displaced or seated. None of this
// is compiled.
import ../share/plan { TeamId }
import ./day { Booking, Day }
import ./day_moves_proofs { moves_one }
import ./day_rules { desks_held, is_next_in_line, must_give_way, over_share }
import ./standings { Standing }

pub spec fn is_standing(on: Day, position: Int, standing: Standing) -> Bool {
  match standing {
    :within_share => is_seated(on, position) and depth(on, position) <= 0
    :borrowing(shown) =>
      is_seated(on, position) and depth(on, position) > 0 and shown == place(on, position)
    :waiting(shown) => not is_seated(on, position) and shown == place(on, position)
  }
}

pub spec fn is_seated(on: Day, position: Int) -> Bool {
  on.bookings.get(position) is some(booking) and booking.seat is :desk
}

// How far over its share this booking takes its team, or would once it was seated.
pub spec fn depth(on: Day, position: Int) -> Int {
  booking = on.bookings.get(position) else return 0
  earlier = on.bookings[..position]
  if booking.seat is :desk {
    desks_held(earlier, booking.team_id) + 1 - on.plan.share_of(booking.team_id)
  } else {
    count_waiting(earlier, booking.team_id) + 1 + over_share(on, booking.team_id)
  }
}

pub spec fn are_depths(on: Day, depths: [Int]) -> Bool {
  depths.size == on.bookings.size and every i, found in depths { found == depth(on, i) }
}

pub spec fn count_waiting(bookings: [Booking], team_id: TeamId) -> Int {
  bookings.count(booking => booking.seat is not :desk and booking.team_id == team_id)
}

pub spec fn place(on: Day, position: Int) -> Int {
  1 + range_list(0, on.bookings.size).count(other => is_ahead(on, other, position))
}

pub spec fn is_ahead(on: Day, first: Int, second: Int) -> Bool {
  (a, b) = (depth(on, first), depth(on, second))
  is_seated(on, first) == is_seated(on, second)
    and if is_seated(on, first) {
      a > b or (a == b and first > second)
    } else if (a > 0) == (b > 0) {
      first < second
    } else {
      b > 0
    }
}

// ## The first in each queue is who is really next

pub proof fn first_borrower_gives_way(on: Day, position: Int, standing: Standing) {
  require 0 <= position < on.bookings.size and is_standing(on, position, standing)
  claim if on.next_to_displace() returns _ {
    (standing == :borrowing(1)) == must_give_way(on, position)
  }

  if is_seated(on, position) { depth_of_desk(on, position) }
  if on.next_to_displace() is some(next) {
    loser_leads(on, next)
    first_place(on, next, position)
  }
}

pub proof fn first_waiting_is_seated(on: Day, position: Int, standing: Standing) {
  require 0 <= position < on.bookings.size and is_standing(on, position, standing)
  claim if on.next_in_line() returns _ {
    (standing == :waiting(1)) == is_next_in_line(on, position)
  }

  if on.next_in_line() is some(next) {
    next_in_line_leads(on, next)
    first_place(on, next, position)
  }
}

// ## Once they've moved, the rest of their queue is one place nearer

pub proof fn borrowers_move_up(
  before: Day,
  after: Day,
  moved: Int,
  position: Int,
  was: Standing,
  now: Standing,
) {
  require must_give_way(before, moved)
    and moves_one(before, after, moved)
    and after.plan == before.plan
  require 0 <= position < before.bookings.size and position != moved
  require is_standing(before, position, was) and is_standing(after, position, now)
  claim if was is :within_share { now is :within_share }
  claim if was is :borrowing(old_place) {
    now is :borrowing(new_place) and new_place == old_place - 1
  }

  if is_seated(before, position) {
    loser_leads(before, moved)
    prove every i in 0..before.bookings.size {
      if i != moved and is_seated(before, i) { depth(after, i) == depth(before, i) }
    } by {
      counts_after_move(before, after, moved, i, before.bookings[i].team_id)
    }

    one_fewer_ahead(before, after, moved, position)
  }
}

pub proof fn waiting_list_moves_up(
  before: Day,
  after: Day,
  moved: Int,
  position: Int,
  was: Standing,
  now: Standing,
) {
  require is_next_in_line(before, moved) and moves_one(before, after, moved)
  require 0 <= position < before.bookings.size and position != moved
  require is_standing(before, position, was) and is_standing(after, position, now)
  claim if was is :waiting(old_place) { now is :waiting(new_place) and new_place == old_place - 1 }

  if not is_seated(before, position) {
    next_in_line_leads(before, moved)
    prove every i in 0..before.bookings.size {
      if i != moved and not is_seated(before, i) { depth(after, i) == depth(before, i) }
    } by {
      counts_after_move(before, after, moved, i, before.bookings[i].team_id)
    }

    one_fewer_ahead(before, after, moved, position)
  }
}

// ## Steps of those proofs

spec fn leads(on: Day, first: Int) -> Bool {
  0 <= first < on.bookings.size and every i in 0..on.bookings.size {
    not is_ahead(on, i, first)
      and (i == first or is_seated(on, i) != is_seated(on, first) or is_ahead(on, first, i))
  }
}

proof fn loser_leads(on: Day, next: Int) {
  require must_give_way(on, next)
  claim leads(on, next)

  prove every i in 0..on.bookings.size {
    if is_seated(on, i) { depth(on, i) <= over_share(on, on.bookings[i].team_id) }
  } by {
    depth_of_desk(on, i)
  }

  depth_of_desk(on, next)
  prove desks_held(on.bookings[next + 1..], on.bookings[next].team_id) == 0
}

proof fn next_in_line_leads(on: Day, next: Int) {
  require is_next_in_line(on, next)
  claim leads(on, next)

  prove count_waiting(on.bookings[..next], on.bookings[next].team_id) == 0
}

proof fn counts_after_move(before: Day, after: Day, moved: Int, end: Int, id: TeamId) {
  require moves_one(before, after, moved) and 0 <= end <= before.bookings.size

  spec gained = if moved >= end or before.bookings[moved].team_id != id {
    0
  } else if is_seated(before, moved) {
    -1
  } else {
    1
  }

  claim desks_held(after.bookings[..end], id) == desks_held(before.bookings[..end], id) + gained
  claim count_waiting(after.bookings[..end], id)
    == count_waiting(before.bookings[..end], id) - gained

  if end > 0 { counts_after_move(before, after, moved, end - 1, id) }
}

proof fn one_fewer_ahead(before: Day, after: Day, moved: Int, position: Int) {
  require moves_one(before, after, moved) and leads(before, moved)
  require 0 <= position < before.bookings.size
    and position != moved
    and is_seated(before, position) == is_seated(before, moved)
  require every i in 0..before.bookings.size {
    if i != moved and is_seated(before, i) == is_seated(before, moved) {
      depth(after, i) == depth(before, i)
    }
  }

  claim place(after, position) == place(before, position) - 1

  count_differs_at(
    range_list(0, before.bookings.size),
    moved,
    it => is_ahead(before, it, position),
    it => is_ahead(after, it, position),
  )
}

proof fn depth_of_desk(on: Day, position: Int) {
  require is_seated(on, position)

  spec id = on.bookings[position].team_id
  claim depth(on, position) == over_share(on, id) - desks_held(on.bookings[position + 1..], id)
}

proof fn first_place(on: Day, first: Int, other: Int) {
  require leads(on, first)
  claim place(on, first) == 1 and if is_ahead(on, first, other) { place(on, other) > 1 }
}

// ## A sorted queue has everyone in their place

pub proof fn sorted_into_place(on: Day, queue: [Int], index: Int) {
  require 0 <= index < queue.size
  require every it in queue { 0 <= it < on.bookings.size }
  require every j in 0..queue.size {
    every i in 0..j { is_ahead(on, queue[i], queue[j]) }
  }

  require every it in 0..on.bookings.size {
    if is_ahead(on, it, queue[index]) { queue.has(it) }
  }

  claim place(on, queue[index]) == index + 1

  prove every it in 0..on.bookings.size { is_ahead(on, it, queue[index]) == queue[..index].has(it) }

  count_same(
    range_list(0, on.bookings.size),
    it => is_ahead(on, it, queue[index]),
    it => queue[..index].has(it),
  )
  count_members(queue[..index], on.bookings.size)
}

proof fn count_members(members: [Int], size: Int) {
  require every it in members { 0 <= it < size }
  require every j in 0..members.size {
    every i in 0..j { members[i] != members[j] }
  }

  claim range_list(0, size).count(it => members.has(it)) == members.size

  if members.last() is some(last) {
    spec rest = members[..members.size - 1]
    count_members(rest, size)
    count_differs_at(range_list(0, size), last, it => members.has(it), it => rest.has(it))
  }
}
