// Why putting a booking back keeps the rules about a day. None of this is compiled.
import ../share/plan { TeamId }
import ./day { Booking, Day }
import ./day_moves { had_desk, was_waiting }
import ./day_moves_proofs { moves_one }
import ./day_rules {
  desks_held, desks_taken, has_booked, honors_shares, is_in_share, is_sound, must_give_way,
  over_share,
}

// The booking at `position` is new, and only the seats of the others may have changed.
pub spec fn inserts_one(before: Day, after: Day, position: Int) -> Bool {
  0 <= position <= before.bookings.size
    and after.bookings.size == before.bookings.size + 1
    and every i, booking in before.bookings {
      moved = after.bookings[i + Int(i >= position)]
      moved == Booking { ..booking, seat: moved.seat }
    }
}

// The booking at `position` is new, and nothing else has changed.
pub spec fn only_inserts(before: Day, after: Day, position: Size) -> Bool {
  added = after.bookings.get(position) else return false
  identical(after.plan, before.plan)
    and after.bookings.size == before.bookings.size + 1
    and not has_booked(before, added.person_id)
    and (every i, it in before.bookings { after.bookings[i + Int(i >= position)] == it })
    and (every i, it in after.bookings {
      i == position or before.bookings[i - Int(i > position)] == it
    })
    and desks_taken(after.bookings) == desks_taken(before.bookings) + Int(added.seat is :desk)
    and is_in_share(after, position, added.team_id) == is_in_share(before, position, added.team_id)
    and every id: TeamId {
      over_share(after, id)
        == over_share(before, id) + Int(added.seat is :desk and added.team_id == id)
    }
}

// `crowded` has the booking put back at `position`, and `after` then has any `loser` displaced.
pub proof fn putting_back(before: Day, crowded: Day, after: Day, position: Size, loser: Size?) {
  require only_inserts(before, crowded, position) and identical(after.plan, before.plan)

  spec added = crowded.bookings[position]
  spec ahead = desks_held(before.bookings[..position], added.team_id)

  require if loser is some(at) {
    added.seat is :desk
      and is_in_share(before, position, added.team_id)
      and must_give_way(crowded, at)
      and moves_one(crowded, after, at)
  } else {
    identical(after, crowded)
      and (added.seat is :desk) == (desks_taken(before.bookings) < before.plan.desks)
  }

  claim loser != position
  claim if is_sound(before) { day_moves.are_fair(before, after) }
  claim if is_sound(before)
      and honors_shares(before)
      and (added.seat is :desk
        or ahead
          >= max(before.plan.share_of(added.team_id), desks_held(before.bookings, added.team_id))) {
    honors_shares(after)
  }

  if loser is some(at) {
    loser_is_someone_else(before, crowded, position, at)
    reclaiming(before, crowded, after, position, at)
  } else {
    moving_nobody(before, after, position)
  }
}

spec fn has_desk_from(on: Day, position: Int, team_id: TeamId) -> Bool {
  any i, it in on.bookings { i >= position and it.seat is :desk and it.team_id == team_id }
}

proof fn later_desks(on: Day, position: Size, team_id: TeamId) {
  require position <= on.bookings.size

  spec ahead = desks_held(on.bookings[..position], team_id)
  claim ahead <= desks_held(on.bookings, team_id)
  claim has_desk_from(on, position, team_id) == (ahead < desks_held(on.bookings, team_id))

  prove desks_held(on.bookings, team_id) == ahead + desks_held(on.bookings[position..], team_id)
}

// If their team is then over its share, a teammate who booked later has a desk, and goes first.
proof fn loser_is_someone_else(before: Day, crowded: Day, position: Size, loser: Size) {
  require only_inserts(before, crowded, position) and must_give_way(crowded, loser)
  require is_in_share(before, position, crowded.bookings[position].team_id)
  claim loser != position

  later_desks(before, position, crowded.bookings[position].team_id)
}

proof fn reclaiming(before: Day, crowded: Day, after: Day, position: Size, loser: Size) {
  require only_inserts(before, crowded, position) and crowded.bookings[position].seat is :desk
  require is_in_share(before, position, crowded.bookings[position].team_id)
  require must_give_way(crowded, loser) and loser != position and moves_one(crowded, after, loser)
  require identical(after.plan, before.plan)
  claim if is_sound(before) { day_moves.are_fair(before, after) }
  claim if honors_shares(before) { honors_shares(after) }

  spec team_id = crowded.bookings[position].team_id
  later_desks(before, position, team_id)
  prove if is_sound(before) {
    every i, booking in after.bookings {
      had_desk(before, booking) == (i != position and crowded.bookings[i].seat is :desk)
    }
  }

  prove if is_sound(before) {
    every i, booking in after.bookings {
      was_waiting(before, booking) == (crowded.bookings[i].seat is not :desk)
    }
  }

  prove desks_held(after.bookings[..position], team_id)
    <= desks_held(crowded.bookings[..position], team_id)
}

proof fn moving_nobody(before: Day, after: Day, position: Size) {
  require only_inserts(before, after, position)

  spec added = after.bookings[position]
  spec ahead = desks_held(before.bookings[..position], added.team_id)

  require (added.seat is :desk) == (desks_taken(before.bookings) < before.plan.desks)

  claim if is_sound(before) { day_moves.are_fair(before, after) }
  claim if is_sound(before)
      and honors_shares(before)
      and (added.seat is :desk
        or ahead
          >= max(before.plan.share_of(added.team_id), desks_held(before.bookings, added.team_id))) {
    honors_shares(after)
  }

  later_desks(before, position, added.team_id)
  prove if is_sound(before) {
    every i, booking in after.bookings {
      had_desk(before, booking) == (i != position and booking.seat is :desk)
    }
  }

  prove if is_sound(before) {
    every i, booking in after.bookings {
      was_waiting(before, booking) == (i != position and booking.seat is not :desk)
    }
  }
}
