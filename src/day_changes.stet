// The ways in which a saved day may change. store_rules.stet tests each of these on every save.
import ../share/plan { Plan, TeamId }
import ./day { Booking, Day }
import ./day_moves
import ./day_rules { desks_taken, honors_shares, keeps_desks, must_give_way, over_share }

// `leaver_id` is whoever may give up their own desk in this change, if anyone may.
pub fn respects_cutoff(before: Day?, after: Day?, leaver_id: Str?, now: Moment) -> Bool {
  was = before else return true
  if now < was.cutoff { return true }
  after is some(saved)
    and saved.cutoff == was.cutoff
    and saved.plan == was.plan
    and keeps_desks(was, saved, leaver_id)
}

// A day's shares can only be unmet before its cutoff if the clock has been set back past that.
pub fn keeps_shares(before: Day?, after: Day?, now: Moment) -> Bool {
  saved = after else return true
  now >= saved.cutoff or honors_shares(saved) or (before is some(was) and not honors_shares(was))
}

// Desks are lost and gained in turn. This judges by where everyone ends up, and not by who made the
// change or why, so it fits any change.
pub fn moves_fairly(before: Day?, after: Day?) -> Bool {
  (was, saved) = (before else return true, after else return true)
  saved.bookings == was.bookings or day_moves.are_fair(was, saved)
}

// What a booking has to meet besides `moves_fairly`, judged by the day as it was. Anyone who is
// left waiting for a desk that they had is the one borrower whose turn it was, in an office that
// was full, and whoever made the change had share left. `team_id` is their team.
pub fn displaces_only_to_reclaim(before: Day?, after: Day?, team_id: TeamId?) -> Bool {
  was = before else return true
  saved = after else return true
  is_full = desks_taken(was.bookings) >= was.plan.desks
  may_displace = is_full and team_id is some(id) and over_share(was, id) < 0
  waiting = Set.of(saved.bookings.filter(it => it.seat is not :desk).map(it => copy it.person_id))
  every position, booking in was.bookings {
    booking.seat is not :desk
      or not waiting.has(booking.person_id)
      or (may_displace and must_give_way(was, position))
  }
}

// The shares count too, since they decide who is next in line.
pub fn moves_nobody(before: Day?, after: Day?) -> Bool {
  before is some(was)
    and after is some(saved)
    and saved.bookings == was.bookings
    and saved.plan == was.plan
}

pub fn only_opens_or_closes(before: Day?, after: Day?) -> Bool {
  before is some(was) and after is some(saved) and saved == Day { ..was, is_open: saved.is_open }
}

pub fn follows_plan(before: Day?, after: Day?, office_plan: Plan) -> Bool {
  after is some(saved) and (saved.plan == office_plan or before?.plan == saved.plan)
}

// Tests each of the bookings in `on` that `other` doesn't have.
pub inline fn all_not_in(on: Day?, other: Day?, is_allowed: fn(Booking) -> Bool) -> Bool {
  tested = on else return true
  every position, booking in tested.bookings {
    (other is some(it) and has_booking_near(it, booking, position)) or is_allowed(booking)
  }
}

// A booking seldom moves by more than one position, so looking there first saves a search.
fn has_booking_near(on: Day, booking: Booking, position: Size) -> Bool {
  claim result == day_moves.has_booking(on, booking)

  for near in position - 1..position + 2 {
    if on.bookings.get(near) is some(it) and day_moves.is_same(it, booking) { return true }
  }

  day_moves.has_booking(on, booking)
}

// The bookings that are in both days come first, in the same order. That decides who is latest.
// `restored` is the position of any that an undo has put back among them, where its number says.
pub fn keeps_order(before: Day?, after: Day?, restored: Size?) -> Bool {
  saved = bookers(after, leaving_out: restored)
  still_there = Set.of(saved)
  kept = bookers(before).filter(it => still_there.has(it))
  every position, booker in kept { saved.get(position) == booker }
}

// Other people's bookings stay in order, and one that's new is the last, under the user's own team.
pub fn books_only_for(
  before: Day?,
  after: Day?,
  user_id: Str,
  team_id: TeamId?,
  restored: Size?,
) -> Bool {
  (was, saved) = (bookers(before), bookers(after, leaving_out: restored))
  others = was.filter(((person_id, _)) => person_id != user_id)
  saved == was
    or saved == others
    or (team_id is some(id) and saved == others + [(Text(user_id), id)])
}

fn bookers(on: Day?, leaving_out: Size? = none) -> List<(Text, TeamId)> {
  var found = (on else return []).bookings.map(booking => (copy booking.person_id, booking.team_id))
  if leaving_out is some(position) { found.remove(position) }
  found
}
