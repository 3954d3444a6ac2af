// One day's bookings, and who gets the desks. There's no clock or store here, and no user.
import server/store
import ../share/plan { Plan, TeamId }
import ./day_moves
import ./day_moves_proofs {
  has_displaced, has_seated_borrowers, has_seated_owed, moves_one, nobody_lost,
}
import ./day_proofs
import ./day_rules {
  desks_held, desks_taken, has_everyone_once, honors_shares, is_in_share, is_next_in_line, is_sound,
  keeps_desks, must_give_way, only_borrowers_wait, over_share, without,
}
import ./undo_proofs

// Both `waiting` and `displaced` are on the waiting list, where they're treated alike.
pub type Seat = desk | waiting | displaced

// `number` counts a day's bookings in the order that they were made, including any since canceled.
// Times can't keep a canceled booking's place, since two may tie, or the clock may be set back.
pub data Booking {
  person_id: Text,
  team_id: TeamId,
  booked_at: Moment,
  seat: Seat,
  number: Int = 0,
}

// A day has its own copy of the plan and the cutoff, so that a manager's later changes can't reach
// it once it's final. `bookings` is in the order that they were made, which decides who is latest
// even if two have the same time. `is_open` follows the schedule until the day is over, and is then
// the record that the manager's figures go by.
pub data Day {
  plan: Plan,
  cutoff: Moment,
  bookings: List<Booking> = [],
  is_open: Bool = true,
  next_number: Int = 0,
}

// Bookings used to have no numbers.
data DayV1 { plan: Plan, cutoff: Moment, bookings: List<Booking> = [], is_open: Bool = true }

pub Day is store.Row {
  version = 2
  fn upgrade(take old: DayV1) -> Day {
    Day {
      plan: old.plan,
      cutoff: old.cutoff,
      bookings: List.filled_by(old.bookings.size, i => Booking { ..old.bookings[i], number: i }),
      is_open: old.is_open,
      next_number: old.bookings.size,
    }
  }
}

// What someone would get by booking now. To `reclaim` is to displace a borrower.
pub type Offer = share | reclaim | borrow | wait

// Why a booking can't be put back in a full office. A bystander had a desk just before the
// cancellation, and the teammate in the share has moved into it since.
pub type UndoRefusal =
  | displaces_bystander
  | displaces_teammate_in_share
  | waits_behind_later_teammate

pub fn Booking.has_desk(self) -> Bool { @seat is :desk }

pub fn Day.is_final(self, now: Moment) -> Bool { now >= @cutoff }

pub fn Day.position_of(self, person_id: Str) -> Size? {
  @bookings.find_where(booking => booking.person_id == person_id)
}

pub fn Day.free_desks(self) -> Int { @plan.desks - @bookings.count(booking => booking.has_desk()) }

pub fn Day.used_by(self, team_id: TeamId) -> Size {
  @bookings.count(booking => booking.has_desk() and booking.team_id == team_id)
}

pub fn Day.desk_holders(self) -> List<Text> {
  claim every it in @bookings { it.seat is not :desk or result.has(it.person_id) }

  @bookings.filter(booking => booking.has_desk()).map(booking => copy booking.person_id)
}

// How many desks a team is borrowing. It's negative if the team has some of its share left.
pub fn Day.excess(self, team_id: TeamId) -> Int { @used_by(team_id) - @plan.share_of(team_id) }

// The bookings of those who have gained or lost a desk, and had a booking in `earlier` too.
pub fn Day.moved_since(self, earlier: Day) -> List<Booking> {
  had_desk = Map.of(earlier.bookings, booking => (copy booking.person_id, booking.has_desk()))
  @bookings.filter(booking => had_desk.get(booking.person_id) == (not booking.has_desk()))
}

// Counts every team's desks in one pass, since a new plan may displace hundreds of people.
pub fn Day.used_by_each(self) -> Map<TeamId, Size> {
  claim every id: TeamId { (result.get(id) else 0) == desks_held(@bookings, id) }

  var used = Map<TeamId, Size>()
  for position, booking in @bookings {
    invariant every id: TeamId {
      (used.get(id) else 0) == desks_held(@bookings[..position], id)
    }

    if booking.has_desk() { used.get_or_insert(booking.team_id, 0) += 1 }
  }

  used
}

// ## Who is next

// Returns the position of the latest borrower from the team furthest over its share.
pub fn Day.next_to_displace(self) -> Size? {
  claim if result is some(position) { must_give_way(self, position) }
  claim (result is none) == every booking in @bookings {
    booking.seat is not :desk or over_share(self, booking.team_id) <= 0
  }

  used = @used_by_each()
  var chosen: Size? = none, furthest = 1
  for position, booking in @bookings {
    invariant if chosen is some(at) {
      at < position
        and @bookings[at].seat is :desk
        and 0 < furthest == over_share(self, @bookings[at].team_id)
    } else {
      furthest == 1
    }

    invariant every i in 0..position {
      @bookings[i].seat is not :desk
        or over_share(self, @bookings[i].team_id) < furthest + Int(chosen is some(at) and i <= at)
    }

    if not booking.has_desk() { continue }
    excess = (used.get(booking.team_id) else 0) - @plan.share_of(booking.team_id)

    // On a tie, the later booking takes over.
    if excess >= furthest { (chosen, furthest) = (some(position), excess) }
  }

  chosen
}

// Returns the position of whoever gets the next free desk.
pub fn Day.next_in_line(self) -> Size? {
  claim if result is some(position) { is_next_in_line(self, position) }
  claim (result is none) == every booking in @bookings { booking.seat is :desk }

  owed = @first_owed_a_desk()
  if owed is none { @bookings.find_where(booking => not booking.has_desk()) } else { owed }
}

fn Day.first_owed_a_desk(self) -> Size? {
  used = @used_by_each()
  @bookings.find_where(booking => {
    not booking.has_desk() and (used.get(booking.team_id) else 0) < @plan.share_of(booking.team_id)
  })
}

// ## Booking and canceling

pub fn Day.offer(self, team_id: TeamId, now: Moment) -> Offer {
  offer_when(
    is_full: @free_desks() <= 0,
    has_share_left: @excess(team_id) < 0,
    is_final: @is_final(now),
  )
}

table offer_when(is_full: Bool, has_share_left: Bool, is_final: Bool) -> Offer {
  false | true  | _     => :share
  false | false | _     => :borrow
  true  | true  | false => :reclaim
  true  | _     | _     => :wait
}

pub fn Day.book(edit self, person_id: Str, team_id: TeamId, now: Moment) {
  require @position_of(person_id) is none
  spec was = old self
  spec was_full = desks_taken(was.bookings) >= was.plan.desks
  spec is_entitled = now < was.cutoff and over_share(was, team_id) < 0
  claim never panics except [numbers_ran_out]
  claim identical(@plan, was.plan) and @cutoff == was.cutoff
  claim if is_sound(was) { is_sound(self) }
  claim if now < @cutoff and is_sound(was) and honors_shares(was) { honors_shares(self) }
  claim day_moves.rebooks_only(was, self, person_id, team_id)
  claim if is_sound(was) { day_moves.are_fair(was, self) }

  // They get a desk if one is free, or if they're within their share and in time.
  claim @bookings.size == was.bookings.size + 1
  claim @bookings.last() == Booking {
    person_id,
    team_id,
    booked_at: now,
    seat: if is_entitled or not was_full { :desk } else { :waiting },
    number: was.next_number,
  }

  // The person who has to give way is displaced, and nobody else is touched.
  claim every i, booking in was.bookings {
    if was_full and is_entitled and must_give_way(was, i) {
      @bookings[i] == Booking { ..booking, seat: :displaced }
    } else {
      @bookings[i] == booking
    }
  }

  // So nobody loses a desk to a borrower, or after the cutoff.
  claim if is_sound(was) and not is_entitled {
    every it in @bookings { not day_moves.lost_desk(was, it) }
  }

  proof day_proofs.shares_fit(self, team_id)
  offer = @offer(team_id, now)
  if offer is :reclaim { @displace_one() }
  seat = if offer is :wait { Seat.waiting } else { Seat.desk }
  @add_booking(person_id, team_id, now, seat)
  prove if is_sound(was) { day_moves.are_fair(was, self) } by {
    day_moves_proofs.booking_is_fair(was, self)
  }
}

// Does nothing if they have no booking.
pub fn Day.cancel(edit self, person_id: Str) {
  claim identical(@plan, old @plan) and @cutoff == old @cutoff
  claim if is_sound(old self) { is_sound(self) and @position_of(person_id) is none }
  claim if honors_shares(old self) { honors_shares(self) }
  claim if is_sound(old self) { day_moves.are_fair(old self, self) }
  claim day_moves.rebooks_only(old self, self, person_id, none)
  claim if is_sound(old self) { keeps_desks(old self, self, person_id) }
  claim if old @position_of(person_id) is some(at) and old @bookings[at].seat is not :desk {
    keeps_desks(old self, self, none)
  }

  claim @bookings.size == old @bookings.size - Int(old @position_of(person_id) is not none)

  // If they had a desk, it goes to whoever is next in line once they've left. Nobody else is
  // touched.
  claim if old @position_of(person_id) is some(at) {
    rest = without(old self, at)
    every i, booking in rest.bookings {
      if old @bookings[at].seat is :desk and is_next_in_line(rest, i) {
        @bookings[i] == Booking { ..booking, seat: :desk }
      } else {
        @bookings[i] == booking
      }
    }
  } else {
    identical(self, old self)
  }

  position = @position_of(person_id) else return
  canceled = @bookings.remove(position)
  spec rest = self
  if canceled.has_desk() { @seat_next_in_line() }
  prove if honors_shares(old self) { honors_shares(self) } by {
    day_moves_proofs.seating_restores_shares(rest, self, canceled.team_id)
  }

  prove if is_sound(old self) { day_moves.are_fair(old self, self) } by {
    day_moves_proofs.canceling_is_fair(old self, rest, self)
  }
}

// Puts a canceled booking back in its place in the order, and returns that position, or else fails
// and changes nothing. `desk_holders` has everyone who had a desk just before the cancellation.
pub fn Day.restore(edit self, canceled: Booking, desk_holders: [Text], now: Moment) -> Size {
  proved require @position_of(canceled.person_id) is none
  spec was = old self
  spec was_full = desks_taken(was.bookings) >= was.plan.desks
  spec may_displace = was_full and now < was.cutoff
  claim never panics
  claim identical(@plan, was.plan) and @cutoff == was.cutoff
  claim if is_sound(was) { is_sound(self) and day_moves.are_fair(was, self) }
  claim if now < @cutoff and is_sound(was) and honors_shares(was) { honors_shares(self) }
  claim day_moves.rebooks_only(was, self, canceled.person_id, canceled.team_id)

  claim if fails {
    identical(self, was)
      and may_displace
      and over_share(was, canceled.team_id) >= 0
      and desks_held(was.bookings, canceled.team_id) > 0
  }

  // It's back as it was, just before the first booking that has a later number.
  claim if succeeds {
    day_rules.is_place_for(was, result, canceled)
      and undo_proofs.inserts_one(was, self, result)
      and @bookings[result] == Booking { ..canceled, seat: @bookings[result].seat }
      and (@bookings[result].seat is :desk)
        == (not was_full or (may_displace and is_in_share(was, result, canceled.team_id)))
  }

  // Nobody else gains a desk. Only a borrower loses one, before the cutoff, to someone in the
  // share.
  claim if succeeds {
    every i, booking in was.bookings {
      @bookings[i + Int(i >= result)] == booking
        or (may_displace
          and is_in_share(was, result, canceled.team_id)
          and day_rules.is_latest_borrower(was, i))
    }
  }

  // Unless the team has share left, whoever loses a desk had none before the cancellation.
  claim if is_sound(was) and over_share(was, canceled.team_id) >= 0 {
    every it in @bookings {
      not (day_moves.lost_desk(was, it) and desk_holders.has(it.person_id))
    }
  }

  position = @place_for(canceled)
  reclaims = @may_reclaim_at(position, canceled.team_id, now)
  seat = if reclaims { Seat.desk } else { @seat_without_displacing(canceled, position, now) }
  var crowded = copy self
  crowded.bookings.insert(position, Booking { ..canceled, seat })
  loser: Size? = if reclaims {
    @loser_to_undo(crowded, canceled.team_id, desk_holders)
  } else {
    none
  }

  // Nothing is changed until it's known that the undo isn't refused.
  spec before_displacing = crowded
  self = crowded
  if loser is some(at) { @bookings[at].seat = :displaced }
  proof undo_proofs.putting_back(was, before_displacing, self, position, loser)
  position
}

fn Day.place_for(self, canceled: Booking) -> Size {
  @bookings.find_where(booking => booking.number > canceled.number) else @bookings.size
}

// Whether a booking that's put back here has to displace someone, and may.
fn Day.may_reclaim_at(self, position: Size, team_id: TeamId, now: Moment) -> Bool {
  require position <= @bookings.size

  @free_desks() <= 0
    and not @is_final(now)
    and @used_before(position, team_id) < @plan.share_of(team_id)
}

// A free desk, or else the waiting list, where someone who had been displaced is shown so again.
fn Day.seat_without_displacing(self, canceled: Booking, position: Size, now: Moment) -> Seat {
  require position <= @bookings.size

  if @free_desks() > 0 { return :desk }

  // Until the cutoff a team's desks go to those who booked first, yet a borrower displaces nobody.
  if not @is_final(now) and @used_before(position, canceled.team_id) < @used_by(canceled.team_id) {
    fail UndoRefusal.waits_behind_later_teammate
  }

  if canceled.has_desk() { :waiting } else { canceled.seat }
}

// Returns the position of whoever gives way in `crowded`, which is this day with one of the team's
// bookings put back at a desk.
fn Day.loser_to_undo(self, crowded: Day, team_id: TeamId, desk_holders: [Text]) -> Size {
  proved require desks_taken(crowded.bookings) > crowded.plan.desks
  claim never panics

  proof day_proofs.desks_fit(crowded)
  position = crowded.next_to_displace() else panic("the office is over full, so someone borrows")
  loser = crowded.bookings[position]

  // With the share used, a new booking would displace nobody, so this only takes a desk back.
  if @excess(team_id) >= 0 and desk_holders.has(loser.person_id) {
    fail UndoRefusal.displaces_bystander
  }

  // The teammate who moved into the share can go back to borrowing, but can't lose their desk.
  if @excess(loser.team_id) <= 0 { fail UndoRefusal.displaces_teammate_in_share }
  position
}

fn Day.used_before(self, position: Size, team_id: TeamId) -> Size {
  require position <= @bookings.size
  claim result == desks_held(@bookings[..position], team_id)

  @bookings[..position].count(booking => booking.has_desk() and booking.team_id == team_id)
}

// Makes their booking afresh under their new team, so that it doesn't push a new teammate out of
// the share. Does nothing unless they have a booking under another team.
pub fn Day.rebook(edit self, person_id: Str, team_id: TeamId, now: Moment) {
  claim identical(@plan, old @plan) and @cutoff == old @cutoff
  claim if is_sound(old self) { is_sound(self) and day_moves.are_fair(old self, self) }
  claim if now < @cutoff and is_sound(old self) and honors_shares(old self) { honors_shares(self) }
  claim day_moves.rebooks_only(old self, self, person_id, team_id)
  claim day_moves.only_renews(old self, self, now)
  claim if any it in old @bookings { it.person_id == person_id and it.team_id != team_id } {
    @bookings.last() is some(it)
      and it
        == Booking { person_id, team_id, booked_at: now, seat: it.seat, number: old @next_number }
  } else {
    identical(self, old self)
  }

  position =
    @bookings.find_where(it => it.person_id == person_id and it.team_id != team_id) else return
  @bookings.remove(position)
  @add_booking(person_id, team_id, now, :waiting)
  spec queued = self

  // Their old desk is only given out now that they're in line for it too.
  @replan(copy @plan)
  prove if is_sound(old self) { day_moves.are_fair(old self, self) } by {
    day_moves_proofs.rebooking_is_fair(old self, queued, self)
  }
}

// Moves as few people as the new plan needs. Those who now have a share get their desks first, and
// borrowers then give way in the usual order.
pub fn Day.replan(edit self, take new_plan: Plan) {
  claim never panics
  claim @plan == new_plan and @cutoff == old @cutoff
  claim if has_everyone_once(old self) { is_sound(self) }
  claim if day_rules.serves_teammates_in_order(old self) { honors_shares(self) }
  claim only_borrowers_wait(self)
  claim day_moves.rebooks_only(old self, self, none, none)
  claim if has_everyone_once(old self) { day_moves.are_fair(old self, self) }

  // Whoever loses a desk is still on the waiting list.
  claim @bookings.size == old @bookings.size
  claim every i, booking in old @bookings {
    @bookings[i] == Booking { ..booking, seat: @bookings[i].seat }
  }

  spec was = old self
  @plan = new_plan
  while @first_owed_a_desk() is not none {
    invariant has_seated_owed(was, self)

    spec earlier = self
    @seat_next_in_line()
    proof day_moves_proofs.seating_one_owed(was, earlier, self)
  }

  while @free_desks() < 0 {
    invariant has_displaced(was, self) and (nobody_lost(was, self) or @free_desks() <= 0)

    proof day_proofs.desks_fit(self)
    spec earlier = self
    @displace_one()
    proof day_moves_proofs.displacing_one(was, earlier, self)
  }

  while @free_desks() > 0 and @next_in_line() is not none {
    invariant has_seated_borrowers(was, self) or (has_displaced(was, self) and @free_desks() <= 0)

    spec earlier = self
    @seat_next_in_line()
    proof day_moves_proofs.seating_one_borrower(was, earlier, self)
  }

  prove if has_everyone_once(was) { day_moves.are_fair(was, self) } by {
    day_moves_proofs.reseating_is_fair(was, self)
  }
}

fn Day.add_booking(edit self, person_id: Str, team_id: TeamId, now: Moment, seat: Seat) {
  @bookings.push(Booking { person_id, team_id, booked_at: now, seat, number: @next_number })
  @next_number = @next_number.checked_add(1) else numbers_ran_out()
}

fn numbers_ran_out() -> never { panic("no day is booked 2^63 times") }

fn Day.displace_one(edit self) {
  claim old @next_to_displace() is some(at) and moves_one(old self, self, at)
  claim @free_desks() == old @free_desks() + 1

  position = @next_to_displace() else panic("the shares fit in the office, so someone is borrowing")
  @bookings[position].seat = :displaced
}

fn Day.seat_next_in_line(edit self) {
  claim if old @next_in_line() is some(at) { moves_one(old self, self, at) }

  if @next_in_line() is some(position) { @bookings[position].seat = :desk }
}
