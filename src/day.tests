import ./samples { booked_day, cancel_for, cutoff, in_time, plan_of, sales, team_of }

fn who(day: Day, seat: Seat) -> Text {
  day.bookings.filter(booking => booking.seat == seat).map(booking => booking.person_id).join(" ")
}

test "a team may borrow every desk that the others haven't booked" {
  day = booked_day(4, [1, 2], "d1 d2 d3 d4 d5")
  expect who(day, :desk) == "d1 d2 d3 d4" and who(day, :waiting) == "d5"
}

test "nobody is displaced while a desk is free" {
  expect who(booked_day(4, [1, 3], "d1 d2 d3 s1"), :desk) == "d1 d2 d3 s1"
}

test "the team furthest over its share gives way, though another borrowed more recently" {
  expect who(booked_day(5, [1, 1, 3], "d1 d2 d3 s1 s2 u1"), :displaced) == "d3"
}

test "furthest over is counted in desks, and not in proportion" {
  expect who(booked_day(8, [4, 1, 3], "d1 d2 d3 d4 d5 d6 s1 s2 u1"), :displaced) == "d6"
}

test "the largest team isn't always the furthest over" {
  expect who(booked_day(7, [3, 1, 3], "s1 s2 s3 d1 d2 d3 d4 u1"), :displaced) == "s3"
}

test "a tie between teams goes against the latest booking" {
  expect who(booked_day(4, [1, 1, 2], "d1 s1 d2 s2 u1"), :displaced) == "s2"
  expect who(booked_day(4, [1, 1, 2], "d1 s1 s2 d2 u1"), :displaced) == "d2"
}

test "a borrower displaces nobody" {
  day = booked_day(4, [1, 1], "d1 d2 d3 s1 s2")
  expect who(day, :waiting) == "s2" and who(day, :displaced) == ""
}

test "from the moment of the cutoff, nobody is displaced" {
  var day = booked_day(2, [1, 1], "d1 d2")
  day.book("s1", sales, cutoff + each(0ms, 1ms, 24h))
  expect who(day, :desk) == "d1 d2" and who(day, :waiting) == "s1"
}

test "a free desk goes first to someone whose team has share left" {
  var day = booked_day(2, [1, 1], "d1 d2 d3")
  day.book("s1", sales, cutoff)
  day.cancel("d2")
  expect who(day, :desk) == "d1 s1"
}

test "someone who is displaced waits ahead of those who booked after them" {
  var day = booked_day(2, [1, 1], "d1 d2 u1 s1")
  day.cancel("s1")
  expect who(day, :desk) == "d1 d2" and who(day, :waiting) == "u1"
}

test "leaving the waiting list frees no desk" {
  var day = booked_day(1, [1], "d1 d2 d3")
  day.cancel("d2")
  expect who(day, :desk) == "d1" and who(day, :waiting) == "d3"
}

test "in an office with no desks, everyone waits" {
  expect who(booked_day(0, [0], "d1"), :waiting) == "d1"
}

test "no number is given twice, even once its booking has gone" {
  var day = booked_day(2, [1, 1], "d1 d2 s1")
  day.cancel("s1")
  day.book("s2", sales, in_time)
  day.rebook("d1", sales, in_time)
  expect day.bookings.map(it => "{it.person_id}:{it.number}").join(" ") == "d2:1 s2:3 d1:4"
}

test "a day from before bookings had numbers gets them in order" {
  numbered = Day { ..booked_day(2, [1, 1], "d1 d2 s1"), is_open: false }
  bookings = numbered.bookings.map(booking => Booking { ..booking, number: 0 })
  expect Day.upgrade(DayV1 { plan: numbered.plan, cutoff, bookings, is_open: false }) == numbered
}

// ## Putting a booking back

// `name` cancels, the `newcomers` book, and `name` undoes it. Returns who then has a desk.
fn desks_after_undo(take day: Day, name: Str, newcomers: Str = "", now: Moment = in_time) -> Text {
  desk_holders = day.desk_holders()
  canceled = cancel_for(edit day, name)
  for newcomer in newcomers.words() { day.book(newcomer, team_of(newcomer), in_time) }
  before = copy day
  _ = day.restore(canceled, desk_holders, now) catch refusal {
    expect day == before
    fail refusal
  }

  who(day, :desk)
}

test "bookings that have the same time get their places back, whichever is undone first" (
  canceling: [u8; 4],
  undoing: [u8; 4],
) {
  original = booked_day(6, [2, 2], "d1 d2 s1 d3 s2 d4")
  var day = copy original, canceled = List<Booking>()
  for choice in canceling {
    name = copy day.bookings[Int(choice) % day.bookings.size].person_id
    canceled.push(cancel_for(edit day, name))
  }

  for choice in undoing {
    _ = day.restore(canceled.remove(Int(choice) % canceled.size), original.desk_holders(), in_time)
  }

  expect day == original
}

test "a booking that's put back within the share displaces a borrower, until the cutoff" {
  day = booked_day(2, [1, 1], "d1 s1 s2")
  expect desks_after_undo(day, "d1") == "d1 s1"
  expect desks_after_undo(day, "d1", now: cutoff) == "s1 s2"
}

test "a borrower's undo displaces nobody, and they wait ahead of those who booked later" {
  var day = booked_day(2, [1, 1], "d1 d2 u1 u2")
  canceled = cancel_for(edit day, "d2")
  expect day.restore(canceled, ["d1", "d2"], each(in_time, cutoff)) == 1
  expect who(day, :desk) == "d1 u1" and who(day, :waiting) == "d2 u2"
}

test "an undo doesn't displace the teammate who moved into the share" {
  expect desks_after_undo(
    booked_day(2, [1, 1], "d1 s1 d2"),
    "d1",
  ) fails UndoRefusal.displaces_teammate_in_share
  expect desks_after_undo(
    booked_day(2, [1, 1], "d1 d2"),
    "d1",
    newcomers: "s1",
  ) fails UndoRefusal.displaces_bystander
  expect desks_after_undo(booked_day(2, [1, 1], "d1 s1 d2"), "d1", now: cutoff) == "s1 d2"
}

test "that teammate goes back to borrowing, if it's someone else's turn to give way" {
  expect desks_after_undo(booked_day(3, [1, 1], "d1 d2 s1 s2"), "d1") == "d1 d2 s1"
  expect desks_after_undo(booked_day(3, [1, 1], "d1 d2 s1 d3"), "d1") == "d1 d2 s1"
}

test "the desk that's put back counts toward how far its team is over" {
  expect desks_after_undo(booked_day(4, [1, 1], "d1 d2 s1"), "d1", newcomers: "d3 s2")
    == "d1 d2 s1 s2"
  expect desks_after_undo(
    booked_day(4, [1, 1], "d1 d2 d3 s1 s2"),
    "d1",
  ) fails UndoRefusal.displaces_bystander
}

test "until the cutoff, an undo leaves nobody waiting behind a teammate who booked later" {
  day = booked_day(2, [1, 0], "d1 d2 d3")
  expect desks_after_undo(day, "d2") fails UndoRefusal.waits_behind_later_teammate
  expect desks_after_undo(day, "d2", now: cutoff) == "d1 d3"
}

test "someone who was displaced is shown so again, unless a desk has come free" {
  original = booked_day(2, [1, 1], "d1 d2 s1")
  var day = copy original
  (canceled, is_freed) = (cancel_for(edit day, "d2"), each(false, true))
  if is_freed { day.cancel("s1") }
  expect day.restore(canceled, original.desk_holders(), in_time) == 1
  expect if is_freed { who(day, :desk) == "d1 d2" } else { day == original }
}

// ## A new plan

test "with fewer desks, borrowers give way in the usual order" {
  var day = booked_day(6, [1, 1], "d1 d2 d3 d4 s1 s2")
  day.replan(plan_of(3, [1, 1]))
  expect who(day, :displaced) == "d3 d4 s2"
}

test "new desks go to those who are waiting" {
  var day = booked_day(2, [1, 1], "d1 s1 s2 d2 s3")
  day.replan(plan_of(4, [1, 1]))
  expect who(day, :waiting) == "s3"
}

test "a larger share is honored at once" {
  var day = booked_day(3, [2, 1], "d1 d2 s1 s2")
  day.replan(plan_of(3, [1, 2]))
  expect who(day, :desk) == "d1 s1 s2" and who(day, :displaced) == "d2"
}

// ## Against a model

type TeamNumber = Int where 0 <= it <= 2
type Few = Int where 0 <= it <= 3

type Step = book(TeamNumber) | cancel(u8) | undo(u8) | replan(shares: [Few; 3], spare: Few)

// Each team has a list of the tickets that have desks, and of those that wait. Tickets count up.
pub data Model {
  desks: Int,
  shares: List<Int>,
  seated: List<List<Int>> = List.filled(3, List<Int>()),
  waiting: List<List<Int>> = List.filled(3, List<Int>()),
}

fn Model.free(self) -> Int { @desks - @seated.sum(tickets => tickets.size) }
fn Model.over(self, team: Int) -> Int { @seated[team].size - @shares[team] }

pub fn Model.cancel(edit self, canceled: Int) {
  for edit tickets in @seated { tickets.retain(it => it != canceled) }
  for edit tickets in @waiting { tickets.retain(it => it != canceled) }
}

fn Model.displace(edit self) {
  team = [0, 1, 2].max_by(it => (@over(it), @seated[it].max() else -1)) else never
  latest = @seated[team].max() else never
  @seated[team].retain(ticket => ticket != latest)
  @waiting[team].push(latest)
}

pub fn Model.settle(edit self, may_displace: Bool) {
  while @free() < 0 { @displace() }
  loop {
    hopeful = [0, 1, 2].filter(it => not @waiting[it].is_empty())
    team = hopeful.min_by(it => (@over(it) >= 0, @waiting[it].min() else 0)) else return
    if @free() == 0 {
      if not may_displace or @over(team) >= 0 { return }
      @displace()
    }

    first = @waiting[team].min() else never
    @waiting[team].retain(ticket => ticket != first)
    @seated[team].push(first)
  }
}

pub fn Model.at_desks(self) -> List<Int> { @seated.flat_map(tickets => copy tickets).sorted() }

// Returns false if the undo is refused. `bystanders` has the tickets of those who had desks just
// before the cancellation.
pub fn Model.undo(
  edit self,
  team: Int,
  ticket: Int,
  bystanders: [Int],
  may_displace: Bool,
) -> Bool {
  before = copy self
  is_in_share = @seated[team].count(it => it < ticket) < @shares[team]
  gets_desk = @free() > 0 or (may_displace and is_in_share)
  if gets_desk { @seated[team].push(ticket) } else { @waiting[team].push(ticket) }
  if @free() < 0 { @displace() }

  takes_from_share = [0, 1, 2].any(it => {
    before.over(it) <= 0 and before.seated[it].any(held => @waiting[it].has(held))
  })

  is_overtaken = may_displace and not gets_desk and @seated[team].any(it => it > ticket)
  takes_from_bystander = before.over(team) >= 0
    and bystanders.any(it => before.at_desks().has(it) and not @at_desks().has(it))
  is_refused = takes_from_share or is_overtaken or takes_from_bystander
  if is_refused { self = before }
  not is_refused
}

test "a day agrees with a plain model" (
  crowd: [TeamNumber; 8],
  steps: List<Step>,
  final_steps: u8,
) {
  var day = booked_day(6, [1, 2, 3], ""), model = Model { desks: 6, shares: [1, 2, 3] }
  var undoable = List<(Booking, List<Int>)>()
  all_steps = crowd.map(team => Step.book(team)) + steps
  for ticket, step in all_steps {
    is_final = ticket >= all_steps.size - Int(final_steps % 8)
    match step {
      :book(team) => {
        day.book("{ticket}", team + 1, if is_final { cutoff } else { in_time })
        model.waiting[team].push(ticket)
      }
      :cancel(choice) => {
        canceled = Int(choice) % ticket
        if day.position_of("{canceled}") is some(at) {
          undoable.push((day.bookings[at], model.at_desks()))
        }

        day.cancel("{canceled}")
        model.cancel(canceled)
      }
      :undo(choice) => {
        if undoable.is_empty() { continue }
        (booking, bystanders) = undoable.remove(Int(choice) % undoable.size)
        original = booking.person_id.to_int() else never
        var is_back = true
        _ = day.restore(
          booking,
          bystanders.map(it => "{it}"),
          if is_final { cutoff } else { in_time },
        ) catch _ {
          is_back = false
        }

        expect is_back
          == model.undo(booking.team_id - 1, original, bystanders, may_displace: not is_final)
      }
      :replan(shares, spare) => {
        if is_final { continue }
        model.shares = shares.map(share => Int(share))
        model.desks = model.shares.sum() + spare
        day.replan(plan_of(model.desks, model.shares))
      }
    }

    model.settle(may_displace: not is_final)
    expect who(day, :desk) == model.at_desks().map(it => "{it}").join(" ")
  }
}
