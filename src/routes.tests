// The whole server against a plain model of NOTES.md, while a manager changes things and time
// passes.
import calls { Seen }
import time
import server/scenarios { TestClient, kill, start, wait }
import ./cancellations { OwnCancellation }
import ./day { Model }
import ./main { play }
import ./news { News }
import ./samples { march, moment, team_of, with_shares }
import ./scenes {
  book_any, cancel_booking, change_team, disable_and_enable, divide, employee, offered_undo,
  reschedule, save_plan, set_holidays, signed_in,
}

type Who = Int where 0 <= it <= 4
type TeamNumber = Int where 0 <= it <= 2
type Few = Int where 0 <= it <= 2

type Step =
  | book_or_cancel(Who)
  | undo(Who)
  | replan(shares: [Few; 3], has_spare: Bool)
  | pass_share(is_tuesday: Bool, from: TeamNumber, to: TeamNumber)
  | set_cutoff(time.Hour)
  | close_or_reopen(is_tuesday: Bool)
  | move(Who, TeamNumber)
  | leave(Who)
  | wait_five_hours
  | restart

// `team` is the one that the booking was under, and `at_desks` has the people who had desks just
// before.
data Canceled { ticket: Int, team: Int, at_desks: List<Int> }

// Hours count from the start of Monday. `tickets`, `undoable` and `notices` are by person.
// `weekday_shares` is what the manager has set for this day's weekday, which `seats` only follows
// until the cutoff.
data ModelDay {
  day_of_month: Int,
  cutoff_hour: Int,
  weekday_shares: List<Int> = [1, 1, 1],
  seats: Model = Model { desks: 3, shares: [1, 1, 1] },
  tickets: Map<Int, Int> = Map(),
  undoable: Map<Int, Canceled> = Map(),
  issued: Int = 0,
  notices: Map<Int, News> = Map(),
  is_open: Bool = true,
}

fn ModelDay.hour_on_eve(self, at: time.Hour) -> Int { (@day_of_month - 2) * 24 + at }

fn ModelDay.has_desk(self, who: Int) -> Bool? {
  ticket = try @tickets.get(who)
  @seats.seated.any(tickets => tickets.has(ticket))
}

fn ModelDay.book(edit self, who: Int, team: Int, hour: Int) {
  _ = @undoable.swap_remove(who)
  @issued += 1
  @tickets[who] = @issued
  @seats.waiting[team].push(@issued)
  @seats.settle(may_displace: hour < @cutoff_hour)
}

fn ModelDay.cancel(edit self, who: Int) {
  ticket = @tickets.swap_remove(who) else return
  @seats.cancel(ticket)
  @seats.settle(may_displace: false)
}

fn ModelDay.team_of(self, ticket: Int) -> Int {
  [0, 1, 2].first_where(it => @seats.seated[it].has(ticket) or @seats.waiting[it].has(ticket))
    else never
}

fn ModelDay.undo(edit self, who: Int, hour: Int) {
  Canceled { ticket, team, at_desks } = @undoable.get(who) else return
  bystanders = at_desks.filter_map(person => @tickets.get(person))
  if @is_open and @seats.undo(team, ticket, bystanders, may_displace: hour < @cutoff_hour) {
    _ = @undoable.swap_remove(who)
    @tickets[who] = ticket
  }
}

fn ModelDay.take_shares(edit self, take desks: Int) {
  (@seats.desks, @seats.shares) = (desks, copy @weekday_shares)
  @seats.settle(may_displace: true)
}

// One team's whole share of this weekday goes to another.
fn ModelDay.shares_after_passing(self, from: TeamNumber, to: TeamNumber) -> List<Int> {
  var shares = copy @weekday_shares
  passed = replace(edit shares[from], 0)
  shares[to] += passed
  shares
}

fn ModelDay.is_open_after(self, step: Step) -> Bool {
  if step == :close_or_reopen(@day_of_month == 2) { not @is_open } else { @is_open }
}

// `teams` has each person's team before the step.
fn ModelDay.follow(edit self, step: Step, teams: [Int?], hour: Int) {
  (is_final, was_open) = (hour >= @cutoff_hour, @is_open)
  had_desks = List.filled_by(teams.size, who => @has_desk(who))
  match step {
    :book_or_cancel(who) => if teams[who] is some(team) {
      if @tickets.get(who) is some(ticket) {
        @undoable[who] = Canceled {
          ticket,
          team: @team_of(ticket),
          at_desks: @tickets.keys().filter(it => @has_desk(it) == true),
        }

        @cancel(who)
      } else if @is_open {
        @book(who, team, hour)
      }
    }
    :undo(who) => if teams[who] is not none { @undo(who, hour) }
    :replan(shares, has_spare) => {
      @weekday_shares = shares.map(share => Int(share))
      if not is_final { @take_shares(@weekday_shares.sum() + Int(has_spare)) }
    }
    :pass_share(is_tuesday, from, to) => if is_tuesday == (@day_of_month == 2) {
      @weekday_shares = @shares_after_passing(from, to)
      if not is_final { @take_shares(@seats.desks) }
    }
    :set_cutoff(at) => if not is_final { @cutoff_hour = @hour_on_eve(at) }
    :close_or_reopen(_) => @is_open = @is_open_after(step)
    :move(who, team) => if not is_final
        and teams[who] != team
        and @tickets.get(who) is some(ticket) {
      @seats.cancel(ticket)
      @book(who, team, hour)
    }
    :leave(who) => if not is_final or had_desks[who] == false { @cancel(who) }
    :wait_five_hours | :restart => {}
  }

  @undoable.retain((who, _) => match step {
    :move(moved, team) => moved != who or teams[who] == team
    :leave(leaver) => leaver != who
    :wait_five_hours => false
    else => true
  })

  for who, had_desk in had_desks {
    match @has_desk(who) {
      none => _ = @notices.swap_remove(who)
      some(_) if not @is_open => if was_open { @notices[who] = :closed }
      some(has_desk) if not was_open => @notices[who] = :reopened(has_desk)
      some(has_desk) => if had_desk == (not has_desk) { @notices[who] = :moved(has_desk) }
    }
  }
}

data Trial {
  manager: TestClient,
  people: List<TestClient>,
  teams: List<Int?>,
  hour: Int = 9,
  days: List<ModelDay> = [
    ModelDay { day_of_month: 2, cutoff_hour: 17 },
    ModelDay { day_of_month: 3, cutoff_hour: 41 },
  ],
}

fn Trial.take_step(edit self, step: Step) {
  earlier_teams = copy @teams
  match step {
    :book_or_cancel(who) => for modeled in @days {
      (person, date) = (@people[who], march(modeled.day_of_month))
      if @teams[who] is none {
        expect book_any(person, date) fails e and e.code == "no_team"
      } else if modeled.tickets.has(who) {
        cancel_booking(person, date)
      } else if modeled.is_open {
        book_any(person, date)
      } else {
        expect book_any(person, date) fails e and e.message == "The office is closed that day."
      }
    }
    :undo(who) => if @teams[who] is not none {
      for modeled in @days {
        (person, date) = (@people[who], march(modeled.day_of_month))
        offered = offered_undo(person, date)
        expect (offered is not none) == (modeled.is_open and modeled.undoable.has(who))

        // Comparing the days afterward shows whether it was done.
        shown = offered else OwnCancellation { date, canceled_at: Moment.epoch() }
        expect person.post_call(Server.cancellations.undo(Seen.of(shown))).status() is 200 | 400
      }
    }
    :replan(shares, has_spare) => {
      wanted = shares.map(share => Int(share))
      divide(@manager, wanted.sum() + Int(has_spare), wanted)
    }
    :pass_share(is_tuesday, from, to) => {
      modeled = @days[if is_tuesday { 0 } else { 1 }]
      (saved, shares) =
        (@manager.send(Server.office.current_plan()), modeled.shares_after_passing(from, to))
      save_plan(@manager, with_shares(saved, march(modeled.day_of_month).weekday(), shares))
    }
    :set_cutoff(at) => {
      made_final = @days.filter(it => it.hour_on_eve(at) <= @hour < it.cutoff_hour)
      confirmed = made_final.map(it => march(it.day_of_month))
      reschedule(@manager, confirmed, wanted => { wanted.cutoff.hour = at })
    }
    :close_or_reopen(_) => {
      closed = @days.filter(modeled => not modeled.is_open_after(step))
      set_holidays(@manager, closed.map(modeled => march(modeled.day_of_month)))
    }
    :move(who, team) => {
      change_team(@manager, "p{who}", from: @teams[who].map(number => number + 1), to: team + 1)
      @teams[who] = team
    }
    :leave(who) => {
      disable_and_enable(@manager, "p{who}")
      @people[who] = signed_in("p{who}")
      @teams[who] = none
    }
    :wait_five_hours => {
      wait(5h)
      @hour += 5
    }
    :restart => {
      kill()
      start([])
    }
  }

  for edit modeled in @days { modeled.follow(step, earlier_teams, @hour) }
}

fn Trial.compare(self) {
  for modeled in @days {
    shown = @manager.send(Server.roster.of_day(march(modeled.day_of_month)))
    expect shown.cutoff == moment("2027-03-01T00:00:00Z") + 1h * modeled.cutoff_hour
    expect shown.summary.desks == modeled.seats.desks
    expect shown.teams.map(team => team.share_use.share) == modeled.seats.shares
    in_order = modeled.tickets.keys().sorted_by(who => modeled.tickets.get(who) else 0)
    expect shown.people.map(it => (copy it.name, some(it.standing is not :waiting(_))))
      == in_order.map(who => ("p{who}", modeled.has_desk(who)))
    expect shown.people.map(it => it.team_id - 1)
      == in_order.map(who => modeled.team_of(modeled.tickets[who]))
  }

  for who, person in @people {
    expect person.send(Server.notices.mine()).map(notice => (notice.date, notice.news))
      == @days.filter_map(it => some((march(it.day_of_month), try it.notices.get(who))))
  }
}

test "the server agrees with a plain model" (teams: [TeamNumber; 5], steps: [Step; 7])
    with scenarios {
  set_time_limit(5m)
  run_trial(teams, steps)
}

// It starts after Tuesday's cutoff, and before Wednesday's.
test "the server agrees with the model when people change team, and then cancel and undo" (
  teams: [TeamNumber; 5],
  moves: [(Who, TeamNumber); 2],
  between: Step,
) with scenarios {
  set_time_limit(5m)
  run_trial(
    teams,
    [Step.wait_five_hours, :wait_five_hours]
      + moves.map(((who, team)) => Step.move(who, team))
      + moves.map(((who, _)) => Step.book_or_cancel(who))
      + [between],
  )
}

fn run_trial(teams: [TeamNumber], steps: [Step]) {
  play(() => {
    manager = signed_in("admin")
    divide(manager, 3, [1, 1, 1])
    clients = List.filled_by(teams.size, who => employee("p{who}", teams[who] + 1))
    var trial = Trial { manager, people: clients, teams: teams.map(team => some(Int(team))) }
    for who in 0..5 { trial.take_step(:book_or_cancel(who)) }
    for step in steps {
      trial.take_step(step)
      trial.compare()
    }

    // Few of the random undos are by someone who has just canceled.
    for who in 0..5 {
      if not trial.days.any(modeled => modeled.undoable.has(who)) { continue }
      trial.take_step(:undo(who))
      trial.compare()
    }
  })
}
