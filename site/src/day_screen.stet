// One day: where the reader stands, who is in, and who is next to be displaced or seated.
import icons { Icon }
import locale
import time { Date }
import ../../src/roster { Roster }
import ./booking_buttons { BookingButton, StandingLabel, tint }
import ./day_people { BorrowerList, ClosedDayList, TeamCard, WaitingList }
import ./layout { Shell }
import ./wording

view DayScreen(date: Date) at "/days/{date}" in Shell {
  live day = await Server.roster.of_day(date)
  live summary = @day.summary

  <title>{wording.long_day(date)}</title>
  <main class="flow">
    <header>
      <hgroup>
        <h1>{wording.long_day(date)}</h1>
        if @summary.is_open { <p>{describe_cutoff(@day)}</p> }
      </hgroup>
      <a class="button" href="/"><Icon name={icons.arrow_left}/>"All days"</a>
    </header>
    <YourDay day={@day}/>
    if @summary.is_open {
      <dl class="stats">
        <div><dt>"Desks"</dt><dd>{@summary.desks}</dd></div>
        <div><dt>"Free"</dt><dd>{@summary.free}</dd></div>
        <div><dt>"Borrowed"</dt><dd>{@summary.borrowed}</dd></div>
        <div><dt>"Waiting"</dt><dd>{@summary.waiting}</dd></div>
      </dl>
      <div class="columns lists">
        <div class="stack wide" style.--gap="0.75rem">
          <h2>"Who's in"</h2>
          for team in @day.teams {
            <TeamCard
              team={team.share_use}
              people={@day.people.filter(person => person.team_id == team.id)}
            />
          }
        </div>
        <div class="stack" style.--gap="2rem">
          if not @summary.is_final { <BorrowerList people={@day.people}/> }
          <WaitingList people={@day.people}/>
        </div>
      </div>
    } else {
      <ClosedDayList people={@day.people}/>
    }
  </main>
}

fn describe_cutoff(day: Roster) -> Text {
  when = "{locale.moment_time(day.cutoff, zone: day.zone)} on {locale.moment_date(day.cutoff, :month_and_day, zone: day.zone)}"
  if day.summary.is_final {
    "The cutoff was {when}, so nobody can be displaced."
  } else {
    "Borrowers can be displaced until {when}."
  }
}

view YourDay(day: Roster) {
  <div class="card row your-day {tint(day.summary)}" tabindex="-1">
    <div>
      if day.summary.position is :booked(_, standing) and not day.summary.is_on_hold {
        <StandingLabel standing={standing}/>
      }
      <p>{advice(day)}</p>
    </div>
    <BookingButton summary={day.summary} is_main={true}/>
  </div>
}

fn advice(day: Roster) -> Text {
  summary = day.summary
  has_no_share = summary.my_team?.share == 0
  why_borrow = if has_no_share {
    "Your team has no share that day"
  } else {
    "Your team's share is used"
  }

  match summary.position {
    _ if summary.date < day.today => "This day is over."
    _ if summary.is_on_hold => "The office is closed on this day. {wording.booking_kept}"
    _ if not summary.is_open => "The office is closed on this day."
    :unavailable => "You need to be in a team to book a desk."
    :offered(:share) => "Your team has some of its share left, so your desk would be guaranteed."
    :offered(:reclaim) => "The office is full, but your team has some of its share left. If you book, a borrower moves to the waiting list."
    :offered(:borrow) if summary.is_final => "{why_borrow}, but a desk is free."
    :offered(:borrow) =>
      "{why_borrow}. You can borrow a desk, but may be displaced before the cutoff."
    :offered(:wait) => "The office is full. You can wait for a desk to come free."
    :booked(_, :within_share) => "Nobody can displace you."
    :booked(_, :borrowing(_)) if summary.is_final => "The cutoff has passed, so this desk is yours."
    :booked(_, :borrowing(place)) => describe_risk(day, place)
    :booked(_, :waiting(_)) => "You get a desk automatically when it's your turn."
  }
}

// The free desks go first, and then those of the borrowers ahead. Only people within their share
// displace anyone, so there have to be enough of them left to reach this place.
fn describe_risk(day: Roster, place: Int) -> Text {
  unused = day.teams.sum(team => max(0, team.share_use.share - team.share_use.used))
  if place > unused {
    return "As things stand, no team has enough share left to displace you."
  }

  bookings = (day.summary.free + place).with_noun("more booking", "more bookings")
  "As things stand, it would take at least {bookings} to displace you."
}
