// Where a manager sees whether the shares fit what the teams book.
import icons { Icon }
import locale
import extra/data_table
import widgets/tabs
import ../../src/usage { Habit, Period, Report, TeamUse }
import ./layout { Shell }
import ./usage_chart { UsageChart }
import ./weekday_table { WeekdayTable }
import ./wording

view UsageScreen(edit period: Period = :four_weeks) at "/usage" in Shell {
  live report = await Server.usage.report(@period)

  <title>"Usage"</title>
  <main class="flow">
    <header>
      <hgroup>
        <h1>"Usage"</h1>
        <p>"What each team has booked, against its share."</p>
      </hgroup>
      <div class="row">
        <a class="button" href="/office">"Change the shares"</a>
        <a class="button primary" href="/usage/suggestion/{@period.name}">"Suggest shares"</a>
      </div>
    </header>
    <tabs.Tabs
      id="periods"
      aria-label="Period"
      items={Period.all}
      selected={@period}
      on.select={@period = value}
    >
      view label(choice) { {period_name(choice)} }
    </tabs.Tabs>
    <tabs.Panel id="periods" class="stack" style.--gap="2rem">
      if @report.dates.is_empty() {
        <p class="empty">"There are no bookings in this period yet."</p>
      } else {
        <div class="columns">
          for kind in HabitKind.all key kind { <HabitCard kind={kind} teams={@report.teams}/> }
        </div>
      }
      if not @report.teams.is_empty() { <WeekdayTable report={@report}/> }
      if not @report.dates.is_empty() {
        <UsageChart report={@report}/>
        <Totals report={@report}/>
      }
    </tabs.Panel>
  </main>
}

table period_name(period: Period) -> Str {
  :two_weeks    => "Last 2 weeks"
  :four_weeks   => "4 weeks"
  :twelve_weeks => "12 weeks"
  :days_ahead   => "Booked ahead"
}

table HabitKind | title: Str                 | if_none: Str                            | tint: Literal {
  borrowing     | "Keep borrowing"           | "No team borrows regularly."            | "borrowed"
  leaving_empty | "Keep leaving desks empty" | "No team leaves desks empty regularly." | "unused"
  turned_away   | "Keep being turned away"   | "No team is turned away regularly."     | "turned-away"
}

fn habit_of(team: TeamUse, kind: HabitKind) -> Habit {
  match kind {
    :borrowing => team.borrowed
    :leaving_empty => team.unused
    :turned_away => team.waiting
  }
}

// The worst come first. For being turned away that goes by days, and for the others by desks.
fn teams_with(kind: HabitKind, teams: [TeamUse]) -> List<TeamUse> {
  teams.filter(team => habit_of(team, kind).is_kept).sorted_by(team => {
    habit = habit_of(team, kind)
    if kind is :turned_away { -habit.days } else { -habit.total }
  })
}

view HabitCard(kind: HabitKind, teams: [TeamUse]) {
  live listed = teams_with(kind, teams)

  <div class="card stack habit {kind.tint}">
    <h2 class="standing">
      match kind {
        :borrowing => <Icon name={icons.trending_up}/>
        :leaving_empty => <Icon name={icons.trending_down}/>
        :turned_away => <Icon name={icons.hourglass}/>
      }
      {kind.title}
    </h2>
    <ul class="list">
      for team in @listed { <HabitRow kind={kind} team={team}/> }
      if @listed.is_empty() { <li class="muted">{kind.if_none}</li> }
    </ul>
  </div>
}

view HabitRow(kind: HabitKind, team: TeamUse) {
  live habit = habit_of(team, kind)
  live total = if kind is :turned_away {
    @habit.total.with_noun("booking", "bookings")
  } else {
    wording.desks(@habit.total)
  }

  <li>
    <div>
      <strong>{team.name}</strong>
      <small>"On {@habit.days} of {team.days.size} days, {@total} in all"</small>
      if not @habit.kept_on.is_empty() {
        <small>"Regularly on {wording.weekdays(@habit.kept_on)}"</small>
      }
    </div>
  </li>
}

view Totals(report: Report) {
  live columns = [
    data_table.column("name", "Team"),
    data_table.column("average_wanted", "Bookings a day"),
    data_table.column("borrowed.days", "Days over"),
    data_table.column("borrowed.total", "Desks borrowed"),
    data_table.column("unused.days", "Days under"),
    data_table.column("unused.total", "Desks unused"),
    data_table.column("waiting.total", "Left waiting"),
  ]
  live table =
    data_table.table(report.teams, team => "{team.id}", @columns, default_sort: "-borrowed.total")

  <div class="stack totals">
    <h2>"Totals for {report.dates.size.with_noun("day", "days")}"</h2>
    <data_table.Table table={@table} label="Totals">
      view cell(team, field) {
        match field {
          "average_wanted" => "{locale.number(team.average_wanted, decimals: 1)}"
          else => "{@table.cell_text(team, field)}"
        }
      }
    </data_table.Table>
    if @table.page_count > 1 { <data_table.Footer table={@table}/> }
  </div>
}
