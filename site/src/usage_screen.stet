// Where a manager sees whether the shares fit what the teams book.
import icons { Icon }
import locale
import extra/data_table
import widgets/tabs
import ../../src/usage { Habit, Period, Report, TeamUse }
import ./layout { Shell }
import ./usage_chart { UsageChart }
import ./weekday_table { WeekdayTable }
import ./wording

view UsageScreen(edit period: Period = :four_weeks) at "/usage" in Shell {
  live report = await Server.usage.report(@period)

  <title>"Usage"</title>
  <main class="flow">
    <header>
      <hgroup>
        <h1>"Usage"</h1>
        <p>"What each team has booked, against its share."</p>
      </hgroup>
      <div class="row">
        <a class="button" href="/office">"Change the shares"</a>
        <a class="button primary" href="/usage/suggestion/{@period.name}">"Suggest shares"</a>
      </div>
    </header>
    <tabs.Tabs
      id="periods"
      aria-label="Period"
      items={Period.all}
      selected={@period}
      on.select={@period = value}
    >
      view label(choice) { {period_name(choice)} }
    </tabs.Tabs>
    <tabs.Panel id="periods" class="stack" style.--gap="2rem">
      if @report.dates.is_empty() {
        <p class="empty">"There are no bookings in this period yet."</p>
      } else {
        <div class="columns">
          <Borrowers teams={@report.teams}/>
          <Lenders teams={@report.teams}/>
          <TurnedAway teams={@report.teams}/>
        </div>
      }
      if not @report.teams.is_empty() { <WeekdayTable report={@report}/> }
      if not @report.dates.is_empty() {
        <UsageChart report={@report}/>
        <Totals report={@report}/>
      }
    </tabs.Panel>
  </main>
}

table period_name(period: Period) -> Str {
  :two_weeks    => "Last 2 weeks"
  :four_weeks   => "4 weeks"
  :twelve_weeks => "12 weeks"
  :days_ahead   => "Booked ahead"
}

view Borrowers(teams: [TeamUse]) {
  live listed = teams.filter(team => team.borrowed.is_kept).sorted_by(team => -team.borrowed.total)

  <div class="card stack habit borrowed">
    <h2 class="standing"><Icon name={icons.trending_up}/>"Keep borrowing"</h2>
    <ul class="list">
      for team in @listed {
        <HabitRow team={team} habit={team.borrowed} total={wording.desks(team.borrowed.total)}/>
      }
      if @listed.is_empty() { <li class="muted">"No team borrows regularly."</li> }
    </ul>
  </div>
}

view Lenders(teams: [TeamUse]) {
  live listed = teams.filter(team => team.unused.is_kept).sorted_by(team => -team.unused.total)

  <div class="card stack habit unused">
    <h2 class="standing"><Icon name={icons.trending_down}/>"Keep leaving desks empty"</h2>
    <ul class="list">
      for team in @listed {
        <HabitRow team={team} habit={team.unused} total={wording.desks(team.unused.total)}/>
      }
      if @listed.is_empty() {
        <li class="muted">"No team leaves desks empty regularly."</li>
      }
    </ul>
  </div>
}

view TurnedAway(teams: [TeamUse]) {
  live listed = teams.filter(team => team.waiting.is_kept).sorted_by(team => -team.waiting.days)

  <div class="card stack habit turned-away">
    <h2 class="standing"><Icon name={icons.hourglass}/>"Keep being turned away"</h2>
    <ul class="list">
      for team in @listed {
        total = team.waiting.total.with_noun("booking", "bookings")
        <HabitRow team={team} habit={team.waiting} total={total}/>
      }
      if @listed.is_empty() { <li class="muted">"No team is turned away regularly."</li> }
    </ul>
  </div>
}

view HabitRow(team: TeamUse, habit: Habit, total: Str) {
  <li>
    <div>
      <strong>{team.name}</strong>
      <small>"On {habit.days} of {team.days.size} days, {total} in all"</small>
      if not habit.kept_on.is_empty() {
        <small>"Regularly on {wording.weekdays(habit.kept_on)}"</small>
      }
    </div>
  </li>
}

view Totals(report: Report) {
  live columns = [
    data_table.column("name", "Team"),
    data_table.column("average_wanted", "Bookings a day"),
    data_table.column("borrowed.days", "Days over"),
    data_table.column("borrowed.total", "Desks borrowed"),
    data_table.column("unused.days", "Days under"),
    data_table.column("unused.total", "Desks unused"),
    data_table.column("waiting.total", "Left waiting"),
  ]
  live table =
    data_table.table(report.teams, team => "{team.id}", @columns, default_sort: "-borrowed.total")

  <div class="stack totals">
    <h2>"Totals for {report.dates.size.with_noun("day", "days")}"</h2>
    <data_table.Table table={@table} label="Totals">
      view cell(team, field) {
        match field {
          "average_wanted" => "{locale.number(team.average_wanted, decimals: 1)}"
          else => "{@table.cell_text(team, field)}"
        }
      }
    </data_table.Table>
    if @table.page_count > 1 { <data_table.Footer table={@table}/> }
  </div>
}
