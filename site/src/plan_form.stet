// The form that divides the desks among the teams, for each weekday.
import editing { Draft }
import icons { Icon }
import locale
import widgets/toasts
import ../../share/schedule { Weekday, weekdays }
import ../../share/week_plan { WeekPlan, WeekTeam }
import ../../src/office
import ../../src/shares { DesksLost, KeptDay }
import ./layout { Field }
import ./wording

pub view PlanForm(saved: WeekPlan, open_days: [Weekday], suggested: WeekPlan? = none, on.save) {
  var draft = Draft.of(saved).preset((edit new) => if suggested is some(it) { new.set(it) })
  live desks = @draft.desks.value() else 0
  live spare = weekdays.map(
    weekday => @desks - @draft.teams.sum(team => team.shares[weekday - 1].value() else 0)
  )
  live desks_lost = Server.office.desks_lost_under(@draft.value() else saved)
  live days_kept = Server.office.days_kept_under(@draft.value() else saved)

  fn add_team() {
    edit team = @draft.teams.add()
    team.id.set(Random.below(1 << 50))
    team.shares.set(List.filled(7, 0))
  }

  <form
    class="card"
    edits={edit @draft}
    key={1}
    on.submit={
      await Server.office.set_plan(form)
      toasts.show("The shares are saved.", kind: :success)
      await on.save()
    }
  >
    <hgroup>
      <h2>"Desks and shares"</h2>
      <p>
        "Each team is guaranteed its share of each weekday. Others may borrow what it doesn't use."
      </p>
    </hgroup>
    <div class="desks">
      <Field label="Desks in the office" type="number" min="0" value={edit @draft.desks} required/>
      <small class="was">{mark_for(@draft.desks.value(), saved.desks)}</small>
    </div>
    if not @draft.teams.is_empty() {
      <div class="share-row headings" aria-hidden="true">
        <span class="name">"Team"</span>
        <span class="all-week">"All week"</span>
        for weekday in weekdays {
          <span class="share"><WeekdayName weekday={weekday} open_days={open_days}/></span>
        }
      </div>
    }
    for i, team in @draft.teams {
      <TeamFields
        team={edit @draft.teams[i]}
        saved={saved.teams.first_where(it => team.id.value() == it.id)}
        position={i}
        open_days={open_days}
        on.remove={_ = @draft.teams.remove(i)}
      />
    }
    <Unshared spare={@spare}/>
    <Warning
      class="lost"
      heading="Saving this moves people from their desks to the waiting list:"
      lines={(@desks_lost else []).map(describe_loss)}
    />
    <Warning
      class="kept"
      heading="These days are past their cutoff, so saving this won't change their desks or shares:"
      lines={(@days_kept else []).map(describe_kept_day)}
    />
    <footer>
      <button type="button" on.click={add_team()}>
        <Icon name={icons.plus}/>"Add a team"
      </button>
      <button class="primary">"Save shares"</button>
    </footer>
  </form>
}

view WeekdayName(weekday: Weekday, open_days: [Weekday]) {
  if not open_days.has(weekday) { <span class="closed-mark">"Closed "</span> }
  {locale.weekday_name(weekday, short: true)}
}

view TeamFields(
  edit team: Draft<WeekTeam>,
  saved: read WeekTeam?,
  position: Int,
  open_days: [Weekday],
  on.remove,
) {
  live number = position + 1
  live mondays = @team.shares[0].text()
  live all_week = if @team.shares.all(share => share.text() == @mondays) { @mondays } else { "" }

  <div class="share-row team" tabindex="-1" form-part={edit @team.shares}>
    <div class="name">
      <small class="heading" aria-hidden="true">"Team"</small>
      <input aria-label="Name of team {@number}" value={edit @team.name} required/>
    </div>
    <div class="all-week">
      <small class="heading" aria-hidden="true">"All week"</small>
      <input
        aria-label="Share of team {@number} all week"
        inputmode="numeric"
        value={@all_week}
        on.input={for i in 0..7 { editing.enter(edit @team.shares[i], value) }}
      />
    </div>
    for weekday in weekdays {
      is_closed = not open_days.has(weekday)
      mark = mark_for(@team.shares[weekday - 1].value(), saved?.share_on(weekday))
      <div class="share" class.closed={is_closed} class.changed={not mark.is_empty()}>
        <small class="heading" aria-hidden="true">
          <WeekdayName weekday={weekday} open_days={open_days}/>
        </small>
        <input
          aria-label="Share of team {@number} on {locale.weekday_name(weekday)}"
          aria-description={"{if is_closed { "Closed" } else { "" }} {mark}".trim()}
          type="number"
          min="0"
          value={edit @team.shares[weekday - 1]}
          required
        />
        <small class="was" aria-hidden="true">{mark}</small>
      </div>
    }
    <button
      type="button"
      class="ghost icon"
      aria-label="Remove team {@number}"
      on.click={on.remove()}
    >
      <Icon name={icons.x}/>
    </button>
  </div>
}

// What's shown under a figure that differs from the saved one. A new team has none saved.
fn mark_for(typed: Int?, saved: Int?) -> Text {
  if saved is some(figure) and typed != figure { "was {figure}" } else { "" }
}

// `spare` has each weekday's unshared desks, and is negative where the shares are over.
view Unshared(spare: [Int]) {
  live over = weekdays.filter(weekday => spare[weekday - 1] < 0)

  <div class="share-row unshared">
    <span class="name">"Unshared, for anyone to borrow"</span>
    for i, count in spare key i {
      <div class="share">
        <small class="heading" aria-hidden="true">
          {locale.weekday_name(weekdays[i], short: true)}
        </small>
        <span class="sr-only">{locale.weekday_name(weekdays[i])}</span>
        <span class="count" class.danger={count < 0}>
          {if count < 0 { "{-count} over" } else { "{count}" }}
        </span>
      </div>
    }
  </div>
  <output class="danger">
    if not @over.is_empty() {
      "The shares add up to more desks than there are on {wording.weekdays(@over)}."
    }
  </output>
}

// Shows nothing unless there's a line to warn of.
view Warning(heading: Str, lines: [Text], ...ul) {
  if not lines.is_empty() {
    <div class="alert warning" role="status">
      <div>
        <p>{heading}</p>
        <ul ...>
          for line in lines { <li>{line}</li> }
        </ul>
      </div>
    </div>
  }
}

fn describe_loss(day: DesksLost) -> Text {
  "{day.people.with_noun("person", "people")} on {wording.long_day(day.date)}"
}

fn describe_kept_day(day: KeptDay) -> Text {
  taken = if day.taken == 0 { "none" } else { "{day.taken}" }
  "{wording.long_day(day.date)} keeps its {wording.desks(day.desks)}, with {taken} taken"
}
